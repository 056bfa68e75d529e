// Puts one slot after another on the air.
import shared_state
import tasks
import ./station { Settings, Shared }

// Returns once it's canceled.
pub fn run(settings: Settings) {
  loop {
    _ = shared_state.change(Shared, (state, _) => state.begin_slot(Clock.monotonic()))
    if tasks.sleep(settings.slot_length) is not :woke { return }
  }
}
