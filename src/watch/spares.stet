// The spares that a cabin holds for one segment. Any of them may be wrong.
import /share/repair
import /share/wire { Label, Spare }

// Spares are kept apart by their labels, so that one with a wrong label displaces no other.
pub type Spares { piles: Map<Label, Pile> = Map() }

// `tried_with` is how many pieces and spares there were at the last try.
type Pile { by_number: Map<u32, List<u8>> = Map(), tried_with: Int = 0, has_failed: Bool = false }

pub fn new() -> Spares { Spares {} }

pub fn Spares.add(edit self, spare: Spare) {
  edit pile = @piles.get_or_insert(spare.header.label, Pile {})
  if not pile.by_number.has(spare.number) { pile.by_number[spare.number] = spare.bytes }
}

// Returns the segment, if its pieces and the spares with their label make it up. Once a spare has
// proved wrong, it waits for the last chance, since trying at each datagram would hold up
// listening.
pub fn Spares.rebuild(
  edit self,
  label: Label,
  pieces: Map<u32, List<u8>>,
  is_last_chance: Bool,
) -> List<u8>? {
  edit pile = @piles.get(label) else return none
  count = pieces.size + pile.by_number.size
  if count < repair.piece_count(label.size) or count == pile.tried_with { return none }
  if pile.has_failed and not is_last_chance { return none }

  pile.tried_with = count
  var untried = copy pile.by_number
  while repair.rebuild(label.size, pieces, edit untried) is some(bytes) {
    if label.fits(bytes) { return bytes }
    pile.has_failed = true
  }

  none
}

// With no piece to say what the segment is, this takes the spares' word for it.
pub fn Spares.rebuild_alone(edit self) -> List<u8>? {
  for label in @piles.keys() {
    if @rebuild(label, Map(), is_last_chance: true) is some(bytes) { return bytes }
  }

  none
}
