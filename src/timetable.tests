type Short = Int where 1 <= it <= 1500

fn row(timetable: Timetable, layer: Size, slots: Size) -> Text {
  List
    .filled_by(slots, slot => match timetable.segment_at(layer, slot) {
      some(segment) => "{segment}"
      none => "-"
    })
    .join(" ")
}

test "the timetable of 8 segments is the one in the picture" {
  expect List.filled_by(4, layer => row(new(8), layer, 10))
    == ["0 1 2 3 4 5 6 7 0 1", "4 5 6 7 0 1 2 3 4 5", "2 3 0 1 2 3 0 1 2 3", "1 0 1 0 1 0 1 0 1 0"]
  expect List.filled_by(4, layer => new(8).span(layer, 7)) == [
    Span { first: 7, end: 8 },
    Span { first: 3, end: 7 },
    Span { first: 1, end: 3 },
    Span { first: 0, end: 1 },
  ]
}

expect row(new(3), 0, 6) == "0 1 2 - 0 1"
expect new(1).gaps == [1]

// Two hours, in slots of a second.
expect new(7200).gaps == [7680, 3840, 1920, 960, 480, 240, 120, 60, 30, 15]
expect new((1 << 32) - 1).gap(max_layers) == 1 << 23

test "the layers bring a cabin the whole movie, each segment once" (count: Short, joins: u16) {
  timetable = new(count)
  for depth in 1..=timetable.max_depth() {
    start = timetable.next_start(depth, joins)
    var received = List<Int?>()
    for layer in reverse 0..depth {
      span = timetable.span(layer, start)
      for step in 0..span.end - span.first {
        received.push(timetable.segment_at(layer, start + step))
      }
    }

    expect received == List.filled_by(count, segment => some(segment))
  }
}
