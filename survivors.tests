// This spans several blocks, and keeps each byte's position as its value.
type Position = Int where 0 <= it <= 256

fn expect_survivors(size: Position, ranges: [(Int, Int)]) {
  var marks = Marks.new(size), buffer = List.filled_by(size, i => u8(i))
  for (start, end) in ranges { marks.mark(start, end) }
  expected = buffer.filter(at => ranges.any(((start, end)) => start <= at < end))

  moves = marks.into_moves()
  moves.apply(edit buffer)
  expect buffer == expected
  for at in 0..=size {
    expect moves.new_position(at) == expected.count(kept => kept < at)
  }
}

test "exactly the marked bytes survive, in order" (spans: List<(Position, Position)>) {
  expect_survivors(256, spans.map(((a, b)) => (min(a, b), max(a, b))))
}

test "a range can start or end on either side of a block's edge" {
  edges = [0, 1, 63, 64, 65, 127, 128, 129, 192]
  for start in edges {
    for end in edges {
      if start > end { continue }
      expect_survivors(end, [(start, end)])
      expect_survivors(200, [(start, end), (100, 101)])
    }
  }
}
