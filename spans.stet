// The numbers that a dictionary has to try when it takes entries back, kept as spans of consecutive
// numbers. They cover every entry's number, and leave out those that were already taken back, so
// that none is tried twice.
//
// There's just one span until something is taken back. That cuts numbers off the top, and since
// they aren't given out again, the next new number starts another span. Removing an entry changes
// no span, so a span can be left with no entries.

// The numbers `first..=last`.
type Span { first: Int, last: Int }

internal type Spans { list: List<Span> }
  // No span is empty, and each ends before the later ones start.
  claim every j, span in @list {
    span.first <= span.last and every i in 0..j { @list[i].last < span.first }
  }

internal spec fn Spans.covers(self, number: Int) -> Bool {
  any span in @list { span.first <= number <= span.last }
}

internal spec fn Spans.are_below(self, end: Int) -> Bool {
  every span in @list { span.last < end }
}

internal fn Spans.new() -> Spans { Spans { list: [] } }

// Makes a span for each of these numbers, which go from lowest to highest.
internal inline fn Spans.one_for_each(numbers: [Int]) -> Spans {
  proved require every j in 0..numbers.size {
    every i in 0..j { numbers[i] < numbers[j] }
  }

  Spans { list: numbers.map(number => Span { first: number, last: number }) }
}

internal inline fn Spans.count(self) -> Size { @list.size }

// Returns the highest number that's covered, or none if there are no spans.
internal inline fn Spans.highest(self) -> Int? { @list.last()?.last }

// Covers a number that's above all the others.
internal inline fn Spans.add_highest(edit self, number: Int) {
  proved require @are_below(number)

  if @highest() is some(highest) and highest + 1 == number {
    @list[@list.size - 1].last = number
  } else {
    @list.push(Span { first: number, last: number })
  }
}

// Stops covering the highest number.
internal inline fn Spans.drop_highest(edit self) {
  require @count() > 0

  edit top = @list[@list.size - 1]
  if top.first < top.last { top.last -= 1 } else { _ = @list.pop() }
}
