fn passage(widths: [Ticks]) -> Passage { Passage(widths.map(width => Piece { width, gap: 2 })) }

fn rows_of(widths: [Ticks]) -> List<Span?> { widths.map(right => some(Span { left: 0, right })) }

test "each line is filled to its own row's width, and centered in it" {
  expect passage([10, 10, 10, 10]).wrap(rows_of([14, 22, 30, 99])) == :fits([
    Run { start: 0, end: 1, left: 2, width: 10 },
    Run { start: 1, end: 3, left: 0, width: 22 },
    Run { start: 3, end: 4, left: 10, width: 10 },
  ])
}

test "a forced break ends a line that has room for more" {
  word = Piece { width: 10, gap: 2 }
  text = Passage([Piece { ..word, joint: :forced_break }, word, word])
  expect text.wrap(rows_of([99, 99])) is :fits([Run { end: 1, .. }, Run { end: 3, .. }])
}

test "a row can't be left empty" {
  expect passage([10, 20]).wrap(rows_of([10, 19, 20])) == :leaves_gap(3)
  expect passage([0]).wrap([none, Span { left: 5, right: 5 }]) == :leaves_gap(2)
}

expect passage([10, 10]).wrap(rows_of([21])) == :overflows
expect passage([]).wrap([]) == :fits([])

// One word in three parts. The first place adds a hyphen of 8, and the second adds nothing.
fn split_word(may_hyphenate: Bool, middle_width: Ticks = 10) -> Passage {
  pieces: List<Piece> = [
    Piece { width: 36, gap: 0, joint: :hyphen(8) },
    Piece { width: middle_width, gap: 0 },
    Piece { width: 20, gap: 2 },
  ]

  Passage(pieces, may_hyphenate)
}

test "the parts on one line join with no space and no hyphen" {
  expect split_word(each(false, true)).wrap(rows_of([66]))
    == :fits([Run { start: 0, end: 3, left: 0, width: 66 }])
}

test "a line may always end at a place that adds nothing" {
  expect split_word(each(false, true)).wrap(rows_of([65, 20]))
    is :fits([Run { end: 2, width: 46, .. }, Run { end: 3, width: 20, .. }])
}

test "a line that ends at a hyphen place is centered with its hyphen" {
  expect split_word(true).wrap(rows_of([45, 40])) == :fits([
    Run { start: 0, end: 1, left: 0, width: 44 },
    Run { start: 1, end: 3, left: 5, width: 30 },
  ])
}

expect split_word(true).wrap(rows_of([43, 40])) == :overflows
expect split_word(false).wrap(rows_of([45, 40])) == :overflows
expect (split_word(true).room_needed(), split_word(false).room_needed()) == (44, 46)

test "a line runs on past a hyphen that doesn't fit, if the rest of its word does" {
  text = split_word(true, middle_width: 4)
  expect text.wrap(rows_of([40, 40])) is :fits([Run { end: 2, width: 40, .. }, Run { end: 3, .. }])
  expect text.room_needed() == 40
}

test "a word is one chunk, but for the hyphens that may be added and could save room" {
  expect split_word(true).chunks.map(chunk => chunk.end) == [1, 2, 3]
  expect split_word(false).chunks.map(chunk => chunk.end) == [2, 3]
  expect split_word(true, middle_width: 7).chunks.map(chunk => chunk.end) == [2, 3]
}
