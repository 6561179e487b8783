fn passage(widths: [Ticks]) -> Passage {
  Passage { pieces: widths.map(width => Piece { width }), space: 2 }
}

fn rows(widths: [Ticks]) -> List<Span?> { widths.map(right => some(Span { left: 0, right })) }

test "each line is filled to its own row's width, and centered in it" {
  expect passage([10, 10, 10, 10]).wrap(rows([14, 22, 30, 99])) == :fits([
    Run { start: 0, end: 1, left: 2, width: 10 },
    Run { start: 1, end: 3, left: 0, width: 22 },
    Run { start: 3, end: 4, left: 10, width: 10 },
  ])
}

test "a forced break ends a line that has room for more" {
  var text = passage([10, 10, 10])
  text.pieces[0].ends_line = true
  expect text.wrap(rows([99, 99])) is :fits([Run { end: 1, .. }, Run { end: 3, .. }])
}

test "a row can't be left empty" {
  expect passage([10, 20]).wrap(rows([10, 19, 20])) == :leaves_gap(3)
  expect passage([0]).wrap([none, Span { left: 5, right: 5 }]) == :leaves_gap(2)
}

expect passage([10, 10]).wrap(rows([21])) == :overflows
expect passage([]).wrap([]) == :fits([])
