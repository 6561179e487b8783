part of wrap

spec fn Passage.left_of(self, at: Int) -> Int {
  require 0 <= at <= @pieces.size

  @pieces[..at].sum(piece => piece.width + piece.gap)
}

spec fn Passage.has_lefts(self, lefts: [Int]) -> Bool {
  lefts.size == @pieces.size and every i, left in lefts { left == @left_of(i) }
}

spec fn Passage.fits(self, start: Int, end: Int, room: Int) -> Bool {
  opaque

  is_unbroken(@pieces, start, end) and width_of(@pieces, start, end) <= room
}

// The rows below can go on from the choice's end, and it counts their hyphens and its own.
spec fn Passage.leads_on(self, choice: Choice, below: Choices) -> Bool {
  below.at(choice.end) is some(rest) and choice.hyphens == rest.hyphens + @hyphens_at(choice.end)
}

spec fn Passage.is_open(self, start: Int, choice: Choice, below: Choices) -> Bool {
  is_unbroken(@pieces, start, choice.end) and @leads_on(choice, below)
}

spec fn Passage.has_all_that_fit(
  self,
  ends: [Choice],
  start: Int,
  room: Int,
  below: Choices,
) -> Bool {
  every end: Size {
    if @fits(start, end, room) and below.at(end) is not none {
      any choice in ends { choice.end == end }
    }
  }
}

spec fn Passage.is_best(self, found: Choice?, start: Int, room: Int, below: Choices) -> Bool {
  opaque

  (if found is some(choice) { @fits(start, choice.end, room) and @leads_on(choice, below) })
    and every end: Size {
      if @fits(start, end, room) and below.at(end) is some(rest) {
        hyphens = rest.hyphens + @hyphens_at(end)
        found is some(choice)
          and (choice.hyphens < hyphens or (choice.hyphens == hyphens and choice.end >= end))
      }
    }
}

spec fn Passage.are_best(self, choices: Choices, room: Int, below: Choices) -> Bool {
  opaque

  every start in 0..=choices.latest { @is_best(choices.at(start), start, room, below) }
}

// The table is right for this row and those below it.
spec fn Passage.is_table_from(
  self,
  table: [Choices],
  full: [Run],
  rows: [Span?],
  from: Int,
) -> Bool {
  table.size == rows.size + 1
    and full.size == rows.size
    and 0 <= from
    and table[rows.size].latest == @pieces.size
    and table[rows.size].best.size == 1
    and table[rows.size].best[0] is some(last)
    and last.hyphens == 0
    and every i in from..rows.size {
      table[i].latest == full[i].start and @are_best(table[i], room_in(rows[i]), table[i + 1])
    }
}

spec fn follows(runs: [Run], table: [Choices]) -> Bool {
  runs.size < table.size and every i, run in runs {
    table[i].at(run.start) is some(choice) and choice.end == run.end
  }
}

proof fn table_is_best(
  passage: Passage,
  table: [Choices],
  full: [Run],
  rows: [Span?],
  runs: [Run],
) {
  require passage.is_table_from(table, full, rows, 0),
    passage.is_split_into(full),
    passage.are_full(full, rows, 0)
  require passage.is_split_into(runs), runs.size == rows.size, follows(runs, table)
  claim every other: List<Run> {
    if passage.fills(other, rows) { passage.is_no_worse(runs, other) }
  } by {
    if passage.fills(other, rows) { table_beats(passage, table, full, rows, runs, other) }
  }
}

proof fn table_beats(
  passage: Passage,
  table: [Choices],
  full: [Run],
  rows: [Span?],
  runs: [Run],
  other: [Run],
) {
  require passage.is_table_from(table, full, rows, 0),
    passage.is_split_into(full),
    passage.are_full(full, rows, 0)
  require passage.is_split_into(runs),
    runs.size == rows.size,
    follows(runs, table),
    passage.fills(other, rows)
  claim passage.is_no_worse(runs, other)

  table_counts_hyphens(passage, table, full, rows, runs, 0)
  table_has_no_more(passage, table, full, rows, other, 0)
  prove every i, run in runs {
    if passage.hyphens_in(runs) == passage.hyphens_in(other)
        and every above in 0..i { runs[above].end == other[above].end } {
      run.end >= other[i].end
    }
  } by {
    same_ends_add_as_many(passage, runs, other, i)
    table_counts_hyphens(passage, table, full, rows, runs, i)
    table_has_no_more(passage, table, full, rows, other, i + 1)
    prove passage.is_best(table[i].at(run.start), run.start, room_in(rows[i]), table[i + 1])
    prove passage.fits(run.start, other[i].end, room_in(rows[i]))
  }
}

proof fn same_ends_add_as_many(passage: Passage, runs: [Run], other: [Run], count: Int) {
  require 0 <= count <= runs.size == other.size, every i in 0..count { runs[i].end == other[i].end }
  decreases count
  claim passage.hyphens_in(runs) - passage.hyphens_in(runs[count..])
    == passage.hyphens_in(other) - passage.hyphens_in(other[count..])

  if count > 0 { same_ends_add_as_many(passage, runs, other, count - 1) }
}

proof fn table_counts_hyphens(
  passage: Passage,
  table: [Choices],
  full: [Run],
  rows: [Span?],
  runs: [Run],
  from: Int,
) {
  require passage.is_table_from(table, full, rows, 0), 0 <= from <= rows.size
  require passage.is_split_into(runs), runs.size == rows.size, follows(runs, table)
  decreases rows.size - from
  claim table[from].at(pieces_before(runs, from)) is some(choice)
    and choice.hyphens == passage.hyphens_in(runs[from..])

  if from < rows.size {
    table_counts_hyphens(passage, table, full, rows, runs, from + 1)
    start = runs[from].start
    prove passage.is_best(table[from].at(start), start, room_in(rows[from]), table[from + 1])
  }
}

proof fn table_has_no_more(
  passage: Passage,
  table: [Choices],
  full: [Run],
  rows: [Span?],
  other: [Run],
  from: Int,
) {
  require passage.is_table_from(table, full, rows, 0), 0 <= from <= rows.size
  require passage.is_split_into(full), passage.are_full(full, rows, 0), passage.fills(other, rows)
  decreases rows.size - from
  claim table[from].at(pieces_before(other, from)) is some(choice)
    and choice.hyphens <= passage.hyphens_in(other[from..])

  if from < rows.size {
    table_has_no_more(passage, table, full, rows, other, from + 1)
    no_line_starts_later(passage, full, rows, other, from)
    start = other[from].start
    prove passage.is_best(table[from].at(start), start, room_in(rows[from]), table[from + 1])
    prove passage.fits(start, other[from].end, room_in(rows[from]))
  }
}

proof fn no_line_starts_later(passage: Passage, full: [Run], rows: [Span?], other: [Run], at: Int) {
  require passage.is_split_into(full), passage.are_full(full, rows, 0), passage.fills(other, rows)
  require 0 <= at < full.size == rows.size
  claim other[at].start <= full[at].start

  full_lines_keep_ahead(passage, other, rows, 0, at)
  full_lines_take(passage, full, rows, 0, at)
}
