// Breaks a passage again, into the rows that its full lines took, so as to add fewer hyphens.
part of wrap

// Where a line ends, and how many hyphens are added by it and all the lines below.
data Choice { end: Size, hyphens: Size }

fn Choice.is_better_than(self, other: Choice) -> Bool {
  @hyphens < other.hyphens or (@hyphens == other.hyphens and @end > other.end)
}

// The best choice for each piece that a row's line could start with, from the latest back. It's
// none if the rest of the passage can't then fill the rest of the rows.
data Choices { latest: Size, best: List<Choice?> }

fn Choices.at(self, start: Int) -> Choice? { try @best.get(@latest - start) }

// Returns a line for each row, with as few hyphens as possible. Where that leaves a choice, the
// first line takes all that it can, then the second, and so on.
pub fn Passage.with_fewest_hyphens(self, full: [Run], rows: [Span?]) -> List<Run> {
  proved require @may_hyphenate and rows.size == full.size
  proved require @is_split_into(full) and @are_full(full, rows, 0)
  claim @is_split_into(result) and are_within(result, rows) and result.size == rows.size
  claim every other: List<Run> {
    if @fills(other, rows) { @is_no_worse(result, other) }
  }

  // This works up from a row below the last, where nothing may be left. No line can start later
  // than the full one in its row.
  lefts = @lefts()
  finished = Choices { latest: @pieces.size, best: [Choice { end: @pieces.size, hyphens: 0 }] }
  var table = List.filled(rows.size + 1, finished)
  for at, run in reverse full {
    invariant @is_table_from(table, full, rows, at)

    span = rows[at] else panic("a row with a line has room")
    table[at] = @choices(lefts, run.start, span.right - span.left, table[at + 1])
  }

  var runs = List<Run>(), start: Size = 0
  for at, row in rows {
    invariant runs.size == at and start <= table[at].latest and @begins_with(runs, start)
    invariant are_within(runs, rows) and follows(runs, table)
    invariant at == 0 or table[at].at(start) is not none

    span = row else panic("a row with a line has room")
    choice = table[at].at(start) else panic("the full lines are one way to fill the rows")
    runs.push(centered(span, start, choice.end, @line_width(lefts, start, choice.end)))
    start = choice.end
  }

  proof table_is_best(self, table, full, rows, runs)
  runs
}

fn Passage.choices(self, lefts: [Int], latest: Size, room: Int, below: Choices) -> Choices {
  proved require @may_hyphenate and @has_lefts(lefts) and latest < below.latest <= @pieces.size
  claim result.latest == latest and @are_best(result, room, below)

  // As the start moves back, each end is added once, and dropped once its line is too wide. Hyphens
  // differ in width, so ends don't go in the order that they came.
  var ends = Heap<Choice>(), best = List<Choice?>()
  for start in reverse 0..below.latest {
    // The heap has every end that fits, and may have others that are just too far.
    invariant every choice in ends.items() { @is_open(start, choice, below) }
    invariant @has_all_that_fit(ends.items(), start, room, below)
    invariant best.size == max(latest + 1 - start, 0)

    // Each start from the latest back to this one has its best choice.
    invariant every i, found in best { @is_best(found, latest - i, room, below) }

    joint = @pieces[start].joint
    if joint is :forced_break { ends.clear() }
    if below.at(start + 1) is some(rest) {
      hyphens = rest.hyphens + if joint is :hyphen(_) { 1 } else { 0 }
      ends.push(Choice { end: start + 1, hyphens }, Choice.is_better_than)
    }

    while ends.peek() is some(choice) and @line_width(lefts, start, choice.end) > room {
      invariant is_heap(ends.items(), Choice.is_better_than)
      invariant every open in ends.items() { @is_open(start, open, below) }
      invariant @has_all_that_fit(ends.items(), start, room, below)
      decreases ends.size

      ends.pop(Choice.is_better_than)
    }

    if ends.is_empty() and start <= below.latest - below.best.size { break }
    if start <= latest { best.push(ends.peek()) }
  }

  Choices { latest, best }
}

// Where each piece would begin if they were all on one line.
fn Passage.lefts(self) -> List<Int> {
  claim @has_lefts(result)

  var lefts = List<Int>(), left = 0
  for piece in @pieces {
    lefts.push(left)
    left += piece.width + piece.gap
  }

  lefts
}

fn Passage.line_width(self, lefts: [Int], start: Size, end: Size) -> Int {
  proved require @has_lefts(lefts) and start < end <= @pieces.size
  claim result == width_of(@pieces, start, end)

  last = @pieces[end - 1]
  lefts[end - 1] - lefts[start] + last.width + last.hyphen_width()
}

// There's a line in each row, and none is too wide.
pub spec fn Passage.fills(self, runs: [Run], rows: [Span?]) -> Bool {
  @is_split_into(runs)
    and runs.size == rows.size
    and every i, run in runs { run.width <= room_in(rows[i]) }
}

// The lines add fewer hyphens than the others, or as many and the first that differs is longer.
pub spec fn Passage.is_no_worse(self, runs: [Run], other: [Run]) -> Bool {
  opaque

  (ours, theirs) = (@hyphens_in(runs), @hyphens_in(other))
  runs.size == other.size
    and (ours < theirs
      or (ours == theirs and every i, run in runs {
        run.end >= other[i].end or any above in 0..i { runs[above].end != other[above].end }
      }))
}

spec fn Passage.hyphens_in(self, runs: [Run]) -> Int { runs.sum(run => @hyphens_at(run.end)) }

spec fn Passage.hyphens_at(self, end: Int) -> Int {
  if 0 < end <= @pieces.size and @pieces[end - 1].joint is :hyphen(_) { 1 } else { 0 }
}
