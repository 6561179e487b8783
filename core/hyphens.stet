// Breaks a passage again, into the rows that its full lines took, so as to add fewer hyphens.
part of wrap

// Where a line ends, and how many hyphens are added by it and all the lines below.
data Choice { end: Size, hyphens: Size }

fn Choice.is_better_than(self, other: Choice) -> Bool {
  @hyphens < other.hyphens or (@hyphens == other.hyphens and @end > other.end)
}

// The best choice for each piece that a row's line could start with, from the latest back. It's
// none if the rest of the passage can't then fill the rest of the rows.
data Choices { latest: Size, best: List<Choice?> }

fn Choices.at(self, start: Int) -> Choice? { try @best.get(@latest - start) }

// Returns a line for each row, with as few hyphens as possible. Where that leaves a choice, the
// first line takes all that it can, then the second, and so on.
pub fn Passage.with_fewest_hyphens(self, full: [Run], rows: [Span?]) -> List<Run> {
  proved require @may_hyphenate and rows.size == full.size
  proved require @is_split_into(full) and @are_full(full, rows, 0)
  claim @is_split_into(result) and are_within(result, rows) and result.size == rows.size

  // This works up from a row below the last, where nothing may be left. No line can start later
  // than the full one in its row.
  lefts = @lefts()
  finished = Choices { latest: @pieces.size, best: [Choice { end: @pieces.size, hyphens: 0 }] }
  var table = List.filled(rows.size + 1, finished)
  for at, run in reverse full {
    span = rows[at] else panic("a row with a line has room")
    table[at] = @choices(lefts, run.start, span.right - span.left, table[at + 1])
  }

  var runs = List<Run>(), start: Size = 0
  for at, row in rows {
    span = row else panic("a row with a line has room")
    choice = table[at].at(start) else panic("the full lines are one way to fill the rows")
    runs.push(centered(span, start, choice.end, @line_width(lefts, start, choice.end)))
    start = choice.end
  }

  runs
}

fn Passage.choices(self, lefts: [Int], latest: Size, room: Int, below: Choices) -> Choices {
  // As the start moves back, each end comes into reach once and goes out of it once. Hyphens differ
  // in width, so ends don't go in the order that they came.
  var ends = Heap<Choice>(), best = List<Choice?>()
  for start in reverse 0..below.latest {
    joint = @pieces[start].joint
    if joint is :forced_break { ends.clear() }
    if below.at(start + 1) is some(rest) {
      hyphens = rest.hyphens + if joint is :hyphen(_) { 1 } else { 0 }
      ends.push(Choice { end: start + 1, hyphens }, Choice.is_better_than)
    }

    while ends.peek() is some(choice) and @line_width(lefts, start, choice.end) > room {
      decreases ends.size

      ends.pop(Choice.is_better_than)
    }

    if ends.is_empty() and start <= below.latest - below.best.size { break }
    if start <= latest { best.push(ends.peek()) }
  }

  Choices { latest, best }
}

// Where each piece would begin if they were all on one line.
fn Passage.lefts(self) -> List<Int> {
  var lefts = List<Int>(), left = 0
  for piece in @pieces {
    lefts.push(left)
    left += piece.width + piece.gap
  }

  lefts
}

fn Passage.line_width(self, lefts: [Int], start: Size, end: Size) -> Int {
  last = @pieces[end - 1]
  lefts[end - 1] - lefts[start] + last.width + last.hyphen_width()
}
