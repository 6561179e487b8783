// Breaks words into lines, where each line has a width of its own to fill.
import ./ticks { Span, Ticks }

pub data Word { width: Ticks, ends_line: Bool = false }
pub data Passage { words: List<Word>, space: Ticks }

// A line of the words in start..end.
pub data Run { start: Size, end: Size, left: Ticks, width: Ticks }

pub type Wrapped =
  | fits(List<Run>)
  | leaves_gap(rows_needed: Size)  // The words only fit if some of the rows stay empty.
  | overflows                      // There are too few rows, even if some may stay empty.

// Puts as many words as will fit in each row, from the first row on. A row is none if it has no
// room even for a blank line.
pub fn Passage.wrap(self, rows: [Span?]) -> Wrapped {
  claim if result is :fits(runs) { @is_split_into(runs) and are_within(runs, rows) }

  var runs = List<Run>(), next: Size = 0, used: Size = 0
  for row in rows {
    invariant next <= @words.size and @begins_with(runs, next)
    invariant runs.size < used or are_within(runs, rows)

    if next == @words.size { break }
    used += 1
    if row is some(span) and @fill(span, next) is some(run) {
      runs.push(run)
      next = run.end
    }
  }

  if next < @words.size { return :overflows }
  if runs.size < used { :leaves_gap(used) } else { :fits(runs) }
}

// Returns the longest line that begins with the word at start, centered in the span.
fn Passage.fill(self, span: Span, start: Size) -> Run? {
  require start < @words.size
  claim if result is some(run) {
    run.start == start and @is_line(run) and is_within(run, span)
  }

  room = span.right - span.left
  var width = @words[start].width, end = start + 1
  if width > room { return none }
  while end < @words.size and not @words[end - 1].ends_line {
    decreases @words.size - end

    wider = width + @space + @words[end].width
    if wider > room { break }
    width = wider
    end += 1
  }

  Run { start, end, left: span.left + (room - width) / 2, width }
}

// The runs are lines that have every word once, in order.
pub spec fn Passage.is_split_into(self, runs: [Run]) -> Bool { @begins_with(runs, @words.size) }

spec fn Passage.begins_with(self, runs: [Run], word_count: Int) -> Bool {
  words_before(runs, runs.size) == word_count
    and every i, run in runs { run.start == words_before(runs, i) and @is_line(run) }
}

spec fn words_before(runs: [Run], at: Int) -> Int {
  if 0 < at <= runs.size { runs[at - 1].end } else { 0 }
}

// A line has at least one word and no forced break inside it, and is as wide as its words.
spec fn Passage.is_line(self, run: Run) -> Bool {
  run.start < run.end <= @words.size
    and run.width == @width_of(run.start, run.end)
    and every i in run.start..run.end - 1 { not @words[i].ends_line }
}

spec fn Passage.width_of(self, start: Int, end: Int) -> Int {
  require 0 <= start < end <= @words.size

  @words[start..end].sum(word => word.width) + (end - start - 1) * @space
}

pub spec fn are_within(runs: [Run], rows: [Span?]) -> Bool {
  runs.size <= rows.size and every i, run in runs { rows[i] is some(span) and is_within(run, span) }
}

spec fn is_within(run: Run, span: Span) -> Bool {
  span.left <= run.left and run.left + run.width <= span.right
}
