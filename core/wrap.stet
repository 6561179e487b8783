// Breaks text into lines, where each line has a width of its own to fill.
import ./ticks { Span, Ticks, max_ticks }

part chunks, hyphens, lemmas/hyphens, lemmas/wrap

// Whether a line may end after a piece, must end there, or has to add a hyphen to do so.
pub type Joint = free | forced_break | hyphen(width: Ticks)

// A stretch of text that's never split. The gap is the space after it, if its line goes on.
pub data Piece { width: Ticks, gap: Ticks, joint: Joint = :free }

// Lines are made of pieces. The chunks are worked out from those, and only make wrapping faster.
pub type Passage {
  pub readonly pieces: List<Piece>,
  pub readonly may_hyphenate: Bool,
  chunks: List<Chunk>,
}
  claim are_chunks_of(@chunks, @pieces, @may_hyphenate)

pub fn Passage.new(take pieces: List<Piece>, may_hyphenate: Bool = false) -> Passage {
  claim result.pieces == pieces and result.may_hyphenate == may_hyphenate

  chunks = chunks_of(pieces, may_hyphenate)
  Passage { pieces, may_hyphenate, chunks }
}

// A line of the pieces in start..end. Its width includes any hyphen that it adds.
pub data Run { start: Size, end: Size, left: Ticks, width: Ticks }

pub type Wrapped =
  | fits(List<Run>)
  | leaves_gap(rows_needed: Size)  // The pieces only fit if some of the rows stay empty.
  | overflows                      // There are too few rows, even if some may stay empty.

// Puts as many pieces as will fit in each row, from the first row on. A row is none if it has no
// room even for a blank line.
pub fn Passage.wrap(self, rows: [Span?]) -> Wrapped {
  claim if result is :fits(runs) { @is_split_into(runs) and are_within(runs, rows) }
  claim if result is :fits(runs) { @are_full(runs, rows, 0) }
  claim (result is :overflows) == (@taken(rows, 0, rows.size) < @pieces.size)
  claim if result is :leaves_gap(needed) {
    0 < needed <= rows.size
      and @taken(rows, 0, needed - 1) < @pieces.size
      and not @can_start(rows, 0)
  }

  var runs = List<Run>(), next: Size = 0, used: Size = 0
  runs.reserve(min(rows.size, @chunks.size))
  for at, row in rows {
    invariant used == at and runs.size <= used and @start_of(next) == @taken(rows, 0, used)
    invariant runs.size < used or @are_full(runs, rows, 0)
    invariant runs.size == used or any i in 0..used { @is_gap(rows, 0, i) }
    invariant next <= @chunks.size and @begins_with(runs, @start_of(next))
    invariant runs.size < used or are_within(runs, rows)

    if next == @chunks.size { break }
    used += 1
    if row is some(span) and @fill(span, next) is some((run, after)) {
      runs.push(run)
      next = after
    }
  }

  proof taken_grows(self, rows, 0, used, rows.size)
  if next < @chunks.size { return :overflows }
  if runs.size < used { :leaves_gap(used) } else { :fits(runs) }
}

// Returns the longest line that begins with the first chunk, centered in the span, and the index of
// the chunk after it.
fn Passage.fill(self, span: Span, first: Size) -> (Run, Size)? {
  require first < @chunks.size
  claim if result is some((run, after)) {
    @is_filled_by(span, @chunks[first].start, run)
      and after <= @chunks.size
      and run.end == @start_of(after)
  } else {
    @line_end(@chunks[first].start, span.right - span.left) == @chunks[first].start
  }

  (start, room) = (@chunks[first].start, span.right - span.left)
  var width = @chunks[first].width, advance: Int = @chunks[first].advance, after = first + 1
  if width > room { return none }
  while after < @chunks.size and not @chunks[after - 1].ends_line {
    invariant first < after <= @chunks.size and width <= room
    invariant @may_be_line(start, @chunks[after - 1].end)
      and width == width_of(@pieces, start, @chunks[after - 1].end)
    invariant advance
      == @pieces[start..@chunks[after - 1].end].sum(piece => piece.width + piece.gap)
    invariant @line_end(start, room)
      == if @chunks[after - 1].ends_line {
        @chunks[after - 1].end
      } else {
        @line_end(@chunks[after - 1].end, room - advance)
      }

    decreases @chunks.size - after

    wider = advance + @chunks[after].width
    if wider > room { break }
    width = wider
    advance += @chunks[after].advance
    after += 1
  }

  (centered(span, start, @chunks[after - 1].end, width), after)
}

fn centered(span: Span, start: Size, end: Size, width: Ticks) -> Run {
  Run { start, end, left: span.left + ((span.right - span.left - width) >> 1), width }
}

fn Piece.hyphen_width(self) -> Ticks {
  if @joint is :hyphen(width) { width } else { 0 }
}

pub fn Passage.has_hyphen_places(self) -> Bool {
  claim result == any piece in @pieces { piece.joint is :hyphen(_) }

  @pieces.any(piece => piece.joint is :hyphen(_))
}

// The runs are lines that have every piece once, in order.
pub spec fn Passage.is_split_into(self, runs: [Run]) -> Bool { @begins_with(runs, @pieces.size) }

spec fn Passage.begins_with(self, runs: [Run], piece_count: Int) -> Bool {
  pieces_before(runs, runs.size) == piece_count
    and every i, run in runs { run.start == pieces_before(runs, i) and @is_line(run) }
}

spec fn pieces_before(runs: [Run], at: Int) -> Int {
  if 0 < at <= runs.size { runs[at - 1].end } else { 0 }
}

// A line has at least one piece and no forced break inside it, ends where it may, and is as wide as
// its pieces.
spec fn Passage.is_line(self, run: Run) -> Bool {
  @may_be_line(run.start, run.end) and run.width == width_of(@pieces, run.start, run.end)
}

spec fn Passage.may_be_line(self, start: Int, end: Int) -> Bool {
  may_be_line(@pieces, @may_hyphenate, start, end)
}

// The end of the longest line that begins at start and fits the room. It's start if none fits.
pub spec fn Passage.line_end(self, start: Int, room: Int) -> Int {
  line_end(@pieces, @may_hyphenate, start, room)
}

// The line is the longest that begins at start, and is centered in the span.
spec fn Passage.is_filled_by(self, span: Span, start: Int, run: Run) -> Bool {
  run.start == start
    and run.end == @line_end(start, span.right - span.left)
    and @is_line(run)
    and is_within(run, span)
    and is_centered(run, span)
}

spec fn is_centered(run: Run, span: Span) -> Bool {
  0 <= (span.right - run.left - run.width) - (run.left - span.left) <= 1
}

// There's a piece that no line of this width can begin with.
pub spec fn Passage.is_stuck_in(self, room: Int) -> Bool {
  any start in 0..@pieces.size { @line_end(start, room) == start }
}

pub spec fn are_within(runs: [Run], rows: [Span?]) -> Bool {
  runs.size <= rows.size and every i, run in runs { rows[i] is some(span) and is_within(run, span) }
}

spec fn is_within(run: Run, span: Span) -> Bool {
  span.left <= run.left and run.left + run.width <= span.right
}

// This is less than the width of any piece if the row has no room at all.
pub spec fn room_in(row: Span?) -> Int {
  if row is some(span) { span.right - span.left } else { -1 }
}

// Each line has as many pieces as fit its row, where the first line is in the row at from.
pub spec fn Passage.are_full(self, runs: [Run], rows: [Span?], from: Int) -> Bool {
  0 <= from <= rows.size - runs.size
    and every i, run in runs { run.end == @line_end(run.start, room_in(rows[from + i])) }
}

// How many pieces the rows in from..to take, if each takes all that it can and may stay empty.
pub spec fn Passage.taken(self, rows: [Span?], from: Int, to: Int) -> Int {
  decreases to - from
  claim 0 <= result <= @pieces.size

  if not 0 <= from < to <= rows.size { return 0 }
  @line_end(@taken(rows, from, to - 1), room_in(rows[to - 1]))
}

// Full lines from this row on take every piece, and leave no row empty on the way.
pub spec fn Passage.can_start(self, rows: [Span?], from: Int) -> Bool {
  @taken(rows, from, rows.size) == @pieces.size
    and every row in from..rows.size { not @is_gap(rows, from, row) }
}

pub spec fn Passage.is_gap(self, rows: [Span?], from: Int, row: Int) -> Bool {
  @taken(rows, from, row) == @taken(rows, from, row + 1) < @pieces.size
}

// No row has less room than both one above it and one below it.
pub spec fn has_no_dips(rows: [Span?]) -> Bool {
  opaque

  every below in 0..rows.size {
    every row in 0..below {
      every above in 0..row {
        room_in(rows[row]) >= min(room_in(rows[above]), room_in(rows[below]))
      }
    }
  }
}

// The rest take a passage's fields, since its chunks have to be described before it exists.

spec fn may_be_line(pieces: [Piece], may_hyphenate: Bool, start: Int, end: Int) -> Bool {
  is_unbroken(pieces, start, end) and (may_hyphenate or pieces[end - 1].joint is not :hyphen(_))
}

pub spec fn is_unbroken(pieces: [Piece], start: Int, end: Int) -> Bool {
  0 <= start < end <= pieces.size
    and every i in start..end - 1 { pieces[i].joint is not :forced_break }
}

spec fn width_of(pieces: [Piece], start: Int, end: Int) -> Int {
  require 0 <= start < end <= pieces.size

  bare_width(pieces, start, end) + if pieces[end - 1].joint is :hyphen(width) { width } else { 0 }
}

// A line's width without its hyphen.
pub spec fn bare_width(pieces: [Piece], start: Int, end: Int) -> Int {
  require 0 <= start < end <= pieces.size

  pieces[start..end - 1].sum(piece => piece.width + piece.gap) + pieces[end - 1].width
}

spec fn line_end(pieces: [Piece], may_hyphenate: Bool, start: Int, room: Int) -> Int {
  decreases pieces.size - start
  claim start <= result and (result == start or result <= pieces.size)

  if not 0 <= start < pieces.size or pieces[start].width > room { return start }
  piece = pieces[start]
  if piece.joint is :forced_break { return start + 1 }
  end = line_end(pieces, may_hyphenate, start + 1, room - piece.width - piece.gap)
  if end > start + 1 { return end }
  :hyphen(hyphen) = piece.joint else return start + 1
  if may_hyphenate and piece.width + hyphen <= room { start + 1 } else { start }
}
