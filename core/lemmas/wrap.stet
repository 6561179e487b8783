part of wrap

proof fn taken_grows(passage: Passage, rows: [Span?], from: Int, to: Int, later: Int) {
  require to <= later <= rows.size
  decreases later - to
  claim passage.taken(rows, from, to) <= passage.taken(rows, from, later)

  if to < later { taken_grows(passage, rows, from, to, later - 1) }
}

// A line that starts later, with at least as much room, ends no earlier.
proof fn line_end_grows(passage: Passage, start: Int, room: Int, later: Int, more: Int) {
  require 0 <= start <= later, room <= more
  decreases passage.pieces.size - start
  claim passage.line_end(start, room) <= passage.line_end(later, more)

  if start < passage.pieces.size {
    used = passage.pieces[start].width + passage.pieces[start].gap
    if start < later {
      line_end_grows(passage, start + 1, room - used, later, more)
    } else {
      line_end_grows(passage, start + 1, room - used, later + 1, more - used)
    }
  }
}

proof fn starting_higher_takes_more(
  passage: Passage,
  rows: [Span?],
  from: Int,
  lower: Int,
  to: Int,
) {
  require 0 <= from <= lower, to <= rows.size
  decreases to - lower
  claim passage.taken(rows, lower, to) <= passage.taken(rows, from, to)

  if lower < to {
    starting_higher_takes_more(passage, rows, from, lower, to - 1)
    room = room_in(rows[to - 1])
    line_end_grows(
      passage,
      passage.taken(rows, lower, to - 1),
      room,
      passage.taken(rows, from, to - 1),
      room,
    )
  }
}

// A full line that starts with a chunk ends with one, and this is the index of the next.
spec fn chunk_after_line(passage: Passage, first: Int, room: Int) -> Int {
  require 0 <= first <= passage.chunks.size, room <= max_ticks
  decreases passage.chunks.size - first
  claim first <= result <= passage.chunks.size
  claim passage.line_end(passage.start_of(first), room) == passage.start_of(result)

  if first == passage.chunks.size or room < passage.chunks[first].width { return first }
  if passage.chunks[first].ends_line { return first + 1 }
  chunk_after_line(passage, first + 1, room - passage.chunks[first].advance)
}

// Each row of a block takes at least one chunk, until none is left.
spec fn chunks_taken(passage: Passage, rows: [Span?], from: Int, to: Int) -> Int {
  require 0 <= from <= to <= rows.size, passage.can_start(rows, from)
  decreases to - from
  claim min(to - from, passage.chunks.size) <= result <= passage.chunks.size
  claim passage.taken(rows, from, to) == passage.start_of(result)

  if from == to { return 0 }
  above = chunks_taken(passage, rows, from, to - 1)
  chunk_after_line(passage, above, room_in(rows[to - 1]))
}

// If pieces are still left at `to`, no block can start from here until a chunk to a line would pass
// it.
pub proof fn skipped_rows_cannot_start(passage: Passage, rows: [Span?], from: Int, to: Int) {
  require 0 <= from <= to <= rows.size, passage.taken(rows, from, to) < passage.pieces.size
  claim every row in from..rows.size {
    if row + passage.most_full_lines() <= to or to == rows.size { not passage.can_start(rows, row) }
  } by {
    starting_higher_takes_more(passage, rows, from, row, to)
    if row <= to and passage.can_start(rows, row) {
      prove chunks_taken(passage, rows, row, to) < passage.chunks.size
    }
  }
}

// What's true of the rows from here on, as a list of their own, is true of them in the whole list.
pub proof fn rest_wraps_alike(passage: Passage, rows: [Span?], from: Int) {
  require 0 <= from <= rows.size
  claim every count in 0..=rows.size - from {
    passage.taken(rows[from..], 0, count) == passage.taken(rows, from, from + count)
  }

  claim if passage.can_start(rows, from) { passage.can_start(rows[from..], 0) }
}

proof fn full_lines_take(passage: Passage, runs: [Run], rows: [Span?], from: Int, count: Int) {
  require passage.is_split_into(runs), passage.are_full(runs, rows, from), 0 <= count <= runs.size
  decreases count
  claim passage.taken(rows, from, from + count) == pieces_before(runs, count)

  if count > 0 { full_lines_take(passage, runs, rows, from, count - 1) }
}

pub proof fn full_lines_can_start(passage: Passage, runs: [Run], rows: [Span?], from: Int) {
  require passage.is_split_into(runs), passage.are_full(runs, rows, from)
  claim passage.can_start(rows, from)

  full_lines_take(passage, runs, rows, from, runs.size)
  taken_grows(passage, rows, from, from + runs.size, rows.size)
  prove every row in from..rows.size { not passage.is_gap(rows, from, row) } by {
    if row >= from + runs.size { taken_grows(passage, rows, from, from + runs.size, row) }
  }
}

// Some line has the piece that's stuck, and what it has from there on would be a line too.
pub proof fn some_line_is_wider(passage: Passage, runs: [Run], room: Int) {
  require passage.is_split_into(runs), passage.is_stuck_in(room)
  claim any run in runs { run.width > room }

  if every run in runs { run.width <= room } {
    first_pieces_are_not_stuck(passage, runs, room, runs.size)
  }
}

proof fn first_pieces_are_not_stuck(passage: Passage, runs: [Run], room: Int, count: Int) {
  require passage.is_split_into(runs),
    every run in runs { run.width <= room },
    0 <= count <= runs.size
  decreases count
  claim every i in 0..pieces_before(runs, count) { passage.line_end(i, room) > i }

  if count > 0 {
    first_pieces_are_not_stuck(passage, runs, room, count - 1)
    run = runs[count - 1]
    full_line_is_longest(passage, run.start, run.end, room)
    prove every i in run.start..run.end { passage.line_end(i, room) > i } by {
      line_end_grows(passage, run.start, room, i, room)
    }
  }
}

pub proof fn lines_have_pieces(passage: Passage, runs: [Run], count: Int) {
  require passage.is_split_into(runs), 0 <= count <= runs.size
  decreases count
  claim count <= pieces_before(runs, count)

  if count > 0 { lines_have_pieces(passage, runs, count - 1) }
}

// No line that fits is longer than a full one.
proof fn full_line_is_longest(passage: Passage, start: Int, end: Int, room: Int) {
  require passage.may_be_line(start, end), width_of(passage.pieces, start, end) <= room
  decreases end - start
  claim end <= passage.line_end(start, room)

  if start + 1 < end {
    used = passage.pieces[start].width + passage.pieces[start].gap
    full_line_is_longest(passage, start + 1, end, room - used)
  }
}

// If any way to break the lines fits, then full lines take every piece, though they may leave gaps.
pub proof fn full_lines_take_all(passage: Passage, runs: [Run], rows: [Span?], from: Int) {
  require passage.is_split_into(runs), 0 <= from <= rows.size - runs.size
  require every i, run in runs { run.width <= room_in(rows[from + i]) }
  claim passage.taken(rows, 0, rows.size) == passage.pieces.size

  full_lines_keep_ahead(passage, runs, rows, from, runs.size)
}

proof fn full_lines_keep_ahead(
  passage: Passage,
  runs: [Run],
  rows: [Span?],
  from: Int,
  count: Int,
) {
  require passage.is_split_into(runs), 0 <= from <= rows.size - runs.size, 0 <= count <= runs.size
  require every i, run in runs { run.width <= room_in(rows[from + i]) }
  decreases count
  claim pieces_before(runs, count) <= passage.taken(rows, 0, from + count)

  if count > 0 {
    full_lines_keep_ahead(passage, runs, rows, from, count - 1)
    (run, room) = (runs[count - 1], room_in(rows[from + (count - 1)]))
    full_line_is_longest(passage, run.start, run.end, room)
    line_end_grows(passage, run.start, room, passage.taken(rows, 0, from + count - 1), room)
  }
}

// A gap comes before a piece that needs a roomier row. With no dips, the rows above it only get
// roomier on the way down, so their pieces also fit a row lower, and that leaves one gap fewer.
pub proof fn gaps_can_be_closed(passage: Passage, rows: [Span?], from: Int) {
  require has_no_dips(rows), 0 <= from <= rows.size
  require passage.taken(rows, from, rows.size) == passage.pieces.size > 0
  decreases rows.size - from
  claim any row in from..rows.size { passage.can_start(rows, row) }

  if passage.can_start(rows, from) { return }
  prove every gap in from..rows.size {
    if passage.is_gap(rows, from, gap) {
      passage.taken(rows, from + 1, rows.size) == passage.pieces.size
    }
  } by {
    roomier_row_follows(passage, rows, from, gap, rows.size)

    // A row above the gap can't be roomier than the next, or that would be a dip.
    prove every row in from..gap { room_in(rows[row]) <= room_in(rows[row + 1]) }
    lower_rows_take_more(passage, rows, from, gap)
    lead_is_kept(passage, rows, from, from + 1, gap + 1, rows.size)
  }

  gaps_can_be_closed(passage, rows, from + 1)
}

proof fn roomier_row_follows(passage: Passage, rows: [Span?], from: Int, gap: Int, to: Int) {
  require 0 <= from <= gap < to <= rows.size, passage.is_gap(rows, from, gap)
  decreases to - gap
  claim passage.taken(rows, from, to) == passage.taken(rows, from, gap)
    or any row in gap + 1..to { room_in(rows[row]) > room_in(rows[gap]) }

  if gap + 1 < to {
    roomier_row_follows(passage, rows, from, gap, to - 1)
    (start, room) = (passage.taken(rows, from, gap), room_in(rows[to - 1]))
    if room <= room_in(rows[gap]) {
      line_end_grows(passage, start, room, start, room_in(rows[gap]))
    }
  }
}

proof fn lower_rows_take_more(passage: Passage, rows: [Span?], from: Int, to: Int) {
  require 0 <= from <= to < rows.size
  require every row in from..to { room_in(rows[row]) <= room_in(rows[row + 1]) }
  decreases to - from
  claim passage.taken(rows, from, to) <= passage.taken(rows, from + 1, to + 1)

  if from < to {
    lower_rows_take_more(passage, rows, from, to - 1)
    (start, later) = (passage.taken(rows, from, to - 1), passage.taken(rows, from + 1, to))
    line_end_grows(passage, start, room_in(rows[to - 1]), later, room_in(rows[to]))
  }
}

proof fn lead_is_kept(passage: Passage, rows: [Span?], behind: Int, ahead: Int, at: Int, to: Int) {
  require 0 <= behind <= at, 0 <= ahead <= at, at <= to <= rows.size
  require passage.taken(rows, behind, at) <= passage.taken(rows, ahead, at)
  decreases to - at
  claim passage.taken(rows, behind, to) <= passage.taken(rows, ahead, to)

  if at < to {
    lead_is_kept(passage, rows, behind, ahead, at, to - 1)
    (start, later) = (passage.taken(rows, behind, to - 1), passage.taken(rows, ahead, to - 1))
    line_end_grows(passage, start, room_in(rows[to - 1]), later, room_in(rows[to - 1]))
  }
}

pub proof fn full_lines_are_no_more(
  passage: Passage,
  runs: [Run],
  other: [Run],
  rows: [Span?],
  from: Int,
) {
  require passage.is_split_into(runs), passage.are_full(runs, rows, from)
  require passage.is_split_into(other), passage.are_full(other, rows, from)
  claim runs.size <= other.size

  if other.size < runs.size { full_lines_take(passage, runs, rows, from, other.size) }
}
