part of wrap

proof fn placed_grows(passage: Passage, rows: [Span?], from: Int, to: Int, later: Int) {
  require to <= later <= rows.size
  decreases later - to
  claim passage.placed(rows, from, to) <= passage.placed(rows, from, later)

  if to < later { placed_grows(passage, rows, from, to, later - 1) }
}

// A line that starts later, with at least as much room, ends no earlier.
proof fn line_end_grows(passage: Passage, start: Int, room: Int, later: Int, more: Int) {
  require 0 <= start <= later, room <= more
  decreases passage.words.size - start
  claim passage.line_end(start, room) <= passage.line_end(later, more)

  if start < passage.words.size {
    used = passage.words[start].width + passage.space
    if start < later {
      line_end_grows(passage, start + 1, room - used, later, more)
    } else {
      line_end_grows(passage, start + 1, room - used, later + 1, more - used)
    }
  }
}

proof fn starting_higher_places_more(
  passage: Passage,
  rows: [Span?],
  from: Int,
  lower: Int,
  to: Int,
) {
  require 0 <= from <= lower, to <= rows.size
  decreases to - lower
  claim passage.placed(rows, lower, to) <= passage.placed(rows, from, to)

  if lower < to {
    starting_higher_places_more(passage, rows, from, lower, to - 1)
    room = room_in(rows[to - 1])
    line_end_grows(
      passage,
      passage.placed(rows, lower, to - 1),
      room,
      passage.placed(rows, from, to - 1),
      room,
    )
  }
}

proof fn each_row_takes_a_word(passage: Passage, rows: [Span?], from: Int, to: Int) {
  require 0 <= from <= to <= rows.size, passage.can_start(rows, from)
  decreases to - from
  claim passage.placed(rows, from, to) >= min(to - from, passage.words.size)

  if from < to {
    each_row_takes_a_word(passage, rows, from, to - 1)
    prove not passage.is_gap(rows, from, to - 1)
  }
}

// If words are still left at `to`, no block can start from here until a word to a line would pass
// it.
pub proof fn skipped_rows_cannot_start(passage: Passage, rows: [Span?], from: Int, to: Int) {
  require 0 <= from <= to <= rows.size, passage.placed(rows, from, to) < passage.words.size
  claim every row in from..rows.size {
    if row + passage.words.size <= to or to == rows.size { not passage.can_start(rows, row) }
  } by {
    starting_higher_places_more(passage, rows, from, row, to)
    if row <= to and passage.can_start(rows, row) { each_row_takes_a_word(passage, rows, row, to) }
  }
}

proof fn placed_in_rest(passage: Passage, rows: [Span?], from: Int, count: Int) {
  require 0 <= from, 0 <= count <= rows.size - from
  decreases count
  claim passage.placed(rows[from..], 0, count) == passage.placed(rows, from, from + count)

  if count > 0 { placed_in_rest(passage, rows, from, count - 1) }
}

// What's true of the rows from here on, as a list of their own, is true of them in the whole list.
pub proof fn rest_wraps_alike(passage: Passage, rows: [Span?], from: Int) {
  require 0 <= from <= rows.size
  claim every count in 0..=rows.size - from {
    passage.placed(rows[from..], 0, count) == passage.placed(rows, from, from + count)
  } by {
    placed_in_rest(passage, rows, from, count)
  }

  claim if passage.can_start(rows, from) { passage.can_start(rows[from..], 0) } by {
    placed_in_rest(passage, rows, from, rows.size - from)
    prove every row in 0..rows.size - from { not passage.is_gap(rows[from..], 0, row) } by {
      prove not passage.is_gap(rows, from, from + row)
      placed_in_rest(passage, rows, from, row)
      placed_in_rest(passage, rows, from, row + 1)
    }
  }
}

proof fn full_lines_place(passage: Passage, runs: [Run], rows: [Span?], from: Int, count: Int) {
  require passage.is_split_into(runs), passage.are_full(runs, rows, from), 0 <= count <= runs.size
  decreases count
  claim passage.placed(rows, from, from + count) == words_before(runs, count)

  if count > 0 { full_lines_place(passage, runs, rows, from, count - 1) }
}

pub proof fn full_lines_can_start(passage: Passage, runs: [Run], rows: [Span?], from: Int) {
  require passage.is_split_into(runs), passage.are_full(runs, rows, from)
  claim passage.can_start(rows, from)

  full_lines_place(passage, runs, rows, from, runs.size)
  placed_grows(passage, rows, from, from + runs.size, rows.size)
  prove every row in from..rows.size { not passage.is_gap(rows, from, row) } by {
    if row < from + runs.size {
      full_lines_place(passage, runs, rows, from, row - from)
      full_lines_place(passage, runs, rows, from, row - from + 1)
    } else {
      placed_grows(passage, rows, from, from + runs.size, row)
    }
  }
}

pub proof fn words_are_no_wider_than_lines(passage: Passage, runs: [Run], most: Int) {
  require passage.is_split_into(runs), every run in runs { run.width <= most }
  claim every word in passage.words { word.width <= most }

  first_words_are_no_wider(passage, runs, most, runs.size)
}

proof fn first_words_are_no_wider(passage: Passage, runs: [Run], most: Int, count: Int) {
  require passage.is_split_into(runs),
    every run in runs { run.width <= most },
    0 <= count <= runs.size
  decreases count
  claim every i in 0..words_before(runs, count) { passage.words[i].width <= most }

  if count > 0 {
    first_words_are_no_wider(passage, runs, most, count - 1)
    run = runs[count - 1]
    prove every i in run.start..run.end { passage.words[i].width <= run.width } by {
      word_is_no_wider(passage, run.start, run.end, i)
    }
  }
}

proof fn word_is_no_wider(passage: Passage, start: Int, end: Int, at: Int) {
  require 0 <= start <= at < end <= passage.words.size
  claim passage.words[at].width <= passage.width_of(start, end)
}
