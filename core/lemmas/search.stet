part of search

// The row that a ruling starts with.
spec fn Job.first_row(self, frame: Frame, offset: Offset, ruling: Ruling) -> Row {
  opaque

  claim result.offset == offset

  from = @exact_top_of(frame, Row { offset, index: 0 })
  Row { offset, index: (ruling.exact_top - from).floor_div(32 * @line_height) }
}

// The ruling has the right room for each of its rows, and has all in the radius that have any.
spec fn Job.lists_rows(self, frame: Frame, center: Int, offset: Offset, ruling: Ruling) -> Bool {
  opaque

  first = @first_row(frame, offset, ruling)
  (ruling.rows.size == 0 or ruling.exact_top == @exact_top_of(frame, first))
    and (every i, span in ruling.rows { wrap.room_in(span) == @room(frame, first.below(i)) })
    and every row: Row {
      if row.offset == offset and @is_in_radius(frame, center, row) and @room(frame, row) >= 0 {
        0 <= row.index - first.index < ruling.rows.size
      }
    }
}

spec fn Job.is_band(self, frame: Frame, center: Int, highest: Int, lowest: Int) -> Bool {
  radius = @padding + (@passage.pieces.size + 1) * @line_height
  highest <= max(center - radius, frame.padding)
    and lowest >= min(center + radius, frame.height * per_unit - frame.padding)
}

proof fn band_is_listed(
  job: Job,
  frame: Frame,
  center: Int,
  offset: Offset,
  ruling: Ruling,
  highest: Int,
  lowest: Int,
) {
  require job.is_band(frame, center, highest, lowest)

  spec exact_from = job.exact_top_of(frame, Row { offset, index: 0 })
  spec top = rounded_down(ruling.exact_top)

  require ruling.exact_top
    == 32 * highest + (exact_from - 32 * highest).floor_mod(32 * job.line_height)
  require top <= lowest, ruling.rows.size == (lowest - top) / job.line_height
  require every i, span in ruling.rows {
    wrap.room_in(span) == job.figure.room(frame, top + i * job.line_height, job.line_height)
  }

  claim job.lists_rows(frame, center, offset, ruling)

  first = job.first_row(frame, offset, ruling)
  prove ruling.exact_top == job.exact_top_of(frame, first)
  prove top == job.top_of(frame, first)

  prove every row: Row {
    if row.offset == offset and job.is_in_radius(frame, center, row) and job.room(frame, row) >= 0 {
      0 <= row.index - first.index < ruling.rows.size
    }
  }
}

proof fn trial_can_start(job: Job, frame: Frame, center: Int, ruling: Ruling, trial: Trial) {
  require job.lists_rows(frame, center, trial.first.offset, ruling),
    job.is_tried(frame, center, trial)

  spec from = trial.first.index - job.first_row(frame, trial.first.offset, ruling).index
  claim 0 <= from < ruling.rows.size and job.passage.are_full(trial.runs, ruling.rows, from)
  claim job.passage.can_start(ruling.rows, from)

  prove every i in 0..trial.runs.size {
    0 <= from + i < ruling.rows.size
      and wrap.room_in(ruling.rows[from + i]) == job.room(frame, trial.first.below(i))
  }

  wrap.full_lines_can_start(job.passage, trial.runs, ruling.rows, from)
}

proof fn narrow_frame_cannot_fit(job: Job, frame: Frame, room_needed: Int) {
  require room_needed == 0 or job.passage.is_stuck_in(room_needed - 1)
  require room_needed > frame.width * per_unit - 2 * frame.padding
  claim every trial: Trial { not job.fits(frame, trial) } by {
    if job.fits(frame, trial) and room_needed != 0 {
      wrap.some_line_is_wider(job.passage, trial.runs, room_needed - 1)
    }
  }
}

proof fn offset_is_ruled_out(job: Job, frame: Frame, offset: Offset, ruling: Ruling) {
  require job.lists_rows(frame, job.figure.waist(frame), offset, ruling)
  require every row in 0..ruling.rows.size { not job.passage.can_start(ruling.rows, row) }
  claim every trial: Trial {
    if trial.first.offset == offset { job.rules_out(frame, trial) }
  } by {
    waist = job.figure.waist(frame)
    if job.is_tried(frame, waist, trial) { trial_can_start(job, frame, waist, ruling, trial) }
    if job.narrows_from_waist(frame) and job.fits(frame, trial) {
      wrap.lines_have_pieces(job.passage, trial.runs, trial.runs.size)
      nearer = moved_into_radius(job, frame, trial)
      ruling_takes_all(job, frame, waist, ruling, nearer)
      ruling_has_no_dips(job, frame, waist, offset, ruling)
      wrap.gaps_can_be_closed(job.passage, ruling.rows, 0)
    }
  }
}

// Text that fits far from the waist also fits a row nearer.
spec fn moved_into_radius(job: Job, frame: Frame, trial: Trial) -> Trial {
  require job.narrows_from_waist(frame), job.fits(frame, trial)
  require trial.runs.size <= job.passage.pieces.size
  decreases max(max(job.overshoot_down(frame, trial), job.overshoot_up(frame, trial)), 0)
  claim result.first.offset == trial.first.offset and job.fits(frame, result)
  claim every i in 0..result.runs.size {
    job.is_in_radius(frame, job.figure.waist(frame), result.first.below(i))
  }

  if job.overshoot_down(frame, trial) > 0 {
    proof fits_a_row_higher(job, frame, trial)
    moved_into_radius(job, frame, trial.moved(-1))
  } else if job.overshoot_up(frame, trial) > 0 {
    proof fits_a_row_lower(job, frame, trial)
    moved_into_radius(job, frame, trial.moved(1))
  } else {
    proof near_trial_is_in_radius(job, frame, trial)
    trial
  }
}

spec fn Trial.moved(self, rows: Int) -> Trial { Trial { first: @first.below(rows), runs: @runs } }

// This is positive if a row higher would still start beyond the padding below the waist.
spec fn Job.overshoot_down(self, frame: Frame, trial: Trial) -> Int {
  @top_of(frame, trial.first.below(-1)) + 1 - @figure.waist(frame) - @padding
}

spec fn Job.overshoot_up(self, frame: Frame, trial: Trial) -> Int {
  @figure.waist(frame) - @padding + 1 - @top_of(frame, trial.first.below(trial.runs.size + 1))
}

proof fn fits_a_row_higher(job: Job, frame: Frame, trial: Trial) {
  require job.narrows_from_waist(frame),
    job.fits(frame, trial),
    job.overshoot_down(frame, trial) > 0
  claim job.fits(frame, trial.moved(-1)) and job.overshoot_up(frame, trial.moved(-1)) <= 0
}

proof fn fits_a_row_lower(job: Job, frame: Frame, trial: Trial) {
  require job.narrows_from_waist(frame), job.fits(frame, trial), job.overshoot_up(frame, trial) > 0
  claim job.fits(frame, trial.moved(1)) and job.overshoot_down(frame, trial.moved(1)) <= 0
}

proof fn near_trial_is_in_radius(job: Job, frame: Frame, trial: Trial) {
  require job.overshoot_down(frame, trial) <= 0, job.overshoot_up(frame, trial) <= 0
  require trial.runs.size <= job.passage.pieces.size
  claim every i in 0..trial.runs.size {
    job.is_in_radius(frame, job.figure.waist(frame), trial.first.below(i))
  }
}

proof fn ruling_takes_all(job: Job, frame: Frame, center: Int, ruling: Ruling, trial: Trial) {
  require job.lists_rows(frame, center, trial.first.offset, ruling), job.fits(frame, trial)
  require every i in 0..trial.runs.size { job.is_in_radius(frame, center, trial.first.below(i)) }
  claim job.passage.taken(ruling.rows, 0, ruling.rows.size) == job.passage.pieces.size

  first = job.first_row(frame, trial.first.offset, ruling)
  from = trial.first.index - first.index

  wrap.full_lines_take_all(job.passage, trial.runs, ruling.rows, from)
}

proof fn ruling_has_no_dips(job: Job, frame: Frame, center: Int, offset: Offset, ruling: Ruling) {
  require job.lists_rows(frame, center, offset, ruling),
    job.narrows_from_waist(frame),
    job.is_offset(frame, offset)
  claim wrap.has_no_dips(ruling.rows)
}

// If no row loses room, then whatever fits a shorter length would also fit this one.
proof fn shorter_is_too_small(job: Job, length: Int) {
  require 0 <= length <= max_units
  require length == 0 or every trial: Trial { job.rules_out(job.frame_at(length), trial) }
  claim job.is_too_small(length)
}

// The best block so far is of the kind that's tried, if there's one yet.
spec fn Job.is_candidate(self, frame: Frame, best: Block?) -> Bool {
  if best is some(block) { @holds(frame, block) and @is_full_at_an_offset(frame, block) }
}

proof fn trials_can_start(job: Job, frame: Frame, center: Int, offset: Offset, ruling: Ruling) {
  require job.lists_rows(frame, center, offset, ruling)
  claim every trial: Trial {
    from = trial.first.index - job.first_row(frame, offset, ruling).index
    if trial.first.offset == offset and job.is_tried(frame, center, trial) {
      0 <= from < ruling.rows.size and job.passage.can_start(ruling.rows, from)
    }
  } by {
    if trial.first.offset == offset and job.is_tried(frame, center, trial) {
      trial_can_start(job, frame, center, ruling, trial)
    }
  }
}

// A trial that starts in the same row as the block has as many lines.
proof fn block_stands_for_its_row(
  job: Job,
  frame: Frame,
  center: Int,
  offset: Offset,
  ruling: Ruling,
  row: Int,
  block: Block,
) {
  require job.lists_rows(frame, center, offset, ruling),
    job.is_offset(frame, offset),
    0 <= row < ruling.rows.size
  require block.exact_top == ruling.exact_top + 32 * row * job.line_height
  require job.passage.is_split_into(block.runs), job.passage.are_full(block.runs, ruling.rows, row)

  spec first = job.first_row(frame, offset, ruling).below(row)
  claim job.is_full_at_an_offset(frame, block)
  claim every trial: Trial {
    if trial.first == first and job.is_tried(frame, center, trial) {
      job.top_of(frame, trial.first) == block.top()
        and job.exact_top_of(frame, trial.first) == block.exact_top
        and trial.runs.size == block.runs.size
    }
  }

  prove every i, run in block.runs {
    run.end == job.passage.line_end(run.start, job.room(frame, first.below(i)))
  }

  prove every trial: Trial {
    if trial.first == first and job.is_tried(frame, center, trial) {
      trial.runs.size == block.runs.size
    }
  } by {
    wrap.full_lines_are_no_more(job.passage, trial.runs, block.runs, ruling.rows, row)
    wrap.full_lines_are_no_more(job.passage, block.runs, trial.runs, ruling.rows, row)
  }
}

proof fn block_fills_its_rows(job: Job, frame: Frame, block: Block, rows: [Span?]) {
  require job.is_full_at_an_offset(frame, block), rows.size == block.runs.size
  require every i, row in rows {
    wrap.room_in(row) == job.figure.room(frame, block.top() + i * job.line_height, job.line_height)
  }

  claim job.passage.are_full(block.runs, rows, 0)
}

// A least length that the shape already has changes nothing.
pub proof fn met_least_changes_nothing(job: Job, hyphen_saving: Percent, least_length: Side) {
  require not job.passage.may_hyphenate
  claim if job.smallest(hyphen_saving) returns free
      and job.smallest(hyphen_saving, least_length) returns held {
    if free is some((frame, _))
        and job.sizing.length_of(frame.width, frame.height) >= least_length {
      identical(held, free)
    }
  }
}
