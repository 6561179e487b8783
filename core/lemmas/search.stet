part of search

// The row that a ruling starts with.
spec fn Job.first_row(self, frame: Frame, offset: Int, ruling: Ruling) -> Row {
  opaque

  claim result.offset == offset

  from = @top_of(frame, Row { offset, index: 0 })
  Row { offset, index: (ruling.top - from).floor_div(@line_height) }
}

// The ruling has the right room for each of its rows, and has all that are in reach and have any.
spec fn Job.lists_rows(self, frame: Frame, center: Int, offset: Int, ruling: Ruling) -> Bool {
  opaque

  first = @first_row(frame, offset, ruling)
  (ruling.rows.size == 0 or ruling.top == @top_of(frame, first))
    and (every i, span in ruling.rows { wrap.room_in(span) == @room(frame, first.below(i)) })
    and every row: Row {
      if row.offset == offset and @is_in_reach(frame, center, row) and @room(frame, row) >= 0 {
        0 <= row.index - first.index < ruling.rows.size
      }
    }
}

spec fn Job.is_band(self, frame: Frame, center: Int, highest: Int, lowest: Int) -> Bool {
  reach = @padding + (@passage.words.size + 1) * @line_height
  highest <= max(center - reach, frame.padding)
    and lowest >= min(center + reach, frame.height * per_unit - frame.padding)
}

proof fn band_is_empty(
  job: Job,
  frame: Frame,
  center: Int,
  offset: Int,
  highest: Int,
  lowest: Int,
  top: Int,
) {
  require job.is_band(frame, center, highest, lowest), lowest < top < highest + job.line_height
  claim job.lists_rows(frame, center, offset, Ruling { top: 0, rows: [] })
}

proof fn band_is_listed(
  job: Job,
  frame: Frame,
  center: Int,
  offset: Int,
  ruling: Ruling,
  highest: Int,
  lowest: Int,
) {
  require job.is_band(frame, center, highest, lowest)
  require ruling.top
    == highest + (job.top_of(frame, Row { offset, index: 0 }) - highest).floor_mod(job.line_height)
  require ruling.top <= lowest, ruling.rows.size == (lowest - ruling.top) / job.line_height
  require every i, span in ruling.rows {
    wrap.room_in(span) == job.figure.room(frame, ruling.top + i * job.line_height, job.line_height)
  }

  claim job.lists_rows(frame, center, offset, ruling)

  first = job.first_row(frame, offset, ruling)
  from = job.top_of(frame, Row { offset, index: 0 })
  prove ruling.top - from == -(from - highest).floor_div(job.line_height) * job.line_height
  prove ruling.top == job.top_of(frame, first)
  prove every i, span in ruling.rows { wrap.room_in(span) == job.room(frame, first.below(i)) } by {
    prove job.top_of(frame, first.below(i)) == ruling.top + i * job.line_height
  }

  prove every row: Row {
    if row.offset == offset and job.is_in_reach(frame, center, row) and job.room(frame, row) >= 0 {
      0 <= row.index - first.index < ruling.rows.size
    }
  } by {
    prove job.top_of(frame, row) == ruling.top + (row.index - first.index) * job.line_height
    prove highest <= job.top_of(frame, row) <= lowest - job.line_height
  }
}

proof fn trial_can_start(job: Job, frame: Frame, center: Int, ruling: Ruling, trial: Trial) {
  require job.lists_rows(frame, center, trial.first.offset, ruling),
    job.is_tried(frame, center, trial)

  spec from = trial.first.index - job.first_row(frame, trial.first.offset, ruling).index
  claim 0 <= from < ruling.rows.size and job.passage.are_full(trial.runs, ruling.rows, from)
  claim job.passage.can_start(ruling.rows, from)

  first = job.first_row(frame, trial.first.offset, ruling)
  prove every i in 0..trial.runs.size {
    0 <= from + i < ruling.rows.size
      and wrap.room_in(ruling.rows[from + i]) == job.room(frame, trial.first.below(i))
  } by {
    prove job.is_in_reach(frame, center, trial.first.below(i))
      and job.room(frame, trial.first.below(i)) >= 0
    prove trial.first.below(i) == first.below(from + i)
  }

  prove 0 <= from + 0 and from + (trial.runs.size - 1) < ruling.rows.size
  wrap.full_lines_can_start(job.passage, trial.runs, ruling.rows, from)
}

proof fn wide_word_cannot_fit(job: Job, frame: Frame) {
  require any word in job.passage.words { word.width > frame.width * per_unit - 2 * frame.padding }
  claim every trial: Trial { not job.fits(frame, trial) } by {
    if job.fits(frame, trial) {
      wrap.words_are_no_wider_than_lines(
        job.passage,
        trial.runs,
        frame.width * per_unit - 2 * frame.padding,
      )
    }
  }
}
