// The terms that the search's claims are written in.
part of search

// One of the rows at an offset. Their index is 0 at the origin, and counts downward.
pub spec data Row { offset: Int, index: Int }

// A way to break the passage into lines, and the row that the first of them takes.
pub spec data Trial { first: Row, runs: List<Run> }

spec fn Row.below(self, count: Int) -> Row { Row { offset: @offset, index: @index + count } }

spec fn Job.top_of(self, frame: Frame, row: Row) -> Int {
  @origin(frame) + row.offset * @line_height / 32 + row.index * @line_height
}

spec fn Job.room(self, frame: Frame, row: Row) -> Int {
  opaque

  @figure.room(frame, @top_of(frame, row), @line_height)
}

// The trial has the whole passage, and no line is wider than its row's room.
spec fn Job.fits(self, frame: Frame, trial: Trial) -> Bool {
  0 <= trial.first.offset < 32
    and trial.runs.size > 0
    and @passage.is_split_into(trial.runs)
    and every i, run in trial.runs { run.width <= @room(frame, trial.first.below(i)) }
}

// The trial fits with as many words in each line as there's room for, and is in reach of the
// center.
spec fn Job.is_tried(self, frame: Frame, center: Int, trial: Trial) -> Bool {
  opaque

  @fits(frame, trial) and every i, run in trial.runs {
    row = trial.first.below(i)
    run.end == @passage.line_end(run.start, @room(frame, row)) and @is_in_reach(frame, center, row)
  }
}

// The row is within the padding of the center, and a line more than one for each word.
spec fn Job.is_in_reach(self, frame: Frame, center: Int, row: Row) -> Bool {
  opaque

  reach = @padding + (@passage.words.size + 1) * @line_height
  center - reach <= @top_of(frame, row) <= center + reach - @line_height
}

spec fn Job.has_no_fit_in_reach(self, frame: Frame) -> Bool {
  every trial: Trial { not @is_tried(frame, @figure.waist(frame), trial) }
}

// The passage doesn't fit when the side that grows has this length.
pub spec fn Job.is_too_small(self, length: Int) -> Bool {
  length < 1 or (length <= max_units and @has_no_fit_in_reach(@frame_at(length)))
}
