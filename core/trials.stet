// The terms that the search's claims are written in.
part of search

// One of the rows at an offset. Their index counts downward from the origin.
pub spec data Row { offset: Offset, index: Int }

// A way to break the passage into lines, and the row that the first of them takes.
pub spec data Trial { first: Row, runs: List<Run> }

spec fn Row.below(self, count: Int) -> Row { Row { offset: @offset, index: @index + count } }

spec fn Job.is_offset(self, frame: Frame, offset: Offset) -> Bool {
  @origins(frame).has(offset.origin) and 0 <= offset.step < 32
}

spec fn Job.top_of(self, frame: Frame, row: Row) -> Int {
  @y_of(frame, row.offset.origin) + row.offset.step * @line_height / 32 + row.index * @line_height
}

// Where the row would start if its offset weren't rounded down, in 32nds of a tick.
spec fn Job.exact_top_of(self, frame: Frame, row: Row) -> Int {
  32 * @y_of(frame, row.offset.origin)
    + row.offset.step * @line_height
    + 32 * row.index * @line_height
}

spec fn Job.room(self, frame: Frame, row: Row) -> Int {
  opaque

  @figure.room(frame, @top_of(frame, row), @line_height)
}

// The trial has the whole passage, and no line is wider than its row's room.
spec fn Job.fits(self, frame: Frame, trial: Trial) -> Bool {
  @is_offset(frame, trial.first.offset)
    and trial.runs.size > 0
    and @passage.is_split_into(trial.runs)
    and every i, run in trial.runs { run.width <= @room(frame, trial.first.below(i)) }
}

// The trial fits with as many pieces in each line as there's room for, and is within the search
// radius of the center.
spec fn Job.is_tried(self, frame: Frame, center: Int, trial: Trial) -> Bool {
  opaque

  @fits(frame, trial) and every i, run in trial.runs {
    row = trial.first.below(i)
    run.end == @passage.line_end(run.start, @room(frame, row)) and @is_in_radius(frame, center, row)
  }
}

// The row is within the padding of the center, and a line more than one for each piece.
spec fn Job.is_in_radius(self, frame: Frame, center: Int, row: Row) -> Bool {
  opaque

  radius = @padding + (@passage.pieces.size + 1) * @line_height
  center - radius <= @top_of(frame, row) <= center + radius - @line_height
}

// Nothing that the search tries fits. If the rows' room is as a convex shape's should be, then
// nor does any other way to break the lines, however far from the waist.
spec fn Job.rules_out(self, frame: Frame, trial: Trial) -> Bool {
  not @is_tried(frame, @figure.waist(frame), trial)
    and not (@narrows_from_waist(frame) and @fits(frame, trial))
}

// The passage doesn't fit when the side that grows has this length, or any shorter one.
pub spec fn Job.is_too_small(self, length: Int) -> Bool {
  if length < 1 { return true }
  if length > max_units { return false }
  frame = @frame_at(length)
  (every trial: Trial { @rules_out(frame, trial) }) and every shorter in 1..length {
    if @narrows_from_waist(frame) and @gains_room(@frame_at(shorter), frame) {
      every trial: Trial { not @fits(@frame_at(shorter), trial) }
    }
  }
}

// This is the caller's least length, or it's above that and the one just below it is too small.
spec fn Job.needs(self, length: Int, least_length: Int) -> Bool {
  length == least_length or (length > least_length and @is_too_small(length - 1))
}

// This is the smallest length with no hyphens, and the smallest with them doesn't save enough.
pub spec fn Job.is_smallest_plain(
  self,
  length: Int,
  hyphen_saving: Int,
  least_length: Int,
) -> Bool {
  @needs(length, least_length)
    and if @passage.has_hyphen_places() {
      any other in 1..=max_units + 1 {
        @with_hyphens().needs(other, least_length) and not saves(other, length, hyphen_saving)
      }
    }
}

// This is the smallest length with hyphens. None fits without them, or this one saves enough.
pub spec fn Job.is_smallest_hyphenated(
  self,
  length: Int,
  hyphen_saving: Int,
  least_length: Int,
) -> Bool {
  @passage.has_hyphen_places()
    and @with_hyphens().needs(length, least_length)
    and (@is_too_small(max_units) or any other in 1..=max_units {
      @needs(other, least_length) and saves(length, other, hyphen_saving)
    })
}

spec fn saves(shorter: Int, longer: Int, hyphen_saving: Int) -> Bool {
  shorter < longer and shorter * 100 <= longer * (100 - hyphen_saving)
}

pub spec fn Job.never_fits(self) -> Bool {
  @is_too_small(max_units)
    and if @passage.has_hyphen_places() { @with_hyphens().is_too_small(max_units) }
}

// The block has the whole passage, and each of its lines is clear of the outline.
pub spec fn Job.holds(self, frame: Frame, block: Block) -> Bool {
  @passage.is_split_into(block.runs) and every i, run in block.runs {
    top = block.top() + i * @line_height
    @figure.is_clear(frame, run.left, run.left + run.width, top, @line_height)
  }
}

pub spec fn Job.is_plain_choice(
  self,
  frame: Frame,
  block: Block,
  hyphen_saving: Int,
  least_length: Int,
) -> Bool {
  @is_smallest_plain(@sizing.length_of(frame.width, frame.height), hyphen_saving, least_length)
    and @holds(frame, block)
    and @is_best(frame, @figure.waist(frame), block)
}

pub spec fn Job.is_hyphenated_choice(
  self,
  frame: Frame,
  block: Block,
  hyphen_saving: Int,
  least_length: Int,
) -> Bool {
  @is_smallest_hyphenated(@sizing.length_of(frame.width, frame.height), hyphen_saving, least_length)
    and @with_hyphens().holds(frame, block)
    and @with_hyphens().is_in_best_rows(frame, block)
    and @with_hyphens().has_fewest_hyphens(frame, block)
}

// The block is one of the kind that's tried, and none that's tried around the center comes before
// it.
pub spec fn Job.is_best(self, frame: Frame, center: Int, block: Block) -> Bool {
  @is_full_at_an_offset(frame, block) and every trial: Trial {
    if @is_tried(frame, center, trial) { @beats(frame, block, trial) }
  }
}

// The block has the rows that the best block of full lines takes.
pub spec fn Job.is_in_best_rows(self, frame: Frame, block: Block) -> Bool {
  any full: Block {
    @is_best(frame, @figure.waist(frame), full)
      and @passage.is_split_into(full.runs)
      and full.top() == block.top()
      and full.runs.size == block.runs.size
  }
}

// No other way to put a line in each of the block's rows is better.
pub spec fn Job.has_fewest_hyphens(self, frame: Frame, block: Block) -> Bool {
  every other: List<Run> {
    if @passage.is_split_into(other) and other.size == block.runs.size and every i, run in other {
      run.width <= @figure.room(frame, block.top() + i * @line_height, @line_height)
    } {
      @passage.is_no_worse(block.runs, other)
    }
  }
}

spec fn Job.is_full_at_an_offset(self, frame: Frame, block: Block) -> Bool {
  opaque

  any first: Row {
    @is_offset(frame, first.offset)
      and block.top() == @top_of(frame, first)
      and block.exact_top == @exact_top_of(frame, first)
      and every i, run in block.runs {
        run.end == @passage.line_end(run.start, @room(frame, first.below(i)))
      }
  }
}

// Before offsets are rounded, the block is nearer the frame's middle, or as near with fewer lines,
// or as long and no lower.
spec fn Job.beats(self, frame: Frame, best: Block?, trial: Trial) -> Bool {
  block = best else return false
  ours = @distance_from_middle(frame, block.exact_top, block.runs.size)
  theirs = @distance_from_middle(frame, @exact_top_of(frame, trial.first), trial.runs.size)
  if ours != theirs { return ours < theirs }
  if block.runs.size != trial.runs.size { return block.runs.size < trial.runs.size }
  block.top() <= @top_of(frame, trial.first)
}

// This is in 64ths of a tick.
spec fn Job.distance_from_middle(self, frame: Frame, exact_top: Int, line_count: Int) -> Int {
  (2 * exact_top + 32 * (line_count * @line_height - frame.height * per_unit)).abs()
}

// The next two are true of any convex shape, but rounding can make either false by a tick or so.
// So they're conditions in the claims, and trials.tests checks them.

// No row has less room than both one above it and one below it. Beyond the padding's distance from
// the waist, the next row out has no more.
spec fn Job.narrows_from_waist(self, frame: Frame) -> Bool {
  opaque

  waist = @figure.waist(frame)
  every row: Row {
    if @is_offset(frame, row.offset) {
      (top, room) = (@top_of(frame, row), @room(frame, row))
      not @is_dip(frame, row)
        and (top < waist + @padding or @room(frame, row.below(1)) <= room)
        and (top + @line_height > waist - @padding or @room(frame, row.below(-1)) <= room)
    }
  }
}

spec fn Job.is_dip(self, frame: Frame, row: Row) -> Bool {
  opaque

  room = @room(frame, row)
  (any above: Row {
    above.offset == row.offset and above.index < row.index and @room(frame, above) > room
  })
    and any below: Row {
      below.offset == row.offset and below.index > row.index and @room(frame, below) > room
    }
}

// No row loses room as the shape grows.
spec fn Job.gains_room(self, smaller: Frame, larger: Frame) -> Bool {
  opaque

  every row: Row {
    if @is_offset(smaller, row.offset) { @room(smaller, row) <= @room(larger, row) }
  }
}
