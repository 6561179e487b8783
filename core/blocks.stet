// Chooses where the lines go, in a shape whose size is known.
part of search

// Lines that are stacked downward from a row at one of the offsets.
pub data Block { exact_top: ExactY, runs: List<Run> }

pub fn Block.top(self) -> Ticks { rounded_down(@exact_top) }

// Distances from the middle are in 64ths of a tick, since a block's center is midway between two
// heights that are in 32nds.
const distance_per_tick = 2 * steps_per_line

// Returns how far the block's center is from the frame's middle, in 64ths of a tick.
fn Job.off_middle(self, frame: Frame, block: Block) -> Int {
  spare = frame.height * per_unit - block.runs.size * @line_height
  (2 * block.exact_top - spare * steps_per_line).abs()
}

// Among blocks that fit the same frame, the nearest to its middle wins, then the one with fewer
// lines, and then the higher one.
fn Job.rank(self, frame: Frame, block: Block) -> (Int, Int, Int) {
  (@off_middle(frame, block), block.runs.size, block.top())
}

fn Job.improves_on(self, frame: Frame, block: Block, best: Block?) -> Bool {
  best is not some(other) or @rank(frame, block) < @rank(frame, other)
}

fn Job.lay_out(self, length: Side) -> (Frame, Block) {
  claim result.0 == @frame_at(length) and @holds(result.0, result.1)
  claim @is_best(result.0, @figure.waist(result.0), result.1)

  frame = @frame_at(length)
  (frame, @best_block(frame) else panic("a frame that has room has a best block"))
}

fn Job.best_block(self, frame: Frame) -> Block? {
  proved require frame.padding == @padding
  claim if result is some(block) { @holds(frame, block) }
  claim if result is some(block) { @is_best(frame, @figure.waist(frame), block) }

  // The rows around the waist decide whether the passage fits. But a tall, lopsided shape may have
  // room that's nearer its middle than any of them.
  waist = @figure.waist(frame)
  var best = try @best_around(frame, waist)
  (radius, height) = (@search_radius(), frame.height * per_unit)
  if radius >= height { return best }

  // Between parallel sides, rounding may leave few rows with room. So this works outward until no
  // block that's left could win. Each pass covers those centered within half a radius of it.
  nearest = @room_nearest_middle(frame, best, @passage.room_needed())
  var gone = 0
  loop {
    // No block that's left is nearer the middle than the inner edge of this pass.
    pass_off_middle = ((nearest - height / 2).abs() + gone) * distance_per_tick
    edge_off_middle = pass_off_middle - radius * distance_per_tick / 2
    if edge_off_middle > @off_middle(frame, best) { return best }

    centers: List<Int> = if gone == 0 { [nearest] } else { [nearest - gone, nearest + gone] }
    for center in centers {
      if center == waist { continue }
      other = @best_around(frame, center) else continue
      if @rank(frame, other) < @rank(frame, best) { best = other }
    }

    gone += radius
  }
}

// Goes from the block's widest line toward the frame's middle, and returns the y at the center of a
// row beyond which none has the room that's needed.
fn Job.room_nearest_middle(self, frame: Frame, block: Block, needed: Int) -> Int {
  from = block.top() + (block.runs.find_max_by(run => run.width) else 0) * @line_height
  distance = frame.height * per_unit / 2 - @line_height / 2 - from
  gone = distance.abs().partition_point(gone => {
    top = from + (gone + 1) * distance.sign()
    @figure.might_hold(frame, top, top + @line_height, needed)
  })

  from + gone * distance.sign() + @line_height / 2
}

// Returns the best block in the rows around the center, at any offset.
fn Job.best_around(self, frame: Frame, center: Int) -> Block? {
  proved require frame.padding == @padding
  claim if result is some(block) { @holds(frame, block) and @is_best(frame, center, block) }

  var best: Block? = none
  origins = @origins(frame)
  for at, origin in origins {
    invariant @is_candidate(frame, best)
    invariant every trial: Trial {
      is_seen = origins[..at].has(trial.first.offset.origin)
      if is_seen and @is_tried(frame, center, trial) { @beats(frame, best, trial) }
    }

    for step in 0..steps_per_line {
      invariant every trial: Trial {
        offset = trial.first.offset
        is_seen =
          origins[..at].has(offset.origin) or (offset.origin == origin and offset.step < step)
        if is_seen and @is_tried(frame, center, trial) { @beats(frame, best, trial) }
      }

      found = @best_at(frame, center, Offset { origin, step }) else continue
      if @improves_on(frame, found, best) { best = found }
    }
  }

  best
}

// Returns the best block in the rows around the center, at one offset.
fn Job.best_at(self, frame: Frame, center: Int, offset: Offset) -> Block? {
  proved require frame.padding == @padding and @is_offset(frame, offset)
  claim @is_candidate(frame, result)
  claim every trial: Trial {
    if trial.first.offset == offset and @is_tried(frame, center, trial) {
      @beats(frame, result, trial)
    }
  }

  ruling = @ruling(frame, center, offset)
  spec first = @first_row(frame, offset, ruling)
  proof trials_can_start(self, frame, center, offset, ruling)
  var best: Block? = none, from: Size = 0
  while @first_fit(ruling.rows, from) is some((row, runs)) {
    invariant every trial: Trial {
      is_seen = trial.first.offset == offset and trial.first.index < first.index + from
      if is_seen and @is_tried(frame, center, trial) { @beats(frame, best, trial) }
    }

    decreases ruling.rows.size - from

    block = Block { exact_top: ruling.exact_top + row * @line_height * steps_per_line, runs }
    proof block_stands_for_its_row(self, frame, center, offset, ruling, row, block)
    if @improves_on(frame, block, best) { best = block }
    from = row + 1
  }

  best
}

fn Job.with_fewest_hyphens(self, frame: Frame, full: Block) -> Block {
  proved require @passage.may_hyphenate
    and @holds(frame, full)
    and @is_full_at_an_offset(frame, full)
  claim @holds(frame, result) and @has_fewest_hyphens(frame, result)
  claim result.top() == full.top() and result.runs.size == full.runs.size

  rows = @figure.rows(frame, full.top(), @line_height, full.runs.size)
  proof block_fills_its_rows(self, frame, full, rows)
  Block { ..full, runs: @passage.with_fewest_hyphens(full.runs, rows) }
}
