// Finds the smallest shape that holds a passage, and the passage's place in it.
import ./figure { Figure }
import ./sizing { Sizing }
import ./ticks { Frame, Side, Span, Ticks, max_ticks, max_units, per_unit }
import ./wrap { Chunk, Passage, Run }

part trials, lemmas/search

const offsets_per_line = 32

// Shapes grow in whole units, so they can't be snug around lines that are less than a unit high.
pub type LineHeight = Int where per_unit <= it <= max_ticks

pub type Percent = Int where 0 <= it <= 100

pub data Job {
  passage: Passage,
  line_height: LineHeight,
  figure: Figure,
  sizing: Sizing,
  padding: Ticks,
}

// Lines that are stacked from top downward. exact_top is where their offset would put them if it
// weren't rounded down, in 32nds of a tick.
pub data Block { top: Ticks, exact_top: Int, runs: List<Run> }

// The rows that lines can take at one offset. A block may start in any of them, and its line count
// is however many it then takes.
type Ruling { top: Ticks, rows: List<Span?> }

// Adds hyphens only if they save at least min_saving of the shape's length, or if nothing fits
// without them. Lengths under least don't count. Returns none if the passage doesn't fit even in
// the largest shape.
pub fn Job.smallest(self, min_saving: Percent, least: Side = 1) -> (Frame, Block)? {
  proved require not @passage.may_hyphenate
  claim if result is some((frame, _)) {
    @sizing.allows(frame.width, frame.height) and frame.padding == @padding
  }

  claim if result is some((frame, block)) {
    @is_plain_choice(frame, block, min_saving, least)
      or @is_hyphenated_choice(frame, block, min_saving, least)
  } else {
    @never_fits()
  }

  plain = @least_length(least)
  if @passage.has_hyphen_places() {
    hyphenated = @with_hyphens()
    if hyphenated.least_length(least) is some(length) and pays(length, plain, min_saving) {
      (frame, full) = hyphenated.placed_at(length)
      return (frame, hyphenated.with_fewest_hyphens(frame, full))
    }
  }

  @placed_at(try plain)
}

pub fn Job.with_hyphens(self) -> Job {
  Job { ..self, passage: Passage { ..@passage, may_hyphenate: true } }
}

fn pays(hyphenated: Side, plain: Side?, min_saving: Percent) -> Bool {
  length = plain else return true
  hyphenated < length and 100 * (length - hyphenated) >= min_saving * length
}

// Returns the first length of the side that grows, from least on, at which the passage fits.
fn Job.least_length(self, least: Side) -> Side? {
  claim if result is some(length) { @needs(length, least) } else { @is_too_small(max_units) }

  // Which hairline fits are found depends on where a search starts. So this one starts from
  // nothing, or else a least size could change a shape that already meets it.
  snug = try @length_above(0)
  if snug >= least { return snug }
  if @has_room(@frame_at(least)) { least } else { @length_above(least) }
}

// Returns the first length above start at which the passage fits.
fn Job.length_above(self, start: Size) -> Side? {
  proved require start <= max_units
  proved require start == 0 or every trial: Trial { @rules_out(@frame_at(start), trial) }
  claim if result is some(length) {
    length > start and @is_too_small(length - 1)
  } else {
    @is_too_small(max_units)
  }

  // A row that keeps its distance from the origin only gains room as a convex shape is stretched.
  // So halving the range finds the size that growing a unit at a time would, but for hairline fits.
  too_small = start
    + (max_units - start).partition_point(below => not @has_room(@frame_at(start + below + 1)))

  // This takes the claim from the one length that was tried to all the shorter ones.
  proof shorter_is_too_small(self, too_small)
  if too_small == max_units { none } else { too_small + 1 }
}

fn Job.placed_at(self, length: Side) -> (Frame, Block) {
  claim result.0 == @frame_at(length) and @holds(result.0, result.1)
  claim @is_best(result.0, @figure.waist(result.0), result.1)

  frame = @frame_at(length)
  (frame, @best_block(frame) else panic("a frame that has room has a best block"))
}

fn Job.with_fewest_hyphens(self, frame: Frame, full: Block) -> Block {
  proved require @passage.may_hyphenate
    and @holds(frame, full)
    and @is_full_at_an_offset(frame, full)
  claim @holds(frame, result) and @has_fewest_hyphens(frame, result)
  claim result.top == full.top and result.runs.size == full.runs.size

  rows = @figure.rows(frame, full.top, @line_height, full.runs.size)
  proof block_fills_its_rows(self, frame, full, rows)
  Block { ..full, runs: @passage.with_fewest_hyphens(full.runs, rows) }
}

fn Job.frame_at(self, length: Side) -> Frame {
  (width, height) = @sizing.size_at(length)
  Frame { width, height, padding: @padding }
}

fn Job.has_room(self, frame: Frame) -> Bool {
  proved require frame.padding == @padding
  claim result or every trial: Trial { @rules_out(frame, trial) }

  // A whole search could share these, but then met_least_changes_nothing isn't proved.
  chunks = @passage.chunks()

  // A frame that's too narrow may still be very tall, and this saves measuring all its rows.
  least_room = @passage.least_room(chunks)
  most_room = frame.width * per_unit - 2 * @padding
  if least_room > most_room {
    proof narrow_frame_cannot_fit(self, frame, least_room)
    return false
  }

  waist = @figure.waist(frame)
  for offset in 0..@offset_count(frame) {
    invariant every trial: Trial {
      if trial.first.offset < offset { @rules_out(frame, trial) }
    }

    ruling = @ruling(frame, waist, offset)
    if @first_fit(chunks, ruling.rows, 0) is not none { return true }
    proof offset_is_ruled_out(self, frame, offset, ruling)
  }

  false
}

fn Job.best_block(self, frame: Frame) -> Block? {
  proved require frame.padding == @padding
  claim if result is some(block) { @holds(frame, block) }
  claim if result is some(block) { @is_best(frame, @figure.waist(frame), block) }

  // The rows around the waist decide whether the passage fits. But a tall, lopsided shape may have
  // room that's nearer its middle than any of them.
  (chunks, waist) = (@passage.chunks(), @figure.waist(frame))
  var best = try @best_around(chunks, frame, waist)
  (reach, height) = (@reach(), frame.height * per_unit)
  if reach >= height { return best }

  // Between parallel sides, rounding may leave few rows with room. So this works outward until no
  // block that's left could win. Each step covers those centered within half a reach of it.
  nearest = @room_nearest_middle(frame, best, @passage.least_room(chunks))
  var gone = 0
  while ((2 * nearest - height).abs() + 2 * gone - reach) * offsets_per_line
      <= @rank(frame, best).0 {
    centers: List<Int> = if gone == 0 { [nearest] } else { [nearest - gone, nearest + gone] }
    for center in centers {
      if center == waist { continue }
      other = @best_around(chunks, frame, center) else continue
      if @rank(frame, other) < @rank(frame, best) { best = other }
    }

    gone += reach
  }

  best
}

// Goes from the block's widest line toward the frame's middle, and returns the y at the center of a
// row beyond which none has the room that's needed.
fn Job.room_nearest_middle(self, frame: Frame, block: Block, needed: Int) -> Int {
  from = block.top + (block.runs.find_max_by(run => run.width) else 0) * @line_height
  distance = frame.height * per_unit / 2 - @line_height / 2 - from
  gone = distance.abs().partition_point(gone => {
    top = from + (gone + 1) * distance.sign()
    @figure.might_hold(frame, top, top + @line_height, needed)
  })

  from + gone * distance.sign() + @line_height / 2
}

fn Job.best_around(self, chunks: [Chunk], frame: Frame, center: Int) -> Block? {
  proved require frame.padding == @padding and @passage.has_chunks(chunks)
  claim if result is some(block) { @holds(frame, block) and @is_best(frame, center, block) }

  var best: Block? = none
  for offset in 0..@offset_count(frame) {
    invariant if best is some(block) {
      @holds(frame, block) and @is_full_at_an_offset(frame, block)
    }

    invariant every trial: Trial {
      if trial.first.offset < offset and @is_tried(frame, center, trial) {
        @beats(frame, best, trial)
      }
    }

    ruling = @ruling(frame, center, offset)
    spec first = @first_row(frame, offset, ruling)
    var from: Size = 0
    while @first_fit(chunks, ruling.rows, from) is some((row, runs)) {
      invariant every trial: Trial {
        is_seen = trial.first.offset < offset
          or (trial.first.offset == offset and trial.first.index < first.index + from)
        if is_seen and @is_tried(frame, center, trial) { @beats(frame, best, trial) }
      }

      decreases ruling.rows.size - from

      top = ruling.top + row * @line_height
      exact_top = top * offsets_per_line + offset * @line_height % offsets_per_line
      block = Block { top, exact_top, runs }
      proof trials_can_start(self, frame, center, offset, ruling)
      proof block_stands_for_its_row(self, frame, center, offset, ruling, row, block)
      if best is not some(other) or @rank(frame, block) < @rank(frame, other) { best = block }
      from = row + 1
    }

    proof trials_can_start(self, frame, center, offset, ruling)
  }

  best
}

// Among blocks that fit the same frame, the nearest to its middle wins, then the one with fewer
// lines, and then the higher one. The distance is exact, so that rounding can't break a tie.
fn Job.rank(self, frame: Frame, block: Block) -> (Int, Int, Int) {
  spare = (frame.height * per_unit - block.runs.size * @line_height) * offsets_per_line
  ((2 * block.exact_top - spare).abs(), block.runs.size, block.top)
}

// Returns the first row at or after from in which the passage can start, and its lines from there.
fn Job.first_fit(self, chunks: [Chunk], rows: [Span?], from: Size) -> (Size, List<Run>)? {
  proved require @passage.has_chunks(chunks)
  claim if result is some((row, runs)) {
    from <= row < rows.size and @passage.is_split_into(runs) and wrap.are_within(runs, rows[row..])
  }

  claim if result is some((row, runs)) { @passage.are_full(runs, rows, row) }
  claim every skipped in from..(if result is some((row, _)) { row } else { rows.size }) {
    not @passage.can_start(rows, skipped)
  }

  var row = from
  while row < rows.size {
    decreases rows.size - row

    proof wrap.rest_wraps_alike(@passage, rows, row)
    match take @passage.wrap(chunks, rows[row..]) {
      :fits(runs) => return (row, runs)
      // Starting lower can't end any higher, and a block has at most one line for each chunk.
      :leaves_gap(rows_needed) => {
        proof wrap.skipped_rows_cannot_start(@passage, chunks, rows, row, row + rows_needed - 1)
        row += max(rows_needed - chunks.size, 1)
      }
      :overflows => {
        proof wrap.skipped_rows_cannot_start(@passage, chunks, rows, row, rows.size)
        break
      }
    }
  }

  none
}

// Returns the rows within reach of the center, which is the waist when a size is tried.
fn Job.ruling(self, frame: Frame, center: Int, offset: Int) -> Ruling {
  proved require frame.padding == @padding
  claim @lists_rows(frame, center, offset, result)
  claim @figure.are_clear(frame, result.rows, result.top, @line_height)

  reach = @reach()
  highest = max(center - reach, @padding)
  lowest = min(center + reach, frame.height * per_unit - @padding)

  on_rule = @origin(frame, offset >= offsets_per_line) + offset * @line_height / offsets_per_line
  top = highest + (on_rule - highest).floor_mod(@line_height)
  if top > lowest { return Ruling { top: 0, rows: [] } }

  ruling = Ruling {
    top,
    rows: @figure.rows(frame, top, @line_height, (lowest - top) / @line_height),
  }

  proof band_is_listed(self, frame, center, offset, ruling, highest, lowest)
  ruling
}

// The roomiest row is within the padding of the waist. Rows that not even a piece to a line would
// reach from there are left out, since text that fits in them also fits nearer.
fn Job.reach(self) -> Int { (@passage.pieces.size + 1) * @line_height + @padding }

// Returns the y that offsets are counted from. A fixed height may be just enough for its lines, so
// then one offset has to put them exactly in the middle, or against the padding. A shape is often
// least with the lines against a wide end, as in a card, so a second set is counted from there.
fn Job.origin(self, frame: Frame, is_second_set: Bool = false) -> Int {
  is_from_middle = @sizing is :height(_) and not @figure.is_widest_at_an_end() and not is_second_set
  if is_from_middle { return frame.height * per_unit / 2 }
  @figure.wide_end(frame) else @figure.waist(frame)
}

// The second set of offsets is left out if it would only repeat the rows of the first.
fn Job.offset_count(self, frame: Frame) -> Int {
  has_second_set = @figure.wide_end(frame) is some(end)
    and (end - @origin(frame)) * offsets_per_line % @line_height != 0
  if has_second_set { 2 * offsets_per_line } else { offsets_per_line }
}

// The block has the whole passage, and each of its lines is clear of the outline.
pub spec fn Job.holds(self, frame: Frame, block: Block) -> Bool {
  @passage.is_split_into(block.runs) and every i, run in block.runs {
    top = block.top + i * @line_height
    @figure.is_clear(frame, run.left, run.left + run.width, top, @line_height)
  }
}

pub spec fn Job.is_plain_choice(
  self,
  frame: Frame,
  block: Block,
  percent: Int,
  least: Int,
) -> Bool {
  @is_least_plain(@sizing.length_of(frame.width, frame.height), percent, least)
    and @holds(frame, block)
    and @is_best(frame, @figure.waist(frame), block)
}

pub spec fn Job.is_hyphenated_choice(
  self,
  frame: Frame,
  block: Block,
  percent: Int,
  least: Int,
) -> Bool {
  @is_least_hyphenated(@sizing.length_of(frame.width, frame.height), percent, least)
    and @with_hyphens().holds(frame, block)
    and @with_hyphens().is_in_best_rows(frame, block)
    and @with_hyphens().has_fewest_hyphens(frame, block)
}
