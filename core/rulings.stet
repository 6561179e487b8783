// Lays out the rows at one offset, and finds those in which the passage can start.
part of search

const offsets_per_line = 32

// The rows that lines can take at one offset. A block may start in any of them, and its line count
// is however many it then takes.
type Ruling { top: Ticks, rows: List<Span?> }

// Returns the rows within reach of the center, which is the waist when a size is tried.
fn Job.ruling(self, frame: Frame, center: Int, offset: Int) -> Ruling {
  proved require frame.padding == @padding
  claim @lists_rows(frame, center, offset, result)
  claim @figure.are_clear(frame, result.rows, result.top, @line_height)

  reach = @reach()
  highest = max(center - reach, @padding)
  lowest = min(center + reach, frame.height * per_unit - @padding)

  on_rule = @origin(frame, offset >= offsets_per_line) + offset * @line_height / offsets_per_line
  top = highest + (on_rule - highest).floor_mod(@line_height)
  if top > lowest { return Ruling { top: 0, rows: [] } }

  ruling = Ruling {
    top,
    rows: @figure.rows(frame, top, @line_height, (lowest - top) / @line_height),
  }

  proof band_is_listed(self, frame, center, offset, ruling, highest, lowest)
  ruling
}

// The roomiest row is within the padding of the waist. Rows that not even a piece to a line would
// reach from there are left out, since text that fits in them also fits nearer.
fn Job.reach(self) -> Int { (@passage.pieces.size + 1) * @line_height + @padding }

// Returns the y that offsets are counted from. A fixed height may be just enough for its lines, so
// then one offset has to put them exactly in the middle, or against the padding. A shape is often
// least with the lines against a wide end, as in a card, so a second set is counted from there.
fn Job.origin(self, frame: Frame, is_second_set: Bool = false) -> Int {
  is_from_middle = @sizing is :height(_) and not @figure.is_widest_at_an_end() and not is_second_set
  if is_from_middle { return frame.height * per_unit / 2 }
  @figure.wide_end(frame) else @figure.waist(frame)
}

// The second set of offsets is left out if it would only repeat the rows of the first.
fn Job.offset_count(self, frame: Frame) -> Int {
  has_second_set = @figure.wide_end(frame) is some(end)
    and (end - @origin(frame)) * offsets_per_line % @line_height != 0
  if has_second_set { 2 * offsets_per_line } else { offsets_per_line }
}

// Returns the first row at or after from in which the passage can start, and its lines from there.
fn Job.first_fit(self, rows: [Span?], from: Size) -> (Size, List<Run>)? {
  claim if result is some((row, runs)) {
    from <= row < rows.size and @passage.is_split_into(runs) and wrap.are_within(runs, rows[row..])
  }

  claim if result is some((row, runs)) { @passage.are_full(runs, rows, row) }
  claim every skipped in from..(if result is some((row, _)) { row } else { rows.size }) {
    not @passage.can_start(rows, skipped)
  }

  var row = from
  while row < rows.size {
    decreases rows.size - row

    proof wrap.rest_wraps_alike(@passage, rows, row)
    match take @passage.wrap(rows[row..]) {
      :fits(runs) => return (row, runs)
      // Starting lower can't end any higher, so rows that are too far above that end are skipped.
      :leaves_gap(rows_needed) => {
        proof wrap.skipped_rows_cannot_start(@passage, rows, row, row + rows_needed - 1)
        row += max(rows_needed - @passage.most_full_lines(), 1)
      }
      :overflows => {
        proof wrap.skipped_rows_cannot_start(@passage, rows, row, rows.size)
        break
      }
    }
  }

  none
}
