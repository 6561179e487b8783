// Lays out the rows at one offset, and finds those in which the passage can start.
//
// A search calls ruling and first_fit for every offset of every size, so both are inline.
part of search

// The rows that lines can take at one offset. A block may start in any of them, and its line count
// is however many it then takes.
type Ruling { exact_top: ExactY, rows: List<Span?> }

// Returns the rows within the search radius of the center, which is the waist when a size is tried.
inline fn Job.ruling(self, frame: Frame, center: Int, offset: Offset) -> Ruling {
  proved require frame.padding == @padding
  claim @lists_rows(frame, center, offset, result)
  claim @figure.are_clear(frame, result.rows, rounded_down(result.exact_top), @line_height)

  radius = @search_radius()
  highest = max(center - radius, @padding)
  lowest = min(center + radius, frame.height * per_unit - @padding)

  exact_top = @first_top_from(frame, offset, highest)
  if exact_top > lowest * steps_per_line { return Ruling { exact_top: 0, rows: [] } }

  top = rounded_down(exact_top)
  rows = @figure.rows(frame, top, @line_height, (lowest - top) / @line_height)
  ruling = Ruling { exact_top, rows }
  proof band_is_listed(self, frame, center, offset, ruling, highest, lowest)
  ruling
}

// How far above and below a center rows are tried. The roomiest row is within the padding of the
// waist, and the text takes at most a line for each piece from there. Text that fits further out
// also fits nearer.
fn Job.search_radius(self) -> Int { (@passage.pieces.size + 1) * @line_height + @padding }

// Returns the first row at or after from in which the passage can start, and its lines from there.
inline fn Job.first_fit(self, rows: [Span?], from: Size) -> (Size, List<Run>)? {
  claim if result is some((row, runs)) {
    from <= row < rows.size and @passage.is_split_into(runs) and wrap.are_within(runs, rows[row..])
  }

  claim if result is some((row, runs)) { @passage.are_full(runs, rows, row) }
  claim every skipped in from..(if result is some((row, _)) { row } else { rows.size }) {
    not @passage.can_start(rows, skipped)
  }

  var row = from
  while row < rows.size {
    decreases rows.size - row

    proof wrap.rest_wraps_alike(@passage, rows, row)
    match take @passage.wrap(rows[row..]) {
      :fits(runs) => return (row, runs)
      // Starting lower can't end any higher, so rows that are too far above that end are skipped.
      :leaves_gap(rows_needed) => {
        proof wrap.skipped_rows_cannot_start(@passage, rows, row, row + rows_needed - 1)
        row += max(rows_needed - @passage.most_full_lines(), 1)
      }
      :overflows => {
        proof wrap.skipped_rows_cannot_start(@passage, rows, row, rows.size)
        break
      }
    }
  }

  none
}
