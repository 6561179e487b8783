// Finds the length at which a growing shape first has room for the passage.
part of search

// Returns the first length of the side that grows, from least_length on, at which the passage fits.
fn Job.smallest_length(self, least_length: Side) -> Side? {
  claim if result is some(length) { @needs(length, least_length) } else { @is_too_small(max_units) }

  // Which hairline fits are found depends on where a search starts. So this one starts from
  // nothing, or else a least size could change a shape that already meets it.
  snug = try @length_above(0)
  if snug >= least_length { return snug }
  if @has_room(@frame_at(least_length)) { least_length } else { @length_above(least_length) }
}

// Returns the first length above start at which the passage fits.
fn Job.length_above(self, start: Size) -> Side? {
  proved require start <= max_units
  proved require start == 0 or every trial: Trial { @rules_out(@frame_at(start), trial) }
  claim if result is some(length) {
    length > start and @is_too_small(length - 1)
  } else {
    @is_too_small(max_units)
  }

  // A row that keeps its distance from the origin only gains room as a convex shape is stretched.
  // So halving the range finds the size that growing a unit at a time would, but for hairline fits.
  too_small = start
    + (max_units - start).partition_point(below => not @has_room(@frame_at(start + below + 1)))

  // This takes the claim from the one length that was tried to all the shorter ones.
  proof shorter_is_too_small(self, too_small)
  if too_small == max_units { none } else { too_small + 1 }
}

fn Job.frame_at(self, length: Side) -> Frame {
  (width, height) = @sizing.size_at(length)
  Frame { width, height, padding: @padding }
}

fn Job.has_room(self, frame: Frame) -> Bool {
  proved require frame.padding == @padding
  claim result or every trial: Trial { @rules_out(frame, trial) }

  // A frame that's too narrow may still be very tall, and this saves measuring all its rows.
  room_needed = @passage.room_needed()
  most_room = frame.width * per_unit - 2 * @padding
  if room_needed > most_room {
    proof narrow_frame_cannot_fit(self, frame, room_needed)
    return false
  }

  waist = @figure.waist(frame)
  origins = @origins(frame)
  for at, origin in origins {
    invariant every trial: Trial {
      if origins[..at].has(trial.first.offset.origin) { @rules_out(frame, trial) }
    }

    for step in 0..steps_per_line {
      invariant every trial: Trial {
        seen = trial.first.offset
        if seen.origin == origin and seen.step < step { @rules_out(frame, trial) }
      }

      offset = Offset { origin, step }
      ruling = @ruling(frame, waist, offset)
      if @first_fit(ruling.rows, 0) is not none { return true }
      proof offset_is_ruled_out(self, frame, offset, ruling)
    }
  }

  false
}
