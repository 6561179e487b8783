// The terms that fit's claims are written in. Lengths here are in ticks, of 1/1024 of a unit.
part of snug

// Every point within the padding of a line's rectangle is in the shape's box, and in its outline.
spec fn keeps_clear_of(layout: Layout, outline: Outline, padding: Int) -> Bool {
  every line in layout.lines {
    line.keeps_clear_of(outline, layout.width * 1024, layout.height * 1024, padding)
  }
}

spec fn Line.keeps_clear_of(self, outline: Outline, width: Int, height: Int, padding: Int) -> Bool {
  (left, top) = (ticks.nearest(@x), ticks.nearest(@y))
  (right, bottom) = (left + ticks.nearest(@width), top + ticks.nearest(@height))
  padding <= left <= right <= width - padding
    and padding <= top <= bottom <= height - padding
    and every x in left..=right {
      every y in top..=bottom { outline.has_disc(width, height, x, y, padding) }
    }
}

spec fn Outline.has_disc(self, width: Int, height: Int, x: Int, y: Int, radius: Int) -> Bool {
  opaque

  every dx: Int {
    every dy: Int {
      if dx * dx + dy * dy <= radius * radius { @has_point(width, height, x + dx, y + dy) }
    }
  }
}

// The point is inside or on the outline, when that's stretched to this width and height.
spec fn Outline.has_point(self, width: Int, height: Int, x: Int, y: Int) -> Bool {
  opaque

  // These are the point's distances from the middle, scaled so that the box's sides are at `edge`.
  across = (2 * x - width).abs() * height
  down = (2 * y - height).abs() * width
  edge = width * height
  match self {
    :ellipse => across * across + down * down <= edge * edge
    :diamond => across + down <= edge
    :rectangle => across <= edge and down <= edge
    :polygon(corners) => is_encircled(corners, width, height, x, y)
  }
}

// Someone who walks round the stretched corners always has the point on the same hand.
spec fn is_encircled(corners: [(Int, Int)], width: Int, height: Int, x: Int, y: Int) -> Bool {
  box = polygon.box_around(corners)
  (every i, from in corners {
    how_far_right(box, from, corners[polygon.after(i, corners.size)], width, height, x, y) >= 0
  })
    or every i, from in corners {
      how_far_right(box, from, corners[polygon.after(i, corners.size)], width, height, x, y) <= 0
    }
}

// The cross product of a stretched side with the way from its start to the point. It's multiplied
// by the box's width and height, so that there's no division.
spec fn how_far_right(
  box: Bounds,
  from: (Int, Int),
  to: (Int, Int),
  width: Int,
  height: Int,
  x: Int,
  y: Int,
) -> Int {
  (to.0 - from.0) * width * (y * box.height - (from.1 - box.top) * height)
    - (to.1 - from.1) * height * (x * box.width - (from.0 - box.left) * width)
}

// Each line has at least one word and starts where the one above ended, from the first word to the
// last.
spec fn has_each_word_once(lines: [Line], words: [Word]) -> Bool {
  (if lines.size == 0 { 0 } else { lines[lines.size - 1].end }) == words.size
    and every i, line in lines {
      line.start == (if i == 0 { 0 } else { lines[i - 1].end }) and line.start < line.end
    }
}

spec fn respects_breaks(lines: [Line], words: [Word]) -> Bool {
  every line in lines {
    every i, word in words {
      if word.ends_line and line.start <= i < line.end { line.end == i + 1 }
    }
  }
}

spec fn have_their_words_text(lines: [Line], words: [Word]) -> Bool {
  every line in lines {
    line.start <= line.end <= words.size
      and line.text == words[line.start..line.end].map(word => word.text).join(" ")
  }
}

spec fn are_as_large_as_their_words(lines: [Line], label: Label) -> Bool {
  every line in lines {
    line.start < line.end <= label.words.size
      and line.is_on_grid()
      and ticks.nearest(line.width) == label.width_of(line.start, line.end)
      and ticks.nearest(line.height) == ticks.rounded_up(label.line_height)
  }
}

spec fn are_stacked(lines: [Line]) -> Bool {
  every i in 1..lines.size {
    ticks.nearest(lines[i].y) == ticks.nearest(lines[i - 1].y) + ticks.nearest(lines[i - 1].height)
  }
}

spec fn is_best_for(layout: Layout, job: Job) -> Bool {
  frame = Frame { width: layout.width, height: layout.height, padding: job.padding }
  any block: Block {
    job.is_best(frame, job.figure.waist(frame), block)
      and layout.lines.size == block.runs.size
      and every i, run in block.runs {
        layout.lines[i].shows(run, block.top + i * job.line_height, job.line_height)
      }
  }
}

spec fn Line.is_on_grid(self) -> Bool {
  ticks.is_on_grid(@x)
    and ticks.is_on_grid(@y)
    and ticks.is_on_grid(@width)
    and ticks.is_on_grid(@height)
}

spec fn Label.is_valid(self) -> Bool {
  (every word in @words { ticks.is_length(word.width) })
    and ticks.is_length(@space_width)
    and 1.0 <= @line_height <= 1e6
}

spec fn Label.width_of(self, start: Int, end: Int) -> Int {
  require 0 <= start < end <= @words.size

  @words[start..end].sum(word => ticks.rounded_up(word.width))
    + (end - start - 1) * ticks.rounded_up(@space_width)
}

// The passage is the label in ticks, or one blank word if the label has none.
spec fn Label.is_measured_by(self, passage: Passage) -> Bool {
  passage.pieces.size == max(@words.size, 1)
    and (@words.size > 0 or passage.pieces[0].width == 0)
    and every i, word in @words {
      passage.pieces[i].width == ticks.rounded_up(word.width)
        and passage.pieces[i].gap == ticks.rounded_up(@space_width)
        and passage.pieces[i].joint == if word.ends_line { :forced_break } else { :free }
    }
}

spec fn Line.shows(self, run: Run, top: Int, height: Int) -> Bool {
  @start == run.start
    and @end == run.end
    and @is_on_grid()
    and ticks.nearest(@x) == run.left
    and ticks.nearest(@y) == top
    and ticks.nearest(@width) == run.width
    and ticks.nearest(@height) == height
}
