part of snug

// Whatever is clear of the figure is clear of the outline.
spec fn Outline.is_drawn_by(self, figure: Figure) -> Bool {
  opaque

  match self {
    :ellipse => figure is :ellipse
    :diamond => figure is :polygon(shape) and shape.traces([(1, 0), (2, 1), (1, 2), (0, 1)])
    :rectangle => figure is :polygon(shape) and shape.traces([(0, 0), (1, 0), (1, 1), (0, 1)])
    :polygon(corners) => figure is :polygon(shape) and shape.traces(corners)
  }
}

proof fn layout_keeps_clear(
  layout: Layout,
  words: [Word],
  outline: Outline,
  job: Job,
  frame: Frame,
  block: Block,
) {
  require outline.is_drawn_by(job.figure), job.holds(frame, block)
  require layout.width == frame.width, layout.height == frame.height
  require layout.lines.size <= block.runs.size
  require every i, line in layout.lines {
    line.shows(words, block.runs[i], block.top() + i * job.line_height, job.line_height)
  }

  claim keeps_clear_of(layout, outline, frame.padding)

  (width, height) = (frame.width * 1024, frame.height * 1024)
  prove every i, line in layout.lines {
    line.keeps_clear_of(outline, width, height, frame.padding)
  } by {
    run = block.runs[i]
    top = block.top() + i * job.line_height
    rectangle_is_clear(
      outline,
      job.figure,
      frame,
      run.left,
      run.left + run.width,
      top,
      job.line_height,
    )
  }
}

proof fn rectangle_is_clear(
  outline: Outline,
  figure: Figure,
  frame: Frame,
  left: Int,
  right: Int,
  top: Int,
  height: Int,
) {
  require outline.is_drawn_by(figure), figure.is_clear(frame, left, right, top, height)
  claim every x in left..=right {
    every y in top..=top + height {
      outline.has_disc(frame.width * 1024, frame.height * 1024, x, y, frame.padding)
    }
  } by {
    disc_is_clear(outline, figure, frame, x, y)
  }
}

proof fn disc_is_clear(outline: Outline, figure: Figure, frame: Frame, x: Int, y: Int) {
  require outline.is_drawn_by(figure), figure.is_point_clear(frame, x, y)
  claim outline.has_disc(frame.width * 1024, frame.height * 1024, x, y, frame.padding)

  (width, height) = (frame.width * 1024, frame.height * 1024)
  prove every dx: Int {
    every dy: Int {
      if dx * dx + dy * dy <= frame.padding * frame.padding {
        outline.has_point(width, height, x + dx, y + dy)
      }
    }
  } by {
    match figure {
      :ellipse => is_in_ellipse(frame.width * 512, frame.height * 512, x + dx, y + dy)
      :polygon(shape) => is_in_outline(outline, shape, frame, x + dx, y + dy)
    }
  }
}

proof fn is_in_ellipse(a: Int, b: Int, x: Int, y: Int) {
  require ellipse.is_inside(a, b, x - a, y - b)
  claim Outline.ellipse.has_point(2 * a, 2 * b, x, y)
}

spec fn is_inside_all(shape: Polygon, frame: Frame, x: Int, y: Int) -> Bool {
  every i, corner in shape.corners {
    sides.is_inside(shape, frame, corner, shape.corner_after(i), x, y)
  }
}

proof fn is_in_outline(outline: Outline, shape: Polygon, frame: Frame, x: Int, y: Int) {
  require outline.is_drawn_by(:polygon(shape)), is_inside_all(shape, frame, x, y)
  claim outline.has_point(frame.width * 1024, frame.height * 1024, x, y)

  (width, height) = (frame.width * 1024, frame.height * 1024)
  match outline {
    :ellipse => {}
    :diamond => {
      corners_encircle([(1, 0), (2, 1), (1, 2), (0, 1)], shape, frame, x, y)
      is_in_diamond(width, height, x, y)
    }
    :rectangle => {
      // Like the diamond, it's a polygon whose sides come to a simpler equation.
      corners_encircle([(0, 0), (1, 0), (1, 1), (0, 1)], shape, frame, x, y)
      is_in_rectangle(width, height, x, y)
    }
    :polygon(corners) => corners_encircle(corners, shape, frame, x, y)
  }
}

proof fn is_in_diamond(width: Int, height: Int, x: Int, y: Int) {
  require width > 0, height > 0, is_encircled([(1, 0), (2, 1), (1, 2), (0, 1)], width, height, x, y)
  claim Outline.diamond.has_point(width, height, x, y)

  prove polygon.box_around([(1, 0), (2, 1), (1, 2), (0, 1)])
    == Bounds { left: 0, top: 0, width: 2, height: 2 }
}

proof fn is_in_rectangle(width: Int, height: Int, x: Int, y: Int) {
  require width > 0, height > 0, is_encircled([(0, 0), (1, 0), (1, 1), (0, 1)], width, height, x, y)
  claim Outline.rectangle.has_point(width, height, x, y)

  prove polygon.box_around([(0, 0), (1, 0), (1, 1), (0, 1)])
    == Bounds { left: 0, top: 0, width: 1, height: 1 }
}

proof fn corners_encircle(corners: [(Int, Int)], shape: Polygon, frame: Frame, x: Int, y: Int) {
  require shape.traces(corners), is_inside_all(shape, frame, x, y)
  claim is_encircled(corners, frame.width * 1024, frame.height * 1024, x, y)

  (width, height) = (frame.width * 1024, frame.height * 1024)
  box = polygon.box_around(corners)
  prove every i, from in corners {
    to = corners[polygon.after(i, corners.size)]
    (if shape.joins(box, from, to) { how_far_right(box, from, to, width, height, x, y) >= 0 })
      and if shape.joins(box, to, from) { how_far_right(box, from, to, width, height, x, y) <= 0 }
  } by {
    to = corners[polygon.after(i, corners.size)]
    if shape.joins(box, from, to) { is_right_of_joined(shape, frame, box, from, to, x, y) }
    if shape.joins(box, to, from) { is_right_of_joined(shape, frame, box, to, from, x, y) }
  }
}

proof fn is_right_of_joined(
  shape: Polygon,
  frame: Frame,
  box: Bounds,
  from: (Int, Int),
  to: (Int, Int),
  x: Int,
  y: Int,
) {
  require box.width > 0,
    box.height > 0,
    shape.joins(box, from, to),
    is_inside_all(shape, frame, x, y)
  claim how_far_right(box, from, to, frame.width * 1024, frame.height * 1024, x, y) >= 0

  prove every i, corner in shape.corners {
    if shape.is_at(box, corner, from) and shape.is_at(box, shape.corner_after(i), to) {
      how_far_right(box, from, to, frame.width * 1024, frame.height * 1024, x, y) >= 0
    }
  } by {
    is_right_of_side(shape, frame, box, corner, shape.corner_after(i), from, to, x, y)
  }
}

proof fn is_right_of_side(
  shape: Polygon,
  frame: Frame,
  box: Bounds,
  a: Corner,
  b: Corner,
  from: (Int, Int),
  to: (Int, Int),
  x: Int,
  y: Int,
) {
  require box.width > 0, box.height > 0, shape.is_at(box, a, from), shape.is_at(box, b, to)
  require sides.is_inside(shape, frame, a, b, x, y)
  claim how_far_right(box, from, to, frame.width * 1024, frame.height * 1024, x, y) >= 0

  (width, height) = (frame.width * 1024, frame.height * 1024)
  on_grid = (b.x - a.x) * width * (y * shape.height - a.y * height)
    - (b.y - a.y) * height * (x * shape.width - a.x * width)
  prove how_far_right(box, from, to, width, height, x, y) * (shape.width * shape.height)
    == on_grid * (box.width * box.height)
}

spec fn are_first_positions(positions: [(Size, Size)], words: [Word]) -> Bool {
  every i, (word, part) in positions {
    position_at(words, i) == Position { word, part } and position_at(words, i).is_in(words)
  }
}

spec fn are_valid_before(words: [Word], at: Position) -> Bool {
  every i, word in words {
    (if i < at.word { word.is_valid() }) and every j, part in word.parts {
      if i == at.word and j < at.part { part.is_valid() }
    }
  }
}

proof fn positions_go_on(words: [Word], count: Int, later: Int) {
  require 0 <= count
  decreases later - count
  claim if count < later {
    position_at(words, count).is_before(position_at(words, later))
  }

  if count < later { positions_go_on(words, count, later - 1) }
}

proof fn lines_have_the_words(label: Label, job: Job, block: Block, lines: [Line]) {
  require label.is_measured_by(job.passage), job.passage.is_split_into(block.runs)
  require lines.size == if label.words.size == 0 { 0 } else { block.runs.size }
  require job.line_height == ticks.rounded_up(label.line_height),
    have_their_words_text(lines, label.words)
  require every i, line in lines {
    line.shows(label.words, block.runs[i], block.top() + i * job.line_height, job.line_height)
  }

  claim has_each_word_once(lines, label.words) and respects_breaks(lines, label.words)
  claim are_as_large_as_their_words(lines, label)
  claim job.passage.may_hyphenate or every line in lines { not line.has_added_hyphen }

  prove every i, line in lines {
    run = block.runs[i]
    label.width_of(line.first(), line.last())
        == wrap.bare_width(job.passage.pieces, run.start, run.end)
      and every at in line.start..line.end - 1 { not label.words[at].ends_line }
  } by {
    pieces_are_the_parts(label, job.passage, block.runs[i].start, block.runs[i].end)
  }
}

proof fn pieces_are_the_parts(label: Label, passage: Passage, start: Int, end: Int) {
  require label.words.size > 0,
    label.is_measured_by(passage),
    wrap.is_unbroken(passage.pieces, start, end)
  decreases end - start

  spec first = position_at(label.words, start)
  spec last = position_at(label.words, end - 1)
  claim label.width_of(first, last) == wrap.bare_width(passage.pieces, start, end)
  claim every at in first.word..last.word { not label.words[at].ends_line }

  positions_go_on(label.words, start, end - 1)
  if start + 1 < end { pieces_are_the_parts(label, passage, start, end - 1) }
}
