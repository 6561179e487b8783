// The terms that fit's claims are written in. Lengths here are in ticks, of 1/1024 of a unit.
part of snug

// Every point within the padding of a line's rectangle is in the shape's box, and in its outline.
spec fn keeps_clear_of(layout: Layout, outline: Outline, padding: Int) -> Bool {
  every line in layout.lines {
    line.keeps_clear_of(outline, layout.width * 1024, layout.height * 1024, padding)
  }
}

spec fn Line.keeps_clear_of(self, outline: Outline, width: Int, height: Int, padding: Int) -> Bool {
  (left, top) = (ticks.nearest(@x), ticks.nearest(@y))
  (right, bottom) = (left + ticks.nearest(@width), top + ticks.nearest(@height))
  padding <= left <= right <= width - padding
    and padding <= top <= bottom <= height - padding
    and every x in left..=right {
      every y in top..=bottom { outline.has_disc(width, height, x, y, padding) }
    }
}

spec fn Outline.has_disc(self, width: Int, height: Int, x: Int, y: Int, radius: Int) -> Bool {
  opaque

  every dx: Int {
    every dy: Int {
      if dx * dx + dy * dy <= radius * radius { @has_point(width, height, x + dx, y + dy) }
    }
  }
}

// The point is inside or on the outline, when that's stretched to this width and height.
spec fn Outline.has_point(self, width: Int, height: Int, x: Int, y: Int) -> Bool {
  opaque

  // These are the point's distances from the middle, scaled so that the box's sides are at `edge`.
  across = (2 * x - width).abs() * height
  down = (2 * y - height).abs() * width
  edge = width * height
  match self {
    :ellipse => across * across + down * down <= edge * edge
    :diamond => across + down <= edge
    :rectangle => across <= edge and down <= edge
    :polygon(corners) => is_encircled(corners, width, height, x, y)
  }
}

// Someone who walks round the stretched corners always has the point on the same hand.
spec fn is_encircled(corners: [(Int, Int)], width: Int, height: Int, x: Int, y: Int) -> Bool {
  box = polygon.box_around(corners)
  (every i, from in corners {
    how_far_right(box, from, corners[polygon.after(i, corners.size)], width, height, x, y) >= 0
  })
    or every i, from in corners {
      how_far_right(box, from, corners[polygon.after(i, corners.size)], width, height, x, y) <= 0
    }
}

// The cross product of a stretched side with the way from its start to the point. It's multiplied
// by the box's width and height, so that there's no division.
spec fn how_far_right(
  box: Bounds,
  from: (Int, Int),
  to: (Int, Int),
  width: Int,
  height: Int,
  x: Int,
  y: Int,
) -> Int {
  (to.0 - from.0) * width * (y * box.height - (from.1 - box.top) * height)
    - (to.1 - from.1) * height * (x * box.width - (from.0 - box.left) * width)
}

// One part of one of the label's words. A word that wasn't given in parts has one.
spec data Position { word: Int, part: Int }

spec fn Word.part_count(self) -> Int { max(@parts.size, 1) }

spec fn Position.is_in(self, words: [Word]) -> Bool {
  0 <= @word < words.size and 0 <= @part < words[@word].part_count()
}

spec fn Position.is_before(self, other: Position) -> Bool {
  @word < other.word or (@word == other.word and @part < other.part)
}

spec fn Position.ends_word(self, words: [Word]) -> Bool {
  @is_in(words) and @part + 1 == words[@word].part_count()
}

spec fn Position.next(self, words: [Word]) -> Position {
  if @ends_word(words) {
    Position { word: @word + 1, part: 0 }
  } else {
    Position { word: @word, part: @part + 1 }
  }
}

spec fn Position.previous(self, words: [Word]) -> Position {
  require @is_in(words) and (@word > 0 or @part > 0)

  if @part > 0 { return Position { word: @word, part: @part - 1 } }
  Position { word: @word - 1, part: words[@word - 1].part_count() - 1 }
}

spec fn part_at(words: [Word], at: Position) -> Part {
  require at.is_in(words)

  word = words[at.word]
  if word.parts.size == 0 {
    Part { text: word.text, width: word.width }
  } else {
    word.parts[at.part]
  }
}

// The width of the hyphen that's added to a line that ends here, if one is.
spec fn hyphen_after(words: [Word], at: Position) -> F64? {
  require at.is_in(words)

  if at.ends_word(words) { none } else { part_at(words, at).hyphen_width }
}

spec fn Line.first(self) -> Position { Position { word: @start, part: @first_part } }

spec fn Line.last(self) -> Position { Position { word: @end - 1, part: @last_part } }

spec fn Line.is_in(self, words: [Word]) -> Bool {
  @first().is_in(words) and @last().is_in(words) and not @last().is_before(@first())
}

// Each line has at least one part and starts where the one above ended, from the start of the first
// word to the end of the last.
spec fn has_each_word_once(lines: [Line], words: [Word]) -> Bool {
  position_below(lines, words, lines.size) == Position { word: words.size, part: 0 }
    and every i, line in lines {
      line.is_in(words) and line.first() == position_below(lines, words, i)
    }
}

// Where the text goes on after this many lines.
spec fn position_below(lines: [Line], words: [Word], count: Int) -> Position {
  if 0 < count <= lines.size {
    lines[count - 1].last().next(words)
  } else {
    Position { word: 0, part: 0 }
  }
}

spec fn respects_breaks(lines: [Line], words: [Word]) -> Bool {
  every line in lines {
    every i, word in words {
      if word.ends_line and line.start <= i < line.end { line.end == i + 1 }
    }
  }
}

spec fn have_their_words_text(lines: [Line], words: [Word]) -> Bool {
  every line in lines {
    line.is_in(words)
      and line.has_added_hyphen == (hyphen_after(words, line.last()) is not none)
      and line.text.bytes
        == spelling(words, line.first(), line.last())
          + if line.has_added_hyphen { "-".bytes } else { "".bytes }
  }
}

// The text of the parts from first to last, with a space between each two words.
spec fn spelling(words: [Word], first: Position, last: Position) -> [u8] {
  require first.is_in(words) and last.is_in(words)
  decreases (last.word, last.part)

  text = part_at(words, last).text.bytes
  if not first.is_before(last) { return text }
  before = spelling(words, first, last.previous(words))
  if last.part == 0 { before + " ".bytes + text } else { before + text }
}

spec fn are_as_large_as_their_words(lines: [Line], label: Label) -> Bool {
  every line in lines {
    line.is_in(label.words)
      and line.is_on_grid()
      and ticks.nearest(line.width)
        == label.width_of(line.first(), line.last())
          + if hyphen_after(label.words, line.last()) is some(width) {
            ticks.rounded_up(width)
          } else {
            0
          }
      and ticks.nearest(line.height) == ticks.rounded_up(label.line_height)
  }
}

spec fn are_stacked(lines: [Line]) -> Bool {
  every i in 1..lines.size {
    ticks.nearest(lines[i].y) == ticks.nearest(lines[i - 1].y) + ticks.nearest(lines[i - 1].height)
  }
}

spec fn is_best_for(
  layout: Layout,
  words: [Word],
  job: Job,
  hyphen_saving: Int,
  least_length: Int,
) -> Bool {
  frame = Frame { width: layout.width, height: layout.height, padding: job.padding }
  any block: Block {
    (job.is_plain_choice(frame, block, hyphen_saving, least_length)
        or job.is_hyphenated_choice(frame, block, hyphen_saving, least_length))
      and layout.lines.size == block.runs.size
      and every i, run in block.runs {
        layout.lines[i].shows(words, run, block.top() + i * job.line_height, job.line_height)
      }
  }
}

spec fn Line.is_on_grid(self) -> Bool {
  ticks.is_on_grid(@x)
    and ticks.is_on_grid(@y)
    and ticks.is_on_grid(@width)
    and ticks.is_on_grid(@height)
}

spec fn Label.is_valid(self) -> Bool {
  (every word in @words { word.is_valid() })
    and ticks.is_length(@space_width)
    and 1.0 <= @line_height <= 1e6
}

spec fn Word.is_valid(self) -> Bool {
  if @parts.size == 0 {
    ticks.is_length(@width)
  } else {
    every part in @parts { part.is_valid() }
  }
}

spec fn Part.is_valid(self) -> Bool {
  ticks.is_length(@width) and if @hyphen_width is some(width) { ticks.is_length(width) }
}

// The width of the parts from first to last, with a space between each two words.
spec fn Label.width_of(self, first: Position, last: Position) -> Int {
  require first.is_in(@words) and last.is_in(@words)
  decreases (last.word, last.part)

  width = ticks.rounded_up(part_at(@words, last).width)
  if not first.is_before(last) { return width }
  before = @width_of(first, last.previous(@words))
  if last.part == 0 { before + ticks.rounded_up(@space_width) + width } else { before + width }
}

// Where the text is after this many parts.
spec fn position_at(words: [Word], count: Int) -> Position {
  claim result.word >= 0 and result.part >= 0

  if count <= 0 { Position { word: 0, part: 0 } } else { position_at(words, count - 1).next(words) }
}

// The passage has a piece for each of the label's parts, or one blank piece if it has no words.
spec fn Label.is_measured_by(self, passage: Passage) -> Bool {
  pieces = passage.pieces
  if @words.size == 0 {
    return pieces.size == 1 and pieces[0] == wrap.Piece { width: 0, gap: 0 }
  }

  position_at(@words, pieces.size) == Position { word: @words.size, part: 0 }
    and every i, piece in pieces { @has_piece(position_at(@words, i), piece) }
}

spec fn Label.has_piece(self, at: Position, piece: wrap.Piece) -> Bool {
  at.is_in(@words)
    and piece.width == ticks.rounded_up(part_at(@words, at).width)
    and piece.gap == (if at.ends_word(@words) { ticks.rounded_up(@space_width) } else { 0 })
    and (piece.joint is :forced_break) == (at.ends_word(@words) and @words[at.word].ends_line)
    and match hyphen_after(@words, at) {
      some(given) => piece.joint is :hyphen(width) and width == ticks.rounded_up(given)
      none => piece.joint is not :hyphen(_)
    }
}

spec fn Line.shows(self, words: [Word], run: Run, top: Int, height: Int) -> Bool {
  @first() == position_at(words, run.start)
    and @last() == position_at(words, run.end - 1)
    and @is_on_grid()
    and ticks.nearest(@x) == run.left
    and ticks.nearest(@y) == top
    and ticks.nearest(@width) == run.width
    and ticks.nearest(@height) == height
}

// A least size that a shape already meets doesn't change it, and doesn't get its label refused.
pub proof fn met_least_size_changes_nothing(
  label: Label,
  outline: Outline,
  sizing: Sizing,
  padding: F64,
  saving: Percent,
  least_width: Side,
  least_height: Side,
) {
  claim if fit(label, outline, sizing, padding, saving) returns free
      and fit(label, outline, sizing, padding, saving, least_width, least_height) returns held {
    if sizing.reaches(free.width, free.height, least_width, least_height) { identical(held, free) }
  }

  claim if fit(label, outline, sizing, padding, saving) returns free
      and fit(label, outline, sizing, padding, saving, least_width, least_height) fails {
    not sizing.reaches(free.width, free.height, least_width, least_height)
  }

  if job_for(label, outline, sizing, padding) returns job
      and sizing.length_to_reach(least_width, least_height) is some(least_length) {
    search.met_least_changes_nothing(job, saving, least_length)
  }
}
