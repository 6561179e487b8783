// Checks what a caller gave, and turns it into a job for the search, with its lengths in ticks.
part of snug

fn job_for(label: Label, outline: Outline, sizing: Sizing, padding: F64) -> Job fails Problem {
  claim if succeeds {
    label.is_measured_by(result.passage) and not result.passage.may_hyphenate
  }

  claim if succeeds { result.sizing == sizing }
  claim if succeeds { result.line_height == ticks.rounded_up(label.line_height) }
  claim if succeeds { outline.is_drawn_by(result.figure) }
  claim if succeeds { result.padding == ticks.rounded_up(padding) }

  Job {
    passage: label.passage(),
    line_height: line_height_of(label) else fail :bad_line_height,
    figure: outline.figure(),
    sizing,
    padding: ticks.from_units(padding) else fail :bad_padding,
  }
}

fn Label.passage(self) -> Passage fails Problem {
  claim if succeeds { @is_measured_by(result) and not result.may_hyphenate }
  claim if succeeds {
    (every word in @words { word.is_valid() }) and ticks.is_length(@space_width)
  }

  claim if fails :bad_word_width(i) { 0 <= i < @words.size and not @words[i].is_valid() }
  claim if fails :bad_space_width { not ticks.is_length(@space_width) }
  claim if fails { fails :bad_word_width(_) or fails :bad_space_width }

  // A bad word is named before a bad space is.
  space = ticks.from_units(@space_width)
  var pieces = List<wrap.Piece>()
  for at, (index, part) in positions_in(@words) {
    invariant pieces.size == at and are_valid_before(@words, position_at(@words, at))
    invariant space is none
      or every i, piece in pieces { @has_piece(position_at(@words, i), piece) }

    pieces.push(@words[index].piece(part, space else 0) else fail :bad_word_width(index))
  }

  if space is none { fail :bad_space_width }
  if pieces.is_empty() { pieces.push(wrap.Piece { width: 0, gap: 0 }) }
  Passage(pieces)
}

// Returns the index of the word and of the part for each of the passage's pieces.
fn positions_in(words: [Word]) -> List<(Size, Size)> {
  claim are_first_positions(result, words)
  claim position_at(words, result.size) == Position { word: words.size, part: 0 }

  var positions = List<(Size, Size)>()
  for index, word in words {
    for part in 0..max(word.parts.size, 1) {
      invariant position_at(words, positions.size)
        == if part < word.part_count() {
          Position { word: index, part }
        } else {
          Position { word: index + 1, part: 0 }
        }

      positions.push((index, part))
    }
  }

  positions
}

// Returns none if the part's width is bad, or its hyphen's.
fn Word.piece(self, part: Size, space: Ticks) -> wrap.Piece? {
  var width = @width, joint = wrap.Joint.free
  if @parts.get(part) is some(given) {
    width = given.width
    if given.hyphen_width is some(hyphen) { joint = :hyphen(try ticks.from_units(hyphen)) }
  }

  is_last = part + 1 >= @parts.size
  if is_last {
    joint = if @ends_line { :forced_break } else { :free }
  }

  wrap.Piece { width: try ticks.from_units(width), gap: if is_last { space } else { 0 }, joint }
}

fn line_height_of(label: Label) -> LineHeight? {
  if label.line_height < 1.0 { none } else { LineHeight(try ticks.from_units(label.line_height)) }
}

fn Outline.figure(self) -> Figure fails Problem {
  claim if succeeds { @is_drawn_by(result) }

  corners: List<(Int, Int)> = match self {
    :ellipse => return :ellipse
    :diamond => [(1, 0), (2, 1), (1, 2), (0, 1)]
    :rectangle => [(0, 0), (1, 0), (1, 1), (0, 1)]
    :polygon(given) => given
  }

  shape = Polygon(corners) catch flaw {
    match flaw {
      :not_convex => fail :not_convex
      :too_large => fail :corners_too_far_apart
    }
  }

  :polygon(shape)
}
