// Finds a snug ellipse, diamond or other convex outline for a label, wrapping each line to the
// width that's available at its height.
//
// Lengths are in a unit of the caller's choice, such as pixels. Positions are measured from the top
// left corner of the shape's bounding box, with y pointing down.

pub module

import ./core/border as borders
import ./core/ellipse
import ./core/figure { Figure }
import ./core/places
import ./core/polygon { Bounds, Corner, Polygon }
import ./core/search { Block, Job, LineHeight }
import ./core/sides
import ./core/sizing as sizes
import ./core/ticks { Frame, Ticks }
import ./core/wrap { Passage, Run }

part promises, core/words, core/jobs, core/lines, core/lemmas/snug

// If ends_line is true, a forced break follows the word. A blank line is a word with no text or
// width. A word that may be split has parts, and then fit reads those in place of text and width.
pub data Word { text: Text, width: F64, ends_line: Bool = false, parts: List<Part> = [] }

// A line may end between two parts of a word. If the first has a hyphen_width, that adds a hyphen.
pub data Part { text: Text, width: F64, hyphen_width: F64? = none }

// Returns a word whose text and width are those of its parts together.
pub fn Word.of_parts(take parts: List<Part>, ends_line: Bool = false) -> Word {
  var text = "", width = 0.0
  for part in parts {
    text.add(part.text)
    width += part.width
  }

  Word { text, width, ends_line, parts }
}

pub data Label { words: List<Word>, space_width: F64, line_height: F64 }

// A polygon's corners are (x, y) on any grid, in order either way round, and at most a million
// apart. It's stretched to fill the shape's width and height.
pub type Outline = ellipse | diamond | rectangle | polygon(List<(Int, Int)>)

// One of :proportions(width, height), :width(units) and :height(units).
pub type Sizing = sizes.Sizing

// A whole number from 1 to 1,000,000.
pub type Side = ticks.Side

// A whole number from 0 to 100.
pub type Percent = search.Percent

// A line has some or all of each of the label's words in start..end, and its text is what it has of
// them, with a space between each two. x and y are its rectangle's top left corner.
pub data Line {
  text: Text,
  start: Size,
  end: Size,
  x: F64,
  y: F64,
  width: F64,
  height: F64,
  first_part: Size = 0,  // An index into its first word's parts, or 0 if that has none.
  last_part: Size = 0,   // The same for its last word.
  has_added_hyphen: Bool = false,
}

// The outline at its final size, which is :ellipse(center, radius_x, radius_y) or
// :polygon(center, corners). Its connector_toward finds where a connector meets it at any angle.
pub type Border = borders.Border

// The points on the outline that are straight above, right of, below and left of its center.
pub type Connectors = borders.Connectors

pub type Point = borders.Point

pub data Layout {
  width: Side,
  height: Side,
  lines: List<Line>,
  border: Border,
  connectors: Connectors,
}

pub type Problem =
  | bad_word_width(index: Int)
  | bad_space_width
  | bad_line_height
  | bad_padding
  | not_convex
  | corners_too_far_apart
  | does_not_fit

pub Problem is Shown {
  fn text(self) -> Text {
    most = ticks.max_units.with_commas()
    match self {
      :bad_word_width(index) => "the width of the word at index {index} must be from 0 to {most}"
      :bad_space_width => "the width of a space must be from 0 to {most}"
      :bad_line_height => "the line height must be from 1 to {most}"
      :bad_padding => "the padding must be from 0 to {most}"
      :not_convex => "the corners must go once round a convex polygon that has an area"
      :corners_too_far_apart => "corners must be at most {polygon.max_extent.with_commas()} apart"
      :does_not_fit => "the label doesn't fit, even when the shape has grown to {most} units"
    }
  }
}

// Returns the smallest shape that holds the label, with every line at least the padding away from
// the outline. A label with no words gets the shape for one blank line.
//
// Hyphens are only added if the label doesn't fit without them, or if they make the side that grows
// shorter, and by at least hyphen_saving percent.
//
// Shapes that are narrower than least_width or lower than least_height don't count, but a least
// size for a side that's fixed is ignored.
pub fn fit(
  label: Label,
  outline: Outline,
  sizing: Sizing,
  padding: F64 = 0.0,
  hyphen_saving: Percent = 10,
  least_width: Side = 1,
  least_height: Side = 1,
) -> Layout fails Problem {
  claim if succeeds { keeps_clear_of(result, outline, ticks.rounded_up(padding)) }
  claim if succeeds { has_each_word_once(result.lines, label.words) }
  claim if succeeds { respects_breaks(result.lines, label.words) }
  claim if succeeds { have_their_words_text(result.lines, label.words) }
  claim if succeeds { are_as_large_as_their_words(result.lines, label) }
  claim if succeeds { are_stacked(result.lines) }
  claim if succeeds { sizing.allows(result.width, result.height) }
  claim if succeeds {
    sizing.reaches(result.width, result.height, least_width, least_height)
  }

  // The size before this one was under the least or too small, and a label is only refused if the
  // largest is too.
  spec reached = sizing.length_to_reach(least_width, least_height)
  claim if job_for(label, outline, sizing, padding) returns asked {
    if succeeds {
      length = sizing.length_of(result.width, result.height)
      reached is some(least_length)
        and (asked.is_smallest_plain(length, hyphen_saving, least_length)
          or asked.is_smallest_hyphenated(length, hyphen_saving, least_length))
    } else {
      fails :does_not_fit and (reached is none or asked.never_fits())
    }
  }

  // Of the layouts that are tried at this size, the lines are those of the best. With hyphens, they
  // take its rows, and no other way to fill those is better.
  claim if succeeds and job_for(label, outline, sizing, padding) returns asked {
    label.words.is_empty()
      or (reached is some(least_length)
        and is_best_for(result, label.words, asked, hyphen_saving, least_length))
  }

  // A reader only gets a hyphen that pays.
  claim if succeeds and job_for(label, outline, sizing, padding) returns asked {
    if any line in result.lines { line.has_added_hyphen } {
      length = sizing.length_of(result.width, result.height)
      reached is some(least_length)
        and asked.is_smallest_hyphenated(length, hyphen_saving, least_length)
    }
  }

  // A bad measurement is always named, and a good one is never blamed.
  claim if succeeds or fails :does_not_fit { label.is_valid() and ticks.is_length(padding) }
  claim if fails :bad_word_width(i) { 0 <= i < label.words.size and not label.words[i].is_valid() }
  claim if fails :bad_space_width { not ticks.is_length(label.space_width) }
  claim if fails :bad_line_height { not 1.0 <= label.line_height <= 1e6 }
  claim if fails :bad_padding { not ticks.is_length(padding) }

  job = job_for(label, outline, sizing, padding)
  least_length = sizing.length_to_reach(least_width, least_height) else fail :does_not_fit
  (frame, block) = job.smallest(hyphen_saving, least_length) else fail :does_not_fit
  lines = if label.words.is_empty() { List() } else { lines_of(label, job, block) }

  border = borders.of(job.figure, frame)
  connectors = borders.connectors(border)
  layout = Layout { width: frame.width, height: frame.height, lines, border, connectors }
  spec chosen = if job.holds(frame, block) { job } else { job.with_hyphens() }
  proof layout_keeps_clear(layout, label.words, outline, chosen, frame, block)
  proof lines_have_the_words(label, chosen, block, layout.lines)
  layout
}

// Splits text into words at ASCII white space, and measures each with width_of. A newline forces a
// break, and a blank line is kept.
pub fn measure(text: Str, width_of: fn(Str) -> F64) -> List<Word> {
  words_in(text, word => Word { text: word, width: width_of(word) })
}

// Does what measure does, and also splits each word into parts: at a soft hyphen or a zero-width
// space, after a "-" that isn't beside a digit or in "->", and between Chinese characters or kana,
// but not before a small kana. Each part is measured alone, and so is "-". An ideographic space
// counts as an ordinary one.
pub fn measure_with_places(text: Str, width_of: fn(Str) -> F64) -> List<Word> {
  hyphen_width = width_of("-")
  words_in(places.with_plain_spaces(text), word => word_in_parts(word, hyphen_width, width_of))
}
