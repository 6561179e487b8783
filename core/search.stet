// Finds the smallest shape that holds a passage, and its lines in that shape.
//
// This file weighs the shape with hyphens against the one without. growth.stet finds the size of
// each, and blocks.stet chooses where the lines go. Both try the rows that rulings.stet lays out,
// at the heights that offsets.stet gives.
import ./figure { End, Figure, Widest }
import ./sizing { Sizing }
import ./ticks { Frame, Side, Span, Ticks, max_ticks, max_units, per_unit }
import ./wrap { Passage, Run }

part growth, blocks, rulings, offsets, trials, lemmas/search

// Shapes grow in whole units, so they can't be snug around lines that are less than a unit high.
pub type LineHeight = Int where per_unit <= it <= max_ticks

pub type Percent = Int where 0 <= it <= 100

pub data Job {
  passage: Passage,
  line_height: LineHeight,
  figure: Figure,
  sizing: Sizing,
  padding: Ticks,
}

// Adds hyphens only if they save at least hyphen_saving percent of the shape's length, or if
// nothing fits without them. Lengths under the caller's least_length don't count. Returns none if
// the passage doesn't fit even in the largest shape.
pub fn Job.smallest(self, hyphen_saving: Percent, least_length: Side = 1) -> (Frame, Block)? {
  proved require not @passage.may_hyphenate
  claim if result is some((frame, _)) {
    @sizing.allows(frame.width, frame.height) and frame.padding == @padding
  }

  claim if result is some((frame, block)) {
    @is_plain_choice(frame, block, hyphen_saving, least_length)
      or @is_hyphenated_choice(frame, block, hyphen_saving, least_length)
  } else {
    @never_fits()
  }

  plain = @smallest_length(least_length)
  if @passage.has_hyphen_places() {
    hyphenated = @with_hyphens()
    if hyphenated.smallest_length(least_length) is some(length)
        and pays(length, plain, hyphen_saving) {
      (frame, full) = hyphenated.lay_out(length)
      return (frame, hyphenated.with_fewest_hyphens(frame, full))
    }
  }

  @lay_out(try plain)
}

pub fn Job.with_hyphens(self) -> Job {
  Job { ..self, passage: Passage(@passage.pieces, may_hyphenate: true) }
}

fn pays(hyphenated: Side, plain: Side?, hyphen_saving: Percent) -> Bool {
  length = plain else return true
  hyphenated < length and 100 * (length - hyphenated) >= hyphen_saving * length
}
