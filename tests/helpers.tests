// The outlines, labels and readings of a layout that the fixed tests share.
import snug { Label, Layout, Outline, Percent, Point, Side, Sizing, Word }

pub const triangle: List<(Int, Int)> = [(1, 0), (2, 1), (0, 1)]
pub const card: List<(Int, Int)> = [(1, 0), (6, 0), (6, 4), (0, 4), (0, 1)]
pub const off_page: List<(Int, Int)> = [(0, 0), (2, 0), (2, 2), (1, 3), (0, 2)]
pub const dented: List<(Int, Int)> = [(0, 0), (2, 1), (4, 0), (2, 4)]

// Triangles that point down, with their top corners cut off.
pub const blunt: List<(Int, Int)> = [(1, 0), (39, 0), (40, 1), (20, 40), (0, 1)]
pub const barely_blunt: List<(Int, Int)> = [(1, 0), (99, 0), (100, 1), (50, 100), (0, 1)]

// A character is 8 wide, or 16 if it's Japanese.
pub fn width_of(text: Str) -> F64 {
  F64(text.char_list().sum(character => if character >= '\u{3000}' { 16 } else { 8 }))
}

// Here ~ stands for a soft hyphen, and ^ for a zero-width space.
pub fn with_marks(text: Str) -> Text { text.replace("~", "\u{ad}").replace("^", "\u{200b}") }

pub fn split_words(text: Str) -> List<Word> { snug.measure_with_places(with_marks(text), width_of) }

pub fn whole_words(text: Str) -> List<Word> { snug.measure(text.replace("~", ""), width_of) }

// The words are "w0", "w1" and so on.
pub fn numbered_words(widths: [F64]) -> List<Word> {
  List.filled_by(widths.size, i => Word { text: "w{i}", width: widths[i] })
}

pub fn label_of(words: [Word], line_height: F64 = 16.0) -> Label {
  Label { words, space_width: 4.0, line_height }
}

// A label whose lines are 10 high, which keeps the arithmetic easy to follow.
pub fn ten_high(widths: [F64]) -> Label { label_of(numbered_words(widths), line_height: 10.0) }

// Fits words as a flowchart would, with spaces of 4 and a padding of 5.
pub fn fit_in_chart(
  words: [Word],
  outline: Outline,
  sizing: Sizing,
  line_height: F64 = 16.0,
  hyphen_saving: Percent = 10,
  least_width: Side = 1,
  least_height: Side = 1,
) -> Layout {
  label = label_of(words, line_height)
  snug.fit(label, outline, sizing, 5.0, hyphen_saving, least_width, least_height)
}

pub fn size(layout: Layout) -> (Int, Int) { (layout.width, layout.height) }

pub fn texts(layout: Layout) -> List<Text> { layout.lines.map(line => line.text) }

pub fn top_lefts(layout: Layout) -> List<(F64, F64)> { layout.lines.map(line => (line.x, line.y)) }

pub fn at(x: F64, y: F64) -> Point { Point { x, y } }
