// A label as the models see it, with one segment for each part of each word.
import snug { Label, Line, Part, Word }

import ./rooms { rounded_up }

// The gap is the space before the next segment. A line that ends here is wider by the hyphen.
pub data Segment { width: F64, gap: F64, hyphen: F64?, ends_line: Bool }

pub fn parts_of(word: Word) -> List<Part> {
  if word.parts.is_empty() { [Part { text: word.text, width: word.width }] } else { word.parts }
}

// A hyphen that may not be used is too wide for any row.
pub fn segments_of(label: Label, may_hyphenate: Bool) -> List<Segment> {
  var segments = List<Segment>()
  for word in label.words {
    parts = parts_of(word)
    for at, part in parts {
      width = rounded_up(part.width)
      segments.push(
        if at == parts.size - 1 {
          Segment {
            width,
            gap: rounded_up(label.space_width),
            hyphen: none,
            ends_line: word.ends_line,
          }
        } else {
          hyphen = part.hyphen_width.map(given => {
            if may_hyphenate { rounded_up(given) } else { F64.infinity() }
          })

          Segment { width, gap: 0.0, hyphen, ends_line: false }
        }
      )
    }
  }

  segments
}

// Returns the start and the end of the line's segments.
pub fn range_of(label: Label, line: Line) -> (Size, Size) {
  start = label.words[..line.start].sum(word => max(word.parts.size, 1)) + line.first_part
  end = label.words[..line.end - 1].sum(word => max(word.parts.size, 1)) + line.last_part + 1
  (start, end)
}

// Returns every end, in order, of a line that begins at start and fits. Lengths that are on the
// grid add up exactly, which matters where a line just fits between upright sides.
pub fn line_ends(segments: [Segment], start: Size, most: F64) -> List<Size> {
  var ends = List<Size>(), width = 0.0
  for at in start..segments.size {
    width += segments[at].width
    if width > most { break }
    if width + (segments[at].hyphen else 0.0) <= most { ends.push(at + 1) }
    if segments[at].ends_line { break }
    width += segments[at].gap
  }

  ends
}
