import random

fn hyphen_count(text: Passage, runs: [Run]) -> Int {
  runs.count(run => text.pieces[run.end - 1].joint is :hyphen(_))
}

fn rebroken(text: Passage, widths: [Ticks]) -> List<Run> {
  :fits(full) = text.wrap(rows_of(widths)) else panic("it fits")
  text.with_fewest_hyphens(full, rows_of(widths[..full.size]))
}

const whole = Piece { width: 10, gap: 2 }
const stem = Piece { width: 10, gap: 0, joint: :hyphen(1) }

test "a line gives up a hyphen that the rows below make needless, and is centered again" {
  text = Passage([whole, stem, whole], may_hyphenate: true)
  expect rebroken(text, [24, 24])
    == [Run { start: 0, end: 1, left: 7, width: 10 }, Run { start: 1, end: 3, left: 2, width: 20 }]
}

test "no row is left empty to save a hyphen" {
  text = Passage([stem, whole], may_hyphenate: true)
  expect rebroken(text, [11, 20]).map(run => run.end) == [1, 2]
}

// Tries every way to go on from these ends. Returns the best one's hyphens and its ends, negated so
// that the best sorts first.
fn best_by_trying_all(text: Passage, widths: [Ticks], start: Size) -> (Int, List<Int>)? {
  if widths.is_empty() {
    return if start == text.pieces.size { (0, []) } else { none }
  }

  var ways = List<(Int, List<Int>)>(), used = 0
  for end in start + 1..=text.pieces.size {
    piece = text.pieces[end - 1]
    (added, hyphen) = if piece.joint is :hyphen(width) { (1, Int(width)) } else { (0, 0) }
    if used + piece.width + hyphen <= widths[0]
        and best_by_trying_all(text, widths[1..], end) is some((hyphens, ends)) {
      ways.push((hyphens + added, [-end] + ends))
    }

    if piece.joint is :forced_break { break }
    used += piece.width + piece.gap
  }

  ways.min()
}

test "no other way to fill the rows has fewer hyphens, or as few and longer first lines" (
  seed: u32,
) {
  set_time_limit(120s)
  var rng = random.new(seed)
  for _ in 0..20 {
    var pieces = List<Piece>()
    for _ in 0..rng.below(12) {
      width = rng.below(8)
      pieces.push(match rng.below(12) {
        0 => Piece { width, gap: 1, joint: :forced_break }
        1..=3 => Piece { width, gap: 1 }
        4 => Piece { width, gap: 0 }
        else => Piece { width, gap: 0, joint: :hyphen(rng.below(7)) }
      })
    }

    text = Passage(pieces + [Piece { width: 3, gap: 1 }], may_hyphenate: true)
    widths = List.filled_by(12, _ => Ticks(rng.between(5, 20)))
    :fits(full) = text.wrap(rows_of(widths)) else continue
    runs = rebroken(text, widths)
    expect best_by_trying_all(text, widths[..full.size], 0)
      == (hyphen_count(text, runs), runs.map(run => -run.end))
  }
}
