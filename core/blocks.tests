// The rule for ties is only proved near the waist, and the model in tests/ passes over rows in
// which rounding decides the fit. This ranks every row of a frame, by the package's own rooms.
import random

import ./polygon { Polygon }
import ./wrap { Piece }

// A lopsided polygon that may lean. Two of its sides are parallel, or very nearly so.
fn draw_band(edit rng: random.Rng) -> Figure {
  (width, top) = (1000 * rng.between(1, 4), rng.below(5))
  bottom = top + rng.between(1, 4)
  upright: List<(Int, Int)> = [
    (rng.below(width / 2), 0),
    (width - rng.below(3) / 2, top),
    (width, bottom),
    (rng.below(width), bottom + rng.below(5)),
    (0, bottom),
    (0, top),
  ]

  (lean, flip) = (500 * rng.between(-2, 2), if rng.below(2) == 0 { 1 } else { -1 })
  :polygon(Polygon(upright.map(((x, y)) => (x + lean * y, flip * y))))
}

// A short label in a tall shape. Some of its words fill the room at the waist, to within a tick.
fn draw_tight_job(edit rng: random.Rng) -> Job {
  figure = draw_band(edit rng)
  line_height = rng.between(8, 20) * per_unit + rng.below(2) * rng.below(per_unit)
  padding = rng.below(3) * 2 * per_unit
  frame = Frame { width: rng.between(30, 120), height: rng.between(200, 1200), padding }
  top = max(figure.waist(frame) - line_height, padding)
  room = figure.span(frame, top, top + line_height).map(span => span.right - span.left) else 0
  most = if rng.below(10) == 0 { 0 } else { room }

  var words = List<Piece>()
  for at in 0..rng.between(1, 4) {
    spare = if at == 0 or rng.below(2) == 0 { rng.below(2) } else { rng.below(most + 1) }
    words.push(Piece {
      width: max(most - spare, 0),
      gap: 4 * per_unit,
      joint: if rng.below(4) == 0 { :forced_break } else { :free },
    })
  }

  rng.shuffle(edit words)
  passage = Passage(words)
  Job { passage, line_height, figure, sizing: :height(frame.height), padding }
}

test "no row of the frame is better for words that only just fit" (seed: u32) {
  set_time_limit(120s)
  var rng = random.new(seed)

  // Few jobs have their best row far from the first that might have room.
  for _ in 0..30 { expect_best_row(draw_tight_job(edit rng)) }
}

fn expect_best_row(asked: Job) {
  (frame, chosen) = asked.smallest(10) else return
  (height, line_height) = (frame.height * per_unit, asked.line_height)

  var ranks = List<(Int, Int, Int)>()
  for origin in asked.origins(frame) {
    for step in 0..32 {
      exact_first =
        (32 * asked.y_of(frame, origin) + step * line_height).floor_mod(32 * line_height)
      first = exact_first / 32
      rows = asked.figure.rows(frame, first, line_height, (height - first) / line_height)
      for row in 0..rows.size {
        :fits(runs) = asked.passage.wrap(rows[row..]) else continue
        distance = (2 * exact_first + 32 * ((2 * row + runs.size) * line_height - height)).abs()
        ranks.push((distance, runs.size, first + row * line_height))
      }
    }
  }

  expect ranks.min() is some((_, count, top)) and (chosen.runs.size, chosen.top()) == (count, top)
}
