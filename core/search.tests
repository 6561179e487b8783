import random

import /tests/cases { Case, Small, Stress }
import ./polygon { Polygon }
import ./wrap { Piece }

fn job(widths: [Int], take figure: Figure, sizing: Sizing) -> Job {
  passage = Passage { pieces: widths.map(width => Piece { width: width * 1024, gap: 4096 }) }
  Job { passage, line_height: 10 * 1024, figure, sizing, padding: 0 }
}

test "the line count that needs the smallest shape wins" {
  // A square diamond is as wide as a box's width and height together. One line would need 74, and
  // two need 50.
  diamond = Figure.polygon(Polygon([(1, 0), (2, 1), (1, 2), (0, 1)]))
  (frame, block) = job([30, 30], diamond, :proportions(1, 1)).smallest(10) else panic("it fits")
  expect (frame.width, frame.height, block.top, block.runs.size) == (50, 50, 15 * 1024, 2)
}

test "text moves off center if that allows a smaller shape" {
  diamond = Figure.polygon(Polygon([(1, 0), (2, 1), (1, 2), (0, 1)]))
  (frame, block) = job([50, 30], diamond, :proportions(1, 1)).smallest(10) else panic("it fits")
  expect (frame.width, block.top) == (60, 25 * 1024)
}

expect job([30], :ellipse, :width(30)).smallest(10) is none
expect job([30], :ellipse, :height(10)).smallest(10) is none

// The rule for ties is only proved near the waist, and the model in tests/ passes over rows in
// which rounding decides the fit. What follows ranks every row of a frame, by the package's own
// rooms.

// A lopsided polygon that may lean. Two of its sides are parallel, or very nearly so.
fn draw_band(edit rng: random.Rng) -> Figure {
  (width, top) = (1000 * rng.between(1, 4), rng.below(5))
  bottom = top + rng.between(1, 4)
  upright: List<(Int, Int)> = [
    (rng.below(width / 2), 0),
    (width - rng.below(3) / 2, top),
    (width, bottom),
    (rng.below(width), bottom + rng.below(5)),
    (0, bottom),
    (0, top),
  ]

  (lean, flip) = (500 * rng.between(-2, 2), if rng.below(2) == 0 { 1 } else { -1 })
  :polygon(Polygon(upright.map(((x, y)) => (x + lean * y, flip * y))))
}

// A short label in a tall shape. Some of its words fill the room at the waist, to within a tick.
fn draw_tight_job(edit rng: random.Rng) -> Job {
  figure = draw_band(edit rng)
  line_height = rng.between(8, 20) * per_unit + rng.below(2) * rng.below(per_unit)
  padding = rng.below(3) * 2 * per_unit
  frame = Frame { width: rng.between(30, 120), height: rng.between(200, 1200), padding }
  top = max(figure.waist(frame) - line_height, padding)
  room = figure.span(frame, top, top + line_height).map(span => span.right - span.left) else 0
  most = if rng.below(10) == 0 { 0 } else { room }

  var words = List<Piece>()
  for at in 0..rng.between(1, 4) {
    spare = if at == 0 or rng.below(2) == 0 { rng.below(2) } else { rng.below(most + 1) }
    words.push(Piece {
      width: max(most - spare, 0),
      gap: 4 * per_unit,
      joint: if rng.below(4) == 0 { :forced_break } else { :free },
    })
  }

  rng.shuffle(edit words)
  passage = Passage { pieces: words }
  Job { passage, line_height, figure, sizing: :height(frame.height), padding }
}

test "no row of the frame is a better place for words that only just fit" (seed: u32) {
  set_time_limit(120s)
  var rng = random.new(seed)

  // Few jobs have their best row far from the first that might have room.
  for _ in 0..30 { expect_best_row(draw_tight_job(edit rng)) }
}

fn expect_best_row(asked: Job) {
  (frame, chosen) = asked.smallest(10) else return
  (height, line_height) = (frame.height * per_unit, asked.line_height)

  chunks = asked.passage.chunks()
  var places = List<(Int, Int, Int)>()
  for offset in 0..asked.offset_count(frame) {
    exact_first =
      (32 * asked.origin(frame, offset >= 32) + offset * line_height).floor_mod(32 * line_height)
    first = exact_first / 32
    rows = asked.figure.rows(frame, first, line_height, (height - first) / line_height)
    for row in 0..rows.size {
      :fits(runs) = asked.passage.wrap(chunks, rows[row..]) else continue
      distance = (2 * exact_first + 32 * ((2 * row + runs.size) * line_height - height)).abs()
      places.push((distance, runs.size, first + row * line_height))
    }
  }

  expect places.min() is some((_, count, top)) and (chosen.runs.size, chosen.top) == (count, top)
}

// The proof that no smaller shape fits supposes narrows_from_waist and gains_room. What follows
// measures by how many ticks each is false.

fn job_of(case: Case) -> Job {
  Job {
    passage: Passage { pieces: [] },
    line_height: LineHeight(ticks.from_units(case.label.line_height) else panic("it's valid")),
    figure: if case.kind is :ellipse { :ellipse } else { :polygon(Polygon(case.grid_corners())) },
    sizing: case.sizing,
    padding: ticks.from_units(case.margin) else panic("it's valid"),
  }
}

// Returns the top and the room of each row at this offset, for count rows each side of the origin.
fn Job.rooms(self, frame: Frame, offset: Int, count: Int) -> List<(Int, Int)> {
  List.filled_by(2 * count, at => {
    top = @origin(frame, offset >= 32) + offset * @line_height / 32 + (at - count) * @line_height
    span = if 0 <= top <= max_ticks - @line_height {
      @figure.span(frame, top, top + @line_height)
    } else {
      none
    }

    (top, span.map(found => found.right - found.left) else -1)
  })
}

fn Job.narrowing_error(self, frame: Frame, rooms: [(Int, Int)]) -> Int {
  waist = @figure.waist(frame)
  var most = 0, roomiest_above = -1
  peak = rooms.find_max_by(row => row.1) else 0
  for at, (top, room) in rooms {
    if at <= peak { most = max(most, roomiest_above - room) }
    roomiest_above = max(roomiest_above, room)
    if top >= waist + @padding and rooms.get(at + 1) is some((_, next)) {
      most = max(most, next - room)
    }

    if top + @line_height <= waist - @padding and at > 0 {
      most = max(most, rooms[at - 1].1 - room)
    }
  }

  var roomiest_below = -1
  for (_, room) in reverse rooms[peak..] {
    most = max(most, roomiest_below - room)
    roomiest_below = max(roomiest_below, room)
  }

  most
}

// Each end of a room is rounded to a tick. So is a lopsided polygon's waist, which moves its rows
// along two sides, and each of those may go 8 steps across its grid for one down.
fn rounding_error(case: Case, frame: Frame) -> Int {
  match case.kind {
    :diamond | :rectangle => 0
    :ellipse | :leaning(_) | :flat_ended(_) => 2
    :part_of_ring(_) => 2 + (16 * frame.width).ceil_div(frame.height)
  }
}

fn expect_convex_rooms(case: Case, length: Side, growth: Side, offset: Int) {
  asked = job_of(case)
  (smaller, larger) = (asked.frame_at(length), asked.frame_at(length + growth))
  count = larger.height * per_unit / asked.line_height + 2
  (before, after) = (asked.rooms(smaller, offset, count), asked.rooms(larger, offset, count))
  allowed = max(rounding_error(case, smaller), rounding_error(case, larger))
  expect asked.narrowing_error(larger, after) <= allowed
  for at, (_, room) in before { expect room <= after[at].1 + allowed }
}

type Length = Int where 1 <= it <= 200
type Offset = Int where 0 <= it < 64

test "rows narrow away from the waist, and gain room as a shape grows" (
  small: Small,
  length: Length,
  growth: Length,
  offset: Offset,
) {
  expect_convex_rooms(small.case(), length, growth, offset)
}

test "rows narrow and gain room with a large padding" (seed: u32, growth: Length, offset: Offset) {
  case = Stress.large_padding.case(seed)
  expect_convex_rooms(case, each(100, 300, 500, 1000, 3000), growth, offset)
}
