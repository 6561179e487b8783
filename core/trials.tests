// The proof that no smaller shape fits supposes narrows_from_waist and gains_room. This measures by
// how many ticks each is false.
import /tests/cases { Case, Small, Stress }
import ./polygon { Polygon }

fn job_of(case: Case) -> Job {
  Job {
    passage: Passage([]),
    line_height: LineHeight(ticks.from_units(case.label.line_height) else panic("it's valid")),
    figure: if case.kind is :ellipse { :ellipse } else { :polygon(Polygon(case.grid_corners())) },
    sizing: case.sizing,
    padding: ticks.from_units(case.margin) else panic("it's valid"),
  }
}

// Returns the top and the room of each row at this offset, for count rows each side of the origin.
fn Job.rooms(self, frame: Frame, offset: Offset, count: Int) -> List<(Int, Int)> {
  List.filled_by(2 * count, at => {
    top = @y_of(frame, offset.origin)
      + offset.step * @line_height / 32
      + (at - count) * @line_height
    span = if 0 <= top <= max_ticks - @line_height {
      @figure.span(frame, top, top + @line_height)
    } else {
      none
    }

    (top, span.map(found => found.right - found.left) else -1)
  })
}

fn Job.narrowing_error(self, frame: Frame, rooms: [(Int, Int)]) -> Int {
  waist = @figure.waist(frame)
  var most = 0, roomiest_above = -1
  peak = rooms.find_max_by(row => row.1) else 0
  for at, (top, room) in rooms {
    if at <= peak { most = max(most, roomiest_above - room) }
    roomiest_above = max(roomiest_above, room)
    if top >= waist + @padding and rooms.get(at + 1) is some((_, next)) {
      most = max(most, next - room)
    }

    if top + @line_height <= waist - @padding and at > 0 {
      most = max(most, rooms[at - 1].1 - room)
    }
  }

  var roomiest_below = -1
  for (_, room) in reverse rooms[peak..] {
    most = max(most, roomiest_below - room)
    roomiest_below = max(roomiest_below, room)
  }

  most
}

// Each end of a room is rounded to a tick. So is a lopsided polygon's waist, which moves its rows
// along two sides, and each of those may go 8 steps across its grid for one down.
fn rounding_error(case: Case, frame: Frame) -> Int {
  match case.kind {
    :diamond | :rectangle => 0
    :ellipse | :leaning(_) | :flat_ended(_) => 2
    :part_of_ring(_) => 2 + (16 * frame.width).ceil_div(frame.height)
  }
}

fn expect_convex_rooms(case: Case, length: Side, growth: Side, step: Step) {
  asked = job_of(case)
  (smaller, larger) = (asked.frame_at(length), asked.frame_at(length + growth))
  count = larger.height * per_unit / asked.line_height + 2
  allowed = max(rounding_error(case, smaller), rounding_error(case, larger))

  // Where the search has only the middle of a fixed height, the waist's rows are checked too.
  var origins = origins_for(asked.figure.widest(), asked.sizing)
  if origins == [:middle] { origins.push(:waist) }
  for origin in origins {
    offset = Offset { origin, step }
    (before, after) = (asked.rooms(smaller, offset, count), asked.rooms(larger, offset, count))
    expect asked.narrowing_error(larger, after) <= allowed
    for at, (_, room) in before { expect room <= after[at].1 + allowed }
  }
}

type Length = Int where 1 <= it <= 200

test "rows narrow away from the waist, and gain room as a shape grows" (
  small: Small,
  length: Length,
  growth: Length,
  step: Step,
) {
  expect_convex_rooms(small.case(), length, growth, step)
}

test "rows narrow and gain room with a large padding" (seed: u32, growth: Length, step: Step) {
  case = Stress.large_padding.case(seed)
  expect_convex_rooms(case, each(100, 300, 500, 1000, 3000), growth, step)
}
