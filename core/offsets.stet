// The heights that rows are tried at, and where those are counted from.
part of search

// Offsets are this fraction of a line apart.
const steps_per_line = 32

// A y in 32nds of a tick, in which an offset needs no rounding. Rows are rounded down to a tick,
// but they're ranked by this, so that rounding can't break a tie.
type ExactY = Int where 0 <= it <= steps_per_line * max_ticks

fn rounded_down(y: ExactY) -> Ticks { y / steps_per_line }

// A height that offsets are counted from.
type Origin = padding_at(End) | middle | waist

// A row starts this many steps below the origin, and the others are whole lines above and below it.
data Offset { origin: Origin, step: Step }

type Step = Int where 0 <= it < steps_per_line

// This is the rule in NOTES.md. A shape is often smallest with its lines against a wide end. A
// fixed height may be just enough for its lines, so an offset has to put them exactly in its
// middle, unless the outline is only widest at an end.
table origins_for(widest: Widest, sizing: Sizing) -> List<Origin> {
  :only_at(end) | _          => [:padding_at(end)]
  :up_to(end)   | :height(_) => [:middle, :padding_at(end)]
  :up_to(end)   | _          => [:padding_at(end)]
  :elsewhere    | :height(_) => [:middle]
  :elsewhere    | _          => [:waist]
}

// A second origin is left out if it's a whole number of steps from the first, since its rows would
// be the same.
fn Job.origins(self, frame: Frame) -> List<Origin> {
  origins = origins_for(@figure.widest(), @sizing)
  [first, second] = origins else return origins
  apart = (@y_of(frame, second) - @y_of(frame, first)) * steps_per_line
  if apart % @line_height == 0 { [first] } else { origins }
}

fn Job.y_of(self, frame: Frame, origin: Origin) -> Int {
  match origin {
    :padding_at(end) => end.inside_padding(frame)
    :middle => frame.height * per_unit / 2
    :waist => @figure.waist(frame)
  }
}

// Returns the top of the first row at this offset that doesn't start above y.
fn Job.first_top_from(self, frame: Frame, offset: Offset, y: Int) -> Int {
  from = y * steps_per_line
  some_top = @y_of(frame, offset.origin) * steps_per_line + offset.step * @line_height
  from + (some_top - from).floor_mod(@line_height * steps_per_line)
}
