# snug

A Stet package that finds a snug ellipse, diamond or other convex outline for a label. It wraps each
line to the width that's available at its height, so the shape is smaller than one drawn around a
rectangular block of text.

## Use it

Add the package with `stet add PATH/TO/THIS/FOLDER local/snug`, and then:

```stet
import local/snug { Label }

fn main() {
  // Put your font's own measurements here.
  words = snug.measure("Is the order paid for in full?", word => 8.0 * F64(word.char_count()))
  label = Label { words, space_width: 4.0, line_height: 16.0 }
  layout = snug.fit(label, :diamond, :proportions(3, 2), padding: 5.0)

  Console.print("{layout.width} by {layout.height}")
  for line in layout.lines { Console.print("({line.x}, {line.y}) {line.text}") }
  Console.print("An arrow leaves at ({layout.connectors.right.x}, {layout.connectors.right.y})")
}
```

```text
145 by 97
(64.5, 13.5) Is
(38.5, 29.5) the order
(32.5, 45.5) paid for in
(52.5, 61.5) full?
An arrow leaves at (145, 48.5)
```

demo/main.stet draws a whole flowchart:

    stet build demo/main.stet -o tmp/demo && tmp/demo > tmp/chart.svg

## What `fit` takes

| Argument | What it is |
|-|-|
| `label` | The words, a space's width and a line's height. A `Word` has `text`, a `width`, and `ends_line` for a forced break after it. `measure` makes words from text, with a forced break at each newline. |
| `outline` | `:ellipse`, `:diamond`, `:rectangle`, or any convex polygon, such as the triangle `:polygon([(1, 0), (2, 1), (0, 1)])`. Its corners are whole numbers on any grid, in order either way round, and it's stretched to the shape's size. For another curve, give many corners. |
| `sizing` | `:proportions(3, 2)`, `:width(120)` or `:height(60)`. With proportions, the shorter side is rounded up to a whole unit. |
| `padding` | The least distance from any line's rectangle to the outline. It's 0 if you leave it out. |

Shapes grow in whole units, so use a small unit such as pixels. Measurements may have fractions,
which are rounded up to 1/1024. A line is at least 1 unit high, and no length is over 1,000,000,
which keeps the arithmetic exact. A sizing's numbers have the type `Side`, from 1 to 1,000,000, so
check one that comes from outside with `Side.of(n)`.

`fit` fails with a `Problem` that names a bad measurement or polygon. Words are never split, so it
fails with `:does_not_fit` if a fixed dimension is too small. If it's only just large enough, the
other one can get very long.

## What it returns

Positions are measured from the top left corner of the shape's bounding box, with y pointing down.

| Field | What it is |
|-|-|
| `width`, `height` | The smallest size that fits, over every line count and vertical offsets of 1/32 of a line. |
| `lines` | Each line's `text`, the range `start..end` of its words, and its rectangle: `x`, `y`, `width` and `height`. A label with no words has no lines, and room for a blank one. |
| `connectors` | The outline's points straight above, right of, below and left of the center of its area: `top`, `right`, `bottom` and `left`. |
| `border` | What to draw: `:ellipse(center, radius_x, radius_y)` or `:polygon(center, corners)`. `border.connector_toward(point)` is where a connector from `border.center()` toward that point meets the outline. |

A label of ten words takes under a millisecond. Ten thousand words take about 30 ms with fixed
proportions, and seconds if a fixed dimension spreads them over thousands of lines.

## What's proved

These hold whenever `fit` returns a layout:

- The lines' ranges have every word exactly once, in order, and a forced break ends its line.
- The shape has the proportions, the width or the height that was asked for.
- On the grid of 1/1024 of a unit that the search works in, every point within the padding of a
  line's rectangle is inside the outline, and each line is as wide as its words and spaces.

## What's only tested

- That a layout is found if there is one, and that no smaller shape would do. Tests compare `fit`
  with a search of every way to break short labels at every offset, which allows 0.01 of a unit for
  rounding.
- Converting measurements to that grid and positions back from it, and joining a line's text.
- Checking that a polygon is convex, and turning its corners into sides.
- The border and the connectors, which are worked out in floats, and `measure`.
- That nothing overflows at the largest sizes. That's also checked at run time.
