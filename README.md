# snug

snug is a Stet package for programs that draw diagrams. You give it a label and an outline, such as
an ellipse, a diamond or any other convex shape. It tells you how large the shape has to be, where
each line of text goes, and where connectors meet the outline.

It wraps each line to the width that's available at its height, so the shape is smaller than one
drawn around a rectangular block of text. It doesn't read fonts or draw anything: you measure the
words, and you draw the result.

## Fit a label

Add the package to your project with `stet add PATH/TO/THIS/FOLDER local/snug`. This program then
fits a question into a diamond:

```stet
import local/snug { Label }

fn main() {
  // Put your font's own measurements here.
  words = snug.measure("Is the order paid for in full?", word => 8.0 * F64(word.char_count()))
  label = Label { words, space_width: 4.0, line_height: 16.0 }
  layout = snug.fit(label, :diamond, :proportions(3, 2), padding: 5.0)

  Console.print("{layout.width} by {layout.height}")
  for line in layout.lines { Console.print("({line.x}, {line.y}) {line.text}") }
  Console.print("An arrow leaves at ({layout.connectors.right.x}, {layout.connectors.right.y})")
}
```

It prints the size, and the top left corner of each line:

```text
145 by 97
(64.5, 13.5) Is
(38.5, 29.5) the order
(32.5, 45.5) paid for in
(52.5, 61.5) full?
An arrow leaves at (145, 48.5)
```

For a larger example, demo/main.stet draws a whole flowchart:

    stet build demo/main.stet -o tmp/demo && tmp/demo > tmp/chart.svg

### What `fit` takes

- `label` has the words, the width of a space and the height of a line. `measure` makes the words
  from text, with a forced break at each newline. You can also make them yourself: a `Word` has
  `text`, a `width`, and `ends_line` for a forced break after it.
- `outline` is `:ellipse`, `:diamond`, `:rectangle` or any convex polygon, such as the triangle
  `:polygon([(1, 0), (2, 1), (0, 1)])`. A polygon's corners are whole numbers on any grid, in order
  either way round, and it's stretched to the shape's size.
- `sizing` says what stays fixed as the shape grows. It's `:proportions(3, 2)`, `:width(120)` or
  `:height(60)`, with your own numbers. With proportions, the shorter side is rounded up to a whole
  unit.
- `padding` is how far every line's rectangle has to stay from the outline, measured straight to the
  outline's nearest point. It's 0 if you leave it out.
- `hyphen_saving` is by how many percent hyphens have to shorten the shape before they're added.
  It's 10 if you leave it out. See [Split long words](#split-long-words).
- `least_width` and `least_height` say how large the shape has to be, however short its label is.
  You can give either, both or neither. See [Give a least size](#give-a-least-size).

Shapes grow in whole units, so use a small unit such as pixels. Measurements may have fractions.

### What `fit` returns

`fit` returns a `Layout`. Its positions are measured from the top left corner of the shape's
bounding box, with y pointing down.

- `width` and `height` are the smallest size that was found to fit and isn't under the least size,
  with hyphens only if they pay. The search tries every line count, and moves the text up and down
  in steps of 1/32 of a line. [Limits](#limits) says what that can miss.
- `lines` gives each line's `text` and its rectangle, as `x`, `y`, `width` and `height`. Each line
  is centered, with any hyphen, in the room at its height. It has some or all of each word in the
  range `start..end`. A label with no words has no lines, and room for a blank one.
- `connectors` has `top`, `right`, `bottom` and `left`. They're the outline's points straight above,
  right of, below and left of the center of its area.
- `border` is what to draw, and is `:ellipse(center, radius_x, radius_y)` or
  `:polygon(center, corners)`. `border.connector_toward(point)` is where a connector from
  `border.center()` toward that point meets the outline.

`fit` fails with a `Problem` that names a bad measurement or polygon. It fails with `:does_not_fit`
if a fixed width or height is too small for the label, since it only splits a word where you allow
that.

## Give a least size

A short label's shape can look lost in a chart. "OK" gets a diamond of 58 by 39, but a least width
makes it larger:

```stet
import local/snug { Label }

fn main() {
  words = snug.measure("OK", word => 8.0 * F64(word.char_count()))
  label = Label { words, space_width: 4.0, line_height: 16.0 }
  layout = snug.fit(label, :diamond, :proportions(3, 2), padding: 5.0, least_width: 120)
  Console.print("{layout.width} by {layout.height}")
}
```

```text
120 by 80
```

- A shape that's too narrow or too low goes on growing, through the same sizes, until it's wide and
  high enough and holds the label. With proportions the shorter side is still rounded up, so a least
  height of 80 gives that diamond a width of 119.
- A least size for a side that's fixed is ignored, so one setting can serve a whole chart. One that
  the shape already meets changes nothing, and leaving one out is the same as giving 1.
- The lines, the border and the connectors are those of the final size, so a larger shape may take
  fewer lines.
- Hyphens have to pay among the sizes that aren't under the least. If a label needs a width of 90
  with a hyphen and 100 without, a least width of 95 gives it 100, since 95 saves only 5%.
- If a side would have to pass 1,000,000, `fit` fails with `:does_not_fit`. A bad measurement or
  polygon is named first.

## Split long words

A *place* is a point inside a word where a line may end. To have places found in your text, measure
it with `measure_with_places`. Here `\u{ad}` is a soft hyphen:

```stet
import local/snug { Label }

fn main() {
  words = snug.measure_with_places("Inter\u{ad}national", word => 8.0 * F64(word.char_count()))
  label = Label { words, space_width: 4.0, line_height: 16.0 }
  layout = snug.fit(label, :rectangle, :width(80), padding: 5.0)
  for line in layout.lines { Console.print(line.text) }
}
```

```text
Inter-
national
```

`measure_with_places` does what `measure` does, but takes an ideographic space (U+3000) for an
ordinary one, and also finds these places in each word:

- A soft hyphen (U+00AD) is a place that adds a hyphen, and a zero-width space (U+200B) is one that
  adds nothing. Both marks are dropped before the other rules apply, as is a word of only marks.
- There's a place that adds nothing after a "-" that has a character on each side, if neither is "-"
  or a digit from 0 to 9, and the second isn't ">".
- There's one before a Chinese character (U+4E00 to U+9FFF) or a kana (U+3041 to U+3096, U+30A1 to
  U+30FA) that follows another of these, or follows U+3001, U+3002, U+FF0C or the long-vowel mark
  (U+30FC).
- But only a mark makes a place before a small kana, which is one of
  ぁぃぅぇぉっゃゅょゎゕゖァィゥェォッャュョヮヵヶ.

Places that coincide are one, which adds a hyphen only if all do. There's none at a word's start or
end, and a word with no place has no parts. There's no dictionary, so put in the soft hyphens
yourself. Each part is measured alone, as is "-", so kerning across a place isn't counted.

Places that add nothing are used as freely as spaces, but hyphens have to pay. `fit` compares the
smallest shape that uses no hyphen place with the smallest that may use any. It takes the second
only if the first doesn't exist, or if the second is shorter, and by at least `hyphen_saving`
percent of the first. That's measured on the side that grows, or the longer side with proportions.
The lines then have as few added hyphens as their rows allow.

To choose the places yourself, give a word in parts. There's a place between each two parts. If the
part before it has a `hyphen_width`, a line that ends there gets a "-" and is wider by that much.
Otherwise the place adds nothing. Parts on one line join with no space.

```stet
import local/snug { Part, Word }

fn main() {
  word = Word.of_parts([
    Part { text: "avail", width: 40.0, hyphen_width: 8.0 },
    Part { text: "able?", width: 40.0 },
  ])

  Console.print("{word.text} is {word.width} wide")
}
```

```text
available? is 80 wide
```

`fit` reads a word's parts, and not its own `text` and `width`. A part's or a hyphen's width is
rounded and limited as a word's is, and a bad one is that word's `:bad_word_width`.

In the layout, a line's `first_part` and `last_part` are indexes into the parts of its first and
last word, or 0 for a word with none. If `has_added_hyphen` is true, the line's text and width
include that hyphen.

## Measure text in runs

If a label has several fonts, measure each run of text by itself, and join the lists of words with
`+`. Cut the text only just after a newline, or once between two words on the same line. Any other
cut can change the label, since each run is read as a text of its own:

- "Title\n" and "body" give two lines, as they should. But in "Title" and "\nbody", the second run
  starts with a blank word. That becomes a blank line, or a space after "Title" if there is room for
  one.
- A run of only spaces becomes a blank word, so "a", " " and "b" give a line with two spaces in it.
- A cut inside a word makes two words, with a space between them.

## Use a curved outline

For a curve that isn't an ellipse, give a polygon with many corners. A polygon with a dent is
refused as `:not_convex`, however small the dent is, and rounding the corners to whole numbers can
make dents. So use a grid about a million across, since a coarse one makes them.

Too many corners make dents too, even on that grid. With its corners at even angles, the curve
x⁴ + y⁴ = 1 is accepted with 360 corners, but refused with 380. If your curve is refused, try fewer.

## What's proved

In short, it's proved that the text stays inside the padded outline, that every word appears once
and in order, and that the shape has the sizing you asked for. That no smaller shape would do is
proved in part, and the rest of it is tested.

The proofs work on a grid of 1/1024 of a unit. Your measurements are rounded up to that grid, and
the lines that `fit` returns lie exactly on it. The claims are on `fit`, and their terms are in
promises.stet, core/trials.stet and core/hyphens.stet.

These hold whenever `fit` returns a layout:

- Every grid point within the padding of a line's rectangle is inside the shape's bounding box, and
  inside the outline that you gave, stretched to that box.
- The lines have every part of every word exactly once, in order, so a word is only split at its
  places. A forced break follows its whole word, and ends its line.
- A line has an added hyphen just when it ends at a hyphen place. Its text is its parts, with a
  space between words, and then that hyphen. It's as wide as its parts, spaces and hyphen, has the
  label's line height, and touches the line above.
- The shape has the proportions, the width or the height that was asked for.
- No side that grows is shorter than its least size.

A least size that the label's shape already meets changes nothing in the layout.

A bad measurement is always refused, and never with `:does_not_fit`. A good one is never named as
the problem. Measuring the room for a line never overflows.

### The smallest shape

A *row* is a strip of the shape that's one line high, and its *room* is how wide a line can be
there. The *waist* is the height at which the outline is widest. The rules below trust the package
to work out the room, the waist, where offsets are counted from and whether there's a second set of
them. That it does is only tested.

The search moves the rows down in steps of 1/32 of a line, and each of those heights is an *offset*.
There are 32 offsets, and with a fixed height there may be 32 more from a wide end. The search
*tries* a layout if it's at one of them, each line takes all the text that fits its row, and the
rows are near the waist. Near means within the padding, plus a line for each word or part and one
more. A size is *too small* if none of those layouts fits it.

- **Size.** The size just below the one that's returned is too small, or is under the least size.
  Layouts that add hyphens only count here if `fit` takes the shape with hyphens.
- **Refusal.** The search only gives up if the largest size is too small, with hyphens and without,
  or is under the least size. That `:does_not_fit` never comes from anywhere but the search and the
  least size is only tested.
- **Position.** The text takes the rows of a layout whose lines take all that fits. No layout that's
  tried at that size beats it: the one nearest the middle wins, then the one with fewer lines, and
  then the higher one. How near it is goes by its offset before that's rounded to the grid.
- **Breaks.** In the shape without hyphens, each line takes all that fits. In the shape with them,
  the lines add as few hyphens as they can without leaving one of those rows empty. Where that
  leaves a choice, the earlier lines take all that they can.
- **Hyphens.** They're only added if they shorten the shape by at least your percentage, or if the
  largest size is too small without them. A label only gets the shape without hyphens if they'd save
  nothing, or less than that percentage. Sizes under the least don't count in the comparison.

These rules share one gap. When a size is too small, you'd expect that no other line breaks fit it
either, in any rows at those offsets, and that no smaller size fits. That's proved only **if** rows
get narrower away from the roomiest, which is near the waist, and no row loses room as the shape
grows. Every convex shape is like that, but rounding can spoil it by a step or so of the grid, and
usually does between slanted parallel sides. Tests check that only a hairline fit is then missed,
which is one with almost no room to spare (see [Limits](#limits)).

## What's only tested

A model in plain geometry tests that nothing but a hairline fit is missed, and that the waist and
the start of the offsets are right. It tries every way to break the lines, at every offset, in a
sample of smaller sizes. It allows 1/256 of a unit at slanted and curved sides, and nothing at the
others. It takes up to a thousand words, or thirty in parts, or a padding of up to 150, or a fixed
width or height that's barely enough. Labels of up to six words, or thirty in parts, are also tried
with a least size. Single rows are checked to half of that allowance, at sizes and paddings up to
the limits, and with sides that are all but level, upright or parallel.

Tests also check each of these:

- A size is found if the lines would have room in it to move by 1/32 of a line.
- Rows get narrower away from the roomiest, and lose no room as the shape grows. That holds exactly
  for diamonds and rectangles, and to within rounding for other outlines.
- A line is centered in its row. The rule for ties also holds for rows far from the waist, even
  where a word fits by a step of the grid. In a lopsided outline, a least size often puts the text
  in such rows.
- A label with no words gets room for a blank line.
- The built-in outlines and convex polygons are accepted, and any other polygon is refused.
- The border and the connectors, which are worked out in floats, are on the outline.
- `measure`, `measure_with_places` and `Word.of_parts` make the right words, and so find the right
  places in a text.
- The search doesn't overflow at the largest sizes, and finds the lines again once it has chosen a
  size. Both are also checked at run time.

## Limits

### Numbers

Measurements are rounded up to 1/1024 of a unit. Leave room for that in a fixed dimension: five
lines of 14.4 need a height of 73, and not 72. If a fixed dimension is only just large enough, the
other one can get very long.

A line is at least 1 unit high, and no length is over 1,000,000, which keeps the arithmetic exact. A
sizing's numbers and a least size have the type `Side`, a whole number from 1 to 1,000,000, so check
one that comes from outside with `Side.of(n)`. `hyphen_saving` has the type `Percent`, a whole
number from 0 to 100, and `Percent.of(n)` checks one of those.

### How snug the shape is

With any sizing, text can rest against a flat top or bottom if the outline is widest there and
narrower at its other end, as a flowchart's card or off-page connector is. But there are two ways
for a shape to come out larger than it need be:

- Offsets are 1/32 of a line apart, so text can be up to that far from its best height. A size is
  sure to be found if the lines would have room in it to move by that much. What the difference
  costs depends on the outline, and **has no limit in units**. It shows most in an outline that has
  a flat end but is widest elsewhere, since no offset need put text right against that end. Take a
  word of 112 and a padding of 5, in `:polygon([(1, 0), (39, 0), (40, 1), (20, 40), (0, 1)])`:
  - With lines of 16 and `:width(130)`, it's 260 high, though it would fit against the top at 255.
  - With lines of 17 and `:height(28)`, it's 6,118 wide, though it would fit there at 3,061. With a
    fixed height, a label can even be refused though it would fit between two offsets.
- Rounding may decide a hairline fit. Once measurements have been rounded up, a layout that's tried
  counts as fitting if it keeps the padding from every level or upright side, and the padding plus
  1/256 of a unit from every slanted or curved one. No shape is known to need more. A layout with
  less to spare may count or not, which shows where a fixed dimension is barely enough. Five words
  of 23, with spaces of 4 and lines of 16, get a height of 498 in
  `:polygon([(1, 0), (4, 0), (3, 1), (0, 1)])` with `:width(31)`, though they'd just fit at 496. The
  excess is about 1% at a height of 2,000, and 10% at 100,000.

### Time

A label of ten words takes under a millisecond, or about 10 ms in a polygon with a thousand corners.
Ten thousand words take about 30 ms with fixed proportions.

With places, the time goes by the number of parts, and hyphen places take a second search. Ten words
of three parts still take under a millisecond. Ten thousand take 20 to 60 ms with fixed proportions,
0.1 s in a rectangle of width 120, and 2 s in a diamond of width 200. Japanese text of 130,000
characters takes about 50 ms with fixed proportions. One word of 3,000 parts takes under 0.1 s in a
diamond or an ellipse. One of 30,000 takes under a second, or 6 s with a thousand corners.

There's no limit on work, so a server that fits strangers' labels needs one of its own. Each of
these can take seconds, or longer:

- The label has thousands of lines. In a shape that's much taller than its text, the time grows with
  the square of the number of words or parts, to 45 s for 20,000 words in a height of 1,000,000. The
  shape without hyphens is always looked for, and one very long word makes that tall. So a word of
  30,000 parts among ten thousand others takes over a second.
- The label has thousands of words, and a least size that's far more than they need. At a least size
  of 1,000,000, ten words take under a millisecond, a thousand take 70 ms, and ten thousand take
  5 s.
- The padding is as high as tens of thousands of lines.
- The outline is a very thin polygon that's hundreds of thousands of lines high.
