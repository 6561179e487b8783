# Notes

## Open questions about the spec
- **Does the shape have to be the smallest where rounding decides the fit?** Rule 6 isn't quite kept
  there. A row may lose up to 2/1024 of its room, so a label can fit one size and not the next, and
  halving the range of sizes can miss the first. Five words 23 wide, with spaces of 4 and lines of
  16, get a height of 498 in `:polygon([(1, 0), (4, 0), (3, 1), (0, 1)])` with `:width(31)`, though
  they fit at 496. It takes slanted sides and a fixed dimension that's barely enough. The excess
  is about 1% at a height of 2,000, and 10% at 100,000. Trying each size in turn would keep the
  rule, but there can be tens of thousands to try.
- **Should a polygon that's only dented by rounding be accepted?** A circle of radius 100, given as
  64 whole-number corners, is refused as `:not_convex`. Taking its convex hull would accept it, but
  could let text come nearer a real dent than the padding.
- **Should `fit` limit its work?** It doesn't, so a server that fits strangers' labels needs a limit
  of its own. README.md gives the slow cases.
- **What is "the padded outline"?** Here it's the outline moved inward by the padding, measured
  straight to the nearest point of the outline. Padding each line's box instead, as CSS does, would
  waste space along a slanted side.
- **Which offsets are tried?** Steps of 1/32 of a line's height, so the work doesn't depend on the
  caller's unit. Text may sit off center where that gives a smaller shape. No offset need put text
  right against a flat top or bottom, so a card with a cut corner can be a unit too high.
- **Can proportions be exact in whole units?** Only by growing in large jumps. So the longer side
  grows a unit at a time, and the shorter one is rounded up.

## Rules that must always hold
1. No part of a line comes closer to the outline than the padding.
2. Every word appears exactly once, in the order given.
3. A forced break always ends its line.
4. A line is wide enough for its words, and lines are stacked with no gap or overlap.
5. The shape keeps the proportions, the width or the height that was asked for.
6. No line count or offset that's tried would fit in a smaller shape.
7. Connectors end on the outline.

## Other rules
- Offsets are counted from the height at which the outline is widest. If that's its top or bottom,
  as in a triangle, they're counted from the padding there. Otherwise, with a fixed height, they're
  counted from the middle. If parallel sides make it widest all along a stretch, that stretch's
  middle counts as the widest height.
- Each line takes as many words as fit, and is centered in the room at its height.
- Of the layouts that fit the smallest shape, the one nearest its middle wins, then the one with
  fewer lines, and then the higher one.
- A forced break after the last word adds no line.
- A polygon may repeat a corner straight after itself, end on its first corner, or have corners
  along a straight side.
