# Notes

## Rules that must always hold
1. No part of a line comes closer to the outline than the padding, which is the straight distance to
   the outline's nearest point.
2. Every word appears exactly once, in the order given.
3. A forced break always ends its line.
4. A line is wide enough for its words, and lines are stacked with no gap or overlap.
5. The shape keeps the proportions, the width or the height that was asked for.
6. No layout that's tried fits a smaller shape, apart from hairline fits. Once measurements have
   been rounded up, a layout that's tried counts as fitting if it keeps the padding from every level
   or upright side, and the padding plus 1/256 of a unit from every slanted or curved one. One with
   less to spare there may count or not, and sizes aren't tried in turn for the sake of those.
7. Connectors end on the outline.

## Other rules
- Offsets are 1/32 of a line apart. Where they're counted from depends on where the outline is
  widest, which may be all along a stretch between parallel sides. The first of these applies:
  - If it's widest only at its top or its bottom, as a triangle is, from the padding at that end.
  - With a fixed height, from the middle.
  - If it's widest along a stretch that reaches its top or its bottom but not both, as a card is,
    from the padding at that end.
  - From the height at which it's widest, or the middle of that stretch.
- Offsets, and the height that they're counted from, are rounded down to 1/1024 of a unit.
- Each line takes as many words as fit, and is centered in the room at its height.
- Of the layouts that fit the smallest shape, the one nearest its middle wins, then the one with
  fewer lines, and then the higher one.
- A forced break after the last word adds no line.
- A polygon may repeat a corner straight after itself, end on its first corner, or have corners
  along a straight side.
