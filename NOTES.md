# Notes

## Rules that must always hold
1. No part of a line, with its hyphen, comes closer to the outline than the padding, which is the
   straight distance to the outline's nearest point.
2. A word is split only at its places. The lines, less their added hyphens, spell every word exactly
   once, in the order given.
3. A forced break follows its whole word, and always ends its line.
4. A line is wide enough for its words and its hyphen, and lines are stacked with no gap or overlap.
5. The shape keeps the proportions, the width or the height that was asked for.
6. No layout that's tried fits a smaller shape, apart from shapes under the least size, hairline
   fits and those whose hyphens don't pay. Once measurements have been rounded up, a layout that's
   tried counts as fitting if it keeps the padding from every level or upright side, and the padding
   plus 1/256 of a unit from every slanted or curved one. One with less to spare there may count or
   not, and sizes aren't tried in turn for the sake of those.
7. Connectors end on the outline.
8. Hyphens are added only where they pay: if no shape fits without them, or if the smallest that may
   use them is shorter than the smallest that uses none, by at least the caller's percentage of
   that. Shapes under the least size don't count for either. A label fails to fit only if neither
   shape exists.
9. No side that grows is shorter than its least size.
10. With no least size, or one that the shape without it already meets, the answer is exactly the
    one without it.

## Other rules
- Offsets are 1/32 of a line apart. Where they're counted from depends on where the outline is
  widest, which may be all along a stretch between parallel sides. The first of these applies:
  - If it's widest only at its top or its bottom, as a triangle is, from the padding at that end.
  - If it's widest along a stretch that reaches its top or its bottom but not both, as a card is,
    from the padding at that end. With a fixed height, they're counted from the middle as well, and
    the smallest shape and the rule for ties are taken over both sets.
  - With a fixed height, from the middle.
  - From the height at which it's widest, or the middle of that stretch.
- Offsets, and the height that they're counted from, are rounded down to 1/1024 of a unit.
- Rows are chosen with each line running to the furthest point where it may end and still fit. Of
  those layouts that fit the shape, the one nearest its middle wins, then the one with fewer lines,
  and then the higher one. How near it is goes by where its offset would put it before the offset
  is rounded down.
- The text is then broken into those same rows, none left empty, with as few added hyphens as
  possible. Where that leaves a choice, the first line takes all that it can, then the second, and
  so on.
- Each line is centered, with its hyphen, in the room at its height.
- A hyphen that's given for a word's last part is never added, but a bad width for it is refused.
- When places are found in text, the characters on each side of a "-" have to be in its own word.
  A line of text that has only marks is a blank line, as one of only spaces is.
- A forced break after the last word adds no line.
- A polygon may repeat a corner straight after itself, end on its first corner, or have corners
  along a straight side.
