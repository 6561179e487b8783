# Notes

## Rules that must always hold
1. No part of a line, with its hyphen, comes closer to the outline than the padding, which is the
   straight distance to the outline's nearest point.
2. The lines, less their added hyphens, spell every word exactly once, in the order given. A word is
   split only at its places. A forced break follows its whole word, and always ends its line.
3. A line is wide enough for its words and its hyphen, and lines are stacked with no gap or overlap.
4. The shape keeps the proportions, the width or the height that was asked for.
5. No side that grows is shorter than its least size, and shapes under that size don't count in
   rules 6 and 8. A least size that the shape already meets has no effect on the answer.
6. No layout that's tried fits a smaller shape, apart from hairline fits and those whose hyphens
   don't pay. Once measurements have been rounded up, a layout that's tried counts as fitting if it
   keeps the padding from every level or upright side, and the padding plus 1/256 of a unit from
   every slanted or curved one. One with less to spare there may count or not, and sizes aren't
   tried in turn for the sake of those.
7. Connectors end on the outline.
8. Hyphens are added only where they pay: if no shape fits without them, or if the smallest that may
   use them is shorter than the smallest that uses none, by at least the caller's percentage of
   that. A label fails to fit only if neither shape exists.

## Other rules
- Where offsets are counted from depends on where the outline is widest, which may be all along a
  stretch between parallel sides. That height and each offset are rounded down to 1/1024 of a unit.
  The first of these applies:
  - If it's widest only at its top or its bottom, as a triangle is, from the padding at that end.
  - If it's widest along a stretch that reaches its top or its bottom but not both, as a card is,
    from the padding at that end. With a fixed height, they're counted from the middle as well, and
    the smallest shape and the rule for ties are taken over both sets.
  - With a fixed height, from the middle.
  - From the height at which it's widest, or the middle of that stretch.
- A hyphen that's given for a word's last part is never added, but a bad width for it is refused.
- When places are found in text, the characters on each side of a "-" have to be in its own word.
  A line of text that has only marks is a blank line, as one of only spaces is.
- A forced break after the last word adds no line.
- A polygon may repeat a corner straight after itself, end on its first corner, or have corners
  along a straight side.
