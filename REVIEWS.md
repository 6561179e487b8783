# Reviews

## 2027-01-09, at 1412e06

One small bug. I saw no line outside its padding, no lost word and no panic.

Below, a character is 8 wide, spaces are 4 wide, lines are 16 high and the padding is 5, unless it
says otherwise.

### What I tried

All of it went through a separate program that imports the package.

- 118,000 random labels against a model of my own, with parts, forced breaks, random convex polygons,
  every sizing and least sizes. It checked the padding, the size, when hyphens pay, centering, the
  rule for ties far from the waist, and the connectors. It found no difference from NOTES.md.
- 467,000 more with lengths from 0 to 1,000,000, and with slivers of polygons. None panicked.
- Bad measurements and polygons, empty text, CR LF, marks alone, dashes, Japanese, and the demo.
- Times for 10 to 3,000 words in seven outlines, with and without a least size, and each gap that
  README.md names.

### Bug: a shape with a flat end can be several units too high, where README.md allows one

- **Input:** "Authentication" with `:width(130)`, in a downward triangle whose top corners are cut
  off: `:polygon([(1, 0), (39, 0), (40, 1), (20, 40), (0, 1)])`.
- **Right answer:** by README.md, a height of 255 or 256. At 255, a line at (9, 5) is 5 from the top
  and 5.008 from the long sides. README.md says that an outline with a flat end that's widest
  elsewhere can be "a unit too high", and more only with "very tall lines".
- **What it did:** 130 by 260. At `:width(128)`, `:polygon([(1, 0), (99, 0), (100, 1), (50, 100),
  (0, 1)])` is 387 high, where 380 would do.

These sizes do meet SPEC.md and rule 6 of NOTES.md, which count only the offsets that are tried.

### For the owner to decide

NOTES.md or README.md allows each of these, but a user could mind.

1. **Should rounding decide how many lines a label gets?** "Is the order paid?" in a diamond of 3 to
   2, with a least width of 200, is 200 by 134. With lines 19.201 or 20 high it's one centered line.
   With lines 19.2 high it's "Is the order" and "paid?". Offsets are rounded down, so the one line is
   1/2048 of a unit off the middle, and loses to two. Heights of 15.6 and 21.6 do the same at a least
   width of 186, so ordinary fonts will meet this.
2. **Should five lines of 14.4 fit a height of 72?** In a rectangle with no padding they fail with
   `:does_not_fit`, since each is rounded up. A caller who multiplies the line height by a count gets
   an error that doesn't say why.
3. **Should there be a limit on work?** 30,000 four-letter words in a diamond of 3 to 2 take 9 ms,
   but 19 s with a least width of 1,000,000. A server that lets strangers give a label and a least
   size can be kept busy.
4. **Should a barely large enough fixed side give a needle?** "Authentication" in a diamond doesn't
   fit `:width(122)`, and is 2,006 high at `:width(123)`. A caller can't give a greatest size, so
   has to check the answer.

### What's called proved

The claims say nothing of a label that's refused before the search begins. In a scratch copy, I made
`job_for` end by failing with `:does_not_fit` for every label of over three words, and
`stet prove snug.stet` still passed. The committed code has no such slip, but README.md called that
refusal proved right, so I've corrected it. A claim that `job_for` never fails with `:does_not_fit`
would close the gap. The other rules that README.md calls proved match their claims.
