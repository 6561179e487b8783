# Reviews

## 2027-01-09, at 1412e06

One small bug. I saw no line outside its padding, no lost word and no panic.

Below, a character is 8 wide, spaces are 4 wide, lines are 16 high and the padding is 5, unless it
says otherwise.

### What I tried

All of it went through a separate program that imports the package.

- 118,000 random labels against a model of my own, with parts, forced breaks, random convex polygons,
  every sizing and least sizes. It checked the padding, the size, when hyphens pay, centering, the
  rule for ties far from the waist, and the connectors. It found no difference from NOTES.md.
- 467,000 more with lengths from 0 to 1,000,000, and with slivers of polygons. None panicked.
- Bad measurements and polygons, empty text, CR LF, marks alone, dashes, Japanese, and the demo.
- Times for 10 to 3,000 words in seven outlines, with and without a least size, and each gap that
  README.md names.

### Bug: a shape with a flat end can be several units too high, where README.md allows one

- **Input:** "Authentication" with `:width(130)`, in a downward triangle whose top corners are cut
  off: `:polygon([(1, 0), (39, 0), (40, 1), (20, 40), (0, 1)])`.
- **Right answer:** by README.md, a height of 255 or 256. At 255, a line at (9, 5) is 5 from the top
  and 5.008 from the long sides. README.md says that an outline with a flat end that's widest
  elsewhere can be "a unit too high", and more only with "very tall lines".
- **What it did:** 130 by 260. At `:width(128)`, `:polygon([(1, 0), (99, 0), (100, 1), (50, 100),
  (0, 1)])` is 387 high, where 380 would do.

These sizes do meet SPEC.md and rule 6 of NOTES.md, which count only the offsets that are tried.

### For the owner to decide

NOTES.md or README.md allows each of these, but a user could mind.

1. **Should rounding decide how many lines a label gets?** "Is the order paid?" in a diamond of 3 to
   2, with a least width of 200, is 200 by 134. With lines 19.201 or 20 high it's one centered line.
   With lines 19.2 high it's "Is the order" and "paid?". Offsets are rounded down, so the one line is
   1/2048 of a unit off the middle, and loses to two. Heights of 15.6 and 21.6 do the same at a least
   width of 186, so ordinary fonts will meet this.
2. **Should five lines of 14.4 fit a height of 72?** In a rectangle with no padding they fail with
   `:does_not_fit`, since each is rounded up. A caller who multiplies the line height by a count gets
   an error that doesn't say why.
3. **Should there be a limit on work?** 30,000 four-letter words in a diamond of 3 to 2 take 9 ms,
   but 19 s with a least width of 1,000,000. A server that lets strangers give a label and a least
   size can be kept busy.
4. **Should a barely large enough fixed side give a needle?** "Authentication" in a diamond doesn't
   fit `:width(122)`, and is 2,006 high at `:width(123)`. A caller can't give a greatest size, so
   has to check the answer.

### What's called proved

The claims say nothing of a label that's refused before the search begins. In a scratch copy, I made
`job_for` end by failing with `:does_not_fit` for every label of over three words, and
`stet prove snug.stet` still passed. The committed code has no such slip, but README.md called that
refusal proved right, so I've corrected it. A claim that `job_for` never fails with `:does_not_fit`
would close the gap. The other rules that README.md calls proved match their claims.

## 2027-01-09, a second review, at d515035

No new bug. The code hasn't changed since the review above, so its bug and its questions still
stand. Measurements are as above, and I didn't check what's called proved.

### What I tried

All of it went through separate programs that import the package. Random labels were flowchart
text, in 16 outlines and with every sizing.

- **Existing programs.** 30,000 labels get exactly the answers of the package before least sizes
  (eefabbf), and 30,000 more those before split words (1d6471e), in the same time.
- **Other targets.** 4,000 labels get the same answers from JavaScript and Wasm builds as from a
  native one. In scratch copies, `stet release` passes, and so does a caller's `stet prove deps`.
- **The same polygon, given differently.** For 30,000 labels, the size, the breaks and each line's y
  stay the same when the corners are reversed, started elsewhere, mirrored, scaled, moved to the
  limits of an Int, or given with the middle of each side.
- **Changing one argument.** For 60,000 labels, more padding or another word never gave a smaller
  shape, and a fixed side that's a unit shorter never saved more than a unit of the other.
- **Known answers.** I gave 55,000 layouts' widths and heights back as a fixed side. None was
  refused. A height grew by at most 2, but a width could double (question 1).
- **Connectors at any angle.** In 16,000 triangles, slivers among them, they're within 0.00002 of
  where exact fractions put them.
- **Time.** 3,000 words with long URLs, forced breaks, Japanese or a thousand corners take under
  2 s. Short labels with a least height of up to 1,000,000 take under 15 ms, even with lines 1 high.
- **Text and curves.** Unusual spaces and line ends, combining marks, code, text that's measured in
  several runs, and four curves with 16 to 5,900 corners.

### For the owner to decide

None of these breaks a rule in SPEC.md, README.md or NOTES.md, but a user could mind.

1. **Should text rest against a flat end when the height is fixed?** Take "paid", with lines 17
   high, in the off-page connector `:polygon([(0, 0), (2, 0), (2, 2), (1, 3), (0, 2)])`. At
   `:width(302)` it's 302 by 28, but at `:height(28)` it's 601 by 28. At `:height(29)` it's 205 wide,
   where 158 would do. NOTES.md counts a fixed height's offsets from the middle, as you asked.
   README.md only warns of a shape that's a unit too high, and not of one that's twice as wide.
2. **Should text that's measured in runs join up?** A caller with two fonts measures each run and
   joins the lists. "Title\n" and "body" in a rectangle of width 50 give two lines and a height of
   42. But "Title" and "\nbody" give a height of 58, with a blank line that isn't in the text. At a
   width of 100 the first line is "Title ", so the word is 2 off center. A run of one space between
   two others gives two spaces. README.md doesn't say where text may be cut.
3. **Should a line end inside "->", or before a small kana?** With `measure_with_places`, "Is
   node->next null?" in a rectangle of 3 to 2 becomes "Is node-", ">next" and "null?", at any
   `hyphen_saving`. "エラーチェック" in a rectangle of width 90 has a line that starts with "ッ". And
   there's no place at an ideographic space (U+3000), so "注文　確認" doesn't fit a width of 50.
4. **Is "many corners" the right advice for a curve?** README.md says to give many, on a grid about
   a million across. On that grid, the curve x⁴ + y⁴ = 1 with corners at even angles is accepted
   with 360, but refused as `:not_convex` with 380, 500 or 1,000. A circle is refused with 3,400.
   You've settled that any dent is refused, but nothing tells the caller that fewer corners help.
