// Times words of thousands of parts on optimized code. Wherever one stands and however it's fitted,
// 3,000 parts have to take under a second, and 30,000 under ten.
import random
import snug { Label, Outline, Part, Percent, Side, Sizing, Word }

data TooSlow { job: Text, took: Duration }

data Job {
  words: List<Word>,
  outline: Outline,
  sizing: Sizing = :proportions(3, 2),
  hyphen_saving: Percent = 10,
  least_width: Side = 1,
}

fn Job.check_time(self, name: Str, limit: Duration) {
  label = Label { words: @words, space_width: 4.0, line_height: 16.0 }
  start = Clock.monotonic()
  layout = snug.fit(label, @outline, @sizing, 5.0, @hyphen_saving, @least_width)
  took = Clock.monotonic() - start
  Console.print("{name}: {layout.width} by {layout.height} in {took}")
  if took >= limit { fail TooSlow { job: name, took } }
}

fn long_word(count: Size, hyphen_width: F64) -> Word {
  Word.of_parts(List.filled(count, Part { text: "w", width: 20.0, hyphen_width }))
}

// One or two long words with this many parts in all, among some short ones. Their hyphens may be
// too wide to use, or may not pay.
fn draw_job(count: Size, edit rng: random.Rng) -> Job {
  hyphen_width = [8.0, 8.0, 100.0, 1e6][rng.below(4)]
  first = if rng.below(2) == 0 { count } else { rng.between(1, count - 1) }
  var words = List.filled(rng.below(2) * rng.below(20), long_word(2, hyphen_width))
  words.push(long_word(first, hyphen_width))
  if first < count { words.push(long_word(count - first, hyphen_width)) }
  rng.shuffle(edit words)

  outlines: List<Outline> = [:diamond, :ellipse, :rectangle, :polygon([(1, 0), (2, 1), (0, 1)])]
  sizings: List<Sizing> = [:proportions(3, 2), :height(count), :width(25 * count)]
  Job {
    words,
    outline: outlines[rng.below(4)],
    sizing: sizings[rng.below(3)],
    hyphen_saving: if rng.below(2) == 0 { 10 } else { 100 },
    least_width: if rng.below(4) == 0 { 25 * count } else { 1 },
  }
}

fn main() {
  for (count, limit) in [(3000, 1s), (30_000, 10s)] {
    words = [long_word(count, 8.0)]
    Job { words, outline: :diamond }.check_time("{count} parts in a diamond", limit)
    Job { words, outline: :ellipse }.check_time("{count} parts in an ellipse", limit)
    for seed in 0..40 {
      var rng = random.new(u32(seed))
      draw_job(count, edit rng).check_time("{count} parts with seed {seed}", limit)
    }
  }
}
