// Turns the block that the search chose into the lines that a caller gets.
part of snug

fn lines_of(label: Label, job: Job, block: Block) -> List<Line> {
  proved require label.words.size > 0 and label.is_measured_by(job.passage)
  claim result.size == block.runs.size and have_their_words_text(result, label.words)
  claim every i, run in block.runs {
    result[i].shows(label.words, run, block.top() + i * job.line_height, job.line_height)
  }

  words = label.words
  positions = positions_in(words)
  var lines = List<Line>()
  for at, run in block.runs {
    invariant lines.size == at and have_their_words_text(lines, words)

    proof positions_go_on(words, run.start, run.end - 1)
    var text = text_of(words, positions, run)
    has_added_hyphen = job.passage.pieces[run.end - 1].joint is :hyphen(_)
    if has_added_hyphen { text.add("-") }
    (first, last) = (positions[run.start], positions[run.end - 1])
    lines.push(Line {
      text,
      start: first.0,
      end: last.0 + 1,
      x: ticks.to_units(run.left),
      y: ticks.to_units(block.top() + at * job.line_height),
      width: ticks.to_units(run.width),
      height: ticks.to_units(job.line_height),
      first_part: first.1,
      last_part: last.1,
      has_added_hyphen,
    })
  }

  lines
}

fn text_of(words: [Word], positions: [(Size, Size)], run: Run) -> Text {
  proved require are_first_positions(positions, words)
  require run.start < run.end <= positions.size
  claim result.bytes
    == spelling(words, position_at(words, run.start), position_at(words, run.end - 1))

  var text = ""
  for at in run.start..run.end {
    invariant text.bytes
      == if at == run.start {
        "".bytes
      } else {
        spelling(words, position_at(words, run.start), position_at(words, at - 1))
      }

    proof positions_go_on(words, run.start, at)
    (index, part) = positions[at]
    if at > run.start and part == 0 { text.add(" ") }
    word = words[index]
    if word.parts.is_empty() { text.add(word.text) } else { text.add(word.parts[part].text) }
  }

  text
}
