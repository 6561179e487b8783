// The words that measure and measure_with_places make of a text.
import snug { Label, Layout, Part, Word }

import ./helpers { fit_in_chart, size, split_words, texts, top_lefts, whole_words, width_of }

fn by_length(word: Str) -> F64 { F64(word.char_count()) }

test "measure splits at spaces and tabs, and a newline forces a break" {
  expect snug.measure(" Is  it\t\r\n5\u{a0}kg?\n", by_length) == [
    Word { text: "Is", width: 2.0 },
    Word { text: "it", width: 2.0, ends_line: true },
    Word { text: "5\u{a0}kg?", width: 5.0, ends_line: true },
  ]
}

expect snug.measure("", by_length) == []

test "a blank line is kept in the layout" {
  label = Label {
    words: snug.measure("\na b\n \nc", by_length),
    space_width: 1.0,
    line_height: 2.0,
  }

  expect texts(snug.fit(label, :rectangle, :width(9))) == ["", "a b", "", "c"]
}

test "a title that's measured in a font of its own keeps its newline" {
  words =
    snug.measure("Title\n", word => 2.0 * by_length(word)) + snug.measure("the body", by_length)
  label = Label { words, space_width: 1.0, line_height: 2.0 }
  expect texts(snug.fit(label, :rectangle, :width(50))) == ["Title", "the body"]
}

// Measures each run by itself, and joins their words.
fn fit_runs(runs: [Str]) -> Layout {
  fit_in_chart(runs.flat_map(run => whole_words(run)), :rectangle, :width(50))
}

test "runs that are cut after a newline join up, but a cut before one adds a blank line" {
  after = fit_runs(["Title\n", "body"])
  expect size(after) == (50, 42) and top_lefts(after) == [(5.0, 5.0), (9.0, 21.0)]
  before = fit_runs(["Title", "\nbody"])
  expect size(before) == (50, 58) and texts(before) == ["Title", "", "body"]
}

test "a run of only a space gives two spaces between its neighbors" {
  layout = fit_runs(["a", " ", "b"])
  expect texts(layout) == ["a  b"] and layout.lines[0].width == 24.0
}

table Token | characters: Str {
  letter    | "a"
  space     | " "
  tab       | "\t"
  lf        | "\n"
  cr_lf     | "\r\n"
  lone_cr   | "\r"
}

test "measure gives back every word and every newline, in order" (tokens: List<Token>) {
  text = tokens.map(token => token.characters).join("")
  var found = List<Text>()
  for word in snug.measure(text, by_length) {
    if not word.text.is_empty() { found.push(word.text) }
    if word.ends_line { found.push("NEWLINE") }
  }

  expect found.join(" ") == text.replace("\n", " NEWLINE ").words().list().join(" ")
}

test "measure leaves marks in a word" {
  expect snug.measure("a\u{ad}b\u{200b}c", _ => 1.0)
    == [Word { text: "a\u{ad}b\u{200b}c", width: 1.0 }]
}

test "marks are dropped, and so is a word of only marks" {
  parts: List<Part> = [
    Part { text: "co", width: 16.0, hyphen_width: 8.0 },
    Part { text: "op-", width: 24.0 },
    Part { text: "er", width: 16.0 },
    Part { text: "ate", width: 24.0 },
  ]

  expect split_words("~co~~op-~er^ate~ ~ 2024-01 -5 a--b")
    == [Word { text: "coop-erate", width: 80.0, parts }] + whole_words("2024-01 -5 a--b")
}

test "a forced break outlives a word of only marks, and a line of them is blank" {
  expect split_words("a ~\n^ ~\nb ^\n") == whole_words("a\n\nb\n")
}

test "each part is measured alone, and so is the hyphen" {
  words = snug.measure_with_places("ab\u{ad}c", text => if text == "-" {
    3.0
  } else {
    1.0 + width_of(text)
  })

  expect words[0].parts
    == [Part { text: "ab", width: 17.0, hyphen_width: 3.0 }, Part { text: "c", width: 9.0 }]
}

type Pick = Int where 0 <= it < 7

test "text with no places is measured as measure does" (picks: List<Pick>) {
  text = picks.map(pick => Text(["a", "1-1", " ", "\t", "\n", "\r\n", "\r"][pick])).join("")
  expect split_words(text) == whole_words(text)
}

test "an ideographic space does whatever an ordinary one would" (picks: List<Pick>) {
  text = picks.map(pick => Text(["注", "a-", " ", "\u{3000}", "\n", "\r", "~"][pick])).join("")
  ordinary = text.char_list().map(it => if it == '\u{3000}' { Text(" ") } else { "{it}" }).join("")
  expect split_words(text) == split_words(ordinary)
}
