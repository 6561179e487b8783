// Flowchart labels whose places are found in their text.
import snug { Percent, Word }

import ./helpers { fit_in_chart, size, split_words, texts, top_lefts, whole_words }

test "a word that's too long for a diamond is split" {
  text = "In~ter~na~tion~al~iza~tion en~abled?"
  layout = fit_in_chart(split_words(text), :diamond, :width(160))
  expect size(layout) == (160, 100) and texts(layout) == ["Interna-", "tionalization", "enabled?"]
  expect top_lefts(layout) == [(48.0, 26.0), (28.0, 42.0), (48.0, 58.0)]
  (first, second) = (layout.lines[0], layout.lines[1])
  expect (first.start, first.end, first.first_part, first.last_part) == (0, 1, 0, 2)
  expect (second.start, second.end, second.first_part, second.last_part) == (0, 1, 3, 6)
  expect first.width == 64.0 and first.has_added_hyphen and not second.has_added_hyphen
  expect fit_in_chart(whole_words(text), :diamond, :width(160)) fails :does_not_fit
}

test "a hyphen makes a diamond of fixed proportions smaller" {
  text = "Us~er au~then~ti~cat~ed?"
  layout = fit_in_chart(split_words(text), :diamond, :proportions(3, 2))
  expect size(layout) == (131, 88) and texts(layout) == ["User", "authenti-", "cated?"]
  expect top_lefts(layout) == [(49.5, 17.5), (29.5, 33.5), (41.5, 49.5)]
  expect size(fit_in_chart(whole_words(text), :diamond, :proportions(3, 2))) == (154, 103)
}

test "a hyphen that saves little is only added if the caller asks for less" {
  words = split_words("Is stock avail~able?")
  plain = fit_in_chart(words, :diamond, :proportions(3, 2))
  expect size(plain) == (137, 92) and texts(plain) == ["Is stock", "available?"]
  expect top_lefts(plain) == [(38.5, 27.0), (28.5, 43.0)]
  split = fit_in_chart(words, :diamond, :proportions(3, 2), hyphen_saving: 0)
  expect size(split) == (134, 90) and texts(split) == ["Is", "stock avail-", "able?"]
  expect top_lefts(split) == [(59.0, 21.0), (21.0, 37.0), (47.0, 53.0)]
}

test "a line leaves room unused, if filling it would take another hyphen" {
  words = split_words("Has the cus~tom~er re~plied with~in 14 days?")
  split = fit_in_chart(words, :rectangle, :width(106))
  expect size(split) == (106, 74)
  expect texts(split) == ["Has the", "customer re-", "plied within", "14 days?"]
  plain = fit_in_chart(words, :rectangle, :width(106), hyphen_saving: 100)
  expect size(plain) == (106, 90)
  expect texts(plain) == ["Has the", "customer", "replied", "within 14", "days?"]
}

test "a line may end at a word's own dash, at any percentage" {
  text = "To second-line\nit"
  layout =
    fit_in_chart(split_words(text), :rectangle, :width(100), hyphen_saving: Percent(each(0..101)))
  expect size(layout) == (100, 58) and texts(layout) == ["To second-", "line", "it"]
  expect layout.lines[0].width == 76.0 and not layout.lines[0].has_added_hyphen
  expect whole_words(text).all(word => word.parts.is_empty())
}

test "Japanese wraps, and no line starts with its full stop" {
  text = "在庫はありますか。確認する"
  layout = fit_in_chart(split_words(text), :rectangle, :width(74))
  expect size(layout) == (74, 74) and texts(layout) == ["在庫はあ", "ります", "か。確認", "する"]
  expect whole_words(text) == [Word { text, width: 208.0 }]
}

test "an arrow isn't split, unless the writer marks a place in it" {
  layout = fit_in_chart(split_words("Is node->next null?"), :rectangle, :proportions(3, 2))
  expect size(layout) == (90, 60) and texts(layout) == ["Is", "node->next", "null?"]
  expect top_lefts(layout) == [(37.0, 6.0), (5.0, 22.0), (25.0, 38.0)]
  marked = fit_in_chart(split_words("Is node-^>next null?"), :rectangle, :proportions(3, 2))
  expect size(marked) == (86, 58) and texts(marked) == ["Is node-", ">next", "null?"]
}

test "no line starts with a small kana" {
  words = split_words("エラーチェック")
  expect words[0].parts.map(part => part.text) == ["エ", "ラー", "チェッ", "ク"]
  layout = fit_in_chart(words, :rectangle, :width(90))
  expect size(layout) == (90, 42) and texts(layout) == ["エラー", "チェック"]
  expect top_lefts(layout) == [(21.0, 5.0), (13.0, 21.0)]
}

test "a line may end after a long vowel" {
  layout = fit_in_chart(split_words("ユーザーデータベースサーバー"), :diamond, :width(120))
  expect size(layout) == (120, 130) and top_lefts(layout)[0] == (44.0, 25.0)
  expect texts(layout) == ["ユー", "ザー", "データベー", "スサー", "バー"]
}

test "an ideographic space is a space, but only where places are found" {
  text = "注文\u{3000}確認"
  narrow = fit_in_chart(split_words(text), :rectangle, :width(50))
  expect size(narrow) == (50, 42) and top_lefts(narrow) == [(9.0, 5.0), (9.0, 21.0)]
  wide = fit_in_chart(split_words(text), :rectangle, :width(100))
  expect size(wide) == (100, 26) and top_lefts(wide) == [(16.0, 5.0)]
  expect texts(wide) == ["注文 確認"] and wide.lines[0].width == 68.0
  expect split_words(text).size == 2 and whole_words(text) == [Word { text, width: 80.0 }]
}
