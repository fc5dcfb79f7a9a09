test "an excerpt has up to 60 characters on each side, and is only cut if there are more" {
  character = each("a", "房", "😀", "e\u{301}", "🇸🇬", " ")
  (before, after) = (each(0, 59, 60, 61, 100), each(0, 59, 60, 61, 100))
  expect around("{character.repeat(before)}Tariff{character.repeat(after)}", ["tariff"])
    == Excerpt {
      is_cut_before: before > 60,
      before: character.repeat(min(before, 60)),
      word: "Tariff",
      after: character.repeat(min(after, 60)),
      is_cut_after: after > 60,
    }
}

fn marked(text: Str, spellings: [Text]) -> Text? {
  around(text, spellings).map(it => "{it.before}[{it.word}]{it.after}")
}

test "the first occurrence is marked, as it was written" {
  expect marked("Yen, yen and YEN", ["yen"]) == "[Yen], yen and YEN"
  expect marked("Été à la Straße, au CAFÉ", ["cafe"]) == "Été à la Straße, au [CAFÉ]"
  expect marked("cafe\u{301}s", ["cafe"]) == "[cafe\u{301}]s"
  expect marked("Straße", ["strass"]) == "[Straß]e"
  expect marked("1250 or 1,250", ["1,250", "1250"]) == "[1250] or 1,250"
  expect marked("Gold", ["yen"]) is none
}

test "there's an excerpt of any text that has the word" (before: Text, word: Text, after: Text) {
  (text, folded) = ("{before}{word}{after}", text_search.fold(word))
  if folded.is_empty() { return }
  excerpt = around(text, [folded]) else panic("it's there")
  expect text.contains("{excerpt.before}{excerpt.word}{excerpt.after}")
  expect text_search.fold(excerpt.word).contains(folded)
}
