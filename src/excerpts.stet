// The part of a text that's around a word.
import text_search
import unicode

const characters_each_side = 60

// `word` is as it was written, and not as it was typed.
pub data Excerpt { is_cut_before: Bool, before: Text, word: Text, after: Text, is_cut_after: Bool }

// Whether it's one unbroken part of `text`, and says just where some of that is left out.
pub spec fn Excerpt.is_from(self, text: Str) -> Bool {
  any start: Size, word_start: Size, word_end: Size, end: Size {
    start <= word_start <= word_end <= end <= text.size
      and @before.bytes == text.bytes[start..word_start]
      and @word.bytes == text.bytes[word_start..word_end]
      and @after.bytes == text.bytes[word_end..end]
      and @is_cut_before == (start > 0)
      and @is_cut_after == (end < text.size)
  }
}

// Around the first occurrence of any of a word's spellings. It counts characters as a reader would,
// so that no letter loses its accent.
pub fn around(text: Str, spellings: [Text]) -> Excerpt? {
  claim if result is some(excerpt) { excerpt.is_from(text) }

  firsts = spellings.filter_map(it => text_search.find_all(text, it).first())
  span = try firsts.min_by(it => it.start)
  var start = span.start
  for _ in 0..characters_each_side {
    if start > 0 { start = unicode.grapheme_start(text, start - 1) }
  }

  end = span.end + unicode.first_graphemes(text[span.end..], characters_each_side).size
  Excerpt {
    is_cut_before: start > 0,
    before: text[start..span.start],
    word: text[span.start..span.end],
    after: text[span.end..end],
    is_cut_after: end < text.size,
  }
}
