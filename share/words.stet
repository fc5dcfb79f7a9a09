// The words of a search.

// A text has a word if it has any of these. They're the ones that extra/data_table tries in its
// columns, which it doesn't give out, so src/search_screen.tests compares the two.
pub fn spellings(word: Str) -> List<Text> {
  number = as_plain_number(word)
  if number == word { [word] } else { [word, number] }
}

fn as_plain_number(word: Str) -> Text {
  separator = [",", "."].first_where(mark => separates_thousands(word, mark))
    else return word.replace(",", ".")
  word.replace(separator, "").replace(",", ".")
}

fn separates_thousands(word: Str, mark: Str) -> Bool {
  parts = word.split_text(mark).list()
  parts.size > 1
    and parts[0] != "0"
    and parts[1..].all(part => part.size >= 3 and part.bytes[..3].all(c => c.is_digit()))
}

expect spellings("yen") == ["yen"]
expect spellings("8.5") == ["8.5"]
expect spellings("8,5%") == ["8,5%", "8.5%"]
expect spellings("s$1,250.50") == ["s$1,250.50", "s$1250.50"]
expect spellings("1.234,5") == ["1.234,5", "1234.5"]
expect spellings("0,125") == ["0,125", "0.125"]
