// Turns text into the words that the game listens for.
import unicode

// Words are in lower case, without apostrophes or a plural's s.
pub type Words = List<Text>

// Returns the text in lower case, without apostrophes.
pub fn plain(text: Str) -> Text { unicode.lower(text).replace("'", "").replace("’", "") }

// The text has to be `plain` already.
pub fn words_of(text: Str) -> Words {
  unicode
    .split_where(text, c => not unicode.is_letter(c) and not c.is_digit())
    .filter(word => not word.is_empty())
    .map(word => singular(word))
}

fn singular(word: Str) -> Text {
  if word.size <= 3 or word.ends_with("ss") or word == "news" { return word }
  word.trim_suffix("s")
}
