// Turns text into the words that the game listens for.
import unicode
import ./nots

// Words are in lower case, without apostrophes or a plural's s. A way of saying "not" counts as one
// word even if it has spaces, as "by no means" does.
pub type Words = List<Text>

// This holds the place of a word that isn't to be heard. No line or phrase has it.
pub const struck_out: Text = "_"

// Each of these words does for "not".
pub const ways_to_say_not: Words = spaced_nots.map(parts => parts.join(" "))

const spaced_nots: List<Words> =
  nots.chosen(group => group.does_for_not).map(way => way.words().map(word => singular(word)))

const long_nots: List<Words> = spaced_nots.filter(parts => parts.size > 1)

// Returns the text in lower case, without apostrophes.
pub fn plain(text: Str) -> Text { unicode.lower(text).replace("'", "").replace("’", "") }

// The text has to be `plain` already.
pub fn words_of(text: Str) -> Words {
  var words = Words()
  for word in unicode.split_where(text, c => not unicode.is_letter(c) and not c.is_digit()) {
    if word.is_empty() { continue }
    words.push(singular(word))
    if long_nots.first_where(parts => words.last_items(parts.size) == parts) is some(parts) {
      words.truncate(words.size - parts.size)
      words.push(parts.join(" "))
    }
  }

  words
}

fn singular(word: Str) -> Text {
  if word.size <= 3 or word.ends_with("ss") or word == "news" { return word }
  word.trim_suffix("s")
}

expect words_of(plain("Ducks? In no way!")) == ["duck", "in no way"]
