// Lists of phrases, and how to find them among some words.
import ./words { Words, plain, ways_to_say_not, words_of }

// Phrases that all mean the same thing.
pub type Vocabulary {
  phrases: List<Words>,
  by_first_word: Map<Text, List<Words>>,  // This has the same phrases, in the same order.
  is_initial: [Bool; 256],                // whether any phrase begins with that byte
}

// The phrases are separated by commas. A plural in s needn't be listed.
pub fn Vocabulary.new(phrases: Str) -> Vocabulary {
  vocabulary_of(plain(phrases).split(',').list().flat_map(phrase => spellings(words_of(phrase))))
}

// A phrase with a "not" is listed once for each way of saying that. A remark keeps its own way,
// since "mustn't" can also ask, as in "Mustn't that have taken courage?"
fn spellings(phrase: Words) -> List<Words> {
  if not phrase.has("not") { return [phrase] }
  ways_to_say_not.map(way => phrase.map(word => if word == "not" { way } else { word }))
}

pub fn Vocabulary.plus(self, other: Vocabulary) -> Vocabulary {
  vocabulary_of(@phrases + other.phrases)
}

// Returns each of these phrases, followed by each of the others.
pub fn Vocabulary.followed_by(self, other: Vocabulary) -> Vocabulary {
  vocabulary_of(@phrases.flat_map(first => other.phrases.map(second => first + second)))
}

fn vocabulary_of(take phrases: List<Words>) -> Vocabulary {
  phrases.retain(phrase => not phrase.is_empty())
  var is_initial = [false; 256]
  for phrase in phrases {
    if phrase[0].bytes.first() is some(byte) { is_initial[byte] = true }
  }

  Vocabulary { by_first_word: phrases.group_by(phrase => phrase[0]), is_initial, phrases }
}

pub fn Vocabulary.has(self, phrase: Words) -> Bool {
  candidates = @candidates_for(phrase.first() else return false) else return false
  candidates.has(phrase)
}

pub fn Vocabulary.has_phrase_starting(self, words: [Text]) -> Bool {
  candidates = @candidates_for(words.first() else return false) else return false
  candidates.any(phrase => phrase.first_items(words.size) == words)
}

pub fn Vocabulary.is_in(self, words: [Text]) -> Bool {
  for at in 0..words.size {
    if @is_at(words, at) { return true }
  }

  false
}

pub fn Vocabulary.is_at(self, words: [Text], at: Size) -> Bool { @phrase_at(words, at) is not none }

// Returns the first phrase that begins at this place.
pub fn Vocabulary.phrase_at(self, words: [Text], at: Size) -> read Words? {
  candidates = try @candidates_for(try words.get(at))
  candidates.first_where(phrase => words[at..].first_items(phrase.size) == phrase)
}

// Returns the phrases that begin with this word. Most words begin none, and the first letter often
// shows that without a search.
inline fn Vocabulary.candidates_for(self, word: Str) -> read List<Words>? {
  if not @is_initial[try word.bytes.first()] { return none }
  @by_first_word.get(word)
}

// Returns the first phrase that the words end with.
pub fn Vocabulary.phrase_ending(self, words: [Text]) -> read Words? {
  claim if result is some(phrase) { phrase.size <= words.size }

  @phrases.first_where(
    phrase => phrase.size <= words.size and words.last_items(phrase.size) == phrase
  )
}
