// Finds whether a remark takes up something that was just said.
part of remark

// Repeating one of these doesn't show that you were listening.
const common_words = Vocabulary(`
  the, and, but, for, you, your, she, her, him, his, they, them, their, its, ive, that, this, there,
  then, than, what, who, why, how, when, where, which, was, were, are, been, has, had, have, did,
  does, can, cant, could, would, should, shall, will, never, ever, all, any, one, with, from,
  into, about, out, over, more, very, just, only, tell, told, say, said, see, know, like, well,
  next, now, again, some, something, thing, got, get, went, came, come, going, please, yes, after,
  doorkeeper
  `)

// Whether the remark takes up a word of the prose, other than a common one, one of `except` or a
// way of saying "not".
pub fn Remark.echoes(self, prose: Str, except: Vocabulary) -> Bool {
  var roots = Set<Text>()
  for clause in clauses_of(prose) {
    words = clause.words
    for at, word in words {
      if word.size < 3 or common_words.is_at(words, at) or except.is_at(words, at) { continue }
      roots.add(root(word))
    }
  }

  @clauses.any(clause => {
    clause.words.any(word => roots.has(root(word)) and not ways_to_say_not.has(word))
  })
}

// Gives "pinch", "pinched" and "pinching" the same form.
fn root(word: Str) -> Str {
  for ending in ["ing", "ed", "e"] {
    if word.strip_suffix(ending) is some(start) and start.size >= 4 { return start }
  }

  word
}
