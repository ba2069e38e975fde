// Finds the name of whoever a remark is for, and takes it out.
part of remark

// These may come before the name of whoever is being spoken to.
const courtesies = Vocabulary(`
  talk to the, talk to, speak to the, speak to, turn to the, turn to, ask the, ask, hello, hi, hey,
  good evening, excuse me, sorry, and, oh, my, dear, lord, madam, dame, sir, mr
  `)

// Whether the remark is spoken to someone with one of these names, and not just about them.
pub fn Remark.calls(self, names: Vocabulary) -> Bool {
  @clauses.any(clause => names.has(after_courtesies(clause.words)))
    or (@clauses.first() is some(first) and names.is_at(after_courtesies(first.words), 0))
}

fn after_courtesies(clause: [Text]) -> Words {
  var at: Size = 0
  while courtesies.phrase_at(clause, at) is some(phrase) { at += phrase.size }
  clause[at..]
}

// Returns the remark as it would be if none of these names had been said.
pub fn Remark.without_names(self, names: Vocabulary) -> Remark {
  var clauses = List<Clause>()
  for clause in @clauses {
    rest = clause.without(names)
    if not rest.words.is_empty() or clause.words.is_empty() {
      clauses.push(rest)
    } else if clause.has_question_mark and edit clauses.last() is some(previous) {
      previous.has_question_mark = true  // "Ducks, Admiral?" is still a question.
      previous.is_in_closed_sentence = false
    }
  }

  remark_of(clauses)
}

// Returns the rest of the remark, if it begins with one of these names.
pub fn Remark.after_name(self, names: Vocabulary) -> Remark? {
  first = try @clauses.first()
  name = try names.phrase_at(first.words, 0)
  rest = first.with_words(first.words[name.size..])
  var clauses = copy @clauses
  if rest.words.is_empty() { _ = clauses.remove(0) } else { clauses[0] = rest }
  remark_of(clauses)
}
