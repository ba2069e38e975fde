// Every word for "not". Each denies the words after it, and this says what else it can do.

// When a clause that opens with the word is a question, and so denies nothing.
pub type Asks =
  | at_no_time
  | before_subject  // "Don't you love it!" asks, and "Don't worry" doesn't.
  | by_itself       // "Isn't courage fine!" asks, with no "you" or "it".

pub data Group {
  words: List<Text>,
  does_for_not: Bool = false,  // It's heard for the "not" of any phrase, such as "not sorry".
  is_answer: Bool = false,     // It can answer a question by itself, as in "I don't".
  asks: Asks = :at_no_time,
}

// No word is in two groups.
const groups: List<Group> = [
  Group {
    words: ["not", "by no means", "in no way", "no way", "no reason", "no one", "none", "neither"],
    does_for_not: true,
    is_answer: true,
  },
  Group { words: ["mustnt", "neednt"], does_for_not: true, is_answer: true, asks: :before_subject },
  Group { words: ["never", "nothing", "nobody", "hardly"], is_answer: true },
  Group { words: ["dont", "wont", "wouldnt", "cant"], is_answer: true, asks: :before_subject },
  Group { words: ["isnt", "arent", "wasnt", "doesnt", "didnt"], is_answer: true, asks: :by_itself },
  Group { words: ["cannot", "far from", "anything but", "no need"] },
  Group { words: ["couldnt", "shouldnt"], asks: :before_subject },
  Group { words: ["werent", "hasnt", "havent", "hadnt"], asks: :by_itself },
]

pub fn chosen(is_wanted: fn(Group) -> Bool) -> List<Text> {
  groups.filter(is_wanted).flat_map(group => group.words)
}

test "no word for 'not' is listed twice" {
  every_word = chosen(_ => true)
  expect Set.of(every_word).size == every_word.size
}
