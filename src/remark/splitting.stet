// Splits text into clauses, at its stops.
part of remark

import unicode

const dashes: List<Text> = [" - ", "--", "–", "—", "…"]

// A dot after one of these is no stop.
const abbreviations: List<Text> = ["mr", "mrs"]

fn clauses_of(text: Str) -> List<Clause> {
  var line = plain(text)
  for dash in dashes { line = line.replace(dash, ",") }
  for title in abbreviations { line = line.replace("{title}.", "{title} ") }
  var clauses = List<Clause>()
  stretches = line.split('?').list()
  for place, stretch in stretches {
    sentences = unicode.split_where(stretch, c => c is '.' | '!')
    for number, sentence in sentences {
      is_in_closed_sentence = number < sentences.size - 1
      is_asked = not is_in_closed_sentence and place < stretches.size - 1
      parts = unicode.split_where(sentence, c => c is ',' | ';' | ':')
      for at, part in parts {
        words = words_of(part)
        has_question_mark = is_asked and at == parts.size - 1
        if has_question_mark or not words.is_empty() {
          clauses.push(Clause { words, has_question_mark, is_in_closed_sentence })
        }
      }
    }
  }

  clauses
}
