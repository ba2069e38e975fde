const birds = Vocabulary("duck, rubber goose")
const silly = Vocabulary("silly")

test "case, punctuation and plurals don't hide a phrase" {
  line = each("duck", "DUCKS!", "the duck's bill", "the duck’s", "\"ducks\"", "a rubber-goose?")
  expect Remark(line).mentions(birds)
}

test "only whole words and whole phrases count" {
  expect not Remark(each("", "viaduck", "rubber", "goose", "rubber. Goose")).mentions(birds)
}

test "a negation undoes the words after it, as far as the end of its clause" {
  denial = Remark(each("not silly", "I don't think you are at all silly", "no silly thing"))
  expect denial.mentions(silly) and not denial.affirms(silly)
  expect Remark(each("silly", "I am not sure, but it is silly", "silly or not")).affirms(silly)
}

test "a question needs no question mark" {
  expect Remark(each("really?", "why is that", "What's her name")).is_question
  expect not Remark(each("", "I know why", "do go on")).is_question
}

test "a line with no words is silence, unless it asks something" {
  expect Remark(each("", "  ", "...")).is_silence()
  expect not Remark(each("?", "hm", "你好")).is_silence()
}

test "whatever is affirmed is mentioned" (line: Text, phrases: Text) {
  remark = Remark(line)
  vocabulary = Vocabulary(phrases)
  expect remark.mentions(vocabulary) or not remark.affirms(vocabulary)
}

expect not Remark("any new ships").mentions(Vocabulary("news"))

test "an echo is a telling word of the prose, in any of its forms" {
  prose = "And then the crab pinched my duck, you see."
  expect Remark(each("What crab?", "CRABS", "does it pinch", "pinching!")).echoes(prose, birds)
  expect not Remark(each("and then?", "my duck", "I see", "lobster")).echoes(prose, birds)
}

test "a way of saying 'not' is no echo, even of itself" {
  expect not Remark(each("none", "not", "no one")).echoes("No one did, none, not one", birds)
}
