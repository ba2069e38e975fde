// A tease invites a reply. These tests try each of the six, before the tale and all through it.
import ./cast { Dignitary, Topic }
import ./owner { Move, Owner }
import ./owner_speech
import ./testing/listeners { heard }
import ./testing/moods { telling }

// Each dignitary who teases, with the move that draws it out of them.
const teases: List<(Dignitary, Move)> = [
  (:admiral, :personal_question),
  (:architect, :personal_question),
  (:astronomer, :personal_question),
  (:chancellor, :personal_question),
  (:chancellor, :mention_of_shadow),
  (:architect, :small_talk(:weather)),
]

const bare_questions: List<Text> = [
  "What?",
  "What for?",
  "Which?",
  "Who?",
  "What was it?",
  "what",
  "Why?",
  "Which ones?",
  "Such as?",
  "like what",
  "Who is that?",
  "Oh? What do you mean?",
  "Really?",
  "Tell me what",
  "What, sir?",
]

const answers_on_mornings: List<Text> = [
  "Yes", "No", "Yes, ma'am", "no I don't", "Yes, I do", "I don't know", "They eat", "eating",
  "I ate an egg", "They have a meal",
]

// Each of these means something already, or is no reply to anything.
const other_lines: List<Text> = [
  "",
  "asdf",
  "asdf?",
  "What asdf?",
  "?",
  "go on",
  "Tell me more",
  "yes asdf",
  "hello",
  "sorry",
  "goodbye",
  "Who are you?",
  "How are you?",
  "What work?",
  "What weather?",
  "What shadow?",
  "What pond, tower, comet or puppet?",
  "What courage, dome, sums or promise?",
  "What, you fool?",
  "What a lovely colleague, beard, stomach or pen",
  "Who? You wonderful fool",
]

// Returns their answer, and the state that it leaves them in.
fn outcome(move: Move, take owner: Owner) -> (Text, Owner) {
  (owner_speech.answer(owner.respond(move, 0), owner), owner)
}

fn check_unchanged(line: Str, teasing: Owner, before: Owner) {
  expect (line, heard(line, teasing)) == (line, heard(line, before))
}

fn check_reply(line: Str, teasing: Owner, before: Owner) {
  if heard(line, before) != :unclear { return check_unchanged(line, teasing, before) }
  is_like_subject = outcome(heard(line, teasing), teasing) == outcome(:subject, before)
  expect (line, is_like_subject) == (line, true)
}

test "a reply to a tease does just what their subject would, unless they'd follow it anyway" {
  (who, move) = each(teases)
  for told in 0..9 {
    before = telling(who, told)
    (tease, teasing) = outcome(move, before)
    for line in bare_questions { check_reply(line, teasing, before) }
    for line in other_lines { check_unchanged(line, teasing, before) }
    for line in answers_on_mornings {
      if who == :astronomer {
        check_reply(line, teasing, before)
      } else {
        check_unchanged(line, teasing, before)
      }
    }

    for printed_word in tease.words() {
      word = printed_word.trim_chars(ascii_set(`"'.,:;!?`))
      if word.size < 6 or word == "Something" { continue }
      check_reply("{word}", teasing, before)
      check_reply("{who.title}, what {word}?", teasing, before)
    }
  }
}

test "a tease never changes a line that they'd have followed" (line: Text, told: u8) {
  for (who, move) in teases {
    before = telling(who, Int(told) % 9)
    usual = heard(line, before)
    now = heard(line, before.after(move, 0))
    expect now == usual or (usual == :unclear and now == :subject)
  }
}

fn is_teasing(owner: Owner) -> Bool { heard("What?", owner) == :subject }

test "only six remarks tease, and only until the next thing that you say" (
  who: Dignitary,
  moves: List<Move>,
) {
  var owner = telling(who, 0)
  for move in moves.filter(move => move != :subject) {
    is_listening = owner.regard != :offended
    _ = owner.respond(move, 0)
    expect is_teasing(owner) == (is_listening and teases.has((who, move)))
  }
}

test "a tease doesn't outlast a mixed line, a silence or the visit" {
  (who, move) = each(teases)
  var owner = telling(who, 0).after(move, 0)
  expect is_teasing(owner)
  expect not is_teasing(owner.after(each(Move.mixed, Move.silence), 0))
  owner.begin_visit()
  expect not is_teasing(owner)
}

test "small talk never starts a tale, even just after a tease" {
  (who, move) = each(teases)
  line = each(
    "Nice weather",
    "Is there a light wind?",
    "Good evening",
    "How do you do?",
    "How is the King?",
    "How is work?",
    "Do you have any interests?",
    "Where is your shadow?",
  )
  expect heard(line, telling(who, 0).after(move, 0)) != :subject
}
