// What a dignitary makes of a line that names a keepsake, in every mood.
import ./cast { Dignitary }
import ./owner { Move, Owner, without_tease }
import ./owner_speech
import ./script
import ./testing/listeners { heard }
import ./testing/moods { doubting, every_mood, offended, telling }
import ./testing/prose { printed }

// These name the keepsake, and neither offend nor are mixed.
fn civil_lines(whose: Dignitary, listener: Dignitary) -> List<Text> {
  name = script.of(whose).keepsake.name
  part = script.of(listener)
  [
    "{name}",
    "Here is your {name}",
    "{listener.title}, I have your {name}",
    "Did you drop a {name}, sir?",
    "You can't have the {name}",
    "What a lovely {name}",
    "Sorry, here is your {name}",
    "Take your {name}. Goodbye",
    "How is work? I found a {name}",
    "I admire {part.pride.point}, and your {name}",
  ] + part.tale.passages.map(passage => "What about {passage.hook}? Have a {name}")
}

fn uncivil_lines(whose: Dignitary, listener: Dignitary) -> List<Text> {
  name = script.of(whose).keepsake.name
  [
    "Here is your {name}, you idiot",
    "Here is your stupid {name}",
    "I found this {name} by the {script.of(listener).temper.sore_spot}",
    "Here is your {name}, you wonderful fool",
    "Your {name}? How absurd!",
  ]
}

test "once an owner's doubt is settled, any civil line that names their keepsake gives it back" {
  who = each(Dignitary.all)
  carried = each([who].reversed(), Dignitary.all.reversed())
  for told in 4..9 {
    for line in civil_lines(who, who) {
      expect (line, heard(line, telling(who, told), carried)) == (line, Move.keepsake(who))
    }
  }
}

test "a line that offends or is mixed gives no keepsake back" {
  who = each(Dignitary.all)
  for owner in every_mood(who) {
    for line in uncivil_lines(who, who) {
      expect (line, heard(line, owner, Dignitary.all)) == (line, heard(line, owner, []))
      expect (line, heard(line, owner, []) is :insult | :sore_spot | :mixed) == (line, true)
    }
  }
}

test "an offended owner takes no keepsake, even with the apology" {
  who = each(Dignitary.all)
  owner = offended(telling(who, 5))
  for line in civil_lines(who, who) {
    expect not owner.after(heard(line, owner, Dignitary.all), 0).has_keepsake
  }

  forgiven = owner.after(heard("Sorry. {script.of(who).keepsake.name}", owner, [who]), 0)
  expect forgiven.regard == :indifferent and forgiven.would_take_keepsake()
}

test "naming a keepsake that you don't hold means what it would if you held none" {
  who = each(Dignitary.all)
  whose = each(Dignitary.all)
  others = Dignitary.all.filter(other => other != whose)
  for owner in every_mood(who) {
    for line in civil_lines(whose, who) {
      expect (line, heard(line, owner, others)) == (line, heard(line, owner, []))
    }
  }
}

fn answer_to(line: Str, edit owner: Owner, carried: [Dignitary]) -> Text {
  reply = owner.respond(heard(line, owner, carried), 0)
  printed(owner_speech.answer(reply, owner))
}

test "too soon, or to someone else, a keepsake changes only a line that would puzzle them" {
  who = each(Dignitary.all)
  whose = each(Dignitary.all)
  hint: Text = if whose == who { "Not before." } else { "Try the {whose.title}." }
  for owner in every_mood(who).filter(owner => owner.told < if whose == who { 4 } else { 9 }) {
    for line in civil_lines(whose, who) + uncivil_lines(whose, who) {
      var holding = copy owner, usual = copy owner
      answer = answer_to(line, edit holding, [whose])
      usual_answer = answer_to(line, edit usual, [])
      is_listening = owner.regard != :offended and not owner.is_doubting
      if is_listening and heard(line, owner, []) == :unclear {
        expect (line, answer.contains(hint), holding) == (line, true, without_tease(owner))
      } else {
        expect (line, answer, holding) == (line, usual_answer, usual)
      }
    }
  }
}

test "of several keepsakes in one line, an owner looks at their own" {
  who = each(Dignitary.all)
  line = "An eggshell, a starfish, a slipper and a candle"
  expect heard(line, telling(who, each(0, 4)), Dignitary.all) == :keepsake(who)
}

test "a line that takes up a tease still does, though it names a keepsake too soon" {
  teasing = telling(:admiral, 0).after(:personal_question, 0)
  expect heard("Is this eggshell your colleague's?", teasing, [:admiral]) == :subject
  expect heard("Is this eggshell yours?", teasing, [:admiral]) == :keepsake(:admiral)
}

test "praise that names the keepsake settles the doubt, and gives nothing yet" {
  who = each(Dignitary.all)
  line = "I admire {script.of(who).pride.point}. Here is your {script.of(who).keepsake.name}"
  expect heard(line, doubting(who), [who]) == :praise
}
