// What a dignitary makes of a line that names a keepsake, in every mood.
import ./cast { Dignitary }
import ./moods { every_mood, offended, telling }
import ./owner { Move, Owner }
import ./owner_hearing
import ./remark { Remark }
import ./script

fn heard(line: Str, owner: Owner, carried: [Dignitary]) -> Move {
  owner_hearing.interpret(Remark(line), owner, carried)
}

// These name the keepsake, and neither offend nor are mixed.
fn civil_lines(whose: Dignitary, listener: Dignitary) -> List<Text> {
  name = script.of(whose).keepsake.name
  part = script.of(listener)
  [
    "{name}",
    "Here is your {name}",
    "{listener.title}, I have your {name}",
    "Did you drop a {name}, sir?",
    "You can't have the {name}",
    "What a lovely {name}",
    "Sorry, here is your {name}",
    "Take your {name}. Goodbye",
    "How is work? I found a {name}",
    "I admire {part.pride.point}, and your {name}",
  ] + part.tale.passages.map(passage => "What about {passage.hook}? Have a {name}")
}

fn uncivil_lines(whose: Dignitary, listener: Dignitary) -> List<Text> {
  name = script.of(whose).keepsake.name
  [
    "Here is your {name}, you idiot",
    "Here is your stupid {name}",
    "I found this {name} by the {script.of(listener).temper.sore_spot}",
    "Here is your {name}, you wonderful fool",
    "Your {name}? How absurd!",
  ]
}

test "once their doubt is settled, any civil line that names their keepsake gives it back" {
  who = each(Dignitary.all)
  carried = each([who].reversed(), Dignitary.all.reversed())
  for told in 4..9 {
    for line in civil_lines(who, who) {
      expect (line, heard(line, telling(who, told), carried)) == (line, Move.keepsake(who))
    }
  }
}

test "a line that offends or is mixed gives nothing" {
  who = each(Dignitary.all)
  for owner in every_mood(who) {
    for line in uncivil_lines(who, who) {
      expect (line, heard(line, owner, Dignitary.all)) == (line, heard(line, owner, []))
      expect (line, heard(line, owner, []) is :insult | :sore_spot | :mixed) == (line, true)
    }
  }
}

test "an offended owner takes nothing, even with the apology" {
  who = each(Dignitary.all)
  owner = offended(telling(who, 5))
  for line in civil_lines(who, who) {
    expect not owner.after(heard(line, owner, Dignitary.all), 0).has_keepsake
  }

  forgiven = owner.after(heard("Sorry. {script.of(who).keepsake.name}", owner, [who]), 0)
  expect forgiven.regard == :indifferent and forgiven.would_take_keepsake()
}

test "naming a keepsake that you don't hold means what it would if you held none" {
  who = each(Dignitary.all)
  whose = each(Dignitary.all)
  others = Dignitary.all.filter(other => other != whose)
  for owner in every_mood(who) {
    for line in civil_lines(whose, who) {
      expect (line, heard(line, owner, others)) == (line, heard(line, owner, []))
    }
  }
}
