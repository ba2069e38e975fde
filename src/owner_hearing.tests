import ./cast { Dignitary }

// Returns an owner who has told this many passages.
fn telling(who: Dignitary, passages: Int) -> Owner {
  var owner = Owner(who)
  owner.begin_visit()
  while owner.told < passages {
    _ = owner.respond(if owner.told == 0 { :subject } else { :follow_up }, 0)
  }

  owner
}

fn heard(line: Str, owner: Owner) -> Move { interpret(Remark(line), owner) }

test "each subject works as it's named, and only for its own dignitary" {
  speaker = each(Dignitary.all)
  listener = each(Dignitary.all)
  move = heard("Tell me about {script.of(speaker).tale.subject}", telling(listener, 0))
  expect (move == :subject) == (speaker == listener)
}

test "asking about a passage's hook follows the tale" {
  who = each(Dignitary.all)
  for at, passage in script.of(who).tale.passages {
    expect heard("What about {passage.hook}?", telling(who, at + 1)) == :follow_up
  }
}

test "a dull word is safe once they have brought it up themselves" {
  expect heard("All those ships!", telling(:admiral, 5)) == :small_talk(:work)
  expect heard("All those ships!", telling(:admiral, 6)) == :follow_up
  expect heard("All those ships!", telling(:admiral, 7)) == :urging
}

test "repeating the subject doesn't count as listening" {
  expect heard("ducks", telling(:admiral, 1)) == :subject
}
