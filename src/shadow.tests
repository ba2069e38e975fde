import ./testing/moods { arrived_shadow }

test "left to talk, a shadow tells each secret that it hasn't told yet" {
  var shadow = arrived_shadow()
  expect shadow.respond(:question(:sore_spot), 0) == :confides(:sore_spot)
  expect shadow.respond(:listening, 1) == :confides(:pride)
  shadow.begin_visit()
  expect shadow.respond(:listening, 0) == :confides(:boredom)
  expect shadow.respond(:listening, 1) == :has_told_all
}

test "kindness keeps a shadow two minutes longer, once, and a minute longer next time" {
  var shadow = arrived_shadow()
  expect shadow.respond(:kindness, 0) == :is_comforted
  expect shadow.respond(:kindness, 1) == :confides(:pride)
  expect shadow.stay == 7
  shadow.begin_visit()
  expect shadow.stay == 6
}

test "a shadow remembers an insult until you apologize" {
  var shadow = arrived_shadow()
  expect shadow.respond(:insult, 0) == :is_hurt
  shadow.begin_visit()
  expect shadow.respond(each(Move.kindness, Move.listening), 0) == :sulks
  expect shadow.respond(:apology, 1) == :forgives
  expect shadow.respond(:question(:pride), 2) == :confides(:pride)
}

test "a shadow remembers whether you spoke to it" {
  var shadow = arrived_shadow()
  expect not shadow.was_ignored_last_time
  shadow.begin_visit()
  expect shadow.was_ignored_last_time
  _ = shadow.respond(:unclear, 0)
  shadow.begin_visit()
  expect not shadow.was_ignored_last_time
}

test "a second kindness wins back a shadow's fondness, but no more minutes" {
  var shadow = arrived_shadow()
  for elapsed, move in [Move.kindness, Move.insult, Move.kindness, Move.apology] {
    _ = shadow.respond(move, elapsed)
  }

  expect shadow.regard == :indifferent
  _ = shadow.respond(:kindness, 4)
  expect shadow.regard == :fond and shadow.stay == 7
}

test "a shadow hands over its keepsake only while fond, and only once, and asking costs no rest" {
  var shadow = arrived_shadow()
  expect shadow.respond_to_all([:request, :insult, :request, :apology, :request], 0)
    == [:declines, :is_hurt, :declines, :forgives, :declines]
  expect shadow.has_keepsake and shadow.stay == 5
  expect shadow.respond_to_all([:kindness, :request, :request, :insult, :request], 1)
    == [:is_comforted, :hands_over, :has_no_keepsake, :is_hurt, :sulks]
  expect shadow.stay == 7
  shadow.begin_visit()
  expect not shadow.has_keepsake
}
