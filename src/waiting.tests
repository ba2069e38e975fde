// Which lines ask a dignitary to wait, in every mood.
import ./cast { Dignitary }
import ./owner { Move, Owner }
import ./owner_speech
import ./testing/listeners { heard, heard_by_shadow }
import ./testing/moods { doubting, every_mood, offended, telling }
import ./testing/names { courtesy_titles, own_names }

const requests: List<Text> = [
  "One moment", "Just a moment", "Just a minute", "Excuse me", "Bear with me",
]

// Returns the ways of putting a request.
fn wordings(request: Str, who: Dignitary) -> List<Text> {
  plain: List<Text> = [
    "{request}",
    " {request.upper_ascii()}! ",
    "{request}?",
    "{request}, please.",
    "please {request}",
    "Please, {request} please",
    "{request.replace(" ", ". ")}.",
  ]
  names = own_names(who) + courtesy_titles
  plain + names.map(name => "{name}, {request}") + names.map(name => "{request} {name}, please")
}

test "a request to wait counts if someone else is there, unless the owner is offended or in doubt" {
  who = each(Dignitary.all)
  for line in wordings(each(requests), who) {
    for owner in every_mood(who) {
      usual = heard(line, owner, Dignitary.all, has_company: false)
      expected = if owner.regard == :offended or owner.is_doubting {
        usual
      } else {
        Move.request_to_wait
      }

      expect (line, heard(line, owner, Dignitary.all, has_company: true)) == (line, expected)

      // Asking never offends, even where the line is only a remark.
      expect (line, usual is :request_to_wait | :insult | :sore_spot) == (line, false)
    }
  }
}

test "a request to wait never hurts a shadow" {
  who = each(Dignitary.all)
  for line in wordings(each(requests), who) + ["Shadow, one moment"] {
    moves = heard_by_shadow(line, who)
    expect (line, moves.has(:insult)) == (line, false)
  }
}

test "more or less than a request to wait means what it would with nobody else there" {
  who = each(Dignitary.all)
  stranger = if who == :admiral { "Chancellor" } else { "Admiral" }
  longer = requests.flat_map(
    request => [
      "{request}, what recipe?",
      "{request}, you fool",
      "{request}, {stranger}",
      "{request}, here is your candle",
      "{request}, {request}",
      "{request} more",
      "Oh, {request}",
      "Sorry, {request}",
    ].reversed()
  )
  for line in longer
      + ["", "?", "please", "{who.title}, please", "moment", "Just a", "One minute"] {
    for owner in every_mood(who) {
      expect (line, heard(line, owner, Dignitary.all, has_company: true))
        == (line, heard(line, owner, Dignitary.all, has_company: false))
    }
  }
}

test "each owner agrees and declines to wait in words of their own" {
  var answers = Set<Text>()
  for who in Dignitary.all {
    for reply in [owner.Reply.agrees_to_wait, owner.Reply.declines_to_wait] {
      answers.add(owner_speech.answer(reply, telling(who, 0)))
    }
  }

  expect answers.size == 8
}
