// Any remark at all ends a tease, so this is the least that one can change.
pub fn without_tease(owner: Owner) -> Owner { Owner { ..owner, tease: none } }

// Makes each move in turn for as long as the owner stays, and returns the replies.
fn Owner.hear_all(edit self, moves: [Move]) -> List<Reply> {
  var replies = List<Reply>()
  @begin_visit()
  for elapsed, move in moves {
    if elapsed >= @stay { break }
    replies.push(@respond(move, elapsed))
    if @wait_left > 0 { @wait_a_minute(elapsed) }
  }

  replies
}

test "the right praise buys a minute, but only once an evening" {
  var owner = Owner(:admiral)
  expect owner.hear_all([:praise, :compliment, :praise])
    == [:glows, :shrugs_off_praise, :shrugs_off_praise]
  expect owner.stay == 4
}

test "a general compliment reassures everyone but the Chancellor" {
  who = each(Dignitary.all)
  var owner = Owner(who)
  replies = owner.hear_all([:subject, :follow_up, :follow_up, :follow_up, :follow_up, :compliment])
  expect replies[3..5] == [:doubts, :still_doubts]
  expect replies[5] == if who == :chancellor { :still_doubts } else { :is_reassured }
}

test "a blunder in the middle of the tale can be mended the same evening" {
  var owner = Owner(:architect)
  moves: List<Move> = [:subject, :follow_up, :sore_spot, :apology, :follow_up, :follow_up, :praise]
  _ = owner.hear_all(moves + List.filled(3, Move.follow_up))
  expect owner.stay >= 10
}

test "a 'go on' after the doubt isn't the second in a row" {
  var owner = Owner(:admiral)
  answer = each(Move.praise, Move.compliment)
  replies = owner.hear_all([:subject, :follow_up, :urging, :follow_up, answer, :urging, :urging])
  expect replies[5..] == [:goes_on, :goes_on_unheard]
}

test "an owner's keepsake wins two minutes, once, and the tale waits where it was" {
  var owner = Owner(:admiral)
  settling: List<Move> = [:subject, :follow_up, :follow_up, :follow_up, :compliment, :urging]
  gift = Move.keepsake(:admiral)
  replies = owner.hear_all(settling + [:silence, :silence, gift, :urging])
  expect replies[8..] == [:takes_keepsake, :goes_on_unheard]
  expect owner.stay == 12

  expect not owner.hear_all(settling + [gift]).has(:takes_keepsake)
  expect owner.has_keepsake and owner.stay == 10
}

test "a keepsake wins no more than the four minutes in hand" {
  var owner = Owner(:admiral)
  _ = owner.hear_all([:subject, :follow_up, :follow_up, :follow_up, :praise, :keepsake(:admiral)])
  expect owner.has_keepsake and owner.stay == 6 + 4
}

test "an owner agrees to wait once a visit, and asking again ends the wait and wins nothing" {
  var owner = Owner(each(Dignitary.all))
  for _ in 0..2 {
    expect owner.hear_all([:request_to_wait, :request_to_wait, :greeting, :request_to_wait])
      == [:agrees_to_wait, :declines_to_wait, :greets, :declines_to_wait]
    expect owner.stay == 4 and owner.wait_left == 0 and owner.regard == :indifferent
  }
}

test "a wait that's left to run adds three minutes" {
  var owner = Owner(each(Dignitary.all))
  _ = owner.hear_all([:request_to_wait])
  for elapsed in 1..3 { owner.wait_a_minute(elapsed) }
  expect owner.stay == 6 and owner.wait_left == 0
}

test "a request to wait doesn't come between two 'go on's" {
  var owner = Owner(:admiral)
  expect owner.hear_all([:subject, :urging, :request_to_wait, :urging])[3] == :goes_on_unheard
}

test "a wait stops at nine minutes, until the doubt is settled and the Chancellor has his candle" {
  tale: List<Move> = [:subject, :follow_up, :follow_up]
  settled = tale + [:follow_up, :praise]
  (who, moves, stay) = each(
    (Dignitary.architect, tale, 9),
    (Dignitary.architect, settled, 12),
    (Dignitary.chancellor, settled, 9),
    (Dignitary.chancellor, settled + [:keepsake(:chancellor)], 13),
  )
  var owner = Owner(who)
  _ = owner.hear_all(moves + [:request_to_wait])
  for later in 1..3 { owner.wait_a_minute(moves.size + later) }
  expect owner.stay == stay
}
