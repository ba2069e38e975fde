# Reviews

## 2027-01-06, at 918ee14 ("One moment, please")
Four bugs: three in how a line is heard, and one in the pocket-book. None makes the game unwinnable.
Each input is a new game, with its lines typed in order.

### Bugs, worst first
**1. Some plain denials are heard backwards, so comfort offends and a slight delights.**
- Input: `ducks`, `Pomfret`, `mutiny`, `terms`. She asks, "You think it ridiculous, don't you?" Answer
  `By no means ridiculous`.
- Right: she's reassured, with 4 to spare, as by `By no means` or `It's not ridiculous`. README.md
  says that any "no" or "not" reassures, and that denying the mockery isn't unkind.
- Seen: "I have had men rowed to very small islands for less. I shall want an apology", with 2 to
  spare. She's still offended on Tuesday.
- These offend her too: `In no way ridiculous`, `There's no reason to feel silly`, `There's no way
  that's ridiculous`, `You mustn't feel ridiculous`, `You needn't feel foolish`, `None of it is
  ridiculous` and `It's neither silly nor ridiculous`. The Architect takes such lines the same way,
  and `No one thinks you are useless` hurts a shadow.
- The other way round, `You are by no means brave` and `No one would call you brave` delight her,
  where `You are not brave` leaves the doubt standing. After `goodbye` three times, `rabbit`, `Tilly`,
  `rash` and `bell`, the line `You are in no way honest` settles the Chancellor's doubt, though he
  accepts only the right praise.

**2. A request to wait goes to the wrong listener for want of a comma by the name.**
- Input: `goodbye`, `hello`, `Shadow, have a seat`, `One moment please Architect`.
- Right: he agrees, at `[7:12 | Royal Architect | held 3 of 10, 1 to spare | also here: shadow]`, as
  he does to `One moment please, Architect` and to `Excuse me Architect`. NOTES.md says that the line
  asks "apart from punctuation, 'please', and their name".
- Seen: the shadow answers ("Her courage…"), and the Architect sweeps on at 7:12.
- `Just a minute Architect`, `One moment, please Architect` and `Please Architect, one moment` lose
  him too. Each of those three works if he's already the listener.

**3. A line that begins "shadow show" doesn't reach the shadow.**
- Input: `goodbye`, `hello`, `One moment, please`, `shadow show me the eggshell`.
- Right: you turn to the shadow and the wait goes on, as with `shadow give me the eggshell`. `help`
  says to begin with a name to turn to the other.
- Seen: the Architect answers ("I put shadows in all my drawings…"), which ends his one wait, at
  `[7:12 | Royal Architect | held 3 of 10, 1 to spare | also here: shadow]`.

**4. The pocket-book drops a keepsake on the evening after its ceremony.** This one is slight.
- Input: `ducks`, `Pomfret`, `mutiny`, `terms`, `You are brave`, `egg`, `review`, `Lieutenant`,
  `lessons`, `shore`, `goodbye` four times, `notes`.
- Right: "The Admiral has her eggshell back", as it said on Monday. README.md says that the
  pocket-book says who has each keepsake that you've heard of.
- Seen: pages on the Architect and the Chancellor, and nothing on the Admiral or her eggshell.

### For the owner to decide
Each of these looks deliberate, but can cost a player a visit or read as a wrong answer.
- **A wait is cut short at nine minutes,** which is the open question in NOTES.md. After `goodbye`,
  `sandcastles`, `Shadow, have a seat`, `Architect, recipe`, `client`, `Your dome`, `hello`, `hello`,
  `One moment` and `notes`, he has said "By all means", and leaves two minutes later with no word of
  why. The prompt does count down to it.
- **A name at the end of a line needs a comma.** After `goodbye` and `hello`, `good night shadow`
  sends the Architect away.
- **Only the five phrases ask for a wait.** `One minute, please` and `Excuse me, one moment` puzzle
  him and use his patience, and his answer doesn't hint at words that would work.
- **A kind line can offend.** `What a lovely pond` stings the Admiral, who doesn't ask how you meant it.
- **An unkind line can please.** `Your dome leaks` is praise, `I'm not listening` and `I don't know`
  reassure, and `I won't let you sit` gives a shadow the stool.
- **Thanks beside a question earn nothing.** After `Thanks. What must I never say?`, the shadow still
  wants a kindness before it parts with the eggshell.

### What else was tried, with no fault found
- The ticket's eight cases, and requests with odd case, spacing, quotes and titles.
- 600 random games against a separate model of the timetable and the wait: 1,088 waits, 236 second
  requests and 302 "restless" lines. 338 of the games were played to the end.
- Lines of 4 to 42 MB (each under 2 s), 200,000 empty lines, CRLF, bytes that aren't UTF-8, no last
  newline, no input at all, and the game piped into itself.

### A gap in the proofs
A shadow's rules are proved of `Shadow.respond`, but the game calls `Shadow.respond_to_all`, whose
claims say much less. In a scratch copy where it never passed an insult on, so that no shadow could be
offended, its claims and its callers', up to `Game.play`, were still proved. The code as committed is
right.

## 2027-01-06, at 8fc94d9 (a second look)
This looked where the review above didn't: goodbyes, kindness to shadows, rude questions, refusals,
later evenings and the endings. Seven more bugs, all in how a line is heard. None makes the game
unwinnable. The code hasn't changed, so the four above still stand. Each input is a new game.

### Bugs, worst first
**1. A line about a goodbye sends the dignitary away, and some real goodbyes don't.**
- Input: `goodbye`, `sandcastles`, `recipe`, `client`, `complaint`, `Your dome`, `rival`, `moat`,
  `flag`. He says that the tide came. Answer `So you said goodbye to the castle`.
- Right: he goes on with the tale, since in NOTES.md the subject counts as "go on". Nobody has said
  goodbye to him, and by README.md nothing else in the line can shorten his stay.
- Seen: "You hold the door wide", and he sweeps on at 7:18, a minute short of his shadow.
- `You went to Latin without saying goodbye` loses the Chancellor, and `It's a good night for stars`
  the Astronomer Royal.
- The other way round, after `ducks`, `What a lovely story! Good night` gets the next passage, and a
  shadow stays on after `How kind. Good night`. Neither line asks a question.

**2. A shadow misses a plain kindness, and so keeps its keepsake.**
- Input: `goodbye`, `goodbye`, `You must be tired of all those steps. Have a seat`,
  `May I have the eggshell?`.
- Right: you get the eggshell, with 5 to spare, as after a bare `Have a seat`. NOTES.md says that a
  kindness always makes it fond, except in a line that asks only about its owner. This asks nothing.
- Seen: it says what bores the Admiral, and then refuses with "Nobody ever says 'Have a seat' to me",
  with 3 to spare.
- `I hate to see you limp. Have a seat`, `You shouldn't be standing. Have a seat` and `Would you not
  like a seat?` are missed too.
- So is `Thank you, good night`. After that and `goodbye` seven times, it only nods on Tuesday, with 5
  to spare, and refuses the eggshell. Said as two lines, the same words bring it back waving, with 6.

**3. Friendly lines offend, even in words that a shadow has just supplied.**
- Input: `goodbye` 15 times. On the way, the Astronomer's shadow says "She doesn't care for stars.
  It's breakfast she thinks about." Tell her `I hear you don't care for stars. Tell me about breakfast`.
- Right: her tale begins, with 4 to spare, as with "don't like stars". SPEC.md has you try the subject
  that the shadow let slip, and nothing here is rude.
- Seen: "You have just become a great deal more distant. You might say you are sorry", with 1 to spare.
- After `ducks`, `Pomfret` and `mutiny`, `You were shut up in the shed for two days!` offends the
  Admiral, where "locked in the shed" takes up her tale.
- After `ducks`, so does `I don't think Mrs. Pomfret is silly`, though not without the dot in "Mrs."

**4. Fair questions offend, and rude ones are rewarded.** NOTES.md says, "It's fair to ask whether
someone else is ugly or dull, but a question excuses nothing that's aimed at the listener."
- Input: `ducks`, `Do you know if Mrs Pomfret is ugly?`.
- Right: she goes on, with 4 to spare, as she does for "Do you think".
- Seen: she's offended, with 2 to spare. `Do you have an ugly duckling?` offends her too, and `Do you
  know if she is pompous?` hurts her shadow.
- Input: `ducks`, `Will you shut up?`.
- Right: she's offended, with 2 to spare, as by `Shut up` or `Are you a fool?`.
- Seen: it wins a minute and the next passage. So do `Why don't you shut up?`, `Can you go away?`,
  `Are you a fraud?` and `Are you always this boring?`. A shadow isn't hurt by `Will you shut up?`.
- `Aren't you pathetic!` only puzzles an owner or a shadow, though `You are pathetic` offends, and
  NOTES.md says that such an opening denies nothing.

**5. A line that's plainly for the shadow offends the Chancellor.** This is like bug 3 above, but here
the name has its comma.
- Input: `goodbye` three times, `hello`, `Shadow, does he like shadow puppets?`.
- Right: you turn to the shadow, as `help` says, and as with `Shadow, does he like puppets?`.
- Seen: "One does not say 'puppet' to a Chancellor", and he sweeps on, offended, at 7:20. `Shadow, can
  you do a shadow rabbit?` goes to him too.

**6. A flat refusal passes for an apology.**
- Input: `ducks`, `You idiot`, `I refuse to say sorry`.
- Right: she stays cold, as after `I won't say sorry`. NOTES.md says that a refusal alone mends nothing.
- Seen: "Handsomely said", and she forgives you. So she does for `I'm not going to say sorry`, `I won't
  say I'm sorry`, `Why should I say sorry?`, `I have nothing to apologize for` and `You owe me an apology`.

**7. The Chancellor's right praise fails for want of a comma.** This one is slight.
- Input: `goodbye` three times, `rabbit`, `Tilly`, `rash`, `bell`, `No you kept your word`.
- Right: his doubt is settled, as by `No, you kept your word`, and as the Admiral's is by `No you were
  brave`. The line has no sign of unkindness.
- Seen: "I can't tell how you meant that", and the doubt stands. `No sir you kept your promise` fails too.

### For the owner to decide
- **A name between commas cuts off a "not".** In her doubt, `I do not, madam, think it ridiculous`
  offends the Admiral. NOTES.md says both that a name is passed over and that a comma stops a "not".
- **Only ' and ’ are apostrophes.** `I don´t think it ridiculous` offends her there, as does "don‘t".
- **A line with two names goes whole to whoever wasn't listening.** After `goodbye`, `hello` and
  `Shadow, hello`, `Shadow, good night. Architect, tell me about sandcastles` sends the Architect away.
- **A sore spot has more words than the pocket-book gives.** It says only "tower", but `Do lean on my
  stool` stings the Architect.
- **Her full title bores the Admiral.** `Good evening, Admiral of the Fleet` is talk of the navy.
- **A reproach can settle the Chancellor's doubt.** `You kept her waiting` and `You should have kept
  your word` both delight him. README.md owns up to this kind of limit.

### What else was tried, with no fault found
- 27 whole games, one for each way of leaving the three optional keepsakes with the shadow, keeping
  them or giving them back. The handovers at the ceremonies and the ending's count were right in each.
- A game of 100,000 goodbyes, which is 12,500 evenings, in 3 s.
- Play a line at a time through pipes and a terminal, Ctrl-D, a stray argument, and a folder as input.
