# Reviews

## 2027-01-06, at 918ee14 ("One moment, please")
Four bugs: three in how a line is heard, and one in the pocket-book. None makes the game unwinnable.
Each input is a new game, with its lines typed in order.

### Bugs, worst first
**1. Some plain denials are heard backwards, so comfort offends and a slight delights.**
- Input: `ducks`, `Pomfret`, `mutiny`, `terms`. She asks, "You think it ridiculous, don't you?" Answer
  `By no means ridiculous`.
- Right: she's reassured, with 4 to spare, as by `By no means` or `It's not ridiculous`. README.md
  says that any "no" or "not" reassures, and that denying the mockery isn't unkind.
- Seen: "I have had men rowed to very small islands for less. I shall want an apology", with 2 to
  spare. She's still offended on Tuesday.
- These offend her too: `In no way ridiculous`, `There's no reason to feel silly`, `There's no way
  that's ridiculous`, `You mustn't feel ridiculous`, `You needn't feel foolish`, `None of it is
  ridiculous` and `It's neither silly nor ridiculous`. The Architect takes such lines the same way,
  and `No one thinks you are useless` hurts a shadow.
- The other way round, `You are by no means brave` and `No one would call you brave` delight her,
  where `You are not brave` leaves the doubt standing. After `goodbye` three times, `rabbit`, `Tilly`,
  `rash` and `bell`, the line `You are in no way honest` settles the Chancellor's doubt, though he
  accepts only the right praise.

**2. A request to wait goes to the wrong listener for want of a comma by the name.**
- Input: `goodbye`, `hello`, `Shadow, have a seat`, `One moment please Architect`.
- Right: he agrees, at `[7:12 | Royal Architect | held 3 of 10, 1 to spare | also here: shadow]`, as
  he does to `One moment please, Architect` and to `Excuse me Architect`. NOTES.md says that the line
  asks "apart from punctuation, 'please', and their name".
- Seen: the shadow answers ("Her courage…"), and the Architect sweeps on at 7:12.
- `Just a minute Architect`, `One moment, please Architect` and `Please Architect, one moment` lose
  him too. Each of those three works if he's already the listener.

**3. A line that begins "shadow show" doesn't reach the shadow.**
- Input: `goodbye`, `hello`, `One moment, please`, `shadow show me the eggshell`.
- Right: you turn to the shadow and the wait goes on, as with `shadow give me the eggshell`. `help`
  says to begin with a name to turn to the other.
- Seen: the Architect answers ("I put shadows in all my drawings…"), which ends his one wait, at
  `[7:12 | Royal Architect | held 3 of 10, 1 to spare | also here: shadow]`.

**4. The pocket-book drops a keepsake on the evening after its ceremony.** This one is slight.
- Input: `ducks`, `Pomfret`, `mutiny`, `terms`, `You are brave`, `egg`, `review`, `Lieutenant`,
  `lessons`, `shore`, `goodbye` four times, `notes`.
- Right: "The Admiral has her eggshell back", as it said on Monday. README.md says that the
  pocket-book says who has each keepsake that you've heard of.
- Seen: pages on the Architect and the Chancellor, and nothing on the Admiral or her eggshell.

### For the owner to decide
Each of these looks deliberate, but can cost a player a visit or read as a wrong answer.
- **A wait is cut short at nine minutes,** which is the open question in NOTES.md. After `goodbye`,
  `sandcastles`, `Shadow, have a seat`, `Architect, recipe`, `client`, `Your dome`, `hello`, `hello`,
  `One moment` and `notes`, he has said "By all means", and leaves two minutes later with no word of
  why. The prompt does count down to it.
- **A name at the end of a line needs a comma.** After `goodbye` and `hello`, `good night shadow`
  sends the Architect away.
- **Only the five phrases ask for a wait.** `One minute, please` and `Excuse me, one moment` puzzle
  him and use his patience, and his answer doesn't hint at words that would work.
- **A kind line can offend.** `What a lovely pond` stings the Admiral, who doesn't ask how you meant it.
- **An unkind line can please.** `Your dome leaks` is praise, `I'm not listening` and `I don't know`
  reassure, and `I won't let you sit` gives a shadow the stool.
- **Thanks beside a question earn nothing.** After `Thanks. What must I never say?`, the shadow still
  wants a kindness before it parts with the eggshell.

### What else was tried, with no fault found
- The ticket's eight cases, and requests with odd case, spacing, quotes and titles.
- 600 random games against a separate model of the timetable and the wait: 1,088 waits, 236 second
  requests and 302 "restless" lines. 338 of the games were played to the end.
- Lines of 4 to 42 MB (each under 2 s), 200,000 empty lines, CRLF, bytes that aren't UTF-8, no last
  newline, no input at all, and the game piped into itself.

### A gap in the proofs
A shadow's rules are proved of `Shadow.respond`, but the game calls `Shadow.respond_to_all`, whose
claims say much less. In a scratch copy where it never passed an insult on, so that no shadow could be
offended, its claims and its callers', up to `Game.play`, were still proved. The code as committed is
right.
