# Notes

## Open questions about the spec
None.

## Rules that must always hold
1. A shadow arrives exactly ten minutes after its owner did, whoever I'm busy with.
2. Each thing I type takes one minute.
3. The two meet if I hold the owner for the full ten minutes, and never otherwise.
4. Small talk won't do it. I have to find their subject, and mind their pride.
5. Owner and shadow each remember how I treated them, and what bored an owner costs more next time.
6. Nobody is offended beyond repair. Whatever I've said, I can still win.
7. A remark that they can't follow gets an answer in character, with a hint at a way forward.
8. A remark means the same to an owner or a shadow with their name in front as without it.
9. Doing what a hint says, in the hint's own words, never offends anyone.
10. A line that a dignitary finds mixed neither offends nor pleases, and its answer shows a way
    forward.
11. Taking up a tease straight away does just what naming their subject would have done.
12. A tease never changes the meaning of a line that they'd have followed anyway.

## Other rules that a player would notice
- `help`, `notes` and an empty line each take their minute. To keep that fair, the pocket-book opens
  by itself when you turn to someone.
- A command has to be the whole line. `exit` is `quit`, `hint` and `instructions` are `help`, and
  `notebook` and `pocket-book` are `notes`.
- While nobody is at the door, the clock runs on to the next arrival, and the game says how many
  minutes passed.
- A subject works whether or not you've heard of it from the shadow, so a lucky guess or a second
  game can win on the first evening.
- A riddle's own words count as its answer, so "something that floats" starts the Admiral's tale.
- Six remarks are teases: what each dignitary says about themselves, the Chancellor on his shadow,
  and the Architect on the weather. If your next line to them would only puzzle them, it raises
  their subject when it takes up a word of the tease, or is a bare question, such as "What for?" or
  "Really?". The Astronomer Royal also takes a bare yes or no, "I don't know", or talk of eating.
- A tease lapses when the visit ends, or once you've said anything else to them, even a mixed line
  or an empty one. It outlasts `help`, `notes` and a line to someone else.
- Minutes that a dignitary spends waiting for your attention count toward the ten, and use up their
  patience too.
- Guests come nine minutes apart from 7:00, in an order that rotates, with the Chancellor last. The
  Astronomer Royal first comes on the second evening. Nothing is random.
- An owner offers three minutes, or two if offended, or four if fond of you. Telling you their tale
  or being rightly praised makes them fond. No owner ever has more than four minutes in hand.
- Their subject wins two minutes. Taking up a word from what they've just said wins one. So does a
  bare "go on" or a vague question, but not for two passages running. The right praise wins one,
  once a visit. In the tale, other kind words and the subject itself count as "go on".
- After three passages they fear that they look a fool, and wait a minute for your answer. The tale
  stops, and they won't stay past nine minutes, until you reassure them (one minute) or praise the
  right thing (two). The Chancellor accepts only the right praise. A bare "yes" is an insult.
- Praise needs no kind word, so a bare "Your dome!" works. So do "Did you keep your word?" and "Yes,
  your honor".
- Any "no" or "not" reassures a doubter who accepts reassurance, from "I don't" to "I'm not
  listening".
- A sore spot stings even in a kind line, so "What a lovely pond" offends, and isn't asked about.
  Only a denial is let off, as in "It's no pond", "Never say pond" or "I never knew you had a pond".
- An insult or their sore spot loses a minute, and they answer nothing else until you apologize,
  except to say that a line was mixed. An apology that's owed works whatever comes with it, even a
  refusal. A refusal alone, as in "I will never apologize", mends nothing.
- It's fair to ask whether someone else is ugly or dull, but a question excuses nothing that's aimed
  at the listener. Other scoffing is mixed if it comes with a question or looks like one, as in "A
  mutiny? How absurd!" or "How boring!". A goodbye that comes with a question sends nobody away.
- A "not" reaches six words ahead, not counting the likes of "at all". A comma or a dash stops it.
- An opening "isn't", "didn't" or the like denies nothing, however the line ends, and whether it's
  said to an owner or a shadow. So "Aren't you brave!" is the right praise, "Isn't your tower fine!"
  stings, "Aren't you a fool!" offends and "Isn't your dome ugly?" is mixed. One with no subject, as
  in "Wasn't very brave", is still a denial, and "Why aren't you brave?" is no praise.
- A bare "Nonsense!" is mixed while they doubt, since it may mean "no". At other times it's an
  insult.
- To a dignitary, "Good job", "Nice work", "Well done" and the like are just "Splendid", even within
  a longer line. "Is yours a good job?" and "Not a good job" are still talk of work.
- Their own job and one other topic bore each of them. That loses a minute, and two ever after.
- A tale starts from its beginning each evening. Someone held for ten minutes tells the rest of it
  before the ceremony, unless they're offended.
- A remark is always heard out, so even an insult or a goodbye in the tenth minute ends in a meeting.
- A shadow gives away the subject as it arrives, and on later evenings says why its owner got away.
  Asked, or left to talk, it tells their pride, their sore spot and what bores them. An offended
  shadow tells nothing until you apologize.
- A shadow doesn't ask again about a mixed line, so "You lovely fool" hurts it.
- To a shadow, "boring" or "dull" asks what bores its owner. It hurts only as a complaint, as in
  "You are boring" or "This is dull".
- A shadow rests five minutes, or four if offended, or six if fond of you. A kindness makes it fond,
  and adds two minutes, once a visit. If you ignore it, it says so next time, and that's all.
- You keep talking to the same listener until they leave or you call another by name: their title,
  the name that they give you, or "shadow". A line for someone who isn't there goes to your listener.
- A dignitary passes over their own name or title, or a "sir" or "ma'am", wherever it comes in a
  line. So it never takes up their tale, and "Yes, Admiral" is a bare "yes". By itself it's a
  greeting.
- A pair who have met don't come again. The game ends when all four have met, and can't be lost.
