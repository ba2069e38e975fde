# Notes

## Open questions about the spec
None.

## Rules that must always hold
1. A shadow arrives exactly ten minutes after its owner did, whoever I'm busy with.
2. Each thing I type takes one minute.
3. The two meet if I hold the owner for the full ten minutes, and never otherwise.
4. Small talk won't do it. I have to find their subject, and mind their pride.
5. Owner and shadow each remember how I treated them, and what bored an owner costs more next time.
6. Nobody is offended beyond repair. Whatever I've said, I can still win, and following the printed
   hints is enough.
7. A remark that they can't follow gets an answer in character, with a hint at a way forward.
8. A remark means the same to an owner or a shadow with their name in front as without it.
9. Doing what a hint says, in the hint's own words, never offends anyone.
10. A line that a dignitary finds mixed neither offends nor pleases, and its answer shows a way
    forward.
11. Taking up a tease straight away does just what naming their subject would have done.
12. A tease never changes the meaning of a line that they'd have followed anyway.
13. Each keepsake is always in exactly one place, and only moves toward its owner. I get one only
    from a shadow that's fond of me.
14. The Chancellor never meets his shadow unless I've given him the candle.
15. Nobody waits for me more than once a visit, or for more than three minutes.
16. Asking someone to wait never offends them.
17. "By no means", "no way", "no reason", "no one", "none", "neither", "mustn't" and "needn't" each
    deny just as "not" would, to an owner or a shadow.
18. An unoffended shadow that I offer a seat, with no insult, is fond of me afterward.
19. A line that's only a request to wait, a goodbye, thanks or an offer of a seat, apart from
    "please" and the name of someone at the door, means the same with or without its commas.
20. A shadow that I've just sent indoors never says that it's staying, or invites another question
    or a goodbye.

## Other rules that a player would notice
- `help`, `notes` and an empty line each take their minute. To keep that fair, the pocket-book opens
  by itself when you turn to someone.
- A command has to be the whole line. `exit` is `quit`, `hint` and `instructions` are `help`, and
  `notebook` and `pocket-book` are `notes`.
- While nobody is at the door, the clock runs on to the next arrival, and the game says how many
  minutes passed.
- A subject works whether or not you've heard of it from the shadow, so a lucky guess or a second
  game can win on the first evening.
- A riddle's own words count as its answer, so "something that floats" starts the Admiral's tale.
- Six remarks are teases: what each dignitary says about themselves, the Chancellor on his shadow,
  and the Architect on the weather. If your next line to them would only puzzle them, it raises
  their subject when it takes up a word of the tease, or is a bare question, such as "What for?" or
  "Really?". The Astronomer Royal also takes a bare yes or no, "I don't know", or talk of eating.
- A tease lapses when the visit ends, or once you've said anything else to them, even a mixed line
  or an empty one. It outlasts `help`, `notes` and a line to someone else.
- Minutes that a dignitary spends waiting for your attention count toward the ten. They use up their
  patience too, unless they have agreed to wait.
- You ask someone to wait with "One moment", "Just a moment", "Just a minute", "Excuse me" or "Bear
  with me". The line must be just one of those, apart from punctuation, "please", and their name or
  a "sir". So "Excuse me, one moment" doesn't ask.
- It only asks a dignitary who is neither offended nor in doubt, while anyone else is at the door.
  Otherwise it's an ordinary remark, and doesn't use up your request.
- They agree once a visit, and after that they decline, which wins nothing. Neither changes their
  opinion of you or their place in the tale, but like any line to them, it ends a tease.
- A wait lasts for the minute in which you ask and the next two, even if the other caller goes. Your
  next line to them ends it, even an empty one or a second request, and is heard and timed as usual.
  `help` and `notes` use its minutes, and don't end it.
- A wait never carries anyone past the nine-minute limit. Someone whose doubt isn't settled, or the
  Chancellor without his candle, still agrees, but leaves at nine minutes, even in the middle of the
  wait. The prompt counts down to that.
- If a wait runs out, you're told that they're growing restless, unless they leave or meet their
  shadow just then.
- Guests come nine minutes apart from 7:00, in an order that rotates, with the Chancellor last. The
  Astronomer Royal first comes on the second evening. Nothing is random.
- An owner offers three minutes, or two if offended, or four if fond of you. Telling you their tale
  or being rightly praised makes them fond. No owner ever has more than four minutes in hand.
- Their subject wins two minutes. Taking up a word from what they've just said wins one. So does a
  bare "go on" or a vague question, but not for two passages running. The right praise wins one,
  once a visit. In the tale, other kind words and the subject itself count as "go on".
- After three passages they fear that they look a fool, and wait a minute for your answer. The tale
  stops, and they won't stay past nine minutes, until you reassure them (one minute) or praise the
  right thing (two). The Chancellor accepts only the right praise. A bare "yes" is an insult.
- Praise needs no kind word, so a bare "Your dome!" works. So do "Did you keep your word?" and "Yes,
  your honor".
- Any "no" or "not" reassures a doubter who accepts reassurance, from "I don't" to "I'm not
  listening".
- A sore spot stings even in a kind line, so "What a lovely pond" offends, and isn't asked about.
  Only a denial is let off, as in "It's no pond", "Never say pond" or "I never knew you had a pond".
- An insult or their sore spot loses a minute, and they answer nothing else until you apologize,
  except to say that a line was mixed. An apology that's owed works whatever comes with it, even a
  refusal. A refusal alone, as in "I will never apologize", mends nothing.
- It's fair to ask whether someone else is ugly or dull, but a question excuses nothing that's aimed
  at the listener. Other scoffing is mixed if it comes with a question or looks like one, as in "A
  mutiny? How absurd!" or "How boring!". A goodbye that comes with a question sends nobody away,
  even if the question ends in "?!".
- A "not" reaches six words ahead, not counting the likes of "at all". A comma or a dash stops it,
  even a comma that only sets off a name. So "I do not, madam, think it ridiculous" offends.
- An opening "isn't", "didn't" or the like denies nothing, however the line ends, and whether it's
  said to an owner or a shadow. So "Aren't you brave!" is the right praise, "Isn't your tower fine!"
  stings, "Aren't you a fool!" offends and "Isn't your dome ugly?" is mixed. One with no subject, as
  in "Wasn't very brave", is still a denial, and "Why aren't you brave?" is no praise.
- "Mustn't" and "needn't" can open such a question too, so "Mustn't that have taken courage!" is
  praise. To a shadow, a question such as "Which word mustn't be used?" asks for the sore spot.
- A bare "Nonsense!" is mixed while they doubt, since it may mean "no". At other times it's an
  insult.
- To a dignitary, "Good job", "Nice work", "Well done" and the like are just "Splendid", even within
  a longer line. "Is yours a good job?" and "Not a good job" are still talk of work.
- Their own job and one other topic bore each of them. That loses a minute, and two ever after.
- A tale starts from its beginning each evening. Someone held for ten minutes tells the rest of it
  before the ceremony, unless they're offended.
- A remark is always heard out, so even an insult or a goodbye in the tenth minute ends in a meeting.
- A shadow gives away the subject as it arrives, and on later evenings says why its owner got away.
  Asked, or left to talk, it tells their pride, their sore spot and what bores them. An offended
  shadow tells nothing until you apologize.
- A shadow doesn't ask again about a mixed line, so "You lovely fool" hurts it.
- To a shadow, "boring" or "dull" asks what bores its owner. It hurts only as a complaint, as in
  "You are boring" or "This is dull".
- A shadow rests five minutes, or four if offended, or six if fond of you. A kindness always makes
  it fond, unless it's offended. The first of a visit adds two minutes. If you ignore it, it says so
  next time, and that's all.
- You keep talking to the same listener until they leave or you call another by name: their title,
  the name that they give you, or "shadow". A line for someone who isn't there goes to your listener.
- A dignitary passes over their own name or title, or a "sir" or "ma'am", wherever it comes in a
  line. So it never takes up their tale, and "Yes, Admiral" is a bare "yes". By itself it's a
  greeting.
- A pair who have met don't come again. The game ends when all four have met, and can't be lost.
- The shadows start with the Admiral's eggshell, the Architect's starfish, the Astronomer's slipper
  and the Chancellor's candle. One that has its keepsake mentions it on arriving, unless offended.
- You ask a shadow by naming its keepsake, or by the likes of "What are you carrying?" or "May I
  have it?". A fond one hands it over, and any other hints at the kindness or apology that it wants.
  One that has parted with it says who has it. Asking doesn't change how long it rests.
- In a line that asks for a keepsake, an apology that's owed or else a kindness counts first, and a
  goodbye or a question about the owner counts afterward. A line that insults asks for nothing.
- Except for an offer of a seat, a kind word doesn't count in a line that asks a shadow only about
  its owner. So "Thanks. What must I never say?" is just a question, and makes nobody fond.
- Beside an offer of a seat, sympathy asks nothing, so "You must be tired of all those steps" draws
  no secret. A seat or a goodbye doesn't count in the same line as an apology that's owed.
- A kindness with a goodbye gets an unoffended shadow's own words of pleasure at parting, even if it
  isn't the visit's first. A later kindness still draws a secret, if one is left. The secret and any
  keepsake that you ask for come after those words, and before its good night.
- You can carry several keepsakes, and keep them overnight. None is ever taken back.
- Once their doubt is settled in this visit, any line that names their keepsake gives it back, if
  you have it, even "You can't have the candle". That comes before any other meaning, unless the
  line offends or is mixed. An offended owner takes nothing, even with the apology.
- Giving it back wins two minutes, within the four in hand. The tale waits where it was, their
  opinion of you is unchanged, and it's theirs for good. "Here is your candle, goodbye" wins them
  too, and he stays.
- Naming a keepsake that you hold, too soon or to someone else, changes only a line that would have
  puzzled them and takes up no tease. That gets a hint at the right moment or person, and wins
  nothing. Someone in doubt passes over it, and so does anyone if you don't hold it.
- The Chancellor won't stay past nine minutes until he has his candle. He says so when his doubt is
  settled, and if he then leaves at nine, for whatever reason, the bell rings. Until he has it, his
  shadow says what's wanted each time that it arrives unoffended.
- The ceremony honors you for a keepsake that you gave back in talk, on any evening. Any other is
  handed over there, by you or the shadow, and isn't counted in the ending. All four earn a closing
  scene.
- The pocket-book says who has a keepsake once you've heard of it: from the shadow, from the
  Chancellor's warning, or at the ceremony. A candle or slippers in a tale don't count.
