# Notes

## Open questions about the spec
- May this oddity go? Straight before "the least", "the slightest", "any way" or "your hand", the "up"
  of "was shut up" is heard as "in". So "It was shut up your hand" asks a shadow for its keepsake.
  Nobody meant that, but it stays until you say so, since removing it would change those answers.

## Rules that must always hold
1. Each thing I type takes one minute.
2. A shadow arrives exactly ten minutes after its owner did, whoever I'm busy with. The two meet if
   I hold the owner for the full ten minutes, and never otherwise.
3. Small talk won't do it. I have to find their subject, and mind their pride. The Chancellor never
   meets his shadow unless I've also given him the candle.
4. Owner and shadow each remember how I treated them, and what bored an owner costs more next time.
5. Nobody is offended beyond repair. Whatever I've said, I can still win, and following the printed
   hints is enough.
6. A remark that they can't follow gets an answer in character, with a hint at a way forward. Doing
   what a hint says, in the hint's own words, never offends anyone.
7. A line that a dignitary finds mixed neither offends nor pleases, and its answer shows a way
   forward.
8. A remark means the same to an owner or a shadow with their name in front as without it. A short
   line means the same wherever the name comes, and with or without its commas. That's a line that's
   only a request to wait, a goodbye, thanks or an offer of a seat, apart from "please" and the name
   of someone at the door.
9. "By no means", "no way", "no reason", "no one", "none", "neither", "mustn't" and "needn't" each
   deny just as "not" would, to an owner or a shadow.
10. Taking up a tease straight away does just what naming their subject would have done, but a tease
    never changes the meaning of a line that they'd have followed anyway.
11. Each keepsake is always in exactly one place, and only moves toward its owner. I get one only
    from a shadow that's fond of me.
12. Nobody waits for me more than once a visit, or for more than three minutes, and asking never
    offends them.
13. An unoffended shadow that I offer a seat, with no insult, is fond of me afterward.
14. A shadow that I've just sent indoors never says that it's staying, or invites another question
    or a goodbye.

## Other rules that a player would notice
These add to SPEC.md and README.md. An *owner* is a dignitary.

### The evenings
- Guests come nine minutes apart from 7:00, in an order that rotates, with the Chancellor last. The
  Astronomer Royal first comes on the second evening. Nothing is random.
- While nobody is at the door, the clock runs on to the next arrival, and the game says how many
  minutes passed.
- A remark is always heard out, so even an insult or a goodbye in the tenth minute ends in a meeting.
- A pair who have met don't come again. They're glimpsed once, as the next evening opens.
- A command has to be the whole line. `exit` is `quit`, `hint` and `instructions` are `help`, and
  `notebook` and `pocket-book` are `notes`.
- The pocket-book opens by itself when you turn to an owner. It lists a keepsake once you've heard
  of it from the shadow, from the Chancellor's warning or at the ceremony, but not from a tale.

### Who is listening
- You keep your listener until they leave or you call another: by their title, by the name that they
  give you, or as "shadow". A line for someone who isn't there goes to your listener.
- The name has to come first or be set off by a comma, except in a short line in a usual wording. So
  "good night shadow" turns you to the shadow, and "Thank you and good night shadow" doesn't.
- An owner passes over their own name or title, or a "sir" or "ma'am", wherever it comes. So it never
  takes up their tale, and "Yes, Admiral" is a bare "yes". By itself it's a greeting.
- Minutes that an owner spends unattended count toward the ten, and use up their patience.

### An owner's patience
- An owner offers three minutes, or two if offended, or four if fond of you. Telling you their tale
  or being rightly praised makes them fond. No owner ever has more than four minutes in hand.
- Their subject starts the tale and wins two minutes, whether or not the shadow has told it to you.
  A riddle's own words count as its answer, so "something that floats" starts the Admiral's tale.
- Taking up a word from what they've just said wins one minute. So does a bare "go on" or a vague
  question, but not for two passages running. The right praise wins one, once a visit. In the tale,
  other kind words and the subject itself count as "go on".
- After three passages comes their doubt, and they wait a minute for your answer. The tale stops
  until you reassure them (one minute) or praise the right thing (two). The Chancellor accepts only
  the right praise. A bare "yes" is an insult.
- Their own job and one other topic bore each of them. That loses a minute, and two ever after.
- An insult or their sore spot loses a minute. Until you apologize, they heed only another offense, a
  mixed line or a goodbye.
- A tale starts from its beginning each evening. Someone held for ten minutes tells the rest of it
  before the ceremony, unless they're offended.

### Teases
- Six remarks are teases: what each owner says about themselves, the Chancellor on his shadow, and
  the Architect on the weather. You take one up with a word of it, or with a bare question such as
  "What for?". The Astronomer Royal also takes a bare yes or no, "I don't know", or talk of eating.
- A tease lapses when the visit ends, or with your next line to them, even a mixed line, an empty
  one or a request to wait. It outlasts `help`, `notes` and a line to someone else.

### Waiting
- A request is just one of README.md's five phrases, apart from punctuation, "please", and their
  name or a "sir". So "Excuse me, one moment" doesn't ask.
- If nobody else is there, or they're offended or in doubt, it's an ordinary remark and doesn't use
  up your request. A second request is declined, and wins nothing. No request changes their opinion
  of you or their place in the tale.
- A wait goes on if the other caller leaves, and through `help` and `notes`. The line that ends it
  may be an empty one or a second request, and is heard and timed as usual.
- Someone who can't stay past nine minutes still agrees, but leaves at nine, even in the middle of
  the wait. The prompt counts down to that.
- If a wait runs out, you're told that they're growing restless, unless they leave or meet their
  shadow just then.

### Shadows
- A shadow rests five minutes, or four if offended, or six if fond of you. A kindness makes it fond,
  unless it's offended. The first of a visit adds two minutes, and a later one draws a secret, if
  one is left. If you ignore it, it says so next time, and that's all.
- It gives away the subject as it first arrives, and on later evenings says why its owner got away.
  Asked, or left to talk, it tells its secrets: their pride, their sore spot and what bores them. An
  offended shadow tells nothing until you apologize.
- It doesn't ask again about a mixed line, so "You lovely fool" hurts it. "Boring" or "dull" asks
  what bores its owner, and hurts only as a complaint, as in "You are boring" or "This is dull".
- An apology that's owed counts whatever comes with it, and only a request for the keepsake counts
  beside it. Otherwise a line that insults does nothing else.
- A line that offers a seat, asks for the keepsake or says goodbye can do several things. Any
  kindness counts first, then the request, and then the goodbye or else a question about the owner.
  Beside a seat, sympathy such as "You must be tired of all those steps" asks nothing.
- Any other line does one thing. Asking for a secret comes before thanks or sympathy, those come
  before other questions, and a compliment comes last. So "Thanks. What must I never say?" makes
  nobody fond, and "Thanks. What does she like?" is only a kindness.
- An offer of a seat is "sit", "seat", "stool", "chair" or "be seated". The exception is a question
  that asks about the owner, with no "you" and nothing like "take a" or "sit down". Even then, the
  word passes for a kindness unless the line asks for a secret, as "Is she too proud to sit?" does.
- A kindness with a goodbye, even if it isn't the visit's first, gets an unoffended shadow's own
  words of pleasure at parting. Any secret or keepsake comes after those, and before its good night.

### Keepsakes
- The shadows start with the Admiral's eggshell, the Architect's starfish, the Astronomer's slipper
  and the Chancellor's candle. One that has its keepsake mentions it on arriving, unless offended.
- "May I have it?" and the like ask for it too. A shadow that isn't fond of you hints at the kindness
  or apology that it wants, and one that has parted with it says who has it. Asking doesn't change
  how long it rests.
- Once the doubt is settled in this visit, naming their keepsake gives it back before any other
  meaning, even in "You can't have the candle" or "Here is your candle, goodbye". It doesn't in a
  line that offends or is mixed, and an offended owner takes nothing, even with the apology. The
  tale waits where it was, and their opinion of you is unchanged.
- Naming one that you hold, too soon or to someone else, changes only a line that would have puzzled
  them and takes up no tease. That gets a hint at the right moment or person, and wins nothing.
  Someone in doubt passes over it, and so does anyone if you don't hold it.
- Until the Chancellor has his candle, he says that he needs it when his doubt is settled. If he then
  leaves at nine minutes, for whatever reason, the bell rings. His shadow says what's wanted each
  time that it arrives unoffended.
- The ceremony honors you for a keepsake that you gave back in talk, on any evening. Any other is
  handed over there, by you or the shadow, and isn't counted in the ending. All four earn a closing
  scene.

### How words are heard
- Praise needs no kind word, so "Your dome!", "Did you keep your word?" and "Yes, your honor" work.
- To an owner, "Good job", "Nice work", "Well done" and the like are just "Splendid", even within a
  longer line. "Is yours a good job?" and "Not a good job" are still talk of work.
- A sore spot stings even in a kind line, so "What a lovely pond" offends, and isn't asked about.
  Only a denial is let off, as in "It's no pond", "Never say pond" or "I never knew you had a pond".
- Denying the mockery isn't unkind, so "You are not a fraud, you kept your word" is plain praise. A
  bare "Nonsense!" is mixed while they doubt, since it may mean "no". At other times it's an insult.
- A question may ask whether someone is ugly or dull. It offends if a "you" comes with an insult, as
  in "Are you a fool?", but not in a polite "Do you think". Rudeness that's stated and aimed at the
  listener offends beside any question. Other scoffing is mixed if it comes with a question or looks
  like one, as in "A mutiny? How absurd!" or "How boring!". README.md says where this goes wrong.
- "Don't care" is no insult straight after "you", nor "shut up" straight after "was", "were" or
  "been". A word or a comma between them undoes that, so "You really don't care" offends.
- An apology that's owed works whatever comes with it, even a refusal. The refusals that the game
  knows, such as "I will never apologize" and "I won't say sorry", mend nothing by themselves. Any
  other that has a word of apology in it passes for one.
- A "not" reaches six words ahead, not counting the likes of "at all". Any stop ends it, even a dash
  or a comma that only sets off a name, so "I do not, madam, think it ridiculous" offends. The dot
  in "Mr." or "Mrs." is no stop, but any other is, as in "Dr.".
- An opening "isn't", "didn't", "mustn't" or the like denies nothing, to an owner or a shadow,
  however the line ends. So "Aren't you brave!" is the right praise, "Isn't your tower fine!" stings,
  "Aren't you a fool!" offends and "Isn't your dome ugly?" is mixed, though "Aren't you pathetic!"
  only puzzles. One with no subject, as in "Wasn't very brave", is still a denial, and "Why aren't
  you brave?" is no praise. To a shadow, "Which word mustn't be used?" asks for the sore spot.
- The words of a goodbye don't count straight after "said" or "saying", or in "a good night for", and
  the line means what the rest of it means. "You waved goodbye" and "You said, goodbye" do count.
- A goodbye that comes with a question sends nobody away, even if the question ends in "?!". A
  sentence that ends in "!" or "." is no such question. So "How kind. Good night" is a goodbye, and
  "How kind, good night" isn't.
