# Keep the Chancellor Talking

A terminal game. In this capital shadows run ten minutes late, and the great are too busy ever to
have met their own. You keep the palace door. Hold the Admiral, the Royal Architect, the Astronomer
Royal and the Chancellor in conversation for ten minutes each, so that their shadows can catch up.

    stet build
    tmp/main

Type what you say, in plain English. Each line takes a minute, and a dignitary spares about three.
Their shadow comes along later and tells you what they'd talk about all night. Bring that up next
evening, ask about whatever they've just said, and mind their pride. If they dangle something
themselves, ask about it straight away.

The great drop things, and each shadow is carrying one **keepsake**. Be kind to it, and then ask for
the thing by name, or say "What are you carrying?". You can carry several, and keep them overnight.
The owner is too proud to own it until you've settled the doubt that stops their tale. From then on,
name it to give it back, which wins two minutes and an honor at the ceremony. The Chancellor won't
stay past nine minutes until he has his. The others can do without, but the ending counts how many
you gave back. The pocket-book says who has each one that you've heard of.

If someone else is at the door, you can ask a dignitary to **wait**. Say "One moment", "Just a
moment", "Just a minute", "Excuse me" or "Bear with me", with nothing more but "please" and their
name. They agree once a visit, unless they're offended or in doubt. That minute and the next two
count as held and use none of their patience, but your next line to them ends the wait. Even so,
nobody stays past nine minutes until their doubt is settled, nor the Chancellor without his candle.

| Type | To |
|-|-|
| `Shadow, do sit down` | turn to someone else who is at the door, by their name |
| `One moment, please` | ask a dignitary to wait while you see to someone else |
| an empty line | let a minute pass |
| `sorry` | mend any offense |
| `good night` | send someone on their way |
| `notes`, `help` | spend a minute on your pocket-book, or on the instructions |
| `quit`, or Ctrl-D | stop. Nothing is saved |

The line in brackets shows the time, who is listening, how long you've held them, and how many more
minutes they mean to stay:

    [7:10 | Royal Architect | held 1 of 10, 2 to spare | also here: shadow]

If a line has signs of both kindness and unkindness, as "Nonsense! You were very brave" and "I hate
your dome" do, a dignitary doesn't guess. They say that they can't tell how you meant it, and
suggest plain words that would do. That line takes its minute, wins and loses no other, changes
nothing in what they think of you, and leaves a doubt standing. Denying the mockery isn't unkind, so
"You are not a fraud, you kept your word" is plain praise.

The signs are only keywords, so the rule has its limit. Sarcasm, or a slight in words that the game
doesn't know, can still be taken backwards: "Your dome leaks" passes for praise. An innocent line
that happens to have both sorts of word gets asked about. When it matters, say it plainly.

Reassurance has a limit too. When someone fears that they look a fool, any "no" or "not" reassures
them, unless it's the Chancellor. So "I don't know" passes for comfort.

These rules go by keywords as well, and each has its limit:
- **Denials.** "By no means", "no way", "no reason", "no one", "none", "neither", "mustn't" and
  "needn't" deny just as "not" does: the next six words, up to a comma or other stop. The game
  doesn't follow the sense, so "No one doubts your courage" is no praise.
- **Kindness to a shadow.** An offer of a seat counts in any line that doesn't insult, and a
  question about the owner is answered afterward. Any kindness counts before a goodbye in the same
  line. An offended shadow wants its apology first. An offer is "sit", "seat", "stool", "chair" or
  "be seated", except in a question about the owner, such as "Is she too proud to sit?". So "I won't
  let you sit" passes for one, and "Take a pew" doesn't.
- **Goodbyes.** The words aren't a goodbye straight after "said" or "saying", or in "a good night
  for", and the line means what the rest of it means. So "I said goodbye!" sends nobody away, while
  "You waved goodbye" and "You said, goodbye" still do. A question keeps someone from leaving, but
  not a sentence that ends in "!" or ".". So "How kind. Good night" is a goodbye, and "How kind,
  good night" isn't.
- **Short lines.** A line that's only a request to wait, a goodbye, thanks or an offer of a seat,
  apart from "please" and a name, goes to the one named, wherever the name comes and with or without
  commas. It has to be just one of those, in a usual wording. In any other line, put the name first
  or set it off with a comma: "Thank you and good night shadow" goes to whoever is listening.
- **Friendly words.** "Don't care" is no insult straight after "you", nor "shut up" straight after
  "was", "were" or "been". A word or a comma between them undoes that, so "You really don't care"
  and "You were all shut up" offend. The dot in "Mr." or "Mrs." changes nothing, but any other, as
  in "Dr.", ends a sentence.

## What's proved, and what's tested
The proofs are about the clock, the timetable, and what each kind of remark does. They stop at the
words. Whom a typed line calls, and whether it counts as praise, an insult, an apology, a request to
wait and so on, goes by keywords and is only tested. So is the wording of all that's printed.
REVIEWS.md lists some lines that are misheard.

Below, an *owner* is a dignitary. Their *doubt* comes partway through their tale, when they fear that
they look a fool. A *tease* is an answer of theirs that dangles their subject.

Proved, of the evenings:
- Any line but `quit` takes one minute. After that, the clock skips only minutes in which nobody is
  at the door, and it always stops again.
- A shadow comes exactly ten minutes after its owner. The two meet if the owner stays all ten, and
  never otherwise. No evening ends while a shadow is still to come.
- Each arrival and meeting is announced in its minute, whoever you're busy with, and none is
  announced that didn't happen. That none is announced twice is only tested.
- From their first evening on, each dignitary is due once a night until they have met their shadow.
- What you say goes to one owner or shadow, and nothing else changes what they think of you.
- An owner who has agreed to wait uses no patience during the wait. Nothing else changes an owner
  whom you aren't speaking to, until the next evening.
- Even in a wait, nobody stays past nine minutes until their doubt is settled. The Chancellor never
  meets his shadow unless you've also given him the candle.
- Whenever you're asked for a line, your listener is at the door, and no owner has more than four
  minutes to spare.
- Each keepsake starts with its shadow, is in just one place, and only moves toward its owner. You
  get one only from a shadow that's fond of you, and only one that you held counts as given back.
- From any point of any game, you can still win, provided that your lines are heard as you mean
  them. Two remarks at most get the candle from its shadow. You always get to speak in the minute
  that an owner arrives, and ten remarks then hold them, whatever they remember. That the winning
  lines are heard as they're meant is only tested, in every mood.

Proved, of remarks to an owner:
- Nobody stays ten minutes unless you've raised their subject, and then praised or reassured them.
- An offended owner stays so, even overnight, until you apologize, and an apology always works.
- A remark wins or loses the minutes that NOTES.md gives, within the limits given there. Only an
  insult, a sore spot, a dull topic or a goodbye ever shortens an owner's stay.
- An owner never forgets what has bored them. It costs one minute the first time, and two ever after.
- A mixed line, with signs of both kindness and unkindness, makes them ask again, and ends any tease
  or wait. It changes nothing else: not their opinion of you, their doubt, their place in the tale or
  how long they mean to stay.
- Nobody waits for you more than once a visit, or for more than three minutes, and your next remark
  to them ends the wait.
- A line is heard as a request to wait only if someone else is at the door, and the owner is neither
  offended nor in doubt. They agree the first time in a visit, and decline after that. Neither changes
  their opinion of you or their place in the tale. That the same words never offend at other times is
  only tested.
- Just six remarks draw a tease, and it lapses with your next remark to them, or with the visit. It
  changes only a line that would have puzzled them, and any line that it changes raises their subject.
- An owner takes their keepsake if you hold it and name it, once their doubt is settled in this
  visit. They never take it sooner, or while offended, or from a line that offends or is mixed.
  Otherwise, holding a keepsake changes only a line that would have puzzled them. That such a line
  then gets a hint about the keepsake is only tested.

Proved, of one remark to a shadow. A line can hold several, such as a kindness and a request. That
the game passes each remark on to these rules, even when there's just one, is only tested.
- An offended shadow stays so, even overnight, until you apologize, and an apology always works.
- Every kindness makes an unoffended shadow fond, and only the first of a visit adds minutes.
- A shadow hands you its keepsake if you ask while it's fond of you, and never otherwise. Asking
  doesn't change how long it rests.

Proved, of a whole line to a shadow: if it's heard to hold a kindness and no insult, an unoffended
shadow is fond afterward, whatever else it holds. An offended one stays so unless it holds an
apology. That an offer of a seat is heard as a kindness is only tested.

It's also proved that the game's own code can't crash, whatever you type, unless memory runs out or
a counter overflows. That doesn't cover the libraries that it calls. That it finishes hearing every
line is only tested.

Only tested:
- On generated games, read from the printed text: each line takes one minute, each shadow is
  announced on time, the prompt gives the minutes held, each keepsake moves just when the text says
  so, nobody agrees to wait twice in a visit or grows restless at the wrong time, and the game can
  still be won afterward.
- On combinations of phrases, for each dignitary: which lines are found mixed, that the words they
  then suggest will do, that a name doesn't change a remark, and that following a hint never
  offends. So are apologies and refusals, how far a "not" reaches, and what a question excuses. For
  each shadow, in each mood: what it takes each kind of line to mean.
- For each owner and shadow, in each mood: each denial above is heard as "not" is, talk about a
  goodbye means what the rest of it means, and a sentence that ends in "!" or "." keeps nobody from
  leaving.
- For each owner and shadow: a short line calls whoever it names, and means the same wherever the
  name and the commas come.
- For each owner and shadow, in each mood: "you don't care" and "was shut up" are heard as other
  words for them are. In generated text, the dot of "Mr." or "Mrs." changes nothing.
- For each shadow: an offer of a seat makes it fond beside its own words, each kind of question or
  generated text, unless they insult, and a kindness counts before a goodbye.
- For each shadow, in each mood: as it's sent indoors, it uses none of the words with which shadows
  settle down or invite another line. Unless it's offended, a kind goodbye gets its own words of
  pleasure, and the same secret, keepsake and fondness as if the parts were said one by one.
- For each dignitary, in each mood: a leading question praises as a plain one does, and "Good job"
  and its like are heard as "Splendid" is. For each tease, at each point of the tale: which replies
  take it up.
- For each owner and shadow, in each mood: nonsense gets a hint, and doing what it says leads
  forward. What a shadow confides is true. A shadow's hints get its keepsake and give it back. A
  player who only follows printed hints wins the game, even after offending everybody.
- By examples: reading and printing lines, the commands, the order of the guests, the pocket-book,
  when the bell rings and what's said of it, being told that a wait has run out, the ceremonies and
  the ending.

## The code
All of it is in src/. The prose in scripts/ gives the game away.
- visit is the timetable, and owner and shadow are the rules of conversation.
- remark, phrases, tone and the two `_hearing` modules turn a line into a move. The two `_speech`
  modules, narrator and scripts/ turn what happens into prose.
- guest, guest_list and game put those together, and main reads and prints.
- winning is a player that exists only to prove that the game can always be won.
