// Words that mean the same to everybody.
import ./vocabulary { Vocabulary }

pub const courtesy_titles = Vocabulary("sir, lord, maam, madam")

pub const greetings = Vocabulary(`
  hello, hi, hey, ahoy, greetings, welcome, evening, good day, how are you, how do you do,
  how was your day
  `)

pub const farewells =
  Vocabulary("goodbye, good bye, bye bye, bye, farewell, goodnight, good night, see you later")

pub const weather = Vocabulary(`
  weather, rain, raining, rainy, wind, windy, cold, chilly, warm, snow, fog, foggy, cloud, cloudy,
  storm, sunny, forecast
  `)

pub const court = Vocabulary(`
  king, queen, prince, princess, court, gossip, rumor, rumour, scandal, news, ball, banquet, majesty
  `)

// In the middle of a tale, a remark with one of these is about the tale.
pub const references_back = Vocabulary("it, he, she, they, him, her, them, did, was, were")

pub const personal_questions = Vocabulary(`
  who are you, your name, yourself, hobby, hobbies, interests, passion, spare time, free time, for
  fun, do you like, do you love, do you enjoy, talk about, favorite, favourite, family, pet
  `)

pub const delays =
  Vocabulary("shadow, wait, stay, stop, hold on, ten minutes, 10 minutes, stand still")

pub const seats = Vocabulary("seat, stool, chair")

pub const admiration = Vocabulary(`
  wonderful, marvelous, marvellous, splendid, magnificent, brilliant, genius, great, greatest,
  admire, admirable, respect, impressive, amazing, fascinating, charming, delightful, lovely,
  beautiful, handsome, clever, wise, noble, excellent, love, best, finest, proud, good man, good
  brother, very kind, so kind, touching, dignified, sweet, nice, cute, adorable, endearing,
  sensible, natural, fine
  `)

// "Perfectly" is enough for a compliment, but there's nothing kind in "perfectly ridiculous".
pub const compliments = admiration.plus(Vocabulary("perfectly"))

pub const denials = Vocabulary(`
  no, nope, not at all, not in the least, of course not, certainly not, not a bit, contrary, far
  from it
  `)

pub const agreements = Vocabulary("yes, yeah, yep, a bit, a little, rather, i do, somewhat")

// These answer "Do you know?"
pub const yes_or_no = agreements.plus(denials).plus(Vocabulary(`
  yes i do, i know, of course, i dont, i do not, no i dont, i dont know, not really, no idea
  `))

pub const eating = Vocabulary(`
  eat, eating, eaten, ate, dine, dining, feed, food, meal, snack, hungry, egg, bacon, bread, cereal
  `)
