// Words that mean the same to everybody.
import ./remark { Vocabulary }

pub const greetings = Vocabulary(`
  hello, hi, hey, ahoy, greetings, welcome, evening, good day, how are you, how do you do,
  how was your day
  `)

pub const farewells =
  Vocabulary("goodbye, good bye, bye, farewell, goodnight, good night, see you later")

pub const weather = Vocabulary(`
  weather, rain, raining, rainy, wind, windy, cold, chilly, warm, snow, fog, foggy, cloud, cloudy,
  storm, sunny, forecast
  `)

pub const court = Vocabulary(`
  king, queen, prince, princess, court, gossip, rumor, rumour, scandal, news, ball, banquet, majesty
  `)

pub const delays =
  Vocabulary("shadow, wait, stay, stop, hold on, ten minutes, 10 minutes, stand still")

pub const encouragements = Vocabulary(`
  go on, carry on, continue, more, tell me, and then, then what, next, really, yes, indeed, i see,
  listening, oh, ah, wow, gosh, goodness, heavens, haha, ha, sorry, poor, interesting, funny, sweet,
  ok, okay, please
  `)
