// How everyone would hear a line, for the tests of other modules.
import ./cast { Dignitary }
import ./moods { every_mood, telling }
import ./owner
import ./owner_hearing
import ./remark { Remark }
import ./shadow { Shadow }
import ./shadow_hearing

pub data Hearings { by_owner: List<owner.Move>, by_shadow: List<List<shadow.Move>> }

// Returns what the pair would take the line to mean, in each of their moods.
pub fn hearings(line: Str, who: Dignitary) -> Hearings {
  remark = Remark(line)
  teasing = [owner.Move.personal_question, owner.Move.mention_of_shadow].map(
    move => telling(who, 0).after(move, 0)
  )
  shadows = [Shadow(), Shadow().after([:kindness], 0), Shadow().after([:insult], 0)]
  Hearings {
    by_owner: (every_mood(who) + teasing).map(
      mood => owner_hearing.interpret(remark, mood, has_company: true)
    ),
    by_shadow: shadows.map(mood => shadow_hearing.interpret(remark, mood, who)),
  }
}
