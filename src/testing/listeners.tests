// How an owner or a shadow hears a line, for the tests of other modules.
import ../cast { Dignitary }
import ./moods { every_mood, every_shadow_mood }
import ../owner { Owner }
import ../owner_hearing
import ../remark { Remark }
import ../shadow { Shadow }
import ../shadow_hearing

// Returns what the owner takes the line to mean.
pub fn heard(
  line: Str,
  owner: Owner,
  carried: [Dignitary] = [],
  has_company: Bool = false,
) -> owner.Move {
  owner_hearing.interpret(Remark(line), owner, carried, has_company)
}

// Returns what this dignitary's shadow takes the line to mean.
pub fn heard_by_shadow(line: Str, who: Dignitary, shadow: Shadow = Shadow()) -> List<shadow.Move> {
  shadow_hearing.interpret(Remark(line), shadow, who)
}

pub data Hearings { by_owner: List<owner.Move>, by_shadow: List<List<shadow.Move>> }

// Returns what the pair would take the line to mean, in each of their moods.
pub fn hearings(line: Str, who: Dignitary) -> Hearings {
  remark = Remark(line)
  Hearings {
    by_owner: every_mood(who).map(mood => owner_hearing.interpret(remark, mood, has_company: true)),
    by_shadow: every_shadow_mood().map(mood => shadow_hearing.interpret(remark, mood, who)),
  }
}
