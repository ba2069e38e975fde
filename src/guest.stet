// One dignitary and their shadow.
import ./cast { Dignitary }
import ./visit { Visit }

// `arrives` is the minute of this evening at which the owner is due.
pub data Guest { who: Dignitary, arrives: Size = 0 }

pub fn Guest.visit(self, minute: Size) -> Visit {
  claim result.elapsed == minute - @arrives

  Visit { elapsed: minute - @arrives, owner_stay: 3, shadow_stay: 5 }
}
