// Someone who is at the door now, and how the player turns to them.
import ./cast { Dignitary }
import ./intent
import ./remark { Remark }
import ./script
import ./vocabulary { Vocabulary }

pub type Form = owner | shadow
pub data Caller { who: Dignitary, form: Form }

// These begin with the word, but they're meant for the Chancellor.
const shadow_games =
  Vocabulary("shadow puppet, shadow play, shadow show, shadow animal, shadow rabbit")

pub fn Caller.title(self) -> Text {
  match @form {
    :owner => @who.title
    :shadow => "{@who.title}'s shadow"
  }
}

// The word that turns you to them.
pub fn Caller.name(self) -> Text {
  match @form {
    :owner => @who.name
    :shadow => "shadow"
  }
}

// Says which of this dignitary's pair they are, or none if they're from another.
pub fn Caller.form_of(self, who: Dignitary) -> Form? {
  if @who == who { @form } else { none }
}

// All that they answer to.
pub fn Caller.names(self) -> Vocabulary {
  match @form {
    :owner => script.of(@who).manner.names
    :shadow => Vocabulary("shadow, {@who.name} shadow, {@title()}")
  }
}

pub fn Caller.is_called_by(self, remark: Remark) -> Bool {
  names = @names()
  if remark.calls(names) { return @form == :owner or not remark.mentions(shadow_games) }
  remark.mentions(names) and intent.as_short_line(remark, names) is not none
}
