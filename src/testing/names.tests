// What a player might call each dignitary, for the tests of other modules.
import ../cast { Dignitary }

// Returns the names that the game gives them, as a player might dress them up.
pub fn own_names(who: Dignitary) -> List<Text> {
  personal_names: List<Text> = match who {
    :admiral => ["Admiral Trounce", "Hesper Trounce", "Hesper"]
    :architect => ["Sir Lucan", "Sir Lucan Plumb", "Mr Plumb"]
    :astronomer => ["Dame Ottoline", "Dame Ottoline Vane", "Ottoline"]
    :chancellor => ["My lord Chancellor", "Mr Chancellor", "Your Excellency"]
  }

  personal_names + ["{who.name}", "{who.title}", "My dear {who.title}"]
}

// These could be said to anyone.
pub const courtesy_titles: List<Text> = ["Sir", "My lord", "Ma'am", "Madam"]
