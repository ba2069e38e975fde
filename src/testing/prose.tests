// Reads the game's prose as a player would, for the tests of other modules.

// Returns the prose on one line, without the line breaks that it has in the source.
pub fn printed(prose: Str) -> Text { prose.words().list().join(" ") }
