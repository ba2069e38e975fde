// Collects the game's prose, and lays it out in lines.
import unicode/wrapping

const width = 78.0

pub data Page { paragraphs: List<Text> = [] }

// Blank lines in the prose separate its paragraphs. Its other line breaks are only spaces.
pub fn Page.write(edit self, prose: Str) {
  for paragraph in prose.split_text("\n\n") { @paragraphs.push(paragraph.words().list().join(" ")) }
}

// Each paragraph has an empty line above it, which also sets it apart from what the player typed.
pub fn Page.lines(self) -> List<Text> {
  var lines = List<Text>()
  for paragraph in @paragraphs {
    lines.push("")
    lines.append(wrapping.at_spaces(paragraph, width, word => F64(word.char_count())))
  }

  lines
}

test "prose is refilled to fit a terminal" {
  var page = Page {}
  page.write("one\n  two\n\n{"seventeen ".repeat(8)}")
  expect page.lines() == ["", "one two", "", "seventeen ".repeat(7).trim(), "seventeen"]
}
