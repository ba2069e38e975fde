// Collects the game's prose, and lays it out in lines.
import unicode/wrapping
import ./cast { Dignitary }
import ./visit { Event }

const width = 78.0

// An arrival, a departure or a meeting.
pub data News { minute: Size, who: Dignitary, event: Event }

pub type Page {
  pub readonly paragraphs: List<Text> = [],

  // What the paragraphs announce, so that claims needn't read the prose.
  pub readonly news: ProofOnly<List<News>> = proof_only([]),
}
  // Nothing that has been written is lost.
  claim every method { (old @paragraphs).is_prefix_of(@paragraphs) }

pub fn Page.new() -> Page { Page {} }

// Blank lines in the prose separate its paragraphs. Its other line breaks are only spaces.
pub fn Page.write(edit self, prose: Str) {
  claim @news == old @news and @paragraphs.size > (old @paragraphs).size

  for paragraph in prose.split_text("\n\n") { @paragraphs.push(paragraph.words().list().join(" ")) }
}

pub fn Page.announce(edit self, news: News, prose: Str) {
  claim @news == old @news + [news]
  claim Page.write(_, prose) called

  @write(prose)
  @news = proof_only(@news + [news])
}

pub fn Page.append(edit self, take other: Page) {
  claim @paragraphs == old @paragraphs + (old other).paragraphs
    and @news == old @news + (old other).news

  @news = proof_only(@news + other.news)
  @paragraphs.append(take other.paragraphs)
}

// Each paragraph has an empty line above it, which also sets it apart from what the player typed.
pub fn Page.lines(self) -> List<Text> {
  var lines = List<Text>()
  for paragraph in @paragraphs {
    lines.push("")
    lines.append(wrapping.at_spaces(paragraph, width, word => F64(word.char_count())))
  }

  lines
}

test "prose is refilled to fit a terminal" {
  var page = Page()
  page.write("one\n  two\n\n{"seventeen ".repeat(8)}")
  expect page.lines() == ["", "one two", "", "seventeen ".repeat(7).trim(), "seventeen"]
}
