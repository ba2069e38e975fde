// Reads the player's lines from standard input, and prints the game's answers.
import cli
import io
import ./game { Game, is_quit }
import ./narrator
import ./page { Page }

// Hold hurried dignitaries in conversation for ten minutes, so that their shadows can catch up.
data Options {}

Options is cli.Cli

fn show(edit page: Page) {
  for line in page.lines() { Console.print(line) }
  page = Page {}
}

fn main() -> u8 {
  _ = cli.read<Options>("chancellor") catch e { return cli.report(e) }
  var input = io.stdin(), page = Page {}
  var game = Game.new(edit page)
  while not game.is_won() {
    show(edit page)
    typed = input.read_line() catch e { return io.report(1, "chancellor: {e}") }
    line = (typed else break).utf8_lossy()
    if is_quit(line) { break }
    game.play(line, edit page)
  }

  if not game.is_won() { page.write(narrator.leaving_early) }
  show(edit page)
  0
}
