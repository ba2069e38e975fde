// Reads the player's lines from standard input, and prints the game's answers.
must only panic explicitly

import cli
import io
import ./game { Game }
import ./page { Page }

// Hold hurried dignitaries in conversation for ten minutes, so that their shadows can catch up.
data Options {}

Options is cli.Cli

fn show(edit page: Page) {
  for line in page.lines() { Console.print(line) }
  page = Page()
}

fn main() -> u8 {
  _ = cli.read<Options>("chancellor") catch e { return cli.report(e) }
  var input = io.stdin(), page = Page()
  var game = Game.new(edit page)
  show(edit page)
  while not game.is_over() {
    invariant game.is_over() or game.is_ready()

    typed = input.read_line() catch e { return io.report(1, "chancellor: {e}") }
    if typed is some(line) { game.play(line.utf8_lossy(), edit page) } else { game.quit(edit page) }
    show(edit page)
  }

  0
}
