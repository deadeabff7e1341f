// mittens-off [--seed N]
//
// Reads the player's lines from standard input, and prints the game's.
import cli
import io
import ./commands
import ./game { Game }
import ./page { Page }

// A bluffing game in sign, at a freezing bus stop. Type help while you play.
data Options {
  seed: Int?,  // replay the same deals and habits
}

Options is cli.Cli { seed as "--seed N" }

fn print(page: Page) {
  for line in page.lines { Console.print(line) }
}

fn main() -> u8 {
  options = cli.read<Options>("mittens-off") catch e { return cli.report(e) }
  var opening = Page.new(), input = io.stdin()
  var game = Game.new(options.seed else Random.below(Int.max_value()), edit opening)
  print(opening)

  while not game.is_over() {
    line = input.read_line() catch e { return io.report(2, "mittens-off: {e}") }
    var page = Page.new()
    game.respond(if line is some(typed) { commands.parse(typed) } else { :quit }, edit page)
    print(page)
  }

  0
}
