// mittens-off [--seed N] [--save FILE]
//
// Reads the player's lines from standard input, and prints the game's.
import cli
import io
import ./commands
import ./game { Game }
import ./held_file { HeldFile }
import ./page { Page }
import ./refusals
import ./saves

// A bluffing game in sign, at a freezing bus stop. Type help while you play.
data Options {
  seed: Int?,       // replay the same deals and habits
  save: cli.File?,  // keep the sitting in this file, and pick it up if it's there
}

Options is cli.Cli { seed as "--seed N", save as "--save FILE" }

// What was printed didn't all reach standard output.
type LostOutput {}

LostOutput is Shown {
  fn text(self) -> LogLine { "output can't be written, so no more moves are taken" }
}

// Saves the game and only then prints the page, so that nothing that was seen can be taken back.
// Going home isn't saved, which keeps the player's place.
fn save_and_print(page: Page, game: Game, edit save: HeldFile?) {
  claim before Console.print(_) {
    old save is none or game.is_over() or HeldFile.write returned _
  }

  if not game.is_over() and edit save is some(file) {
    file.write(saves.encode(game)) catch e { fail refusals.of_file(file.path, e) }
  }

  for line in page.lines { Console.print(line) }

  // The save mustn't get another move ahead of output that's still in a buffer, or was lost.
  if save is not none and Stdout.flush() is :failed(_) { fail LostOutput {} }
}

fn open_game(seed: Int?, save: HeldFile?, edit page: Page) -> Game {
  if save is some(file) and file.contents() is some(saved) {
    game = saves.decode(saved) catch why { fail refusals.of_contents(file.path, why) }
    game.show_return(edit page)
    return game
  }

  Game.new(seed else Random.below(Int.max_value()), edit page)
}

fn play(seed: Int?, path: Path?) {
  // With a save, no command is taken until all that has been printed is known to be written.
  claim before Game.respond(_, _, _) {
    path is none or after Console.print(_) returned _ { Stdout.flush returned :done }
  }

  // There's no other way to print, which that would miss.
  claim never uses Stdout except [Console.print, Stdout.flush]
  claim never uses Console except [Console.print]

  var save = if path is some(named) {
    HeldFile.open(named, saves.max_bytes) catch e { fail refusals.of_file(named, e) }
  } else {
    none
  }

  var opening = Page.new(), input = io.stdin()
  var game = open_game(seed, save, edit opening)
  save_and_print(opening, game, edit save)

  while not game.is_over() {
    invariant (save is none) == (path is none)

    line = input.read_line()
    var page = Page.new()
    game.respond(if line is some(typed) { commands.parse(typed) } else { :quit }, edit page)
    save_and_print(page, game, edit save)
  }
}

fn main() -> u8 {
  options = cli.read<Options>("mittens-off") catch e { return cli.report(e) }
  play(options.seed, options.save?.path()) catch e {
    return io.report(if e is LostOutput(_) { 101 } else { 2 }, "mittens-off: {e}")
  }

  0
}
