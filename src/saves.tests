import random
import ./commands { Command }
import ./page { Page }

fn respond(edit game: Game, command: Command) -> List<Text> {
  var page = Page.new()
  game.respond(command, edit page)
  page.lines
}

// A game after this many rounds of an answer for each question.
fn played(seed: Int, rounds: Int) -> Game {
  var page = Page.new(), game = Game.new(seed, edit page)
  for _ in 0..rounds {
    for line in ["off", "1", "yes"] { _ = respond(edit game, commands.parse(line)) }
  }

  game
}

const answers: List<Text> = ["off", "off", "", "yes", "1", "2", "3 big", "guide", "winter", "joke"]

test "coming back after every command changes nothing" (seed: Int) {
  var unbroken = played(seed, 0), saved = encode(unbroken), whims = random.stream(seed, 1)
  for _ in 0..200 {
    command = commands.parse(answers[whims.below(answers.size)])
    var resumed = decode(saved)
    expect respond(edit resumed, command) == respond(edit unbroken, command)
    saved = encode(resumed)
  }
}

test "coming back shows the waiting line as it was first shown" (seed: Int) {
  var game = played(seed, 0), title = "", night = 0
  for line in "{"off\noff\noff\n1\n".repeat(4)}yes\n{"off\noff\n1\noff\n".repeat(4)}yes".lines() {
    shown = respond(edit game, commands.parse(line))
    start = shown.find_where(each => each.starts_with("--- ")) else shown.size - 1
    if line == "yes" or night == 0 {
      night += 1
      title = respond(edit game, :show(:joke))[1].trim().lower_ascii()
    }

    var page = Page.new()
    decode(encode(game)).show_return(edit page)
    expect page.lines[0].lower_ascii() == "back at the stop. night {night}: {title}."
    expect page.lines[1] == "" and page.lines[2..] == shown[start..]
  }
}

test "a save with any bit flipped, cut short or added to is refused" {
  saved = encode(played(54, 5))
  for at in 0..saved.size {
    expect decode(saved[..at]) fails _
    for bit in 0..8 {
      var flipped = copy saved
      flipped[at] ^= 1 << bit
      expect decode(flipped) fails _
    }
  }

  expect decode(saved + [0]) fails :damaged
  expect decode("mints\nwool\n") fails :not_a_save
}

test "a save stays small" { expect encode(played(1, 10_000)).size < 4096 }
