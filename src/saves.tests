import random
import ./game { Sitting }

// A game after this many rounds of an answer for each question.
fn played(seed: Int, rounds: Int) -> Game {
  var sitting = Sitting(seed)
  _ = sitting.enter_all("off\n1\nyes\n".repeat(rounds))
  sitting.game
}

const answers: List<Text> = ["off", "off", "", "yes", "1", "2", "3 big", "guide", "winter", "joke"]

test "coming back after every command changes nothing" (seed: Int) {
  var unbroken = Sitting(seed), saved = encode(unbroken.game), whims = random.stream(seed, 1)
  for _ in 0..200 {
    line = answers[whims.below(answers.size)]
    var resumed = Sitting.resume(decode(saved))
    expect resumed.enter(line) == unbroken.enter(line)
    saved = encode(resumed.game)
  }
}

test "coming back shows the waiting line as it was first shown" (seed: Int) {
  var sitting = Sitting(seed), title = "", night = 0
  for line in "{"off\noff\noff\n1\n".repeat(4)}yes\n{"off\noff\n1\noff\n".repeat(4)}yes".lines() {
    shown = sitting.enter(line)
    start = shown.find_where(each => each.starts_with("--- ")) else shown.size - 1
    if line == "yes" or night == 0 {
      night += 1
      title = sitting.enter("joke")[1].trim().lower_ascii()
    }

    greeting = Sitting.resume(decode(encode(sitting.game))).opening
    expect greeting[0].lower_ascii() == "back at the stop. night {night}: {title}."
    expect greeting[1] == "" and greeting[2..] == shown[start..]
  }
}

test "a save with any bit flipped, cut short or added to is refused" {
  saved = encode(played(54, 5))
  for at in 0..saved.size {
    expect decode(saved[..at]) fails _
    for bit in 0..8 {
      var flipped = copy saved
      flipped[at] ^= 1 << bit
      expect decode(flipped) fails _
    }
  }

  expect decode(saved + [0]) fails :damaged
  expect decode("mints\nwool\n") fails :not_a_save
}

test "a save stays small" { expect encode(played(1, 10_000)).size < 4096 }
