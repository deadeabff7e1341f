// Who demands the mitten if the player types this.
fn accuser_after_typing(line: Str, before: Sitting) -> Seat? {
  var sitting = copy before
  _ = sitting.enter(line)
  sitting.last_accuser()
}

// The player signs each of the sixteen lines once in four nights.
test "the card that you put face down doesn't change who accuses you" (seed: Int) {
  manner = each("", " big")
  var sitting = Sitting(seed), lines_tried = Set<Int>()
  for _ in 0..4 * 17 {
    if sitting.is_your_line() {
      accusers = ["1", "2", "3"].map(card => accuser_after_typing("{card}{manner}", sitting))
      expect accusers[0] == accusers[1] and accusers[1] == accusers[2]
      _ = lines_tried.add(sitting.night().stake())
    }

    _ = sitting.play_line("yes", card: "1{manner}")
  }

  expect lines_tried.size == 16
}
