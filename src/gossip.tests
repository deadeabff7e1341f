import server/scenarios
import ./game { Sitting }
import ./main { with_game }
import ./referee { flattened }
import ./transcripts { replay }

test "two bluffs make a reputation, and it can always be lived down" {
  var gossip = Gossip.new()
  expect not gossip.record(:big, true) and gossip.record(:big, true)
  for _ in 0..10 { expect not gossip.record(:big, true) }
  expect gossip.reputation(:big) == 2 and gossip.reputation(:deadpan) == 0

  for _ in 0..3 { expect not gossip.record(:big, false) }
  expect gossip.record(:big, false) and gossip.reputation(:big) == -2
}

test "a player who only signs big when lying gets written up" {
  var sitting = Sitting(1), printed = List<Text>()
  for _ in 0..3 * 17 {
    is_bluff =
      sitting.is_your_line() and sitting.night().real_word(0) != sitting.night().line().word
    printed.append(sitting.play_line("yes", card: if is_bluff { "1 big" } else { "1" }))
  }

  expect flattened(printed).contains("You, juvenile. Signs big when lying.")
}

test "a night of signing big gets you a page in Bea's guide" with scenarios {
  with_game(() => {
    expect replay("signing_big.txt").contains("Bea shows you a page")
  })
}
