test "two bluffs make a reputation, and it can always be lived down" {
  var gossip = Gossip.new()
  expect not gossip.record(:big, true) and gossip.record(:big, true)
  for _ in 0..10 { expect not gossip.record(:big, true) }
  expect gossip.reputation(:big) == 2 and gossip.reputation(:deadpan) == 0

  for _ in 0..3 { expect not gossip.record(:big, false) }
  expect gossip.record(:big, false) and gossip.reputation(:big) == -2
}
