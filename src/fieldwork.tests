const bluff = Secret { hand: [:flat, :fist, :claw], card: :fist, needed: :beak }
const truth = Secret { hand: [:beak, :fist, :claw], card: :beak, needed: :beak }

fn start(seed: Int) -> Fieldwork {
  var rng = random.new(seed)
  Fieldwork.new(edit rng)
}

// Has a friend's mitten off while they make all four of their gestures.
fn Fieldwork.expose(edit self, signer: Seat, secret: Secret, is_your_demand: Bool = true) {
  gestures = Gesture.all.filter(gesture => gesture.owner == signer)
  _ = @observe(Sighting { signer, gestures, secret, is_your_demand })
}

test "a read takes your own demand, a bluff and earlier ink, and counts once a line" (seed: Int) {
  friend = each(cards.friend_seats)
  var work = start(seed)
  work.expose(friend, bluff)
  work.expose(friend, truth)
  work.expose(friend, bluff, is_your_demand: false)
  _ = work.observe(Sighting { signer: friend, gestures: [], secret: bluff, is_your_demand: true })
  expect work.guide.inked.size >= 3 and work.reads == [0, 0, 0, 0]

  work.expose(friend, bluff)
  expect work.reads[Int(friend)] == 1 and work.reads.sum() == 1
}
