import ./page { Page }

const bluff = Secret { hand: [:flat, :fist, :claw], card: :fist, needed: :beak }
const truth = Secret { hand: [:beak, :fist, :claw], card: :beak, needed: :beak }

fn start(seed: Int) -> Fieldwork {
  var rng = random.new(seed)
  Fieldwork.new(edit rng)
}

// Has a friend's mitten off while they make all four of their gestures.
fn Fieldwork.expose(edit self, signer: Seat, secret: Secret, is_your_demand: Bool = true) {
  gestures = Gesture.all.filter(gesture => gesture.owner == signer)
  _ = @observe(Sighting { signer, gestures, secret, is_your_demand })
}

test "a read takes your own demand, a bluff and earlier ink, and counts once a line" (seed: Int) {
  friend = each(cards.friend_seats)
  var work = start(seed)
  work.expose(friend, bluff)
  work.expose(friend, truth)
  work.expose(friend, bluff, is_your_demand: false)
  _ = work.observe(Sighting { signer: friend, gestures: [], secret: bluff, is_your_demand: true })
  expect work.guide.inked.size >= 3 and work.reads == [0, 0, 0, 0]

  work.expose(friend, bluff)
  expect work.reads[Int(friend)] == 1 and work.reads.sum() == 1
}

// Fieldwork in which every gesture has an entry, and each friend has been read this many times.
fn after_reads(seed: Int, reads: [Size; 3]) -> Fieldwork {
  var work = start(seed)
  for index, friend in cards.friend_seats {
    work.expose(friend, bluff)
    for _ in 0..reads[index] { work.expose(friend, bluff) }
  }

  work
}

fn Fieldwork.entries(self) -> List<Text> {
  var page = Page.new()
  @guide.show(edit page)
  page.lines.filter(line => line.starts_with("  + ") or line.starts_with("  ? "))
}

test "only friends with three or more reads moult, and the others' reads carry over" (seed: Int) {
  before = after_reads(seed, [2, 3, 5])
  var work = copy before, rng = random.new(seed)
  expect work.moult(edit rng) == [:kofi, :bea] and work.reads == [2, 0, 0, 0]
  expect work.habits[..4] == before.habits[..4] and work.entries() == before.entries()[..4]
  expect work.guide.life_list == before.guide.life_list
}

test "Ines's eyebrows keep their entry through a moult, and still count for reads" (seed: Int) {
  var work = after_reads(seed, [3, 3, 3]), rng = random.new(seed)
  expect work.moult(edit rng) == [:ines, :kofi, :bea]
  expect work.entries()
    == ["  + Ines, winter plumage. Raises her eyebrows early when holding nothing."]

  work.expose(:ines, bluff)
  work.expose(:kofi, bluff)
  expect work.reads == [1, 0, 0, 0]
}

test "Ines's eyebrows keep an entry that's only in pencil" (seed: Int) {
  var work = start(seed), rng = random.new(seed)
  work.expose(:ines, truth)
  gestures: List<Gesture> = [:scarf, :stare, :heel]
  for _ in 0..3 {
    _ = work.observe(Sighting { signer: :ines, gestures, secret: bluff, is_your_demand: true })
  }

  expect work.moult(edit rng) == [Seat.ines]
  expect work.entries() == ["  ? Ines raises her eyebrows early. In pencil: 0 bluffs and 1 truth."]
}
