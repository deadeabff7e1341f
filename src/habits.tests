import random
import ./friends
import ./game { Sitting }
import ./referee { flattened }

test "each friend has one habit of each kind" (seed: Int) {
  var rng = random.new(seed)
  habits = deal_habits(edit rng)
  expect habits.size == 12 and habits.has(Habit { gesture: :eyebrows, meaning: :holding_nothing })
  for seat in [Seat.ines, :kofi, :bea] {
    meanings = habits.filter(habit => habit.gesture.owner == seat).map(habit => habit.meaning)
    expect meanings.has(:holding_nothing) and meanings.has(:telling_truth)
    expect meanings.has(:just_cold) and meanings.any(meaning => meaning is :making(_))
  }
}

test "habits differ from one sitting to the next" {
  var rng = random.new(1)
  expect deal_habits(edit rng) != deal_habits(edit rng)
}

// How many of 1,000 signs have the gesture, when the line needs a beak.
fn times_made(meaning: Meaning, hand: Hand, card: Handshape) -> Int {
  var rng = random.new(1), times = 0
  secret = Secret { hand, card, needed: :beak }
  for _ in 0..1000 {
    times += gestures([Habit { gesture: :hat, meaning }], :kofi, secret, edit rng).size
  }

  times
}

test "a tell comes from the real hand" {
  nothing: Hand = [:flat, :fist, :claw]
  something: Hand = [:beak, :fist, :claw]
  expect times_made(:holding_nothing, nothing, :fist) > 750
  expect times_made(:holding_nothing, something, each(Handshape.beak, :fist)) < 100
  expect times_made(:telling_truth, something, :beak) > 500
  expect times_made(:telling_truth, something, :fist) < 100
  expect times_made(:making(:fist), something, :fist) > 750
  expect times_made(:making(:fist), something, :beak) < 100
  expect times_made(:just_cold, nothing, :fist) == times_made(:just_cold, something, :beak)
}

test "a tell sometimes fails to show, and is sometimes a false alarm" {
  nothing: Hand = [:flat, :fist, :claw]
  something: Hand = [:beak, :fist, :claw]
  expect times_made(:holding_nothing, nothing, :fist) < 900
  expect times_made(:telling_truth, something, :beak) < 900
  expect times_made(:making(:fist), something, :fist) < 900
  expect times_made(:holding_nothing, something, :beak) > 20
  expect times_made(:telling_truth, something, :fist) > 20
  expect times_made(:making(:fist), something, :beak) > 20
}

test "each gesture has one meaning, and only Ines's eyebrows always have the same one" {
  var rng = random.new(1), dealt = Set<Habit>()
  for _ in 0..500 {
    habits = deal_habits(edit rng)
    expect habits.map(habit => habit.gesture) == Gesture.all.filter(each => each.owner != :you)
    dealt.extend(habits)
  }

  // There are seven meanings, and Ines's other three gestures can't have her eyebrows' one.
  expect dealt.count(habit => habit.gesture == :eyebrows) == 1 and dealt.size == 1 + 3 * 6 + 8 * 7
  expect dealt.size == possible_habits
}

test "a friend makes only their own gestures" (seed: Int, signer: Seat, secret: Secret) {
  var rng = random.new(seed)
  habits = deal_habits(edit rng)
  expect gestures(habits, signer, secret, edit rng).all(gesture => gesture.owner == signer)
}

test "Ines's eyebrows are about the card that is then exposed" {
  var raised = 0, bluffs = 0
  for seed in 0..400 {
    var sitting = Sitting(seed)
    if not sitting.opening.has("  ~ Ines raises her eyebrows early.") { continue }
    raised += 1
    if sitting.enter("off").any(line => line.starts_with("A bluff.")) { bluffs += 1 }
  }

  expect raised > 100 and bluffs * 100 > raised * 80
}

// Decides from the printed lines alone whether to demand a friend's mitten.
fn is_suspicious(printed: [Text], reads_guide: Bool) -> Bool {
  screen = flattened(printed)
  sign = screen.split_text(" claims ").last() else panic("a split has a last part")
  needed = Handshape.all.first_where(shape => sign.contains(": a {shape.name},"))
    else panic("the claim names no handshape")
  (_, some(hand)) = sign.cut_text("You hold") else panic("the hand isn't shown")

  var evidence = hand.count(needed.name)
  if reads_guide {
    evidence += 2 * (sign.count("holding nothing") - sign.count("telling the truth"))
    evidence += 2 * sign.count("there's a ") - 4 * sign.count("there's a {needed.name}")
  }

  evidence >= 2
}

// How many of 200 nights are won, in sittings of five, by a player who counts cards.
fn nights_won(reads_guide: Bool) -> Int {
  var wins = 0
  for seed in 0..40 {
    var sitting = Sitting(seed), printed = sitting.opening
    for _ in 0..5 {
      for _ in 0..16 {
        printed = sitting.enter(
          if sitting.is_your_line() {
            "{friends.choose_card(sitting.night().view(:you)) + 1}"
          } else if is_suspicious(printed, reads_guide) {
            "off"
          } else {
            ""
          }
        )
      }

      if sitting.night().warmest() == [Seat.you] { wins += 1 }
      printed = sitting.enter("yes")
    }
  }

  wins
}

test "the tells are worth learning, but don't make winning certain" {
  (without, with_guide) = (nights_won(false), nights_won(true))
  expect 30 <= without and without + 30 <= with_guide <= 150
}
