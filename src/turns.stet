// What a turn should do, in the terms that the claims on `Game.respond` use. None of it runs.
part of game

// Whether the command has ended a line, on which the signer played the card in this slot.
spec fn Game.has_played_line(self, before: Game, command: Command, slot: Slot) -> Bool {
  (accuser, gestures) = (before.accuser_after(command), before.gestures_with(command))
  (drawn, rng) = cards.draw(before.rng_after_demands(command))
  noted = before.fieldwork_after(command)

  // The right player pays, and the heater is counted once, as the punchline is settled.
  is_settled(before.night, slot, accuser, @night)
    and @has_counted_heater(before.heater_nights)
    // No card appears or vanishes, and the new one is drawn blind.
    and is_swapped(before.night, slot, drawn, @night)
    // Habits only change, and ink only leaves the guide, in the moults after a punchline.
    and noted.adds_to(before.fieldwork)
    and (if @night.is_over() {
      @fieldwork.has_moulted_from(noted)
    } else {
      identical(@fieldwork, noted)
    })
    // Any next signer's tells are picked from their real hand.
    and @follows(noted, rng)
    // Your friends' memories last, and only a mitten that comes off changes them.
    and (if accuser is none {
      identical(@gossip, before.gossip)
    } else {
      is_remembered(before.gossip, gestures, is_bluff(before.night, slot), @gossip)
    })
    and (@first_joke, @night_number) == (before.first_joke, before.night_number)
}

// Whether the next night has begun as planned, and all that lasts for the sitting has been kept.
// Its cards are whatever `start_night` deals, whose fairness is only tested.
spec fn Game.has_started_next_night(self, before: Game) -> Bool {
  if @night_number != before.night_number + 1 { return false }
  (night, rng) = deal(@first_joke, @night_number, before.rng)

  is_fresh(@night)
    and is_as_planned(@night, @first_joke, @night_number)
    and @has_real_tells(rng)
    and identical(self, Game {
      ..before,
      night,
      night_number: @night_number,
      phase: @phase,
      rng: @rng,
    })
}

spec fn is_fresh(night: Night) -> Bool {
  night.outcomes.is_empty() and every seat: Seat { night.warmth_of(seat) == 30 }
}

// Whether the warmest players have one more heater night than before, if the night is over, and
// nobody else has.
spec fn Game.has_counted_heater(self, before: Tally) -> Bool {
  every seat: Seat {
    has_won = @night.is_over()
      and every other: Seat { @night.warmth_of(seat) >= @night.warmth_of(other) }
    @heater_nights[Int(seat)] == before[Int(seat)] + if has_won { 1 } else { 0 }
  }
}

// Whether this is a way to name your card in that slot.
spec fn Game.is_name_of(self, card: Card, slot: Slot) -> Bool {
  held = @night.hand(:you)[slot]
  match card {
    :numbered(number) => number == slot
    :shaped(handshape) => handshape == held
    :making(word) => (word.place, word.movement, word.handshape)
      == (@night.line().word.place, @night.line().word.movement, held)
  }
}

// The signer's card, if this command ends the line.
spec fn Game.slot_played_by(self, command: Command) -> Slot? {
  match (@phase, command) {
    (:your_card, :play(card, _)) => @slot_of(card)
    (:your_demand(sign), :off | :yes | :blank | :no) => sign.slot
    else => none
  }
}

// Who has the mitten off. You get the first chance.
spec fn Game.accuser_after(self, command: Command) -> Seat? {
  if @is_your_demand(command) { return Seat.you }
  seen = Impression { gestures: @gestures_with(command), gossip: @gossip }
  friends.first_accuser(@night, seen, draw_moods(@rng).0)
}

spec fn Game.is_your_demand(self, command: Command) -> Bool {
  @phase is :your_demand(_) and command is :off | :yes
}

spec fn Game.rng_after_demands(self, command: Command) -> Rng {
  if @is_your_demand(command) { @rng } else { draw_moods(@rng).1 }
}

// Whether a friend's gestures are those that their habits make of their real hand and their
// face-down card, where `rng` is the generator as the line began.
spec fn Game.has_real_tells(self, rng: Rng) -> Bool {
  match @phase {
    :your_demand(sign) => {
      hand = @night.hand(@night.signer())
      secret = Secret { hand, card: hand[sign.slot], needed: @night.line().word.handshape }
      (gestures, rng_after) = draw_gestures(@fieldwork.habits, @night.signer(), secret, rng)
      sign.gestures == gestures and identical(@rng, rng_after)
    }
    :your_card | :another_night => identical(@rng, rng)
    :gone_home => false
  }
}

// The fieldwork once any notes have been taken on the line that this command ends.
spec fn Game.fieldwork_after(self, command: Command) -> Fieldwork {
  slot = @slot_played_by(command) else return @fieldwork
  @fieldwork_with(slot, @gestures_with(command), @accuser_after(command))
}

spec fn Game.fieldwork_with(
  self,
  slot: Slot,
  gestures: List<Gesture>,
  accuser: Seat?,
) -> Fieldwork {
  if accuser is none or @night.signer() == :you { return @fieldwork }
  hand = @night.hand(@night.signer())
  secret = Secret { hand, card: hand[slot], needed: @night.line().word.handshape }
  observed(@fieldwork, Sighting {
    signer: @night.signer(),
    gestures,
    secret,
    is_your_demand: accuser == Seat.you,
  })
}

// Whether the game has gone on from a settled line, which left this fieldwork and this generator:
// to the moults if it was the punchline, and otherwise to the next signer's tells.
spec fn Game.follows(self, work: Fieldwork, rng: Rng) -> Bool {
  if @night.is_over() {
    // A moult deals until enough has changed, so that it ends has to be said.
    if not (draw_moults(work, rng) returns _) { return false }
    (moulted, rng_after) = draw_moults(work, rng)
    identical(@fieldwork, moulted) and identical(@rng, rng_after) and @phase is :another_night
  } else {
    identical(@fieldwork, work) and @has_real_tells(rng)
  }
}

// What everyone saw the signer do, on the line that this command ends.
spec fn Game.gestures_with(self, command: Command) -> List<Gesture> {
  match (@phase, command) {
    (:your_demand(sign), _) => sign.gestures
    (_, :play(_, manner)) => [manner]
    else => []
  }
}

spec fn is_bluff(night: Night, slot: Slot) -> Bool {
  night.hand(night.signer())[slot] != night.line().word.handshape
}

// Whether each of these gestures has moved a step toward what it went with, and no other has moved.
spec fn is_remembered(before: Gossip, gestures: [Gesture], was_bluff: Bool, after: Gossip) -> Bool {
  every gesture: Gesture {
    steps = gestures.count_of(gesture)
    after.reputation(gesture)
      == if was_bluff {
        min(before.reputation(gesture) + steps, 2)
      } else {
        max(before.reputation(gesture) - steps, -2)
      }
  }
}

// Whether `after` is `before` with one more line, on which the signer played the card in this slot.
spec fn is_settled(before: Night, slot: Slot, accuser: Seat?, after: Night) -> Bool {
  (signer, claimed) = (before.signer(), before.line().word)
  card = before.hand(signer)[slot]
  outcome: Outcome = if accuser is some(by) {
    :exposed(by, claimed.with_handshape(card))
  } else {
    :let_go
  }

  number = before.outcomes.size + 1
  signers_gain = if accuser is none { 0 } else if is_bluff(before, slot) { -number } else { number }

  accuser != signer
    and after.joke == before.joke
    and after.outcomes == before.outcomes + [outcome]
    and after.signer() == signer.after(1)
    and every seat: Seat {
      after.warmth_of(seat) - before.warmth_of(seat)
        == if seat == signer { signers_gain } else if accuser == seat { -signers_gain } else { 0 }
    }
    and every seat: Seat, kept: Slot {
      (seat == signer and kept == slot) or after.hand(seat)[kept] == before.hand(seat)[kept]
    }
}

// The fieldwork after a friend's mitten has come off.
fn observed(work: Fieldwork, seen: Sighting) -> Fieldwork {
  var after = copy work
  _ = after.observe(seen)
  after
}

// A claim can't edit a generator, so each of these returns what it drew, and the generator after.
fn draw_moods(rng: Rng) -> (Moods, Rng) {
  var ahead = copy rng
  moods = friends.random_moods(edit ahead)
  (moods, ahead)
}

fn draw_gestures(dealt: [Habit], signer: Seat, secret: Secret, rng: Rng) -> (List<Gesture>, Rng) {
  var ahead = copy rng
  gestures = habits.gestures(dealt, signer, secret, edit ahead)
  (gestures, ahead)
}

fn draw_moults(work: Fieldwork, rng: Rng) -> (Fieldwork, Rng) {
  var after = copy work, ahead = copy rng
  _ = after.moult(edit ahead)
  (after, ahead)
}

fn deal(first_joke: Size, number: NightNumber, rng: Rng) -> (Night, Rng) {
  var ahead = copy rng
  night = start_night(first_joke, number, edit ahead)
  (night, ahead)
}
