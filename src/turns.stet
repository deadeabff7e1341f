// What a turn should do, in the terms that the claims on `Game.respond` use. None of it runs.
part of game

// The question fits the line, and a friend's face-down card is the one that they'd choose.
spec fn Game.is_in_step(self) -> Bool {
  match @phase {
    :your_card => not @night.is_over() and @night.signer() == :you
    :your_demand(sign) => not @night.is_over()
      and @night.signer() != :you
      and sign.slot == friends.choose_card(@night.view(@night.signer()))
    :another_night => @night.is_over()
    :gone_home => true
  }
}

spec fn is_fresh(night: Night) -> Bool {
  night.outcomes.is_empty() and every seat: Seat { night.warmth_of(seat) == 30 }
}

// Whether this is a way to name your card in that slot.
spec fn Game.is_name_of(self, card: Card, slot: Slot) -> Bool {
  held = @night.hand(:you)[slot]
  match card {
    :numbered(number) => number == slot
    :shaped(handshape) => handshape == held
    :making(word) => (word.place, word.movement, word.handshape)
      == (@night.line().word.place, @night.line().word.movement, held)
  }
}

// The signer's card, if this command ends the line.
spec fn Game.slot_played_by(self, command: Command) -> Slot? {
  match (@phase, command) {
    (:your_card, :play(card, _)) => @slot_of(card)
    (:your_demand(sign), :off | :yes | :blank | :no) => sign.slot
    else => none
  }
}

spec fn Game.is_left_by(self, command: Command) -> Bool {
  command is :quit or (@phase is :another_night and command is :no)
}

// Who has the mitten off. You get the first chance.
spec fn Game.accuser_after(self, command: Command) -> Seat? {
  if @phase is :your_demand(_) and command is :off | :yes { return Seat.you }
  seen = Impression { gestures: @gestures_with(command), gossip: @gossip }
  friends.first_accuser(@night, seen, next_moods(@rng))
}

// What everyone saw the signer do, on the line that this command ends.
spec fn Game.gestures_with(self, command: Command) -> List<Gesture> {
  match (@phase, command) {
    (:your_demand(sign), _) => sign.gestures
    (_, :play(_, manner)) => [manner]
    else => []
  }
}

fn next_moods(rng: Rng) -> Moods {
  var ahead = copy rng
  friends.random_moods(edit ahead)
}

spec fn is_bluff(night: Night, slot: Slot) -> Bool {
  night.hand(night.signer())[slot] != night.line().word.handshape
}

// Whether each of these gestures has moved a step toward what it went with, and no other has moved.
spec fn is_remembered(before: Gossip, gestures: [Gesture], was_bluff: Bool, after: Gossip) -> Bool {
  every gesture: Gesture {
    steps = gestures.count_of(gesture)
    after.reputation(gesture)
      == if was_bluff {
        min(before.reputation(gesture) + steps, 2)
      } else {
        max(before.reputation(gesture) - steps, -2)
      }
  }
}

// Whether `after` is `before` with one more line, on which the signer played the card in this slot.
spec fn is_settled(before: Night, slot: Slot, accuser: Seat?, after: Night) -> Bool {
  (signer, claimed) = (before.signer(), before.line().word)
  card = before.hand(signer)[slot]
  outcome: Outcome = if accuser is some(by) {
    :exposed(by, claimed.with_handshape(card))
  } else {
    :let_go
  }

  number = before.outcomes.size + 1
  signers_gain = if accuser is none { 0 } else if is_bluff(before, slot) { -number } else { number }

  accuser != signer
    and after.joke == before.joke
    and after.outcomes == before.outcomes + [outcome]
    and after.signer() == signer.after(1)
    and every seat: Seat {
      after.warmth_of(seat) - before.warmth_of(seat)
        == if seat == signer { signers_gain } else if accuser == seat { -signers_gain } else { 0 }
    }
    and every seat: Seat, kept: Slot {
      (seat == signer and kept == slot) or after.hand(seat)[kept] == before.hand(seat)[kept]
    }
}
