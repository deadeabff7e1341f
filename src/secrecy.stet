// The proof that your friends never see your cards. None of it runs.
part of game

// Takes one command in each of two games, in which you may hold and play different cards. The last
// claim gives back what the first line requires, so this goes on for a whole sitting.
pub fn friends_never_see_your_cards(
  edit a: Game,
  in_a: Command,
  edit b: Game,
  in_b: Command,
  edit page: Page,
) {
  proved require a.is_in_step() and b.is_in_step() and are_same_to_friends(a, b)
  proved require are_alike(a, in_a, b, in_b)

  // The same friend demands the mitten in both, or nobody does.
  claim a.night.outcomes.size == b.night.outcomes.size
  claim last_accuser(a.night) == last_accuser(b.night)

  // The same friends moult in both, to the same habits, whatever you held or played.
  claim identical(a.fieldwork, b.fieldwork)

  // If your mitten stays on, your card leaves no trace in anything that they know or do next.
  claim if (old a).phase is :your_card and last_accuser(a.night) is none {
    are_same_to_friends(a, b)
  }

  // They can only come to tell the games apart by an exposed word, or by a card that they draw.
  claim if a.night.outcomes == b.night.outcomes and have_same_friends_hands(a.night, b.night) {
    are_same_to_friends(a, b)
  }

  proof maps_go_by_entries()
  spec (a0, b0) = (a, b)
  a.respond(in_a, edit page)
  b.respond(in_b, edit page)
  proof if a0.slot_played_by(in_a) is not none { same_accuser(a0, in_a, b0, in_b) }
  proof if a0.slot_played_by(in_a) is not none { same_notes(a0, in_a, b0, in_b) }
  prove a.night.is_over() == b.night.is_over()
  spec has_moved = a0.slot_played_by(in_a) is not none
  prove has_moved == (b0.slot_played_by(in_b) is not none)
  prove if not has_moved { identical(a.fieldwork, b.fieldwork) }
  spec (noted, rng) = (a0.fieldwork_after(in_a), cards.draw(a0.rng_after_demands(in_a)).1)
  prove if has_moved { a.follows(noted, rng) }
  prove if has_moved { b.follows(noted, rng) }
  prove if has_moved and a.night.is_over() {
    identical(a.fieldwork, b.fieldwork) and identical(a.rng, b.rng)
  }

  prove identical(a.fieldwork, b.fieldwork)
  proof if a.phase is :your_demand(_)
      and b.phase is :your_demand(_)
      and are_same_nights(a.night, b.night) {
    same_view(a.night, b.night)
  }
}

proof fn same_accuser(a: Game, in_a: Command, b: Game, in_b: Command) {
  require a.is_in_step(), b.is_in_step(), are_same_to_friends(a, b), are_alike(a, in_a, b, in_b)
  require a.slot_played_by(in_a) is not none
  claim a.accuser_after(in_a) == b.accuser_after(in_b)

  seen_a = Impression { gestures: a.gestures_with(in_a), gossip: a.gossip }
  seen_b = Impression { gestures: b.gestures_with(in_b), gossip: b.gossip }
  friends.only_reputations_matter(a.night, seen_a, seen_b, draw_moods(a.rng).0)
  friends.your_cards_are_secret(a.night, b.night, seen_b, draw_moods(a.rng).0)
}

proof fn same_notes(a: Game, in_a: Command, b: Game, in_b: Command) {
  require a.is_in_step(), b.is_in_step(), are_same_to_friends(a, b), are_alike(a, in_a, b, in_b)
  require a.slot_played_by(in_a) is not none, a.accuser_after(in_a) == b.accuser_after(in_b)
  claim identical(a.fieldwork_after(in_a), b.fieldwork_after(in_b))
  claim identical(a.rng_after_demands(in_a), b.rng_after_demands(in_b))
}

proof fn same_view(a: Night, b: Night) {
  require are_same_nights(a, b), not a.is_over(), a.signer() != :you
  claim friends.choose_card(a.view(a.signer())) == friends.choose_card(b.view(b.signer()))
}

// Whether the games differ only in your hand, the pile and the heater nights. The phase has any
// friend's face-down card and gestures, and the generator has their moods and new habits to come.
spec fn are_same_to_friends(a: Game, b: Game) -> Bool {
  are_same_nights(a.night, b.night)
    and a.phase == b.phase
    and identical(a.rng, b.rng)
    and identical(a.fieldwork, b.fieldwork)
    and (a.night_number, a.first_joke) == (b.night_number, b.first_joke)
    and every gesture: Gesture { a.gossip.reputation(gesture) == b.gossip.reputation(gesture) }
}

spec fn are_same_nights(a: Night, b: Night) -> Bool {
  a.joke == b.joke
    and a.outcomes == b.outcomes
    and a.signer() == b.signer()
    and have_same_friends_hands(a, b)
    and every seat: Seat { a.warmth_of(seat) == b.warmth_of(seat) }
}

spec fn have_same_friends_hands(a: Night, b: Night) -> Bool {
  every seat: Seat { seat == :you or a.hand(seat) == b.hand(seat) }
}

// Whether the commands look alike from outside. Any two cards do, if they're signed in the same
// manner, and are both accepted or both refused.
spec fn are_alike(a: Game, in_a: Command, b: Game, in_b: Command) -> Bool {
  match (in_a, in_b) {
    (:play(_, manner_a), :play(_, manner_b)) =>
      manner_a == manner_b and (a.slot_played_by(in_a) is none) == (b.slot_played_by(in_b) is none)
    else => in_a == in_b
  }
}

spec fn last_accuser(night: Night) -> Seat? {
  if night.outcomes.last() is some(:exposed(accuser, _)) { accuser } else { none }
}
