// One sitting: it takes the player's commands, and has the screens tell what happens.
part seating, turns, secrecy

import bytes { Bytes }
import random { Rng }
import ./cards { Seat, Slot, Tally }
import ./commands { Card, Command }
import ./fieldwork { Fieldwork, Sighting }
import ./friends { Impression, Moods }
import ./gossip { Gossip }
import ./guide_pages
import ./habits { Gesture, Habit, Secret }
import ./help
import ./jokes
import ./night { Night, Outcome, is_swapped }
import ./page { Page }
import ./screens

// A card that is face down, and what everyone saw its signer do.
data Sign { slot: Slot, gestures: List<Gesture> }

// What the game is waiting for. A friend's card is face down before the player is asked about it.
type Phase = your_card | your_demand(Sign) | another_night | gone_home

// A command that changes the game.
type Move = play(Sign) | demand(Sign) | let_go(Sign) | next_night | go_home

type NightNumber = Int where it >= 1

pub type Game {
  rng: Rng,
  fieldwork: Fieldwork,
  gossip: Gossip = Gossip.new(),
  heater_nights: Tally = [0; cards.seat_count],
  night: Night,
  night_number: NightNumber,
  first_joke: Size,
  phase: Phase,
}

pub Game is Bytes { is_saved = true }

pub fn Game.new(seed: Int, edit page: Page) -> Game {
  claim result.is_in_step() and is_fresh(result.night)
  claim result.night_number == 1 and is_as_planned(result.night, result.first_joke, 1)
  claim any rng: Rng { result.has_real_tells(rng) }

  // Nobody starts out knowing anything, so your first hand can't reach the friends' memories.
  claim result.fieldwork.guide.inked.is_empty() and result.fieldwork.guide.life_list.is_empty()
  claim every reads in result.fieldwork.reads { reads == 0 }
  claim every gesture: Gesture { result.gossip.reputation(gesture) == 0 }
  claim every nights in result.heater_nights { nights == 0 }

  var rng = random.new(seed)
  first_joke = rng.below(jokes.saga.size)
  dealt = Fieldwork.new(edit rng)
  night = start_night(first_joke, 1, edit rng)
  var game = Game { rng, fieldwork: dealt, night, night_number: 1, first_joke, phase: :your_card }
  help.show_introduction(edit page)
  screens.show_opening(edit page, game.night, 1)
  game.advance(edit page)
  game.ask(edit page)
  game
}

// Picks up a sitting that was saved, by showing the question that it's waiting on.
pub fn Game.show_return(self, edit page: Page) {
  screens.show_return(edit page, @night, @night_number)
  @show_waiting_turn(edit page)
  @ask(edit page)
}

// Whether the question fits the line, a friend's face-down card is the one that they'd choose, and
// the night hasn't ended before every line of the joke was told.
pub fn Game.is_in_step(self) -> Bool {
  match @phase {
    :your_card => not @night.is_over() and @night.signer() == :you
    :your_demand(sign) => not @night.is_over()
      and @night.signer() != :you
      and sign.slot == friends.choose_card(@night.view(@night.signer()))
    :another_night => @night.outcomes.size == @night.joke.lines.size
    :gone_home => true
  }
}

pub fn Game.is_over(self) -> Bool { @phase is :gone_home }

// Takes one command. The terms of its claims are defined in turns.stet.
pub fn Game.respond(edit self, command: Command, edit page: Page) {
  proved require @is_in_step()
  spec before = old self

  // The joke is finished: the next question fits the next line, up to the punchline.
  claim @is_in_step()

  // Only `quit` ends the sitting.
  claim @is_over() == (command is :quit or before.is_over())

  // Only a move changes the game, and each changes just what it should.
  claim if before.slot_played_by(command) is some(slot) {
    @has_played_line(before, command, slot)
  } else if before.phase is :another_night and command is :yes {
    @has_started_next_night(before)
  } else if command is :quit {
    identical(self, Game { ..before, phase: :gone_home })
  } else {
    identical(self, before)
  }

  // The life list never loses an entry.
  claim before.fieldwork.guide.life_list.is_prefix_of(@fieldwork.guide.life_list)

  if @move_for(command) is some(move) {
    @make(move, edit page)
  } else {
    @explain(command, edit page)
  }

  @ask(edit page)
}

fn Game.move_for(self, command: Command) -> Move? {
  proved require @is_in_step()

  match (@phase, command) {
    (_, :quit) => :go_home
    (:another_night, :yes) => :next_night
    (:your_card, :play(card, manner)) =>
      :play(Sign { slot: try @slot_of(card), gestures: [manner] })
    (:your_demand(sign), :off | :yes) => :demand(sign)
    (:your_demand(sign), :blank | :no) => :let_go(sign)
    else => none
  }
}

// Where the player holds this card, or none if they don't.
fn Game.slot_of(self, card: Card) -> Slot? {
  proved require not @night.is_over()
  claim if result is some(slot) {
    @is_name_of(card, slot)
  } else {
    every slot: Slot { not @is_name_of(card, slot) }
  }

  match card {
    :numbered(slot) => slot
    :shaped(handshape) => @night.hand(:you).find(handshape)
    :making(word) if word.looks_like(@night.line().word) => @night.hand(:you).find(word.handshape)
    :making(_) => none
  }
}

// Answers a command that isn't a move.
fn Game.explain(self, command: Command, edit page: Page) {
  match (@phase, command) {
    (_, :show(:help)) => help.show_help(edit page)
    (_, :show(:signs)) => help.show_signs(edit page)
    (_, :show(:guide)) => guide_pages.show_guide(edit page, @fieldwork.guide)
    (_, :show(:winter)) => screens.show_winter(edit page, @heater_nights, @fieldwork)
    (_, :show(:joke)) => screens.show_joke(edit page, @night)
    (:your_card, :play(:making(word), _)) if not word.looks_like(@night.line().word) =>
      screens.show_wrong_motion(edit page, word)
    (:your_card, :play(_, _)) => screens.show_card_not_held(edit page)
    (_, :blank) | (:another_night, :no) => {}
    else => screens.show_not_understood(edit page)
  }
}

fn Game.ask(self, edit page: Page) {
  match @phase {
    :your_card => screens.ask_for_card(edit page)
    :your_demand(_) => screens.ask_for_demand(edit page, @night)
    :another_night => screens.ask_for_another(edit page)
    :gone_home => screens.show_goodbye(edit page)
  }
}

fn Game.make(edit self, move: Move, edit page: Page) {
  match move {
    :play(sign) => {
      screens.show_your_claim(edit page, @night, sign.slot, sign.gestures.has(:big))
      @settle(sign, @friends_accuser(sign.gestures), edit page)
    }
    :demand(sign) => @settle(sign, Seat.you, edit page)
    :let_go(sign) => @settle(sign, @friends_accuser(sign.gestures), edit page)
    :next_night => {
      @night_number += 1
      @night = start_night(@first_joke, @night_number, edit @rng)
      screens.show_opening(edit page, @night, @night_number)
      @advance(edit page)
    }
    :go_home => @phase = :gone_home
  }
}

// This isn't told which card is face down, so the friends can't be either.
fn Game.friends_accuser(edit self, gestures: [Gesture]) -> Seat? {
  seen = Impression { gestures, gossip: @gossip }
  friends.first_accuser(@night, seen, friends.random_moods(edit @rng))
}

fn Game.settle(edit self, sign: Sign, accuser: Seat?, edit page: Page) {
  spec before = old self
  spec drawn = cards.draw(before.rng)
  claim is_settled(before.night, sign.slot, accuser, @night)
  claim is_swapped(before.night, sign.slot, drawn.0, @night)
  claim @is_in_step() and @has_counted_heater(before.heater_nights)
  spec noted = before.fieldwork_with(sign.slot, sign.gestures, accuser)
  claim noted.adds_to(before.fieldwork) and @follows(noted, drawn.1)
  claim if @night.is_over() { @fieldwork.has_moulted_from(noted) }
  claim (@first_joke, @night_number) == (before.first_joke, before.night_number)
  claim if accuser is not none {
    is_remembered(before.gossip, sign.gestures, is_bluff(before.night, sign.slot), @gossip)
  } else {
    identical(@gossip, before.gossip)
  }

  seen = @sighting(sign, accuser)
  verdict = @night.play(sign.slot, accuser, edit @rng)
  screens.show_outcome(edit page, @night, verdict)
  if accuser is not none { @take_notes(seen, edit page) }
  if @night.is_over() { @end_night(edit page) } else { @advance(edit page) }
}

fn Game.end_night(edit self, edit page: Page) {
  require @night.is_over()
  claim @has_counted_heater(old @heater_nights) and @follows(old @fieldwork, old @rng)
  claim @fieldwork.has_moulted_from(old @fieldwork)
  claim identical(self, Game {
    ..old self,
    heater_nights: @heater_nights,
    fieldwork: @fieldwork,
    rng: @rng,
    phase: :another_night,
  })

  warmest = @night.warmest()
  for index, edit nights in @heater_nights {
    if warmest.has(Seat.all[index]) { nights += 1 }
  }

  screens.show_ending(edit page, @night)
  screens.show_heater_nights(edit page, @heater_nights)
  guide_pages.show_guide(edit page, @fieldwork.guide)
  screens.show_moults(edit page, @fieldwork.moult(edit @rng))
  @phase = :another_night
}

// What there is to learn from this sign, if the accuser has its mitten off.
fn Game.sighting(self, sign: Sign, accuser: Seat?) -> Sighting {
  Sighting {
    signer: @night.signer(),
    gestures: sign.gestures,
    secret: @secret(sign.slot),
    is_your_demand: accuser == Seat.you,
  }
}

// You and your friends all learn from a mitten that comes off.
fn Game.take_notes(edit self, seen: Sighting, edit page: Page) {
  claim identical(self, Game { ..old self, fieldwork: @fieldwork, gossip: @gossip })
  claim identical(
    @fieldwork,
    if seen.signer == :you { old @fieldwork } else { observed(old @fieldwork, seen) },
  )
  claim @fieldwork.adds_to(old @fieldwork)
  claim is_remembered(old @gossip, seen.gestures, seen.secret.is_bluff(), @gossip)

  if seen.signer != :you {
    guide_pages.show_new_entries(edit page, @fieldwork.observe(seen))
  }

  for done, gesture in seen.gestures {
    invariant is_remembered(old @gossip, seen.gestures[..done], seen.secret.is_bluff(), @gossip)

    if @gossip.record(gesture, seen.secret.is_bluff()) and gesture.owner == :you {
      guide_pages.show_entry_on_you(edit page, gesture, seen.secret.is_bluff())
    }
  }
}

// Goes on to the next line.
fn Game.advance(edit self, edit page: Page) {
  require not @night.is_over()
  claim @is_in_step() and @has_real_tells(old @rng)
  claim identical(self, Game { ..old self, phase: @phase, rng: @rng })

  @phase = if @night.signer() == :you { :your_card } else { :your_demand(@friends_sign()) }
  screens.show_interlude(edit page, @night, @night_number)
  @show_waiting_turn(edit page)
}

// Shows any turn that is waiting, from its line's heading up to its question.
fn Game.show_waiting_turn(self, edit page: Page) {
  match @phase {
    :your_card => {
      screens.show_line(edit page, @night)
      screens.show_your_cards(edit page, @night)
    }
    :your_demand(sign) => {
      screens.show_line(edit page, @night)
      screens.show_friends_claim(edit page, @night)
      screens.show_gestures(edit page, @night.signer(), sign.gestures, @fieldwork.guide)
    }
    :another_night | :gone_home => {}
  }
}

fn Game.friends_sign(edit self) -> Sign {
  signer = @night.signer()
  slot = friends.choose_card(@night.view(signer))
  Sign { slot, gestures: habits.gestures(@fieldwork.habits, signer, @secret(slot), edit @rng) }
}

// What the signer really has, if they play this card.
fn Game.secret(self, slot: Slot) -> Secret {
  hand = @night.hand(@night.signer())
  Secret { hand, card: hand[slot], needed: @night.line().word.handshape }
}
