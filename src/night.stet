// The rules of one night's joke: whose line it is, what a demand costs, and what gets retold.
import bytes { Bytes }
import random { Rng }
import ./cards { Deck, Hand, PileSlot, Seat, Slot, seat_count }
import ./jokes { Joke, Line }
import ./words { Handshape, Word }

pub const starting_warmth = 30

// What everyone saw happen to a line. The real word is only kept if the mitten came off.
pub type Outcome = let_go | exposed(accuser: Seat, real: Word)

// `outcomes` has one for each line that has been signed. Warmth can fall below zero.
pub type Night {
  pub readonly joke: Joke,
  pub readonly outcomes: List<Outcome> = [],
  opener: Seat,
  deck: Deck,
  warmth: [Int; seat_count] = [starting_warmth; seat_count],
}
  claim @outcomes.size <= @joke.lines.size

  // Warmth only changes hands.
  claim @warmth[0] + @warmth[1] + @warmth[2] + @warmth[3] == seat_count * starting_warmth

  // Every exposed word fits the place and movement of its claim.
  claim every index, outcome in @outcomes {
    if outcome is :exposed(_, real) { real.looks_like(@joke.lines[index].word) }
  }

pub Night is Bytes

pub fn Night.new(joke: Joke, opener: Seat, edit rng: Rng) -> Night {
  claim result.joke == joke and result.outcomes.is_empty() and result.signer() == opener
  claim every seat: Seat { result.warmth_of(seat) == 30 }

  Night { joke, opener, deck: Deck.shuffled(edit rng) }
}

pub fn Night.is_over(self) -> Bool { @outcomes.size == @joke.lines.size }

pub fn Night.warmth_of(self, seat: Seat) -> Int { @warmth[Int(seat)] }

pub fn Night.hand(self, seat: Seat) -> Hand { @deck.hand(seat) }

pub fn Night.signer_of(self, index: Size) -> Seat { @opener.after(index) }

// Whose line is next.
pub fn Night.signer(self) -> Seat { @signer_of(@outcomes.size) }

// The line that is next. Its word is the only one that the signer can claim.
pub fn Night.line(self) -> Line {
  require not @is_over()

  @joke.lines[@outcomes.size]
}

// The next line's stake, which is also its number.
pub fn Night.stake(self) -> Int { @outcomes.size + 1 }

// All that one player knows about the cards. Everyone knows the joke, so they know which
// handshapes their own later lines will need.
pub data View { hand: Hand, needed: Handshape, needed_later: List<Handshape>, stake: Int }

pub fn Night.view(self, seat: Seat) -> View {
  require not @is_over()
  claim result.hand == @hand(seat) and result.needed == @line().word.handshape
  claim result.stake == @outcomes.size + 1

  // The next line is the signer's, so their own next one is a full circle away.
  wait = (Int(seat) - Int(@signer()) + seat_count - 1) % seat_count + 1
  View {
    hand: @hand(seat),
    needed: @line().word.handshape,
    needed_later: needs_from(@joke, @outcomes.size + wait),
    stake: @stake(),
  }
}

// The handshapes for one player's lines, starting with this one.
fn needs_from(joke: Joke, first: Int) -> List<Handshape> {
  var needs = List<Handshape>()
  for index in first..joke.lines.size by seat_count { needs.push(joke.lines[index].word.handshape) }
  needs
}

// The word that the signer really makes by playing this card.
pub fn Night.real_word(self, slot: Slot) -> Word {
  require not @is_over()

  @line().word.with_handshape(@hand(@signer())[slot])
}

// How a demand was settled. The loser paid the winner the stake, which is also the line's number.
pub data Verdict {
  signer: Seat,
  accuser: Seat,
  real: Word,
  was_bluff: Bool,
  loser: Seat,
  winner: Seat,
  stake: Int,
}

// The signer plays the card in this slot, and the accuser, if there is one, has the mitten off.
// Returns none if the mitten stays on.
pub fn Night.play(edit self, slot: Slot, accuser: Seat?, edit rng: Rng) -> Verdict? {
  require not @is_over(), accuser != @signer()
  spec signer = (old self).signer()
  spec stake = (old self).stake()
  spec card = (old self).hand(signer)[slot]
  spec is_bluff = card != (old self).line().word.handshape

  // The line is added to the joke, and it shows the card that was played only on demand.
  claim @joke == old @joke
  claim if result is some(verdict) {
    @outcomes == old @outcomes + [Outcome.exposed(verdict.accuser, verdict.real)]
      and accuser == verdict.accuser
      and verdict.real.handshape == card
  } else {
    @outcomes == old @outcomes + [Outcome.let_go] and accuser is none
  }

  // The verdict says what really happened.
  claim if result is some(verdict) {
    (verdict.signer, verdict.was_bluff, verdict.stake) == (signer, is_bluff, stake)
      and @warmth_of(verdict.loser) == (old self).warmth_of(verdict.loser) - stake
      and @warmth_of(verdict.winner) == (old self).warmth_of(verdict.winner) + stake
  }

  // A caught bluffer pays the stake to the accuser, and a wrong accuser pays it to the signer.
  claim if accuser is some(by) {
    @warmth_of(signer) == (old self).warmth_of(signer) + if is_bluff { -stake } else { stake }
      and @warmth_of(by) == (old self).warmth_of(by) + if is_bluff { stake } else { -stake }
  }

  // Nobody else's warmth changes.
  claim every seat: Seat {
    if accuser is none or (seat != signer and accuser != seat) {
      @warmth_of(seat) == (old self).warmth_of(seat)
    }
  }

  // Only the played card is replaced, by a blind draw from the pile.
  spec drawn = cards.draw(old rng)
  claim is_swapped(old self, slot, drawn.0, self) and identical(rng, drawn.1)
  claim every seat: Seat, kept: Slot {
    if seat != signer or kept != slot { @hand(seat)[kept] == (old self).hand(seat)[kept] }
  }

  // The stakes climb, and the turn passes on.
  claim @stake() > stake > 0 and @signer() == signer.after(1)

  (seat, claimed, amount) = (@signer(), @line().word, @stake())
  real = claimed.with_handshape(@deck.play(seat, slot, edit rng))
  by = accuser else {
    @outcomes.push(:let_go)
    return none
  }

  was_bluff = real != claimed
  (loser, winner) = if was_bluff { (seat, by) } else { (by, seat) }
  @warmth[Int(loser)] -= amount
  @warmth[Int(winner)] += amount
  @outcomes.push(:exposed(by, real))
  Verdict { signer: seat, accuser: by, real, was_bluff, loser, winner, stake: amount }
}

// Whether the signer's card has changed places with this one in the pile, whose others are kept.
pub spec fn is_swapped(before: Night, slot: Slot, drawn: PileSlot, after: Night) -> Bool {
  played = before.hand(before.signer())[slot]
  after.hand(before.signer())[slot] == before.deck.pile_card(drawn) and every at: PileSlot {
    after.deck.pile_card(at) == if at == drawn { played } else { before.deck.pile_card(at) }
  }
}

// The word that each line so far has in the retelling.
pub fn Night.retold_words(self) -> List<Word> {
  claim result.size == @outcomes.size
  claim every index, outcome in @outcomes {
    match outcome {
      :let_go => result[index] == @joke.lines[index].word
      :exposed(_, real) => result[index] == real
    }
  }

  List.filled_by(@outcomes.size, index => match @outcomes[index] {
    :let_go => @joke.lines[index].word
    :exposed(_, real) => real
  })
}

// Everyone who is at least as warm as all the others.
pub fn Night.warmest(self) -> List<Seat> {
  // Somebody always wins, a tie is shared, and nobody wins while someone else is warmer.
  claim not result.is_empty()
  claim every seat: Seat {
    result.has(seat) == every other: Seat { @warmth_of(seat) >= @warmth_of(other) }
  }

  Seat.all.filter(seat => Seat.all.all(other => @warmth_of(other) <= @warmth_of(seat)))
}
