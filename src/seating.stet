// Which joke is told each night and who signs its lines, with the proof that you get all of them.
part of game

// The jokes come in turn, and so does the punchline, which is the player's on the first night. It
// skips a seat whenever the jokes start around again, or each would always be seated the same way.
fn start_night(first_joke: Size, number: NightNumber, edit rng: Rng) -> Night {
  claim is_as_planned(result, first_joke, number)

  earlier_nights = number - 1
  joke = jokes.saga[(first_joke + earlier_nights) % jokes.saga.size]
  skipped = earlier_nights / jokes.saga.size
  closer = Seat.you.after(earlier_nights + skipped)

  // A joke goes around the circle a whole number of times, so it opens just after where it closes.
  Night.new(joke, closer.after(1), edit rng)
}

// The rest is the plan that `start_night` is checked against. None of it runs, and it has its own
// numbers, so that one slip can't change both.

// Whose punchline it is on each of a sitting's first sixteen nights, and each sixteen after.
const punchlines: [[Seat; 4]; 4] = [
  [:you, :ines, :kofi, :bea],
  [:ines, :kofi, :bea, :you],
  [:kofi, :bea, :you, :ines],
  [:bea, :you, :ines, :kofi],
]

// Who should sign the line at this index. The punchline's is 15.
spec fn planned_signer(number: Int, line: Int) -> Seat {
  punchline = punchlines[(number - 1).floor_div(4).floor_mod(4)][(number - 1).floor_mod(4)]
  Seat.all[(Int(punchline) + line - 15).floor_mod(4)]
}

// Which joke of the saga should be told.
spec fn planned_joke(first_joke: Int, number: Int) -> Int { (first_joke + number - 1).floor_mod(4) }

spec fn is_as_planned(night: Night, first_joke: Int, number: Int) -> Bool {
  jokes.saga.get(planned_joke(first_joke, number)) == night.joke
    and night.joke.lines.size == 16
    and every line in 0..16 { night.signer_of(line) == planned_signer(number, line) }
}

spec fn is_yours(first_joke: Int, number: Int, joke: Int, line: Int) -> Bool {
  planned_joke(first_joke, number) == joke and planned_signer(number, line) == :you
}

// In any sixteen nights in a row, you sign each line of each joke on one night, and on no other.
pub proof fn you_sign_every_line_once(
  first_joke: Size,
  first: NightNumber,
  joke: Size,
  line: Size,
) {
  require joke < jokes.saga.size, line < 16
  claim any number in first..first + 16 { is_yours(first_joke, number, joke, line) }
  claim every a in first..first + 16, b in first..a {
    not (is_yours(first_joke, a, joke, line) and is_yours(first_joke, b, joke, line))
  }

  // The joke comes around every four nights, and one of those has the line at your seat.
  soonest = first + (joke - planned_joke(first_joke, first)).floor_mod(4)
  prove is_yours(first_joke, soonest, joke, line)
    or is_yours(first_joke, soonest + 4, joke, line)
    or is_yours(first_joke, soonest + 8, joke, line)
    or is_yours(first_joke, soonest + 12, joke, line)
}
