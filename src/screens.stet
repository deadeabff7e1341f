// What the player is shown as a night goes by.
import ./cards { Seat, Slot }
import ./guide { Guide }
import ./habits { Gesture }
import ./night { Night, Outcome }
import ./page { Page }
import ./words { Handshape, Word }

pub fn show_opening(edit page: Page, night: Night, number: Int) {
  page.gap()
  page.say("=== Night {number}: {night.joke.title} ===")
}

// Shows the next line, with the word that it needs.
pub fn show_line(edit page: Page, night: Night) {
  number = night.stake()
  name = if number == night.joke.lines.size { "THE PUNCHLINE" } else { "Line {number}" }
  page.gap()
  page.say("--- {name}, for {number} warmth --- {warmth_row(night)}")
  page.item("    ", night.line().text_with(night.line().word))
}

fn warmth_row(night: Night) -> Text {
  Seat.all.map(seat => "{seat.title} {night.warmth_of(seat)}").join(", ")
}

pub fn show_friends_claim(edit page: Page, night: Night) {
  word = night.line().word
  page.say(
    "{night.signer().title} claims {word.gloss()}: a {word.handshape.name}, {word.motion()}."
  )
  others = Handshape.all.filter(handshape => handshape != word.handshape)
  page.say("It could be {others.map(other => word.with_handshape(other).name).join(" or ")}.")
}

pub fn show_gestures(edit page: Page, signer: Seat, gestures: [Gesture], known: Guide) {
  if gestures.is_empty() { page.item("  ~ ", "{signer.title} gives nothing away.") }
  for gesture in gestures {
    reminder = known.meaning_of(gesture).map(meaning => " (Guide: {guide.occasion(meaning)}.)")
    page.item("  ~ ", "{signer.title} {gesture.action}.{reminder else ""}")
  }
}

pub fn ask_for_demand(edit page: Page, night: Night) {
  hand = night.hand(:you).map(card => card.name).join(", ")
  page.say("You hold {hand}. Mitten off? (off, or Enter to let it go)")
}

pub fn show_your_cards(edit page: Page, night: Night) {
  word = night.line().word
  page.say("Your line. {word.gloss()} is a {word.handshape.name}, {word.motion()}.")
  for slot, card in night.hand(:you) {
    real = night.real_word(slot)
    verdict = if real == word { "the truth" } else { "a bluff: really {real.gloss()}" }
    page.say("  {slot + 1}  {card.name}  {verdict}")
  }

  later = night.view(:you).needed_later.map(handshape => handshape.name)
  if not later.is_empty() { page.say("Your later lines need: {later.join(", ")}.") }
}

pub fn ask_for_card(edit page: Page) {
  page.say("Which card goes in the mitten? (1, 2 or 3, and add big to ham it up)")
}

pub fn show_your_claim(edit page: Page, night: Night, slot: Slot, is_big: Bool) {
  card = night.hand(:you)[slot]
  manner = if is_big { "from the shoulders" } else { "with a straight face" }
  page.say("You make a {card.name} in your mitten, and claim {night.line().word.gloss()} {manner}.")
}

// Tells how the line that was just played ended.
pub fn show_outcome(edit page: Page, night: Night, outcome: Outcome) {
  :exposed(accuser, real) = outcome else {
    page.say("The mitten stays on.")
    return
  }

  number = night.outcomes.size
  (signer, line) = (night.signer_of(number - 1), night.joke.lines[number - 1])
  page.say(
    "{accuser.doing("demand")} the mitten off. It's a {real.handshape.name}: {real.gloss()}!"
  )
  if real != line.word { page.item("    ", line.text_with(real)) }

  (loser, winner) = if real == line.word { (accuser, signer) } else { (signer, accuser) }
  verdict = if real == line.word { "It was true." } else { "A bluff." }
  page.say("{verdict} {loser.doing("lose")} {number} warmth to {winner.in_sentence()}.")
}

// Retells the joke so far. A star marks each line that has a wrong word.
pub fn show_joke(edit page: Page, night: Night) {
  page.gap()
  page.say("    {night.joke.title.upper_ascii()}")
  for index, word in night.retold_words() {
    line = night.joke.lines[index]
    page.item(if word == line.word { "    " } else { "  * " }, line.text_with(word))
  }

  page.gap()
}

pub fn show_ending(edit page: Page, night: Night) {
  page.gap()
  page.say("Headlights! There is just time to tell it once through, exactly as it came out.")
  show_joke(edit page, night)
  page.say("Warmth: {warmth_row(night)}.")
  page.say(match night.warmest() {
    [winner] => "{winner.doing("get")} the seat over the heater."
    tied => "It's a tie. Squeezed onto the seat over the heater: {names(tied)}."
  })
}

fn names(seats: [Seat]) -> Text { seats.map(seat => seat.in_sentence()).join(" and ") }

pub fn ask_for_another(edit page: Page) { page.say("Same stop tomorrow? (yes or no)") }
