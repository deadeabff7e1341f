// What the player is shown as a night goes by. The guide's pages are in guide_pages.stet.
import ./banter { Role }
import ./cards { Seat, Slot, Tally }
import ./fieldwork { Fieldwork }
import ./friends
import ./guide { Guide }
import ./guide_pages
import ./habits { Gesture }
import ./night { Night, Verdict }
import ./page { Page }
import ./words { Handshape, Word }

pub fn show_opening(edit page: Page, night: Night, number: Int) {
  page.gap()
  page.say("=== Night {number}: {night.joke.title} ===")
}

pub fn show_return(edit page: Page, night: Night, number: Int) {
  page.say("Back at the stop. Night {number}: {night.joke.title}.")
  page.gap()
}

// Shows whatever comes between the last line and the next.
pub fn show_interlude(edit page: Page, night: Night, night_number: Int) {
  if banter.interlude(night_number, night.outcomes.size) is some(interlude) {
    page.gap()
    page.say(interlude)
  }

  page.gap()
}

// Shows the next line, with the word that it needs.
pub fn show_line(edit page: Page, night: Night) {
  number = night.stake()
  name = if number == night.joke.lines.size { "THE PUNCHLINE" } else { "Line {number}" }
  page.say("--- {name}, for {number} warmth --- {warmth_row(night)}")
  page.item("    ", night.line().text_with(night.line().word))
}

fn warmth_row(night: Night) -> Text {
  Seat.all.map(seat => "{seat.title} {night.warmth_of(seat)}").join(", ")
}

pub fn show_friends_claim(edit page: Page, night: Night) {
  word = night.line().word
  page.say(
    "{night.signer().title} claims {word.gloss()}: a {word.handshape.name}, {word.motion()}."
  )
  show_lookalikes(edit page, word)
}

fn show_lookalikes(edit page: Page, word: Word) {
  others = Handshape.all.filter(handshape => handshape != word.handshape)
  lookalikes = others.map(other => word.with_handshape(other).name)
  page.say("In mittens, it could just as well be {listed(lookalikes, "or")}.")
}

pub fn show_gestures(edit page: Page, signer: Seat, gestures: [Gesture], known: Guide) {
  if gestures.is_empty() { page.item("  ~ ", "{signer.title} gives nothing away.") }
  for gesture in gestures {
    reminder =
      known.meaning_of(gesture).map(meaning => " (Guide: {guide_pages.occasion(meaning)}.)")
    page.item("  ~ ", "{signer.title} {gesture.action}.{reminder else ""}")
  }
}

pub fn ask_for_demand(edit page: Page, night: Night) {
  hand = night.hand(:you).map(card => card.name).join(", ")
  page.say("You hold {hand}. Mitten off? (off, or Enter to let it go)")
}

pub fn show_your_cards(edit page: Page, night: Night) {
  word = night.line().word
  page.say("Your line. {word.gloss()} is a {word.handshape.name}, {word.motion()}.")
  show_lookalikes(edit page, word)
  for slot, card in night.hand(:you) {
    real = night.real_word(slot)
    verdict = if real == word { "the truth" } else { "a bluff: really {real.gloss()}" }
    page.say("  {slot + 1}  {card.name}  {verdict}")
  }

  later = night.view(:you).needed_later.map(handshape => handshape.name)
  if not later.is_empty() { page.say("Your later lines need: {later.join(", ")}.") }
}

pub fn ask_for_card(edit page: Page) {
  page.say("Which card goes in the mitten? (1, 2 or 3, and add big to ham it up)")
}

pub fn show_wrong_motion(edit page: Page, word: Word) {
  page.say("{word.gloss()} is {word.motion()}, and a mitten can't hide that.")
}

pub fn show_card_not_held(edit page: Page) {
  page.say("You don't hold the card for that. Choose one that you do.")
}

pub fn show_not_understood(edit page: Page) {
  page.say("Three blank looks. (Type help for the commands.)")
}

pub fn show_your_claim(edit page: Page, night: Night, slot: Slot, is_big: Bool) {
  card = night.hand(:you)[slot]
  manner = if is_big { "from the shoulders" } else { "with a straight face" }
  page.say("You make a {card.name} in your mitten, and claim {night.line().word.gloss()} {manner}.")
}

// Tells how the line that was just played ended.
pub fn show_outcome(edit page: Page, night: Night, demand: Verdict?) {
  verdict = demand else {
    page.say("The mitten stays on.")
    return
  }

  Verdict { accuser, real, was_bluff, loser, winner, stake, .. } = verdict
  page.say(
    "{accuser.doing("demand")} the mitten off. It's a {real.handshape.name}: {real.gloss()}!"
  )
  if was_bluff {
    page.item("    ", night.joke.lines[stake - 1].text_with(real))
  }

  finding = if was_bluff { "A bluff." } else { "It was true." }
  page.say("{finding} {loser.doing("lose")} {stake} warmth to {winner.in_sentence()}.")
  show_remark(edit page, verdict)
}

fn show_remark(edit page: Page, verdict: Verdict) {
  (speaker, role): (Seat, Role) = if has_signer_last_word(verdict) {
    (verdict.signer, if verdict.was_bluff { :was_caught } else { :was_honest })
  } else {
    (verdict.accuser, if verdict.was_bluff { :caught_one } else { :accused_wrongly })
  }

  friend = friends.friend_at(speaker) else panic("you can't accuse yourself")
  page.say(banter.remark(friend, role, verdict.stake))
}

// You never make the remark. If both players are friends, the last word changes sides every four
// lines, which is once around the circle, so that a signer has it on every other one of their
// lines.
fn has_signer_last_word(verdict: Verdict) -> Bool {
  circles = verdict.stake / cards.seat_count
  verdict.accuser == :you or (verdict.signer != :you and circles % 2 == 0)
}

// Retells the joke so far. A star marks each line that has a wrong word.
pub fn show_joke(edit page: Page, night: Night) {
  page.gap()
  page.say("    {night.joke.title.upper_ascii()}")
  for index, word in night.retold_words() {
    line = night.joke.lines[index]
    page.item(if word == line.word { "    " } else { "  * " }, line.text_with(word))
  }

  page.gap()
}

pub fn show_ending(edit page: Page, night: Night) {
  page.gap()
  page.say("The bus! There is just time to tell it once through, exactly as it came out.")
  show_joke(edit page, night)
  retold = night.retold_words()
  is_wrong = List.filled_by(retold.size, index => retold[index] != night.joke.lines[index].word)
  page.say(banter.review(is_wrong.count(wrong => wrong), is_wrong.last() == true))
  page.say("Warmth: {warmth_row(night)}.")
  page.say(match night.warmest() {
    [winner] => "{winner.doing("get")} the seat over the heater."
    tied => "It's a tie. Squeezed onto the seat over the heater: {listed(tied.map(seat => seat.in_sentence()), "and")}."
  })
}

pub fn show_heater_nights(edit page: Page, nights: Tally) {
  page.say("Heater nights: {tally_row(Seat.all, nights)}.")
}

pub fn show_moults(edit page: Page, moulted: [Seat]) {
  for friend in moulted {
    page.say("{friend.title} has noticed you watching, and will have new habits tomorrow.")
  }
}

pub fn show_winter(edit page: Page, heater_nights: Tally, work: Fieldwork) {
  page.gap()
  show_heater_nights(edit page, heater_nights)
  page.say("Times read: {tally_row(cards.friend_seats, work.reads)}.")
  guide_pages.show_life_list(edit page, work.guide)
  page.gap()
}

fn tally_row(seats: [Seat], tally: Tally) -> Text {
  seats.map(seat => "{seat.title} {tally[Int(seat)]}").join(", ")
}

// Joins two or more names, as in "Ines, Bea and you".
fn listed(names: [Str], conjunction: Str) -> Text {
  last = names.size - 1
  "{names[..last].join(", ")} {conjunction} {names[last]}"
}

pub fn ask_for_another(edit page: Page) {
  page.say("Same stop tomorrow? (yes, or quit to walk home)")
}

pub fn show_goodbye(edit page: Page) { page.say("The goodbyes take another forty minutes.") }
