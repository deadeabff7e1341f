// A plain model of what the player should read. It's told who held and played what, and keeps its
// own score and its own field guide. It shares no code with the screens or the rules, so that they
// can't agree on a mistake. Spacing and line breaks are left to page.tests.
import ./banter { Role }
import ./cards { Hand, Seat }
import ./friends
import ./habits { Gesture, Habit, Meaning }
import ./jokes { Joke, Line }
import ./words { Handshape, Word }

const names: [Str; 4] = ["Ines", "Kofi", "Bea", "You"]
const names_in_sentence: [Str; 4] = ["Ines", "Kofi", "Bea", "you"]

// A gesture that came with an exposed sign.
data Sighting { gesture: Gesture, was_bluff: Bool, was_borne_out: Bool, was_your_demand: Bool }

pub type Referee {
  habits: List<Habit>,
  sightings: List<Sighting> = [],
  worked_out: List<Gesture> = [],
  heater_winners: List<Seat> = [],
  friends_read: List<Seat> = [],
  ever_inked: List<Text> = [],
  joke: Joke,
  night: Int = 1,
  closer: Int = 3,  // The seat that has the punchline.
  told: List<Word> = [],
  warmth: [Int; 4] = [30; 4],
}

pub fn Referee.new(habits: [Habit], joke: Joke) -> Referee { Referee { habits, joke } }

pub fn Referee.start_night(edit self, joke: Joke) {
  closer = (@closer + if @night % 4 == 0 { 2 } else { 1 }) % 4
  self = Referee { ..self, joke, night: @night + 1, closer, told: [], warmth: [30; 4] }
}

// Printed lines as one paragraph.
pub fn flattened(lines: [Str]) -> Text { lines.join(" ").words().list().join(" ") }

fn capitals(word: Word) -> Text { word.name.upper_ascii() }

fn filled_in(line: Line, word: Word) -> Text { "{line.before}{capitals(word)}{line.after}" }

fn how_to_sign(word: Word) -> Text {
  movement = match word.movement {
    :tap => "tapped twice on"
    :circle => "circled on"
    :sweep => "swept across"
  }

  "a {word.handshape.name}, {movement} the {word.place.name}"
}

fn same_in_mittens(claimed: Word) -> List<Word> {
  Word.all.filter(word => word.place == claimed.place and word.movement == claimed.movement)
}

fn made_by(card: Handshape, claimed: Word) -> Word {
  same_in_mittens(claimed).first_where(word => word.handshape == card) else panic("no such sign")
}

fn does(seat: Seat, verb: Str) -> Text {
  "{names[Int(seat)]} {verb}{if seat == :you { "" } else { "s" }}"
}

fn Referee.line(self) -> Line { @joke.lines[@told.size] }

pub fn Referee.signer(self) -> Seat { Seat.all[(@closer + 1 + @told.size) % 4] }

fn Referee.scores(self) -> Text {
  "Ines {@warmth[0]}, Kofi {@warmth[1]}, Bea {@warmth[2]}, You {@warmth[3]}"
}

pub fn Referee.opening(self) -> Text { "=== Night {@night}: {@joke.title} ===" }

// All that comes before the question on a line. `hand` is the player's.
pub fn Referee.claim_screen(self, hand: Hand, gestures: [Gesture]) -> Text {
  (number, word, signer) = (@told.size + 1, @line().word, names[Int(@signer())])
  heading = if number == 16 { "THE PUNCHLINE" } else { "Line {number}" }
  others = same_in_mittens(word).filter(other => other != word).map(other => other.name)
  lookalikes = "In mittens, it could just as well be {others[0]}, {others[1]} or {others[2]}."
  var screen = "{banter.interlude(@night, @told.size) else ""} "
  screen.add("--- {heading}, for {number} warmth --- {@scores()} {filled_in(@line(), word)} ")
  if @signer() == :you {
    screen.add("Your line. {capitals(word)} is {how_to_sign(word)}. {lookalikes} ")
    return screen + @card_list(hand)
  }

  screen.add("{signer} claims {capitals(word)}: {how_to_sign(word)}. {lookalikes} ")
  if gestures.is_empty() { screen.add("~ {signer} gives nothing away.") }
  for gesture in gestures {
    screen.add("~ {signer} {gesture.action}. ")
    if @is_inked(gesture) { screen.add("(Guide: {described(@meaning(gesture)).1}.) ") }
  }

  screen
}

fn Referee.card_list(self, hand: Hand) -> Text {
  var list = "", later = List<Str>()
  for index, card in hand {
    bluff = "a bluff: really {capitals(made_by(card, @line().word))}"
    list.add("{index + 1} {card.name} ")
    list.add(if card == @line().word.handshape { "the truth " } else { "{bluff} " })
  }

  for index in @told.size + 4..16 by 4 { later.push(@joke.lines[index].word.handshape.name) }
  if later.is_empty() { list } else { "{list}Your later lines need: {later.join(", ")}." }
}

pub fn Referee.question(self, hand: Hand) -> Text {
  if @told.size == 16 { return "Same stop tomorrow? (yes, or quit to walk home)" }
  if @signer() == :you {
    return "Which card goes in the mitten? (1, 2 or 3, and add big to ham it up)"
  }

  "You hold {hand[0].name}, {hand[1].name}, {hand[2].name}. Mitten off? (off, or Enter to let it go)"
}

// What really happened on a line. `hand` is the signer's.
pub data Play { hand: Hand, card: Handshape, gestures: List<Gesture>, accuser: Seat? }

// Scores the line, and returns how it should be told. Any remark that fits will do, so it takes the
// one that's in `printed`.
pub fn Referee.settle(edit self, play: Play, printed: Str) -> Text {
  (signer, line, stake) = (@signer(), copy @line(), @told.size + 1)
  var screen = ""
  if signer == :you {
    manner = if play.gestures == [Gesture.big] {
      "from the shoulders"
    } else {
      "with a straight face"
    }

    screen.add(
      "You make a {play.card.name} in your mitten, and claim {capitals(line.word)} {manner}. "
    )
  }

  accuser = play.accuser else {
    @told.push(line.word)
    return screen + "The mitten stays on."
  }

  (real, was_bluff) = (made_by(play.card, line.word), play.card != line.word.handshape)
  (loser, winner) = if was_bluff { (signer, accuser) } else { (accuser, signer) }
  @warmth[Int(loser)] -= stake
  @warmth[Int(winner)] += stake
  @told.push(real)

  screen.add(
    "{does(accuser, "demand")} the mitten off. It's a {play.card.name}: {capitals(real)}! "
  )
  screen.add(if was_bluff { "{filled_in(line, real)} A bluff. " } else { "It was true. " })
  screen.add("{does(loser, "lose")} {stake} warmth to {names_in_sentence[Int(winner)]}. ")
  fitting = remarks_by(signer, if was_bluff { :was_caught } else { :was_honest })
    + remarks_by(accuser, if was_bluff { :caught_one } else { :accused_wrongly })
  screen.add("{fitting.first_where(remark => printed.contains(remark)) else "(a fitting remark)"} ")
  if accuser == :you and was_bluff and play.gestures.any(gesture => @is_inked(gesture)) {
    @friends_read.push(signer)
  }

  for gesture in play.gestures { screen.add(@observe(gesture, play, line.word.handshape)) }
  screen + @work_out(signer, play)
}

// Inks in the signer's fourth gesture as the kind that's left, and returns any news of it.
fn Referee.work_out(edit self, signer: Seat, play: Play) -> Text {
  theirs = Gesture.all.filter(gesture => gesture.owner == signer)
  known = theirs.filter(gesture => @is_inked(gesture)).map(gesture => @meaning(gesture))
  if known.size != 3 { return "" }
  fourth = theirs.first_where(gesture => not @is_inked(gesture)) else panic("a friend has four")
  plain: [Meaning; 3] = [:holding_nothing, :telling_truth, :just_cold]
  meaning = plain.first_where(kind => not known.has(kind)) else Meaning.making(play.card)

  // The handshape tell waits to be seen, and a false alarm can't put an untruth in ink.
  if meaning is :making(_) and (not play.gestures.has(fourth) or meaning != @meaning(fourth)) {
    return ""
  }

  expect meaning == @meaning(fourth)
  @worked_out.push(fourth)
  if not @ever_inked.has(@entry(fourth)) { @ever_inked.push(@entry(fourth)) }
  "+ By elimination: {@entry(fourth)} "
}

fn remarks_by(seat: Seat, role: Role) -> List<Text> {
  friend = friends.friend_at(seat) else return []
  List.filled_by(3, turn => "{banter.remark(friend, role, turn)}")
}

// Notes a gesture on an exposed sign, and returns any news that it makes.
fn Referee.observe(edit self, gesture: Gesture, play: Play, needed: Handshape) -> Text {
  (was_inked, was_known) = (@is_inked(gesture), @is_notorious(gesture))
  was_bluff = play.card != needed
  was_borne_out = gesture.owner != :you and match @meaning(gesture) {
    :holding_nothing => play.hand.all(card => card != needed)
    :telling_truth => not was_bluff
    :making(handshape) => play.card == handshape
    :just_cold => false
  }

  @sightings.push(Sighting {
    gesture,
    was_bluff,
    was_borne_out,
    was_your_demand: play.accuser == Seat.you,
  })

  if @is_inked(gesture) and not was_inked {
    if not @ever_inked.has(@entry(gesture)) { @ever_inked.push(@entry(gesture)) }
    return "+ New in your field guide: {@entry(gesture)} "
  }

  if gesture.owner != :you or was_known or not @is_notorious(gesture) { return "" }

  habit = if gesture == :big { "Signs big" } else { "Keeps a straight face" }
  when = if was_bluff { "when lying" } else { "when telling the truth" }
  "! Bea shows you a page of her own guide: You, juvenile. {habit} {when}. "
}

// Whether the friends are sure of what a gesture means.
fn Referee.is_notorious(self, gesture: Gesture) -> Bool {
  var reputation = 0
  for seen in @sightings_of(gesture) {
    reputation = (reputation + if seen.was_bluff { 1 } else { -1 }).clamp(-2, 2)
  }

  reputation.abs() == 2
}

fn Referee.sightings_of(self, gesture: Gesture) -> List<Sighting> {
  @sightings.filter(seen => seen.gesture == gesture)
}

fn Referee.meaning(self, gesture: Gesture) -> Meaning {
  @habits.first_where(habit => habit.gesture == gesture)?.meaning else panic("no such habit")
}

fn Referee.is_inked(self, gesture: Gesture) -> Bool {
  if gesture.owner == :you { return false }
  if @worked_out.has(gesture) { return true }
  all = @sightings_of(gesture)
  if @meaning(gesture) is :just_cold {
    return all.any(seen => seen.was_bluff) and all.any(seen => not seen.was_bluff)
  }

  all.any(seen => seen.was_borne_out and seen.was_your_demand)
    or all.count(seen => seen.was_borne_out) >= 2
}

fn described(meaning: Meaning) -> (Text, Text) {
  match meaning {
    :holding_nothing => ("winter plumage", "when holding nothing")
    :telling_truth => ("display posture", "when telling the truth")
    :making(shape) => ("distinguishing marks", "when there's a {shape.name} in the mitten")
    :just_cold => ("at roost", "for no reason but the cold")
  }
}

fn Referee.entry(self, gesture: Gesture) -> Text {
  (plumage, when) = described(@meaning(gesture))
  action = "{gesture.action[..1].upper_ascii()}{gesture.action[1..]}"
  "{names[Int(gesture.owner)]}, {plumage}. {action} {when}."
}

pub fn Referee.field_guide(self) -> Text {
  seen = Gesture.all.filter(each => {
    each.owner != :you and (@is_inked(each) or not @sightings_of(each).is_empty())
  })

  var screen = "A FIELD GUIDE TO THE BUS STOP ({seen.count(each => @is_inked(each))} of 12 habits) "
  if seen.is_empty() { screen.add("Blank so far. It fills up as mittens come off.") }
  for gesture in seen {
    if @is_inked(gesture) {
      screen.add("+ {@entry(gesture)} ")
      continue
    }

    bluffs = @sightings_of(gesture).count(each => each.was_bluff)
    truths = @sightings_of(gesture).size - bluffs
    screen.add("? {names[Int(gesture.owner)]} {gesture.action}. In pencil: ")
    screen.add("{bluffs.with_noun("bluff", "bluffs")} and {truths.with_noun("truth", "truths")}. ")
  }

  screen
}

pub fn Referee.retelling(self) -> Text {
  var screen = "{@joke.title.upper_ascii()} "
  for index, word in @told {
    if word != @joke.lines[index].word { screen.add("* ") }
    screen.add("{filled_in(@joke.lines[index], word)} ")
  }

  screen
}

pub fn Referee.winners(self) -> List<Seat> {
  Seat.all.filter(seat => @warmth.max() == @warmth[Int(seat)])
}

fn Referee.heater_nights(self) -> Text {
  won = Seat.all.map(seat => @heater_winners.count(winner => winner == seat))
  "Heater nights: Ines {won[0]}, Kofi {won[1]}, Bea {won[2]}, You {won[3]}."
}

pub fn Referee.winter(self) -> Text {
  reads = Seat.all.map(seat => @friends_read.count(friend => friend == seat))
  in_ink = Gesture.all.filter(each => @is_inked(each)).map(each => @entry(each))
  flattened([
    @heater_nights(),
    "Times read: Ines {reads[0]}, Kofi {reads[1]}, Bea {reads[2]}.",
    "LIFE LIST ({@ever_inked.size} of 75)",
    @ever_inked.map(entry => "{if in_ink.has(entry) { "+" } else { "-" }} {entry}").join(" "),
  ])
}

// Moults each friend who is due, and returns the news. The new habits are random, so it takes them
// from `dealt`, and checks that they're allowed.
fn Referee.moult(edit self, dealt: [Habit]) -> Text {
  var news = ""
  for friend in [Seat.ines, :kofi, :bea] {
    (before, after) = (habits_of(friend, @habits), habits_of(friend, dealt))
    if @friends_read.count(each => each == friend) < 3 {
      expect after == before
      continue
    }

    plumages = after.map(habit => described(habit.meaning).0)
    expect after.map(habit => habit.gesture) == before.map(habit => habit.gesture)
    expect Set.of(plumages).size == 4
    expect [0, 1, 2, 3].count(at => plumages[at] != described(before[at].meaning).0) >= 2
    @friends_read.retain(each => each != friend)
    @sightings.retain(seen => seen.gesture.owner != friend or seen.gesture == :eyebrows)
    @worked_out.retain(gesture => gesture.owner != friend or gesture == :eyebrows)
    news.add("{names[Int(friend)]} has noticed you watching, and will have new habits tomorrow. ")
  }

  @habits = copy dealt
  expect @meaning(:eyebrows) == :holding_nothing
  news
}

fn habits_of(friend: Seat, all: [Habit]) -> List<Habit> {
  all.filter(habit => habit.gesture.owner == friend)
}

// Closes the night, and returns how that should be told. `dealt` is the habits for tomorrow.
pub fn Referee.end_night(edit self, dealt: [Habit]) -> Text {
  @heater_winners.append(@winners())
  wrong = List.filled_by(16, index => @told[index] != @joke.lines[index].word)
  tie = "It's a tie. Squeezed onto the seat over the heater:"
  heater = match @winners().map(seat => names_in_sentence[Int(seat)]) {
    [a, b] => "{tie} {a} and {b}."
    [a, b, c] => "{tie} {a}, {b} and {c}."
    [a, b, c, d] => "{tie} {a}, {b}, {c} and {d}."
    else => "{does(@winners()[0], "get")} the seat over the heater."
  }

  ending = flattened([
    "The bus! There is just time to tell it once through, exactly as it came out.",
    @retelling(),
    banter.review(wrong.count(is_wrong => is_wrong), wrong[15]),
    "Warmth: {@scores()}. {heater}",
    @heater_nights(),
    @field_guide(),
  ])

  "{ending} {@moult(dealt)}"
}
