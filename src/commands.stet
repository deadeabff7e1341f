// Reads what the player types. What a command does depends on the question that was asked.
import ./cards { Slot }
import ./habits { Gesture }
import ./words { Handshape, Word }

// A card can be named by its number, by its handshape or by the word that it would really make.
pub type Card = numbered(Slot) | shaped(Handshape) | making(Word)

// The things that can be looked at between moves.
pub type Topic = help | signs | joke | guide | winter

pub type Command =
  | blank
  | yes
  | no
  | off
  | play(Card, manner: Gesture)
  | show(Topic)
  | quit
  | unknown

// Every line that is understood, apart from the names of topics and cards. One that makes a move
// has to be in the help, and more than a slip away from any other command.
pub const phrases: Map<Text, Command> = Map.of_pairs([
  ("", :blank),
  ("yes", :yes),
  ("y", :yes),
  ("no", :no),
  ("n", :no),
  ("pass", :no),
  ("off", :off),
  ("mitten off", :off),
  ("mittens off", :off),
  ("quit", :quit),
  ("?", :show(:help)),
])

pub fn parse(line: [u8]) -> Command {
  text = line.utf8() else return :unknown
  lower = text.lower_ascii()
  words = lower.words().list()
  phrase = words.join(" ")
  if phrases.get(phrase) is some(command) { return command }
  if Topic.from_name(phrase) is some(topic) { return :show(topic) }
  parse_play(words) else :unknown
}

fn parse_play(words: [Str]) -> Command? {
  require not words.is_empty()

  match if words[0] == "play" { words[1..] } else { words } {
    [name] => :play(try parse_card(name), :deadpan)
    [name, "big"] | ["big", name] => :play(try parse_card(name), :big)
    else => none
  }
}

fn parse_card(name: Str) -> Card? {
  if Handshape.from_name(name) is some(handshape) { return :shaped(handshape) }
  if Word.from_name(name) is some(word) { return :making(word) }
  number = try name.to_int()
  if 1 <= number <= cards.hand_size { :numbered(number - 1) } else { none }
}
