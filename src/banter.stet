// The friends' remarks and the weather. None of it affects the game.
import ./cards { seat_count }
import ./friends { Friend }

pub const cast = """
  Ines is a tax inspector, and counts everything. Kofi is a baker, and accuses people for the exercise. Bea is eighty-one, fourth-generation Deaf, and has never forgotten anything that anyone did.
  """

// A friend's part in a line whose mitten came off.
pub type Role = caught_one | was_caught | accused_wrongly | was_honest

table remarks(friend: Friend, role: Role) -> [Str; 3] {
  :ines | :caught_one      => [
    "Ines signs, very small and very neat: 'I'll need to see your other years.'",
    "Ines doesn't gloat. She writes down the date.",
    "'I could see it from the bypass,' signs Ines.",
  ]
  :ines | :was_caught      => [
    "'A rounding error,' signs Ines.",
    "Ines inspects her own hand as though it belonged to a client.",
    "'That's how we signed it at my school,' tries Ines. Bea taught there.",
  ]
  :ines | :accused_wrongly => [
    "'It was a routine audit,' signs Ines.",
    "Ines recounts the deck on her fingers, inside her mittens.",
    "Ines apologizes, in a sign about a centimeter across.",
  ]
  :ines | :was_honest      => [
    "Ines holds the handshape up to the lamp for far longer than necessary.",
    "'I have never lied,' signs Ines, 'on a weekday.'",
    "Ines puts her mitten back on, one finger at a time.",
  ]
  :kofi | :caught_one      => [
    "Kofi does a lap of the shelter with both hands waving in the air.",
    "Kofi replays the arrest in slow motion, taking all the parts.",
    "'I had no evidence at all!' signs Kofi, radiant.",
  ]
  :kofi | :was_caught      => [
    "'I mumbled,' signs Kofi. 'It's the wool.'",
    "Kofi shuts his eyes, so that nobody can say anything to him.",
    "'Be honest,' signs Kofi. 'Mine's better.'",
  ]
  :kofi | :accused_wrongly => [
    "'I was only asking if you were warm enough,' signs Kofi.",
    "Kofi mimes his own funeral. It is poorly attended.",
    "Kofi has learned nothing, and signs so.",
  ]
  :kofi | :was_honest      => [
    "Kofi signs BETRAYED so large that a taxi stops.",
    "Kofi seems as surprised as anyone.",
    "Kofi shows his hand to each of you, and then to a passing dog.",
  ]
  :bea  | :caught_one      => [
    "'I've seen better lies from a hearing aid salesman,' signs Bea.",
    "Bea laughs so hard that you feel it through the bench.",
    "Bea proposes a new name sign for the culprit. It will stick.",
  ]
  :bea  | :was_caught      => [
    "'Arthritis,' signs Bea, with perfect fingers.",
    "'That's the old sign,' Bea insists. 'From before you were born.'",
    "Bea signs something that isn't in the dictionary, and won't be.",
  ]
  :bea  | :accused_wrongly => [
    "'You had a guilty look in 2009,' signs Bea.",
    "Bea turns away before anyone can be smug at her.",
    "'Then that's for next time,' signs Bea.",
  ]
  :bea  | :was_honest      => [
    "'Stripping a pensioner,' signs Bea. 'In January.'",
    "Bea offers a mint to everybody else.",
    "'At school they tied my hands,' signs Bea, 'and I was still clearer than you.'",
  ]
}

// A friend's lines are four turns apart, so they go through all three remarks.
pub fn remark(friend: Friend, role: Role, turn: Size) -> Str { remarks(friend, role)[turn % 3] }

const delays: [Str; 6] = [
  "The display says DUE. Then it thinks better of it, and says 14 MIN.",
  "Headlights! It's the gritter. You are all lightly salted.",
  "The loudspeaker makes what is presumably a very helpful announcement.",
  "The streetlamp goes out, and nobody can say a thing. Bea kicks it back on.",
  "A man asks if you can lip-read. All four of you shake your heads.",
  "A bus goes by, warm and golden, and SORRY NOT IN SERVICE.",
]

// A joke goes around the circle four times, with a delay between each time and the next.
const delays_per_night = 3

// What happens at the stop before a line, if anything. There's something after each full circle.
pub fn interlude(night_number: Int, lines_told: Size) -> Str? {
  require night_number >= 1

  if lines_told == 0 or lines_told % seat_count != 0 { return none }
  earlier_delays = (night_number - 1) * delays_per_night + lines_told / seat_count - 1
  delays[earlier_delays % delays.size]
}

pub table review(wrong_words: Int, is_punchline_wrong: Bool) -> Str {
  _     | true => "Nobody understands the ending. Kofi has to be helped onto the bus."
  0     | _    => "Word perfect, as far as anyone can prove. Eight mittens wave in the air."
  1..=3 | _    => "'That's how my mother told it,' signs Bea, 'near enough.'"
  _     | _    => "It's a ruin, and it's the only way that any of you will ever tell it again."
}
