import ./game { Sitting, at_your_line }

test parse {
  ""                     => :blank
  " \t"                  => :blank
  "Mittens  OFF"         => :off
  "o"                    => :unknown
  "y"                    => :yes
  "yes"                  => :yes
  "again"                => :unknown
  "n"                    => :no
  "no"                   => :no
  "pass"                 => :no
  "q"                    => :unknown
  "help"                 => :show(:help)
  "1"                    => :play(:numbered(0), :deadpan)
  "play 3"               => :play(:numbered(2), :deadpan)
  "Fist"                 => :play(:shaped(:fist), :deadpan)
  "LOBSTER"              => :play(:making(:lobster), :deadpan)
  "2 big"                => :play(:numbered(1), :big)
  "play big claw"        => :play(:shaped(:claw), :big)
  "big"                  => :unknown
  "play"                 => :unknown
  "signs"                => :show(:signs)
  "winter"               => :show(:winter)
  "?"                    => :show(:help)
  "quit"                 => :quit
  "0"                    => :unknown
  "4"                    => :unknown
  "-9223372036854775808" => :unknown
  "1 2"                  => :unknown
  "gans"                 => :unknown
}

test "bytes that aren't text are an unknown command" { expect parse([0xff, 0xfe]) == :unknown }

test "no word of the language is also a command" {
  for word in Word.all { expect parse(word.name) == :play(:making(word), :deadpan) }
}

// Every way to drop, add, change or swap a letter.
fn slips_of(text: Str) -> List<Text> {
  var slips = List<Text>()
  for at in 0..=text.size {
    (before, rest) = (text[..at], text[at..])
    after = if rest.is_empty() { rest } else { rest[1..] }
    slips.push("{before}{after}")
    if rest.size >= 2 { slips.push("{before}{rest[1..2]}{rest[..1]}{rest[2..]}") }
    for letter in "abcdefghijklmnopqrstuvwxyz".chars {
      slips.push("{before}{letter}{rest}")
      slips.push("{before}{letter}{after}")
    }
  }

  slips.filter(slip => slip != text)
}

test "a slip of one letter is an unknown command, unless it spells another command" {
  meant = each(
    "off",
    "mitten off",
    "yes",
    "pass",
    "quit",
    "help",
    "guide",
    "joke",
    "signs",
    "winter",
    "fist",
    "goose",
    "1 big",
    "play 2",
  )
  for slip in slips_of(meant) {
    if slip != "mittens off" { expect parse(slip) == :unknown }
  }
}

const keyboard: [Str; 4] = ["1234567890-", "qwertyuiop[", "asdfghjkl;'", "zxcvbnm,.?"]

fn keys_around(key: Str) -> List<Text> {
  row = keyboard.find_where(keys => keys.contains(key)) else panic("no such key")
  column = keyboard[row].find_bytes(key) else panic("no such key")
  var near = List<Text>()
  for keys in keyboard[max(row - 1, 0)..min(row + 2, keyboard.size)] {
    for at in max(column - 1, 0)..min(column + 2, keys.size) { near.push(keys[at..at + 1]) }
  }

  near
}

// A line of one key is only mistyped by hitting a key near it, as well or instead.
fn typos_of(line: Str) -> List<Text> {
  if line.size > 1 { return slips_of(line) }
  keys_around(line).flat_map(key => [key, line + key, key + line])
}

// Every line that does something, leaving out the longer ways to play a card.
fn known_lines() -> List<Text> {
  numbers: List<Text> = ["1", "2", "3"]
  phrases.keys().filter(phrase => not phrase.is_empty())
    + numbers
    + Topic.all.map(topic => "{topic.name}")
    + Handshape.all.map(handshape => "{handshape.name}")
    + Word.all.map(word => "{word.name}")
}

test "a typo does what was meant or nothing, unless it's another card's number" {
  var harmful = List<Text>()
  for meant in known_lines() {
    for typo in typos_of(meant) {
      is_other_number = [meant, typo].all(line => line is "1" | "2" | "3")
      if parse(typo) != :unknown and parse(typo) != parse(meant) and not is_other_number {
        _ = harmful.push_unique("{typo} for {meant}")
      }
    }
  }

  expect harmful == []
}

test "no line but quit is read as quit" (other: Text) {
  for line in known_lines().flat_map(known => typos_of(known) + [known]) + [other] {
    expect (parse(line) == :quit) == (line.trim().lower_ascii() == "quit")
  }
}

test "missing the 1 doesn't end the sitting" {
  var sitting = at_your_line(3)
  _ = sitting.enter("q")
  expect sitting.state() == at_your_line(3).state()
}

test "half of a no doesn't demand the mitten" {
  var sitting = Sitting(3)
  _ = sitting.enter("o")
  expect sitting.state() == Sitting(3).state()
}

test "asking to see a sign again doesn't demand the mitten" {
  var sitting = Sitting(3)
  _ = sitting.enter("again")
  expect sitting.state() == Sitting(3).state()
}
