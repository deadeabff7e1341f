test parse {
  ""                     => :blank
  " \t"                  => :blank
  "Mittens  OFF"         => :off
  "o"                    => :off
  "y"                    => :yes
  "yes"                  => :yes
  "again"                => :yes
  "n"                    => :no
  "no"                   => :no
  "pass"                 => :no
  "q"                    => :quit
  "help"                 => :show(:help)
  "1"                    => :play(:numbered(0), :deadpan)
  "play 3"               => :play(:numbered(2), :deadpan)
  "Fist"                 => :play(:shaped(:fist), :deadpan)
  "LOBSTER"              => :play(:making(:lobster), :deadpan)
  "2 big"                => :play(:numbered(1), :big)
  "play big claw"        => :play(:shaped(:claw), :big)
  "big"                  => :unknown
  "play"                 => :unknown
  "signs"                => :show(:signs)
  "?"                    => :show(:help)
  "quit"                 => :quit
  "0"                    => :unknown
  "4"                    => :unknown
  "-9223372036854775808" => :unknown
  "1 2"                  => :unknown
  "gans"                 => :unknown
}

test "bytes that aren't text are an unknown command" { expect parse([0xff, 0xfe]) == :unknown }

test "no word of the language is also a command" {
  for word in Word.all { expect parse(word.name) == :play(:making(word), :deadpan) }
}

// Every way to drop, add, change or swap a letter.
fn slips_of(text: Str) -> List<Text> {
  var slips = List<Text>()
  for at in 0..=text.size {
    (before, rest) = (text[..at], text[at..])
    after = if rest.is_empty() { rest } else { rest[1..] }
    slips.push("{before}{after}")
    if rest.size >= 2 { slips.push("{before}{rest[1..2]}{rest[..1]}{rest[2..]}") }
    for letter in "abcdefghijklmnopqrstuvwxyz".chars {
      slips.push("{before}{letter}{rest}")
      slips.push("{before}{letter}{after}")
    }
  }

  slips.filter(slip => slip != text)
}

test "a slip of one letter is an unknown command, unless it spells another command" {
  meant = each(
    "off",
    "mitten off",
    "yes",
    "pass",
    "quit",
    "help",
    "guide",
    "joke",
    "signs",
    "fist",
    "goose",
    "1 big",
    "play 2",
  )
  for slip in slips_of(meant) {
    if slip != "mittens off" { expect parse(slip) == :unknown }
  }
}
