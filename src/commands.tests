test parse {
  ""                     => :blank
  " \t"                  => :blank
  "Mittens  OFF"         => :off
  "o"                    => :off
  "y"                    => :yes
  "pass"                 => :no
  "1"                    => :play(:numbered(0), :deadpan)
  "play 3"               => :play(:numbered(2), :deadpan)
  "Fist"                 => :play(:shaped(:fist), :deadpan)
  "LOBSTER"              => :play(:making(:lobster), :deadpan)
  "2 big"                => :play(:numbered(1), :big)
  "play big claw"        => :play(:shaped(:claw), :big)
  "big"                  => :unknown
  "play"                 => :unknown
  "signs"                => :show(:signs)
  "?"                    => :show(:help)
  "quit"                 => :quit
  "0"                    => :unknown
  "4"                    => :unknown
  "-9223372036854775808" => :unknown
  "1 2"                  => :unknown
  "gans"                 => :unknown
}

test "bytes that aren't text are an unknown command" { expect parse([0xff, 0xfe]) == :unknown }

test "no word of the language is also a command" {
  for word in Word.all { expect parse(word.name) == :play(:making(word), :deadpan) }
}
