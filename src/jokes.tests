import ./words { Handshape }

test "a line takes any word in its gap" {
  line = saga[0].lines[0]
  expect line.word == :goose
  expect line.text_with(:lobster) == "A Deaf LOBSTER moves to town with one suitcase."
}

test "every joke gives each of the four players four lines" {
  for joke in saga { expect joke.lines.size == 16 }
}

test "every joke needs every handshape, so no card is useless" {
  for joke in saga {
    for handshape in Handshape.all {
      expect 3 <= joke.lines.count(line => line.word.handshape == handshape) <= 5
    }
  }
}

test "no line has a second gap" {
  for joke in saga { expect joke.lines.all(line => not line.after.has('[')) }
}
