test "goose, bishop and landlord look identical" {
  expect Word.goose.looks_like(:bishop) and Word.goose.looks_like(:landlord)
  expect not Word.goose.looks_like(:picnic) and not Word.goose.looks_like(:sandwich)
  expect Word.goose.with_handshape(:fist) == :landlord
  expect Word.goose.motion() == "tapped twice on the forehead"
}

test "every motion makes a word with every handshape" {
  for word in Word.all {
    for handshape in Handshape.all {
      real = word.with_handshape(handshape)
      expect real.looks_like(word) and real.handshape == handshape
    }
  }
}

test "every word can follow \"a\"" {
  for word in Word.all { expect not "aeiou".has(word.name[0]) }
}
