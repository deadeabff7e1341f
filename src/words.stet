// The invented sign language. A word is a place, a movement and a handshape, and a mitten hides
// only the handshape.

pub type Place = forehead | chin | chest | wrist
pub type Handshape = beak | flat | fist | claw

pub table Movement | participle: Str {
  tap              | "tapped twice on"
  circle           | "circled on"
  sweep            | "swept across"
}

// Every word is a countable noun that starts with a consonant, so any of them can stand in for any
// other in a joke.
pub table Word | place: Place | movement: Movement | handshape: Handshape {
  goose        | :forehead    | :tap               | :beak
  bishop       | :forehead    | :tap               | :flat
  landlord     | :forehead    | :tap               | :fist
  lobster      | :forehead    | :tap               | :claw
  picnic       | :forehead    | :circle            | :beak
  wedding      | :forehead    | :circle            | :flat
  riot         | :forehead    | :circle            | :fist
  funeral      | :forehead    | :circle            | :claw
  pigeon       | :forehead    | :sweep             | :beak
  pancake      | :forehead    | :sweep             | :flat
  crown        | :forehead    | :sweep             | :fist
  wig          | :forehead    | :sweep             | :claw
  sandwich     | :chin        | :tap               | :beak
  lawyer       | :chin        | :tap               | :flat
  grandmother  | :chin        | :tap               | :fist
  walrus       | :chin        | :tap               | :claw
  kiss         | :chin        | :circle            | :beak
  receipt      | :chin        | :circle            | :flat
  sausage      | :chin        | :circle            | :fist
  rash         | :chin        | :circle            | :claw
  song         | :chin        | :sweep             | :beak
  sermon       | :chin        | :sweep             | :flat
  threat       | :chin        | :sweep             | :fist
  burp         | :chin        | :sweep             | :claw
  secret       | :chest       | :tap               | :beak
  mortgage     | :chest       | :tap               | :flat
  heart        | :chest       | :tap               | :fist
  ferret       | :chest       | :tap               | :claw
  teapot       | :chest       | :circle            | :beak
  bath         | :chest       | :circle            | :flat
  cannon       | :chest       | :circle            | :fist
  trombone     | :chest       | :circle            | :claw
  canoe        | :chest       | :sweep             | :beak
  bus          | :chest       | :sweep             | :flat
  tractor      | :chest       | :sweep             | :fist
  wheelbarrow  | :chest       | :sweep             | :claw
  minute       | :wrist       | :tap               | :beak
  week         | :wrist       | :tap               | :flat
  century      | :wrist       | :tap               | :fist
  tantrum      | :wrist       | :tap               | :claw
  kitchen      | :wrist       | :circle            | :beak
  cathedral    | :wrist       | :circle            | :flat
  prison       | :wrist       | :circle            | :fist
  swamp        | :wrist       | :circle            | :claw
  key          | :wrist       | :sweep             | :beak
  letter       | :wrist       | :sweep             | :flat
  brick        | :wrist       | :sweep             | :fist
  kipper       | :wrist       | :sweep             | :claw
}

// No two words are signed in the same way, so a bare hand settles any argument.
claim every a: Word, b: Word {
  if a.looks_like(b) and a.handshape == b.handshape { a == b }
}

// Whether the two words are identical in mittens.
pub fn Word.looks_like(self, other: Word) -> Bool {
  @place == other.place and @movement == other.movement
}

// The word that is really signed by making this word's motion with that handshape.
pub fn Word.with_handshape(self, handshape: Handshape) -> Word {
  claim result.place == @place and result.movement == @movement
  claim result.handshape == handshape

  // The table lists each motion's words together, in the order of the handshapes.
  Word.all[Int(self) - Int(@handshape) + Int(handshape)]
}

// The word in capitals, which is how a sign is written down.
pub fn Word.gloss(self) -> Text { @name.upper_ascii() }

// The part of the sign that shows through a mitten, such as "swept across the chin".
pub fn Word.motion(self) -> Text { "{@movement.participle} the {@place.name}" }
