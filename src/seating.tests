// Which joke is told each night, and who signs which of its lines.
import server/scenarios { run_command, write_file }
import ./main { with_game }
import ./transcripts { replay }

test "a sitting can start with any joke" {
  expect Set.of(List.filled_by(40, seed => Sitting(seed).night().joke.title)).size == 4
}

test "four nights have four jokes, and everyone gets a punchline" (seed: Int) {
  var sitting = Sitting(seed), titles = Set<Text>(), closers = List<Seat>()
  for _ in 0..4 {
    expect Seat.all.all(seat => sitting.night().warmth_of(seat) == 30)
    _ = titles.add(sitting.night().joke.title)
    closers.push(sitting.night().signer_of(15))
    _ = sitting.play_joke("off")

    _ = sitting.enter("yes")
  }

  expect titles.size == 4 and closers == [:you, :ines, :kofi, :bea]
}

test "the jokes keep their order, and the punchline skips a seat as they start again" (seed: Int) {
  var sitting = Sitting(seed), titles = List<Text>(), closers = List<Str>()
  for _ in 0..17 {
    titles.push(sitting.night().joke.title)
    closers.push(sitting.night().signer_of(15).name)
    _ = sitting.play_night("")
  }

  expect titles[4..] == titles[..13]
  expect closers.chunks(4).map(four => four.join(" ")) == [
    "you ines kofi bea",
    "ines kofi bea you",
    "kofi bea you ines",
    "bea you ines kofi",
    "you",
  ]
}

test "in each sixteen nights, you're asked to sign every line of every joke once" (seed: Int) {
  var sitting = Sitting(seed)
  for _ in 0..3 {
    var signed = Set<(Text, Int)>()
    for _ in 0..16 * 17 {
      if sitting.is_your_line() {
        expect signed.add((sitting.night().joke.title, sitting.night().stake()))
      }

      _ = sitting.play_line("yes")
    }

    expect signed.size == jokes.saga.sum(joke => joke.lines.size)
  }
}

test "on night 5 the first joke comes back, and you have other lines of it" with scenarios {
  with_game(() => {
    _ = replay("first_four_nights.txt")
    begun = replay("night_5_begins.txt")
    expect begun.contains("=== Night 5: The Quiet Tenant ===")
    expect begun.contains("Your line. LANDLORD")
    ended = replay("night_5_ends.txt")
    expect ended.contains("Ines claims TEAPOT") and ended.contains("Bea claims CROWN")
  })
}

// The program wrote this before the punchline skipped a seat, so don't make it again. It's from
// seed 11, at line 5 of night 5, which was then seated like night 1.
const save_in_night_5: [u8] = embed "../test/before_reseating.sav"

test "an older save finishes its night as it was seated, and then goes by the table"
    with scenarios {
  with_game(() => {
    write_file("old.sav", save_in_night_5)
    ended = replay("older_night_5_ends.txt")
    expect ended.contains("Your line. TEAPOT")
    next = run_command("--save old.sav", input: "yes\n{"\n1\n\n\n".repeat(4)}").stdout
    expect next.contains("=== Night 6: ") and next.contains("Kofi claims TRACTOR")
  })
}
