// A friend's fourth habit is inked in by elimination.
import random
import server/scenarios { run_command, write_file }
import ./cards { Seat }
import ./fieldwork { NewEntries, Sighting, all_but, entries_in }
import ./guide { bluff, truth }
import ./guide_pages
import ./habits { Gesture, Habit, Meaning, Secret }
import ./main { night_of_demands, with_game }
import ./page { Page }
import ./saves { older_save }
import ./transcripts { replay }
import ./words { Handshape }

const nothing_new = NewEntries { borne_out: [], by_elimination: none }

test "a fourth habit that needs no handshape is inked in unseen, and only once" (seed: Int) {
  (signer, is_your_demand) = (each(cards.friend_seats), each(true, false))
  (before, last) = all_but(seed, signer, each(Meaning.holding_nothing, :telling_truth, :just_cold))
  var work = copy before
  expect work.observe(Sighting { signer, gestures: [], secret: truth, is_your_demand })
    == NewEntries { borne_out: [], by_elimination: last }
  expect work.guide.meaning_of(last.gesture) == last.meaning and work.guide.life_list.last() == last

  for secret in [bluff, truth] {
    expect work.observe(Sighting { signer, gestures: [last.gesture], secret, is_your_demand: true })
      == nothing_new
  }
}

test "the handshape tell waits for one sighting, and a false alarm stays in pencil" (seed: Int) {
  signer = each(cards.friend_seats)
  (before, last) = all_but(seed, signer, :making(:beak))
  :making(telltale) = last.meaning else panic("that's another kind")
  var work = copy before
  for card in Handshape.all {
    secret = Secret { hand: [card; 3], card, needed: :beak }
    gestures = if card == telltale { List<Gesture>() } else { [last.gesture] }
    for is_your_demand in [true, false] {
      expect work.observe(Sighting { signer, gestures, secret, is_your_demand }) == nothing_new
    }
  }

  expect entries_in(work).count(entry => entry.starts_with("  ? ")) == 1
  secret = Secret { hand: [telltale; 3], card: telltale, needed: :beak }
  expect work.observe(Sighting { signer, gestures: [last.gesture], secret, is_your_demand: false })
    == NewEntries { borne_out: [], by_elimination: last }
}

test "a fourth habit that's borne out is inked in the usual way" (seed: Int) {
  (before, last) = all_but(seed, :bea, :telling_truth)
  var work = copy before
  seen = Sighting { signer: :bea, gestures: [last.gesture], secret: truth, is_your_demand: true }
  expect work.observe(seen) == NewEntries { borne_out: [last], by_elimination: none }
}

test "an entry by elimination counts for reads from the next line on" (seed: Int) {
  (before, last) = all_but(seed, :kofi, :just_cold)
  var work = copy before
  seen = Sighting { signer: :kofi, gestures: [last.gesture], secret: bluff, is_your_demand: true }
  expect work.observe(seen).by_elimination == last and work.reads == [0, 0, 0, 0]
  expect work.observe(seen) == nothing_new and work.reads == [0, 1, 0, 0]
}

test "a guide that has only Ines's unseen eyebrows isn't called blank" (seed: Int) {
  var work = all_but(seed, :ines, :holding_nothing).0, rng = random.new(seed), page = Page.new()
  for _ in 0..3 {
    _ = work.observe(Sighting {
      signer: :ines,
      gestures: [:scarf],
      secret: bluff,
      is_your_demand: true,
    })
  }

  expect work.moult(edit rng) == [Seat.ines]
  guide_pages.show_guide(edit page, work.guide)
  expect page.lines == [
    "",
    "A FIELD GUIDE TO THE BUS STOP (1 of 12 habits)",
    "  + Ines, winter plumage. Raises her eyebrows early when holding nothing.",
    "",
  ]
}

// The entries in these lines that were announced as worked out.
fn worked_out(printed: Str) -> List<Text> {
  announcements = printed.replace("\n    ", " ").lines()
  announcements.filter_map(line => line.strip_prefix("  + By elimination: ").map(rest => "{rest}"))
}

test "the fourth habit can be Ines's eyebrows, or replace a pencil entry" with scenarios {
  with_game(() => {
    expect worked_out(replay("eyebrows_by_elimination.txt")) == [
      "Ines, winter plumage. Raises her eyebrows early when holding nothing.",
      "Bea, at roost. Shifts her mint to the other cheek for no reason but the cold.",
    ]
  })
}

test "a friend's demand can settle a gesture that's never been seen" with scenarios {
  with_game(() => {
    expect worked_out(replay("unseen_by_elimination.txt"))
      == ["Ines, display posture. Rocks back on one heel when telling the truth."]
  })
}

test "the handshape tell waits for its gesture, even across a save" with scenarios {
  with_game(() => {
    expect worked_out(replay("handshape_tell_waits.txt")).is_empty()
    expect worked_out(replay("handshape_tell_is_seen.txt")) == [
      "Kofi, distinguishing marks. Signs with a lot of elbow when there's a fist in the mitten.",
    ]
  })
}

test "an entry by elimination is shown by its gesture, and leaves in a moult" with scenarios {
  with_game(() => {
    expect worked_out(replay("elimination_then_moult.txt")) == [
      "Kofi, at roost. Glances up the road for the bus for no reason but the cold.",
      "Bea, display posture. Edges out of the lamplight when telling the truth.",
    ]
  })
}

// On line 10, Kofi has three in ink, and puffs out his cheeks over a claw that isn't their tell.
test "a false alarm doesn't ink in the wrong handshape" with scenarios {
  with_game(() => {
    printed = run_command("--seed 35", input: night_of_demands).stdout
    expect printed.count("\n  + Kofi, ") == 3 and not printed.contains("By elimination: Kofi")
    expect printed.contains("  ? Kofi puffs out his cheeks. In pencil: 0 bluffs and 1 truth.\n")
  })
}

test "an older save gets a friend's fourth habit when their mitten next comes off" with scenarios {
  with_game(() => {
    write_file("old.sav", older_save)
    kofis_line = run_command("--save old.sav", input: "off\n").stdout
    expect kofis_line.count("By elimination") == 1 and kofis_line.contains("""
      Kofi seems as surprised as anyone.
        + By elimination: Kofi, display posture. Signs with a lot of elbow when
          telling the truth.
      """)
    expect not run_command("--save old.sav", input: "off\n1\n").stdout.contains("By elimination")
    expect run_command("--save old.sav", input: "off\n").stdout.contains("""
      Ines inspects her own hand as though it belonged to a client.
        + By elimination: Ines, at roost. Holds your eye a beat too long for no
          reason but the cold.
      """)
  })
}
