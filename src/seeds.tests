// A seed must keep playing the same way, or a saved sitting would go on differently after an
// update. test/seed_7.txt pins forty nights of one. It has just what the referee can't work out:
// what was left to chance or to the friends, and their banter. The referee checks the rest.
import ./screens { Refereed }

const pinned: [u8] = embed "../test/seed_7.txt"

// Lets a friend's line go or plays the first card, and adds a row on how that went to the record.
fn record_line(edit refereed: Refereed, edit record: List<Text>) -> List<Text> {
  night = refereed.sitting.night()
  gestures = refereed.sitting.friends_sign()?.gestures else []
  printed = refereed.play_line("")

  hand = night.hand(:you).map(card => card.name).join(" ")
  tells = gestures.map(gesture => " {gesture.name}").join("")
  var row = "{night.stake()} [{hand}] {night.signer().title}{tells}"
  if refereed.sitting.night().outcomes.last() is some(:exposed(accuser, real)) {
    verdict = printed.find_where(line => line.contains(" warmth to ")) else panic("nobody paid")
    row.add(" / {accuser.title} exposes {real.gloss()} / {printed[verdict + 1]}")
  }

  record.push(row)
  printed
}

test "a seed keeps its cards, tells, demands and banter for forty nights" {
  var record: List<Text> = ["line [your hand] signer and gestures / demand / remark"]
  var refereed = Refereed(7), printed = List<Text>()
  for number in 1..=40 {
    record.push("Night {number}: {refereed.sitting.night().joke.title}")
    for _ in 0..16 { printed.append(record_line(edit refereed, edit record)) }

    // The review of the joke comes just before the final score.
    score = printed.find_last_where(line => line.starts_with("Warmth: ")) else panic("no score")
    record.push(printed[score - 1])
    refereed.start_next_night()
  }

  expect printed.any(line => line.starts_with("  + By elimination: "))
  expect "{record.join("\n")}\n" == pinned.utf8_lossy()
}
