// The introduction, the rules and the dictionary.
import unicode
import ./banter
import ./page { Page }
import ./words { Handshape, Word }

pub fn show_introduction(edit page: Page) {
  page.say("MITTENS OFF")
  page.gap()
  page.say("""
    The last bus is late. Under the one streetlamp that works, you and three Deaf friends are passing a joke around to keep warm.

    {banter.cast}

    A sign is a place, a movement and a handshape, and mittens hide the handshape. GOOSE, BISHOP and LANDLORD look identical. So on your line, play any card face down, and claim the word that the joke needs.

    Anyone may demand the mitten off. Whoever was wrong loses warmth to whoever was right, and each line costs more than the last. The warmest of you gets the seat over the heater. Your friends are full of habits, so watch them. Type help at any time.
    """)
}

pub fn show_help(edit page: Page) {
  page.gap()
  page.say("On your line:")
  page.item("  1, 2 or 3   ", "Play that card. Its handshape or its word will do too.")
  page.item(
    "  1 big       ",
    "Play it big. That tempts your friends to accuse you, until they've seen what you mean by it. They keep a guide too.",
  )
  page.say("On a friend's line:")
  page.item("  off         ", "Demand the mitten off. Also yes, y, mitten off or mittens off.")
  page.item("  Enter       ", "Let it go. Another friend may still demand it. Also no, n or pass.")
  page.say("After the joke:")
  page.item("  yes         ", "Meet again tomorrow, with your guide. Also y.")
  page.item("  Enter       ", "Only brings the question again. Also no, n or pass.")
  page.say("At any time:")
  page.item("  guide       ", "Your field guide to your friends' habits.")
  page.item(
    "  winter      ",
    "Heater nights, how often you've read each friend, and your life list of every entry ever inked in (+ if it's in ink now, - if not).",
  )
  page.item("  joke        ", "The joke so far.")
  page.item("  signs       ", "The dictionary.")
  page.item("  quit        ", "Walk home.")
  page.gap()
  page.say("""
    There are four each of beak, flat, fist and claw, and everyone holds three cards. So the more of a handshape you hold, the likelier it is that a friend who claims it is bluffing. Your friends count cards too.

    Watch what they do as they sign (~). Each has three tells, which are usually right, and one habit that means nothing. Catch a tell in the act with your own demand, or see it twice on someone else's, and it's inked into your guide. Once three of a friend's habits are in ink, the guide works out the fourth as their mitten comes off, though a handshape tell waits until it's seen with its handshape.

    You read a friend when your own demand catches their bluff while they make a gesture that's already in ink. A friend with three reads moults when the night ends: their habits are dealt afresh, and their entries leave your guide. Only Ines can't help her eyebrows.

    Start with --save FILE, and every move is kept in that file. Start the same way again, and you come back to where you stopped. Without it, nothing is saved.
    """)
  page.gap()
}

pub fn show_signs(edit page: Page) {
  var rows: List<List<Text>> = [["In mittens"] + Handshape.all.map(shape => "{shape.name}")]
  for word in Word.all.filter(each => each.handshape == :beak) {
    rows.push([word.motion()] + Handshape.all.map(shape => "{word.with_handshape(shape).name}"))
  }

  page.gap()
  for row in unicode.format_table(rows, []).lines() { page.say(row) }
  page.gap()
}
