# Mittens Off

A bluffing game for the terminal. The last bus is late, and you and three Deaf friends are passing a
joke around in an invented sign language. A word is a place, a movement and a handshape, and mittens
hide the handshape, so GOOSE, BISHOP and LANDLORD look identical.

    stet build
    tmp/main                  # a new sitting
    tmp/main --seed 11        # the same deals and habits every time
    tmp/main --save stop.sav  # a sitting that you can come back to

## Playing

On your line, play one of your three handshape cards face down (`1`, `2` or `3`), and claim the word
that the joke needs. Type `1 big` to ham it up and tempt an accusation. On a friend's line, type
`off` to demand the mitten, or press Enter to let it go. Whoever was wrong pays the line's number in
warmth to whoever was right. With `--seed 11`, after Enter, Enter, Enter and `1`:

    --- Line 5, for 5 warmth --- Ines 27, Kofi 30, Bea 33, You 30
        She blows into it, as hard as she can, for a WEEK.
    Ines claims WEEK: a flat, tapped twice on the wrist.
    In mittens, it could just as well be minute, century or tantrum.
      ~ Ines raises her eyebrows early.
      ~ Ines rocks back on one heel.
    You hold fist, claw, beak. Mitten off? (off, or Enter to let it go)
    off
    You demand the mitten off. It's a fist: CENTURY!
        She blows into it, as hard as she can, for a CENTURY.
    A bluff. Ines loses 5 warmth to you.
    'That's how we signed it at my school,' tries Ines. Bea taught there.
      + New in your field guide: Ines, winter plumage. Raises her eyebrows early
        when holding nothing.

After sixteen lines the joke is retold with every exposed wrong word left in, and the warmest player
gets the seat over the heater. Then type `yes` to meet again tomorrow, or `quit` to walk home. The
tells that you catch collect in your field guide, and your friends keep notes on you too. `guide`,
`winter`, `joke`, `signs`, `help` and `quit` work at any time.

The four jokes come in turn. The punchline is yours on the first night, and moves on a seat each
night, or two when the jokes start around again. So in sixteen nights, you sign every line of every
joke.

When a friend's mitten comes off and three of their four habits are in ink, the guide inks in the
fourth by elimination, though a handshape tell waits until a mitten comes off with both its gesture
and its handshape.

## Moulting

You *read* a friend when your own demand catches their bluff while they make a gesture that was
already inked in. That counts once a line, and counts carry over between nights. When a night ends,
each friend with three or more reads notices, and moults. Their reads return to 0, their habits are
dealt afresh, and their entries leave your guide, to be earned again. Only Ines's eyebrows keep
their meaning and their entry.

The life list has every different entry that you've ever inked in, oldest first, out of a possible
75. `winter` shows it, with your reads and how many nights each player has had the heater:

    Heater nights: Ines 0, Kofi 0, Bea 0, You 0.
    Times read: Ines 0, Kofi 0, Bea 0.
    LIFE LIST (1 of 75)
      + Ines, winter plumage. Raises her eyebrows early when holding nothing.

An entry has a `+` if it's inked in now, and otherwise a `-`.

## Saving

`--save FILE` keeps the whole sitting in FILE, which stays under 4 KB. If FILE isn't there, a new
sitting starts. If it is, you're back at the question that was waiting, and `--seed` is ignored.
Each move is saved before its result is printed, so leave however you like, but you can't take back
a move that you've seen. Without `--save`, no file is touched.

If FILE is a symbolic link, it's followed. But each move puts a new file in the old one's place, so
a hard link to a save is left behind, like a copy.

If FILE isn't a save, is damaged, is in use by another run or can't be written, the game names it on
standard error, leaves it as it was, and exits with 2. If a saved game's output can't be written, it
takes no more moves, says so on standard error, and exits with 101. The one move whose result was
lost stays saved.

## What's proved

These hold for every seed and every run of commands. Most are claims on `Game.respond`, which main
calls for each line that you type. src/turns.stet defines their terms.

- **Claims fit.** Every exposed word has the place and movement of its claim, and the handshape of
  the card that its signer put down. No two words are signed alike.
- **Your friends never see your cards.** Take two games that differ only in your hand, the pile and
  the card that you play. The same friend demands the mitten in both, or nobody does. Their cards,
  gestures, moods, memories and moults also stay the same, until a mitten shows a different word or
  one of them draws a different card from the pile. The proof is in src/secrecy.stet.
- **The right player pays.** You get the first chance to demand, and then the first friend after the
  signer who wants to. A caught bluffer or a wrong accuser loses exactly the line's number in warmth
  to the other, and nobody else's warmth changes. Everyone starts each night with 30, and the
  winners are exactly the warmest. Each of them gets one heater night, and nobody else does.
- **No card appears or vanishes.** The deck always has four of each handshape. You play the card
  that you named, and only if you hold it. A played card changes places with one that's drawn blind
  from the pile, and no other card moves.
- **The code that picks a friend's tells is given their real hand,** the card in their mitten and
  their present habits. That the tells follow from those is only tested.
- **Each gesture has one meaning,** and each friend has one habit of each kind. The code that tells
  one kind from another, here and in a moult, is only tested.
- **Whatever the guide has in ink is a habit that the friend has now.** It's also on the life list,
  which has each entry once, and is only ever added to, at its end.
- **The fourth habit is inked in by elimination** just when a friend's mitten comes off and their
  other three are in ink, counting any from that line. A handshape tell also needs its gesture and
  its handshape on that line.
- **Any other habit is only inked in on a line where its gesture was made.** The friend's cards must
  also bear it out, but judging that is only tested.
- **A read is counted** just when your own demand catches a friend's bluff while they make a gesture
  that was already inked in, and once for that line.
- **Just the friends with three or more reads moult,** when a night ends. Their reads return to 0,
  at least two of their gestures change meaning, and their entries leave the guide, ink and pencil.
  Ines's eyebrows, and the other friends' habits, entries and reads, stay as they were. Nothing else
  changes a habit or removes ink. Apart from moults, the guide only changes when a friend's mitten
  comes off.
- **Your friends' memories last for the sitting,** even through a moult. They keep a reputation for
  each gesture. When a mitten comes off with that gesture, it moves one step toward bluff or truth,
  up to a limit, and nothing else changes it. A sitting starts with no reputations and no ink.
- **You sign every line of every joke,** exactly once in any sixteen nights in a row. Each night
  starts with the joke and the seating that its number calls for, and the turn goes around from
  there. This leaves out any nights that an earlier version seated.
- **The joke is finished.** Unless you quit, a night goes on to the punchline. The retelling has a
  word for each line: the real one if it was exposed, and otherwise the one that was claimed.
- **Only `quit` ends the sitting.** No other command does, whatever the question.
- **Only a move changes the game.** A command that isn't understood, only shows something, answers
  another question or names a card that you can't play changes nothing.
- **The save comes first.** With `--save`, the code that prints a move's result waits until the save
  has been written. That every move goes through that code, and that the file then holds that move,
  are only tested.
- **A saved game doesn't play on unseen.** With `--save`, no command is taken until all that has
  been printed is known to be written. That each move's result is printed, and what the game says
  and exits with when it can't be, are only tested.

Apart from those last two, the proofs start once a typed line has been read as a command, and stop
before anything is printed or saved. So it's only tested that your guide, your life list and the
rest come back from a save. The proofs don't rule out a crash, or a moult that never finishes, and
they take the random number library on trust.

## What's only tested

- **All that is printed.** A referee (src/referee.tests) keeps its own score and its own guide, and
  checks each screen of random five-night sittings word for word: claims, card lists, who pays whom,
  warmth, the retelling, the heater, the guide, the moults and `winter`. The dictionary, the
  wrapping and whose remark is whose have tests of their own. Each command in `help` does what it
  says there, but the introduction and the advice in `help` aren't checked.
- **That stopping and coming back changes nothing,** after any command, and shows the waiting line
  as it was first shown.
- **The save file:** that a kill, a power cut or a failing disk leaves it just before or just after
  a move, that two runs never share it, that a damaged one is refused and left alone, that a refusal
  gives the real reason, and that it's still small after 30,000 commands. One that was made before
  elimination opens at the same place, with the same guide, and one from before the present seating
  finishes its night as it was seated.
- That until the first moult, seeds play as they did before there were moults, apart from entries by
  elimination, the question after the joke and the seating from night 5 on.
- That the life list can be finished.
- **Reading commands:** that a slip of one key does what was meant or nothing, unless it's another
  card's number, that no other line is read as `quit`, and that no word but a card's name makes a
  move unless `help` offers it.
- That main prints just what one game says, and plays on until `quit` or the end of the input.
- **What the tells mean and how often they show,** and how many sightings it takes to ink one in. A
  bot that reads the guide wins at least 30 more of 200 nights than one that only counts cards.
- **How the friends judge:** counting cards, bait, reputations, growing suspicion, knowing what
  their later lines need, and which card they spare for a bluff.
- That the deal is fair, and that habits and the first joke vary.

## What's checked at run time

Indexes and arithmetic that the compiler can't prove safe, and the `require` lines, such as that
nobody accuses themselves and that no line is played after the punchline.

A save is checked when it's read: its checksum, that its deck is whole, that its ink is true, and
that its question fits its line.
