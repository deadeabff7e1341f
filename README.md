# Mittens Off

Mittens Off is a bluffing game for the terminal. The last bus is late, and you and three Deaf
friends are passing a joke around in an invented sign language. A word is a place, a movement and a
handshape, and mittens hide the handshape, so GOOSE, BISHOP and LANDLORD look identical. Your
friends have habits that give their bluffs away, and you collect those in a field guide.

Build the game with `stet build`, and start it with `tmp/main`. Add `--seed N` to get the same deals
and habits every time, and `--save FILE` to be able to come back.

## An example

In the examples, you type what follows a `$` or a `>`, and the game prints the rest.

    $ tmp/main --seed 42 --save stop.sav

After a short introduction, Ines signs the first line of the joke, and you catch her out.

    === Night 1: The Quiet Tenant ===

    --- Line 1, for 1 warmth --- Ines 30, Kofi 30, Bea 30, You 30
        A Deaf GOOSE moves to town with one suitcase.
    Ines claims GOOSE: a beak, tapped twice on the forehead.
    In mittens, it could just as well be bishop, landlord or lobster.
      ~ Ines raises her eyebrows early.
    You hold claw, claw, flat. Mitten off? (off, or Enter to let it go)
    > off
    You demand the mitten off. It's a fist: LANDLORD!
        A Deaf LANDLORD moves to town with one suitcase.
    A bluff. Ines loses 1 warmth to you.
    Ines inspects her own hand as though it belonged to a client.
      + New in your field guide: Ines, winter plumage. Raises her eyebrows early
        when holding nothing.

    --- Line 2, for 2 warmth --- Ines 29, Kofi 30, Bea 30, You 31
        She takes a damp little room behind the CATHEDRAL.
    Kofi claims CATHEDRAL: a flat, circled on the wrist.
    In mittens, it could just as well be kitchen, prison or swamp.
      ~ Kofi gives nothing away.
    You hold claw, claw, flat. Mitten off? (off, or Enter to let it go)
    > quit
    The goodbyes take another forty minutes.

When you come back, the same question is waiting.

    $ tmp/main --save stop.sav
    Back at the stop. Night 1: The Quiet Tenant.

    --- Line 2, for 2 warmth --- Ines 29, Kofi 30, Bea 30, You 31
        She takes a damp little room behind the CATHEDRAL.
    Kofi claims CATHEDRAL: a flat, circled on the wrist.
    In mittens, it could just as well be kitchen, prison or swamp.
      ~ Kofi gives nothing away.
    You hold claw, claw, flat. Mitten off? (off, or Enter to let it go)

## Playing a night

Each night has one joke of sixteen lines, which you sign in turn. Everyone starts with 30 warmth and
three secret handshape cards, and the other four cards are the pile.

On your line, type `1`, `2` or `3` to play that card face down and claim the word that the joke
needs. If it's the wrong handshape, you're bluffing. Type `1 big` to ham it up and tempt an
accusation. A played card is swapped for a random one from the pile.

On a friend's line, type `off` to demand the mitten, or press Enter to let it go. You get the first
chance, and then the friends do, in turn after the signer. The first demand settles the line:
whoever was wrong pays the line's number in warmth to whoever was right.

At the end, the joke is retold with every exposed wrong word left in. The warmest player gets the
seat over the heater, and players who tie all get it. Then type `yes` to meet again tomorrow, or
`quit` to walk home. You can type `help`, `signs`, `joke`, `guide`, `winter` or `quit` at any time.

A *sitting* is all the nights of one game. Its four jokes come in turn. The punchline is yours on
the first night, and moves on a seat each night, or two seats when the jokes start around again.

## Learning your friends' habits

Each friend has four gestures, which are marked with `~`. What they mean is dealt for each sitting,
except that Ines's eyebrows always mean that she's holding nothing. As mittens come off, the guide
inks in the habits that you've caught. If a friend's mitten comes off and three of their habits are
in ink, it works out the fourth by elimination, though a tell for a handshape waits until it's seen
with that handshape. Your friends remember how each gesture has lately turned out, yours included.

You *read* a friend when your own demand catches their bluff while they make a gesture that was
already in ink. That counts once a line, and the count carries over between nights. When a night
ends, each friend with three or more reads *moults*. Their reads return to 0, at least two of their
gestures change meaning, and their entries leave your guide, in ink or in pencil, to be earned
again. Only Ines's eyebrows keep their entry.

`winter` shows the heater nights, the reads and your *life list*. That has every different entry
that you've ever inked in, oldest first, out of a possible 75. An entry has a `+` if it's in ink
now, and otherwise a `-`.

## Coming back

`--save FILE` keeps the whole sitting in FILE, which stays under 4 KB. If FILE isn't there, a new
sitting starts. If it is, you're back at the question that was waiting, even after `quit`, and
`--seed` is ignored. Each move is saved before its result is printed, so you can leave however you
like, but you can't take back a move that you've seen. Without `--save`, no file is touched.

If FILE isn't a save, is damaged, is in use by another run or can't be written, the game names it on
standard error, leaves it as it was, and exits with 2. If any of a saved game's output can't be
written, it takes no more moves, says so on standard error, and exits with 101. A move whose result
was lost stays saved.

A symbolic link to a save is followed, and stays a link. A hard link is left behind like a copy,
since each move puts a new file in the old one's place.

## What's proved

`stet prove` proves these rules for every seed and every run of commands. Each names the function or
type in src/ where you'll find its claim. Start from `Game.respond`, which answers each command.

- Every exposed word has the place and movement that were claimed, and the handshape that was played
  (`is_settled`, `Night`).
- Your friends never see your cards. Until a mitten shows a different word or one of them draws a
  different card, they do the same whichever cards you hold or play
  (`friends_never_see_your_cards`).
- The right player pays the line's number to the other, and nobody else's warmth changes. Just the
  warmest get a heater night (`is_settled`, `Game.has_counted_heater`).
- No card appears or vanishes, and you only play one that you hold and named (`Deck`, `is_swapped`,
  `Game.slot_of`).
- The code that picks a friend's tells is given their real hand (`Game.has_real_tells`).
- Whatever is in ink is a habit that the friend has now (`Fieldwork`), and the life list never loses
  an entry (`Game.respond`).
- Elimination and reads happen just when they should, as described above (`Fieldwork.observe`).
- Just the friends with three or more reads moult, and only a moult changes a habit or removes ink
  (`Game.has_played_line`, `Fieldwork.has_moulted_from`).
- Your friends' memories last for the sitting, and only change when a mitten comes off
  (`Game.has_played_line`, `Game.has_started_next_night`).
- You sign every line of every joke once in any sixteen nights in a row, unless an older save seated
  some of them (`start_night`, `you_sign_every_line_once`).
- Only `quit` ends the sitting, and only a move changes the game (`Game.respond`).
- The joke is finished unless you quit, and is retold with just the exposed words changed
  (`Game.is_in_step`, `Night.retold_words`).
- With a save, the code that prints a move's result waits for the save to be written
  (`save_and_print`), and no command is taken until all the output is known to be written (`play`).

Apart from the last, these proofs start once a line has been read as a command, and stop before
anything is printed or saved. They don't rule out a crash or a moult that never finishes, and they
take the random number library on trust.

## What's only tested

`stet test --scripts` runs the tests, which are in src/, in files that are named for their subjects.

- How typed lines are read as commands, typos included, is only tested.
- So is all that's printed. A referee with its own score and guide checks random sittings word for
  word, and test/transcripts has whole runs, line by line.
- Tests alone check that a save holds the whole game, that it survives kills, power cuts, failing
  disks and other runs, that older saves open, and that a refusal gives the real reason.
- They also check what the tells mean, how often they show, what it takes to ink one in, and that
  learning them wins more nights.
- Whom the friends suspect, which card they spare for a bluff, and that the deal is fair are only
  tested too.

As it runs, the game checks any index, sum or `require` that the compiler couldn't prove safe. When
it opens a save, it checks the checksum, that the deck is whole, that the ink is true and that the
question fits the line.
