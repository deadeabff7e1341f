# Mittens Off

A bluffing game for the terminal. The last bus is late, and you and three Deaf friends are passing a
joke around in an invented sign language. A word is a place, a movement and a handshape, and mittens
hide the handshape, so GOOSE, BISHOP and LANDLORD look identical.

    stet build
    tmp/main              # a new sitting
    tmp/main --seed 11    # the same deals and habits every time

## Playing

On your line, play one of your three handshape cards face down (`1`, `2` or `3`), and claim the word
that the joke needs. Type `1 big` to ham it up and tempt an accusation. On a friend's line, type
`off` to demand the mitten, or press Enter to let it go. Whoever was wrong pays the line's number in
warmth to whoever was right. With `--seed 11`, after Enter, Enter, Enter and `1`:

    --- Line 5, for 5 warmth --- Ines 27, Kofi 30, Bea 33, You 30
        She blows into it, as hard as she can, for a WEEK.
    Ines claims WEEK: a flat, tapped twice on the wrist.
    In mittens, it could just as well be minute, century or tantrum.
      ~ Ines raises her eyebrows early.
      ~ Ines rocks back on one heel.
    You hold fist, claw, beak. Mitten off? (off, or Enter to let it go)
    off
    You demand the mitten off. It's a fist: CENTURY!
        She blows into it, as hard as she can, for a CENTURY.
    A bluff. Ines loses 5 warmth to you.
    'That's how we signed it at my school,' tries Ines. Bea taught there.
      + New in your field guide: Ines, winter plumage. Raises her eyebrows early
        when holding nothing.

After sixteen lines the joke is retold with every exposed wrong word left in, and the warmest player
gets the seat over the heater. Then you can meet again tomorrow. The tells that you catch collect in
your field guide, and your friends keep notes on you too. `guide`, `joke`, `signs`, `help` and
`quit` work at any time. Nothing is saved.

## What's proved

- Every exposed word has the place and movement of its claim, and the handshape of a card that its
  signer held. No two words are signed alike, and the deck always has four of each handshape.
- Given the same gestures, reputations and moods, your friends choose the same cards and make the
  same demands, whatever you hold.
- A caught bluffer or a wrong accuser loses exactly the stake to the other, nobody else's warmth
  changes, and the stake rises with every line.
- The words for the retelling are one for each line: the real one if it was exposed, and otherwise
  the one that was claimed.
- A command that isn't understood, or that only shows something, changes nothing in the game.

## What's only tested

- The turn loop passes those rules the right card and accuser, and nobody learns from a mitten that
  stays on.
- Tells follow the real hand, and the guide inks in only real habits. A bot that reads the guide
  wins at least 30 more of 200 nights than one that only counts cards.
- Reading commands, choosing the winner, and all that is printed, including the retelling.

Indexes and arithmetic that the compiler can't prove safe are checked at run time.
