$ mittens-off --seed 11
MITTENS OFF

The last bus is late. Under the one streetlamp that works, you and three Deaf
friends are passing a joke around to keep warm.

Ines is a tax inspector, and counts everything. Kofi is a baker, and accuses
people for the exercise. Bea is eighty-one, fourth-generation Deaf, and has
never forgotten anything that anyone did.

A sign is a place, a movement and a handshape, and mittens hide the handshape.
GOOSE, BISHOP and LANDLORD look identical. So on your line, play any card face
down, and claim the word that the joke needs.

Anyone may demand the mitten off. Whoever was wrong loses warmth to whoever
was right, and each line costs more than the last. The warmest of you gets the
seat over the heater. Your friends are full of habits, so watch them. Type
help at any time.

=== Night 1: The Quiet Tenant ===

--- Line 1, for 1 warmth --- Ines 30, Kofi 30, Bea 30, You 30
    A Deaf GOOSE moves to town with one suitcase.
Ines claims GOOSE: a beak, tapped twice on the forehead.
In mittens, it could just as well be bishop, landlord or lobster.
  ~ Ines gives nothing away.
You hold claw, claw, beak. Mitten off? (off, or Enter to let it go)
> help

On your line:
  1, 2 or 3   Play that card. Its handshape or its word will do too.
  1 big       Play it big. That tempts your friends to accuse you, until
              they've seen what you mean by it. They keep a guide too.
On a friend's line:
  off         Demand the mitten off. Also yes, y, mitten off or mittens off.
  Enter       Let it go. Another friend may still demand it. Also no, n or
              pass.
After the joke:
  yes         Meet again tomorrow, with your guide. Also y.
  Enter       Only brings the question again. Also no, n or pass.
At any time:
  guide       Your field guide to your friends' habits.
  winter      Heater nights, how often you've read each friend, and your life
              list of every entry ever inked in (+ if it's in ink now, - if
              not).
  joke        The joke so far.
  signs       The dictionary.
  quit        Walk home.

There are four each of beak, flat, fist and claw, and everyone holds three
cards. So the more of a handshape you hold, the likelier it is that a friend
who claims it is bluffing. Your friends count cards too.

Watch what they do as they sign (~). Each has three tells, which are usually
right, and one habit that means nothing. Catch a tell in the act with your own
demand, or see it twice on someone else's, and it's inked into your guide.
Once three of a friend's habits are in ink, the guide works out the fourth as
their mitten comes off, though a handshape tell waits until it's seen with its
handshape.

You read a friend when your own demand catches their bluff while they make a
gesture that's already in ink. A friend with three reads moults when the night
ends: their habits are dealt afresh, and their entries leave your guide. Only
Ines can't help her eyebrows.

Start with --save FILE, and every move is kept in that file. Start the same
way again, and you come back to where you stopped. Without it, nothing is
saved.

You hold claw, claw, beak. Mitten off? (off, or Enter to let it go)
> signs

In mittens                    beak      flat       fist         claw
tapped twice on the forehead  goose     bishop     landlord     lobster
circled on the forehead       picnic    wedding    riot         funeral
swept across the forehead     pigeon    pancake    crown        wig
tapped twice on the chin      sandwich  lawyer     grandmother  walrus
circled on the chin           kiss      receipt    sausage      rash
swept across the chin         song      sermon     threat       burp
tapped twice on the chest     secret    mortgage   heart        ferret
circled on the chest          teapot    bath       cannon       trombone
swept across the chest        canoe     bus        tractor      wheelbarrow
tapped twice on the wrist     minute    week       century      tantrum
circled on the wrist          kitchen   cathedral  prison       swamp
swept across the wrist        key       letter     brick        kipper

You hold claw, claw, beak. Mitten off? (off, or Enter to let it go)
> joke

    THE QUIET TENANT

You hold claw, claw, beak. Mitten off? (off, or Enter to let it go)
> guide

A FIELD GUIDE TO THE BUS STOP (0 of 12 habits)
  Blank so far. It fills up as mittens come off.

You hold claw, claw, beak. Mitten off? (off, or Enter to let it go)
> winter

Heater nights: Ines 0, Kofi 0, Bea 0, You 0.
Times read: Ines 0, Kofi 0, Bea 0.
LIFE LIST (0 of 75)

You hold claw, claw, beak. Mitten off? (off, or Enter to let it go)
> quit
The goodbyes take another forty minutes.
