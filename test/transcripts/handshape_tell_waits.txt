$ mittens-off --seed 623 --save kofi.sav
MITTENS OFF

The last bus is late. Under the one streetlamp that works, you and three Deaf
friends are passing a joke around to keep warm.

Ines is a tax inspector, and counts everything. Kofi is a baker, and accuses
people for the exercise. Bea is eighty-one, fourth-generation Deaf, and has
never forgotten anything that anyone did.

A sign is a place, a movement and a handshape, and mittens hide the handshape.
GOOSE, BISHOP and LANDLORD look identical. So on your line, play any card face
down, and claim the word that the joke needs.

Anyone may demand the mitten off. Whoever was wrong loses warmth to whoever
was right, and each line costs more than the last. The warmest of you gets the
seat over the heater. Your friends are full of habits, so watch them. Type
help at any time.

=== Night 1: The Quiet Tenant ===

--- Line 1, for 1 warmth --- Ines 30, Kofi 30, Bea 30, You 30
    A Deaf GOOSE moves to town with one suitcase.
Ines claims GOOSE: a beak, tapped twice on the forehead.
In mittens, it could just as well be bishop, landlord or lobster.
  ~ Ines rocks back on one heel.
You hold claw, flat, fist. Mitten off? (off, or Enter to let it go)
> off
You demand the mitten off. It's a beak: GOOSE!
It was true. You lose 1 warmth to Ines.
'I have never lied,' signs Ines, 'on a weekday.'

--- Line 2, for 2 warmth --- Ines 31, Kofi 30, Bea 30, You 29
    She takes a damp little room behind the CATHEDRAL.
Kofi claims CATHEDRAL: a flat, circled on the wrist.
In mittens, it could just as well be kitchen, prison or swamp.
  ~ Kofi puffs out his cheeks.
  ~ Kofi glances up the road for the bus.
You hold claw, flat, fist. Mitten off? (off, or Enter to let it go)
> off
You demand the mitten off. It's a flat: CATHEDRAL!
It was true. You lose 2 warmth to Kofi.
Kofi shows his hand to each of you, and then to a passing dog.
  + New in your field guide: Kofi, display posture. Glances up the road for
    the bus when telling the truth.

--- Line 3, for 3 warmth --- Ines 31, Kofi 32, Bea 30, You 27
    There is one rule, no noise, and it is underlined twice by the LANDLORD.
Bea claims LANDLORD: a fist, tapped twice on the forehead.
In mittens, it could just as well be goose, bishop or lobster.
  ~ Bea gives nothing away.
You hold claw, flat, fist. Mitten off? (off, or Enter to let it go)
> off
You demand the mitten off. It's a fist: LANDLORD!
It was true. You lose 3 warmth to Bea.
'Stripping a pensioner,' signs Bea. 'In January.'

--- Line 4, for 4 warmth --- Ines 31, Kofi 32, Bea 33, You 24
    At midnight she opens the suitcase and takes out an enormous TROMBONE.
Your line. TROMBONE is a claw, circled on the chest.
In mittens, it could just as well be teapot, bath or cannon.
  1  claw  the truth
  2  flat  a bluff: really BATH
  3  fist  a bluff: really CANNON
Your later lines need: beak, beak, beak.
Which card goes in the mitten? (1, 2 or 3, and add big to ham it up)
> 1
You make a claw in your mitten, and claim TROMBONE with a straight face.
Kofi demands the mitten off. It's a claw: TROMBONE!
It was true. Kofi loses 4 warmth to you.
Kofi mimes his own funeral. It is poorly attended.

The display says DUE. Then it thinks better of it, and says 14 MIN.

--- Line 5, for 5 warmth --- Ines 31, Kofi 28, Bea 33, You 28
    She blows into it, as hard as she can, for a WEEK.
Ines claims WEEK: a flat, tapped twice on the wrist.
In mittens, it could just as well be minute, century or tantrum.
  ~ Ines raises her eyebrows early.
You hold flat, flat, fist. Mitten off? (off, or Enter to let it go)
> off
You demand the mitten off. It's a fist: CENTURY!
    She blows into it, as hard as she can, for a CENTURY.
A bluff. Ines loses 5 warmth to you.
'That's how we signed it at my school,' tries Ines. Bea taught there.
  + New in your field guide: Ines, winter plumage. Raises her eyebrows early
    when holding nothing.

--- Line 6, for 6 warmth --- Ines 26, Kofi 28, Bea 33, You 33
    Upstairs, the din shakes the teeth out of a GRANDMOTHER.
Kofi claims GRANDMOTHER: a fist, tapped twice on the chin.
In mittens, it could just as well be sandwich, lawyer or walrus.
  ~ Kofi puffs out his cheeks.
  ~ Kofi glances up the road for the bus. (Guide: when telling the truth.)
  ~ Kofi pulls his hat down.
You hold flat, flat, fist. Mitten off? (off, or Enter to let it go)
> off
You demand the mitten off. It's a claw: WALRUS!
    Upstairs, the din shakes the teeth out of a WALRUS.
A bluff. Kofi loses 6 warmth to you.
'I mumbled,' signs Kofi. 'It's the wool.'
  + New in your field guide: Kofi, at roost. Puffs out his cheeks for no
    reason but the cold.
  + New in your field guide: Kofi, winter plumage. Pulls his hat down when
    holding nothing.

--- Line 7, for 7 warmth --- Ines 26, Kofi 22, Bea 33, You 39
    Next door, it takes the lid off a FUNERAL.
Bea claims FUNERAL: a claw, circled on the forehead.
In mittens, it could just as well be picnic, wedding or riot.
  ~ Bea shifts her mint to the other cheek.
You hold flat, flat, fist. Mitten off? (off, or Enter to let it go)
>
The mitten stays on.

--- Line 8, for 8 warmth --- Ines 26, Kofi 22, Bea 33, You 39
    The landlord shouts through the keyhole. She has a quiet SANDWICH.
Your line. SANDWICH is a beak, tapped twice on the chin.
In mittens, it could just as well be lawyer, grandmother or walrus.
  1  flat  a bluff: really LAWYER
  2  flat  a bluff: really LAWYER
  3  fist  a bluff: really GRANDMOTHER
Your later lines need: beak, beak.
Which card goes in the mitten? (1, 2 or 3, and add big to ham it up)
> 1
You make a flat in your mitten, and claim SANDWICH with a straight face.
The mitten stays on.

Headlights! It's the gritter. You are all lightly salted.

--- Line 9, for 9 warmth --- Ines 26, Kofi 22, Bea 33, You 39
    He tries shouting more slowly, and comes out in a RASH.
Ines claims RASH: a claw, circled on the chin.
In mittens, it could just as well be kiss, receipt or sausage.
  ~ Ines raises her eyebrows early. (Guide: when holding nothing.)
You hold claw, flat, fist. Mitten off? (off, or Enter to let it go)
>
Kofi demands the mitten off. It's a fist: SAUSAGE!
    He tries shouting more slowly, and comes out in a SAUSAGE.
A bluff. Ines loses 9 warmth to Kofi.
'A rounding error,' signs Ines.

--- Line 10, for 10 warmth --- Ines 17, Kofi 31, Bea 33, You 39
    At last he sends for the only man in town who signs: the BISHOP.
Kofi claims BISHOP: a flat, tapped twice on the forehead.
In mittens, it could just as well be goose, landlord or lobster.
  ~ Kofi puffs out his cheeks. (Guide: for no reason but the cold.)
  ~ Kofi pulls his hat down. (Guide: when holding nothing.)
You hold claw, flat, fist. Mitten off? (off, or Enter to let it go)
> off
You demand the mitten off. It's a beak: GOOSE!
    At last he sends for the only man in town who signs: the GOOSE.
A bluff. Kofi loses 10 warmth to you.
Kofi shuts his eyes, so that nobody can say anything to him.

--- Line 11, for 11 warmth --- Ines 17, Kofi 21, Bea 33, You 49
    His Grace knocks, thinks again, and opens the door with a BRICK.
Bea claims BRICK: a fist, swept across the wrist.
In mittens, it could just as well be key, letter or kipper.
  ~ Bea peers over her glasses.
  ~ Bea edges out of the lamplight.
You hold claw, flat, fist. Mitten off? (off, or Enter to let it go)
> guide

A FIELD GUIDE TO THE BUS STOP (4 of 12 habits)
  + Ines, winter plumage. Raises her eyebrows early when holding nothing.
  ? Ines rocks back on one heel. In pencil: 0 bluffs and 1 truth.
  + Kofi, at roost. Puffs out his cheeks for no reason but the cold.
  + Kofi, display posture. Glances up the road for the bus when telling the
    truth.
  + Kofi, winter plumage. Pulls his hat down when holding nothing.

You hold claw, flat, fist. Mitten off? (off, or Enter to let it go)
> quit
The goodbyes take another forty minutes.
