$ mittens-off --seed 11
MITTENS OFF

The last bus is late. Under the one streetlamp that works, you and three Deaf
friends are passing a joke around to keep warm.

Ines is a tax inspector, and counts everything. Kofi is a baker, and accuses
people for the exercise. Bea is eighty-one, fourth-generation Deaf, and has
never forgotten anything that anyone did.

A sign is a place, a movement and a handshape, and mittens hide the handshape.
GOOSE, BISHOP and LANDLORD look identical. So on your line, play any card face
down, and claim the word that the joke needs.

Anyone may demand the mitten off. Whoever was wrong loses warmth to whoever
was right, and each line costs more than the last. The warmest of you gets the
seat over the heater. Your friends are full of habits, so watch them. Type
help at any time.

=== Night 1: The Quiet Tenant ===

--- Line 1, for 1 warmth --- Ines 30, Kofi 30, Bea 30, You 30
    A Deaf GOOSE moves to town with one suitcase.
Ines claims GOOSE: a beak, tapped twice on the forehead.
In mittens, it could just as well be bishop, landlord or lobster.
  ~ Ines gives nothing away.
You hold claw, claw, beak. Mitten off? (off, or Enter to let it go)
> of
Three blank looks. (Type help for the commands.)
You hold claw, claw, beak. Mitten off? (off, or Enter to let it go)
> 1
Three blank looks. (Type help for the commands.)
You hold claw, claw, beak. Mitten off? (off, or Enter to let it go)
>   PASS 
The mitten stays on.

--- Line 2, for 2 warmth --- Ines 30, Kofi 30, Bea 30, You 30
    She takes a damp little room behind the CATHEDRAL.
Kofi claims CATHEDRAL: a flat, circled on the wrist.
In mittens, it could just as well be kitchen, prison or swamp.
  ~ Kofi puffs out his cheeks.
  ~ Kofi pulls his hat down.
You hold claw, claw, beak. Mitten off? (off, or Enter to let it go)
>
The mitten stays on.

--- Line 3, for 3 warmth --- Ines 30, Kofi 30, Bea 30, You 30
    There is one rule, no noise, and it is underlined twice by the LANDLORD.
Bea claims LANDLORD: a fist, tapped twice on the forehead.
In mittens, it could just as well be goose, bishop or lobster.
  ~ Bea peers over her glasses.
You hold claw, claw, beak. Mitten off? (off, or Enter to let it go)
>
Ines demands the mitten off. It's a fist: LANDLORD!
It was true. Ines loses 3 warmth to Bea.
'Stripping a pensioner,' signs Bea. 'In January.'

--- Line 4, for 4 warmth --- Ines 27, Kofi 30, Bea 33, You 30
    At midnight she opens the suitcase and takes out an enormous TROMBONE.
Your line. TROMBONE is a claw, circled on the chest.
In mittens, it could just as well be teapot, bath or cannon.
  1  claw  the truth
  2  claw  the truth
  3  beak  a bluff: really TEAPOT
Your later lines need: beak, beak, beak.
Which card goes in the mitten? (1, 2 or 3, and add big to ham it up)
>
Which card goes in the mitten? (1, 2 or 3, and add big to ham it up)
> off
Three blank looks. (Type help for the commands.)
Which card goes in the mitten? (1, 2 or 3, and add big to ham it up)
> 4
Three blank looks. (Type help for the commands.)
Which card goes in the mitten? (1, 2 or 3, and add big to ham it up)
> goose
GOOSE is tapped twice on the forehead, and a mitten can't hide that.
Which card goes in the mitten? (1, 2 or 3, and add big to ham it up)
> bath
You don't hold the card for that. Choose one that you do.
Which card goes in the mitten? (1, 2 or 3, and add big to ham it up)
> fist
You don't hold the card for that. Choose one that you do.
Which card goes in the mitten? (1, 2 or 3, and add big to ham it up)
> big
Three blank looks. (Type help for the commands.)
Which card goes in the mitten? (1, 2 or 3, and add big to ham it up)
> Teapot big
You make a beak in your mitten, and claim TROMBONE from the shoulders.
Ines demands the mitten off. It's a beak: TEAPOT!
    At midnight she opens the suitcase and takes out an enormous TEAPOT.
A bluff. You lose 4 warmth to Ines.
Ines doesn't gloat. She writes down the date.

The display says DUE. Then it thinks better of it, and says 14 MIN.

--- Line 5, for 5 warmth --- Ines 31, Kofi 30, Bea 33, You 26
    She blows into it, as hard as she can, for a WEEK.
Ines claims WEEK: a flat, tapped twice on the wrist.
In mittens, it could just as well be minute, century or tantrum.
  ~ Ines raises her eyebrows early.
  ~ Ines rocks back on one heel.
You hold claw, claw, fist. Mitten off? (off, or Enter to let it go)
> Mittens  OFF
You demand the mitten off. It's a fist: CENTURY!
    She blows into it, as hard as she can, for a CENTURY.
A bluff. Ines loses 5 warmth to you.
'That's how we signed it at my school,' tries Ines. Bea taught there.
  + New in your field guide: Ines, winter plumage. Raises her eyebrows early
    when holding nothing.

--- Line 6, for 6 warmth --- Ines 26, Kofi 30, Bea 33, You 31
    Upstairs, the din shakes the teeth out of a GRANDMOTHER.
Kofi claims GRANDMOTHER: a fist, tapped twice on the chin.
In mittens, it could just as well be sandwich, lawyer or walrus.
  ~ Kofi signs with a lot of elbow.
  ~ Kofi glances up the road for the bus.
You hold claw, claw, fist. Mitten off? (off, or Enter to let it go)
> joke

    THE QUIET TENANT
    A Deaf GOOSE moves to town with one suitcase.
    She takes a damp little room behind the CATHEDRAL.
    There is one rule, no noise, and it is underlined twice by the LANDLORD.
  * At midnight she opens the suitcase and takes out an enormous TEAPOT.
  * She blows into it, as hard as she can, for a CENTURY.

You hold claw, claw, fist. Mitten off? (off, or Enter to let it go)
> y
You demand the mitten off. It's a beak: SANDWICH!
    Upstairs, the din shakes the teeth out of a SANDWICH.
A bluff. Kofi loses 6 warmth to you.
'I mumbled,' signs Kofi. 'It's the wool.'
  + New in your field guide: Kofi, distinguishing marks. Signs with a lot of
    elbow when there's a beak in the mitten.

--- Line 7, for 7 warmth --- Ines 26, Kofi 24, Bea 33, You 37
    Next door, it takes the lid off a FUNERAL.
Bea claims FUNERAL: a claw, circled on the forehead.
In mittens, it could just as well be picnic, wedding or riot.
  ~ Bea smiles like a saint.
You hold claw, claw, fist. Mitten off? (off, or Enter to let it go)
>
The mitten stays on.

--- Line 8, for 8 warmth --- Ines 26, Kofi 24, Bea 33, You 37
    The landlord shouts through the keyhole. She has a quiet SANDWICH.
Your line. SANDWICH is a beak, tapped twice on the chin.
In mittens, it could just as well be lawyer, grandmother or walrus.
  1  claw  a bluff: really WALRUS
  2  claw  a bluff: really WALRUS
  3  fist  a bluff: really GRANDMOTHER
Your later lines need: beak, beak.
Which card goes in the mitten? (1, 2 or 3, and add big to ham it up)
> play claw
You make a claw in your mitten, and claim SANDWICH with a straight face.
The mitten stays on.

Headlights! It's the gritter. You are all lightly salted.

--- Line 9, for 9 warmth --- Ines 26, Kofi 24, Bea 33, You 37
    He tries shouting more slowly, and comes out in a RASH.
Ines claims RASH: a claw, circled on the chin.
In mittens, it could just as well be kiss, receipt or sausage.
  ~ Ines rocks back on one heel.
You hold beak, claw, fist. Mitten off? (off, or Enter to let it go)
> quit
The goodbyes take another forty minutes.
