$ mittens-off --save stop.sav
Back at the stop. Night 4: The Request Stop.

Same stop tomorrow? (yes, or quit to walk home)
> n
Same stop tomorrow? (yes, or quit to walk home)
> yes

=== Night 5: The Quiet Tenant ===

--- Line 1, for 1 warmth --- Ines 30, Kofi 30, Bea 30, You 30
    A Deaf GOOSE moves to town with one suitcase.
Kofi claims GOOSE: a beak, tapped twice on the forehead.
In mittens, it could just as well be bishop, landlord or lobster.
  ~ Kofi puffs out his cheeks.
You hold claw, flat, beak. Mitten off? (off, or Enter to let it go)
>
The mitten stays on.

--- Line 2, for 2 warmth --- Ines 30, Kofi 30, Bea 30, You 30
    She takes a damp little room behind the CATHEDRAL.
Bea claims CATHEDRAL: a flat, circled on the wrist.
In mittens, it could just as well be kitchen, prison or swamp.
  ~ Bea edges out of the lamplight.
  ~ Bea smiles like a saint.
You hold claw, flat, beak. Mitten off? (off, or Enter to let it go)
>
The mitten stays on.

--- Line 3, for 3 warmth --- Ines 30, Kofi 30, Bea 30, You 30
    There is one rule, no noise, and it is underlined twice by the LANDLORD.
Your line. LANDLORD is a fist, tapped twice on the forehead.
In mittens, it could just as well be goose, bishop or lobster.
  1  claw  a bluff: really LOBSTER
  2  flat  a bluff: really BISHOP
  3  beak  a bluff: really GOOSE
Your later lines need: claw, fist, flat.
Which card goes in the mitten? (1, 2 or 3, and add big to ham it up)
> 1
You make a claw in your mitten, and claim LANDLORD with a straight face.
Ines demands the mitten off. It's a claw: LOBSTER!
    There is one rule, no noise, and it is underlined twice by the LOBSTER.
A bluff. You lose 3 warmth to Ines.
Ines signs, very small and very neat: 'I'll need to see your other years.'

--- Line 4, for 4 warmth --- Ines 33, Kofi 30, Bea 30, You 27
    At midnight she opens the suitcase and takes out an enormous TROMBONE.
Ines claims TROMBONE: a claw, circled on the chest.
In mittens, it could just as well be teapot, bath or cannon.
  ~ Ines raises her eyebrows early. (Guide: when holding nothing.)
You hold fist, flat, beak. Mitten off? (off, or Enter to let it go)
> quit
The goodbyes take another forty minutes.
