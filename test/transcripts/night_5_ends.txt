$ mittens-off --save stop.sav
Back at the stop. Night 5: The Quiet Tenant.

--- Line 4, for 4 warmth --- Ines 33, Kofi 30, Bea 30, You 27
    At midnight she opens the suitcase and takes out an enormous TROMBONE.
Ines claims TROMBONE: a claw, circled on the chest.
In mittens, it could just as well be teapot, bath or cannon.
  ~ Ines raises her eyebrows early. (Guide: when holding nothing.)
You hold fist, flat, beak. Mitten off? (off, or Enter to let it go)
>
Kofi demands the mitten off. It's a fist: CANNON!
    At midnight she opens the suitcase and takes out an enormous CANNON.
A bluff. Ines loses 4 warmth to Kofi.
Kofi replays the arrest in slow motion, taking all the parts.

The display says DUE. Then it thinks better of it, and says 14 MIN.

--- Line 5, for 5 warmth --- Ines 29, Kofi 34, Bea 30, You 27
    She blows into it, as hard as she can, for a WEEK.
Kofi claims WEEK: a flat, tapped twice on the wrist.
In mittens, it could just as well be minute, century or tantrum.
  ~ Kofi gives nothing away.
You hold fist, flat, beak. Mitten off? (off, or Enter to let it go)
>
The mitten stays on.

--- Line 6, for 6 warmth --- Ines 29, Kofi 34, Bea 30, You 27
    Upstairs, the din shakes the teeth out of a GRANDMOTHER.
Bea claims GRANDMOTHER: a fist, tapped twice on the chin.
In mittens, it could just as well be sandwich, lawyer or walrus.
  ~ Bea shifts her mint to the other cheek.
  ~ Bea edges out of the lamplight.
You hold fist, flat, beak. Mitten off? (off, or Enter to let it go)
>
The mitten stays on.

--- Line 7, for 7 warmth --- Ines 29, Kofi 34, Bea 30, You 27
    Next door, it takes the lid off a FUNERAL.
Your line. FUNERAL is a claw, circled on the forehead.
In mittens, it could just as well be picnic, wedding or riot.
  1  fist  a bluff: really RIOT
  2  flat  a bluff: really WEDDING
  3  beak  a bluff: really PICNIC
Your later lines need: fist, flat.
Which card goes in the mitten? (1, 2 or 3, and add big to ham it up)
> 1
You make a fist in your mitten, and claim FUNERAL with a straight face.
Kofi demands the mitten off. It's a fist: RIOT!
    Next door, it takes the lid off a RIOT.
A bluff. You lose 7 warmth to Kofi.
Kofi replays the arrest in slow motion, taking all the parts.

--- Line 8, for 8 warmth --- Ines 29, Kofi 41, Bea 30, You 20
    The landlord shouts through the keyhole. She has a quiet SANDWICH.
Ines claims SANDWICH: a beak, tapped twice on the chin.
In mittens, it could just as well be lawyer, grandmother or walrus.
  ~ Ines gives nothing away.
You hold claw, flat, beak. Mitten off? (off, or Enter to let it go)
>
Kofi demands the mitten off. It's a fist: GRANDMOTHER!
    The landlord shouts through the keyhole. She has a quiet GRANDMOTHER.
A bluff. Ines loses 8 warmth to Kofi.
'That's how we signed it at my school,' tries Ines. Bea taught there.

Headlights! It's the gritter. You are all lightly salted.

--- Line 9, for 9 warmth --- Ines 21, Kofi 49, Bea 30, You 20
    He tries shouting more slowly, and comes out in a RASH.
Kofi claims RASH: a claw, circled on the chin.
In mittens, it could just as well be kiss, receipt or sausage.
  ~ Kofi gives nothing away.
You hold claw, flat, beak. Mitten off? (off, or Enter to let it go)
>
Bea demands the mitten off. It's a claw: RASH!
It was true. Bea loses 9 warmth to Kofi.
Kofi signs BETRAYED so large that a taxi stops.

--- Line 10, for 10 warmth --- Ines 21, Kofi 58, Bea 21, You 20
    At last he sends for the only man in town who signs: the BISHOP.
Bea claims BISHOP: a flat, tapped twice on the forehead.
In mittens, it could just as well be goose, landlord or lobster.
  ~ Bea peers over her glasses.
  ~ Bea smiles like a saint.
You hold claw, flat, beak. Mitten off? (off, or Enter to let it go)
>
The mitten stays on.

--- Line 11, for 11 warmth --- Ines 21, Kofi 58, Bea 21, You 20
    His Grace knocks, thinks again, and opens the door with a BRICK.
Your line. BRICK is a fist, swept across the wrist.
In mittens, it could just as well be key, letter or kipper.
  1  claw  a bluff: really KIPPER
  2  flat  a bluff: really LETTER
  3  beak  a bluff: really KEY
Your later lines need: flat.
Which card goes in the mitten? (1, 2 or 3, and add big to ham it up)
> 1
You make a claw in your mitten, and claim BRICK with a straight face.
Ines demands the mitten off. It's a claw: KIPPER!
    His Grace knocks, thinks again, and opens the door with a KIPPER.
A bluff. You lose 11 warmth to Ines.
'I could see it from the bypass,' signs Ines.

--- Line 12, for 12 warmth --- Ines 32, Kofi 58, Bea 21, You 9
    There she sits, purple, in a snowfall of plaster, under one stunned
    PIGEON.
Ines claims PIGEON: a beak, swept across the forehead.
In mittens, it could just as well be pancake, crown or wig.
  ~ Ines holds your eye a beat too long. (Guide: for no reason but the cold.)
You hold flat, flat, beak. Mitten off? (off, or Enter to let it go)
>
The mitten stays on.

The loudspeaker makes what is presumably a very helpful announcement.

--- Line 13, for 13 warmth --- Ines 32, Kofi 58, Bea 21, You 9
    'My child, who sold you that thing?' 'A man in mittens, on the BUS.'
Kofi claims BUS: a flat, swept across the chest.
In mittens, it could just as well be canoe, tractor or wheelbarrow.
  ~ Kofi puffs out his cheeks.
You hold flat, flat, beak. Mitten off? (off, or Enter to let it go)
>
Ines demands the mitten off. It's a fist: TRACTOR!
    'My child, who sold you that thing?' 'A man in mittens, on the TRACTOR.'
A bluff. Kofi loses 13 warmth to Ines.
Ines doesn't gloat. She writes down the date.
  + New in your field guide: Kofi, winter plumage. Puffs out his cheeks when
    holding nothing.

--- Line 14, for 14 warmth --- Ines 45, Kofi 45, Bea 21, You 9
    'But why must you keep blowing into it? You have started a RIOT!'
Bea claims RIOT: a fist, circled on the forehead.
In mittens, it could just as well be picnic, wedding or funeral.
  ~ Bea smiles like a saint.
You hold flat, flat, beak. Mitten off? (off, or Enter to let it go)
>
The mitten stays on.

--- Line 15, for 15 warmth --- Ines 45, Kofi 45, Bea 21, You 9
    'To cool it down,' she signs, 'and not one drop so far. I want a LAWYER.'
Your line. LAWYER is a flat, tapped twice on the chin.
In mittens, it could just as well be sandwich, grandmother or walrus.
  1  flat  the truth
  2  flat  the truth
  3  beak  a bluff: really SANDWICH
Which card goes in the mitten? (1, 2 or 3, and add big to ham it up)
> 1
You make a flat in your mitten, and claim LAWYER with a straight face.
Ines demands the mitten off. It's a flat: LAWYER!
It was true. Ines loses 15 warmth to you.
'It was a routine audit,' signs Ines.

--- THE PUNCHLINE, for 16 warmth --- Ines 30, Kofi 45, Bea 21, You 24
    'Eighty pounds I paid that man, and it's a terrible TEAPOT.'
Ines claims TEAPOT: a beak, circled on the chest.
In mittens, it could just as well be bath, cannon or trombone.
  ~ Ines straightens her scarf. (Guide: when there's a beak in the mitten.)
  ~ Ines rocks back on one heel. (Guide: when telling the truth.)
You hold claw, flat, beak. Mitten off? (off, or Enter to let it go)
>
The mitten stays on.

The bus! There is just time to tell it once through, exactly as it came out.

    THE QUIET TENANT
    A Deaf GOOSE moves to town with one suitcase.
    She takes a damp little room behind the CATHEDRAL.
  * There is one rule, no noise, and it is underlined twice by the LOBSTER.
  * At midnight she opens the suitcase and takes out an enormous CANNON.
    She blows into it, as hard as she can, for a WEEK.
    Upstairs, the din shakes the teeth out of a GRANDMOTHER.
  * Next door, it takes the lid off a RIOT.
  * The landlord shouts through the keyhole. She has a quiet GRANDMOTHER.
    He tries shouting more slowly, and comes out in a RASH.
    At last he sends for the only man in town who signs: the BISHOP.
  * His Grace knocks, thinks again, and opens the door with a KIPPER.
    There she sits, purple, in a snowfall of plaster, under one stunned
    PIGEON.
  * 'My child, who sold you that thing?' 'A man in mittens, on the TRACTOR.'
    'But why must you keep blowing into it? You have started a RIOT!'
    'To cool it down,' she signs, 'and not one drop so far. I want a LAWYER.'
    'Eighty pounds I paid that man, and it's a terrible TEAPOT.'

It's a ruin, and it's the only way that any of you will ever tell it again.
Warmth: Ines 30, Kofi 45, Bea 21, You 24.
Kofi gets the seat over the heater.
Heater nights: Ines 3, Kofi 2, Bea 0, You 0.

A FIELD GUIDE TO THE BUS STOP (5 of 12 habits)
  + Ines, winter plumage. Raises her eyebrows early when holding nothing.
  + Ines, distinguishing marks. Straightens her scarf when there's a beak in
    the mitten.
  + Ines, at roost. Holds your eye a beat too long for no reason but the cold.
  + Ines, display posture. Rocks back on one heel when telling the truth.
  + Kofi, winter plumage. Puffs out his cheeks when holding nothing.
  ? Bea peers over her glasses. In pencil: 0 bluffs and 1 truth.
  ? Bea shifts her mint to the other cheek. In pencil: 1 bluff and 1 truth.
  ? Bea edges out of the lamplight. In pencil: 0 bluffs and 2 truths.

Same stop tomorrow? (yes, or quit to walk home)
> no
Same stop tomorrow? (yes, or quit to walk home)
> y

=== Night 6: The Interpreter ===

--- Line 1, for 1 warmth --- Ines 30, Kofi 30, Bea 30, You 30
    Somebody has stolen the king's CROWN.
Bea claims CROWN: a fist, swept across the forehead.
In mittens, it could just as well be pigeon, pancake or wig.
  ~ Bea peers over her glasses.
  ~ Bea shifts her mint to the other cheek.
  ~ Bea edges out of the lamplight.
You hold claw, flat, claw. Mitten off? (off, or Enter to let it go)
> quit
The goodbyes take another forty minutes.
