$ mittens-off --save old.sav
Back at the stop. Night 5: The Quiet Tenant.

--- Line 5, for 5 warmth --- Ines 29, Kofi 26, Bea 31, You 34
    She blows into it, as hard as she can, for a WEEK.
Ines claims WEEK: a flat, tapped twice on the wrist.
In mittens, it could just as well be minute, century or tantrum.
  ~ Ines gives nothing away.
You hold beak, flat, beak. Mitten off? (off, or Enter to let it go)
>
The mitten stays on.

--- Line 6, for 6 warmth --- Ines 29, Kofi 26, Bea 31, You 34
    Upstairs, the din shakes the teeth out of a GRANDMOTHER.
Kofi claims GRANDMOTHER: a fist, tapped twice on the chin.
In mittens, it could just as well be sandwich, lawyer or walrus.
  ~ Kofi glances up the road for the bus.
  ~ Kofi pulls his hat down.
You hold beak, flat, beak. Mitten off? (off, or Enter to let it go)
>
The mitten stays on.

--- Line 7, for 7 warmth --- Ines 29, Kofi 26, Bea 31, You 34
    Next door, it takes the lid off a FUNERAL.
Bea claims FUNERAL: a claw, circled on the forehead.
In mittens, it could just as well be picnic, wedding or riot.
  ~ Bea peers over her glasses.
  ~ Bea edges out of the lamplight.
You hold beak, flat, beak. Mitten off? (off, or Enter to let it go)
>
The mitten stays on.

--- Line 8, for 8 warmth --- Ines 29, Kofi 26, Bea 31, You 34
    The landlord shouts through the keyhole. She has a quiet SANDWICH.
Your line. SANDWICH is a beak, tapped twice on the chin.
In mittens, it could just as well be lawyer, grandmother or walrus.
  1  beak  the truth
  2  flat  a bluff: really LAWYER
  3  beak  the truth
Your later lines need: beak, beak.
Which card goes in the mitten? (1, 2 or 3, and add big to ham it up)
> 1
You make a beak in your mitten, and claim SANDWICH with a straight face.
The mitten stays on.

Headlights! It's the gritter. You are all lightly salted.

--- Line 9, for 9 warmth --- Ines 29, Kofi 26, Bea 31, You 34
    He tries shouting more slowly, and comes out in a RASH.
Ines claims RASH: a claw, circled on the chin.
In mittens, it could just as well be kiss, receipt or sausage.
  ~ Ines raises her eyebrows early. (Guide: when holding nothing.)
You hold fist, flat, beak. Mitten off? (off, or Enter to let it go)
>
Bea demands the mitten off. It's a beak: KISS!
    He tries shouting more slowly, and comes out in a KISS.
A bluff. Ines loses 9 warmth to Bea.
'A rounding error,' signs Ines.

--- Line 10, for 10 warmth --- Ines 20, Kofi 26, Bea 40, You 34
    At last he sends for the only man in town who signs: the BISHOP.
Kofi claims BISHOP: a flat, tapped twice on the forehead.
In mittens, it could just as well be goose, landlord or lobster.
  ~ Kofi pulls his hat down.
You hold fist, flat, beak. Mitten off? (off, or Enter to let it go)
>
The mitten stays on.

--- Line 11, for 11 warmth --- Ines 20, Kofi 26, Bea 40, You 34
    His Grace knocks, thinks again, and opens the door with a BRICK.
Bea claims BRICK: a fist, swept across the wrist.
In mittens, it could just as well be key, letter or kipper.
  ~ Bea peers over her glasses.
You hold fist, flat, beak. Mitten off? (off, or Enter to let it go)
>
The mitten stays on.

--- Line 12, for 12 warmth --- Ines 20, Kofi 26, Bea 40, You 34
    There she sits, purple, in a snowfall of plaster, under one stunned
    PIGEON.
Your line. PIGEON is a beak, swept across the forehead.
In mittens, it could just as well be pancake, crown or wig.
  1  fist  a bluff: really CROWN
  2  flat  a bluff: really PANCAKE
  3  beak  the truth
Your later lines need: beak.
Which card goes in the mitten? (1, 2 or 3, and add big to ham it up)
> 1
You make a fist in your mitten, and claim PIGEON with a straight face.
Bea demands the mitten off. It's a fist: CROWN!
    There she sits, purple, in a snowfall of plaster, under one stunned CROWN.
A bluff. You lose 12 warmth to Bea.
'I've seen better lies from a hearing aid salesman,' signs Bea.
  ! Bea shows you a page of her own guide: You, juvenile. Keeps a straight
    face when lying.

The loudspeaker makes what is presumably a very helpful announcement.

--- Line 13, for 13 warmth --- Ines 20, Kofi 26, Bea 52, You 22
    'My child, who sold you that thing?' 'A man in mittens, on the BUS.'
Ines claims BUS: a flat, swept across the chest.
In mittens, it could just as well be canoe, tractor or wheelbarrow.
  ~ Ines gives nothing away.
You hold fist, flat, beak. Mitten off? (off, or Enter to let it go)
>
Bea demands the mitten off. It's a flat: BUS!
It was true. Bea loses 13 warmth to Ines.
Bea turns away before anyone can be smug at her.

--- Line 14, for 14 warmth --- Ines 33, Kofi 26, Bea 39, You 22
    'But why must you keep blowing into it? You have started a RIOT!'
Kofi claims RIOT: a fist, circled on the forehead.
In mittens, it could just as well be picnic, wedding or funeral.
  ~ Kofi puffs out his cheeks.
You hold fist, flat, beak. Mitten off? (off, or Enter to let it go)
>
The mitten stays on.

--- Line 15, for 15 warmth --- Ines 33, Kofi 26, Bea 39, You 22
    'To cool it down,' she signs, 'and not one drop so far. I want a LAWYER.'
Bea claims LAWYER: a flat, tapped twice on the chin.
In mittens, it could just as well be sandwich, grandmother or walrus.
  ~ Bea gives nothing away.
You hold fist, flat, beak. Mitten off? (off, or Enter to let it go)
>
The mitten stays on.

--- THE PUNCHLINE, for 16 warmth --- Ines 33, Kofi 26, Bea 39, You 22
    'Eighty pounds I paid that man, and it's a terrible TEAPOT.'
Your line. TEAPOT is a beak, circled on the chest.
In mittens, it could just as well be bath, cannon or trombone.
  1  fist  a bluff: really CANNON
  2  flat  a bluff: really BATH
  3  beak  the truth
Which card goes in the mitten? (1, 2 or 3, and add big to ham it up)
> 1
You make a fist in your mitten, and claim TEAPOT with a straight face.
Ines demands the mitten off. It's a fist: CANNON!
    'Eighty pounds I paid that man, and it's a terrible CANNON.'
A bluff. You lose 16 warmth to Ines.
Ines doesn't gloat. She writes down the date.

The bus! There is just time to tell it once through, exactly as it came out.

    THE QUIET TENANT
  * A Deaf LANDLORD moves to town with one suitcase.
    She takes a damp little room behind the CATHEDRAL.
    There is one rule, no noise, and it is underlined twice by the LANDLORD.
    At midnight she opens the suitcase and takes out an enormous TROMBONE.
    She blows into it, as hard as she can, for a WEEK.
    Upstairs, the din shakes the teeth out of a GRANDMOTHER.
    Next door, it takes the lid off a FUNERAL.
    The landlord shouts through the keyhole. She has a quiet SANDWICH.
  * He tries shouting more slowly, and comes out in a KISS.
    At last he sends for the only man in town who signs: the BISHOP.
    His Grace knocks, thinks again, and opens the door with a BRICK.
  * There she sits, purple, in a snowfall of plaster, under one stunned CROWN.
    'My child, who sold you that thing?' 'A man in mittens, on the BUS.'
    'But why must you keep blowing into it? You have started a RIOT!'
    'To cool it down,' she signs, 'and not one drop so far. I want a LAWYER.'
  * 'Eighty pounds I paid that man, and it's a terrible CANNON.'

Nobody understands the ending. Kofi has to be helped onto the bus.
Warmth: Ines 49, Kofi 26, Bea 39, You 6.
Ines gets the seat over the heater.
Heater nights: Ines 4, Kofi 1, Bea 0, You 0.

A FIELD GUIDE TO THE BUS STOP (4 of 12 habits)
  + Ines, winter plumage. Raises her eyebrows early when holding nothing.
  + Ines, distinguishing marks. Straightens her scarf when there's a beak in
    the mitten.
  + Ines, at roost. Holds your eye a beat too long for no reason but the cold.
  + Ines, display posture. Rocks back on one heel when telling the truth.
  ? Kofi puffs out his cheeks. In pencil: 1 bluff and 1 truth.
  ? Bea peers over her glasses. In pencil: 0 bluffs and 1 truth.
  ? Bea shifts her mint to the other cheek. In pencil: 1 bluff and 1 truth.
  ? Bea edges out of the lamplight. In pencil: 0 bluffs and 2 truths.

Same stop tomorrow? (yes, or quit to walk home)
> quit
The goodbyes take another forty minutes.
