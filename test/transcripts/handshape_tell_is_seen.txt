$ mittens-off --save kofi.sav
Back at the stop. Night 1: The Quiet Tenant.

--- Line 11, for 11 warmth --- Ines 17, Kofi 21, Bea 33, You 49
    His Grace knocks, thinks again, and opens the door with a BRICK.
Bea claims BRICK: a fist, swept across the wrist.
In mittens, it could just as well be key, letter or kipper.
  ~ Bea peers over her glasses.
  ~ Bea edges out of the lamplight.
You hold claw, flat, fist. Mitten off? (off, or Enter to let it go)
>
Kofi demands the mitten off. It's a claw: KIPPER!
    His Grace knocks, thinks again, and opens the door with a KIPPER.
A bluff. Bea loses 11 warmth to Kofi.
Bea signs something that isn't in the dictionary, and won't be.

--- Line 12, for 12 warmth --- Ines 17, Kofi 32, Bea 22, You 49
    There she sits, purple, in a snowfall of plaster, under one stunned
    PIGEON.
Your line. PIGEON is a beak, swept across the forehead.
In mittens, it could just as well be pancake, crown or wig.
  1  claw  a bluff: really WIG
  2  flat  a bluff: really PANCAKE
  3  fist  a bluff: really CROWN
Your later lines need: beak.
Which card goes in the mitten? (1, 2 or 3, and add big to ham it up)
> 1
You make a claw in your mitten, and claim PIGEON with a straight face.
Ines demands the mitten off. It's a claw: WIG!
    There she sits, purple, in a snowfall of plaster, under one stunned WIG.
A bluff. You lose 12 warmth to Ines.
Ines signs, very small and very neat: 'I'll need to see your other years.'

The loudspeaker makes what is presumably a very helpful announcement.

--- Line 13, for 13 warmth --- Ines 29, Kofi 32, Bea 22, You 37
    'My child, who sold you that thing?' 'A man in mittens, on the BUS.'
Ines claims BUS: a flat, swept across the chest.
In mittens, it could just as well be canoe, tractor or wheelbarrow.
  ~ Ines straightens her scarf.
You hold claw, flat, fist. Mitten off? (off, or Enter to let it go)
>
Bea demands the mitten off. It's a beak: CANOE!
    'My child, who sold you that thing?' 'A man in mittens, on the CANOE.'
A bluff. Ines loses 13 warmth to Bea.
Bea laughs so hard that you feel it through the bench.

--- Line 14, for 14 warmth --- Ines 16, Kofi 32, Bea 35, You 37
    'But why must you keep blowing into it? You have started a RIOT!'
Kofi claims RIOT: a fist, circled on the forehead.
In mittens, it could just as well be picnic, wedding or funeral.
  ~ Kofi puffs out his cheeks. (Guide: for no reason but the cold.)
  ~ Kofi signs with a lot of elbow.
  ~ Kofi glances up the road for the bus. (Guide: when telling the truth.)
You hold claw, flat, fist. Mitten off? (off, or Enter to let it go)
>
Bea demands the mitten off. It's a fist: RIOT!
It was true. Bea loses 14 warmth to Kofi.
'Then that's for next time,' signs Bea.
  + By elimination: Kofi, distinguishing marks. Signs with a lot of elbow when
    there's a fist in the mitten.

--- Line 15, for 15 warmth --- Ines 16, Kofi 46, Bea 21, You 37
    'To cool it down,' she signs, 'and not one drop so far. I want a LAWYER.'
Bea claims LAWYER: a flat, tapped twice on the chin.
In mittens, it could just as well be sandwich, grandmother or walrus.
  ~ Bea shifts her mint to the other cheek.
You hold claw, flat, fist. Mitten off? (off, or Enter to let it go)
> guide

A FIELD GUIDE TO THE BUS STOP (5 of 12 habits)
  + Ines, winter plumage. Raises her eyebrows early when holding nothing.
  ? Ines straightens her scarf. In pencil: 1 bluff and 0 truths.
  ? Ines rocks back on one heel. In pencil: 0 bluffs and 1 truth.
  + Kofi, at roost. Puffs out his cheeks for no reason but the cold.
  + Kofi, distinguishing marks. Signs with a lot of elbow when there's a fist
    in the mitten.
  + Kofi, display posture. Glances up the road for the bus when telling the
    truth.
  + Kofi, winter plumage. Pulls his hat down when holding nothing.
  ? Bea peers over her glasses. In pencil: 1 bluff and 0 truths.
  ? Bea edges out of the lamplight. In pencil: 1 bluff and 0 truths.

You hold claw, flat, fist. Mitten off? (off, or Enter to let it go)
> winter

Heater nights: Ines 0, Kofi 0, Bea 0, You 0.
Times read: Ines 0, Kofi 2, Bea 0.
LIFE LIST (5 of 75)
  + Kofi, display posture. Glances up the road for the bus when telling the
    truth.
  + Ines, winter plumage. Raises her eyebrows early when holding nothing.
  + Kofi, at roost. Puffs out his cheeks for no reason but the cold.
  + Kofi, winter plumage. Pulls his hat down when holding nothing.
  + Kofi, distinguishing marks. Signs with a lot of elbow when there's a fist
    in the mitten.

You hold claw, flat, fist. Mitten off? (off, or Enter to let it go)
> quit
The goodbyes take another forty minutes.
