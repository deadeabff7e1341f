$ mittens-off --seed 11 --save stop.sav
MITTENS OFF

The last bus is late. Under the one streetlamp that works, you and three Deaf
friends are passing a joke around to keep warm.

Ines is a tax inspector, and counts everything. Kofi is a baker, and accuses
people for the exercise. Bea is eighty-one, fourth-generation Deaf, and has
never forgotten anything that anyone did.

A sign is a place, a movement and a handshape, and mittens hide the handshape.
GOOSE, BISHOP and LANDLORD look identical. So on your line, play any card face
down, and claim the word that the joke needs.

Anyone may demand the mitten off. Whoever was wrong loses warmth to whoever
was right, and each line costs more than the last. The warmest of you gets the
seat over the heater. Your friends are full of habits, so watch them. Type
help at any time.

=== Night 1: The Quiet Tenant ===

--- Line 1, for 1 warmth --- Ines 30, Kofi 30, Bea 30, You 30
    A Deaf GOOSE moves to town with one suitcase.
Ines claims GOOSE: a beak, tapped twice on the forehead.
In mittens, it could just as well be bishop, landlord or lobster.
  ~ Ines gives nothing away.
You hold claw, claw, beak. Mitten off? (off, or Enter to let it go)
>
The mitten stays on.

--- Line 2, for 2 warmth --- Ines 30, Kofi 30, Bea 30, You 30
    She takes a damp little room behind the CATHEDRAL.
Kofi claims CATHEDRAL: a flat, circled on the wrist.
In mittens, it could just as well be kitchen, prison or swamp.
  ~ Kofi puffs out his cheeks.
  ~ Kofi pulls his hat down.
You hold claw, claw, beak. Mitten off? (off, or Enter to let it go)
>
The mitten stays on.

--- Line 3, for 3 warmth --- Ines 30, Kofi 30, Bea 30, You 30
    There is one rule, no noise, and it is underlined twice by the LANDLORD.
Bea claims LANDLORD: a fist, tapped twice on the forehead.
In mittens, it could just as well be goose, bishop or lobster.
  ~ Bea peers over her glasses.
You hold claw, claw, beak. Mitten off? (off, or Enter to let it go)
>
Ines demands the mitten off. It's a fist: LANDLORD!
It was true. Ines loses 3 warmth to Bea.
'Stripping a pensioner,' signs Bea. 'In January.'

--- Line 4, for 4 warmth --- Ines 27, Kofi 30, Bea 33, You 30
    At midnight she opens the suitcase and takes out an enormous TROMBONE.
Your line. TROMBONE is a claw, circled on the chest.
In mittens, it could just as well be teapot, bath or cannon.
  1  claw  the truth
  2  claw  the truth
  3  beak  a bluff: really TEAPOT
Your later lines need: beak, beak, beak.
Which card goes in the mitten? (1, 2 or 3, and add big to ham it up)
> 1
You make a claw in your mitten, and claim TROMBONE with a straight face.
The mitten stays on.

The display says DUE. Then it thinks better of it, and says 14 MIN.

--- Line 5, for 5 warmth --- Ines 27, Kofi 30, Bea 33, You 30
    She blows into it, as hard as she can, for a WEEK.
Ines claims WEEK: a flat, tapped twice on the wrist.
In mittens, it could just as well be minute, century or tantrum.
  ~ Ines raises her eyebrows early.
  ~ Ines rocks back on one heel.
You hold fist, claw, beak. Mitten off? (off, or Enter to let it go)
>
Kofi demands the mitten off. It's a fist: CENTURY!
    She blows into it, as hard as she can, for a CENTURY.
A bluff. Ines loses 5 warmth to Kofi.
'I had no evidence at all!' signs Kofi, radiant.

--- Line 6, for 6 warmth --- Ines 22, Kofi 35, Bea 33, You 30
    Upstairs, the din shakes the teeth out of a GRANDMOTHER.
Kofi claims GRANDMOTHER: a fist, tapped twice on the chin.
In mittens, it could just as well be sandwich, lawyer or walrus.
  ~ Kofi puffs out his cheeks.
  ~ Kofi signs with a lot of elbow.
You hold fist, claw, beak. Mitten off? (off, or Enter to let it go)
>
The mitten stays on.

--- Line 7, for 7 warmth --- Ines 22, Kofi 35, Bea 33, You 30
    Next door, it takes the lid off a FUNERAL.
Bea claims FUNERAL: a claw, circled on the forehead.
In mittens, it could just as well be picnic, wedding or riot.
  ~ Bea smiles like a saint.
You hold fist, claw, beak. Mitten off? (off, or Enter to let it go)
>
The mitten stays on.

--- Line 8, for 8 warmth --- Ines 22, Kofi 35, Bea 33, You 30
    The landlord shouts through the keyhole. She has a quiet SANDWICH.
Your line. SANDWICH is a beak, tapped twice on the chin.
In mittens, it could just as well be lawyer, grandmother or walrus.
  1  fist  a bluff: really GRANDMOTHER
  2  claw  a bluff: really WALRUS
  3  beak  the truth
Your later lines need: beak, beak.
Which card goes in the mitten? (1, 2 or 3, and add big to ham it up)
> 1
You make a fist in your mitten, and claim SANDWICH with a straight face.
The mitten stays on.

Headlights! It's the gritter. You are all lightly salted.

--- Line 9, for 9 warmth --- Ines 22, Kofi 35, Bea 33, You 30
    He tries shouting more slowly, and comes out in a RASH.
Ines claims RASH: a claw, circled on the chin.
In mittens, it could just as well be kiss, receipt or sausage.
  ~ Ines rocks back on one heel.
You hold beak, claw, beak. Mitten off? (off, or Enter to let it go)
>
The mitten stays on.

--- Line 10, for 10 warmth --- Ines 22, Kofi 35, Bea 33, You 30
    At last he sends for the only man in town who signs: the BISHOP.
Kofi claims BISHOP: a flat, tapped twice on the forehead.
In mittens, it could just as well be goose, landlord or lobster.
  ~ Kofi gives nothing away.
You hold beak, claw, beak. Mitten off? (off, or Enter to let it go)
>
The mitten stays on.

--- Line 11, for 11 warmth --- Ines 22, Kofi 35, Bea 33, You 30
    His Grace knocks, thinks again, and opens the door with a BRICK.
Bea claims BRICK: a fist, swept across the wrist.
In mittens, it could just as well be key, letter or kipper.
  ~ Bea shifts her mint to the other cheek.
You hold beak, claw, beak. Mitten off? (off, or Enter to let it go)
>
The mitten stays on.

--- Line 12, for 12 warmth --- Ines 22, Kofi 35, Bea 33, You 30
    There she sits, purple, in a snowfall of plaster, under one stunned
    PIGEON.
Your line. PIGEON is a beak, swept across the forehead.
In mittens, it could just as well be pancake, crown or wig.
  1  beak  the truth
  2  claw  a bluff: really WIG
  3  beak  the truth
Your later lines need: beak.
Which card goes in the mitten? (1, 2 or 3, and add big to ham it up)
> 1
You make a beak in your mitten, and claim PIGEON with a straight face.
The mitten stays on.

The loudspeaker makes what is presumably a very helpful announcement.

--- Line 13, for 13 warmth --- Ines 22, Kofi 35, Bea 33, You 30
    'My child, who sold you that thing?' 'A man in mittens, on the BUS.'
Ines claims BUS: a flat, swept across the chest.
In mittens, it could just as well be canoe, tractor or wheelbarrow.
  ~ Ines gives nothing away.
You hold fist, claw, beak. Mitten off? (off, or Enter to let it go)
>
The mitten stays on.

--- Line 14, for 14 warmth --- Ines 22, Kofi 35, Bea 33, You 30
    'But why must you keep blowing into it? You have started a RIOT!'
Kofi claims RIOT: a fist, circled on the forehead.
In mittens, it could just as well be picnic, wedding or funeral.
  ~ Kofi gives nothing away.
You hold fist, claw, beak. Mitten off? (off, or Enter to let it go)
>
The mitten stays on.

--- Line 15, for 15 warmth --- Ines 22, Kofi 35, Bea 33, You 30
    'To cool it down,' she signs, 'and not one drop so far. I want a LAWYER.'
Bea claims LAWYER: a flat, tapped twice on the chin.
In mittens, it could just as well be sandwich, grandmother or walrus.
  ~ Bea edges out of the lamplight.
You hold fist, claw, beak. Mitten off? (off, or Enter to let it go)
>
The mitten stays on.

--- THE PUNCHLINE, for 16 warmth --- Ines 22, Kofi 35, Bea 33, You 30
    'Eighty pounds I paid that man, and it's a terrible TEAPOT.'
Your line. TEAPOT is a beak, circled on the chest.
In mittens, it could just as well be bath, cannon or trombone.
  1  fist  a bluff: really CANNON
  2  claw  a bluff: really TROMBONE
  3  beak  the truth
Which card goes in the mitten? (1, 2 or 3, and add big to ham it up)
> 1
You make a fist in your mitten, and claim TEAPOT with a straight face.
Ines demands the mitten off. It's a fist: CANNON!
    'Eighty pounds I paid that man, and it's a terrible CANNON.'
A bluff. You lose 16 warmth to Ines.
Ines doesn't gloat. She writes down the date.

The bus! There is just time to tell it once through, exactly as it came out.

    THE QUIET TENANT
    A Deaf GOOSE moves to town with one suitcase.
    She takes a damp little room behind the CATHEDRAL.
    There is one rule, no noise, and it is underlined twice by the LANDLORD.
    At midnight she opens the suitcase and takes out an enormous TROMBONE.
  * She blows into it, as hard as she can, for a CENTURY.
    Upstairs, the din shakes the teeth out of a GRANDMOTHER.
    Next door, it takes the lid off a FUNERAL.
    The landlord shouts through the keyhole. She has a quiet SANDWICH.
    He tries shouting more slowly, and comes out in a RASH.
    At last he sends for the only man in town who signs: the BISHOP.
    His Grace knocks, thinks again, and opens the door with a BRICK.
    There she sits, purple, in a snowfall of plaster, under one stunned
    PIGEON.
    'My child, who sold you that thing?' 'A man in mittens, on the BUS.'
    'But why must you keep blowing into it? You have started a RIOT!'
    'To cool it down,' she signs, 'and not one drop so far. I want a LAWYER.'
  * 'Eighty pounds I paid that man, and it's a terrible CANNON.'

Nobody understands the ending. Kofi has to be helped onto the bus.
Warmth: Ines 38, Kofi 35, Bea 33, You 14.
Ines gets the seat over the heater.
Heater nights: Ines 1, Kofi 0, Bea 0, You 0.

A FIELD GUIDE TO THE BUS STOP (0 of 12 habits)
  ? Ines raises her eyebrows early. In pencil: 1 bluff and 0 truths.
  ? Ines rocks back on one heel. In pencil: 1 bluff and 0 truths.
  ? Bea peers over her glasses. In pencil: 0 bluffs and 1 truth.

Same stop tomorrow? (yes, or quit to walk home)
> yes

=== Night 2: The Interpreter ===

--- Line 1, for 1 warmth --- Ines 30, Kofi 30, Bea 30, You 30
    Somebody has stolen the king's CROWN.
Kofi claims CROWN: a fist, swept across the forehead.
In mittens, it could just as well be pigeon, pancake or wig.
  ~ Kofi glances up the road for the bus.
  ~ Kofi pulls his hat down.
You hold claw, beak, claw. Mitten off? (off, or Enter to let it go)
>
The mitten stays on.

--- Line 2, for 2 warmth --- Ines 30, Kofi 30, Bea 30, You 30
    The police round up the usual GOOSE.
Bea claims GOOSE: a beak, tapped twice on the forehead.
In mittens, it could just as well be bishop, landlord or lobster.
  ~ Bea shifts her mint to the other cheek.
  ~ Bea smiles like a saint.
You hold claw, beak, claw. Mitten off? (off, or Enter to let it go)
>
The mitten stays on.

--- Line 3, for 3 warmth --- Ines 30, Kofi 30, Bea 30, You 30
    They cuff her wings, so she can't even ask for a LAWYER.
Your line. LAWYER is a flat, tapped twice on the chin.
In mittens, it could just as well be sandwich, grandmother or walrus.
  1  claw  a bluff: really WALRUS
  2  beak  a bluff: really SANDWICH
  3  claw  a bluff: really WALRUS
Your later lines need: claw, claw, beak.
Which card goes in the mitten? (1, 2 or 3, and add big to ham it up)
> 1
You make a claw in your mitten, and claim LAWYER with a straight face.
Ines demands the mitten off. It's a claw: WALRUS!
    They cuff her wings, so she can't even ask for a WALRUS.
A bluff. You lose 3 warmth to Ines.
Ines signs, very small and very neat: 'I'll need to see your other years.'
  ! Bea shows you a page of her own guide: You, juvenile. Keeps a straight
    face when lying.

--- Line 4, for 4 warmth --- Ines 33, Kofi 30, Bea 30, You 27
    The judge makes his lips easy to read, and looks like a WALRUS.
Ines claims WALRUS: a claw, tapped twice on the chin.
In mittens, it could just as well be sandwich, lawyer or grandmother.
  ~ Ines raises her eyebrows early.
  ~ Ines holds your eye a beat too long.
You hold fist, beak, claw. Mitten off? (off, or Enter to let it go)
>
The mitten stays on.

The streetlamp goes out, and nobody can say a thing. Bea kicks it back on.

--- Line 5, for 5 warmth --- Ines 33, Kofi 30, Bea 30, You 27
    At last they take off the cuffs and find an interpreter: the BISHOP.
Kofi claims BISHOP: a flat, tapped twice on the forehead.
In mittens, it could just as well be goose, landlord or lobster.
  ~ Kofi gives nothing away.
You hold fist, beak, claw. Mitten off? (off, or Enter to let it go)
>
Ines demands the mitten off. It's a flat: BISHOP!
It was true. Ines loses 5 warmth to Kofi.
Ines apologizes, in a sign about a centimeter across.

--- Line 6, for 6 warmth --- Ines 28, Kofi 35, Bea 30, You 27
    'Tell us where it is,' says the judge, 'or I'll lock you up for a
    CENTURY.'
Bea claims CENTURY: a fist, tapped twice on the wrist.
In mittens, it could just as well be minute, week or tantrum.
  ~ Bea peers over her glasses.
  ~ Bea shifts her mint to the other cheek.
  ~ Bea edges out of the lamplight.
You hold fist, beak, claw. Mitten off? (off, or Enter to let it go)
>
The mitten stays on.

--- Line 7, for 7 warmth --- Ines 28, Kofi 35, Bea 30, You 27
    The goose sighs, and signs: 'I buried it behind my house, in the SWAMP.'
Your line. SWAMP is a claw, circled on the wrist.
In mittens, it could just as well be kitchen, cathedral or prison.
  1  fist  a bluff: really PRISON
  2  beak  a bluff: really KITCHEN
  3  claw  the truth
Your later lines need: claw, beak.
Which card goes in the mitten? (1, 2 or 3, and add big to ham it up)
> 1
You make a fist in your mitten, and claim SWAMP with a straight face.
Ines demands the mitten off. It's a fist: PRISON!
    The goose sighs, and signs: 'I buried it behind my house, in the PRISON.'
A bluff. You lose 7 warmth to Ines.
Ines doesn't gloat. She writes down the date.

--- Line 8, for 8 warmth --- Ines 35, Kofi 35, Bea 30, You 20
    The bishop wrestles with his conscience for nearly a MINUTE.
Ines claims MINUTE: a beak, tapped twice on the wrist.
In mittens, it could just as well be week, century or tantrum.
  ~ Ines gives nothing away.
You hold fist, beak, claw. Mitten off? (off, or Enter to let it go)
>
Bea demands the mitten off. It's a beak: MINUTE!
It was true. Bea loses 8 warmth to Ines.
Ines puts her mitten back on, one finger at a time.

A man asks if you can lip-read. All four of you shake your heads.

--- Line 9, for 9 warmth --- Ines 43, Kofi 35, Bea 22, You 20
    'She says she's innocent, my lord, and I'd swear it on my GRANDMOTHER.'
Kofi claims GRANDMOTHER: a fist, tapped twice on the chin.
In mittens, it could just as well be sandwich, lawyer or walrus.
  ~ Kofi gives nothing away.
You hold fist, beak, claw. Mitten off? (off, or Enter to let it go)
>
The mitten stays on.

--- Line 10, for 10 warmth --- Ines 43, Kofi 35, Bea 22, You 20
    The goose goes free. That night, over her fence, come a mitre and a
    WHEELBARROW.
Bea claims WHEELBARROW: a claw, swept across the chest.
In mittens, it could just as well be canoe, bus or tractor.
  ~ Bea edges out of the lamplight.
You hold fist, beak, claw. Mitten off? (off, or Enter to let it go)
>
Kofi demands the mitten off. It's a claw: WHEELBARROW!
It was true. Kofi loses 10 warmth to Bea.
Bea offers a mint to everybody else.

--- Line 11, for 11 warmth --- Ines 43, Kofi 25, Bea 32, You 20
    He drains nine acres, digs up every inch, and finds one KIPPER.
Your line. KIPPER is a claw, swept across the wrist.
In mittens, it could just as well be key, letter or brick.
  1  fist  a bluff: really BRICK
  2  beak  a bluff: really KEY
  3  claw  the truth
Your later lines need: beak.
Which card goes in the mitten? (1, 2 or 3, and add big to ham it up)
> 1
You make a fist in your mitten, and claim KIPPER with a straight face.
Kofi demands the mitten off. It's a fist: BRICK!
    He drains nine acres, digs up every inch, and finds one BRICK.
A bluff. You lose 11 warmth to Kofi.
'I had no evidence at all!' signs Kofi, radiant.

--- Line 12, for 12 warmth --- Ines 43, Kofi 36, Bea 32, You 9
    He digs it all again, in rows, to be sure. She watches from the BATH.
Ines claims BATH: a flat, circled on the chest.
In mittens, it could just as well be teapot, cannon or trombone.
  ~ Ines gives nothing away.
You hold flat, beak, claw. Mitten off? (off, or Enter to let it go)
>
Bea demands the mitten off. It's a flat: BATH!
It was true. Bea loses 12 warmth to Ines.
'You had a guilty look in 2009,' signs Bea.

A bus goes by, warm and golden, and SORRY NOT IN SERVICE.

--- Line 13, for 13 warmth --- Ines 55, Kofi 36, Bea 20, You 9
    In April she strolls out behind him, planting potatoes and signing a SONG.
Kofi claims SONG: a beak, swept across the chin.
In mittens, it could just as well be sermon, threat or burp.
  ~ Kofi signs with a lot of elbow.
You hold flat, beak, claw. Mitten off? (off, or Enter to let it go)
>
The mitten stays on.

--- Line 14, for 14 warmth --- Ines 55, Kofi 36, Bea 20, You 9
    'Where IS it?' he signs, with each hand worn down to a PANCAKE.
Bea claims PANCAKE: a flat, swept across the forehead.
In mittens, it could just as well be pigeon, crown or wig.
  ~ Bea peers over her glasses.
You hold flat, beak, claw. Mitten off? (off, or Enter to let it go)
>
The mitten stays on.

--- Line 15, for 15 warmth --- Ines 55, Kofi 36, Bea 20, You 9
    'No idea,' signs the goose. 'I never touched it. But here's a SECRET.'
Your line. SECRET is a beak, tapped twice on the chest.
In mittens, it could just as well be mortgage, heart or ferret.
  1  flat  a bluff: really MORTGAGE
  2  beak  the truth
  3  claw  a bluff: really FERRET
Which card goes in the mitten? (1, 2 or 3, and add big to ham it up)
> 1
You make a flat in your mitten, and claim SECRET with a straight face.
Bea demands the mitten off. It's a flat: MORTGAGE!
    'No idea,' signs the goose. 'I never touched it. But here's a MORTGAGE.'
A bluff. You lose 15 warmth to Bea.
'I've seen better lies from a hearing aid salesman,' signs Bea.

--- THE PUNCHLINE, for 16 warmth --- Ines 55, Kofi 36, Bea 35, You -6
    'A bishop comes a lot cheaper than a TRACTOR.'
Ines claims TRACTOR: a fist, swept across the chest.
In mittens, it could just as well be canoe, bus or wheelbarrow.
  ~ Ines holds your eye a beat too long.
  ~ Ines rocks back on one heel.
You hold fist, beak, claw. Mitten off? (off, or Enter to let it go)
>
Bea demands the mitten off. It's a fist: TRACTOR!
It was true. Bea loses 16 warmth to Ines.
'I have never lied,' signs Ines, 'on a weekday.'

The bus! There is just time to tell it once through, exactly as it came out.

    THE INTERPRETER
    Somebody has stolen the king's CROWN.
    The police round up the usual GOOSE.
  * They cuff her wings, so she can't even ask for a WALRUS.
    The judge makes his lips easy to read, and looks like a WALRUS.
    At last they take off the cuffs and find an interpreter: the BISHOP.
    'Tell us where it is,' says the judge, 'or I'll lock you up for a
    CENTURY.'
  * The goose sighs, and signs: 'I buried it behind my house, in the PRISON.'
    The bishop wrestles with his conscience for nearly a MINUTE.
    'She says she's innocent, my lord, and I'd swear it on my GRANDMOTHER.'
    The goose goes free. That night, over her fence, come a mitre and a
    WHEELBARROW.
  * He drains nine acres, digs up every inch, and finds one BRICK.
    He digs it all again, in rows, to be sure. She watches from the BATH.
    In April she strolls out behind him, planting potatoes and signing a SONG.
    'Where IS it?' he signs, with each hand worn down to a PANCAKE.
  * 'No idea,' signs the goose. 'I never touched it. But here's a MORTGAGE.'
    'A bishop comes a lot cheaper than a TRACTOR.'

It's a ruin, and it's the only way that any of you will ever tell it again.
Warmth: Ines 71, Kofi 36, Bea 19, You -6.
Ines gets the seat over the heater.
Heater nights: Ines 2, Kofi 0, Bea 0, You 0.

A FIELD GUIDE TO THE BUS STOP (0 of 12 habits)
  ? Ines raises her eyebrows early. In pencil: 1 bluff and 0 truths.
  ? Ines holds your eye a beat too long. In pencil: 0 bluffs and 1 truth.
  ? Ines rocks back on one heel. In pencil: 1 bluff and 1 truth.
  ? Bea peers over her glasses. In pencil: 0 bluffs and 1 truth.
  ? Bea edges out of the lamplight. In pencil: 0 bluffs and 1 truth.

Same stop tomorrow? (yes, or quit to walk home)
> yes

=== Night 3: The Landlord's Will ===

--- Line 1, for 1 warmth --- Ines 30, Kofi 30, Bea 30, You 30
    The LANDLORD is dying, and resents the expense.
Bea claims LANDLORD: a fist, tapped twice on the forehead.
In mittens, it could just as well be goose, bishop or lobster.
  ~ Bea peers over her glasses.
  ~ Bea shifts her mint to the other cheek.
You hold beak, beak, claw. Mitten off? (off, or Enter to let it go)
>
The mitten stays on.

--- Line 2, for 2 warmth --- Ines 30, Kofi 30, Bea 30, You 30
    The doctor has looked everywhere, and cannot find a HEART.
Your line. HEART is a fist, tapped twice on the chest.
In mittens, it could just as well be secret, mortgage or ferret.
  1  beak  a bluff: really SECRET
  2  beak  a bluff: really SECRET
  3  claw  a bluff: really FERRET
Your later lines need: beak, beak, flat.
Which card goes in the mitten? (1, 2 or 3, and add big to ham it up)
> 1
You make a beak in your mitten, and claim HEART with a straight face.
Ines demands the mitten off. It's a beak: SECRET!
    The doctor has looked everywhere, and cannot find a SECRET.
A bluff. You lose 2 warmth to Ines.
'I could see it from the bypass,' signs Ines.

--- Line 3, for 3 warmth --- Ines 32, Kofi 30, Bea 30, You 28
    Fifty years of rent is piled up in the BATH.
Ines claims BATH: a flat, circled on the chest.
In mittens, it could just as well be teapot, cannon or trombone.
  ~ Ines straightens her scarf.
You hold flat, beak, claw. Mitten off? (off, or Enter to let it go)
>
Kofi demands the mitten off. It's a beak: TEAPOT!
    Fifty years of rent is piled up in the TEAPOT.
A bluff. Ines loses 3 warmth to Kofi.
'A rounding error,' signs Ines.

--- Line 4, for 4 warmth --- Ines 29, Kofi 33, Bea 30, You 28
    'I'm taking it with me,' he says, and sends for the bishop, the goose and
    a LAWYER.
Kofi claims LAWYER: a flat, tapped twice on the chin.
In mittens, it could just as well be sandwich, grandmother or walrus.
  ~ Kofi glances up the road for the bus.
  ~ Kofi pulls his hat down.
You hold flat, beak, claw. Mitten off? (off, or Enter to let it go)
>
The mitten stays on.

The display says DUE. Then it thinks better of it, and says 14 MIN.

--- Line 5, for 5 warmth --- Ines 29, Kofi 33, Bea 30, You 28
    Each of them is given a third of the money, in a WHEELBARROW.
Bea claims WHEELBARROW: a claw, swept across the chest.
In mittens, it could just as well be canoe, bus or tractor.
  ~ Bea edges out of the lamplight.
You hold flat, beak, claw. Mitten off? (off, or Enter to let it go)
>
The mitten stays on.

--- Line 6, for 6 warmth --- Ines 29, Kofi 33, Bea 30, You 28
    They swear to put it all in his coffin, and seal it with a KISS.
Your line. KISS is a beak, circled on the chin.
In mittens, it could just as well be receipt, sausage or rash.
  1  flat  a bluff: really RECEIPT
  2  beak  the truth
  3  claw  a bluff: really RASH
Your later lines need: beak, flat.
Which card goes in the mitten? (1, 2 or 3, and add big to ham it up)
> 1
You make a flat in your mitten, and claim KISS with a straight face.
Bea demands the mitten off. It's a flat: RECEIPT!
    They swear to put it all in his coffin, and seal it with a RECEIPT.
A bluff. You lose 6 warmth to Bea.
'I've seen better lies from a hearing aid salesman,' signs Bea.

--- Line 7, for 7 warmth --- Ines 29, Kofi 33, Bea 36, You 22
    He dies on rent day, peacefully, halfway through a THREAT.
Ines claims THREAT: a fist, swept across the chin.
In mittens, it could just as well be song, sermon or burp.
  ~ Ines gives nothing away.
You hold fist, beak, claw. Mitten off? (off, or Enter to let it go)
>
The mitten stays on.

--- Line 8, for 8 warmth --- Ines 29, Kofi 33, Bea 36, You 22
    The whole town turns out, in party hats, for the FUNERAL.
Kofi claims FUNERAL: a claw, circled on the forehead.
In mittens, it could just as well be picnic, wedding or riot.
  ~ Kofi gives nothing away.
You hold fist, beak, claw. Mitten off? (off, or Enter to let it go)
>
Ines demands the mitten off. It's a claw: FUNERAL!
It was true. Ines loses 8 warmth to Kofi.
Kofi shows his hand to each of you, and then to a passing dog.

Headlights! It's the gritter. You are all lightly salted.

--- Line 9, for 9 warmth --- Ines 21, Kofi 41, Bea 36, You 22
    The three drop their bundles in the grave, and go off for a PICNIC.
Bea claims PICNIC: a beak, circled on the forehead.
In mittens, it could just as well be wedding, riot or funeral.
  ~ Bea gives nothing away.
You hold fist, beak, claw. Mitten off? (off, or Enter to let it go)
>
The mitten stays on.

--- Line 10, for 10 warmth --- Ines 21, Kofi 41, Bea 36, You 22
    After one sherry, the bishop breaks down. 'I have a terrible SECRET.'
Your line. SECRET is a beak, tapped twice on the chest.
In mittens, it could just as well be mortgage, heart or ferret.
  1  fist  a bluff: really HEART
  2  beak  the truth
  3  claw  a bluff: really FERRET
Your later lines need: flat.
Which card goes in the mitten? (1, 2 or 3, and add big to ham it up)
> 1
You make a fist in your mitten, and claim SECRET with a straight face.
Kofi demands the mitten off. It's a fist: HEART!
    After one sherry, the bishop breaks down. 'I have a terrible HEART.'
A bluff. You lose 10 warmth to Kofi.
Kofi replays the arrest in slow motion, taking all the parts.

--- Line 11, for 11 warmth --- Ines 21, Kofi 51, Bea 36, You 12
    'I kept half. There's a hole in the roof of my CATHEDRAL.'
Ines claims CATHEDRAL: a flat, circled on the wrist.
In mittens, it could just as well be kitchen, prison or swamp.
  ~ Ines raises her eyebrows early.
  ~ Ines holds your eye a beat too long.
You hold fist, beak, claw. Mitten off? (off, or Enter to let it go)
>
Kofi demands the mitten off. It's a claw: SWAMP!
    'I kept half. There's a hole in the roof of my SWAMP.'
A bluff. Ines loses 11 warmth to Kofi.
'That's how we signed it at my school,' tries Ines. Bea taught there.
  + New in your field guide: Ines, winter plumage. Raises her eyebrows early
    when holding nothing.
  + New in your field guide: Ines, at roost. Holds your eye a beat too long
    for no reason but the cold.

--- Line 12, for 12 warmth --- Ines 10, Kofi 62, Bea 36, You 12
    'I kept nine tenths,' sobs the lawyer. 'I have always wanted a CANNON.'
Kofi claims CANNON: a fist, circled on the chest.
In mittens, it could just as well be teapot, bath or trombone.
  ~ Kofi puffs out his cheeks.
You hold fist, beak, claw. Mitten off? (off, or Enter to let it go)
>
Ines demands the mitten off. It's a beak: TEAPOT!
    'I kept nine tenths,' sobs the lawyer. 'I have always wanted a TEAPOT.'
A bluff. Kofi loses 12 warmth to Ines.
Ines signs, very small and very neat: 'I'll need to see your other years.'

The loudspeaker makes what is presumably a very helpful announcement.

--- Line 13, for 13 warmth --- Ines 22, Kofi 50, Bea 36, You 12
    They turn to the goose, who is wearing a magnificent new WIG.
Bea claims WIG: a claw, swept across the forehead.
In mittens, it could just as well be pigeon, pancake or crown.
  ~ Bea shifts her mint to the other cheek.
  ~ Bea edges out of the lamplight.
You hold fist, beak, claw. Mitten off? (off, or Enter to let it go)
>
The mitten stays on.

--- Line 14, for 14 warmth --- Ines 22, Kofi 50, Bea 36, You 12
    'I kept the lot,' she signs. 'All he got from me was a RECEIPT.'
Your line. RECEIPT is a flat, circled on the chin.
In mittens, it could just as well be kiss, sausage or rash.
  1  fist  a bluff: really SAUSAGE
  2  beak  a bluff: really KISS
  3  claw  a bluff: really RASH
Which card goes in the mitten? (1, 2 or 3, and add big to ham it up)
> 1
You make a fist in your mitten, and claim RECEIPT with a straight face.
Ines demands the mitten off. It's a fist: SAUSAGE!
    'I kept the lot,' she signs. 'All he got from me was a SAUSAGE.'
A bluff. You lose 14 warmth to Ines.
'I could see it from the bypass,' signs Ines.

--- Line 15, for 15 warmth --- Ines 36, Kofi 50, Bea 36, You -2
    'But that's theft!' 'It's rent,' signs the goose, buttering a LOBSTER.
Ines claims LOBSTER: a claw, tapped twice on the forehead.
In mittens, it could just as well be goose, bishop or landlord.
  ~ Ines rocks back on one heel.
You hold claw, beak, claw. Mitten off? (off, or Enter to let it go)
>
The mitten stays on.

--- THE PUNCHLINE, for 16 warmth --- Ines 36, Kofi 50, Bea 36, You -2
    'Six foot by two, no window, rising damp? At his prices, he still owes me
    a WEEK.'
Kofi claims WEEK: a flat, tapped twice on the wrist.
In mittens, it could just as well be minute, century or tantrum.
  ~ Kofi gives nothing away.
You hold claw, beak, claw. Mitten off? (off, or Enter to let it go)
>
The mitten stays on.

The bus! There is just time to tell it once through, exactly as it came out.

    THE LANDLORD'S WILL
    The LANDLORD is dying, and resents the expense.
  * The doctor has looked everywhere, and cannot find a SECRET.
  * Fifty years of rent is piled up in the TEAPOT.
    'I'm taking it with me,' he says, and sends for the bishop, the goose and
    a LAWYER.
    Each of them is given a third of the money, in a WHEELBARROW.
  * They swear to put it all in his coffin, and seal it with a RECEIPT.
    He dies on rent day, peacefully, halfway through a THREAT.
    The whole town turns out, in party hats, for the FUNERAL.
    The three drop their bundles in the grave, and go off for a PICNIC.
  * After one sherry, the bishop breaks down. 'I have a terrible HEART.'
  * 'I kept half. There's a hole in the roof of my SWAMP.'
  * 'I kept nine tenths,' sobs the lawyer. 'I have always wanted a TEAPOT.'
    They turn to the goose, who is wearing a magnificent new WIG.
  * 'I kept the lot,' she signs. 'All he got from me was a SAUSAGE.'
    'But that's theft!' 'It's rent,' signs the goose, buttering a LOBSTER.
    'Six foot by two, no window, rising damp? At his prices, he still owes me
    a WEEK.'

It's a ruin, and it's the only way that any of you will ever tell it again.
Warmth: Ines 36, Kofi 50, Bea 36, You -2.
Kofi gets the seat over the heater.
Heater nights: Ines 2, Kofi 1, Bea 0, You 0.

A FIELD GUIDE TO THE BUS STOP (2 of 12 habits)
  + Ines, winter plumage. Raises her eyebrows early when holding nothing.
  ? Ines straightens her scarf. In pencil: 1 bluff and 0 truths.
  + Ines, at roost. Holds your eye a beat too long for no reason but the cold.
  ? Ines rocks back on one heel. In pencil: 1 bluff and 1 truth.
  ? Kofi puffs out his cheeks. In pencil: 1 bluff and 0 truths.
  ? Bea peers over her glasses. In pencil: 0 bluffs and 1 truth.
  ? Bea edges out of the lamplight. In pencil: 0 bluffs and 1 truth.

Same stop tomorrow? (yes, or quit to walk home)
> yes

=== Night 4: The Request Stop ===

--- Line 1, for 1 warmth --- Ines 30, Kofi 30, Bea 30, You 30
    One freezing night, a goose and a bishop are waiting for the last BUS.
Your line. BUS is a flat, swept across the chest.
In mittens, it could just as well be canoe, tractor or wheelbarrow.
  1  claw  a bluff: really WHEELBARROW
  2  beak  a bluff: really CANOE
  3  beak  a bluff: really CANOE
Your later lines need: fist, flat, claw.
Which card goes in the mitten? (1, 2 or 3, and add big to ham it up)
> 1
You make a claw in your mitten, and claim BUS with a straight face.
Ines demands the mitten off. It's a claw: WHEELBARROW!
    One freezing night, a goose and a bishop are waiting for the last
    WHEELBARROW.
A bluff. You lose 1 warmth to Ines.
Ines doesn't gloat. She writes down the date.

--- Line 2, for 2 warmth --- Ines 31, Kofi 30, Bea 30, You 29
    According to the timetable, it will be one MINUTE.
Ines claims MINUTE: a beak, tapped twice on the wrist.
In mittens, it could just as well be week, century or tantrum.
  ~ Ines straightens her scarf.
  ~ Ines holds your eye a beat too long. (Guide: for no reason but the cold.)
You hold claw, beak, beak. Mitten off? (off, or Enter to let it go)
>
Bea demands the mitten off. It's a beak: MINUTE!
It was true. Bea loses 2 warmth to Ines.
Ines puts her mitten back on, one finger at a time.
  + New in your field guide: Ines, distinguishing marks. Straightens her scarf
    when there's a beak in the mitten.
  + By elimination: Ines, display posture. Rocks back on one heel when telling
    the truth.

--- Line 3, for 3 warmth --- Ines 33, Kofi 30, Bea 28, You 29
    Headlights! They both sign what it is, and it glides by like a CANOE.
Kofi claims CANOE: a beak, swept across the chest.
In mittens, it could just as well be bus, tractor or wheelbarrow.
  ~ Kofi signs with a lot of elbow.
You hold claw, beak, beak. Mitten off? (off, or Enter to let it go)
>
The mitten stays on.

--- Line 4, for 4 warmth --- Ines 33, Kofi 30, Bea 28, You 29
    The next night, the same. The bishop has a small TANTRUM.
Bea claims TANTRUM: a claw, tapped twice on the wrist.
In mittens, it could just as well be minute, week or century.
  ~ Bea shifts her mint to the other cheek.
You hold claw, beak, beak. Mitten off? (off, or Enter to let it go)
>
Kofi demands the mitten off. It's a fist: CENTURY!
    The next night, the same. The bishop has a small CENTURY.
A bluff. Bea loses 4 warmth to Kofi.
Kofi replays the arrest in slow motion, taking all the parts.

The streetlamp goes out, and nobody can say a thing. Bea kicks it back on.

--- Line 5, for 5 warmth --- Ines 33, Kofi 34, Bea 24, You 29
    By spring they are living on rainwater and one SAUSAGE.
Your line. SAUSAGE is a fist, circled on the chin.
In mittens, it could just as well be kiss, receipt or rash.
  1  claw  a bluff: really RASH
  2  beak  a bluff: really KISS
  3  beak  a bluff: really KISS
Your later lines need: flat, claw.
Which card goes in the mitten? (1, 2 or 3, and add big to ham it up)
> 1
You make a claw in your mitten, and claim SAUSAGE with a straight face.
Bea demands the mitten off. It's a claw: RASH!
    By spring they are living on rainwater and one RASH.
A bluff. You lose 5 warmth to Bea.
Bea proposes a new name sign for the culprit. It will stick.

--- Line 6, for 6 warmth --- Ines 33, Kofi 34, Bea 29, You 24
    The goose writes the company a stiff LETTER.
Ines claims LETTER: a flat, swept across the wrist.
In mittens, it could just as well be key, brick or kipper.
  ~ Ines rocks back on one heel. (Guide: when telling the truth.)
You hold beak, beak, beak. Mitten off? (off, or Enter to let it go)
>
The mitten stays on.

--- Line 7, for 7 warmth --- Ines 33, Kofi 34, Bea 29, You 24
    There's no reply, so she sends it again, by CANNON.
Kofi claims CANNON: a fist, circled on the chest.
In mittens, it could just as well be teapot, bath or trombone.
  ~ Kofi puffs out his cheeks.
You hold beak, beak, beak. Mitten off? (off, or Enter to let it go)
>
Bea demands the mitten off. It's a fist: CANNON!
It was true. Bea loses 7 warmth to Kofi.
Bea turns away before anyone can be smug at her.

--- Line 8, for 8 warmth --- Ines 33, Kofi 41, Bea 22, You 24
    Years pass. The bishop's beard is let to a FERRET.
Bea claims FERRET: a claw, tapped twice on the chest.
In mittens, it could just as well be secret, mortgage or heart.
  ~ Bea shifts her mint to the other cheek.
  ~ Bea edges out of the lamplight.
You hold beak, beak, beak. Mitten off? (off, or Enter to let it go)
>
Kofi demands the mitten off. It's a claw: FERRET!
It was true. Kofi loses 8 warmth to Bea.
'At school they tied my hands,' signs Bea, 'and I was still clearer than you.'

A man asks if you can lip-read. All four of you shake your heads.

--- Line 9, for 9 warmth --- Ines 33, Kofi 33, Bea 30, You 24
    Others join the queue. There are babies, feuds and a lovely WEDDING.
Your line. WEDDING is a flat, circled on the forehead.
In mittens, it could just as well be picnic, riot or funeral.
  1  beak  a bluff: really PICNIC
  2  beak  a bluff: really PICNIC
  3  beak  a bluff: really PICNIC
Your later lines need: claw.
Which card goes in the mitten? (1, 2 or 3, and add big to ham it up)
> 1
You make a beak in your mitten, and claim WEDDING with a straight face.
Ines demands the mitten off. It's a beak: PICNIC!
    Others join the queue. There are babies, feuds and a lovely PICNIC.
A bluff. You lose 9 warmth to Ines.
Ines signs, very small and very neat: 'I'll need to see your other years.'

--- Line 10, for 10 warmth --- Ines 42, Kofi 33, Bea 30, You 15
    The shelter gets a second floor and a fitted KITCHEN.
Ines claims KITCHEN: a beak, circled on the wrist.
In mittens, it could just as well be cathedral, prison or swamp.
  ~ Ines gives nothing away.
You hold fist, beak, beak. Mitten off? (off, or Enter to let it go)
>
The mitten stays on.

--- Line 11, for 11 warmth --- Ines 42, Kofi 33, Bea 30, You 15
    Every night they all tell each other it's coming, and it roars by with a
    BURP.
Kofi claims BURP: a claw, swept across the chin.
In mittens, it could just as well be song, sermon or threat.
  ~ Kofi gives nothing away.
You hold fist, beak, beak. Mitten off? (off, or Enter to let it go)
>
Ines demands the mitten off. It's a claw: BURP!
It was true. Ines loses 11 warmth to Kofi.
Kofi shows his hand to each of you, and then to a passing dog.

--- Line 12, for 12 warmth --- Ines 31, Kofi 44, Bea 30, You 15
    In the end they block the road with somebody's GRANDMOTHER.
Bea claims GRANDMOTHER: a fist, tapped twice on the chin.
In mittens, it could just as well be sandwich, lawyer or walrus.
  ~ Bea peers over her glasses.
You hold fist, beak, beak. Mitten off? (off, or Enter to let it go)
>
The mitten stays on.

A bus goes by, warm and golden, and SORRY NOT IN SERVICE.

--- Line 13, for 13 warmth --- Ines 31, Kofi 44, Bea 30, You 15
    Down climbs the driver, as red as a LOBSTER.
Your line. LOBSTER is a claw, tapped twice on the forehead.
In mittens, it could just as well be goose, bishop or landlord.
  1  fist  a bluff: really LANDLORD
  2  beak  a bluff: really GOOSE
  3  beak  a bluff: really GOOSE
Which card goes in the mitten? (1, 2 or 3, and add big to ham it up)
> 1
You make a fist in your mitten, and claim LOBSTER with a straight face.
Ines demands the mitten off. It's a fist: LANDLORD!
    Down climbs the driver, as red as a LANDLORD.
A bluff. You lose 13 warmth to Ines.
Ines doesn't gloat. She writes down the date.

--- Line 14, for 14 warmth --- Ines 44, Kofi 44, Bea 30, You 2
    'Forty years!' he writes, on the back of a RECEIPT.
Ines claims RECEIPT: a flat, circled on the chin.
In mittens, it could just as well be kiss, sausage or rash.
  ~ Ines gives nothing away.
You hold fist, beak, beak. Mitten off? (off, or Enter to let it go)
>
Bea demands the mitten off. It's a flat: RECEIPT!
It was true. Bea loses 14 warmth to Ines.
'Then that's for next time,' signs Bea.

--- Line 15, for 15 warmth --- Ines 58, Kofi 44, Bea 16, You 2
    'Every night I slow down, and every night you all wave me on! Have a
    HEART!'
Kofi claims HEART: a fist, tapped twice on the chest.
In mittens, it could just as well be secret, mortgage or ferret.
  ~ Kofi puffs out his cheeks.
  ~ Kofi glances up the road for the bus.
You hold fist, beak, beak. Mitten off? (off, or Enter to let it go)
>
The mitten stays on.

--- THE PUNCHLINE, for 16 warmth --- Ines 58, Kofi 44, Bea 16, You 2
    'Wave you on?' writes the goose. 'That's the sign for BUS.'
Bea claims BUS: a flat, swept across the chest.
In mittens, it could just as well be canoe, tractor or wheelbarrow.
  ~ Bea gives nothing away.
You hold fist, beak, beak. Mitten off? (off, or Enter to let it go)
>
The mitten stays on.

The bus! There is just time to tell it once through, exactly as it came out.

    THE REQUEST STOP
  * One freezing night, a goose and a bishop are waiting for the last
    WHEELBARROW.
    According to the timetable, it will be one MINUTE.
    Headlights! They both sign what it is, and it glides by like a CANOE.
  * The next night, the same. The bishop has a small CENTURY.
  * By spring they are living on rainwater and one RASH.
    The goose writes the company a stiff LETTER.
    There's no reply, so she sends it again, by CANNON.
    Years pass. The bishop's beard is let to a FERRET.
  * Others join the queue. There are babies, feuds and a lovely PICNIC.
    The shelter gets a second floor and a fitted KITCHEN.
    Every night they all tell each other it's coming, and it roars by with a
    BURP.
    In the end they block the road with somebody's GRANDMOTHER.
  * Down climbs the driver, as red as a LANDLORD.
    'Forty years!' he writes, on the back of a RECEIPT.
    'Every night I slow down, and every night you all wave me on! Have a
    HEART!'
    'Wave you on?' writes the goose. 'That's the sign for BUS.'

It's a ruin, and it's the only way that any of you will ever tell it again.
Warmth: Ines 58, Kofi 44, Bea 16, You 2.
Ines gets the seat over the heater.
Heater nights: Ines 3, Kofi 1, Bea 0, You 0.

A FIELD GUIDE TO THE BUS STOP (4 of 12 habits)
  + Ines, winter plumage. Raises her eyebrows early when holding nothing.
  + Ines, distinguishing marks. Straightens her scarf when there's a beak in
    the mitten.
  + Ines, at roost. Holds your eye a beat too long for no reason but the cold.
  + Ines, display posture. Rocks back on one heel when telling the truth.
  ? Kofi puffs out his cheeks. In pencil: 1 bluff and 1 truth.
  ? Bea peers over her glasses. In pencil: 0 bluffs and 1 truth.
  ? Bea shifts her mint to the other cheek. In pencil: 1 bluff and 1 truth.
  ? Bea edges out of the lamplight. In pencil: 0 bluffs and 2 truths.

Same stop tomorrow? (yes, or quit to walk home)
> quit
The goodbyes take another forty minutes.
