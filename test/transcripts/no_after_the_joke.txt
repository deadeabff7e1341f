$ mittens-off --seed 11
MITTENS OFF

The last bus is late. Under the one streetlamp that works, you and three Deaf
friends are passing a joke around to keep warm.

Ines is a tax inspector, and counts everything. Kofi is a baker, and accuses
people for the exercise. Bea is eighty-one, fourth-generation Deaf, and has
never forgotten anything that anyone did.

A sign is a place, a movement and a handshape, and mittens hide the handshape.
GOOSE, BISHOP and LANDLORD look identical. So on your line, play any card face
down, and claim the word that the joke needs.

Anyone may demand the mitten off. Whoever was wrong loses warmth to whoever
was right, and each line costs more than the last. The warmest of you gets the
seat over the heater. Your friends are full of habits, so watch them. Type
help at any time.

=== Night 1: The Quiet Tenant ===

--- Line 1, for 1 warmth --- Ines 30, Kofi 30, Bea 30, You 30
    A Deaf GOOSE moves to town with one suitcase.
Ines claims GOOSE: a beak, tapped twice on the forehead.
In mittens, it could just as well be bishop, landlord or lobster.
  ~ Ines gives nothing away.
You hold claw, claw, beak. Mitten off? (off, or Enter to let it go)
> off
You demand the mitten off. It's a beak: GOOSE!
It was true. You lose 1 warmth to Ines.
'I have never lied,' signs Ines, 'on a weekday.'

--- Line 2, for 2 warmth --- Ines 31, Kofi 30, Bea 30, You 29
    She takes a damp little room behind the CATHEDRAL.
Kofi claims CATHEDRAL: a flat, circled on the wrist.
In mittens, it could just as well be kitchen, prison or swamp.
  ~ Kofi glances up the road for the bus.
  ~ Kofi pulls his hat down.
You hold claw, claw, beak. Mitten off? (off, or Enter to let it go)
> off
You demand the mitten off. It's a flat: CATHEDRAL!
It was true. You lose 2 warmth to Kofi.
Kofi shows his hand to each of you, and then to a passing dog.
  + New in your field guide: Kofi, display posture. Pulls his hat down when
    telling the truth.

--- Line 3, for 3 warmth --- Ines 31, Kofi 32, Bea 30, You 27
    There is one rule, no noise, and it is underlined twice by the LANDLORD.
Bea claims LANDLORD: a fist, tapped twice on the forehead.
In mittens, it could just as well be goose, bishop or lobster.
  ~ Bea shifts her mint to the other cheek.
You hold claw, claw, beak. Mitten off? (off, or Enter to let it go)
> off
You demand the mitten off. It's a fist: LANDLORD!
It was true. You lose 3 warmth to Bea.
'Stripping a pensioner,' signs Bea. 'In January.'
  + New in your field guide: Bea, distinguishing marks. Shifts her mint to the
    other cheek when there's a fist in the mitten.

--- Line 4, for 4 warmth --- Ines 31, Kofi 32, Bea 33, You 24
    At midnight she opens the suitcase and takes out an enormous TROMBONE.
Your line. TROMBONE is a claw, circled on the chest.
In mittens, it could just as well be teapot, bath or cannon.
  1  claw  the truth
  2  claw  the truth
  3  beak  a bluff: really TEAPOT
Your later lines need: beak, beak, beak.
Which card goes in the mitten? (1, 2 or 3, and add big to ham it up)
> 1
You make a claw in your mitten, and claim TROMBONE with a straight face.
Ines demands the mitten off. It's a claw: TROMBONE!
It was true. Ines loses 4 warmth to you.
Ines recounts the deck on her fingers, inside her mittens.

The display says DUE. Then it thinks better of it, and says 14 MIN.

--- Line 5, for 5 warmth --- Ines 27, Kofi 32, Bea 33, You 28
    She blows into it, as hard as she can, for a WEEK.
Ines claims WEEK: a flat, tapped twice on the wrist.
In mittens, it could just as well be minute, century or tantrum.
  ~ Ines raises her eyebrows early.
You hold beak, claw, beak. Mitten off? (off, or Enter to let it go)
> off
You demand the mitten off. It's a claw: TANTRUM!
    She blows into it, as hard as she can, for a TANTRUM.
A bluff. Ines loses 5 warmth to you.
'That's how we signed it at my school,' tries Ines. Bea taught there.
  + New in your field guide: Ines, winter plumage. Raises her eyebrows early
    when holding nothing.

--- Line 6, for 6 warmth --- Ines 22, Kofi 32, Bea 33, You 33
    Upstairs, the din shakes the teeth out of a GRANDMOTHER.
Kofi claims GRANDMOTHER: a fist, tapped twice on the chin.
In mittens, it could just as well be sandwich, lawyer or walrus.
  ~ Kofi puffs out his cheeks.
You hold beak, claw, beak. Mitten off? (off, or Enter to let it go)
> off
You demand the mitten off. It's a flat: LAWYER!
    Upstairs, the din shakes the teeth out of a LAWYER.
A bluff. Kofi loses 6 warmth to you.
'I mumbled,' signs Kofi. 'It's the wool.'
  + New in your field guide: Kofi, winter plumage. Puffs out his cheeks when
    holding nothing.

--- Line 7, for 7 warmth --- Ines 22, Kofi 26, Bea 33, You 39
    Next door, it takes the lid off a FUNERAL.
Bea claims FUNERAL: a claw, circled on the forehead.
In mittens, it could just as well be picnic, wedding or riot.
  ~ Bea edges out of the lamplight.
  ~ Bea smiles like a saint.
You hold beak, claw, beak. Mitten off? (off, or Enter to let it go)
> off
You demand the mitten off. It's a beak: PICNIC!
    Next door, it takes the lid off a PICNIC.
A bluff. Bea loses 7 warmth to you.
'That's the old sign,' Bea insists. 'From before you were born.'
  + New in your field guide: Bea, winter plumage. Smiles like a saint when
    holding nothing.

--- Line 8, for 8 warmth --- Ines 22, Kofi 26, Bea 26, You 46
    The landlord shouts through the keyhole. She has a quiet SANDWICH.
Your line. SANDWICH is a beak, tapped twice on the chin.
In mittens, it could just as well be lawyer, grandmother or walrus.
  1  beak  the truth
  2  claw  a bluff: really WALRUS
  3  beak  the truth
Your later lines need: beak, beak.
Which card goes in the mitten? (1, 2 or 3, and add big to ham it up)
> 1
You make a beak in your mitten, and claim SANDWICH with a straight face.
The mitten stays on.

Headlights! It's the gritter. You are all lightly salted.

--- Line 9, for 9 warmth --- Ines 22, Kofi 26, Bea 26, You 46
    He tries shouting more slowly, and comes out in a RASH.
Ines claims RASH: a claw, circled on the chin.
In mittens, it could just as well be kiss, receipt or sausage.
  ~ Ines gives nothing away.
You hold fist, claw, beak. Mitten off? (off, or Enter to let it go)
> off
You demand the mitten off. It's a claw: RASH!
It was true. You lose 9 warmth to Ines.
Ines holds the handshape up to the lamp for far longer than necessary.

--- Line 10, for 10 warmth --- Ines 31, Kofi 26, Bea 26, You 37
    At last he sends for the only man in town who signs: the BISHOP.
Kofi claims BISHOP: a flat, tapped twice on the forehead.
In mittens, it could just as well be goose, landlord or lobster.
  ~ Kofi pulls his hat down. (Guide: when telling the truth.)
You hold fist, claw, beak. Mitten off? (off, or Enter to let it go)
> off
You demand the mitten off. It's a flat: BISHOP!
It was true. You lose 10 warmth to Kofi.
Kofi seems as surprised as anyone.

--- Line 11, for 11 warmth --- Ines 31, Kofi 36, Bea 26, You 27
    His Grace knocks, thinks again, and opens the door with a BRICK.
Bea claims BRICK: a fist, swept across the wrist.
In mittens, it could just as well be key, letter or kipper.
  ~ Bea peers over her glasses.
  ~ Bea shifts her mint to the other cheek. (Guide: when there's a fist in the
    mitten.)
  ~ Bea edges out of the lamplight.
You hold fist, claw, beak. Mitten off? (off, or Enter to let it go)
> off
You demand the mitten off. It's a fist: BRICK!
It was true. You lose 11 warmth to Bea.
'At school they tied my hands,' signs Bea, 'and I was still clearer than you.'
  + New in your field guide: Bea, display posture. Peers over her glasses when
    telling the truth.
  + New in your field guide: Bea, at roost. Edges out of the lamplight for no
    reason but the cold.

--- Line 12, for 12 warmth --- Ines 31, Kofi 36, Bea 37, You 16
    There she sits, purple, in a snowfall of plaster, under one stunned
    PIGEON.
Your line. PIGEON is a beak, swept across the forehead.
In mittens, it could just as well be pancake, crown or wig.
  1  fist  a bluff: really CROWN
  2  claw  a bluff: really WIG
  3  beak  the truth
Your later lines need: beak.
Which card goes in the mitten? (1, 2 or 3, and add big to ham it up)
> 1
You make a fist in your mitten, and claim PIGEON with a straight face.
The mitten stays on.

The loudspeaker makes what is presumably a very helpful announcement.

--- Line 13, for 13 warmth --- Ines 31, Kofi 36, Bea 37, You 16
    'My child, who sold you that thing?' 'A man in mittens, on the BUS.'
Ines claims BUS: a flat, swept across the chest.
In mittens, it could just as well be canoe, tractor or wheelbarrow.
  ~ Ines holds your eye a beat too long.
  ~ Ines rocks back on one heel.
You hold beak, claw, beak. Mitten off? (off, or Enter to let it go)
> off
You demand the mitten off. It's a flat: BUS!
It was true. You lose 13 warmth to Ines.
'I have never lied,' signs Ines, 'on a weekday.'
  + New in your field guide: Ines, display posture. Rocks back on one heel
    when telling the truth.

--- Line 14, for 14 warmth --- Ines 44, Kofi 36, Bea 37, You 3
    'But why must you keep blowing into it? You have started a RIOT!'
Kofi claims RIOT: a fist, circled on the forehead.
In mittens, it could just as well be picnic, wedding or funeral.
  ~ Kofi puffs out his cheeks. (Guide: when holding nothing.)
  ~ Kofi glances up the road for the bus.
You hold beak, claw, beak. Mitten off? (off, or Enter to let it go)
> off
You demand the mitten off. It's a flat: WEDDING!
    'But why must you keep blowing into it? You have started a WEDDING!'
A bluff. Kofi loses 14 warmth to you.
'Be honest,' signs Kofi. 'Mine's better.'
  + New in your field guide: Kofi, at roost. Glances up the road for the bus
    for no reason but the cold.

--- Line 15, for 15 warmth --- Ines 44, Kofi 22, Bea 37, You 17
    'To cool it down,' she signs, 'and not one drop so far. I want a LAWYER.'
Bea claims LAWYER: a flat, tapped twice on the chin.
In mittens, it could just as well be sandwich, grandmother or walrus.
  ~ Bea smiles like a saint. (Guide: when holding nothing.)
You hold beak, claw, beak. Mitten off? (off, or Enter to let it go)
> off
You demand the mitten off. It's a claw: WALRUS!
    'To cool it down,' she signs, 'and not one drop so far. I want a WALRUS.'
A bluff. Bea loses 15 warmth to you.
'Arthritis,' signs Bea, with perfect fingers.

--- THE PUNCHLINE, for 16 warmth --- Ines 44, Kofi 22, Bea 22, You 32
    'Eighty pounds I paid that man, and it's a terrible TEAPOT.'
Your line. TEAPOT is a beak, circled on the chest.
In mittens, it could just as well be bath, cannon or trombone.
  1  beak  the truth
  2  claw  a bluff: really TROMBONE
  3  beak  the truth
Which card goes in the mitten? (1, 2 or 3, and add big to ham it up)
> 1
You make a beak in your mitten, and claim TEAPOT with a straight face.
Bea demands the mitten off. It's a beak: TEAPOT!
It was true. Bea loses 16 warmth to you.
Bea turns away before anyone can be smug at her.
  ! Bea shows you a page of her own guide: You, juvenile. Keeps a straight
    face when telling the truth.

The bus! There is just time to tell it once through, exactly as it came out.

    THE QUIET TENANT
    A Deaf GOOSE moves to town with one suitcase.
    She takes a damp little room behind the CATHEDRAL.
    There is one rule, no noise, and it is underlined twice by the LANDLORD.
    At midnight she opens the suitcase and takes out an enormous TROMBONE.
  * She blows into it, as hard as she can, for a TANTRUM.
  * Upstairs, the din shakes the teeth out of a LAWYER.
  * Next door, it takes the lid off a PICNIC.
    The landlord shouts through the keyhole. She has a quiet SANDWICH.
    He tries shouting more slowly, and comes out in a RASH.
    At last he sends for the only man in town who signs: the BISHOP.
    His Grace knocks, thinks again, and opens the door with a BRICK.
    There she sits, purple, in a snowfall of plaster, under one stunned
    PIGEON.
    'My child, who sold you that thing?' 'A man in mittens, on the BUS.'
  * 'But why must you keep blowing into it? You have started a WEDDING!'
  * 'To cool it down,' she signs, 'and not one drop so far. I want a WALRUS.'
    'Eighty pounds I paid that man, and it's a terrible TEAPOT.'

It's a ruin, and it's the only way that any of you will ever tell it again.
Warmth: Ines 44, Kofi 22, Bea 6, You 48.
You get the seat over the heater.
Heater nights: Ines 0, Kofi 0, Bea 0, You 1.

A FIELD GUIDE TO THE BUS STOP (9 of 12 habits)
  + Ines, winter plumage. Raises her eyebrows early when holding nothing.
  ? Ines holds your eye a beat too long. In pencil: 0 bluffs and 1 truth.
  + Ines, display posture. Rocks back on one heel when telling the truth.
  + Kofi, winter plumage. Puffs out his cheeks when holding nothing.
  + Kofi, at roost. Glances up the road for the bus for no reason but the
    cold.
  + Kofi, display posture. Pulls his hat down when telling the truth.
  + Bea, display posture. Peers over her glasses when telling the truth.
  + Bea, distinguishing marks. Shifts her mint to the other cheek when there's
    a fist in the mitten.
  + Bea, at roost. Edges out of the lamplight for no reason but the cold.
  + Bea, winter plumage. Smiles like a saint when holding nothing.

Same stop tomorrow? (yes, or quit to walk home)
> n
Same stop tomorrow? (yes, or quit to walk home)
> no
Same stop tomorrow? (yes, or quit to walk home)
> pass
Same stop tomorrow? (yes, or quit to walk home)
> winter

Heater nights: Ines 0, Kofi 0, Bea 0, You 1.
Times read: Ines 0, Kofi 1, Bea 1.
LIFE LIST (9 of 75)
  + Kofi, display posture. Pulls his hat down when telling the truth.
  + Bea, distinguishing marks. Shifts her mint to the other cheek when there's
    a fist in the mitten.
  + Ines, winter plumage. Raises her eyebrows early when holding nothing.
  + Kofi, winter plumage. Puffs out his cheeks when holding nothing.
  + Bea, winter plumage. Smiles like a saint when holding nothing.
  + Bea, display posture. Peers over her glasses when telling the truth.
  + Bea, at roost. Edges out of the lamplight for no reason but the cold.
  + Ines, display posture. Rocks back on one heel when telling the truth.
  + Kofi, at roost. Glances up the road for the bus for no reason but the
    cold.

Same stop tomorrow? (yes, or quit to walk home)
> yes

=== Night 2: The Interpreter ===

--- Line 1, for 1 warmth --- Ines 30, Kofi 30, Bea 30, You 30
    Somebody has stolen the king's CROWN.
Kofi claims CROWN: a fist, swept across the forehead.
In mittens, it could just as well be pigeon, pancake or wig.
  ~ Kofi puffs out his cheeks. (Guide: when holding nothing.)
You hold fist, flat, fist. Mitten off? (off, or Enter to let it go)
> n
Bea demands the mitten off. It's a claw: WIG!
    Somebody has stolen the king's WIG.
A bluff. Kofi loses 1 warmth to Bea.
Kofi shuts his eyes, so that nobody can say anything to him.

--- Line 2, for 2 warmth --- Ines 30, Kofi 29, Bea 31, You 30
    The police round up the usual GOOSE.
Bea claims GOOSE: a beak, tapped twice on the forehead.
In mittens, it could just as well be bishop, landlord or lobster.
  ~ Bea gives nothing away.
You hold fist, flat, fist. Mitten off? (off, or Enter to let it go)
> no
The mitten stays on.

--- Line 3, for 3 warmth --- Ines 30, Kofi 29, Bea 31, You 30
    They cuff her wings, so she can't even ask for a LAWYER.
Your line. LAWYER is a flat, tapped twice on the chin.
In mittens, it could just as well be sandwich, grandmother or walrus.
  1  fist  a bluff: really GRANDMOTHER
  2  flat  the truth
  3  fist  a bluff: really GRANDMOTHER
Your later lines need: claw, claw, beak.
Which card goes in the mitten? (1, 2 or 3, and add big to ham it up)
> 1
You make a fist in your mitten, and claim LAWYER with a straight face.
Kofi demands the mitten off. It's a fist: GRANDMOTHER!
    They cuff her wings, so she can't even ask for a GRANDMOTHER.
A bluff. You lose 3 warmth to Kofi.
Kofi does a lap of the shelter with both hands waving in the air.

--- Line 4, for 4 warmth --- Ines 30, Kofi 32, Bea 31, You 27
    The judge makes his lips easy to read, and looks like a WALRUS.
Ines claims WALRUS: a claw, tapped twice on the chin.
In mittens, it could just as well be sandwich, lawyer or grandmother.
  ~ Ines rocks back on one heel. (Guide: when telling the truth.)
You hold claw, flat, fist. Mitten off? (off, or Enter to let it go)
> pass
The mitten stays on.

The streetlamp goes out, and nobody can say a thing. Bea kicks it back on.

--- Line 5, for 5 warmth --- Ines 30, Kofi 32, Bea 31, You 27
    At last they take off the cuffs and find an interpreter: the BISHOP.
Kofi claims BISHOP: a flat, tapped twice on the forehead.
In mittens, it could just as well be goose, landlord or lobster.
  ~ Kofi glances up the road for the bus. (Guide: for no reason but the cold.)
  ~ Kofi pulls his hat down. (Guide: when telling the truth.)
You hold claw, flat, fist. Mitten off? (off, or Enter to let it go)
> quit
The goodbyes take another forty minutes.
