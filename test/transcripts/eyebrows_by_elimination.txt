$ mittens-off --seed 4
MITTENS OFF

The last bus is late. Under the one streetlamp that works, you and three Deaf
friends are passing a joke around to keep warm.

Ines is a tax inspector, and counts everything. Kofi is a baker, and accuses
people for the exercise. Bea is eighty-one, fourth-generation Deaf, and has
never forgotten anything that anyone did.

A sign is a place, a movement and a handshape, and mittens hide the handshape.
GOOSE, BISHOP and LANDLORD look identical. So on your line, play any card face
down, and claim the word that the joke needs.

Anyone may demand the mitten off. Whoever was wrong loses warmth to whoever
was right, and each line costs more than the last. The warmest of you gets the
seat over the heater. Your friends are full of habits, so watch them. Type
help at any time.

=== Night 1: The Interpreter ===

--- Line 1, for 1 warmth --- Ines 30, Kofi 30, Bea 30, You 30
    Somebody has stolen the king's CROWN.
Ines claims CROWN: a fist, swept across the forehead.
In mittens, it could just as well be pigeon, pancake or wig.
  ~ Ines holds your eye a beat too long.
  ~ Ines rocks back on one heel.
You hold fist, beak, flat. Mitten off? (off, or Enter to let it go)
> off
You demand the mitten off. It's a claw: WIG!
    Somebody has stolen the king's WIG.
A bluff. Ines loses 1 warmth to you.
Ines inspects her own hand as though it belonged to a client.
  + New in your field guide: Ines, distinguishing marks. Rocks back on one
    heel when there's a claw in the mitten.

--- Line 2, for 2 warmth --- Ines 29, Kofi 30, Bea 30, You 31
    The police round up the usual GOOSE.
Kofi claims GOOSE: a beak, tapped twice on the forehead.
In mittens, it could just as well be bishop, landlord or lobster.
  ~ Kofi signs with a lot of elbow.
You hold fist, beak, flat. Mitten off? (off, or Enter to let it go)
> off
You demand the mitten off. It's a beak: GOOSE!
It was true. You lose 2 warmth to Kofi.
Kofi shows his hand to each of you, and then to a passing dog.

--- Line 3, for 3 warmth --- Ines 29, Kofi 32, Bea 30, You 29
    They cuff her wings, so she can't even ask for a LAWYER.
Bea claims LAWYER: a flat, tapped twice on the chin.
In mittens, it could just as well be sandwich, grandmother or walrus.
  ~ Bea peers over her glasses.
  ~ Bea edges out of the lamplight.
You hold fist, beak, flat. Mitten off? (off, or Enter to let it go)
> off
You demand the mitten off. It's a beak: SANDWICH!
    They cuff her wings, so she can't even ask for a SANDWICH.
A bluff. Bea loses 3 warmth to you.
'Arthritis,' signs Bea, with perfect fingers.
  + New in your field guide: Bea, distinguishing marks. Peers over her glasses
    when there's a beak in the mitten.
  + New in your field guide: Bea, winter plumage. Edges out of the lamplight
    when holding nothing.

--- Line 4, for 4 warmth --- Ines 29, Kofi 32, Bea 27, You 32
    The judge makes his lips easy to read, and looks like a WALRUS.
Your line. WALRUS is a claw, tapped twice on the chin.
In mittens, it could just as well be sandwich, lawyer or grandmother.
  1  fist  a bluff: really GRANDMOTHER
  2  beak  a bluff: really SANDWICH
  3  flat  a bluff: really LAWYER
Your later lines need: beak, flat, fist.
Which card goes in the mitten? (1, 2 or 3, and add big to ham it up)
> 1
You make a fist in your mitten, and claim WALRUS with a straight face.
Kofi demands the mitten off. It's a fist: GRANDMOTHER!
    The judge makes his lips easy to read, and looks like a GRANDMOTHER.
A bluff. You lose 4 warmth to Kofi.
Kofi replays the arrest in slow motion, taking all the parts.

The display says DUE. Then it thinks better of it, and says 14 MIN.

--- Line 5, for 5 warmth --- Ines 29, Kofi 36, Bea 27, You 28
    At last they take off the cuffs and find an interpreter: the BISHOP.
Ines claims BISHOP: a flat, tapped twice on the forehead.
In mittens, it could just as well be goose, landlord or lobster.
  ~ Ines straightens her scarf.
  ~ Ines holds your eye a beat too long.
You hold beak, beak, flat. Mitten off? (off, or Enter to let it go)
> off
You demand the mitten off. It's a flat: BISHOP!
It was true. You lose 5 warmth to Ines.
Ines puts her mitten back on, one finger at a time.
  + New in your field guide: Ines, display posture. Straightens her scarf when
    telling the truth.
  + New in your field guide: Ines, at roost. Holds your eye a beat too long
    for no reason but the cold.
  + By elimination: Ines, winter plumage. Raises her eyebrows early when
    holding nothing.

--- Line 6, for 6 warmth --- Ines 34, Kofi 36, Bea 27, You 23
    'Tell us where it is,' says the judge, 'or I'll lock you up for a
    CENTURY.'
Kofi claims CENTURY: a fist, tapped twice on the wrist.
In mittens, it could just as well be minute, week or tantrum.
  ~ Kofi gives nothing away.
You hold beak, beak, flat. Mitten off? (off, or Enter to let it go)
> guide

A FIELD GUIDE TO THE BUS STOP (6 of 12 habits)
  + Ines, winter plumage. Raises her eyebrows early when holding nothing.
  + Ines, display posture. Straightens her scarf when telling the truth.
  + Ines, at roost. Holds your eye a beat too long for no reason but the cold.
  + Ines, distinguishing marks. Rocks back on one heel when there's a claw in
    the mitten.
  ? Kofi signs with a lot of elbow. In pencil: 0 bluffs and 1 truth.
  + Bea, distinguishing marks. Peers over her glasses when there's a beak in
    the mitten.
  + Bea, winter plumage. Edges out of the lamplight when holding nothing.

You hold beak, beak, flat. Mitten off? (off, or Enter to let it go)
> off
You demand the mitten off. It's a fist: CENTURY!
It was true. You lose 6 warmth to Kofi.
Kofi signs BETRAYED so large that a taxi stops.

--- Line 7, for 7 warmth --- Ines 34, Kofi 42, Bea 27, You 17
    The goose sighs, and signs: 'I buried it behind my house, in the SWAMP.'
Bea claims SWAMP: a claw, circled on the wrist.
In mittens, it could just as well be kitchen, cathedral or prison.
  ~ Bea shifts her mint to the other cheek.
  ~ Bea smiles like a saint.
You hold beak, beak, flat. Mitten off? (off, or Enter to let it go)
> off
You demand the mitten off. It's a fist: PRISON!
    The goose sighs, and signs: 'I buried it behind my house, in the PRISON.'
A bluff. Bea loses 7 warmth to you.
'That's the old sign,' Bea insists. 'From before you were born.'

--- Line 8, for 8 warmth --- Ines 34, Kofi 42, Bea 20, You 24
    The bishop wrestles with his conscience for nearly a MINUTE.
Your line. MINUTE is a beak, tapped twice on the wrist.
In mittens, it could just as well be week, century or tantrum.
  1  beak  the truth
  2  beak  the truth
  3  flat  a bluff: really WEEK
Your later lines need: flat, fist.
Which card goes in the mitten? (1, 2 or 3, and add big to ham it up)
> 1
You make a beak in your mitten, and claim MINUTE with a straight face.
The mitten stays on.

Headlights! It's the gritter. You are all lightly salted.

--- Line 9, for 9 warmth --- Ines 34, Kofi 42, Bea 20, You 24
    'She says she's innocent, my lord, and I'd swear it on my GRANDMOTHER.'
Ines claims GRANDMOTHER: a fist, tapped twice on the chin.
In mittens, it could just as well be sandwich, lawyer or walrus.
  ~ Ines straightens her scarf. (Guide: when telling the truth.)
You hold beak, beak, flat. Mitten off? (off, or Enter to let it go)
>
The mitten stays on.

--- Line 10, for 10 warmth --- Ines 34, Kofi 42, Bea 20, You 24
    The goose goes free. That night, over her fence, come a mitre and a
    WHEELBARROW.
Kofi claims WHEELBARROW: a claw, swept across the chest.
In mittens, it could just as well be canoe, bus or tractor.
  ~ Kofi glances up the road for the bus.
You hold beak, beak, flat. Mitten off? (off, or Enter to let it go)
> off
You demand the mitten off. It's a claw: WHEELBARROW!
It was true. You lose 10 warmth to Kofi.
Kofi seems as surprised as anyone.
  + New in your field guide: Kofi, display posture. Glances up the road for
    the bus when telling the truth.

--- Line 11, for 11 warmth --- Ines 34, Kofi 52, Bea 20, You 14
    He drains nine acres, digs up every inch, and finds one KIPPER.
Bea claims KIPPER: a claw, swept across the wrist.
In mittens, it could just as well be key, letter or brick.
  ~ Bea smiles like a saint.
You hold beak, beak, flat. Mitten off? (off, or Enter to let it go)
> off
You demand the mitten off. It's a claw: KIPPER!
It was true. You lose 11 warmth to Bea.
'At school they tied my hands,' signs Bea, 'and I was still clearer than you.'
  + New in your field guide: Bea, display posture. Smiles like a saint when
    telling the truth.
  + By elimination: Bea, at roost. Shifts her mint to the other cheek for no
    reason but the cold.

--- Line 12, for 12 warmth --- Ines 34, Kofi 52, Bea 31, You 3
    He digs it all again, in rows, to be sure. She watches from the BATH.
Your line. BATH is a flat, circled on the chest.
In mittens, it could just as well be teapot, cannon or trombone.
  1  beak  a bluff: really TEAPOT
  2  beak  a bluff: really TEAPOT
  3  flat  the truth
Your later lines need: fist.
Which card goes in the mitten? (1, 2 or 3, and add big to ham it up)
> 1
You make a beak in your mitten, and claim BATH with a straight face.
Kofi demands the mitten off. It's a beak: TEAPOT!
    He digs it all again, in rows, to be sure. She watches from the TEAPOT.
A bluff. You lose 12 warmth to Kofi.
Kofi does a lap of the shelter with both hands waving in the air.
  ! Bea shows you a page of her own guide: You, juvenile. Keeps a straight
    face when lying.

The loudspeaker makes what is presumably a very helpful announcement.

--- Line 13, for 13 warmth --- Ines 34, Kofi 64, Bea 31, You -9
    In April she strolls out behind him, planting potatoes and signing a SONG.
Ines claims SONG: a beak, swept across the chin.
In mittens, it could just as well be sermon, threat or burp.
  ~ Ines raises her eyebrows early. (Guide: when holding nothing.)
You hold claw, beak, flat. Mitten off? (off, or Enter to let it go)
> off
You demand the mitten off. It's a fist: THREAT!
    In April she strolls out behind him, planting potatoes and signing a
    THREAT.
A bluff. Ines loses 13 warmth to you.
Ines inspects her own hand as though it belonged to a client.

--- Line 14, for 14 warmth --- Ines 21, Kofi 64, Bea 31, You 4
    'Where IS it?' he signs, with each hand worn down to a PANCAKE.
Kofi claims PANCAKE: a flat, swept across the forehead.
In mittens, it could just as well be pigeon, crown or wig.
  ~ Kofi signs with a lot of elbow.
  ~ Kofi glances up the road for the bus. (Guide: when telling the truth.)
You hold claw, beak, flat. Mitten off? (off, or Enter to let it go)
> winter

Heater nights: Ines 0, Kofi 0, Bea 0, You 0.
Times read: Ines 1, Kofi 0, Bea 0.
LIFE LIST (9 of 75)
  + Ines, distinguishing marks. Rocks back on one heel when there's a claw in
    the mitten.
  + Bea, distinguishing marks. Peers over her glasses when there's a beak in
    the mitten.
  + Bea, winter plumage. Edges out of the lamplight when holding nothing.
  + Ines, display posture. Straightens her scarf when telling the truth.
  + Ines, at roost. Holds your eye a beat too long for no reason but the cold.
  + Ines, winter plumage. Raises her eyebrows early when holding nothing.
  + Kofi, display posture. Glances up the road for the bus when telling the
    truth.
  + Bea, display posture. Smiles like a saint when telling the truth.
  + Bea, at roost. Shifts her mint to the other cheek for no reason but the
    cold.

You hold claw, beak, flat. Mitten off? (off, or Enter to let it go)
> quit
The goodbyes take another forty minutes.
