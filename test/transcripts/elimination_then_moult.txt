$ mittens-off --seed 3804
MITTENS OFF

The last bus is late. Under the one streetlamp that works, you and three Deaf
friends are passing a joke around to keep warm.

Ines is a tax inspector, and counts everything. Kofi is a baker, and accuses
people for the exercise. Bea is eighty-one, fourth-generation Deaf, and has
never forgotten anything that anyone did.

A sign is a place, a movement and a handshape, and mittens hide the handshape.
GOOSE, BISHOP and LANDLORD look identical. So on your line, play any card face
down, and claim the word that the joke needs.

Anyone may demand the mitten off. Whoever was wrong loses warmth to whoever
was right, and each line costs more than the last. The warmest of you gets the
seat over the heater. Your friends are full of habits, so watch them. Type
help at any time.

=== Night 1: The Request Stop ===

--- Line 1, for 1 warmth --- Ines 30, Kofi 30, Bea 30, You 30
    One freezing night, a goose and a bishop are waiting for the last BUS.
Ines claims BUS: a flat, swept across the chest.
In mittens, it could just as well be canoe, tractor or wheelbarrow.
  ~ Ines gives nothing away.
You hold beak, claw, flat. Mitten off? (off, or Enter to let it go)
> off
You demand the mitten off. It's a fist: TRACTOR!
    One freezing night, a goose and a bishop are waiting for the last TRACTOR.
A bluff. Ines loses 1 warmth to you.
Ines inspects her own hand as though it belonged to a client.

--- Line 2, for 2 warmth --- Ines 29, Kofi 30, Bea 30, You 31
    According to the timetable, it will be one MINUTE.
Kofi claims MINUTE: a beak, tapped twice on the wrist.
In mittens, it could just as well be week, century or tantrum.
  ~ Kofi puffs out his cheeks.
  ~ Kofi pulls his hat down.
You hold beak, claw, flat. Mitten off? (off, or Enter to let it go)
> off
You demand the mitten off. It's a beak: MINUTE!
It was true. You lose 2 warmth to Kofi.
Kofi shows his hand to each of you, and then to a passing dog.
  + New in your field guide: Kofi, distinguishing marks. Puffs out his cheeks
    when there's a beak in the mitten.
  + New in your field guide: Kofi, display posture. Pulls his hat down when
    telling the truth.

--- Line 3, for 3 warmth --- Ines 29, Kofi 32, Bea 30, You 29
    Headlights! They both sign what it is, and it glides by like a CANOE.
Bea claims CANOE: a beak, swept across the chest.
In mittens, it could just as well be bus, tractor or wheelbarrow.
  ~ Bea shifts her mint to the other cheek.
  ~ Bea smiles like a saint.
You hold beak, claw, flat. Mitten off? (off, or Enter to let it go)
> off
You demand the mitten off. It's a flat: BUS!
    Headlights! They both sign what it is, and it glides by like a BUS.
A bluff. Bea loses 3 warmth to you.
'Arthritis,' signs Bea, with perfect fingers.
  + New in your field guide: Bea, winter plumage. Shifts her mint to the other
    cheek when holding nothing.

--- Line 4, for 4 warmth --- Ines 29, Kofi 32, Bea 27, You 32
    The next night, the same. The bishop has a small TANTRUM.
Your line. TANTRUM is a claw, tapped twice on the wrist.
In mittens, it could just as well be minute, week or century.
  1  beak  a bluff: really MINUTE
  2  claw  the truth
  3  flat  a bluff: really WEEK
Your later lines need: claw, fist, flat.
Which card goes in the mitten? (1, 2 or 3, and add big to ham it up)
> 1
You make a beak in your mitten, and claim TANTRUM with a straight face.
Bea demands the mitten off. It's a beak: MINUTE!
    The next night, the same. The bishop has a small MINUTE.
A bluff. You lose 4 warmth to Bea.
Bea laughs so hard that you feel it through the bench.

The display says DUE. Then it thinks better of it, and says 14 MIN.

--- Line 5, for 5 warmth --- Ines 29, Kofi 32, Bea 31, You 28
    By spring they are living on rainwater and one SAUSAGE.
Ines claims SAUSAGE: a fist, circled on the chin.
In mittens, it could just as well be kiss, receipt or rash.
  ~ Ines straightens her scarf.
You hold beak, claw, flat. Mitten off? (off, or Enter to let it go)
> off
You demand the mitten off. It's a fist: SAUSAGE!
It was true. You lose 5 warmth to Ines.
Ines puts her mitten back on, one finger at a time.
  + New in your field guide: Ines, display posture. Straightens her scarf when
    telling the truth.

--- Line 6, for 6 warmth --- Ines 34, Kofi 32, Bea 31, You 23
    The goose writes the company a stiff LETTER.
Kofi claims LETTER: a flat, swept across the wrist.
In mittens, it could just as well be key, brick or kipper.
  ~ Kofi puffs out his cheeks. (Guide: when there's a beak in the mitten.)
  ~ Kofi signs with a lot of elbow.
You hold beak, claw, flat. Mitten off? (off, or Enter to let it go)
> off
You demand the mitten off. It's a fist: BRICK!
    The goose writes the company a stiff BRICK.
A bluff. Kofi loses 6 warmth to you.
'I mumbled,' signs Kofi. 'It's the wool.'
  + New in your field guide: Kofi, winter plumage. Signs with a lot of elbow
    when holding nothing.
  + By elimination: Kofi, at roost. Glances up the road for the bus for no
    reason but the cold.

--- Line 7, for 7 warmth --- Ines 34, Kofi 26, Bea 31, You 29
    There's no reply, so she sends it again, by CANNON.
Bea claims CANNON: a fist, circled on the chest.
In mittens, it could just as well be teapot, bath or trombone.
  ~ Bea peers over her glasses.
You hold beak, claw, flat. Mitten off? (off, or Enter to let it go)
> off
You demand the mitten off. It's a beak: TEAPOT!
    There's no reply, so she sends it again, by TEAPOT.
A bluff. Bea loses 7 warmth to you.
'That's the old sign,' Bea insists. 'From before you were born.'
  + New in your field guide: Bea, distinguishing marks. Peers over her glasses
    when there's a beak in the mitten.

--- Line 8, for 8 warmth --- Ines 34, Kofi 26, Bea 24, You 36
    Years pass. The bishop's beard is let to a FERRET.
Your line. FERRET is a claw, tapped twice on the chest.
In mittens, it could just as well be secret, mortgage or heart.
  1  beak  a bluff: really SECRET
  2  claw  the truth
  3  flat  a bluff: really MORTGAGE
Your later lines need: fist, flat.
Which card goes in the mitten? (1, 2 or 3, and add big to ham it up)
> 1
You make a beak in your mitten, and claim FERRET with a straight face.
Bea demands the mitten off. It's a beak: SECRET!
    Years pass. The bishop's beard is let to a SECRET.
A bluff. You lose 8 warmth to Bea.
Bea proposes a new name sign for the culprit. It will stick.
  ! Bea shows you a page of her own guide: You, juvenile. Keeps a straight
    face when lying.

Headlights! It's the gritter. You are all lightly salted.

--- Line 9, for 9 warmth --- Ines 34, Kofi 26, Bea 32, You 28
    Others join the queue. There are babies, feuds and a lovely WEDDING.
Ines claims WEDDING: a flat, circled on the forehead.
In mittens, it could just as well be picnic, riot or funeral.
  ~ Ines raises her eyebrows early.
You hold flat, claw, flat. Mitten off? (off, or Enter to let it go)
> off
You demand the mitten off. It's a beak: PICNIC!
    Others join the queue. There are babies, feuds and a lovely PICNIC.
A bluff. Ines loses 9 warmth to you.
'A rounding error,' signs Ines.
  + New in your field guide: Ines, winter plumage. Raises her eyebrows early
    when holding nothing.

--- Line 10, for 10 warmth --- Ines 25, Kofi 26, Bea 32, You 37
    The shelter gets a second floor and a fitted KITCHEN.
Kofi claims KITCHEN: a beak, circled on the wrist.
In mittens, it could just as well be cathedral, prison or swamp.
  ~ Kofi signs with a lot of elbow. (Guide: when holding nothing.)
  ~ Kofi glances up the road for the bus. (Guide: for no reason but the cold.)
You hold flat, claw, flat. Mitten off? (off, or Enter to let it go)
> off
You demand the mitten off. It's a fist: PRISON!
    The shelter gets a second floor and a fitted PRISON.
A bluff. Kofi loses 10 warmth to you.
Kofi shuts his eyes, so that nobody can say anything to him.

--- Line 11, for 11 warmth --- Ines 25, Kofi 16, Bea 32, You 47
    Every night they all tell each other it's coming, and it roars by with a
    BURP.
Bea claims BURP: a claw, swept across the chin.
In mittens, it could just as well be song, sermon or threat.
  ~ Bea peers over her glasses. (Guide: when there's a beak in the mitten.)
  ~ Bea smiles like a saint.
You hold flat, claw, flat. Mitten off? (off, or Enter to let it go)
> off
You demand the mitten off. It's a claw: BURP!
It was true. You lose 11 warmth to Bea.
'At school they tied my hands,' signs Bea, 'and I was still clearer than you.'
  + New in your field guide: Bea, at roost. Smiles like a saint for no reason
    but the cold.
  + By elimination: Bea, display posture. Edges out of the lamplight when
    telling the truth.

--- Line 12, for 12 warmth --- Ines 25, Kofi 16, Bea 43, You 36
    In the end they block the road with somebody's GRANDMOTHER.
Your line. GRANDMOTHER is a fist, tapped twice on the chin.
In mittens, it could just as well be sandwich, lawyer or walrus.
  1  flat  a bluff: really LAWYER
  2  claw  a bluff: really WALRUS
  3  flat  a bluff: really LAWYER
Your later lines need: flat.
Which card goes in the mitten? (1, 2 or 3, and add big to ham it up)
> 1
You make a flat in your mitten, and claim GRANDMOTHER with a straight face.
Bea demands the mitten off. It's a flat: LAWYER!
    In the end they block the road with somebody's LAWYER.
A bluff. You lose 12 warmth to Bea.
'I've seen better lies from a hearing aid salesman,' signs Bea.

The loudspeaker makes what is presumably a very helpful announcement.

--- Line 13, for 13 warmth --- Ines 25, Kofi 16, Bea 55, You 24
    Down climbs the driver, as red as a LOBSTER.
Ines claims LOBSTER: a claw, tapped twice on the forehead.
In mittens, it could just as well be goose, bishop or landlord.
  ~ Ines straightens her scarf. (Guide: when telling the truth.)
You hold beak, claw, flat. Mitten off? (off, or Enter to let it go)
> off
You demand the mitten off. It's a claw: LOBSTER!
It was true. You lose 13 warmth to Ines.
'I have never lied,' signs Ines, 'on a weekday.'

--- Line 14, for 14 warmth --- Ines 38, Kofi 16, Bea 55, You 11
    'Forty years!' he writes, on the back of a RECEIPT.
Kofi claims RECEIPT: a flat, circled on the chin.
In mittens, it could just as well be kiss, sausage or rash.
  ~ Kofi puffs out his cheeks. (Guide: when there's a beak in the mitten.)
  ~ Kofi signs with a lot of elbow. (Guide: when holding nothing.)
  ~ Kofi glances up the road for the bus. (Guide: for no reason but the cold.)
You hold beak, claw, flat. Mitten off? (off, or Enter to let it go)
> off
You demand the mitten off. It's a beak: KISS!
    'Forty years!' he writes, on the back of a KISS.
A bluff. Kofi loses 14 warmth to you.
'Be honest,' signs Kofi. 'Mine's better.'

--- Line 15, for 15 warmth --- Ines 38, Kofi 2, Bea 55, You 25
    'Every night I slow down, and every night you all wave me on! Have a
    HEART!'
Bea claims HEART: a fist, tapped twice on the chest.
In mittens, it could just as well be secret, mortgage or ferret.
  ~ Bea edges out of the lamplight. (Guide: when telling the truth.)
  ~ Bea smiles like a saint. (Guide: for no reason but the cold.)
You hold beak, claw, flat. Mitten off? (off, or Enter to let it go)
> off
You demand the mitten off. It's a fist: HEART!
It was true. You lose 15 warmth to Bea.
'Stripping a pensioner,' signs Bea. 'In January.'

--- THE PUNCHLINE, for 16 warmth --- Ines 38, Kofi 2, Bea 70, You 10
    'Wave you on?' writes the goose. 'That's the sign for BUS.'
Your line. BUS is a flat, swept across the chest.
In mittens, it could just as well be canoe, tractor or wheelbarrow.
  1  beak  a bluff: really CANOE
  2  claw  a bluff: really WHEELBARROW
  3  flat  the truth
Which card goes in the mitten? (1, 2 or 3, and add big to ham it up)
> 1
You make a beak in your mitten, and claim BUS with a straight face.
Ines demands the mitten off. It's a beak: CANOE!
    'Wave you on?' writes the goose. 'That's the sign for CANOE.'
A bluff. You lose 16 warmth to Ines.
Ines doesn't gloat. She writes down the date.

The bus! There is just time to tell it once through, exactly as it came out.

    THE REQUEST STOP
  * One freezing night, a goose and a bishop are waiting for the last TRACTOR.
    According to the timetable, it will be one MINUTE.
  * Headlights! They both sign what it is, and it glides by like a BUS.
  * The next night, the same. The bishop has a small MINUTE.
    By spring they are living on rainwater and one SAUSAGE.
  * The goose writes the company a stiff BRICK.
  * There's no reply, so she sends it again, by TEAPOT.
  * Years pass. The bishop's beard is let to a SECRET.
  * Others join the queue. There are babies, feuds and a lovely PICNIC.
  * The shelter gets a second floor and a fitted PRISON.
    Every night they all tell each other it's coming, and it roars by with a
    BURP.
  * In the end they block the road with somebody's LAWYER.
    Down climbs the driver, as red as a LOBSTER.
  * 'Forty years!' he writes, on the back of a KISS.
    'Every night I slow down, and every night you all wave me on! Have a
    HEART!'
  * 'Wave you on?' writes the goose. 'That's the sign for CANOE.'

Nobody understands the ending. Kofi has to be helped onto the bus.
Warmth: Ines 54, Kofi 2, Bea 70, You -6.
Bea gets the seat over the heater.
Heater nights: Ines 0, Kofi 0, Bea 1, You 0.

A FIELD GUIDE TO THE BUS STOP (10 of 12 habits)
  + Ines, winter plumage. Raises her eyebrows early when holding nothing.
  + Ines, display posture. Straightens her scarf when telling the truth.
  + Kofi, distinguishing marks. Puffs out his cheeks when there's a beak in
    the mitten.
  + Kofi, winter plumage. Signs with a lot of elbow when holding nothing.
  + Kofi, at roost. Glances up the road for the bus for no reason but the
    cold.
  + Kofi, display posture. Pulls his hat down when telling the truth.
  + Bea, distinguishing marks. Peers over her glasses when there's a beak in
    the mitten.
  + Bea, winter plumage. Shifts her mint to the other cheek when holding
    nothing.
  + Bea, display posture. Edges out of the lamplight when telling the truth.
  + Bea, at roost. Smiles like a saint for no reason but the cold.

Kofi has noticed you watching, and will have new habits tomorrow.
Same stop tomorrow? (yes, or quit to walk home)
> guide

A FIELD GUIDE TO THE BUS STOP (6 of 12 habits)
  + Ines, winter plumage. Raises her eyebrows early when holding nothing.
  + Ines, display posture. Straightens her scarf when telling the truth.
  + Bea, distinguishing marks. Peers over her glasses when there's a beak in
    the mitten.
  + Bea, winter plumage. Shifts her mint to the other cheek when holding
    nothing.
  + Bea, display posture. Edges out of the lamplight when telling the truth.
  + Bea, at roost. Smiles like a saint for no reason but the cold.

Same stop tomorrow? (yes, or quit to walk home)
> winter

Heater nights: Ines 0, Kofi 0, Bea 1, You 0.
Times read: Ines 0, Kofi 0, Bea 0.
LIFE LIST (10 of 75)
  - Kofi, distinguishing marks. Puffs out his cheeks when there's a beak in
    the mitten.
  - Kofi, display posture. Pulls his hat down when telling the truth.
  + Bea, winter plumage. Shifts her mint to the other cheek when holding
    nothing.
  + Ines, display posture. Straightens her scarf when telling the truth.
  - Kofi, winter plumage. Signs with a lot of elbow when holding nothing.
  - Kofi, at roost. Glances up the road for the bus for no reason but the
    cold.
  + Bea, distinguishing marks. Peers over her glasses when there's a beak in
    the mitten.
  + Ines, winter plumage. Raises her eyebrows early when holding nothing.
  + Bea, at roost. Smiles like a saint for no reason but the cold.
  + Bea, display posture. Edges out of the lamplight when telling the truth.

Same stop tomorrow? (yes, or quit to walk home)
> no
Same stop tomorrow? (yes, or quit to walk home)
The goodbyes take another forty minutes.
