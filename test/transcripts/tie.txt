$ mittens-off --seed 2466
MITTENS OFF

The last bus is late. Under the one streetlamp that works, you and three Deaf
friends are passing a joke around to keep warm.

Ines is a tax inspector, and counts everything. Kofi is a baker, and accuses
people for the exercise. Bea is eighty-one, fourth-generation Deaf, and has
never forgotten anything that anyone did.

A sign is a place, a movement and a handshape, and mittens hide the handshape.
GOOSE, BISHOP and LANDLORD look identical. So on your line, play any card face
down, and claim the word that the joke needs.

Anyone may demand the mitten off. Whoever was wrong loses warmth to whoever
was right, and each line costs more than the last. The warmest of you gets the
seat over the heater. Your friends are full of habits, so watch them. Type
help at any time.

=== Night 1: The Interpreter ===

--- Line 1, for 1 warmth --- Ines 30, Kofi 30, Bea 30, You 30
    Somebody has stolen the king's CROWN.
Ines claims CROWN: a fist, swept across the forehead.
In mittens, it could just as well be pigeon, pancake or wig.
  ~ Ines straightens her scarf.
  ~ Ines holds your eye a beat too long.
  ~ Ines rocks back on one heel.
You hold claw, claw, fist. Mitten off? (off, or Enter to let it go)
>
Kofi demands the mitten off. It's a fist: CROWN!
It was true. Kofi loses 1 warmth to Ines.
'I have never lied,' signs Ines, 'on a weekday.'

--- Line 2, for 2 warmth --- Ines 31, Kofi 29, Bea 30, You 30
    The police round up the usual GOOSE.
Kofi claims GOOSE: a beak, tapped twice on the forehead.
In mittens, it could just as well be bishop, landlord or lobster.
  ~ Kofi signs with a lot of elbow.
You hold claw, claw, fist. Mitten off? (off, or Enter to let it go)
>
The mitten stays on.

--- Line 3, for 3 warmth --- Ines 31, Kofi 29, Bea 30, You 30
    They cuff her wings, so she can't even ask for a LAWYER.
Bea claims LAWYER: a flat, tapped twice on the chin.
In mittens, it could just as well be sandwich, grandmother or walrus.
  ~ Bea smiles like a saint.
You hold claw, claw, fist. Mitten off? (off, or Enter to let it go)
>
The mitten stays on.

--- Line 4, for 4 warmth --- Ines 31, Kofi 29, Bea 30, You 30
    The judge makes his lips easy to read, and looks like a WALRUS.
Your line. WALRUS is a claw, tapped twice on the chin.
In mittens, it could just as well be sandwich, lawyer or grandmother.
  1  claw  the truth
  2  claw  the truth
  3  fist  a bluff: really GRANDMOTHER
Your later lines need: beak, flat, fist.
Which card goes in the mitten? (1, 2 or 3, and add big to ham it up)
> 1
You make a claw in your mitten, and claim WALRUS with a straight face.
Kofi demands the mitten off. It's a claw: WALRUS!
It was true. Kofi loses 4 warmth to you.
Kofi mimes his own funeral. It is poorly attended.

The display says DUE. Then it thinks better of it, and says 14 MIN.

--- Line 5, for 5 warmth --- Ines 31, Kofi 25, Bea 30, You 34
    At last they take off the cuffs and find an interpreter: the BISHOP.
Ines claims BISHOP: a flat, tapped twice on the forehead.
In mittens, it could just as well be goose, landlord or lobster.
  ~ Ines straightens her scarf.
You hold beak, claw, fist. Mitten off? (off, or Enter to let it go)
>
The mitten stays on.

--- Line 6, for 6 warmth --- Ines 31, Kofi 25, Bea 30, You 34
    'Tell us where it is,' says the judge, 'or I'll lock you up for a
    CENTURY.'
Kofi claims CENTURY: a fist, tapped twice on the wrist.
In mittens, it could just as well be minute, week or tantrum.
  ~ Kofi signs with a lot of elbow.
You hold beak, claw, fist. Mitten off? (off, or Enter to let it go)
>
The mitten stays on.

--- Line 7, for 7 warmth --- Ines 31, Kofi 25, Bea 30, You 34
    The goose sighs, and signs: 'I buried it behind my house, in the SWAMP.'
Bea claims SWAMP: a claw, circled on the wrist.
In mittens, it could just as well be kitchen, cathedral or prison.
  ~ Bea edges out of the lamplight.
You hold beak, claw, fist. Mitten off? (off, or Enter to let it go)
>
The mitten stays on.

--- Line 8, for 8 warmth --- Ines 31, Kofi 25, Bea 30, You 34
    The bishop wrestles with his conscience for nearly a MINUTE.
Your line. MINUTE is a beak, tapped twice on the wrist.
In mittens, it could just as well be week, century or tantrum.
  1  beak  the truth
  2  claw  a bluff: really TANTRUM
  3  fist  a bluff: really CENTURY
Your later lines need: flat, fist.
Which card goes in the mitten? (1, 2 or 3, and add big to ham it up)
> 1
You make a beak in your mitten, and claim MINUTE with a straight face.
The mitten stays on.

Headlights! It's the gritter. You are all lightly salted.

--- Line 9, for 9 warmth --- Ines 31, Kofi 25, Bea 30, You 34
    'She says she's innocent, my lord, and I'd swear it on my GRANDMOTHER.'
Ines claims GRANDMOTHER: a fist, tapped twice on the chin.
In mittens, it could just as well be sandwich, lawyer or walrus.
  ~ Ines straightens her scarf.
You hold fist, claw, fist. Mitten off? (off, or Enter to let it go)
>
The mitten stays on.

--- Line 10, for 10 warmth --- Ines 31, Kofi 25, Bea 30, You 34
    The goose goes free. That night, over her fence, come a mitre and a
    WHEELBARROW.
Kofi claims WHEELBARROW: a claw, swept across the chest.
In mittens, it could just as well be canoe, bus or tractor.
  ~ Kofi signs with a lot of elbow.
  ~ Kofi pulls his hat down.
You hold fist, claw, fist. Mitten off? (off, or Enter to let it go)
>
Bea demands the mitten off. It's a claw: WHEELBARROW!
It was true. Bea loses 10 warmth to Kofi.
Kofi seems as surprised as anyone.

--- Line 11, for 11 warmth --- Ines 31, Kofi 35, Bea 20, You 34
    He drains nine acres, digs up every inch, and finds one KIPPER.
Bea claims KIPPER: a claw, swept across the wrist.
In mittens, it could just as well be key, letter or brick.
  ~ Bea gives nothing away.
You hold fist, claw, fist. Mitten off? (off, or Enter to let it go)
>
The mitten stays on.

--- Line 12, for 12 warmth --- Ines 31, Kofi 35, Bea 20, You 34
    He digs it all again, in rows, to be sure. She watches from the BATH.
Your line. BATH is a flat, circled on the chest.
In mittens, it could just as well be teapot, cannon or trombone.
  1  fist  a bluff: really CANNON
  2  claw  a bluff: really TROMBONE
  3  fist  a bluff: really CANNON
Your later lines need: fist.
Which card goes in the mitten? (1, 2 or 3, and add big to ham it up)
> 1
You make a fist in your mitten, and claim BATH with a straight face.
The mitten stays on.

The loudspeaker makes what is presumably a very helpful announcement.

--- Line 13, for 13 warmth --- Ines 31, Kofi 35, Bea 20, You 34
    In April she strolls out behind him, planting potatoes and signing a SONG.
Ines claims SONG: a beak, swept across the chin.
In mittens, it could just as well be sermon, threat or burp.
  ~ Ines gives nothing away.
You hold beak, claw, fist. Mitten off? (off, or Enter to let it go)
>
Bea demands the mitten off. It's a beak: SONG!
It was true. Bea loses 13 warmth to Ines.
Bea turns away before anyone can be smug at her.

--- Line 14, for 14 warmth --- Ines 44, Kofi 35, Bea 7, You 34
    'Where IS it?' he signs, with each hand worn down to a PANCAKE.
Kofi claims PANCAKE: a flat, swept across the forehead.
In mittens, it could just as well be pigeon, crown or wig.
  ~ Kofi puffs out his cheeks.
You hold beak, claw, fist. Mitten off? (off, or Enter to let it go)
>
Ines demands the mitten off. It's a flat: PANCAKE!
It was true. Ines loses 14 warmth to Kofi.
Ines apologizes, in a sign about a centimeter across.

--- Line 15, for 15 warmth --- Ines 30, Kofi 49, Bea 7, You 34
    'No idea,' signs the goose. 'I never touched it. But here's a SECRET.'
Bea claims SECRET: a beak, tapped twice on the chest.
In mittens, it could just as well be mortgage, heart or ferret.
  ~ Bea shifts her mint to the other cheek.
You hold beak, claw, fist. Mitten off? (off, or Enter to let it go)
>
Kofi demands the mitten off. It's a beak: SECRET!
It was true. Kofi loses 15 warmth to Bea.
'I was only asking if you were warm enough,' signs Kofi.

--- THE PUNCHLINE, for 16 warmth --- Ines 30, Kofi 34, Bea 22, You 34
    'A bishop comes a lot cheaper than a TRACTOR.'
Your line. TRACTOR is a fist, swept across the chest.
In mittens, it could just as well be canoe, bus or wheelbarrow.
  1  beak  a bluff: really CANOE
  2  claw  a bluff: really WHEELBARROW
  3  fist  the truth
Which card goes in the mitten? (1, 2 or 3, and add big to ham it up)
> 1
You make a beak in your mitten, and claim TRACTOR with a straight face.
The mitten stays on.

The bus! There is just time to tell it once through, exactly as it came out.

    THE INTERPRETER
    Somebody has stolen the king's CROWN.
    The police round up the usual GOOSE.
    They cuff her wings, so she can't even ask for a LAWYER.
    The judge makes his lips easy to read, and looks like a WALRUS.
    At last they take off the cuffs and find an interpreter: the BISHOP.
    'Tell us where it is,' says the judge, 'or I'll lock you up for a
    CENTURY.'
    The goose sighs, and signs: 'I buried it behind my house, in the SWAMP.'
    The bishop wrestles with his conscience for nearly a MINUTE.
    'She says she's innocent, my lord, and I'd swear it on my GRANDMOTHER.'
    The goose goes free. That night, over her fence, come a mitre and a
    WHEELBARROW.
    He drains nine acres, digs up every inch, and finds one KIPPER.
    He digs it all again, in rows, to be sure. She watches from the BATH.
    In April she strolls out behind him, planting potatoes and signing a SONG.
    'Where IS it?' he signs, with each hand worn down to a PANCAKE.
    'No idea,' signs the goose. 'I never touched it. But here's a SECRET.'
    'A bishop comes a lot cheaper than a TRACTOR.'

Word perfect, as far as anyone can prove. Eight mittens wave in the air.
Warmth: Ines 30, Kofi 34, Bea 22, You 34.
It's a tie. Squeezed onto the seat over the heater: Kofi and you.
Heater nights: Ines 0, Kofi 1, Bea 0, You 1.

A FIELD GUIDE TO THE BUS STOP (0 of 12 habits)
  ? Ines straightens her scarf. In pencil: 0 bluffs and 1 truth.
  ? Ines holds your eye a beat too long. In pencil: 0 bluffs and 1 truth.
  ? Ines rocks back on one heel. In pencil: 0 bluffs and 1 truth.
  ? Kofi puffs out his cheeks. In pencil: 0 bluffs and 1 truth.
  ? Kofi signs with a lot of elbow. In pencil: 0 bluffs and 1 truth.
  ? Kofi pulls his hat down. In pencil: 0 bluffs and 1 truth.
  ? Bea shifts her mint to the other cheek. In pencil: 0 bluffs and 1 truth.

Same stop tomorrow? (yes, or quit to walk home)
> winter

Heater nights: Ines 0, Kofi 1, Bea 0, You 1.
Times read: Ines 0, Kofi 0, Bea 0.
LIFE LIST (0 of 75)

Same stop tomorrow? (yes, or quit to walk home)
> quit
The goodbyes take another forty minutes.
