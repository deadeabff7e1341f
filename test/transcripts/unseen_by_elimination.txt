$ mittens-off --seed 127
MITTENS OFF

The last bus is late. Under the one streetlamp that works, you and three Deaf
friends are passing a joke around to keep warm.

Ines is a tax inspector, and counts everything. Kofi is a baker, and accuses
people for the exercise. Bea is eighty-one, fourth-generation Deaf, and has
never forgotten anything that anyone did.

A sign is a place, a movement and a handshape, and mittens hide the handshape.
GOOSE, BISHOP and LANDLORD look identical. So on your line, play any card face
down, and claim the word that the joke needs.

Anyone may demand the mitten off. Whoever was wrong loses warmth to whoever
was right, and each line costs more than the last. The warmest of you gets the
seat over the heater. Your friends are full of habits, so watch them. Type
help at any time.

=== Night 1: The Interpreter ===

--- Line 1, for 1 warmth --- Ines 30, Kofi 30, Bea 30, You 30
    Somebody has stolen the king's CROWN.
Ines claims CROWN: a fist, swept across the forehead.
In mittens, it could just as well be pigeon, pancake or wig.
  ~ Ines raises her eyebrows early.
  ~ Ines holds your eye a beat too long.
You hold fist, fist, fist. Mitten off? (off, or Enter to let it go)
> off
You demand the mitten off. It's a claw: WIG!
    Somebody has stolen the king's WIG.
A bluff. Ines loses 1 warmth to you.
Ines inspects her own hand as though it belonged to a client.
  + New in your field guide: Ines, winter plumage. Raises her eyebrows early
    when holding nothing.
  + New in your field guide: Ines, distinguishing marks. Holds your eye a beat
    too long when there's a claw in the mitten.

--- Line 2, for 2 warmth --- Ines 29, Kofi 30, Bea 30, You 31
    The police round up the usual GOOSE.
Kofi claims GOOSE: a beak, tapped twice on the forehead.
In mittens, it could just as well be bishop, landlord or lobster.
  ~ Kofi pulls his hat down.
You hold fist, fist, fist. Mitten off? (off, or Enter to let it go)
> off
You demand the mitten off. It's a flat: BISHOP!
    The police round up the usual BISHOP.
A bluff. Kofi loses 2 warmth to you.
'Be honest,' signs Kofi. 'Mine's better.'
  + New in your field guide: Kofi, winter plumage. Pulls his hat down when
    holding nothing.

--- Line 3, for 3 warmth --- Ines 29, Kofi 28, Bea 30, You 33
    They cuff her wings, so she can't even ask for a LAWYER.
Bea claims LAWYER: a flat, tapped twice on the chin.
In mittens, it could just as well be sandwich, grandmother or walrus.
  ~ Bea shifts her mint to the other cheek.
You hold fist, fist, fist. Mitten off? (off, or Enter to let it go)
> off
You demand the mitten off. It's a beak: SANDWICH!
    They cuff her wings, so she can't even ask for a SANDWICH.
A bluff. Bea loses 3 warmth to you.
'Arthritis,' signs Bea, with perfect fingers.
  + New in your field guide: Bea, winter plumage. Shifts her mint to the other
    cheek when holding nothing.

--- Line 4, for 4 warmth --- Ines 29, Kofi 28, Bea 27, You 36
    The judge makes his lips easy to read, and looks like a WALRUS.
Your line. WALRUS is a claw, tapped twice on the chin.
In mittens, it could just as well be sandwich, lawyer or grandmother.
  1  fist  a bluff: really GRANDMOTHER
  2  fist  a bluff: really GRANDMOTHER
  3  fist  a bluff: really GRANDMOTHER
Your later lines need: beak, flat, fist.
Which card goes in the mitten? (1, 2 or 3, and add big to ham it up)
> 1
You make a fist in your mitten, and claim WALRUS with a straight face.
The mitten stays on.

The display says DUE. Then it thinks better of it, and says 14 MIN.

--- Line 5, for 5 warmth --- Ines 29, Kofi 28, Bea 27, You 36
    At last they take off the cuffs and find an interpreter: the BISHOP.
Ines claims BISHOP: a flat, tapped twice on the forehead.
In mittens, it could just as well be goose, landlord or lobster.
  ~ Ines raises her eyebrows early. (Guide: when holding nothing.)
  ~ Ines straightens her scarf.
  ~ Ines holds your eye a beat too long. (Guide: when there's a claw in the
    mitten.)
You hold flat, fist, fist. Mitten off? (off, or Enter to let it go)
> off
You demand the mitten off. It's a claw: LOBSTER!
    At last they take off the cuffs and find an interpreter: the LOBSTER.
A bluff. Ines loses 5 warmth to you.
'That's how we signed it at my school,' tries Ines. Bea taught there.

--- Line 6, for 6 warmth --- Ines 24, Kofi 28, Bea 27, You 41
    'Tell us where it is,' says the judge, 'or I'll lock you up for a
    CENTURY.'
Kofi claims CENTURY: a fist, tapped twice on the wrist.
In mittens, it could just as well be minute, week or tantrum.
  ~ Kofi gives nothing away.
You hold flat, fist, fist. Mitten off? (off, or Enter to let it go)
> off
You demand the mitten off. It's a fist: CENTURY!
It was true. You lose 6 warmth to Kofi.
Kofi signs BETRAYED so large that a taxi stops.

--- Line 7, for 7 warmth --- Ines 24, Kofi 34, Bea 27, You 35
    The goose sighs, and signs: 'I buried it behind my house, in the SWAMP.'
Bea claims SWAMP: a claw, circled on the wrist.
In mittens, it could just as well be kitchen, cathedral or prison.
  ~ Bea edges out of the lamplight.
You hold flat, fist, fist. Mitten off? (off, or Enter to let it go)
>
The mitten stays on.

--- Line 8, for 8 warmth --- Ines 24, Kofi 34, Bea 27, You 35
    The bishop wrestles with his conscience for nearly a MINUTE.
Your line. MINUTE is a beak, tapped twice on the wrist.
In mittens, it could just as well be week, century or tantrum.
  1  flat  a bluff: really WEEK
  2  fist  a bluff: really CENTURY
  3  fist  a bluff: really CENTURY
Your later lines need: flat, fist.
Which card goes in the mitten? (1, 2 or 3, and add big to ham it up)
> 1
You make a flat in your mitten, and claim MINUTE with a straight face.
Bea demands the mitten off. It's a flat: WEEK!
    The bishop wrestles with his conscience for nearly a WEEK.
A bluff. You lose 8 warmth to Bea.
Bea proposes a new name sign for the culprit. It will stick.

Headlights! It's the gritter. You are all lightly salted.

--- Line 9, for 9 warmth --- Ines 24, Kofi 34, Bea 35, You 27
    'She says she's innocent, my lord, and I'd swear it on my GRANDMOTHER.'
Ines claims GRANDMOTHER: a fist, tapped twice on the chin.
In mittens, it could just as well be sandwich, lawyer or walrus.
  ~ Ines gives nothing away.
You hold claw, fist, fist. Mitten off? (off, or Enter to let it go)
> off
You demand the mitten off. It's a fist: GRANDMOTHER!
It was true. You lose 9 warmth to Ines.
Ines holds the handshape up to the lamp for far longer than necessary.

--- Line 10, for 10 warmth --- Ines 33, Kofi 34, Bea 35, You 18
    The goose goes free. That night, over her fence, come a mitre and a
    WHEELBARROW.
Kofi claims WHEELBARROW: a claw, swept across the chest.
In mittens, it could just as well be canoe, bus or tractor.
  ~ Kofi pulls his hat down. (Guide: when holding nothing.)
You hold claw, fist, fist. Mitten off? (off, or Enter to let it go)
> off
You demand the mitten off. It's a flat: BUS!
    The goose goes free. That night, over her fence, come a mitre and a BUS.
A bluff. Kofi loses 10 warmth to you.
Kofi shuts his eyes, so that nobody can say anything to him.

--- Line 11, for 11 warmth --- Ines 33, Kofi 24, Bea 35, You 28
    He drains nine acres, digs up every inch, and finds one KIPPER.
Bea claims KIPPER: a claw, swept across the wrist.
In mittens, it could just as well be key, letter or brick.
  ~ Bea edges out of the lamplight.
You hold claw, fist, fist. Mitten off? (off, or Enter to let it go)
> off
You demand the mitten off. It's a claw: KIPPER!
It was true. You lose 11 warmth to Bea.
'At school they tied my hands,' signs Bea, 'and I was still clearer than you.'
  + New in your field guide: Bea, display posture. Edges out of the lamplight
    when telling the truth.

--- Line 12, for 12 warmth --- Ines 33, Kofi 24, Bea 46, You 17
    He digs it all again, in rows, to be sure. She watches from the BATH.
Your line. BATH is a flat, circled on the chest.
In mittens, it could just as well be teapot, cannon or trombone.
  1  claw  a bluff: really TROMBONE
  2  fist  a bluff: really CANNON
  3  fist  a bluff: really CANNON
Your later lines need: fist.
Which card goes in the mitten? (1, 2 or 3, and add big to ham it up)
> 1
You make a claw in your mitten, and claim BATH with a straight face.
Kofi demands the mitten off. It's a claw: TROMBONE!
    He digs it all again, in rows, to be sure. She watches from the TROMBONE.
A bluff. You lose 12 warmth to Kofi.
Kofi does a lap of the shelter with both hands waving in the air.
  ! Bea shows you a page of her own guide: You, juvenile. Keeps a straight
    face when lying.

The loudspeaker makes what is presumably a very helpful announcement.

--- Line 13, for 13 warmth --- Ines 33, Kofi 36, Bea 46, You 5
    In April she strolls out behind him, planting potatoes and signing a SONG.
Ines claims SONG: a beak, swept across the chin.
In mittens, it could just as well be sermon, threat or burp.
  ~ Ines straightens her scarf.
  ~ Ines holds your eye a beat too long. (Guide: when there's a claw in the
    mitten.)
You hold fist, fist, fist. Mitten off? (off, or Enter to let it go)
>
Bea demands the mitten off. It's a beak: SONG!
It was true. Bea loses 13 warmth to Ines.
Bea turns away before anyone can be smug at her.
  + New in your field guide: Ines, at roost. Straightens her scarf for no
    reason but the cold.
  + By elimination: Ines, display posture. Rocks back on one heel when telling
    the truth.

--- Line 14, for 14 warmth --- Ines 46, Kofi 36, Bea 33, You 5
    'Where IS it?' he signs, with each hand worn down to a PANCAKE.
Kofi claims PANCAKE: a flat, swept across the forehead.
In mittens, it could just as well be pigeon, crown or wig.
  ~ Kofi signs with a lot of elbow.
You hold fist, fist, fist. Mitten off? (off, or Enter to let it go)
> guide

A FIELD GUIDE TO THE BUS STOP (7 of 12 habits)
  + Ines, winter plumage. Raises her eyebrows early when holding nothing.
  + Ines, at roost. Straightens her scarf for no reason but the cold.
  + Ines, distinguishing marks. Holds your eye a beat too long when there's a
    claw in the mitten.
  + Ines, display posture. Rocks back on one heel when telling the truth.
  + Kofi, winter plumage. Pulls his hat down when holding nothing.
  + Bea, winter plumage. Shifts her mint to the other cheek when holding
    nothing.
  + Bea, display posture. Edges out of the lamplight when telling the truth.

You hold fist, fist, fist. Mitten off? (off, or Enter to let it go)
> quit
The goodbyes take another forty minutes.
