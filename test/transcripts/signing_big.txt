$ mittens-off --seed 14
MITTENS OFF

The last bus is late. Under the one streetlamp that works, you and three Deaf
friends are passing a joke around to keep warm.

Ines is a tax inspector, and counts everything. Kofi is a baker, and accuses
people for the exercise. Bea is eighty-one, fourth-generation Deaf, and has
never forgotten anything that anyone did.

A sign is a place, a movement and a handshape, and mittens hide the handshape.
GOOSE, BISHOP and LANDLORD look identical. So on your line, play any card face
down, and claim the word that the joke needs.

Anyone may demand the mitten off. Whoever was wrong loses warmth to whoever
was right, and each line costs more than the last. The warmest of you gets the
seat over the heater. Your friends are full of habits, so watch them. Type
help at any time.

=== Night 1: The Landlord's Will ===

--- Line 1, for 1 warmth --- Ines 30, Kofi 30, Bea 30, You 30
    The LANDLORD is dying, and resents the expense.
Ines claims LANDLORD: a fist, tapped twice on the forehead.
In mittens, it could just as well be goose, bishop or lobster.
  ~ Ines straightens her scarf.
  ~ Ines holds your eye a beat too long.
You hold flat, flat, flat. Mitten off? (off, or Enter to let it go)
>
The mitten stays on.

--- Line 2, for 2 warmth --- Ines 30, Kofi 30, Bea 30, You 30
    The doctor has looked everywhere, and cannot find a HEART.
Kofi claims HEART: a fist, tapped twice on the chest.
In mittens, it could just as well be secret, mortgage or ferret.
  ~ Kofi gives nothing away.
You hold flat, flat, flat. Mitten off? (off, or Enter to let it go)
>
The mitten stays on.

--- Line 3, for 3 warmth --- Ines 30, Kofi 30, Bea 30, You 30
    Fifty years of rent is piled up in the BATH.
Bea claims BATH: a flat, circled on the chest.
In mittens, it could just as well be teapot, cannon or trombone.
  ~ Bea peers over her glasses.
  ~ Bea edges out of the lamplight.
You hold flat, flat, flat. Mitten off? (off, or Enter to let it go)
>
The mitten stays on.

--- Line 4, for 4 warmth --- Ines 30, Kofi 30, Bea 30, You 30
    'I'm taking it with me,' he says, and sends for the bishop, the goose and
    a LAWYER.
Your line. LAWYER is a flat, tapped twice on the chin.
In mittens, it could just as well be sandwich, grandmother or walrus.
  1  flat  the truth
  2  flat  the truth
  3  flat  the truth
Your later lines need: claw, fist, flat.
Which card goes in the mitten? (1, 2 or 3, and add big to ham it up)
> 1 big
You make a flat in your mitten, and claim LAWYER from the shoulders.
The mitten stays on.

The display says DUE. Then it thinks better of it, and says 14 MIN.

--- Line 5, for 5 warmth --- Ines 30, Kofi 30, Bea 30, You 30
    Each of them is given a third of the money, in a WHEELBARROW.
Ines claims WHEELBARROW: a claw, swept across the chest.
In mittens, it could just as well be canoe, bus or tractor.
  ~ Ines rocks back on one heel.
You hold fist, flat, flat. Mitten off? (off, or Enter to let it go)
>
The mitten stays on.

--- Line 6, for 6 warmth --- Ines 30, Kofi 30, Bea 30, You 30
    They swear to put it all in his coffin, and seal it with a KISS.
Kofi claims KISS: a beak, circled on the chin.
In mittens, it could just as well be receipt, sausage or rash.
  ~ Kofi pulls his hat down.
You hold fist, flat, flat. Mitten off? (off, or Enter to let it go)
>
The mitten stays on.

--- Line 7, for 7 warmth --- Ines 30, Kofi 30, Bea 30, You 30
    He dies on rent day, peacefully, halfway through a THREAT.
Bea claims THREAT: a fist, swept across the chin.
In mittens, it could just as well be song, sermon or burp.
  ~ Bea smiles like a saint.
You hold fist, flat, flat. Mitten off? (off, or Enter to let it go)
>
The mitten stays on.

--- Line 8, for 8 warmth --- Ines 30, Kofi 30, Bea 30, You 30
    The whole town turns out, in party hats, for the FUNERAL.
Your line. FUNERAL is a claw, circled on the forehead.
In mittens, it could just as well be picnic, wedding or riot.
  1  fist  a bluff: really RIOT
  2  flat  a bluff: really WEDDING
  3  flat  a bluff: really WEDDING
Your later lines need: fist, flat.
Which card goes in the mitten? (1, 2 or 3, and add big to ham it up)
> 1 big
You make a fist in your mitten, and claim FUNERAL from the shoulders.
Kofi demands the mitten off. It's a fist: RIOT!
    The whole town turns out, in party hats, for the RIOT.
A bluff. You lose 8 warmth to Kofi.
'I had no evidence at all!' signs Kofi, radiant.

Headlights! It's the gritter. You are all lightly salted.

--- Line 9, for 9 warmth --- Ines 30, Kofi 38, Bea 30, You 22
    The three drop their bundles in the grave, and go off for a PICNIC.
Ines claims PICNIC: a beak, circled on the forehead.
In mittens, it could just as well be wedding, riot or funeral.
  ~ Ines straightens her scarf.
You hold beak, flat, flat. Mitten off? (off, or Enter to let it go)
>
Bea demands the mitten off. It's a beak: PICNIC!
It was true. Bea loses 9 warmth to Ines.
Ines holds the handshape up to the lamp for far longer than necessary.

--- Line 10, for 10 warmth --- Ines 39, Kofi 38, Bea 21, You 22
    After one sherry, the bishop breaks down. 'I have a terrible SECRET.'
Kofi claims SECRET: a beak, tapped twice on the chest.
In mittens, it could just as well be mortgage, heart or ferret.
  ~ Kofi pulls his hat down.
You hold beak, flat, flat. Mitten off? (off, or Enter to let it go)
>
The mitten stays on.

--- Line 11, for 11 warmth --- Ines 39, Kofi 38, Bea 21, You 22
    'I kept half. There's a hole in the roof of my CATHEDRAL.'
Bea claims CATHEDRAL: a flat, circled on the wrist.
In mittens, it could just as well be kitchen, prison or swamp.
  ~ Bea gives nothing away.
You hold beak, flat, flat. Mitten off? (off, or Enter to let it go)
>
The mitten stays on.

--- Line 12, for 12 warmth --- Ines 39, Kofi 38, Bea 21, You 22
    'I kept nine tenths,' sobs the lawyer. 'I have always wanted a CANNON.'
Your line. CANNON is a fist, circled on the chest.
In mittens, it could just as well be teapot, bath or trombone.
  1  beak  a bluff: really TEAPOT
  2  flat  a bluff: really BATH
  3  flat  a bluff: really BATH
Your later lines need: flat.
Which card goes in the mitten? (1, 2 or 3, and add big to ham it up)
> 1 big
You make a beak in your mitten, and claim CANNON from the shoulders.
Ines demands the mitten off. It's a beak: TEAPOT!
    'I kept nine tenths,' sobs the lawyer. 'I have always wanted a TEAPOT.'
A bluff. You lose 12 warmth to Ines.
Ines signs, very small and very neat: 'I'll need to see your other years.'
  ! Bea shows you a page of her own guide: You, juvenile. Signs big when
    lying.

The loudspeaker makes what is presumably a very helpful announcement.

--- Line 13, for 13 warmth --- Ines 51, Kofi 38, Bea 21, You 10
    They turn to the goose, who is wearing a magnificent new WIG.
Ines claims WIG: a claw, swept across the forehead.
In mittens, it could just as well be pigeon, pancake or crown.
  ~ Ines raises her eyebrows early.
  ~ Ines holds your eye a beat too long.
You hold flat, flat, flat. Mitten off? (off, or Enter to let it go)
>
Kofi demands the mitten off. It's a fist: CROWN!
    They turn to the goose, who is wearing a magnificent new CROWN.
A bluff. Ines loses 13 warmth to Kofi.
Kofi replays the arrest in slow motion, taking all the parts.

--- Line 14, for 14 warmth --- Ines 38, Kofi 51, Bea 21, You 10
    'I kept the lot,' she signs. 'All he got from me was a RECEIPT.'
Kofi claims RECEIPT: a flat, circled on the chin.
In mittens, it could just as well be kiss, sausage or rash.
  ~ Kofi glances up the road for the bus.
You hold flat, flat, flat. Mitten off? (off, or Enter to let it go)
>
The mitten stays on.

--- Line 15, for 15 warmth --- Ines 38, Kofi 51, Bea 21, You 10
    'But that's theft!' 'It's rent,' signs the goose, buttering a LOBSTER.
Bea claims LOBSTER: a claw, tapped twice on the forehead.
In mittens, it could just as well be goose, bishop or landlord.
  ~ Bea gives nothing away.
You hold flat, flat, flat. Mitten off? (off, or Enter to let it go)
>
The mitten stays on.

--- THE PUNCHLINE, for 16 warmth --- Ines 38, Kofi 51, Bea 21, You 10
    'Six foot by two, no window, rising damp? At his prices, he still owes me
    a WEEK.'
Your line. WEEK is a flat, tapped twice on the wrist.
In mittens, it could just as well be minute, century or tantrum.
  1  flat  the truth
  2  flat  the truth
  3  flat  the truth
Which card goes in the mitten? (1, 2 or 3, and add big to ham it up)
> 1 big
You make a flat in your mitten, and claim WEEK from the shoulders.
Ines demands the mitten off. It's a flat: WEEK!
It was true. Ines loses 16 warmth to you.
Ines recounts the deck on her fingers, inside her mittens.

The bus! There is just time to tell it once through, exactly as it came out.

    THE LANDLORD'S WILL
    The LANDLORD is dying, and resents the expense.
    The doctor has looked everywhere, and cannot find a HEART.
    Fifty years of rent is piled up in the BATH.
    'I'm taking it with me,' he says, and sends for the bishop, the goose and
    a LAWYER.
    Each of them is given a third of the money, in a WHEELBARROW.
    They swear to put it all in his coffin, and seal it with a KISS.
    He dies on rent day, peacefully, halfway through a THREAT.
  * The whole town turns out, in party hats, for the RIOT.
    The three drop their bundles in the grave, and go off for a PICNIC.
    After one sherry, the bishop breaks down. 'I have a terrible SECRET.'
    'I kept half. There's a hole in the roof of my CATHEDRAL.'
  * 'I kept nine tenths,' sobs the lawyer. 'I have always wanted a TEAPOT.'
  * They turn to the goose, who is wearing a magnificent new CROWN.
    'I kept the lot,' she signs. 'All he got from me was a RECEIPT.'
    'But that's theft!' 'It's rent,' signs the goose, buttering a LOBSTER.
    'Six foot by two, no window, rising damp? At his prices, he still owes me
    a WEEK.'

'That's how my mother told it,' signs Bea, 'near enough.'
Warmth: Ines 22, Kofi 51, Bea 21, You 26.
Kofi gets the seat over the heater.
Heater nights: Ines 0, Kofi 1, Bea 0, You 0.

A FIELD GUIDE TO THE BUS STOP (0 of 12 habits)
  ? Ines raises her eyebrows early. In pencil: 1 bluff and 0 truths.
  ? Ines straightens her scarf. In pencil: 0 bluffs and 1 truth.
  ? Ines holds your eye a beat too long. In pencil: 1 bluff and 0 truths.

Same stop tomorrow? (yes, or quit to walk home)
> quit
The goodbyes take another forty minutes.
