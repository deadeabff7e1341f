line [your hand] signer and gestures / demand / remark
Night 1: The Landlord's Will
1 [beak flat beak] Ines scarf heel / Bea exposes LANDLORD / 'I have never lied,' signs Ines, 'on a weekday.'
2 [beak flat beak] Kofi elbows road
3 [beak flat beak] Bea glasses mint lamp
4 [beak flat beak] You
5 [flat flat beak] Ines scarf
6 [flat flat beak] Kofi elbows
7 [flat flat beak] Bea lamp / Ines exposes THREAT / Ines recounts the deck on her fingers, inside her mittens.
8 [flat flat beak] You
9 [fist flat beak] Ines
10 [fist flat beak] Kofi cheeks
11 [fist flat beak] Bea mint
12 [fist flat beak] You / Ines exposes CANNON / 'It was a routine audit,' signs Ines.
13 [claw flat beak] Ines eyebrows scarf
14 [claw flat beak] Kofi cheeks hat
15 [claw flat beak] Bea lamp
16 [claw flat beak] You
Word perfect, as far as anyone can prove. Eight mittens wave in the air.
Night 2: The Request Stop
1 [flat flat beak] Kofi
2 [flat flat beak] Bea smile / Kofi exposes CENTURY / Bea signs something that isn't in the dictionary, and won't be.
3 [flat flat beak] You
4 [flat flat beak] Ines eyebrows heel
5 [flat flat beak] Kofi cheeks hat
6 [flat flat beak] Bea lamp
7 [flat flat beak] You / Kofi exposes BATH / Kofi replays the arrest in slow motion, taking all the parts.
8 [fist flat beak] Ines scarf heel
9 [fist flat beak] Kofi elbows road hat
10 [fist flat beak] Bea glasses lamp
11 [fist flat beak] You
12 [flat flat beak] Ines / Kofi exposes GRANDMOTHER / 'I was only asking if you were warm enough,' signs Kofi.
13 [flat flat beak] Kofi elbows hat / Bea exposes LOBSTER / Bea turns away before anyone can be smug at her.
14 [flat flat beak] Bea glasses mint smile / Ines exposes KISS / 'I could see it from the bypass,' signs Ines.
15 [flat flat beak] You / Kofi exposes MORTGAGE / Kofi does a lap of the shelter with both hands waving in the air.
16 [claw flat beak] Ines scarf stare heel
It's a ruin, and it's the only way that any of you will ever tell it again.
Night 3: The Quiet Tenant
1 [beak flat claw] Bea lamp
2 [beak flat claw] You / Ines exposes KITCHEN / 'I could see it from the bypass,' signs Ines.
3 [claw flat claw] Ines heel / Bea exposes LANDLORD / Ines holds the handshape up to the lamp for far longer than necessary.
4 [claw flat claw] Kofi cheeks elbows road
5 [claw flat claw] Bea smile / Ines exposes CENTURY / 'I could see it from the bypass,' signs Ines.
6 [claw flat claw] You / Kofi exposes WALRUS / Kofi does a lap of the shelter with both hands waving in the air.
7 [beak flat claw] Ines eyebrows / Bea exposes PICNIC / Bea laughs so hard that you feel it through the bench.
8 [beak flat claw] Kofi hat
9 [beak flat claw] Bea lamp
10 [beak flat claw] You / Ines exposes GOOSE / Ines doesn't gloat. She writes down the date.
11 [claw flat claw] Ines eyebrows / Bea exposes KEY / 'That's how we signed it at my school,' tries Ines. Bea taught there.
12 [claw flat claw] Kofi
13 [claw flat claw] Bea glasses smile / Ines exposes TRACTOR / Ines doesn't gloat. She writes down the date.
14 [claw flat claw] You / Bea exposes FUNERAL / Bea proposes a new name sign for the culprit. It will stick.
15 [claw flat claw] Ines scarf stare
16 [claw flat claw] Kofi
It's a ruin, and it's the only way that any of you will ever tell it again.
Night 4: The Interpreter
1 [beak flat claw] You / Kofi exposes PIGEON / Kofi replays the arrest in slow motion, taking all the parts.
2 [fist flat claw] Ines eyebrows scarf heel
3 [fist flat claw] Kofi cheeks / Bea exposes LAWYER / Kofi signs BETRAYED so large that a taxi stops.
4 [fist flat claw] Bea lamp
5 [fist flat claw] You / Kofi exposes LANDLORD / 'I had no evidence at all!' signs Kofi, radiant.
6 [beak flat claw] Ines eyebrows / Kofi exposes TANTRUM / Kofi does a lap of the shelter with both hands waving in the air.
7 [beak flat claw] Kofi road
8 [beak flat claw] Bea mint / Ines exposes WEEK / Bea signs something that isn't in the dictionary, and won't be.
9 [beak flat claw] You / Kofi exposes SANDWICH / Kofi does a lap of the shelter with both hands waving in the air.
10 [fist flat claw] Ines scarf heel / Kofi exposes WHEELBARROW / 'I have never lied,' signs Ines, 'on a weekday.'
11 [fist flat claw] Kofi cheeks elbows
12 [fist flat claw] Bea mint
13 [fist flat claw] You / Ines exposes THREAT / Ines doesn't gloat. She writes down the date.
14 [claw flat claw] Ines heel
15 [claw flat claw] Kofi / Ines exposes SECRET / 'It was a routine audit,' signs Ines.
16 [claw flat claw] Bea glasses lamp
It's a ruin, and it's the only way that any of you will ever tell it again.
Night 5: The Landlord's Will
1 [claw beak beak] Kofi / Bea exposes LANDLORD / Kofi seems as surprised as anyone.
2 [claw beak beak] Bea glasses lamp
3 [claw beak beak] You / Ines exposes TROMBONE / Ines signs, very small and very neat: 'I'll need to see your other years.'
4 [claw beak beak] Ines scarf stare
5 [claw beak beak] Kofi elbows
6 [claw beak beak] Bea mint
7 [claw beak beak] You / Ines exposes BURP / Ines doesn't gloat. She writes down the date.
8 [flat beak beak] Ines eyebrows / Bea exposes RIOT / 'That's how we signed it at my school,' tries Ines. Bea taught there.
9 [flat beak beak] Kofi cheeks hat
10 [flat beak beak] Bea lamp
11 [flat beak beak] You / Ines exposes CATHEDRAL / Ines apologizes, in a sign about a centimeter across.
12 [beak beak beak] Ines scarf / Kofi exposes CANNON / 'I was only asking if you were warm enough,' signs Kofi.
13 [beak beak beak] Kofi elbows hat
14 [beak beak beak] Bea mint / Ines exposes RECEIPT / Ines apologizes, in a sign about a centimeter across.
15 [beak beak beak] You / Ines exposes GOOSE / Ines signs, very small and very neat: 'I'll need to see your other years.'
16 [flat beak beak] Ines heel
It's a ruin, and it's the only way that any of you will ever tell it again.
Night 6: The Request Stop
1 [beak flat flat] Bea smile / Ines exposes CANOE / 'That's the old sign,' Bea insists. 'From before you were born.'
2 [beak flat flat] You / Ines exposes MINUTE / Ines apologizes, in a sign about a centimeter across.
3 [fist flat flat] Ines
4 [fist flat flat] Kofi / Bea exposes MINUTE / Bea laughs so hard that you feel it through the bench.
5 [fist flat flat] Bea lamp
6 [fist flat flat] You / Ines exposes BRICK / Ines signs, very small and very neat: 'I'll need to see your other years.'
7 [beak flat flat] Ines eyebrows / Bea exposes BATH / Bea laughs so hard that you feel it through the bench.
8 [beak flat flat] Kofi cheeks elbows
9 [beak flat flat] Bea glasses smile / Ines exposes RIOT / 'Arthritis,' signs Bea, with perfect fingers.
10 [beak flat flat] You / Ines exposes KITCHEN / Ines recounts the deck on her fingers, inside her mittens.
11 [claw flat flat] Ines scarf
12 [claw flat flat] Kofi cheeks
13 [claw flat flat] Bea lamp
14 [claw flat flat] You / Ines exposes RASH / 'I could see it from the bypass,' signs Ines.
15 [beak flat flat] Ines eyebrows / Kofi exposes SECRET / Kofi does a lap of the shelter with both hands waving in the air.
16 [beak flat flat] Kofi road
It's a ruin, and it's the only way that any of you will ever tell it again.
Night 7: The Quiet Tenant
1 [beak beak fist] You / Ines exposes GOOSE / Ines recounts the deck on her fingers, inside her mittens.
2 [fist beak fist] Ines scarf stare
3 [fist beak fist] Kofi road hat
4 [fist beak fist] Bea
5 [fist beak fist] You
6 [flat beak fist] Ines eyebrows / Bea exposes WALRUS / 'I've seen better lies from a hearing aid salesman,' signs Bea.
7 [flat beak fist] Kofi hat
8 [flat beak fist] Bea mint smile / Ines exposes LAWYER / Bea signs something that isn't in the dictionary, and won't be.
9 [flat beak fist] You / Bea exposes RECEIPT / 'I've seen better lies from a hearing aid salesman,' signs Bea.
10 [flat beak fist] Ines eyebrows / Kofi exposes LOBSTER / Ines inspects her own hand as though it belonged to a client.
11 [flat beak fist] Kofi elbows road
12 [flat beak fist] Bea glasses smile / Ines exposes WIG / Ines signs, very small and very neat: 'I'll need to see your other years.'
13 [flat beak fist] You / Kofi exposes BUS / Kofi mimes his own funeral. It is poorly attended.
14 [claw beak fist] Ines eyebrows scarf / Bea exposes RIOT / 'Then that's for next time,' signs Bea.
15 [claw beak fist] Kofi road
16 [claw beak fist] Bea glasses smile / Ines exposes TROMBONE / 'That's the old sign,' Bea insists. 'From before you were born.'
Nobody understands the ending. Kofi has to be helped onto the bus.
Night 8: The Interpreter
1 [flat fist beak] Ines eyebrows heel / Kofi exposes WIG / Ines inspects her own hand as though it belonged to a client.
2 [flat fist beak] Kofi cheeks hat
3 [flat fist beak] Bea glasses smile / Ines exposes SANDWICH / 'Arthritis,' signs Bea, with perfect fingers.
4 [flat fist beak] You / Bea exposes LAWYER / Bea laughs so hard that you feel it through the bench.
5 [flat fist beak] Ines stare
6 [flat fist beak] Kofi cheeks
7 [flat fist beak] Bea lamp
8 [flat fist beak] You / Ines exposes WEEK / 'I could see it from the bypass,' signs Ines.
9 [claw fist beak] Ines eyebrows
10 [claw fist beak] Kofi hat
11 [claw fist beak] Bea glasses
12 [claw fist beak] You / Bea exposes TROMBONE / 'I've seen better lies from a hearing aid salesman,' signs Bea.
13 [claw fist beak] Ines stare heel
14 [claw fist beak] Kofi cheeks
15 [claw fist beak] Bea lamp
16 [claw fist beak] You / Bea exposes WHEELBARROW / Bea laughs so hard that you feel it through the bench.
Nobody understands the ending. Kofi has to be helped onto the bus.
Night 9: The Landlord's Will
1 [beak beak fist] Bea glasses lamp
2 [beak beak fist] You / Bea exposes SECRET / Bea proposes a new name sign for the culprit. It will stick.
3 [fist beak fist] Ines scarf stare heel
4 [fist beak fist] Kofi elbows road
5 [fist beak fist] Bea smile / Kofi exposes TRACTOR / 'I had no evidence at all!' signs Kofi, radiant.
6 [fist beak fist] You / Ines exposes SAUSAGE / Ines signs, very small and very neat: 'I'll need to see your other years.'
7 [claw beak fist] Ines scarf heel
8 [claw beak fist] Kofi
9 [claw beak fist] Bea
10 [claw beak fist] You / Ines exposes FERRET / Ines doesn't gloat. She writes down the date.
11 [fist beak fist] Ines eyebrows scarf stare / Kofi exposes CATHEDRAL / Ines puts her mitten back on, one finger at a time.
12 [fist beak fist] Kofi road hat
13 [fist beak fist] Bea mint / Ines exposes PANCAKE / Ines doesn't gloat. She writes down the date.
14 [fist beak fist] You / Kofi exposes SAUSAGE / 'I had no evidence at all!' signs Kofi, radiant.
15 [fist beak fist] Ines scarf
16 [fist beak fist] Kofi cheeks elbows
It's a ruin, and it's the only way that any of you will ever tell it again.
Night 10: The Request Stop
1 [claw beak flat] You / Kofi exposes WHEELBARROW / Kofi replays the arrest in slow motion, taking all the parts.
2 [fist beak flat] Ines eyebrows stare
3 [fist beak flat] Kofi road
4 [fist beak flat] Bea glasses
5 [fist beak flat] You / Ines exposes SAUSAGE / Ines apologizes, in a sign about a centimeter across.
6 [claw beak flat] Ines stare heel
7 [claw beak flat] Kofi hat
8 [claw beak flat] Bea glasses lamp
9 [claw beak flat] You
10 [beak beak flat] Ines
11 [beak beak flat] Kofi elbows hat
12 [beak beak flat] Bea smile / Ines exposes SANDWICH / Ines signs, very small and very neat: 'I'll need to see your other years.'
13 [beak beak flat] You / Ines exposes GOOSE / Ines doesn't gloat. She writes down the date.
14 [fist beak flat] Ines eyebrows / Kofi exposes SAUSAGE / 'I had no evidence at all!' signs Kofi, radiant.
15 [fist beak flat] Kofi hat
16 [fist beak flat] Bea glasses mint lamp smile / Ines exposes BUS / Bea offers a mint to everybody else.
It's a ruin, and it's the only way that any of you will ever tell it again.
Night 11: The Quiet Tenant
1 [beak claw claw] Ines scarf
2 [beak claw claw] Kofi cheeks road
3 [beak claw claw] Bea lamp
4 [beak claw claw] You / Ines exposes TEAPOT / Ines doesn't gloat. She writes down the date.
5 [fist claw claw] Ines eyebrows scarf stare
6 [fist claw claw] Kofi cheeks
7 [fist claw claw] Bea smile / Ines exposes PICNIC / Ines doesn't gloat. She writes down the date.
8 [fist claw claw] You / Ines exposes GRANDMOTHER / 'I could see it from the bypass,' signs Ines.
9 [beak claw claw] Ines eyebrows scarf
10 [beak claw claw] Kofi cheeks
11 [beak claw claw] Bea smile / Ines exposes KEY / Bea signs something that isn't in the dictionary, and won't be.
12 [beak claw claw] You / Ines exposes PIGEON / 'It was a routine audit,' signs Ines.
13 [fist claw claw] Ines eyebrows / Bea exposes CANOE / Bea laughs so hard that you feel it through the bench.
14 [fist claw claw] Kofi cheeks hat
15 [fist claw claw] Bea mint / Kofi exposes LAWYER / 'I was only asking if you were warm enough,' signs Kofi.
16 [fist claw claw] You
It's a ruin, and it's the only way that any of you will ever tell it again.
Night 12: The Interpreter
1 [fist flat fist] Kofi elbows road
2 [fist flat fist] Bea lamp
3 [fist flat fist] You / Kofi exposes GRANDMOTHER / Kofi does a lap of the shelter with both hands waving in the air.
4 [fist flat fist] Ines
5 [fist flat fist] Kofi
6 [fist flat fist] Bea
7 [fist flat fist] You / Ines exposes PRISON / Ines doesn't gloat. She writes down the date.
8 [flat flat fist] Ines heel / Kofi exposes MINUTE / Ines puts her mitten back on, one finger at a time.
9 [flat flat fist] Kofi road hat
10 [flat flat fist] Bea glasses / Ines exposes WHEELBARROW / Bea offers a mint to everybody else.
11 [flat flat fist] You / Ines exposes LETTER / 'I could see it from the bypass,' signs Ines.
12 [claw flat fist] Ines eyebrows / Bea exposes TROMBONE / 'I've seen better lies from a hearing aid salesman,' signs Bea.
13 [claw flat fist] Kofi hat
14 [claw flat fist] Bea mint lamp
15 [claw flat fist] You / Kofi exposes FERRET / Kofi does a lap of the shelter with both hands waving in the air.
16 [flat flat fist] Ines eyebrows stare heel
It's a ruin, and it's the only way that any of you will ever tell it again.
Night 13: The Landlord's Will
1 [beak claw beak] You / Kofi exposes GOOSE / Kofi replays the arrest in slow motion, taking all the parts.
2 [claw claw beak] Ines eyebrows / Kofi exposes FERRET / 'That's how we signed it at my school,' tries Ines. Bea taught there.
3 [claw claw beak] Kofi road hat / Ines exposes CANNON / 'I mumbled,' signs Kofi. 'It's the wool.'
4 [claw claw beak] Bea / Ines exposes LAWYER / Ines recounts the deck on her fingers, inside her mittens.
5 [claw claw beak] You
6 [claw claw beak] Ines stare
7 [claw claw beak] Kofi cheeks road
8 [claw claw beak] Bea lamp smile
9 [claw claw beak] You / Ines exposes FUNERAL / Ines signs, very small and very neat: 'I'll need to see your other years.'
10 [flat claw beak] Ines scarf stare heel
11 [flat claw beak] Kofi hat / Ines exposes CATHEDRAL / Kofi shows his hand to each of you, and then to a passing dog.
12 [flat claw beak] Bea smile / Ines exposes CANNON / 'It was a routine audit,' signs Ines.
13 [flat claw beak] You / Kofi exposes PANCAKE / Kofi replays the arrest in slow motion, taking all the parts.
14 [beak claw beak] Ines scarf stare heel
15 [beak claw beak] Kofi cheeks elbows
16 [beak claw beak] Bea glasses smile / Ines exposes TANTRUM / 'That's the old sign,' Bea insists. 'From before you were born.'
Nobody understands the ending. Kofi has to be helped onto the bus.
Night 14: The Request Stop
1 [beak beak claw] Ines scarf heel
2 [beak beak claw] Kofi elbows road / Ines exposes TANTRUM / 'Be honest,' signs Kofi. 'Mine's better.'
3 [beak beak claw] Bea glasses smile / Ines exposes TRACTOR / 'Arthritis,' signs Bea, with perfect fingers.
4 [beak beak claw] You / Bea exposes MINUTE / Bea laughs so hard that you feel it through the bench.
5 [claw beak claw] Ines / Kofi exposes SAUSAGE / Kofi has learned nothing, and signs so.
6 [claw beak claw] Kofi cheeks
7 [claw beak claw] Bea lamp
8 [claw beak claw] You / Ines exposes FERRET / Ines apologizes, in a sign about a centimeter across.
9 [flat beak claw] Ines scarf stare heel
10 [flat beak claw] Kofi hat / Ines exposes PRISON / Kofi shuts his eyes, so that nobody can say anything to him.
11 [flat beak claw] Bea glasses lamp
12 [flat beak claw] You / Bea exposes LAWYER / 'I've seen better lies from a hearing aid salesman,' signs Bea.
13 [fist beak claw] Ines eyebrows heel
14 [fist beak claw] Kofi cheeks
15 [fist beak claw] Bea lamp
16 [fist beak claw] You / Ines exposes TRACTOR / Ines doesn't gloat. She writes down the date.
Nobody understands the ending. Kofi has to be helped onto the bus.
Night 15: The Quiet Tenant
1 [flat claw beak] Kofi cheeks road / Bea exposes LANDLORD / Kofi shuts his eyes, so that nobody can say anything to him.
2 [flat claw beak] Bea mint
3 [flat claw beak] You / Ines exposes BISHOP / Ines signs, very small and very neat: 'I'll need to see your other years.'
4 [fist claw beak] Ines
5 [fist claw beak] Kofi
6 [fist claw beak] Bea smile / Ines exposes SANDWICH / Ines signs, very small and very neat: 'I'll need to see your other years.'
7 [fist claw beak] You / Ines exposes RIOT / Ines doesn't gloat. She writes down the date.
8 [beak claw beak] Ines stare
9 [beak claw beak] Kofi cheeks elbows / Bea exposes RASH / Kofi signs BETRAYED so large that a taxi stops.
10 [beak claw beak] Bea mint smile
11 [beak claw beak] You / Ines exposes KEY / 'I could see it from the bypass,' signs Ines.
12 [flat claw beak] Ines heel
13 [flat claw beak] Kofi cheeks
14 [flat claw beak] Bea glasses smile / Ines exposes FUNERAL / 'I could see it from the bypass,' signs Ines.
15 [flat claw beak] You / Bea exposes LAWYER / 'You had a guilty look in 2009,' signs Bea.
16 [flat claw beak] Ines
It's a ruin, and it's the only way that any of you will ever tell it again.
Night 16: The Interpreter
1 [flat fist fist] Bea smile / Ines exposes WIG / 'That's the old sign,' Bea insists. 'From before you were born.'
2 [flat fist fist] You / Ines exposes BISHOP / 'I could see it from the bypass,' signs Ines.
3 [claw fist fist] Ines eyebrows heel / Kofi exposes GRANDMOTHER / 'A rounding error,' signs Ines.
4 [claw fist fist] Kofi road / Bea exposes GRANDMOTHER / Bea laughs so hard that you feel it through the bench.
5 [claw fist fist] Bea lamp
6 [claw fist fist] You / Ines exposes TANTRUM / Ines signs, very small and very neat: 'I'll need to see your other years.'
7 [claw fist fist] Ines heel
8 [claw fist fist] Kofi
9 [claw fist fist] Bea lamp
10 [claw fist fist] You / Ines exposes WHEELBARROW / Ines recounts the deck on her fingers, inside her mittens.
11 [beak fist fist] Ines scarf
12 [beak fist fist] Kofi cheeks
13 [beak fist fist] Bea / Kofi exposes SONG / Kofi mimes his own funeral. It is poorly attended.
14 [beak fist fist] You / Kofi exposes PIGEON / 'I had no evidence at all!' signs Kofi, radiant.
15 [beak fist fist] Ines stare heel
16 [beak fist fist] Kofi
It's a ruin, and it's the only way that any of you will ever tell it again.
Night 17: The Landlord's Will
1 [flat flat fist] Ines scarf heel
2 [flat flat fist] Kofi
3 [flat flat fist] Bea smile
4 [flat flat fist] You
5 [fist flat fist] Ines scarf heel
6 [fist flat fist] Kofi hat
7 [fist flat fist] Bea lamp
8 [fist flat fist] You / Ines exposes RIOT / 'I could see it from the bypass,' signs Ines.
9 [claw flat fist] Ines / Bea exposes PICNIC / Ines holds the handshape up to the lamp for far longer than necessary.
10 [claw flat fist] Kofi cheeks elbows
11 [claw flat fist] Bea glasses smile / Ines exposes KITCHEN / Bea signs something that isn't in the dictionary, and won't be.
12 [claw flat fist] You / Ines exposes TROMBONE / Ines signs, very small and very neat: 'I'll need to see your other years.'
13 [beak flat fist] Ines / Kofi exposes WIG / Kofi mimes his own funeral. It is poorly attended.
14 [beak flat fist] Kofi road hat / Bea exposes RECEIPT / 'Then that's for next time,' signs Bea.
15 [beak flat fist] Bea glasses smile / Ines exposes GOOSE / Ines signs, very small and very neat: 'I'll need to see your other years.'
16 [beak flat fist] You / Ines exposes MINUTE / Ines doesn't gloat. She writes down the date.
Nobody understands the ending. Kofi has to be helped onto the bus.
Night 18: The Request Stop
1 [fist fist claw] Kofi road / Ines exposes WHEELBARROW / Kofi shuts his eyes, so that nobody can say anything to him.
2 [fist fist claw] Bea lamp
3 [fist fist claw] You / Kofi exposes TRACTOR / Kofi does a lap of the shelter with both hands waving in the air.
4 [beak fist claw] Ines eyebrows / Kofi exposes WEEK / Kofi replays the arrest in slow motion, taking all the parts.
5 [beak fist claw] Kofi elbows road hat
6 [beak fist claw] Bea mint lamp smile / Ines exposes LETTER / 'It was a routine audit,' signs Ines.
7 [beak fist claw] You / Bea exposes TEAPOT / Bea laughs so hard that you feel it through the bench.
8 [beak fist claw] Ines eyebrows / Kofi exposes MORTGAGE / 'That's how we signed it at my school,' tries Ines. Bea taught there.
9 [beak fist claw] Kofi / Ines exposes FUNERAL / 'I mumbled,' signs Kofi. 'It's the wool.'
10 [beak fist claw] Bea
11 [beak fist claw] You / Ines exposes SONG / 'I could see it from the bypass,' signs Ines.
12 [claw fist claw] Ines scarf
13 [claw fist claw] Kofi cheeks elbows
14 [claw fist claw] Bea smile / Ines exposes SAUSAGE / 'I could see it from the bypass,' signs Ines.
15 [claw fist claw] You / Ines exposes FERRET / Ines signs, very small and very neat: 'I'll need to see your other years.'
16 [fist fist claw] Ines stare
It's a ruin, and it's the only way that any of you will ever tell it again.
Night 19: The Quiet Tenant
1 [flat beak claw] Bea glasses lamp
2 [flat beak claw] You / Kofi exposes CATHEDRAL / Kofi has learned nothing, and signs so.
3 [beak beak claw] Ines scarf heel
4 [beak beak claw] Kofi cheeks elbows hat
5 [beak beak claw] Bea glasses mint lamp
6 [beak beak claw] You / Kofi exposes SANDWICH / Kofi does a lap of the shelter with both hands waving in the air.
7 [fist beak claw] Ines scarf heel
8 [fist beak claw] Kofi hat / Bea exposes LAWYER / 'Be honest,' signs Kofi. 'Mine's better.'
9 [fist beak claw] Bea smile / Ines exposes KISS / 'Arthritis,' signs Bea, with perfect fingers.
10 [fist beak claw] You / Ines exposes LANDLORD / Ines doesn't gloat. She writes down the date.
11 [flat beak claw] Ines eyebrows / Bea exposes KEY / 'That's how we signed it at my school,' tries Ines. Bea taught there.
12 [flat beak claw] Kofi elbows hat
13 [flat beak claw] Bea glasses smile / Ines exposes TRACTOR / Ines doesn't gloat. She writes down the date.
14 [flat beak claw] You / Ines exposes WEDDING / 'I could see it from the bypass,' signs Ines.
15 [beak beak claw] Ines scarf stare
16 [beak beak claw] Kofi elbows road / Bea exposes CANNON / Kofi shuts his eyes, so that nobody can say anything to him.
Nobody understands the ending. Kofi has to be helped onto the bus.
Night 20: The Interpreter
1 [flat claw beak] You / Ines exposes PANCAKE / Ines doesn't gloat. She writes down the date.
2 [fist claw beak] Ines eyebrows scarf heel
3 [fist claw beak] Kofi cheeks
4 [fist claw beak] Bea
5 [fist claw beak] You / Ines exposes LANDLORD / 'I could see it from the bypass,' signs Ines.
6 [claw claw beak] Ines scarf heel
7 [claw claw beak] Kofi
8 [claw claw beak] Bea glasses smile / Ines exposes MINUTE / 'At school they tied my hands,' signs Bea, 'and I was still clearer than you.'
9 [claw claw beak] You / Ines exposes WALRUS / Ines signs, very small and very neat: 'I'll need to see your other years.'
10 [fist claw beak] Ines scarf heel
11 [fist claw beak] Kofi elbows
12 [fist claw beak] Bea glasses mint lamp
13 [fist claw beak] You / Ines exposes THREAT / Ines doesn't gloat. She writes down the date.
14 [claw claw beak] Ines stare / Kofi exposes PANCAKE / Kofi has learned nothing, and signs so.
15 [claw claw beak] Kofi cheeks
16 [claw claw beak] Bea glasses / Kofi exposes TRACTOR / Bea offers a mint to everybody else.
It's a ruin, and it's the only way that any of you will ever tell it again.
Night 21: The Landlord's Will
1 [beak fist flat] Kofi hat / Bea exposes LANDLORD / Kofi seems as surprised as anyone.
2 [beak fist flat] Bea
3 [beak fist flat] You / Ines exposes TEAPOT / Ines signs, very small and very neat: 'I'll need to see your other years.'
4 [fist fist flat] Ines scarf stare
5 [fist fist flat] Kofi elbows hat
6 [fist fist flat] Bea
7 [fist fist flat] You / Ines exposes THREAT / Ines recounts the deck on her fingers, inside her mittens.
8 [claw fist flat] Ines
9 [claw fist flat] Kofi elbows hat
10 [claw fist flat] Bea glasses lamp
11 [claw fist flat] You / Kofi exposes SWAMP / 'I had no evidence at all!' signs Kofi, radiant.
12 [claw fist flat] Ines eyebrows heel / Kofi exposes TEAPOT / Kofi does a lap of the shelter with both hands waving in the air.
13 [claw fist flat] Kofi road hat / Bea exposes PANCAKE / Bea laughs so hard that you feel it through the bench.
14 [claw fist flat] Bea mint lamp
15 [claw fist flat] You / Ines exposes LOBSTER / 'It was a routine audit,' signs Ines.
16 [beak fist flat] Ines scarf stare
It's a ruin, and it's the only way that any of you will ever tell it again.
Night 22: The Request Stop
1 [beak beak fist] Bea lamp
2 [beak beak fist] You / Bea exposes MINUTE / 'Then that's for next time,' signs Bea.
3 [fist beak fist] Ines eyebrows / Bea exposes BUS / 'A rounding error,' signs Ines.
4 [fist beak fist] Kofi elbows road / Bea exposes MINUTE / Bea laughs so hard that you feel it through the bench.
5 [fist beak fist] Bea glasses lamp
6 [fist beak fist] You
7 [flat beak fist] Ines heel / Kofi exposes BATH / Kofi replays the arrest in slow motion, taking all the parts.
8 [flat beak fist] Kofi cheeks elbows / Ines exposes FERRET / Kofi shows his hand to each of you, and then to a passing dog.
9 [flat beak fist] Bea glasses smile / Kofi exposes PICNIC / 'Arthritis,' signs Bea, with perfect fingers.
10 [flat beak fist] You
11 [beak beak fist] Ines scarf
12 [beak beak fist] Kofi cheeks
13 [beak beak fist] Bea lamp
14 [beak beak fist] You
15 [flat beak fist] Ines stare
16 [flat beak fist] Kofi cheeks hat
It's a ruin, and it's the only way that any of you will ever tell it again.
Night 23: The Quiet Tenant
1 [fist flat fist] You
2 [fist flat fist] Ines scarf stare heel
3 [fist flat fist] Kofi road
4 [fist flat fist] Bea lamp
5 [fist flat fist] You
6 [beak flat fist] Ines eyebrows heel / Bea exposes SANDWICH / 'I've seen better lies from a hearing aid salesman,' signs Bea.
7 [beak flat fist] Kofi / Ines exposes FUNERAL / Ines recounts the deck on her fingers, inside her mittens.
8 [beak flat fist] Bea glasses
9 [beak flat fist] You / Ines exposes KISS / Ines signs, very small and very neat: 'I'll need to see your other years.'
10 [fist flat fist] Ines scarf stare
11 [fist flat fist] Kofi cheeks
12 [fist flat fist] Bea glasses lamp
13 [fist flat fist] You / Bea exposes TRACTOR / Bea laughs so hard that you feel it through the bench.
14 [fist flat fist] Ines eyebrows / Kofi exposes FUNERAL / 'I had no evidence at all!' signs Kofi, radiant.
15 [fist flat fist] Kofi road hat / Bea exposes SANDWICH / 'I've seen better lies from a hearing aid salesman,' signs Bea.
16 [fist flat fist] Bea glasses / Kofi exposes TEAPOT / Bea offers a mint to everybody else.
It's a ruin, and it's the only way that any of you will ever tell it again.
Night 24: The Interpreter
1 [beak flat claw] Ines scarf heel
2 [beak flat claw] Kofi
3 [beak flat claw] Bea lamp
4 [beak flat claw] You / Kofi exposes SANDWICH / Kofi replays the arrest in slow motion, taking all the parts.
5 [flat flat claw] Ines eyebrows / Kofi exposes BISHOP / Kofi has learned nothing, and signs so.
6 [flat flat claw] Kofi / Ines exposes MINUTE / Ines signs, very small and very neat: 'I'll need to see your other years.'
7 [flat flat claw] Bea / Kofi exposes PRISON / Kofi replays the arrest in slow motion, taking all the parts.
8 [flat flat claw] You / Ines exposes WEEK / 'I could see it from the bypass,' signs Ines.
9 [fist flat claw] Ines
10 [fist flat claw] Kofi cheeks elbows
11 [fist flat claw] Bea
12 [fist flat claw] You / Kofi exposes CANNON / Kofi does a lap of the shelter with both hands waving in the air.
13 [claw flat claw] Ines scarf
14 [claw flat claw] Kofi cheeks
15 [claw flat claw] Bea lamp
16 [claw flat claw] You / Ines exposes WHEELBARROW / Ines doesn't gloat. She writes down the date.
Nobody understands the ending. Kofi has to be helped onto the bus.
Night 25: The Landlord's Will
1 [beak flat claw] Bea mint smile / Ines exposes BISHOP / 'That's the old sign,' Bea insists. 'From before you were born.'
2 [beak flat claw] You / Ines exposes SECRET / 'I could see it from the bypass,' signs Ines.
3 [flat flat claw] Ines
4 [flat flat claw] Kofi road hat / Bea exposes GRANDMOTHER / Bea laughs so hard that you feel it through the bench.
5 [flat flat claw] Bea lamp
6 [flat flat claw] You / Ines exposes RECEIPT / Ines signs, very small and very neat: 'I'll need to see your other years.'
7 [fist flat claw] Ines
8 [fist flat claw] Kofi elbows
9 [fist flat claw] Bea lamp / Kofi exposes PICNIC / 'Stripping a pensioner,' signs Bea. 'In January.'
10 [fist flat claw] You / Ines exposes HEART / Ines doesn't gloat. She writes down the date.
11 [fist flat claw] Ines eyebrows heel / Bea exposes SWAMP / 'That's how we signed it at my school,' tries Ines. Bea taught there.
12 [fist flat claw] Kofi cheeks hat
13 [fist flat claw] Bea
14 [fist flat claw] You / Ines exposes SAUSAGE / 'I could see it from the bypass,' signs Ines.
15 [claw flat claw] Ines
16 [claw flat claw] Kofi / Bea exposes WEEK / Kofi seems as surprised as anyone.
It's a ruin, and it's the only way that any of you will ever tell it again.
Night 26: The Request Stop
1 [flat beak fist] You / Ines exposes BUS / Ines recounts the deck on her fingers, inside her mittens.
2 [claw beak fist] Ines eyebrows / Kofi exposes CENTURY / 'That's how we signed it at my school,' tries Ines. Bea taught there.
3 [claw beak fist] Kofi cheeks hat
4 [claw beak fist] Bea mint / Ines exposes WEEK / Ines doesn't gloat. She writes down the date.
5 [claw beak fist] You / Bea exposes RASH / Bea proposes a new name sign for the culprit. It will stick.
6 [fist beak fist] Ines scarf stare
7 [fist beak fist] Kofi
8 [fist beak fist] Bea / Ines exposes FERRET / 'At school they tied my hands,' signs Bea, 'and I was still clearer than you.'
9 [fist beak fist] You / Kofi exposes RIOT / Kofi does a lap of the shelter with both hands waving in the air.
10 [fist beak fist] Ines scarf / Kofi exposes KITCHEN / 'I have never lied,' signs Ines, 'on a weekday.'
11 [fist beak fist] Kofi hat / Bea exposes SERMON / 'Be honest,' signs Kofi. 'Mine's better.'
12 [fist beak fist] Bea glasses smile / Kofi exposes WALRUS / Kofi does a lap of the shelter with both hands waving in the air.
13 [fist beak fist] You / Ines exposes LANDLORD / Ines doesn't gloat. She writes down the date.
14 [claw beak fist] Ines scarf stare heel
15 [claw beak fist] Kofi elbows road / Bea exposes FERRET / 'I've seen better lies from a hearing aid salesman,' signs Bea.
16 [claw beak fist] Bea glasses mint lamp
It's a ruin, and it's the only way that any of you will ever tell it again.
Night 27: The Quiet Tenant
1 [beak fist claw] Ines scarf
2 [beak fist claw] Kofi elbows road / Bea exposes SWAMP / 'Be honest,' signs Kofi. 'Mine's better.'
3 [beak fist claw] Bea smile / Ines exposes GOOSE / 'Arthritis,' signs Bea, with perfect fingers.
4 [beak fist claw] You / Bea exposes TEAPOT / Bea laughs so hard that you feel it through the bench.
5 [claw fist claw] Ines stare heel
6 [claw fist claw] Kofi
7 [claw fist claw] Bea
8 [claw fist claw] You / Ines exposes WALRUS / 'I could see it from the bypass,' signs Ines.
9 [fist fist claw] Ines eyebrows heel / Bea exposes KISS / 'A rounding error,' signs Ines.
10 [fist fist claw] Kofi cheeks / Bea exposes BISHOP / Kofi seems as surprised as anyone.
11 [fist fist claw] Bea mint smile / Ines exposes LETTER / Bea signs something that isn't in the dictionary, and won't be.
12 [fist fist claw] You / Ines exposes CROWN / Ines signs, very small and very neat: 'I'll need to see your other years.'
13 [flat fist claw] Ines eyebrows heel / Bea exposes CANOE / Bea laughs so hard that you feel it through the bench.
14 [flat fist claw] Kofi elbows road hat / Bea exposes FUNERAL / Bea proposes a new name sign for the culprit. It will stick.
15 [flat fist claw] Bea mint lamp smile / Ines exposes LAWYER / 'It was a routine audit,' signs Ines.
16 [flat fist claw] You / Ines exposes BATH / Ines doesn't gloat. She writes down the date.
Nobody understands the ending. Kofi has to be helped onto the bus.
Night 28: The Interpreter
1 [claw beak claw] Kofi elbows road hat / Bea exposes WIG / Kofi shuts his eyes, so that nobody can say anything to him.
2 [claw beak claw] Bea lamp
3 [claw beak claw] You / Ines exposes WALRUS / Ines signs, very small and very neat: 'I'll need to see your other years.'
4 [beak beak claw] Ines eyebrows heel / Bea exposes LAWYER / Bea laughs so hard that you feel it through the bench.
5 [beak beak claw] Kofi cheeks hat
6 [beak beak claw] Bea
7 [beak beak claw] You / Kofi exposes KITCHEN / Kofi replays the arrest in slow motion, taking all the parts.
8 [beak beak claw] Ines scarf
9 [beak beak claw] Kofi
10 [beak beak claw] Bea
11 [beak beak claw] You / Bea exposes KEY / Bea proposes a new name sign for the culprit. It will stick.
12 [beak beak claw] Ines scarf stare
13 [beak beak claw] Kofi road hat / Bea exposes THREAT / Bea laughs so hard that you feel it through the bench.
14 [beak beak claw] Bea glasses mint lamp
15 [beak beak claw] You / Ines exposes SECRET / 'It was a routine audit,' signs Ines.
16 [fist beak claw] Ines scarf heel / Kofi exposes TRACTOR / 'I have never lied,' signs Ines, 'on a weekday.'
It's a ruin, and it's the only way that any of you will ever tell it again.
Night 29: The Landlord's Will
1 [fist claw claw] You
2 [beak claw claw] Ines
3 [beak claw claw] Kofi road hat / Bea exposes TEAPOT / 'I mumbled,' signs Kofi. 'It's the wool.'
4 [beak claw claw] Bea glasses mint / Ines exposes LAWYER / Ines recounts the deck on her fingers, inside her mittens.
5 [beak claw claw] You
6 [beak claw claw] Ines eyebrows stare
7 [beak claw claw] Kofi hat / Bea exposes THREAT / Bea turns away before anyone can be smug at her.
8 [beak claw claw] Bea glasses / Kofi exposes RIOT / Bea signs something that isn't in the dictionary, and won't be.
9 [beak claw claw] You / Kofi exposes PICNIC / 'I was only asking if you were warm enough,' signs Kofi.
10 [fist claw claw] Ines scarf heel / Kofi exposes SECRET / 'I have never lied,' signs Ines, 'on a weekday.'
11 [fist claw claw] Kofi elbows hat / Bea exposes KITCHEN / 'Be honest,' signs Kofi. 'Mine's better.'
12 [fist claw claw] Bea lamp
13 [fist claw claw] You
14 [fist claw claw] Ines eyebrows stare / Bea exposes RECEIPT / 'Then that's for next time,' signs Bea.
15 [fist claw claw] Kofi elbows hat / Bea exposes LOBSTER / 'You had a guilty look in 2009,' signs Bea.
16 [fist claw claw] Bea mint
'That's how my mother told it,' signs Bea, 'near enough.'
Night 30: The Request Stop
1 [fist fist beak] Ines heel
2 [fist fist beak] Kofi elbows road / Bea exposes TANTRUM / 'Be honest,' signs Kofi. 'Mine's better.'
3 [fist fist beak] Bea glasses / Kofi exposes CANOE / 'Stripping a pensioner,' signs Bea. 'In January.'
4 [fist fist beak] You / Bea exposes CENTURY / Bea laughs so hard that you feel it through the bench.
5 [beak fist beak] Ines scarf heel
6 [beak fist beak] Kofi
7 [beak fist beak] Bea glasses smile
8 [beak fist beak] You / Ines exposes SECRET / 'I could see it from the bypass,' signs Ines.
9 [fist fist beak] Ines eyebrows / Kofi exposes PICNIC / 'A rounding error,' signs Ines.
10 [fist fist beak] Kofi road / Bea exposes PRISON / Kofi shuts his eyes, so that nobody can say anything to him.
11 [fist fist beak] Bea
12 [fist fist beak] You / Ines exposes GRANDMOTHER / 'It was a routine audit,' signs Ines.
13 [claw fist beak] Ines heel
14 [claw fist beak] Kofi cheeks hat
15 [claw fist beak] Bea smile / Ines exposes SECRET / Ines signs, very small and very neat: 'I'll need to see your other years.'
16 [claw fist beak] You / Ines exposes WHEELBARROW / Ines doesn't gloat. She writes down the date.
Nobody understands the ending. Kofi has to be helped onto the bus.
Night 31: The Quiet Tenant
1 [flat flat flat] Kofi cheeks
2 [flat flat flat] Bea mint
3 [flat flat flat] You / Kofi exposes BISHOP / Kofi does a lap of the shelter with both hands waving in the air.
4 [beak flat flat] Ines eyebrows stare / Bea exposes BATH / Bea laughs so hard that you feel it through the bench.
5 [beak flat flat] Kofi cheeks
6 [beak flat flat] Bea glasses / Kofi exposes GRANDMOTHER / 'I was only asking if you were warm enough,' signs Kofi.
7 [beak flat flat] You / Ines exposes PICNIC / Ines doesn't gloat. She writes down the date.
8 [flat flat flat] Ines
9 [flat flat flat] Kofi elbows / Bea exposes RASH / Kofi signs BETRAYED so large that a taxi stops.
10 [flat flat flat] Bea
11 [flat flat flat] You / Ines exposes LETTER / 'I could see it from the bypass,' signs Ines.
12 [claw flat flat] Ines heel / Bea exposes CROWN / 'I've seen better lies from a hearing aid salesman,' signs Bea.
13 [claw flat flat] Kofi road / Ines exposes BUS / Ines recounts the deck on her fingers, inside her mittens.
14 [claw flat flat] Bea lamp
15 [claw flat flat] You / Ines exposes WALRUS / Ines signs, very small and very neat: 'I'll need to see your other years.'
16 [flat flat flat] Ines
It's a ruin, and it's the only way that any of you will ever tell it again.
Night 32: The Interpreter
1 [fist beak claw] Bea glasses
2 [fist beak claw] You
3 [fist beak claw] Ines scarf stare
4 [fist beak claw] Kofi cheeks elbows
5 [fist beak claw] Bea glasses lamp
6 [fist beak claw] You / Ines exposes CENTURY / 'It was a routine audit,' signs Ines.
7 [beak beak claw] Ines eyebrows / Kofi exposes PRISON / Kofi replays the arrest in slow motion, taking all the parts.
8 [beak beak claw] Kofi
9 [beak beak claw] Bea smile
10 [beak beak claw] You / Kofi exposes CANOE / Kofi replays the arrest in slow motion, taking all the parts.
11 [flat beak claw] Ines
12 [flat beak claw] Kofi elbows road / Bea exposes TROMBONE / 'I've seen better lies from a hearing aid salesman,' signs Bea.
13 [flat beak claw] Bea smile / Ines exposes THREAT / Ines doesn't gloat. She writes down the date.
14 [flat beak claw] You / Ines exposes PANCAKE / Ines apologizes, in a sign about a centimeter across.
15 [claw beak claw] Ines
16 [claw beak claw] Kofi / Ines exposes TRACTOR / Kofi seems as surprised as anyone.
It's a ruin, and it's the only way that any of you will ever tell it again.
Night 33: The Landlord's Will
1 [claw claw flat] Ines scarf stare
2 [claw claw flat] Kofi / Bea exposes HEART / Kofi shows his hand to each of you, and then to a passing dog.
3 [claw claw flat] Bea glasses smile / Kofi exposes TROMBONE / 'Arthritis,' signs Bea, with perfect fingers.
4 [claw claw flat] You / Ines exposes WALRUS / Ines doesn't gloat. She writes down the date.
5 [fist claw flat] Ines eyebrows stare heel / Kofi exposes BUS / 'I had no evidence at all!' signs Kofi, radiant.
6 [fist claw flat] Kofi hat / Ines exposes RECEIPT / Ines signs, very small and very neat: 'I'll need to see your other years.'
7 [fist claw flat] Bea
8 [fist claw flat] You / Ines exposes RIOT / 'I could see it from the bypass,' signs Ines.
9 [fist claw flat] Ines
10 [fist claw flat] Kofi
11 [fist claw flat] Bea glasses
12 [fist claw flat] You / Bea exposes CANNON / 'You had a guilty look in 2009,' signs Bea.
13 [claw claw flat] Ines
14 [claw claw flat] Kofi cheeks road hat / Bea exposes RECEIPT / 'Then that's for next time,' signs Bea.
15 [claw claw flat] Bea glasses lamp / Kofi exposes LOBSTER / 'I was only asking if you were warm enough,' signs Kofi.
16 [claw claw flat] You / Ines exposes TANTRUM / Ines doesn't gloat. She writes down the date.
Nobody understands the ending. Kofi has to be helped onto the bus.
Night 34: The Request Stop
1 [fist flat claw] Kofi cheeks hat
2 [fist flat claw] Bea glasses
3 [fist flat claw] You / Bea exposes TRACTOR / 'I've seen better lies from a hearing aid salesman,' signs Bea.
4 [fist flat claw] Ines heel
5 [fist flat claw] Kofi cheeks hat
6 [fist flat claw] Bea mint
7 [fist flat claw] You / Bea exposes CANNON / Bea turns away before anyone can be smug at her.
8 [flat flat claw] Ines
9 [flat flat claw] Kofi
10 [flat flat claw] Bea / Ines exposes KITCHEN / Bea offers a mint to everybody else.
11 [flat flat claw] You / Bea exposes SERMON / Bea proposes a new name sign for the culprit. It will stick.
12 [beak flat claw] Ines scarf heel / Bea exposes GRANDMOTHER / 'You had a guilty look in 2009,' signs Bea.
13 [beak flat claw] Kofi cheeks elbows / Bea exposes LOBSTER / Bea turns away before anyone can be smug at her.
14 [beak flat claw] Bea lamp smile
15 [beak flat claw] You / Ines exposes SECRET / Ines signs, very small and very neat: 'I'll need to see your other years.'
16 [claw flat claw] Ines eyebrows heel / Bea exposes WHEELBARROW / Ines inspects her own hand as though it belonged to a client.
Nobody understands the ending. Kofi has to be helped onto the bus.
Night 35: The Quiet Tenant
1 [beak fist claw] Bea lamp
2 [beak fist claw] You / Ines exposes KITCHEN / 'I could see it from the bypass,' signs Ines.
3 [flat fist claw] Ines eyebrows scarf heel / Kofi exposes GOOSE / 'A rounding error,' signs Ines.
4 [flat fist claw] Kofi cheeks elbows
5 [flat fist claw] Bea smile / Ines exposes MINUTE / 'I could see it from the bypass,' signs Ines.
6 [flat fist claw] You / Bea exposes LAWYER / 'I've seen better lies from a hearing aid salesman,' signs Bea.
7 [beak fist claw] Ines eyebrows / Bea exposes WEDDING / Bea laughs so hard that you feel it through the bench.
8 [beak fist claw] Kofi
9 [beak fist claw] Bea lamp
10 [beak fist claw] You / Ines exposes GOOSE / Ines doesn't gloat. She writes down the date.
11 [flat fist claw] Ines eyebrows / Bea exposes KEY / 'That's how we signed it at my school,' tries Ines. Bea taught there.
12 [flat fist claw] Kofi
13 [flat fist claw] Bea glasses mint
14 [flat fist claw] You / Ines exposes WEDDING / 'I could see it from the bypass,' signs Ines.
15 [fist fist claw] Ines heel / Kofi exposes LAWYER / 'I was only asking if you were warm enough,' signs Kofi.
16 [fist fist claw] Kofi cheeks
It's a ruin, and it's the only way that any of you will ever tell it again.
Night 36: The Interpreter
1 [beak claw beak] You / Ines exposes PIGEON / Ines doesn't gloat. She writes down the date.
2 [fist claw beak] Ines heel
3 [fist claw beak] Kofi hat / Bea exposes LAWYER / Kofi signs BETRAYED so large that a taxi stops.
4 [fist claw beak] Bea lamp
5 [fist claw beak] You / Ines exposes LANDLORD / 'I could see it from the bypass,' signs Ines.
6 [claw claw beak] Ines scarf
7 [claw claw beak] Kofi hat
8 [claw claw beak] Bea glasses smile / Ines exposes CENTURY / Bea signs something that isn't in the dictionary, and won't be.
9 [claw claw beak] You / Bea exposes WALRUS / 'I've seen better lies from a hearing aid salesman,' signs Bea.
10 [fist claw beak] Ines eyebrows stare / Kofi exposes CANOE / Ines inspects her own hand as though it belonged to a client.
11 [fist claw beak] Kofi cheeks elbows hat
12 [fist claw beak] Bea mint
13 [fist claw beak] You / Ines exposes THREAT / Ines doesn't gloat. She writes down the date.
14 [fist claw beak] Ines stare / Bea exposes PANCAKE / 'Then that's for next time,' signs Bea.
15 [fist claw beak] Kofi cheeks elbows road
16 [fist claw beak] Bea lamp / Kofi exposes TRACTOR / Bea offers a mint to everybody else.
It's a ruin, and it's the only way that any of you will ever tell it again.
Night 37: The Landlord's Will
1 [beak flat flat] Kofi cheeks
2 [beak flat flat] Bea glasses mint / Ines exposes MORTGAGE / Bea signs something that isn't in the dictionary, and won't be.
3 [beak flat flat] You / Bea exposes TEAPOT / 'I've seen better lies from a hearing aid salesman,' signs Bea.
4 [claw flat flat] Ines eyebrows heel / Bea exposes SANDWICH / Bea laughs so hard that you feel it through the bench.
5 [claw flat flat] Kofi cheeks elbows
6 [claw flat flat] Bea / Kofi exposes SAUSAGE / Kofi does a lap of the shelter with both hands waving in the air.
7 [claw flat flat] You / Ines exposes BURP / Ines doesn't gloat. She writes down the date.
8 [beak flat flat] Ines
9 [beak flat flat] Kofi cheeks
10 [beak flat flat] Bea glasses lamp
11 [beak flat flat] You / Ines exposes KITCHEN / 'I could see it from the bypass,' signs Ines.
12 [fist flat flat] Ines scarf
13 [fist flat flat] Kofi cheeks elbows hat
14 [fist flat flat] Bea mint lamp
15 [fist flat flat] You / Ines exposes LANDLORD / Ines signs, very small and very neat: 'I'll need to see your other years.'
16 [flat flat flat] Ines stare heel / Kofi exposes WEEK / 'I have never lied,' signs Ines, 'on a weekday.'
It's a ruin, and it's the only way that any of you will ever tell it again.
Night 38: The Request Stop
1 [flat fist claw] Bea smile
2 [flat fist claw] You / Ines exposes WEEK / 'I could see it from the bypass,' signs Ines.
3 [claw fist claw] Ines scarf
4 [claw fist claw] Kofi road / Ines exposes MINUTE / Ines doesn't gloat. She writes down the date.
5 [claw fist claw] Bea glasses
6 [claw fist claw] You / Ines exposes KIPPER / Ines signs, very small and very neat: 'I'll need to see your other years.'
7 [fist fist claw] Ines scarf
8 [fist fist claw] Kofi elbows road / Bea exposes SECRET / 'Be honest,' signs Kofi. 'Mine's better.'
9 [fist fist claw] Bea glasses
10 [fist fist claw] You / Ines exposes PRISON / Ines doesn't gloat. She writes down the date.
11 [flat fist claw] Ines heel
12 [flat fist claw] Kofi elbows road / Bea exposes WALRUS / 'I've seen better lies from a hearing aid salesman,' signs Bea.
13 [flat fist claw] Bea glasses lamp
14 [flat fist claw] You / Ines exposes RECEIPT / Ines apologizes, in a sign about a centimeter across.
15 [claw fist claw] Ines eyebrows / Bea exposes SECRET / 'I've seen better lies from a hearing aid salesman,' signs Bea.
16 [claw fist claw] Kofi cheeks hat
It's a ruin, and it's the only way that any of you will ever tell it again.
Night 39: The Quiet Tenant
1 [beak flat claw] You / Bea exposes GOOSE / Bea turns away before anyone can be smug at her.
2 [fist flat claw] Ines / Kofi exposes KITCHEN / 'That's how we signed it at my school,' tries Ines. Bea taught there.
3 [fist flat claw] Kofi cheeks
4 [fist flat claw] Bea glasses smile / Ines exposes CANNON / Ines doesn't gloat. She writes down the date.
5 [fist flat claw] You / Kofi exposes CENTURY / 'I had no evidence at all!' signs Kofi, radiant.
6 [fist flat claw] Ines eyebrows stare heel
7 [fist flat claw] Kofi cheeks elbows hat
8 [fist flat claw] Bea lamp
9 [fist flat claw] You / Bea exposes SAUSAGE / 'I've seen better lies from a hearing aid salesman,' signs Bea.
10 [beak flat claw] Ines heel
11 [beak flat claw] Kofi cheeks hat
12 [beak flat claw] Bea glasses / Kofi exposes PIGEON / 'I was only asking if you were warm enough,' signs Kofi.
13 [beak flat claw] You / Bea exposes CANOE / Bea laughs so hard that you feel it through the bench.
14 [beak flat claw] Ines scarf
15 [beak flat claw] Kofi
16 [beak flat claw] Bea glasses lamp / Kofi exposes TEAPOT / Bea offers a mint to everybody else.
It's a ruin, and it's the only way that any of you will ever tell it again.
Night 40: The Interpreter
1 [fist beak beak] Ines eyebrows / Kofi exposes WIG / Ines inspects her own hand as though it belonged to a client.
2 [fist beak beak] Kofi cheeks
3 [fist beak beak] Bea glasses mint / Kofi exposes LAWYER / 'Stripping a pensioner,' signs Bea. 'In January.'
4 [fist beak beak] You / Ines exposes GRANDMOTHER / Ines doesn't gloat. She writes down the date.
5 [claw beak beak] Ines scarf heel
6 [claw beak beak] Kofi cheeks hat
7 [claw beak beak] Bea mint
8 [claw beak beak] You / Ines exposes TANTRUM / 'I could see it from the bypass,' signs Ines.
9 [fist beak beak] Ines eyebrows heel / Bea exposes WALRUS / 'A rounding error,' signs Ines.
10 [fist beak beak] Kofi elbows / Bea exposes WHEELBARROW / Kofi seems as surprised as anyone.
11 [fist beak beak] Bea glasses
12 [fist beak beak] You / Bea exposes CANNON / 'I've seen better lies from a hearing aid salesman,' signs Bea.
13 [fist beak beak] Ines
14 [fist beak beak] Kofi cheeks hat
15 [fist beak beak] Bea mint smile / Ines exposes MORTGAGE / Ines signs, very small and very neat: 'I'll need to see your other years.'
16 [fist beak beak] You / Bea exposes TRACTOR / Bea turns away before anyone can be smug at her.
It's a ruin, and it's the only way that any of you will ever tell it again.
