# Notes

## Open questions
None.

## Rules that must always hold
1. Every claim fits the place and movement that I can see. Only the handshape can be a lie.
2. My friends never see my cards, in my hand or face down. Moulting depends only on mittens that
   came off.
3. When a mitten comes off, a bluffer loses the stake, or else the accuser does. Nobody else loses
   anything, and every line's stake is higher than the last.
4. A friend's tells come from their real hand, often enough that learning them wins me games, and
   whatever the field guide has in ink is true of that friend now.
5. The joke is retold whole, with every exposed wrong word left in, and no hidden one given away.
6. Everyone plays a card that they really hold, and no card appears or vanishes.
7. A typo, or a look at the guide, never costs me a turn or changes the game. The one exception
   is the number of another card, which can't be told from a choice.
8. Apart from the name of a card, no word makes a move unless `help` says that it does.
9. Stopping and coming back changes nothing. The same moves bring the same cards, tells, demands
   and moults as in one unbroken sitting, so I can never take back a move that I've seen.
10. The life list never loses an entry. Only a moult changes a habit, or takes an entry out of the
    guide.
11. A save file that's refused is left as it was. Without `--save`, no file is touched.
12. Saves made by earlier versions still open, at the same place, with the same guide.
13. Short of an error or a signal, only `quit` or the end of the input ends a sitting.
14. A save is never more than one move ahead of what was printed, and never behind it.
15. In a new sitting's first sixteen nights, and each sixteen after, I sign every line of every joke
    exactly once.

## Other rules that a player would notice
- Everyone starts each night with 30 warmth. It can fall below zero, and nobody is knocked out.
- Lost warmth goes to whoever was right.
- Players who tie for warmest share the win, and it's a heater night for each of them.
- Turns go Ines, Kofi, Bea, you. The punchline skips a seat on nights 5, 9, 13 and so on, whichever joke the sitting started with.
- A save from before the punchline skipped a seat finishes its night as it was seated. Its next night is seated by its number, like any other.
- Each night's joke has a punchline and a retelling. There are four jokes. A sitting starts with a random one, and goes around them for ever.
- You get the first chance to demand a friend's mitten. Then the friends do, in turn after the signer. Only one demand is settled for each line.
- A played card is swapped for a random one from the pile of four. Each night has a fresh deal.
- Naming a word plays the card that really makes it. That's refused, at no cost, if the word has another place or movement, or you don't hold its card.
- A friend who holds the right card still bluffs if it's their only one and their next line needs it.
- Each friend has four habits: one for holding nothing (no card for the word), one for the truth, one for a certain handshape in the mitten, and one that means nothing. A tell sometimes fails to show, and is sometimes a false alarm.
- What the gestures mean is dealt at the start of a sitting, and again when their friend moults, except that Ines's eyebrows always mean that she's holding nothing.
- A tell is inked in once it's borne out on your own demand, or twice on other people's. A meaningless habit is inked in once it's been exposed with both a bluff and a truth. Until then, a gesture has a tally in pencil.
- A tell for holding nothing is only borne out if the signer's whole hand lacked the word, so a bluffer who was saving the right card stays in pencil.
- When a friend's mitten comes off, on anybody's demand, that usual inking comes first. Then, if exactly three of that friend's gestures are in ink, the fourth is inked in by elimination, even if it's never been seen. Ines's eyebrows count among her three, and can be her fourth.
- If the fourth is the handshape tell, it waits until a mitten comes off with that gesture and its handshape. One such sighting is enough, on anybody's demand. A false alarm inks nothing, since ink must be true.
- An entry by elimination is announced once, after the line's other new entries, and is then like any other. A save that has a friend with three in ink gets the fourth when that friend's mitten next comes off, and not as it's opened.
- You read a friend when your own demand catches their bluff while they make a gesture that was inked in before that line. Any inked gesture counts, even one that means nothing or is a false alarm. That counts once a line, and counts carry over between nights.
- When a night ends, after the guide is shown, each friend with three or more reads moults. Their reads return to 0, their habits are dealt afresh, and their entries leave the guide, ink and pencil. Ines's eyebrows keep their meaning and their entry, even one in pencil.
- In a moult, at least two gestures change to another kind of habit. A new telltale handshape alone doesn't count as a change, and the old one may be dealt again.
- An entry that's earned again is announced again, and keeps its first place in the life list.
- Friends remember how each gesture has lately turned out, yours included, and they get more suspicious toward the punchline. Their memories last for the sitting, even through a moult.
- `help` lists the other words for each answer. A card can also be played as `play 1` or `big 1`.
- After the joke, `no`, `n`, `pass` and Enter change nothing, and only bring the question again.
- The end of the input is the same as `quit`. Input that can't be read, or a bad option, exits with 2.
- If output can't be written and there's no save, the game still reads on until it ends, and then exits with 101. With a save it stops at once, even if all that was lost is the opening or a look at the guide.
- A closed pipe ends the game at once, with 141, with or without a save.
- With `--save`, each move is saved before its result is printed. `quit` and the end of the input aren't saved, so you come back to the question that was waiting.
- Coming back doesn't repeat the weather before a line, or a night's ending and its moults.
- An empty file isn't a save. A read-only save is refused at once, but a full disk or a read-only folder is only found at the first move.
- If the save is removed during a run, the next move writes it again. If something else has changed or replaced it, that move is refused, with 2.
- A file that's named as a folder, as in `stop.sav/`, is refused with "it isn't a folder". A save whose folder is missing or has moved is refused with "no such file or folder", with or without a link.
- A save that's a symbolic link is followed, and stays a link. A kill or a disk error can leave a hidden file beside the save, which the next move removes.
