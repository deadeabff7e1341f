# Notes

## Open questions
None.

## Rules that must always hold
1. Every claim fits the place and movement that I can see. Only the handshape can be a lie.
2. My friends never see my cards, in my hand or face down. Moulting depends only on mittens that
   came off.
3. When a mitten comes off, a bluffer loses the stake, or else the accuser does. Nobody else loses
   anything, and every line's stake is higher than the last.
4. A friend's tells come from their real hand, often enough that learning them wins me games, and
   whatever the field guide has in ink is true of that friend now.
5. The joke is retold whole, with every exposed wrong word left in, and no hidden one given away.
6. Everyone plays a card that they really hold, and no card appears or vanishes.
7. A typo, or a look at the guide, never costs me a turn or changes the game. The one exception
   is the number of another card, which can't be told from a choice.
8. Apart from the name of a card, no word makes a move unless `help` says that it does.
9. Stopping and coming back changes nothing. The same moves bring the same cards, tells, demands
   and moults as in one unbroken sitting, so I can never take back a move that I've seen.
10. The life list never loses an entry. Only a moult changes a habit, or takes an entry out of the
    guide.
11. A save file that's refused is left as it was. Without `--save`, no file is touched.
12. Saves made by earlier versions still open, at the same place, with the same guide.
13. Short of an error or a signal, only `quit` or the end of the input ends a sitting.
14. A save is never more than one move ahead of what was printed, and never behind it.
15. In a new sitting's first sixteen nights, and each sixteen after, I sign every line of every joke
    exactly once.

## Other rules that a player would notice

### A night
- A sitting starts with a random joke, and each night has a fresh deal. Turns go Ines, Kofi, Bea,
  you. Warmth can fall below zero, and nobody is knocked out.
- A card can be named by its number, its handshape or the word that it really makes, and `play 1`
  and `big 1` work too. A card that you don't hold, or a word with another place or movement, is
  refused at no cost.
- `help` lists the other words for each answer. After the joke, Enter and the words for no only
  bring the question again.
- A friend who holds the right card still bluffs if it's their only one and their next line needs
  it. Friends get more suspicious toward the punchline.

### The field guide
- A friend's four habits are one for holding nothing (no card for the word in their whole hand), one
  for the truth, one for a certain handshape in the mitten, and one that means nothing. A tell
  sometimes fails to show, and is sometimes a false alarm.
- A tell is inked in once it's borne out on your own demand, or twice on other people's. A
  meaningless habit is inked in once it's been exposed with both a bluff and a truth. Until then, a
  gesture has a tally in pencil.
- Elimination comes after a line's other new entries, on anybody's demand, and Ines's eyebrows count
  like any other habit. The fourth needn't ever have been seen, unless it's the handshape tell,
  which takes one sighting that isn't a false alarm. It's announced once, and is then like any other
  entry.
- Any inked gesture counts for a read, even one that means nothing or is a false alarm.
- Moults come after the night's guide is shown. A new telltale handshape doesn't count as one of a
  moult's two changes, and the old one may be dealt again. Ines's eyebrows keep even a pencil entry.
- An entry that's earned again is announced again, and keeps its first place in the life list.

### Stopping and saving
- The end of the input is the same as `quit`. Input that can't be read, or a bad option, exits
  with 2.
- Without a save, a game whose output can't be written reads on until it ends, and then exits with
  101. With or without one, a closed pipe ends the game at once, with 141.
- Coming back doesn't repeat the weather before a line, or a night's ending and its moults.
- An older save finishes its night as it was seated, and its next night is seated by its number. If
  it has a friend with three habits in ink, the fourth waits until their mitten next comes off.
- An empty file isn't a save. A read-only save is refused at once, but a full disk or a read-only
  folder is only found at the first move.
- A file that's named as a folder, as in `stop.sav/`, is refused with "it isn't a folder". A save
  whose folder is missing or has moved is refused with "no such file or folder", with or without a
  link.
- If the save is removed during a run, the next move writes it again. If something else has changed
  or replaced it, that move is refused, with 2.
- A kill or a disk error can leave a hidden file beside the save, which the next move removes.
