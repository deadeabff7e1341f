# Notes

## Open questions
- **Where does lost warmth go?** SPEC.md only says who loses it. Here it goes to whoever was right.
  It could just vanish, and then a right demand would only cool a rival, and everyone would end the
  night at 30 or below.
- **Is the joke endless, or finished?** SPEC.md says both. Here each night's joke has a punchline and
  a retelling, and the saga goes on for as many nights as the player likes.
- **May the guide know more than you saw?** A mitten shows one card, but a tell for holding nothing
  is only inked in if the signer's whole hand lacked the word. So a bluffer who was saving the right
  card stays in pencil, which hints at their hand. Any caught bluff could count instead.

## Rules that must always hold
1. Every claim fits the place and movement that I can see. Only the handshape can be a lie.
2. My friends never see my cards, in my hand or face down.
3. When a mitten comes off, a bluffer loses the stake, or else the accuser does. Nobody else loses
   anything, and every line's stake is higher than the last.
4. A friend's tells come from their real hand, often enough that learning them wins me games, and
   the field guide never inks in a habit that they don't have.
5. The joke is retold whole, with every exposed wrong word left in, and no hidden one given away.
6. Everyone plays a card that they really hold, and no card appears or vanishes.
7. A typo, or a look at the guide, never costs me a turn or changes the game. The one exception
   is the number of another card, which can't be told from a choice.
8. Apart from the name of a card, no word makes a move unless `help` says that it does.

## Other rules that a player would notice
- Everyone starts each night with 30 warmth. It can fall below zero, and nobody is knocked out.
- Players who tie for warmest share the win.
- Turns go Ines, Kofi, Bea, you. The first night's punchline is yours, and it moves on a seat each night.
- There are four jokes. A sitting starts with a random one, and goes around them for ever.
- You get the first chance to demand a friend's mitten. Then the friends do, in turn after the signer. Only one demand is settled for each line.
- A played card is swapped for a random one from the pile of four. Each night has a fresh deal.
- Naming a word plays the card that really makes it. That's refused, at no cost, if the word has another place or movement, or you don't hold its card.
- A friend who holds the right card still bluffs if it's their only one and their next line needs it.
- Each friend has four habits: one for holding nothing (no card for the word), one for the truth, one for a certain handshape in the mitten, and one that means nothing. A tell sometimes fails to show, and is sometimes a false alarm.
- What the gestures mean is dealt once for each sitting, except that Ines's eyebrows always mean that she's holding nothing.
- A tell is inked in once it's borne out on your own demand, or twice on other people's. A meaningless habit is inked in once it's been exposed with both a bluff and a truth. Until then, a gesture has a tally in pencil.
- Friends remember how each gesture has lately turned out, yours included, and they get more suspicious toward the punchline. The guide and their memories last for the sitting.
- `help` lists the other words for each answer. A card can also be played as `play 1` or `big 1`.
- The end of the input is the same as `quit`. Input that can't be read, or a bad option, exits with 2.
- If output can't be written, the game still reads on until it ends, and then exits with 101. A closed pipe ends it at once, with 141.
