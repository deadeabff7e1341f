# Notes

## Open questions
- **Where does lost warmth go?** SPEC.md only says who loses it. Here it goes to whoever was right,
  since otherwise a demand could never gain anything, and nobody would make one.
- **Is the joke endless, or finished?** SPEC.md says both. Here each night's joke has a punchline and
  a retelling, and the saga goes on for as many nights as the player likes.

## Rules that must always hold
1. Every claim fits the place and movement that I can see. Only the handshape can be a lie.
2. My friends never see my cards, in my hand or face down.
3. When a mitten comes off, a bluffer loses the stake, or else the accuser does. Nobody else loses
   anything, and every line's stake is higher than the last.
4. A friend's tells come from their real hand, often enough that learning them wins me games, and
   the field guide never inks in a habit that they don't have.
5. The joke is retold whole, with every exposed wrong word left in, and no hidden one given away.
6. Everyone plays a card that they really hold, and no card appears or vanishes.
7. A typo, or a look at the guide, never costs me a turn or changes the game.
