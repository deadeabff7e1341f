# Reviews

## 2027-01-06, at c8fd634: no bug found

### What I tried
- **Play.** 1,500 sittings of 20 nights through the built program, from never demanding to always,
  checked by a separate model that sees only what's printed. Claims, warmth, retellings, heater
  nights, ink, pencil, reads and the life list all agreed, over 8,570 eliminations and 9,289 moults.
  The ticket's cases match word for word. One sitting of 23,530 nights took 2 seconds.
- **Coming back.** 200 sittings that were broken off at a random move played as unbroken ones. 200
  saves from the version before elimination opened at the same place, with the same guide.
- **The save file.** Cut short, doubled, empty, too large, replaced or removed during a run, used by
  two runs, behind chained, dangling and looping links, oddly named, and 150 kills during play.
  About 3,000 saves with a flipped bit and a mended checksum were refused or played on, with no panic.
- **Input.** The largest and smallest seeds, CR LF, capitals, tabs, closed streams, and the game's
  own output or save as its input.
- **Not tried:** a real power cut, or the refusal of a read-only save, since my user could write to
  any file.

### For the owner to decide
Each of these is as NOTES.md or `help` describes it, so I don't count it as a bug.

1. **One sighting often isn't enough for the handshape tell,** though the ticket says that it is.
   With `--seed 35`, type `off`, `off`, `off`, `1` twice over, and then `off`, `off`, `guide`. On
   line 10 Kofi has three in ink, and puffs out his cheeks over a claw. The ticket would ink in the
   claw. The program leaves it in pencil without a word, because it's a false alarm and the ink
   would be untrue. This is the open question in NOTES.md, and it comes up far more than the 6% there
   suggests: 531 of the 996 sightings that the usual inking left to this rule were passed over. So
   following the ticket to the letter would often put a wrong handshape in ink.
2. **One `n` too many ends the sitting.** `n`, `no` and `pass` let a friend's line go, but after the
   punchline they walk home at once. Without `--save`, the guide and the life list go too.
3. **Moves are saved even when their results can't be printed.** With output sent to `/dev/full`,
   `off`, `off`, `1` moved a save from line 2 to line 5, unseen and for good. The game only
   complained at the end, with 101.
