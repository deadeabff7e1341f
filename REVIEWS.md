# Reviews

## 2027-01-06, at c8fd634: no bug found

### What I tried
- **Play.** 1,500 sittings of 20 nights through the built program, from never demanding to always,
  checked by a separate model that sees only what's printed. Claims, warmth, retellings, heater
  nights, ink, pencil, reads and the life list all agreed, over 8,570 eliminations and 9,289 moults.
  The ticket's cases match word for word. One sitting of 23,530 nights took 2 seconds.
- **Coming back.** 200 sittings that were broken off at a random move played as unbroken ones. 200
  saves from the version before elimination opened at the same place, with the same guide.
- **The save file.** Cut short, doubled, empty, too large, replaced or removed during a run, used by
  two runs, behind chained, dangling and looping links, oddly named, and 150 kills during play.
  About 3,000 saves with a flipped bit and a mended checksum were refused or played on, with no panic.
- **Input.** The largest and smallest seeds, CR LF, capitals, tabs, closed streams, and the game's
  own output or save as its input.
- **Not tried:** a real power cut, or the refusal of a read-only save, since my user could write to
  any file.

### For the owner to decide
Each of these is as NOTES.md or `help` describes it, so I don't count it as a bug.

1. **One sighting often isn't enough for the handshape tell,** though the ticket says that it is.
   With `--seed 35`, type `off`, `off`, `off`, `1` twice over, and then `off`, `off`, `guide`. On
   line 10 Kofi has three in ink, and puffs out his cheeks over a claw. The ticket would ink in the
   claw. The program leaves it in pencil without a word, because it's a false alarm and the ink
   would be untrue. This is the open question in NOTES.md, and it comes up far more than the 6% there
   suggests: 531 of the 996 sightings that the usual inking left to this rule were passed over. So
   following the ticket to the letter would often put a wrong handshape in ink.
2. **One `n` too many ends the sitting.** `n`, `no` and `pass` let a friend's line go, but after the
   punchline they walk home at once. Without `--save`, the guide and the life list go too.
3. **Moves are saved even when their results can't be printed.** With output sent to `/dev/full`,
   `off`, `off`, `1` moved a save from line 2 to line 5, unseen and for good. The game only
   complained at the end, with 101.

## 2027-01-06, at 54d7a38: no bug found

This review looked where the one above didn't. Its three choices for the owner are still open.

### What I tried
- **A real terminal.** Ctrl-C, Ctrl-D, either of them in mid-line, arrow keys, line editing, a
  hang-up and a stopped run. Also slow pipes, Unicode spaces and digits, and odd options.
- **Signals and disk errors.** 450 interrupts, hang-ups and terminations during play, and 267 errors
  injected into the system calls that open a save and write a move. Each left the save just before
  or just after a move, and no result was shown unless it was saved.
- **Permissions.** A read-only or write-only save, and a read-only or unreadable folder, were
  refused with 2, and the save was left alone. A private save stays private after a move.
- **Several saves and runs.** In 300 races of six runs to make one save, just one won each time.
  Nine saves with similar names were played at once in one folder. During a run, I renamed a save,
  moved its folder, and pointed its link at another save. Nothing was written over.
- **Older saves, played on.** 400 saves from two earlier versions opened the same, and then got
  their fourth habits when the ticket says, apart from the false alarms of choice 1 above.
- **Whether the tells are worth learning,** moults included. Over 4,000 nights each, a bot that
  reads the guide won or shared the heater on 52%, one that only counts cards on 24%, and one that
  never demands on 16%. Each kind of inked tell was right at least 80% of the time.
- **Size.** Over 1,500 nights, with a full life list, the save never passed 2,357 bytes.
- **Not tried:** a real power cut, or a network file system.

### For the owner to decide
None of these loses a move or breaks a stated rule, so I don't count them as bugs.

1. **Each joke always gives you the same four lines.** The four jokes and the four seats both move
   on once a night, so they stay in step for the whole sitting. In 100 nights of `--seed 11`, your
   punchline was The Quiet Tenant's all 25 times, and you never got one of the other three.
2. **A hard link to a save is left behind.** After `ln a.sav b.sav` and a move with `--save a.sav`,
   b.sav still opens before that move, as a copy would. NOTES.md only speaks of symbolic links.
3. **Two refusals give the wrong reason.** `--save stop.sav/`, where stop.sav is a save that nobody
   is using, says "another run is using it". If the folder that a linked save is in is moved during
   a run, the next move says "access is denied". Both exit with 2 and leave the save alone.
