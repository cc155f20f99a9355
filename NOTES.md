# Notes

## Rules that must always hold
1. A repetition that no correction covers goes to whoever held the rack when it was measured, however late it arrives, and only if tablets showed that athlete, at that load, for all of it. One with no clear owner is reported as unassigned, and never credited by guesswork.
2. A repetition has the owner that the last correction covering it gave, in whatever order the reports arrive, and a correction changes no other repetition's owner. Only a correction takes a credit back, and only an `ASSIGN` brings back a discarded repetition.
3. No repetition that the broker accepted is lost or counted twice, and an orderly shutdown leaves none unreported.
4. A set never mixes athletes or loads. A coach who applies `VOID` lines and revisions as README.md says has each credited repetition once, in one set of its present athlete and load, and no discarded one.
5. A coach who keeps `UNASSIGNED on`, and applies `REP` and `SETTLED` lines, is left with no `UNASSIGNED` for a repetition that has an owner.
6. A coach gets what they asked for about the athletes they follow, and nothing about anyone else.
7. A coach who follows before a set is finished is warned if it reaches their threshold, and never for less.
8. A hint gives only an athlete and a load that a tablet reported together on that rack, and changes no repetition's owner and no set.
9. A slow or broken client doesn't hold up the rest of the gym, and a coach who reads promptly isn't cut off by a burst of lines that others cause.

## Other rules

### Owners
- A rack may have several sensors or tablets connected at once. Their reports are pooled.
- An athlete who steps in to two racks in the same millisecond is credited on neither.
- A repetition that one stay covers, but with a step-in against it, is still credited if a later turn of the same athlete and load covers its beginning and has none.
- A stay that ends just as a repetition starts doesn't cover its first millisecond.
- If a repetition is both `contested` and `elsewhere`, either reason may be given.

### Sets
- A step-in that's reported late, and came during a credited repetition, ends the set after that repetition.
- An unassigned or discarded repetition in the middle of a set isn't counted, and doesn't keep the set open.
- A set's mean speed is rounded to the nearest 0.001 m/s, with halves going up.

### Warnings
- A `DROP` that a late repetition brings about names the set's deepest fall in m/s if that reaches the threshold, and otherwise its deepest in percent. That may be a different repetition. So does a `DROP` for a finished set that grows after the coach followed.
- Falls are compared without rounding, and of several that are exactly as deep, a `DROP` names the first. Its `percent` is rounded down.
- The `DROP`s after a `FOLLOW` come in the order they were measured.
- A `DROP` can come twice for what ends up as one set, if each part had its own before a late repetition joined them.

### Corrections
- Repeating a rack's last correction doesn't count toward its 1,000, and is accepted even when they're used up.
- A rack that has only had corrections counts toward the 500 for two hours.
- A correction that takes repetitions from a set can join what's left to another set, if that leaves an assigned repetition next to it.
- After a correction's `VOID` lines come the `REP`, `SETTLED` and `DROP` lines, a set at a time in the order the sets began. Its `UNASSIGNED` lines and any `SET`s that are due come last.
- The wait for a corrected set's `SET` runs from the correction.

### Connections
- A line that's cut off by a lost connection is ignored.
- A hint goes by the stays, and by whom the coach follows, when its line is queued for that coach. One who is behind in reading doesn't get a newer hint.
- A coach who is cut off as too slow is first sent the 20,000 lines that have waited longest.
- During a burst, a command may wait while the broker writes to coaches. A device's line that's still waiting when a shutdown stops answering gets `BYE shutdown`.
- A correction that comes after a shutdown's last reports isn't carried out, and gets `BYE shutdown` in place of `OK`.
