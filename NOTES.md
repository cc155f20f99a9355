# Notes

## Open questions
- **Is a reading a whole repetition?** I took it to be one: a start, an end and a mean bar speed. The broker doesn't look for repetitions in raw samples.
- **Should a credit ever be taken back?** A repetition is judged on the tablet reports that have arrived. If a later report contradicts them, it counts against the repetitions that aren't credited yet, and what coaches were already told stands.
- **Should anything be saved?** The spec asks for a broker, so nothing is. A coach gets only what happens while they're connected, and a restart forgets everything, including unfinished sets. Even an orderly shutdown doesn't report those, or the repetitions that are still waiting for an owner.
- **May any coach follow any athlete?** For now, yes. The broker has no roster of squads.
- **Do the devices' clocks agree?** The join assumes so, and leaves no margin around a handover.
- **Is an hour late enough?** The spec sets no limit on a late reading. The broker refuses one that's over an hour old, so that it can forget.
- **Can the broker's own clock be set back?** It's assumed not. If it is, a repetition that was already forgotten could be accepted again, as after a restart, and sets that are open wait that much longer.
- **Should stepping in again with the same load end a set?** It does, unless another tablet shows that the athlete stayed. So a set is split, and a drop across the split isn't noticed, if its tablet restarts with a new `from`, or goes quiet while a second one begins a turn.
- **Should the rest be measured to the start of the next repetition?** It's measured to its end, so a slow one counts against it. By default, a 4 s repetition after a 12 s pause begins a new set, and its drop isn't noticed.
- **Should a coach be warned of a drop that's already past?** One who connects in mid-set, or lowers their threshold to less than the set has lost, gets no warning for that set, however much further it drops.
- **Should a refused `STAY` still cast doubt?** It's ignored altogether. If an athlete moves to a rack whose tablet's clock is too far ahead, and the old rack's tablet still shows them, they're credited with what's lifted on the old rack.
- **Is 20,000 lines enough for a coach's backlog?** When 100 tablets come back at once with 300 repetitions waiting for each, a coach who wants them all can get `BYE too_slow` even while reading promptly, and misses the rest.
- **How far is a client with a valid token trusted?** Quotas are shared, so broken tablets on two racks can use up an athlete's turns on every rack, and broken devices can take all 500 racks. Nothing limits a client's pace either, so a rack that floods the broker slows the others.

## Rules that must always hold
1. A repetition goes to whoever held the rack when it was measured, however late it arrives.
2. Nobody is credited by guesswork. A repetition with no clear owner is reported as unassigned.
3. A set never mixes athletes or loads.
4. No repetition that the broker accepted is lost, and none is counted twice.
5. A coach gets what they asked for about the athletes they follow, and nothing about anyone else.
6. A coach is warned when speed first drops their chosen amount below the set's best, and never for less.
7. A slow or broken client doesn't hold up the rest of the gym.

## Other rules
- If a repetition could count as part of several turns of one athlete and load, it takes the nearest set's turn, unless that would then last over an hour. If there's no such set, it takes the latest turn that covers it.
- An athlete who steps in to two racks in the same millisecond is credited on neither.
- A set's mean speed is rounded to the nearest 0.001 m/s, with halves going up.
- An unassigned repetition in the middle of a set isn't counted, and doesn't keep the set open.
- A `DROP` that a late repetition brings about names the set's deepest fall, which may be a different repetition. Its percentage is rounded down.
- If a repetition is both `contested` and `elsewhere`, either reason may be given.
- `drop=20`, with no `%`, means 20 m/s.
- A line that's cut off by a lost connection is ignored.
- A rack may have several sensors or tablets connected at once. Their reports are pooled.
- A `DROP` can come twice for what ends up as one set, if each part had its own before a late repetition joined them.
