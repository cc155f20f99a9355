# Reviews

## 2027-01-07, at 1df8a41
I found one very small bug, and no wrong owner, wrong set, lost repetition or panic.

### What I tried
All of it was on the built broker, over real sockets.
- 1,500 random sessions against a new model written from README.md, 100 at a time. They had late, repeated and contradictory reports on two racks, corrections, and pauses that let sets finish. Every reply agreed, and so did the repetitions, sets, warnings and unassigned repetitions that the coach had after applying `VOID` lines and revisions. Every hint was the right one at some point in its session.
- Odd numbers, the ends of their ranges, lines of 511 to 513 bytes, CR LF, a half-closed connection, tokens that look like URLs, another role's token, and none.
- Eight coaches correcting one set at once, and 9,000 coaches coming and going.
- SIGTERM and SIGINT while 40 sensors were sending. Each `OK` was reported once.
- 500 racks with an hour's history of 440,000 repetitions, and each tablet reporting five times a second for 70 s. The slowest round of 500 replies took 19 ms. slow/full_memory.py passes.

I didn't run a broker for the two hours that forgetting takes, and only read that code.

### Bugs
Times are milliseconds after a moment half an hour ago.

**1. A late repetition's `DROP` may not name the deepest fall in percent.** This is minor, since the warning comes when it should, with the right `percent`.
- **Input:** With `--rest 1s`, a coach sends `FOLLOW ann reps sets drop=20%`. Ann's stay is 20000–40000. The repetitions are 22000–22500 at 0.399, 23000–23500 at 0.396, 24000–24500 at 0.8 and 25000–25500 at 0.68. Then 21000–21500 at 0.5 arrives.
- **Right answer:** A `DROP` with `start=23000 speed=0.396 best=0.500 percent=20`. The deepest fall in m/s, from 0.8 to 0.68, is only 15%, so NOTES.md says that it names the deepest in percent, which is this one of 20.8%.
- **What it did:** It sent `start=22000 speed=0.399 best=0.500 percent=20`, a fall of 20.2%.

### For the owner to decide
Each of these follows README.md, but could hurt a user. I saw each one happen.

1. **A coach gets no hint for an athlete they don't follow.** Ann's stay is 0–10000, and a repetition comes at 12000–13000. A coach who has sent only `UNASSIGNED on` gets a line that ends `reason=nobody`. The ticket lists three cases with no hint, and this isn't one. That coach is the one who sends the corrections in the earlier ticket's cases. Withholding the hint hides little, since any coach may follow any athlete. NOTES.md has this as its open question.
2. **An `UNASSIGNED` is withdrawn only for coaches who follow the new owner with `reps`.** Go on from 1, and lengthen Ann's stay to 14000. The repetition is now hers, but the coach with only `UNASSIGNED on` hears nothing, and one with `sets` gets just the `SET`. The first still sees a repetition to correct, and a correction from them would overrule the tablet for good.
3. **A false repetition shuts out real ones, even once it's discarded.** After 60000–70000 is accepted and discarded, 61000–62000 still gets `ERR overlap`. One that lasts over 10 minutes, such as 60000–720000, is accepted too, and no correction can cover it: `DISCARD` gets `ERR too_long` for the whole span, and `OK 0` for less. A sensor with one stale start time could cause that.

These limits also happen as README.md says, and the owner has already settled them:
- A later `STAY` takes no credit back, and a refused one casts no doubt, so Ann can keep a repetition that Bob lifted until a coach corrects it.
- A coach who reconnects isn't sent what they missed.
- When 100 tablets came back with 300 repetitions each, a coach who read promptly got about 23,600 of the 30,000 lines, and then `BYE too_slow`.
