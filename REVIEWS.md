# Reviews

## 2027-01-07, at 1df8a41
I found one very small bug, and no wrong owner, wrong set, lost repetition or panic.

### What I tried
All of it was on the built broker, over real sockets.
- 1,500 random sessions against a new model written from README.md, 100 at a time. They had late, repeated and contradictory reports on two racks, corrections, and pauses that let sets finish. Every reply agreed, and so did the repetitions, sets, warnings and unassigned repetitions that the coach had after applying `VOID` lines and revisions. Every hint was the right one at some point in its session.
- Odd numbers, the ends of their ranges, lines of 511 to 513 bytes, CR LF, a half-closed connection, tokens that look like URLs, another role's token, and none.
- Eight coaches correcting one set at once, and 9,000 coaches coming and going.
- SIGTERM and SIGINT while 40 sensors were sending. Each `OK` was reported once.
- 500 racks with an hour's history of 440,000 repetitions, and each tablet reporting five times a second for 70 s. The slowest round of 500 replies took 19 ms. slow/full_memory.py passes.

I didn't run a broker for the two hours that forgetting takes, and only read that code.

### Bugs
Times are milliseconds after a moment half an hour ago.

**1. A late repetition's `DROP` may not name the deepest fall in percent.** This is minor, since the warning comes when it should, with the right `percent`.
- **Input:** With `--rest 1s`, a coach sends `FOLLOW ann reps sets drop=20%`. Ann's stay is 20000–40000. The repetitions are 22000–22500 at 0.399, 23000–23500 at 0.396, 24000–24500 at 0.8 and 25000–25500 at 0.68. Then 21000–21500 at 0.5 arrives.
- **Right answer:** A `DROP` with `start=23000 speed=0.396 best=0.500 percent=20`. The deepest fall in m/s, from 0.8 to 0.68, is only 15%, so NOTES.md says that it names the deepest in percent, which is this one of 20.8%.
- **What it did:** It sent `start=22000 speed=0.399 best=0.500 percent=20`, a fall of 20.2%.

### For the owner to decide
Each of these follows README.md, but could hurt a user. I saw each one happen.

1. **A coach gets no hint for an athlete they don't follow.** Ann's stay is 0–10000, and a repetition comes at 12000–13000. A coach who has sent only `UNASSIGNED on` gets a line that ends `reason=nobody`. The ticket lists three cases with no hint, and this isn't one. That coach is the one who sends the corrections in the earlier ticket's cases. Withholding the hint hides little, since any coach may follow any athlete. NOTES.md has this as its open question.
2. **An `UNASSIGNED` is withdrawn only for coaches who follow the new owner with `reps`.** Go on from 1, and lengthen Ann's stay to 14000. The repetition is now hers, but the coach with only `UNASSIGNED on` hears nothing, and one with `sets` gets just the `SET`. The first still sees a repetition to correct, and a correction from them would overrule the tablet for good.
3. **A false repetition shuts out real ones, even once it's discarded.** After 60000–70000 is accepted and discarded, 61000–62000 still gets `ERR overlap`. One that lasts over 10 minutes, such as 60000–720000, is accepted too, and no correction can cover it: `DISCARD` gets `ERR too_long` for the whole span, and `OK 0` for less. A sensor with one stale start time could cause that.

These limits also happen as README.md says, and the owner has already settled them:
- A later `STAY` takes no credit back, and a refused one casts no doubt, so Ann can keep a repetition that Bob lifted until a coach corrects it.
- A coach who reconnects isn't sent what they missed.
- When 100 tablets came back with 300 repetitions each, a coach who read promptly got about 23,600 of the 30,000 lines, and then `BYE too_slow`.

## 2027-01-07, second review, at f60a861
I found no new bug. The code is the same as in the review above, so its bug and its questions are still open.

### What I tried
I looked where that review didn't, on the built broker and over real sockets.
- **Forgetting.** A million turns on 499 racks were forgotten together. Every rack had room again, and a live tablet's slowest reply took 11 ms.
- **Changing a threshold among corrections.** In 1,950 random sessions a coach followed late and changed or removed their threshold, among late reports, corrections and finished sets. No warning was missed or false. I checked 780 of them for a second `DROP`, which came only where two warned parts were then joined, as NOTES.md allows.
- **The waits, at the default rest.** `SET` and `UNASSIGNED` came within 0.3 s of when they were due, after a new load, a second step-in, a move to another rack and an `ASSIGN`.
- **Shutdowns with broken clients.** Up to 6 tablets or 30 coaches flooded the broker with their costliest lines, 1,500 strangers stopped in mid-greeting, or a slow coach kept sending. Every unfinished set or waiting repetition was reported. So it was after two SIGINTs.
- **The log and the settings.** A log that nobody reads, or that's closed, held up no client. All of 100,000 last reports were logged. I also tried odd `TOKENS` and `--rest`, and a restart on the same port.
- **The edge of the hour.** A rack with 5,000 old repetitions, credited or not, had room again a minute later, and refused a forgotten one as `too_old`. With `--rest 10m`, an `ASSIGN` joined a repetition to a set that was over an hour old, and a `DISCARD` parted them, each with the right lines.
- **Every quota at once.** One `STAY` credited 5,000 repetitions on a rack with 2,000 turns and 1,000 corrections, to an athlete with 4,000 turns. It took 0.4 s, or 1 s with 499 followers.
- **Odd timing on a connection.** A `FOLLOW` and an `ASSIGN` in one packet, and then a late repetition, brought just one `DROP`. A coach who stopped in mid-line was dropped after a minute even while being sent lines, and idle clients were kept.

I tried setting the clock back only in a scratch test of `gym`, and not on the built broker.

### For the owner to decide
Each of these follows README.md, but could hurt a user. I saw each one happen. Times are milliseconds after a moment half an hour ago.

1. **A correction that's sent again undoes another coach's later one.** There are repetitions at 1000–2000 at 1.2 and 4000–5000 at 0.8. One coach sends `ASSIGN r1 0 9000 ann 100`, and another `DISCARD r1 1000 2000`. If the first lost their connection before the `OK` and sends theirs again, the false repetition is back as Ann's best, with a `DROP` of 33%. README.md's "repeating the last correction is harmless" is true of the rack's last, and an app's author may read it as the coach's own.
2. **A wrong tap on another rack ends an athlete's turn.** Ann's stay on r1 is 0–60000. Bob taps her name on r2 at 3000, and his own at 3200. Her repetition at 4000–5000, at 0.5 after a best of 0.8, is `elsewhere`, and brings no `DROP`. So it goes on until she steps in again, and her tablet gets only `OK`.
3. **A clock that's behind credits the wrong athlete, with no sign of it.** Bob took the rack from Ann 20 s ago, and the sensor's clock is 30 s slow. His repetition gets `OK`, and is sent as Ann's, at her load. The broker can't tell that from a late reading, since a device never says what its clock shows now.
4. **A set can be reported as finished during one of its repetitions, with nothing late.** In real time, at the default rest, Bob lifted three times with pauses of 14 s, the last two taking 3.5 s each. A coach with only `sets` got three `SET` lines, with `reps=1`, 2 and 3, the last two as revisions. The wait is the rest plus 2 s, and a repetition isn't sent until it ends. A coach who acts on the first line acts on part of a set.
5. **A repetition across an athlete's own step-in is unassigned, which can hide a drop.** Ann's stays are 0–1600 and 1400–9000, both at 100, so only she is shown throughout. Her best repetition, 1000–2000 at 0.8, is still `partial`. The next, 4000–5000 at 0.6, brings no `DROP` at 20%, and her set has `reps=1 best=0.600`. A coach without `UNASSIGNED on` sees no sign of it. A tablet that restarts with a new `from` could cause that.

These also happen, under limits that the owner has already settled:
- A restart forgets corrections, but a tablet goes on repeating its stay. After `ASSIGN r1 0 20000 ann 100` and a restart, a late repetition at 7000–8000 went to Bob, whom the tablet wrongly showed.
- Sensors can overflow the backlog too, even at a shutdown. Five that had each just sent 5,000 repetitions with no owner left a prompt coach with 23,300 lines and `BYE too_slow`. With six and no shutdown, that coach also missed 40 ordinary sets from other racks. A hundred with 300 each were all reported.
- SIGHUP, as from closing its terminal, ends the broker with no last reports.
- When the broker's clock was set back a minute in that test, an open set waited a minute longer, and a sensor whose clock hadn't changed was refused as `future`. When the sensor's went back too, Bob's repetition went to Ann, as in 3.

README.md gives only the 500 coaches as a cause of `BYE full`. With a hard limit of 1,024 open files, the broker took 448 connections, gave the next sensor `BYE full`, and had said nothing of that at its start. With 4,096, it took all 1,400 that I tried. That's the server library's way of holding off callers, so I don't count it as a bug.
