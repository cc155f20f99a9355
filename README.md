# Follow The Lifter
Athletes rotate among weight racks, and each strength coach follows a different squad. A rack's sensor measures the speed of every repetition, but doesn't know who is lifting. The rack's tablet reports who has stepped in.

This program is a TCP broker that joins those two by time, groups the repetitions into sets, and sends them to the coaches who follow that athlete. A coach can ask for every repetition, for finished sets, or for a warning when the speed drops. A repetition with no clear owner is reported as unassigned, and coaches can correct who lifted what.

## Running it
Build the broker, and start it with a token for each role. Outside a demo, each token should be 16 or more random bytes.

    stet build
    TOKENS=sensor:demo-sensor-token,tablet:demo-tablet-token,coach:demo-coach-token \
      tmp/main --listen 127.0.0.1:9000

The *rest* is the longest pause in a set, from the end of one repetition to the start of the next. It's 15 s, unless a flag such as `--rest 20s` sets it to between 1 s and 10 minutes. There's no TLS, so keep the broker on a network that you trust.

In another bash shell, play a coach, a tablet and a sensor. Ann's readings arrive after Bob has taken the rack:

    exec 3<>/dev/tcp/127.0.0.1/9000 4<>/dev/tcp/127.0.0.1/9000 5<>/dev/tcp/127.0.0.1/9000
    t=$(( $(date +%s) * 1000 - 60000 ))
    printf '%s\n' "COACH demo-coach-token" "FOLLOW ann sets drop=20%" "UNASSIGNED on" >&3
    printf '%s\n' "TABLET r1 demo-tablet-token" \
      "STAY $t $((t + 20000)) ann 100" "STAY $((t + 20000)) $((t + 30000)) bob 140" >&4
    sleep 1
    printf '%s\n' "SENSOR r1 demo-sensor-token" \
      "REP $((t + 5000)) $((t + 6000)) 0.8" "REP $((t + 8000)) $((t + 9000)) 0.6" \
      "REP $((t + 19500)) $((t + 20500)) 0.7" >&5
    head -6 <&3

After three `OK` lines, the coach is warned that Ann has slowed. Two seconds later, they hear of a repetition that crossed the handover, and of Ann's finished set:

    DROP athlete=ann rack=r1 load=100.00 start=… end=… speed=0.600 best=0.800 percent=25
    UNASSIGNED rack=r1 start=… end=… speed=0.700 reason=partial seen=ann seen_load=100.00
    SET athlete=ann rack=r1 load=100.00 start=… end=… reps=2 best=0.800 mean=0.700 last=0.600 revised=false turn=…

## The protocol
Each message is a line of up to 512 bytes, not counting the LF or CR LF that ends it. Times are Unix milliseconds by the device's clock, so keep the clocks in step. Speeds are in m/s, above 0 and up to 100, with up to three decimals. Loads are in kg, from 0 to 10,000, with up to two. A name is 1 to 64 of `a-z 0-9 - _ .`.

The first line is `SENSOR rack token`, `TABLET rack token` or `COACH token`. The reply is `OK` and the broker's time. Each later command gets `OK` or `ERR reason`, in order. Each role may send only its own commands.

| From | Command | Meaning |
|-|-|-|
| Sensor | `REP start end speed` | Reports one repetition, with its mean bar speed. |
| Tablet | `STAY from until athlete load` | The athlete stepped in at `from` with this load, and was still there at `until`. |
| Coach | `FOLLOW athlete option…` | The options are any of `reps`, `sets` and one *threshold*. That's a percentage from 1 to 99, as in `drop=20%`, or with no `%` a speed in m/s, as in `drop=0.15`. It replaces any earlier choice for that athlete. A new threshold may bring warnings at once, as below. |
| Coach | `UNFOLLOW athlete` | Removes that choice, with its threshold. |
| Coach | `UNASSIGNED on`, `UNASSIGNED off` | Says whether to hear of unassigned repetitions, on any rack. It starts off, and the broker logs them either way. |
| Coach | `ASSIGN rack from until athlete load` | Credits the rack's repetitions in that time to the athlete, at that load. See Corrections. |
| Coach | `DISCARD rack from until` | Makes them nobody's. |

**A tablet repeats its `STAY` several times a second,** with the same `from` and a later `until`, and stops when the athlete steps out. The broker never assumes that someone is still there, so a repetition is sent on once a `STAY` reaches its end. A new athlete or a new load begins a new *turn*, with a new `from`.

`REP` and `STAY` may arrive late and in any order. Sending one again is harmless, so after a lost connection, send whatever had no reply.

### What coaches are sent
| Line | When |
|-|-|
| `REP athlete= rack= load= start= end= speed= number=` | A repetition is credited. `number` is its place in the set, among those that have arrived. |
| `DROP athlete= rack= load= start= end= speed= best= percent=` | A set first has a repetition that's at least the chosen amount slower than an earlier one. A coach gets it once for a set, unless they change their threshold, or unfollow and follow again. |
| `SET athlete= rack= load= start= end= reps= best= mean= last= revised= turn=` | A set has gained nothing for the rest time plus 2 s, or for just 2 s if another athlete or load has stepped in on the rack since its last repetition. `turn` is the `from` of the earliest turn that any of its repetitions was credited to, or as under Corrections. |
| `UNASSIGNED rack= start= end= speed= reason= seen= seen_load=` | A repetition still has no clear owner 2 s after it arrived, or has been discarded. The last two fields are a hint, and may be left out. |
| `SETTLED rack= start= end=` | A `STAY` or an `ASSIGN` has credited a repetition whose latest report was an `UNASSIGNED`, for any reason. It names nobody. It goes to each coach who then has `UNASSIGNED on` and isn't sent that repetition's `REP`, where the `REP` would have come. |
| `VOID athlete= rack= load= start= end=` | A correction has changed this set. It goes to every coach who follows the athlete, with any option. |

### Owners
Unless a correction covers it, a repetition belongs to the turn whose `STAY` covers it from start to end, or to the latest if there are several with the same athlete and load. Several stays with the same athlete, rack and load also cover it together if they leave no gap in it, and meeting at the same millisecond is no gap. Where only that can give it an owner, its turn is the latest of them that covers its first millisecond, and `contested` and `elsewhere` go by that turn.

The reasons for leaving one unassigned are:
- `nobody`: no stay covers any of it.
- `partial`: no one athlete and load is shown for all of it, as at a handover or a gap between stays.
- `contested`: another athlete or load was reported on the rack during it, or has stepped in since the turn began.
- `elsewhere`: the athlete has stepped in to another rack since the turn began. They have to step in again to come back.
- `too_old`: a stay that touches it came when it was already over an hour old.
- `discarded`: a coach has discarded it. This replaces any earlier `UNASSIGNED` with the same rack and start.

If a late `STAY` settles the owner within the hour, or an `ASSIGN` does, the repetition is credited then. Its `REP`, or else a `SETTLED`, withdraws the `UNASSIGNED` with the same rack and start. Ignore a `SETTLED` for which you have no `UNASSIGNED`.

### Hints
`seen` and `seen_load` are the athlete and load of the last step-in on the rack at or before the repetition's start, however soon that stay ended. **A hint isn't a credit.** It's there to help a coach write an `ASSIGN`, and changes no owner and no set. It goes by the stays that have been accepted when the line is sent, and a later `STAY` doesn't send the line again. An `ASSIGN` isn't a step-in. A shutdown's last reports have hints too.

A coach's app has to take the line with or without a hint. Both fields are left out where:
- there's no such step-in, or it was more than 10 minutes before the repetition's start;
- several share that latest `from`, and differ in athlete or load;
- the reason is `discarded`;
- the coach doesn't follow that athlete, with any option. A coach is told nothing about anyone else.

### Sets and warnings
A set is a run of repetitions by one athlete, on one rack and with one load, each starting no more than the rest time after the one before ends. It goes on across that athlete's own step-ins, so a tablet may restart with a new `from`, and several tablets may give different ones. It ends where, by the stays accepted so far, another athlete or load stepped in on the rack, or the athlete stepped in on another. A later `STAY` never splits a set, and a late repetition that falls inside one joins it.

**Revisions.** A late repetition can lengthen a finished set or join two. The set is then sent again with `revised=true`. It replaces every earlier set with the same `athlete`, `rack` and `load` that lies between its `start` and `end`, inclusive, whatever that set's `turn` was.

**Following in mid-set.** If a `FOLLOW` gives a threshold that the connection doesn't already have for that athlete, its `OK` is followed by a `DROP` for each of the athlete's unfinished sets that has reached it. That names the set's deepest fall so far, in percent or in m/s as the threshold is. A finished set gives none, unless it has grown since. If it grows later, the coach is warned then.

### Corrections
`ASSIGN` and `DISCARD` are *corrections*. One covers each repetition on its rack that lies wholly between `from` and `until`, inclusive, whether it's credited, unassigned or yet to arrive. It outranks every `STAY`, earlier or later, and where several cover a repetition, the last one accepted decides. The reply is `OK` and the number of repetitions covered so far, as in `OK 3`, and comes before any line that the correction causes. The broker logs each one that it accepts.

An `ASSIGN` isn't a step-in, and may put an athlete on two racks at once. Each repetition that a `DISCARD` newly discards is reported as `UNASSIGNED` within a second, and only an `ASSIGN` brings it back.

**Sets.** Only a pause longer than the rest parts an assigned repetition from the previous or next one with the same athlete, rack and load, so an `ASSIGN` can join two sets. A set that loses repetitions splits only where a pause is now longer than the rest.

**Voids.** Each set whose repetitions, athlete or load change is withdrawn whole, finished or not, by a `VOID` that gives it as it was. Remove every `REP`, `DROP` and `SET` with that `athlete`, `rack` and `load` that lies between its `start` and `end`, inclusive. The `VOID` lines come first, in the order the sets were measured.

Each new or changed set is then sent afresh, as if its repetitions had just arrived in order: `REP` lines numbered from 1, a `DROP` at the first that reaches the threshold, and a `SET` with `revised=false`. That `SET` comes at once if the last repetition ended more than the rest plus 2 s ago, and otherwise after the usual wait. A set that doesn't change sends nothing, so repeating the rack's last correction is harmless. A covered repetition that arrives later is sent on like any late one, with no `VOID`.

**The `turn` of a corrected set** is the earliest of its repetitions' turns. One that the `ASSIGN` covers, then or when it arrives, has the `ASSIGN`'s `from` as its turn. Any other that was already in a set has that set's `turn`. A set that doesn't change keeps its own.

### Errors
A correction that's refused changes nothing. It gets the first that applies of `bad_line`, `future`, `too_old`, `too_long` and `full`. A `REP` that's refused changes nothing either, and gets `future`, `too_old` or `too_long`, in that order, before `overlap` or `full`.

| Reply | Why |
|-|-|
| `ERR overlap` | The rack already has a different repetition at that time. |
| `ERR future` | A time is more than 2 s ahead of the broker's clock. |
| `ERR too_old` | The repetition or the correction's span began over an hour ago, or the turn over two hours ago. |
| `ERR too_long` | The turn has lasted over an hour, and the athlete has to step in again. Or the repetition or the correction spans over 10 minutes. |
| `ERR full` | Memory or a quota is used up: 500 racks, 1,000 athletes for a coach, and in two hours, 5,000 repetitions, 2,000 turns or 1,000 corrections on a rack, or 4,000 turns for an athlete. Racks, repetitions and turns count until they're forgotten. |
| `ERR bad_line` | The line isn't a valid command for this role. The connection closes. |
| `ERR denied`, `ERR try_later` | The token isn't this role's, or a public address has tried too many wrong ones. A token of 16 bytes or more is always checked. The connection closes. |

The broker may also close a connection with `BYE shutdown`, `BYE full` (it has 500 coaches, or too many open files) or `BYE too_slow` (a coach is 20,000 lines behind, as under Limits). A client that leaves its output stuck for a minute, or stops that long in mid-line, is dropped without a word.

### Shutting down
On SIGTERM or SIGINT, the broker answers devices for about another 0.3 s, and then gives them `BYE shutdown` in place of a reply. It reports every unfinished set and every waiting repetition to the coaches who asked for them, and then sends each `BYE shutdown`. A correction that gets its `OK` meanwhile is reported in full.

It exits within 4 s, and a coach who hasn't read their lines by then misses them. The exception is a shutdown with more than some 15 million lines to send among all coaches, which can take about half a second longer. The rest of those lines are missed, even by a coach who gets `BYE shutdown`.

## Limits
**A repetition can go to the wrong athlete, or to nobody.**
- The devices' clocks have to agree, since there's no margin around a handover. A sensor whose clock is behind can credit the previous athlete, with no sign of it.
- A wrong tap of an athlete's name on another rack ends their turn, and their tablet isn't told. Their repetitions are `elsewhere` until they step in again.
- Only a correction takes a credit back. A later `STAY` that contradicts the others counts only against repetitions that aren't credited yet.
- A refused `STAY` casts no doubt. If an athlete moves to a rack whose tablet's clock is too far ahead, and the old tablet still shows them, they're credited with what's lifted on the old rack.

**The last correction wins.**
- A correction can be overruled, but not withdrawn. What it covers never goes back to the stays.
- Only repeating the rack's last correction is harmless. One that's sent again after another coach's can undo theirs.
- A discarded repetition keeps its time. Any other that overlaps it on that rack still gets `ERR overlap`, so a false one can shut out real ones for up to 10 minutes.

**A reading is a whole repetition.**
- The broker doesn't look for repetitions in raw samples, and hears of one only when it has ended.
- With a pause near the rest and a repetition of over 2 s, a set is reported early and then revised.

**The broker forgets.**
- Nothing is saved. A coach isn't sent what was reported before they connected, and a restart forgets everything.
- SIGHUP, as from closing its terminal, ends the broker with no last reports.
- A reading may be an hour late at most.
- A set is forgotten whole, once its turn is two hours old and no late repetition could join it. Until then all of it counts toward its rack's 5,000 repetitions.
- If the broker's clock is set back, a forgotten repetition can be accepted again, and unfinished sets wait that much longer.

**A coach has to keep up, and so does their network.**
- One who reads lines as fast as they're sent gets a burst of any size. But the broker never waits for a coach to read, and can send about a million lines a second.
- A coach with over 20,000 lines waiting gets `BYE too_slow` once their connection has had no room for 0.1 s, or if it's still running out of room after 2 s. Their lines can take some 200 MB in that time, so if memory is full, they get it as soon as there's no room.

**Clients share the broker's room, and are trusted with it.**
- Any coach may follow any athlete, and correct any rack. There's no roster of squads.
- Broken tablets on two racks can use up an athlete's turns on every rack, and broken devices or coaches can take all 500 racks. Nothing limits a client's pace, so one that floods the broker slows the others.
- A low limit on open files brings `BYE full` to any role. A hard limit of 1,024 allows only about 450 connections.

## What's proved
`stet prove` shows that these rules hold whatever the broker is sent, and in whatever order. `stet prove --list-claims` lists the exact claims, along with smaller ones.

- **Nobody is credited by guesswork.** Unless a correction covers it, a repetition goes only to a clear owner, going by every `STAY` accepted until then. Tablets showed that athlete and load for all of it, and nobody else on the rack. None from the last hour is left waiting once it has a clear owner.
- **A credit stands.** It's announced once, and only a correction takes it back.
- **The last correction decides** each repetition that it covers, whichever arrived first. It changes no other's owner, and loses none. Each set that it changes is voided, and the new sets' repetitions are credited once each.
- **Nothing is lost or doubled.** A `REP`, a `STAY` or a correction is accepted unless it meets a limit under Errors. A repetition is kept once, however often it's sent, until it has been reported and is too old to be accepted again. When the timer runs, it finds every overdue report, and a shutdown finds every report that's still owed.
- **A set never mixes athletes or loads,** and has no pause longer than the rest. No `REP` or `STAY` splits one, and a finished set's figures are its own. Two sets of one athlete, rack and load never interleave, and are within a rest of each other only where a step-in came between them.
- **A drop is noticed exactly when a set reaches the threshold,** unless a part of that set already had. A new threshold finds a drop in just those unfinished sets that have reached it, and in a finished one if it grows.
- **Reasons and hints are true.** When a repetition is judged `nobody`, `partial`, `contested` or `elsewhere`, that's so. It has just the hint that the protocol gives it, unless the broker stalls for about 50 minutes. A hint always names an athlete and a load that were reported together on that rack, and changes no owner.
- **The lines picked for a coach are just those that they asked for,** once each, and name no athlete that they don't follow. When a repetition that stood unassigned is credited, a coach with `UNASSIGNED on` has either its `REP` or a `SETTLED` picked, and not both.
- **A burst alone cuts off no coach.** One is cut off only with over 20,000 lines waiting, and a connection that's marked as full.

The proofs cover what the broker decides, given a command and the time, and not that a coach receives it. They say nothing of a restart, or of a call that panics, whose change is dropped. If the broker's clock is set back, they cover only repetitions within an hour of the latest time that it showed.

## What's only tested
`stet test --scripts` runs all of these but the last group.

**Examples and plain models** check the rest of the rules. The models are given random late and contradictory reports, corrections and subscriptions. Together they check:
- which error a refused command gets, and the number in a correction's reply;
- that reports come neither early nor late, and aren't repeated without cause;
- that a reason is still true when it's reported, when `too_old` is given, and that a hint changes no set;
- that a set ends at each step-in that should end it, stays whole when several tablets watch it, and is kept while a late repetition could join it;
- the `number` of a repetition that a `REP` or a `STAY` credits, and that an assigned one joins its neighbors whichever arrives later;
- that only changed sets are voided, with their own start and end, and the order, `turn` and wait of what replaces them;
- that a `DISCARD` is reported before anything can follow it, which the proof about `SETTLED` relies on;
- that a coach is warned once of each set, whenever they follow, and which fall the `DROP` names;
- that each line reaches its coach in order and rightly written, and what the coach knows after revisions, `VOID` and `SETTLED` lines;
- how long a coach who is behind gets to catch up;
- that forgetting runs every minute, and frees the quotas of old repetitions and unused racks.

**Scenes** run the whole program on a simulated network and clock. They check reading lines, tokens and the limit on guessing them, `--rest`, the timer, the log, the order of replies, races and shutdowns. They also check that a slow or broken client holds up nobody else.

**Scripts** run the built program over real sockets. test/full_size.py tries the largest sizes that the quotas allow. test/bursts.py checks that a prompt coach gets all of a burst, and that a slow one is marked as full and cut off without holding up the rest.

**Slow scripts** are run by hand, as their first lines say. slow/crowded_burst.py sends a burst to 500 coaches, and slow/full_memory.py checks that sets are still reported once memory is full. That close to the limit, a device or a correcting coach may lose its connection in place of getting `ERR full`.

## Timings
These are rough measurements of the largest jobs. The broker does one job at a time, and serves other clients between the lines of a flood.

| Job | Time |
|-|-|
| Crediting a backlog of 5,000 repetitions in one set | 0.1 s |
| The same, with 500 coaches following that athlete | 0.5 s |
| Each `STAY` of the worst flood, with 5,000 repetitions to judge | up to 0.2 s |
| A correction on a rack with one set of 5,000 | 2 ms |
| A correction on a rack with 4,000 sets | 50 ms |
| A hint on a rack with 2,000 turns | 10 µs |
| A new threshold in a gym with 200,000 sets | 1 ms |
| A shutdown with 25,000 last reports for each of 500 coaches | 3 s |

## The source
The rules never wait or touch the network. `stet doc src/gym.stet --code` shows a file without its claims.

| Job | Modules in src/ |
|-|-|
| Naming the values and limits | `lifting`, `events`, `window`, `quotas` |
| Deciding whose a repetition is | `ownership`, `hints`, `correction_history` |
| Grouping sets, and finding drops | `sets` with its part `regrouping`, and `drops` |
| Holding one rack, and all of them | `rack` with its part `apply_correction`, and `gym` |
| Choosing each coach's lines | `interests`, `coaches` |
| Sending those, to coaches who may fall behind | `outboxes`, and `delivery`, which explains the whole |
| Sharing the state, and running the timer and the shutdown | `broker` |
| Serving connections | `main`, `talk`, `requests`, `lines` |

The longer lemmas are in src/proofs/. The scenes are in src/scenes/ and src/main.tests, and the scripts share test/harness.py.
