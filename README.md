# Follow The Lifter
A TCP broker that lets strength coaches subscribe to athletes, while the sensors that publish each lift know only which rack they're on. Tablets report who is on each rack. The broker joins the two by time, groups repetitions into sets, and tells each coach what they asked for. Coaches can correct who lifted what.

## Running it
Build it with `stet build`. Give each role a token, which should be 16 or more random bytes outside a demo:

    TOKENS=sensor:demo-sensor-token,tablet:demo-tablet-token,coach:demo-coach-token \
      tmp/main --listen 127.0.0.1:9000

`--rest 20s` changes the longest pause in a set, from the end of one repetition to the start of the next. It's 15 s by default and can be from 1 s to 10 minutes. Nothing is saved, and there's no TLS, so keep it on a network that you trust.

In another bash shell, play a coach, a tablet and a sensor. Ann's readings arrive after Bob has taken the rack:

    exec 3<>/dev/tcp/127.0.0.1/9000 4<>/dev/tcp/127.0.0.1/9000 5<>/dev/tcp/127.0.0.1/9000
    t=$(( $(date +%s) * 1000 - 60000 ))
    printf '%s\n' "COACH demo-coach-token" "FOLLOW ann sets drop=20%" "UNASSIGNED on" >&3
    printf '%s\n' "TABLET r1 demo-tablet-token" \
      "STAY $t $((t + 20000)) ann 100" "STAY $((t + 20000)) $((t + 30000)) bob 140" >&4
    sleep 1
    printf '%s\n' "SENSOR r1 demo-sensor-token" \
      "REP $((t + 5000)) $((t + 6000)) 0.8" "REP $((t + 8000)) $((t + 9000)) 0.6" \
      "REP $((t + 19500)) $((t + 20500)) 0.7" >&5
    head -6 <&3

After three `OK` lines, the coach gets:

    DROP athlete=ann rack=r1 load=100.00 start=… end=… speed=0.600 best=0.800 percent=25
    UNASSIGNED rack=r1 start=… end=… speed=0.700 reason=partial seen=ann seen_load=100.00
    SET athlete=ann rack=r1 load=100.00 start=… end=… reps=2 best=0.800 mean=0.700 last=0.600 revised=false turn=…

## The protocol
Each message is a line of up to 512 bytes. Times are Unix milliseconds by the device's clock, so keep the clocks in step. Speeds are in m/s, above 0 and up to 100, with up to three decimals. Loads are in kg, from 0 to 10,000, with up to two. A name is 1 to 64 of `a-z 0-9 - _ .`.

The first line is `SENSOR rack token`, `TABLET rack token` or `COACH token`. The reply is `OK` and the broker's time. Each later command gets `OK` or `ERR reason`, in order.

| From | Command | Meaning |
|-|-|-|
| Sensor | `REP start end speed` | One repetition, with its mean bar speed. |
| Tablet | `STAY from until athlete load` | The athlete stepped in at `from` with this load, and was still there at `until`. |
| Coach | `FOLLOW athlete option…` | Any of `reps`, `sets`, and one of `drop=20%` (1 to 99) or `drop=0.15` (m/s). It replaces any earlier choice for that athlete. A new threshold may bring warnings at once, as below. |
| Coach | `UNFOLLOW athlete` | |
| Coach | `UNASSIGNED on`, `UNASSIGNED off` | Whether to hear of unassigned repetitions, on any rack. It starts off, and the broker logs them either way. |
| Coach | `ASSIGN rack from until athlete load` | Credits the rack's repetitions in that time to the athlete, at that load. See Corrections. |
| Coach | `DISCARD rack from until` | Makes them nobody's. |

**A tablet repeats its `STAY` several times a second,** with the same `from` and a later `until`, and stops when the athlete steps out. The broker never assumes that someone is still there, so a repetition is sent on once a `STAY` reaches its end. A new athlete or a new load begins a new *turn*, with a new `from`.

`REP` and `STAY` may arrive late and in any order. Sending one again is harmless, so after a lost connection, send whatever had no reply.

### What coaches are sent
| Line | When |
|-|-|
| `REP athlete= rack= load= start= end= speed= number=` | A repetition is credited. `number` is its place in the set, among those that have arrived. |
| `DROP athlete= rack= load= start= end= speed= best= percent=` | A set first has a repetition that's at least the chosen amount slower than an earlier one. A coach gets it once for a set, unless they change their threshold. |
| `SET athlete= rack= load= start= end= reps= best= mean= last= revised= turn=` | A set has gained nothing for the rest time plus 2 s, or for just 2 s if another athlete or load has stepped in on the rack since its last repetition. `turn` is the `from` of the earliest turn that any of its repetitions was credited to, or as under Corrections. |
| `UNASSIGNED rack= start= end= speed= reason= seen= seen_load=` | A repetition still has no clear owner 2 s after it arrived, or has been discarded. The last two fields are a hint, and may be left out. |
| `SETTLED rack= start= end=` | A `STAY` or an `ASSIGN` has credited a repetition whose latest report was an `UNASSIGNED`, for any reason. It names nobody. It goes to each coach who then has `UNASSIGNED on` and isn't sent that repetition's `REP`, where the `REP` would have come. |
| `VOID athlete= rack= load= start= end=` | A correction has changed this set. It goes to every coach who follows the athlete, with any option. |

**Owners.** Unless a correction covers it, a repetition belongs to the turn whose `STAY` covers it from start to end, or to the latest if there are several with the same athlete and load. Several stays with the same athlete, rack and load also cover it together if they leave no gap in it, and meeting at the same millisecond is no gap. Where only that can give it an owner, its turn is the latest of them that covers its first millisecond, and `contested` and `elsewhere` go by that turn. The reasons for leaving one unassigned are:
- `nobody`: no stay covers any of it.
- `partial`: no one athlete and load is shown for all of it, as at a handover or a gap between stays.
- `contested`: another athlete or load was reported on the rack during it, or has stepped in since the turn began.
- `elsewhere`: the athlete has stepped in to another rack since the turn began. They have to step in again to come back.
- `too_old`: a stay that touches it came when it was already over an hour old.
- `discarded`: a coach has discarded it. This replaces any earlier `UNASSIGNED` with the same rack and start.

If a late `STAY` settles the owner within the hour, or an `ASSIGN` does, the repetition is credited then. Its `REP`, or else a `SETTLED`, withdraws the `UNASSIGNED` with the same rack and start. Ignore a `SETTLED` for which you have no `UNASSIGNED`.

**Hints.** `seen` and `seen_load` are the athlete and load of the last step-in on the rack at or before the repetition's start, however soon that stay ended. **A hint isn't a credit.** It's there to help a coach write an `ASSIGN`, and changes no owner and no set. It goes by the stays that have been accepted when the line is sent, and a later `STAY` doesn't send the line again. An `ASSIGN` isn't a step-in. A shutdown's last reports have hints too.

A coach's app has to take the line with or without a hint. Both fields are left out where:
- there's no such step-in, or it was more than 10 minutes before the repetition's start;
- several share that latest `from`, and differ in athlete or load;
- the reason is `discarded`;
- the coach doesn't follow that athlete, with any option. A coach is told nothing about anyone else.

**Sets.** A set is a run of repetitions by one athlete, on one rack and with one load, each starting no more than the rest time after the one before ends. It goes on across that athlete's own step-ins, so a tablet may restart with a new `from`, and several tablets may give different ones. It ends where, by the stays accepted so far, another athlete or load stepped in on the rack, or the athlete stepped in on another. A later `STAY` never splits a set, and a late repetition that falls inside one joins it.

**Revisions.** A late repetition can lengthen a finished set or join two. The set is then sent again with `revised=true`. It replaces every earlier set with the same `athlete`, `rack` and `load` that lies between its `start` and `end`, inclusive, whatever that set's `turn` was.

**Following in mid-set.** If a `FOLLOW` gives a threshold that the connection doesn't already have for that athlete, its `OK` is followed by a `DROP` for each of the athlete's unfinished sets that has reached it. That names the set's deepest fall so far, in percent or in m/s as the threshold is. A finished set gives none, unless it has grown since. If it grows later, the coach is warned then.

### Corrections
`ASSIGN` and `DISCARD` are *corrections*. One covers each repetition on its rack that lies wholly between `from` and `until`, inclusive, whether it's credited, unassigned or yet to arrive. It outranks every `STAY`, earlier or later, and where several cover a repetition, the last one accepted decides. The reply is `OK` and the number of repetitions covered so far, as in `OK 3`, and comes before any line that the correction causes. The broker logs each one that it accepts.

An `ASSIGN` isn't a step-in, and may put an athlete on two racks at once. Each repetition that a `DISCARD` newly discards is reported as `UNASSIGNED` within a second, and only an `ASSIGN` brings it back.

**Sets.** Only a pause longer than the rest parts an assigned repetition from the previous or next one with the same athlete, rack and load, so an `ASSIGN` can join two sets. A set that loses repetitions splits only where a pause is now longer than the rest.

**Voids.** Each set whose repetitions, athlete or load change is withdrawn whole, finished or not, by a `VOID` that gives it as it was. Remove every `REP`, `DROP` and `SET` with that `athlete`, `rack` and `load` that lies between its `start` and `end`, inclusive. The `VOID` lines come first, in the order the sets were measured.

Each new or changed set is then sent afresh, as if its repetitions had just arrived in order: `REP` lines numbered from 1, a `DROP` at the first that reaches the threshold, and a `SET` with `revised=false`. That `SET` comes at once if the last repetition ended more than the rest plus 2 s ago, and otherwise after the usual wait. A set that doesn't change sends nothing, so repeating the last correction is harmless. A covered repetition that arrives later is sent on like any late one, with no `VOID`.

**The `turn` of a corrected set** is the earliest of its repetitions' turns. One that the `ASSIGN` covers, then or when it arrives, has the `ASSIGN`'s `from` as its turn. Any other that was already in a set has that set's `turn`. A set that doesn't change keeps its own.

### Errors
A correction that's refused changes nothing. It gets the first that applies of `bad_line`, `future`, `too_old`, `too_long` and `full`. A `REP` that's refused changes nothing either, and gets `future`, `too_old` or `too_long`, in that order, before `overlap` or `full`.

| Reply | Why |
|-|-|
| `ERR overlap` | The rack already has a different repetition at that time. |
| `ERR future` | A time is more than 2 s ahead of the broker's clock. |
| `ERR too_old` | The repetition or the correction's span began over an hour ago, or the turn over two hours ago. |
| `ERR too_long` | The turn has lasted over an hour, and the athlete has to step in again. Or the repetition or the correction spans over 10 minutes. |
| `ERR full` | Memory or a quota is used up: 500 racks, 1,000 athletes for a coach, and in two hours, 5,000 repetitions, 2,000 turns or 1,000 corrections on a rack, or 4,000 turns for an athlete. |
| `ERR bad_line` | The line isn't a valid command for this role. The connection closes. |
| `ERR denied`, `ERR try_later` | The token isn't this role's, or a public address has tried too many wrong ones. A token of 16 bytes or more is always checked. The connection closes. |

The broker may also close a connection with `BYE shutdown`, `BYE full` (it takes 500 coaches) or `BYE too_slow` (a coach is 20,000 lines behind, as under Limits). A client that leaves its output stuck for a minute, or stops that long in mid-line, is dropped without a word.

### Shutting down
On SIGTERM or SIGINT, the broker answers devices for about another 0.3 s, and then gives them `BYE shutdown` in place of a reply. It reports every unfinished set and every waiting repetition to the coaches who asked for them, and then sends each `BYE shutdown`. A correction that gets its `OK` meanwhile is reported in full. It exits within 4 s, so a coach who hasn't read their lines by then misses them. That's time for some 15 million lines among all coaches: 500 who each want 25,000 last reports take about 3 s. Any more are missed, even by a coach who gets `BYE shutdown`, and finishing the rack in hand can then put off the exit by about half a second.

## Limits
- **A reading is a whole repetition.** The broker doesn't look for repetitions in raw samples.
- **Only a correction takes a credit back.** A repetition is judged on the stays that have been accepted. A later one that contradicts them counts only against the repetitions that aren't credited yet.
- **A refused `STAY` casts no doubt.** If an athlete moves to a rack whose tablet's clock is too far ahead, and the old rack's tablet still shows them, they're credited with what's lifted on the old rack.
- **A reading may be an hour late at most,** so that the broker can forget.
- **A set is forgotten whole,** once its turn is two hours old and no late repetition could join it. Until then all of it counts toward its rack's 5,000 repetitions, even if it has gone on for over two hours.
- **Nothing is saved.** A coach isn't sent what was reported before they connected, and a restart forgets everything.
- **A coach has to keep up, and so does their network.** One who reads lines as fast as they're sent gets a burst of any size, since the broker writes what it can before it makes more. It never waits for a coach to read, though, and can send about a million lines a second. A coach with over 20,000 lines waiting gets `BYE too_slow` once their connection has had no room for 0.1 s, or if it's still running out of room after 2 s. Their lines can take some 200 MB in that time, so if the broker's memory is full, they get it as soon as there's no room.
- **Any coach may follow any athlete, and correct any rack.** The broker has no roster of squads.
- **A correction can be overruled, but not withdrawn.** What it covers never goes back to the stays.
- **A discarded repetition keeps its time.** Any other on that rack that overlaps it still gets `ERR overlap`, so a false one can shut out real ones for up to 10 minutes.
- **The devices' clocks have to agree.** The join leaves no margin around a handover.
- **The broker's clock mustn't be set back.** If it is, a repetition that was already forgotten can be accepted again, as after a restart, and sets that are open wait that much longer.
- **A client with a valid token is trusted with the shared quotas.** Broken tablets on two racks can use up an athlete's turns on every rack, and broken devices or coaches can take all 500 racks. Nothing limits a client's pace, so a rack that floods the broker slows the others.

## What's proved
These hold whatever the broker is sent, and in whatever order.

**Owners**
- A repetition that no correction covers is credited only to a clear owner, whom tablets showed at that load for all of it. It goes to the latest turn that covers it alone, if that's clear, and otherwise to the latest that covers its first millisecond. It's never credited if it overlaps another athlete's reported time on that rack. Both go by every `STAY` accepted up to that moment, on any rack, even those since forgotten. A `STAY` that comes afterwards may still contradict the credit.
- No repetition from the last hour is left waiting once it has a clear owner, unless it was discarded.
- A credit is announced once, and stands until a correction changes its set or the repetition is forgotten.
- When a repetition is judged `nobody`, `partial`, `contested` or `elsewhere`, that reason is true. That it's still the true one when it's reported, and when `too_old` is given, are only tested.

**Hints**
- An unassigned repetition has a hint exactly when the protocol gives it one, and the hint names the last step-in, going by every `STAY` accepted so far. This holds unless the broker stalls for about 50 minutes before reporting it.
- A hint gives only an athlete and a load that a tablet reported together on that rack.
- Reporting a repetition, with or without a hint, changes no repetition's owner. That it changes no set is only tested.

**Corrections**
- A repetition has the owner that the last correction covering it gave, or none if that was a `DISCARD`, whichever arrived first. Forgetting old corrections changes no owner, and makes no difference to a repetition that can still arrive.
- Any repetition that's accepted is, at that moment, short and recent enough for a correction to cover.
- A correction loses no repetition, makes none up, and changes no other's owner. Coaches are owed a report of each one that it newly discards.
- After a correction, two consecutive repetitions of one athlete, rack and load share a set exactly if they're within a rest, and either is assigned or they shared one before. That an assigned repetition is joined to a neighbor that arrives later, or that it arrives next to, is only tested.
- A correction voids each set that it changes, and leaves each set that it doesn't void as it was. That it voids no others, and that a `VOID` has the set's own start and end, are only tested.
- Each repetition of a new or changed set is credited once, with its place in the set, and only the first that reaches a threshold signals a drop. Coaches are owed a report of that set, and not as a revision. The order of those lines, the set's `turn` and wait, and the number in the reply are only tested.

**Nothing lost or doubled**
- A `REP`, a `STAY` or a correction is accepted unless it meets one of the limits under Errors. Which error it then gets is only tested. The quotas for racks, repetitions and turns count whatever hasn't been forgotten yet.
- A rack keeps each accepted repetition just once, however often it's sent, and makes none up.
- Coaches are owed a report of each repetition until one is made, as unassigned or in a finished set. The timer finds every rack with an overdue report, and leaves none overdue on a rack that it visits. It makes only reports that are owed. That they come neither early nor late, and aren't repeated without cause, is only tested.
- A shutdown finds every rack with anything unreported, and leaves nothing unreported on a rack that it visits.
- A repetition is forgotten only after it has been reported, and once it's too old to be accepted again.
- Forgetting finds every rack, and every athlete with a turn that's over two hours old. On each that it visits, it drops those turns and no others. That it does so for both every minute is only tested. So is that old repetitions and unused racks are forgotten at all, which is what frees their quotas.
- Each change alters at most one rack and one athlete's turns. That this keeps the timer going when memory is short is only tested.

**Sets and drops**
- A repetition goes into a set of its own athlete, rack and load. When it's credited on arrival or by a `STAY`, the set takes the earliest turn among the repetition and the sets that it joined.
- No set has a pause of more than the rest time, and no `REP` or `STAY` splits one.
- Two sets of one athlete, rack and load never interleave, so a revision's start and end take in no other. They're within a rest of each other only where a step-in that ends a set was reported between them. That a set does end at each such step-in, unless an `ASSIGN` bridges it, is only tested.
- A finished set is reported with its own athlete, load, start, end, count, best, mean and last.
- For any threshold, a repetition signals a drop exactly when its set now has one, and no set that it lengthened or joined had one already. A set that was finished before the coach chose that threshold doesn't count as having had one. That the signal is passed on to coaches, and which repetition it names, are only tested.
- For a new threshold, the broker finds a drop in each of the athlete's unfinished sets that has reached it, and in no other. That it's the deepest, and is sent once and only for a new threshold, is only tested.

**Coaches**
- A request changes just the subscription that it names.
- The lines picked for a coach are those that their subscription asks for, once each, and none is made up. A line keeps its hint exactly if the coach follows the athlete that it names.
- When a repetition that has been reported as unassigned is credited, a coach with `UNASSIGNED on` has either its `REP` or a `SETTLED` picked for them, and not both. No other credit brings a `SETTLED`. That a `DISCARD` is reported before anything can follow it, which this relies on, is only tested.
- Nothing is queued for a coach from news that's all about athletes they don't follow, or about unassigned repetitions that they haven't asked for. A credit that brings a `SETTLED` is about both.
- Queuing lines cuts off no coach, however many there are. One is cut off only with over 20,000 waiting, and a connection that's marked as full. The marking, the times under Limits, and that a slow coach is cut off at all, are only tested.

**Where the proofs stop.** They cover what the broker decides, given a command and the time, and not that a coach receives it. Except as said above, they leave out the code that reads and writes lines, passes each decision on to the coaches (a `VOID` included), or runs the timer and the shutdown. They say nothing of a call that panics, whose change is dropped, or of a restart. If the broker's clock is set back, they cover only repetitions that are within an hour of the latest time that it showed.

## What's only tested
- When sets finish and unassigned repetitions are reported, their reasons, the errors, each repetition's `number`, and what a coach knows after revisions and `VOID` and `SETTLED` lines. These are compared with a plain model, on random late and contradictory reports and corrections.
- That a set stays whole, with one warning, when several tablets watch it or its athlete steps in again, and that it's kept for as long as a late repetition could join it.
- That a coach is warned once of each set, whenever they follow or change their threshold. This is compared with a plain model of two coaches.
- Which fall a `DROP` names. This is compared with a plain version, on sets whose falls are close.
- That a prompt coach gets all of a burst from sensors, tablets, corrections, the timer, a shutdown or their own `FOLLOW`, and that one who stops or reads slowly is cut off without holding up the rest. That's on real sockets, by test/bursts.py, and for 500 coaches by slow/crowded_burst.py, which is run by hand.
- That a correction's reply comes first, that it's logged, and what happens when it races with other clients or a shutdown.
- That a shutdown reports every accepted repetition, whenever it comes, and that a stuck coach holds up neither the others nor the exit.
- That each notice reaches its coach's outbox, in order and rightly written. This is compared with a plain model of three coaches.
- Reading lines, tokens and the limit on guessing them, `--rest`, the timer, races and shutdown, on a simulated network.
- That a slow or broken client holds up nobody else: each role that stops reading, stops in mid-line or sends a bad line, and a tablet that uses up its rack's turns.
- Real sockets at full size: 500 racks with 500 coaches, the largest backlog, a repetition that takes 2,000 stays to cover, 5,000 hints on a rack with 2,000 turns, a coach who stops reading, a rack that floods the broker with contradictory stays, the largest correction, a coach who floods it with corrections, and a shutdown with up to 50,000 last reports. Crediting the largest backlog, 5,000 repetitions in one set, pauses the broker for about 0.2 s, or 0.5 s if all 500 coaches follow that athlete. Each line of the worst flood pauses it for about 0.2 s, and others are served in between. A correction groups all of its rack's sets again, which takes about 2 ms for one set of 5,000, and 50 ms for 4,000 sets. A hint looks through its rack's turns, which takes about 10 µs for 2,000. A new threshold looks through every set, which takes about 1 ms for 200,000.
- That sets are still reported once memory is full, by slow/full_memory.py, which is run by hand. That close to the limit, a device, or a coach who sends a correction, may lose its connection in place of getting `ERR full`.

## The source
The rules never wait or touch the network. `ownership` judges a repetition, `hints` finds who was last seen before one with no owner, `sets` and `drops` group and watch them, `rack` joins one rack's streams and keeps its `correction_history`, which `apply_correction` and `regrouping` apply to what has already arrived, and `gym` holds the racks within the limits of `window` and `quotas`. `interests` and `coaches` route the `events`. `broker` shares all of that among connections, which `talk` serves with `requests` and `lines`. The lemmas are in src/proofs/, and `stet doc src/gym.stet --code` shows a file without its claims.
