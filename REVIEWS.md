# Reviews

## 2027-01-06, after planned restarts were added
### What was tried
All of this was run from a separate project that added the package.
- 100 million identifiers with a jittering clock, for each of four spans from 0s to the longest Duration, and 50 million round trips through text. The identifiers always increased, and each run took about a second.
- A reserving worker with a planned restart after every reading, beside a plain one. The layouts had fields of 0 and 63 bits, ticks from 1us to the longest Duration, and epochs and clocks at both ends of Moment's range. All 13,824 readings agreed.
- A marker type that holds its own identifiers, and identifiers as Map keys, in JSON and in Stet's binary format.
- README.md's sensor, on a fake disk and a real one: shut down unused, shut down twice, with a wild clock, and with a background save around a restart.

No call gave an answer that its own rule forbids. The one bug is in the steps for a planned restart.

### Bugs
**1. A confirmation that arrives after a planned restart lets a later crash repeat identifiers.** This can happen to a program that saves in the background, hears of finished saves by a queue or a callback, and restarts its worker without exiting, as after a sleep or a shutdown that's called off.

Input, with the functions of README.md's sensor:
```stet
var sensor = start(worker: 7)
_ = label(edit sensor, epoch + 5s)
mark = sensor.mark_to_save(epoch + 6s)
save(mark)                 // The background save finishes before step 2, as README.md asks.
shut_down(edit sensor)
sensor = start(worker: 7)
sensor.confirm(mark)       // The news of that save is handled only now.
for s in 7..=3606 { Console.print("{label(edit sensor, epoch + s * 1s)}") }
```
Then crash, start again with the clock back at 7s, and run the same loop.

- **The right answer:** no identifier repeats. Rule 8 of NOTES.md promises that whatever the clock does, and even where a closing mark has replaced the saved ones. The caller kept each instruction in README.md at bbd76a8: the mark was confirmed only once it was saved, and its save finished before step 2.
- **What it did:** `confirm` succeeded, and the worker issued for an hour while the file still held the closing mark, `000000KH00W00`. After the crash, all 3,600 identifiers were issued again, from `000000VB00W00` on, with no refusal. Without the late `confirm`, none was. It also repeats when the closing mark is none.

The proof leaves this run out, since it supposes that nothing is confirmed above the mark that's saved at that moment. README.md now says so, and warns of this case. The package still accepts the confirmation.

### Known gaps, for the owner to decide
README.md or NOTES.md names each of these, and each was seen.
- **A closing mark that's saved after the next start repeats identifiers.** Calling the sensor's `shut_down` again on the old worker, once a new one has issued, is enough. `close` gives the old mark again, and it replaces the newer one.
- **Closing a copy repeats identifiers.** `shop.sensor().close()`, through a getter, compiles with no warning and leaves the real worker open. What that worker issued next was issued again after the restart.
- **A closed worker's refusal is misleading.** Its text is "the time is too late for the layout's time field", which would send whoever reads a log to the wrong problem. This is NOTES.md's second open question.
- **README.md's sensor saves a wild mark without looking at it.** After one reading that was ten years ahead, a reading at 2s was dated 2036, even after a planned restart. The check for a wild mark is only given in words, so someone who copies the example goes without it.
- **`resume` can't tell that the layout has changed.** It accepted an identifier under a layout whose epoch was a day later.
- **A negative `max_lead` that's worked out at run time panics,** while a negative span is a failure that can be caught.

The owner has already settled that a generator can be copied, and that a forward jump is believed. Both behave as README.md warns.

## 2027-01-06, a second look, where the first didn't
### What was tried
All of this was run from separate projects that added the package at 323b58d.
- README.md's sensor as a built program: killed 300 times among saves and planned restarts, with nine damaged or foreign marks, and with its mark behind a link. Its 20,474 identifiers from the kills all increased, and each bad mark was refused. In a test, a canceled save confirmed nothing.
- README.md's check for a wild mark after a crash, and its bounds on the lead and the wait after repeated crashes, with generated ticks, spans and limits. The bounds held.
- The ticket's "as fast", against d10fca0. A plain worker takes the same 60 instructions for an identifier, and a reserving one 100 where it took 99, counting the caller's loop.
- Markers that are variants, ranged types, generic types or namesakes in two modules, and six ways to get at a generator's insides. Only two aliases of one type could be mixed, which is right.
- Sets and sorts of 2 million identifiers with up to 43 low bits all 0, which each took under 0.2s. Identifiers in CSV, as JSON keys and in Postgres.
- A JavaScript build, which gave the same 8,000 identifiers as a native one, 2,000 of them with the top bit set. A user's `stet release` and `stet prove deps` both passed.

No call gave a wrong answer. Both bugs are in what README.md gives a user to copy or follow.

### Bugs
**1. If the sensor's mark is behind a link, shutting it down unused makes it repeat identifiers after an update.** A device that keeps each version in a folder of its own, with a link to storage that lasts, meets this if it's ever shut down before its first reading.

Input: the folders `state`, `v1` and `v2`, where `v1/mark` and `v2/mark` are links to `../state/mark`, and no mark is saved yet. Each run uses the functions of README.md's sensor.
1. In v1, `start` and then `shut_down`, with no reading.
2. In v1, `start`, label each second from 5s to 3,604s, and `shut_down`.
3. In v2, with the clock set back, do the same as in step 2.

- **The right answer:** no identifier repeats, by rules 3 and 8 of NOTES.md. Every restart was planned, and every save succeeded. Without step 1, none did repeat.
- **What it did:** after step 1 the link in v1 was gone, and step 2 saved its marks in a plain file there. Step 3 started as a new worker, and issued all 3,600 identifiers again, from `000000KH00W00` on, with no failure at any step.
- **It goes back with a good clock too.** After step 1, label at 5s, crash, label at 10s and shut down, all in v1. That last label is `0000DR2140W00`, and v2's label at 20s is the lower `000002E400W00`.

**2. After a crash, README.md's check for a wild mark rejects good marks.** It allows one tick plus the time since you got the saved mark, and for that time it says "after a restart, allow the longest that the device can have been off".

Input: README.md's sensor, with a perfect clock, on a device that's never off for over 5 minutes. It labels each second from 0s to 30m, crashes, and is back 10s later.

- **The right answer:** the next mark passes. The clock kept time, and README.md calls it proved that the comparison "passes any mark from a clock that has kept time".
- **What it did:** the saved mark was dated 01:00:00 and the new one 01:30:10. That's 30m 10s later, where 5m and a tick are allowed, so the mark is called wild. With the crash at each of the hour's 60 minutes, 55 were. Reading the clock again only gives a later mark, and an offline sensor has no other source, so one that keeps to the check labels nothing more.

### For the owner to decide
Each of these was seen, and none is counted as a bug.
- **The sensor takes a mark that it can't see for no mark.** Started in another folder, or with its link leading into an empty mount point, it began as a new worker and repeated identifiers. `stet doc io.save` also warns that a power cut on FAT or exFAT can lose the file, which would look the same. That wasn't tried.
- **One function can't pass on the refusals of two kinds of reserving worker.** Calling a generic `label` for an order and then a customer doesn't compile: "It can't have two failures from one declaration". The caller has to catch one and convert it, which README.md doesn't mention.
- **A retry loop that reads the clock again never ends if a save takes longer than the span.** With 5ms saves and a span of 0s or 4ms, all 1,000 tries were refused, and each asked for another save. README.md says to "retry in a loop", but not to keep the same reading.
- **SQL gets an identifier as its text,** though README.md speaks of a signed column. As a bigint, Postgres refused `00K3HCPG00W00`, but took `0000000000123`, which is 1,091, as 123. `Int(id.bits)` works.
- **Rule 9 of NOTES.md promises a little too much.** If another task uses up the confirmed mark first, issuing at the same reading is refused again. README.md has that condition, and rule 9 doesn't.
