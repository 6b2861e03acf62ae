# Reviews

## 2027-01-06, after planned restarts were added
### What was tried
All of this was run from a separate project that added the package.
- 100 million identifiers with a jittering clock, for each of four spans from 0s to the longest Duration, and 50 million round trips through text. The identifiers always increased, and each run took about a second.
- A reserving worker with a planned restart after every reading, beside a plain one. The layouts had fields of 0 and 63 bits, ticks from 1us to the longest Duration, and epochs and clocks at both ends of Moment's range. All 13,824 readings agreed.
- A marker type that holds its own identifiers, and identifiers as Map keys, in JSON and in Stet's binary format.
- README.md's sensor, on a fake disk and a real one: shut down unused, shut down twice, with a wild clock, and with a background save around a restart.

No call gave an answer that its own rule forbids. The one bug is in the steps for a planned restart.

### Bugs
**1. A confirmation that arrives after a planned restart lets a later crash repeat identifiers.** This can happen to a program that saves in the background, hears of finished saves by a queue or a callback, and restarts its worker without exiting, as after a sleep or a shutdown that's called off.

Input, with the functions of README.md's sensor:
```stet
var sensor = start(worker: 7)
_ = label(edit sensor, epoch + 5s)
mark = sensor.mark_to_save(epoch + 6s)
save(mark)                 // The background save finishes before step 2, as README.md asks.
shut_down(edit sensor)
sensor = start(worker: 7)
sensor.confirm(mark)       // The news of that save is handled only now.
for s in 7..=3606 { Console.print("{label(edit sensor, epoch + s * 1s)}") }
```
Then crash, start again with the clock back at 7s, and run the same loop.

- **The right answer:** no identifier repeats. Rule 8 of NOTES.md promises that whatever the clock does, and even where a closing mark has replaced the saved ones. The caller kept each instruction in README.md at bbd76a8: the mark was confirmed only once it was saved, and its save finished before step 2.
- **What it did:** `confirm` succeeded, and the worker issued for an hour while the file still held the closing mark, `000000KH00W00`. After the crash, all 3,600 identifiers were issued again, from `000000VB00W00` on, with no refusal. Without the late `confirm`, none was. It also repeats when the closing mark is none.

The proof leaves this run out, since it supposes that nothing is confirmed above the mark that's saved at that moment. README.md now says so, and warns of this case. The package still accepts the confirmation.

### Known gaps, for the owner to decide
README.md or NOTES.md names each of these, and each was seen.
- **A closing mark that's saved after the next start repeats identifiers.** Calling the sensor's `shut_down` again on the old worker, once a new one has issued, is enough. `close` gives the old mark again, and it replaces the newer one.
- **Closing a copy repeats identifiers.** `shop.sensor().close()`, through a getter, compiles with no warning and leaves the real worker open. What that worker issued next was issued again after the restart.
- **A closed worker's refusal is misleading.** Its text is "the time is too late for the layout's time field", which would send whoever reads a log to the wrong problem. This is NOTES.md's second open question.
- **README.md's sensor saves a wild mark without looking at it.** After one reading that was ten years ahead, a reading at 2s was dated 2036, even after a planned restart. The check for a wild mark is only given in words, so someone who copies the example goes without it.
- **`resume` can't tell that the layout has changed.** It accepted an identifier under a layout whose epoch was a day later.
- **A negative `max_lead` that's worked out at run time panics,** while a negative span is a failure that can be caught.

The owner has already settled that a generator can be copied, and that a forward jump is believed. Both behave as README.md warns.
