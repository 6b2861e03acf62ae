# tickid
This package makes typed identifiers that fit in 64 bits and sort by time, such as record keys for a sharded shop, or labels for the readings of sensors that are offline. Each identifier holds a time, the number of the *worker* that issued it, and a counter. Workers never have to talk to each other, and each one's identifiers keep increasing through bursts, backward clock steps and restarts. The package reads no clock and saves nothing, so you do both.

## Getting started
Add this folder to your project with `stet add DIR local/tickid`, put this in src/main.stet, and run it with `stet run`. It prints three increasing identifiers.

<!-- example: orders -->
```stet
import local/tickid { Generator, Id, Layout }

type Order {}  // A marker, so that an Id<Order> can't be passed as an Id<Customer>.

// 69 years of milliseconds from the start of 2027, 1,024 workers, and 4,096 keys in each tick.
const epoch = Moment.from_seconds(1_798_761_600)
const layout = Layout.new(epoch, time_bits: 41, worker_bits: 10, counter_bits: 12)

// `greatest` is the greatest key that this worker has ever saved, or none if it has saved none.
fn start(worker: Int, greatest: Id<Order>?) -> Generator<Order> {
  match greatest {
    some(last) => Generator.resume(layout, worker, last)
    none => Generator.new(layout, worker)
  }
}

fn main() {
  var orders = start(worker: 7, greatest: none)
  first = orders.issue(Clock.now())
  second = orders.issue(Clock.now() - 1h)  // The clock steps back.

  orders = start(worker: 7, greatest: second)  // The worker restarts.
  third = orders.issue(Clock.now())
  Console.print("{first} < {second} < {third}")
}
```

demo/main.stet is a longer program, which prints what each of its keys holds.

## Choosing a worker
The two sorts of worker issue the same identifiers. They differ in what you save, so that a restart repeats none.

- **Use a plain worker, `Generator`, if you save each identifier anyway,** as a shop does with its keys. It's simpler, and a crash costs it nothing.
- **Use a reserving worker, `ReservingGenerator`, if that's too many saves.** It reserves a *span* of time with each save, so a sensor that takes a reading every second and reserves an hour saves 24 times a day, and not 86,400. In return you have more to do, and after a crash its identifiers can be dated about a span ahead.

## What you have to do
### With either worker
- **Give each worker its own number,** and use one layout for as long as its identifiers are kept. Neither an identifier's text nor its number records the layout or the kind.
- **Keep one generator for each worker and kind.** It's an ordinary value, so a copy, or an old one that you use again, repeats identifiers. A getter that returns one makes a copy, so `shop.orders().issue(now)` compiles and repeats them too. Give tasks their own worker numbers, or keep their generator in a shared type.
- **Store each kind apart.** Identifiers are unique and increasing only within a kind. An order and a customer can have the same number and text, so add a prefix if they share a table or a cache.
- **Pass `Int(id.bits)` to a signed column,** and keep the layout within 63 bits. SQL is given an identifier as its text, so a column of integers may refuse it, or take `0000000000123`, which is 1,091, as 123.
- **Don't use an identifier as a secret.** It's easy to guess, and shows its time and its worker.

### With a plain worker
- **Save each identifier before anyone else sees it.**
- **Resume from the greatest that the worker has saved.** Embedded times can run ahead of the clock, so `Generator.new` isn't safe after a restart, even with a good clock. Nor is a table's newest row, since saves can finish out of order. If you resume from a row's key, don't delete that row.

### With a reserving worker
A *mark* is the greatest identifier that the worker may issue. When it needs a new one, `issue` fails with `:unreserved(mark)`, and you save that mark, `confirm` it and try again. For a *planned restart*, such as an update or a sleep, you `close` the worker, save the *closing mark* that it returns, and start as usual. It then carries on as if it had kept running, with no extra lead or wait, though its first reading needs a new mark.

- **Resume from the greatest saved mark.** Saves can finish out of order, so never replace a saved mark with a lower one, except with a closing mark.
- **Don't take a missing mark for a first start.** Save that there's no mark when you set the worker up, and refuse to go on if you find nothing saved.
- **Never set up a used worker on empty storage,** since it can repeat identifiers. Bring its storage back, or if that's gone for good, give it a worker number that has never been used.
- **Confirm a mark only if it's safely saved now,** and not just because it once was. `confirm` can't tell that a closing mark has replaced it, and a crash would then repeat identifiers. So when you hear of a background save, confirm what's saved now, as `confirm_saved` does below. If tasks share the worker, no restart may come between reading that mark and confirming it.
- **If tasks share a worker, retry in a loop,** since another task may use up a mark first. Keep the same clock reading, because a loop that reads the clock again never ends if a save takes longer than the span.
- **Look at a mark before you save it, if your clock can be wild.** A refused reading leaves no trace if you ignore its mark, but once that's saved, the worker resumes from it however far ahead it is. See "Checking for a wild mark".
- **Close the worker that you issue from, and not a copy,** which would leave it open. A closed worker never issues again, even with a mark that it asked for earlier, so to call off a shutdown, save the closing mark and start again.
- **Save the closing mark in place of all the saved marks,** even if it's lower, as `shut_down` does below. If it's none, save that there's no mark, in the same place. Don't remove the file, since if it's a link, later marks would be saved somewhere else, and lost with that folder.
- **Let background saves finish before you save the closing mark.** A greater mark that's saved afterward is safe, but costs what a crash does. So does a power cut before the closing mark is saved.
- **Finish saving the closing mark, or give that up for good, before you start again.** One that's saved late could replace the restarted worker's mark, and a crash would then repeat identifiers.

## A sensor that reserves
This program keeps its mark in a file. In a new tool, it doesn't compile until you add the line `may edit mark` under `limits src/main.stet` in package.stet. Set it up once with `stet run -- set-up`, and then run it with `stet run`.

<!-- example: sensor -->
```stet
import io
import tasks
import local/tickid { Id, Layout, ReservingGenerator }

pub type Reading {}
pub data DamagedMark { text: Text }
pub type SetUpError = not_set_up | already_set_up

pub SetUpError is Shown {
  fn text(self) -> Text {
    match self {
      :not_set_up => "nothing is saved: the sensor's storage is missing, or it was never set up"
      :already_set_up => "the sensor is already set up"
    }
  }
}

pub const epoch = Moment.from_seconds(1_798_761_600)
pub const layout = Layout.new(epoch, time_bits: 41, worker_bits: 10, counter_bits: 12)
const no_mark = "new"  // What the file holds while there's no mark.

// Do this once, on purpose, and never because a start was refused: the storage may only be missing.
pub fn set_up() {
  io.update("mark", saved => {
    if saved is not none { fail SetUpError.already_set_up }
    copy no_mark.bytes
  })
}

// A missing or damaged file is refused, since to start afresh would repeat identifiers.
pub fn saved_mark() -> Id<Reading>? {
  text = io.read_text("mark") catch io.Error { reason: :missing, .. } { fail SetUpError.not_set_up }
  if text == no_mark { return none }
  Id<Reading>.parse(text) else fail DamagedMark { text }
}

// io.update is atomic and durable, and makes saves that overlap take turns.
pub fn save(mark: Id<Reading>) {
  io.update("mark", _ => max(mark, saved_mark() else mark).text().into_bytes())
}

pub fn start(worker: Int) -> ReservingGenerator<Reading> {
  match saved_mark() {
    some(mark) => ReservingGenerator.resume(layout, worker, mark, span: 1h)
    none => ReservingGenerator.new(layout, worker, span: 1h)
  }
}

pub fn label(edit sensor: ReservingGenerator<Reading>, now: Moment) -> Id<Reading> {
  sensor.issue(now) catch :unreserved(mark) {
    save(mark)
    sensor.confirm(mark)  // This has to come after the save has succeeded.
    sensor.issue(now)
  }
}

// Handles the news of a background save. It confirms the mark that's saved now, and not the one
// that the news is about, which a closing mark may have replaced.
pub fn confirm_saved(edit sensor: ReservingGenerator<Reading>) {
  mark = saved_mark() else return
  save(mark)  // This makes it durable, in case the save that wrote it failed or hasn't finished.
  sensor.confirm(mark)
}

// Unlike `save`, this replaces a greater mark. It never removes the file, which may be a link.
pub fn shut_down(edit sensor: ReservingGenerator<Reading>) {
  text = sensor.close()?.text() else no_mark
  io.update("mark", saved => {
    if saved is none { fail SetUpError.not_set_up }
    copy text.bytes
  })
}

fn main() {
  if Env.args() is ["set-up"] { return set_up() }

  var sensor = start(worker: 7)
  first = label(edit sensor, Clock.now())  // This saves a mark.

  // This needn't, and meanwhile another task saves the next mark in the background.
  mark = sensor.mark_to_save(Clock.now() + 1s)
  (second, _) = tasks.all(() => label(edit sensor, Clock.now() + 1s), () => save(mark))
  confirm_saved(edit sensor)

  shut_down(edit sensor)  // The sensor is restarted on purpose.
  sensor = start(worker: 7)
  third = label(edit sensor, Clock.now() + 2s)  // This is dated at its reading.

  sensor = start(worker: 7)                      // The sensor crashes, and resumes from its mark.
  fourth = label(edit sensor, Clock.now() + 3s)  // This is dated about an hour ahead.
  Console.print("{first} < {second} < {third} < {fourth}")
}
```

The sensor can't tell lost storage from a first start, so whenever it finds nothing saved, it refuses to start, save or shut down. One that already has a mark needs no setting up, and trying is refused and leaves the mark alone.

To save in the background, ask for a mark early, and have another task `save` it. When you hear that it has finished, call `confirm_saved` on the sensor that's running then. That's safe however late the news comes, even after a planned restart. It doesn't rewrite the mark, but it does wait for a sync, and for any save that's under way.

### What reserving costs
- After a crash, the worker skips all of its reservation, so embedded times can be a span and a tick ahead until the clock catches up. Further crashes don't add another span, though each can add a tick.
- If `max_lead` is shorter than the span, a crash also means a wait of up to the difference plus a tick. Until then the worker is refused with `:too_far_ahead`.
- While the clock is over a span behind the worker, a mark covers only one tick, so there's a save each time that the counter fills.

### Checking for a wild mark
Don't compare a new mark with the clock, which agrees with it. Copy this function, and compare it with the mark that's saved now. `longest_gap` is the longest that the worker ever goes without a label, on or off.

<!-- example: is_wild -->
```stet
pub fn is_wild<Kind>(
  id_layout: Layout,
  mark: Id<Kind>,
  saved: Id<Kind>,
  span: Duration,
  longest_gap: Duration,
) -> Bool {
  time = id_layout.time_of(mark) else return true
  saved_time = id_layout.time_of(saved) else return true
  time - saved_time > longest_gap + span + id_layout.tick_length
}
```

The sensor doesn't use it. If it never goes over 5 minutes without a label, it could begin the `catch` in `label` with `if saved_mark() is some(saved) and is_wild(layout, mark, saved, sensor.span, 5m) { … }`, and fail there.

- **A mark from a clock that kept time passes,** even after a crash, a planned restart, a switch from a plain worker or a change of span.
- **It can miss a jump of up to the span plus `longest_gap` plus two ticks,** which for that sensor is 1h 5m and 2ms. If the saved mark is over a span ahead, as after borrowing or a jump that was missed, it can miss that much more. Within a span of the layout's end, it can miss up to a span more.
- **If a mark is called wild, read the clock again or check it against another source.** The clock may only have been set right, or the gap may have been longer than you allowed. A first mark can only be checked against another source.
- **You can use a stricter comparison if the worker has kept running since it asked for the saved mark.** A good mark's time is then later by at most one tick plus the time since, by `Clock.monotonic()`.

## The calls
### Layouts and identifiers
| Call | What it does |
|-|-|
| `Layout.new(epoch, time_bits, worker_bits, counter_bits, tick_length = 1ms)` | Divides a word. Each field has 0 to 63 bits, and together they have at most 64. |
| `layout.pack<Kind>(parts)`, `layout.unpack(id)` | Convert between an identifier and its `Parts { tick, worker, counter }`. |
| `layout.time_of(id)` | Returns the start of the identifier's tick. |
| `layout.tick_at(moment)`, `layout.start_of(tick)` | Convert between moments and ticks. To scan keys from a time on, pack the tick `max(layout.tick_at(from), 0)` with a worker and a counter of 0. If that's refused, the time is later than any key. |
| `layout.largest(field)` | Returns the most that `:time`, `:worker` or `:counter` holds. |
| `id.bits`, `Id<Kind>.from_bits(n)` | Convert to and from a u64. |
| `id.text()` or `"{id}"`, `Id<Kind>.parse(text)` | Convert to and from text. |

Identifiers work with `==` and `<`, and as keys of a Map or a Set. They sort by time, then worker, and then counter. Issuing one takes about 5 ns, and writing or reading its text about 10 ns.

The text is 13 upper-case digits of Crockford's base 32, such as `0000054SE0404`. JSON and Stet's binary format use it too. `parse` also takes lower case, O for 0, and I or L for 1, but no spaces, hyphens or missing zeros.

### Workers
| Call | What it does |
|-|-|
| `Generator<Kind>.new(layout, worker, max_lead = none)` | Starts a plain worker for the first time. |
| `Generator<Kind>.resume(layout, worker, last, max_lead = none)` | Starts it again. It refuses an identifier that's another worker's, or wider than the layout. |
| `ReservingGenerator<Kind>.new(layout, worker, span, max_lead = none)` | Starts a reserving worker for the first time, with nothing reserved. A negative span fails with `NegativeSpan`. |
| `ReservingGenerator<Kind>.resume(layout, worker, last, span, max_lead = none)` | Starts it again from a mark, also with nothing reserved. A plain worker switches by resuming from its last identifier, which counts as its saved mark until it saves another. |
| `generator.next(now)` | Returns an identifier and the next generator, for either sort of worker. |
| `generator.issue(now)` | Does the same, but updates the generator in place. |
| `sensor.mark_to_save(now)` | Returns a reserving worker's next mark early. It changes nothing and ignores `max_lead`, so it fails only with `:before_epoch` or `:out_of_time`. |
| `sensor.confirm(mark)` | Says that a mark is saved. It takes any of the worker's identifiers, and one that's no greater than the confirmed mark changes nothing. It refuses what `resume` would. |
| `sensor.close()` | Returns the closing mark, which is the last identifier that the worker issued, or else the one that it resumed from, or else none. |
| `sensor.confirmed`, `sensor.is_closed` | Give the confirmed mark, if there is one, and whether the worker is closed. |

**The mark to save** has a full counter. Its tick is the latest of the next identifier's, the confirmed mark's, and the one that holds `now` plus the span (or the layout's last, if that's earlier).

**Borrowing.** When the clock steps back, however far, a worker carries on from its last tick, and when that tick's counter is full, it borrows the next. There's no limit on that unless you set `max_lead`, and then it won't borrow a tick that starts more than that long after `now`. A clock that wrongly jumps forward is believed, so embedded times stay ahead until real time catches up. With a `max_lead`, the worker then stops once that tick's counter is full, for about as long as the jump. To carry on sooner, resume it without the limit.

### Refusals
| `next` and `issue` fail with | When |
|-|-|
| `:before_epoch` | The clock is before the epoch, and the worker has issued nothing to carry on from. |
| `:out_of_time` | The clock's tick, or the one to borrow, is too wide for the time field. |
| `:too_far_ahead(retry_at)` | Borrowing would exceed `max_lead`. Try again at `retry_at`. |
| `:unreserved(mark)` | None of those applies, but the identifier is above the confirmed mark, or none is confirmed. |
| `:closed` | The worker has been closed, whatever else applies. |

A plain worker's `Refusal` has only the first three, and `ReservingRefusal<Kind>` has all five. One function can't pass on the refusals of reserving workers of two kinds, such as orders and customers. It has to catch one and convert it to a failure of your own.

## What's proved
These hold for every layout and every clock reading. `stet prove --thorough` proves them, from the claims beside the code and in proved/.

**A plain worker**
- Under one layout, workers with different numbers never issue the same identifier.
- A worker's identifiers strictly increase. Each is the least one of its own that follows the last and isn't in a tick before the clock's.
- Resuming from the last identifier with the same settings loses nothing. Whatever a worker resumes from, its next identifier is greater.
- Under `max_lead`, no new tick starts more than that long after the clock. A running worker that only has to wait is told the first moment at which it can issue. Without one, no burst and no step back stops it before the layout's last tick.
- It's refused exactly when the table says so, or with `:out_of_time` if it has a `max_lead` and the tick to borrow starts later than any Moment. A refusal changes nothing.
- A layout, a worker number, a part or an identifier to resume from is refused exactly when it's out of range or another worker's, and the reason that's given is true.
- No method that updates a worker in place changes its layout or its number, or moves it back.

**A reserving worker**
- It issues just what a plain one would, and is refused exactly as the table says. A refusal changes nothing.
- Through any run of clock readings, saves, crashes and planned restarts, its identifiers strictly increase, and follow any that it issued as a plain worker. That supposes that you resume from the greatest saved mark, and never confirm one above it. A closing mark may replace the saved marks at any time before the next start, or never. Once it has, they no longer count as saved.
- Once the mark that a refusal gave is confirmed, issuing at the same clock reading succeeds, if nothing was issued in between and the worker wasn't closed.
- Planned restarts with the same settings change no identifier, if marks are confirmed as the worker asks.
- `new`, `resume`, `mark_to_save`, `confirm` and `close` answer and refuse as "Workers" describes, and `close` is never refused. The mark to save is above all that the worker has issued or resumed from.
- No method that updates it in place lowers its confirmed mark, moves it past that mark, or reopens it.

**Wild marks**
- `is_wild` passes any mark whose reading is at most `longest_gap` after the last label's, and while a worker keeps running, the stricter comparison passes any from a clock that has kept time or stepped back. Both suppose that the two marks have a time, and that the worker has issued, confirmed and resumed from nothing above the saved one.
- `is_wild` passes no reading that's `longest_gap` and two ticks or more after the saved mark's time, or a span later than that if the new mark is in the layout's last tick.

**Parts, times and text**
- Packing and unpacking undo each other, and identifiers sort as their parts do.
- `tick_at`, `start_of` and `time_of` are exact, and a greater identifier never has an earlier time.
- An identifier's time is never a whole tick before the clock that issued it. It's after the clock only if the worker had already reached the clock's tick.
- A scan from a time, made as the table describes, misses no identifier that was issued with the clock at or after that time.
- An identifier's text has the form that's given above, reads back as that identifier, and sorts byte by byte as it does. `parse`, which JSON also reads with, takes just the spellings above.

**Panics.** The package's code doesn't panic, and no call in the tables panics for any arguments. But a negative `max_lead` is the caller's mistake, and is stopped by its type, at run time if need be.

**Where the proofs stop.** They can't see whether you keep to "What you have to do", and identifiers can repeat if you don't. They're made for sample marker types, which the code never looks at, and they assume the claims of Stet's standard library.

## What's only tested
- Mixing kinds doesn't compile, and nor does changing a field of an identifier, a generator or a layout, or reaching the plain generator inside a reserving one. You can still change a kind on purpose, with `from_bits`, `parse` or `pack`.
- The two programs above run as they're printed. The sensor's handling of its file is tested through crashes, planned restarts, updates, lost storage, disk failures, late news and power cuts on a fake disk, and through setting up, updates and lost storage on a real one.
- Reserving makes as few saves, and costs as much, as is said above.
- The stricter comparison catches a wild mark.
- JSON, the binary format and SQL are given an identifier's text.
- The defaults of `tick_length` and `max_lead`, and the wording of failures, are checked only by tests.

Tests also compare each sort of worker with a model, share it among tasks through slow saves and restarts, and issue a burst of a million identifiers. `stet test --thorough --scripts` runs them all, and AGENTS.md says where to find each.
