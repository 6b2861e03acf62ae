# tickid
Typed, time-sortable identifiers that fit in 64 bits, for record keys in a sharded shop or for labelling readings on sensors that are offline. Workers never have to talk to each other, and each one's identifiers keep increasing through bursts, backward clock steps and restarts. The package reads no clock and saves nothing: you pass the time in.

## Getting started
Add this folder to your project with `stet add DIR local/tickid`, and then:

<!-- example: orders -->
```stet
import local/tickid { Generator, Id, Layout }

type Order {}  // A marker, so that an Id<Order> can't be passed as an Id<Customer>.

// 69 years of milliseconds from the start of 2027, 1,024 workers, and 4,096 keys in each tick.
const epoch = Moment.from_seconds(1_798_761_600)
const layout = Layout.new(epoch, time_bits: 41, worker_bits: 10, counter_bits: 12)

// `greatest` is the greatest key that this worker has ever saved, or none if it has saved none.
fn start(worker: Int, greatest: Id<Order>?) -> Generator<Order> {
  match greatest {
    some(last) => Generator.resume(layout, worker, last)
    none => Generator.new(layout, worker)
  }
}

fn main() {
  var orders = start(worker: 7, greatest: none)
  first = orders.issue(Clock.now())
  second = orders.issue(Clock.now() - 1h)  // The clock steps back.

  orders = start(worker: 7, greatest: second)  // The worker restarts.
  third = orders.issue(Clock.now())
  Console.print("{first} < {second} < {third}")
}
```

demo/main.stet is a longer program, which prints what each of its keys holds.

## What you have to do
- **Give each worker its own number,** and use one layout for as long as its identifiers are kept.
- **Keep one generator for each worker and kind.** Whether or not it reserves, it's a plain value, so a copy, or an old one that you use again, repeats identifiers. A getter that returns a `Generator` makes a copy, so `shop.orders().issue(now)` compiles and repeats them too. Give tasks their own worker numbers, or keep their generator in a shared type.
- **Save each identifier before anyone else sees it, and resume from the greatest that the worker has saved.** Embedded times can run ahead of the clock, so `Generator.new` isn't safe after a restart, even with a good clock. Nor is a table's newest row, since saves can finish out of order. If you resume from a row's key, don't delete that row. If that's too many saves, see "Reserving ahead".
- **Store each kind apart.** Identifiers are unique and increasing only within a kind. An order and a customer can have the same number and text, so add a prefix if they share a table or a cache.
- **Don't use an identifier as a secret.** It's easy to guess, and shows its time and its worker.

## The calls
| Call | What it does |
|-|-|
| `Layout.new(epoch, time_bits, worker_bits, counter_bits, tick_length = 1ms)` | Divides a word. Each field has 0 to 63 bits, and together they have at most 64. Stay within 63 for a signed database column. |
| `Generator<Kind>.new(layout, worker, max_lead = none)` | Starts a worker for the first time. |
| `Generator<Kind>.resume(layout, worker, last, max_lead = none)` | Starts it again. It refuses an identifier that's another worker's, or wider than the layout. |
| `generator.next(now)` | Returns an identifier and the next generator. |
| `generator.issue(now)` | Does the same, but updates the generator in place. |
| `layout.pack<Kind>(parts)`, `layout.unpack(id)` | Convert between an identifier and its `Parts { tick, worker, counter }`. |
| `layout.time_of(id)` | Returns the start of the identifier's tick. |
| `layout.tick_at(moment)`, `layout.start_of(tick)` | Convert between moments and ticks. To scan keys from a time on, pack the tick `max(layout.tick_at(from), 0)` with a worker and a counter of 0. If that's refused, the time is later than any key. |
| `layout.largest(field)` | Returns the most that `:time`, `:worker` or `:counter` holds. |
| `id.bits`, `Id<Kind>.from_bits(n)` | Convert to and from a u64. |
| `id.text()` or `"{id}"`, `Id<Kind>.parse(text)` | Convert to and from text. |

Identifiers work with `==` and `<`, and as keys of a Map or a Set. They sort by time, then worker, and then counter. Issuing one takes about 5 ns, and writing or reading its text about 10 ns.

**The text** is 13 digits of Crockford's base 32, such as `0000054SE0404`, and sorts byte by byte as the identifiers do. JSON and Stet's binary format use it too. It's written in upper case, and `parse` also takes lower case, O for 0, and I or L for 1. Neither the text nor the number records the kind or the layout.

**Borrowing.** When the clock steps back, a generator carries on from its last tick, and when that tick's counter is full, it borrows the next. There's no limit on that unless you set `max_lead`, and then it won't borrow a tick that starts more than that long after `now`. A clock that wrongly jumps forward is believed, so embedded times stay ahead until real time catches up. With a `max_lead`, the worker then stops once that tick's counter is full, for about as long as the jump. To carry on sooner, resume it without the limit.

| `next` and `issue` fail with | When |
|-|-|
| `:before_epoch` | The clock is before the epoch, and the worker has issued nothing to carry on from. |
| `:out_of_time` | The clock's tick, or the one to borrow, is too wide for the time field. |
| `:too_far_ahead(retry_at)` | Borrowing would exceed `max_lead`. Try again at `retry_at`. |

## Reserving ahead
A `ReservingGenerator` issues the same identifiers as a `Generator`, and you save just one value now and then. That's a *mark*: the greatest identifier that the worker may issue. This sensor reserves an hour at a time, so a reading every second costs it 24 saves a day, and not 86,400.

<!-- example: sensor -->
```stet
import io
import tasks
import local/tickid { Id, Layout, ReservingGenerator }

pub type Reading {}
pub data DamagedMark { text: Text }
pub type SetUpError = not_set_up | already_set_up

pub SetUpError is Shown {
  fn text(self) -> Text {
    match self {
      :not_set_up => "nothing is saved: the sensor's storage is missing, or it was never set up"
      :already_set_up => "the sensor is already set up"
    }
  }
}

pub const epoch = Moment.from_seconds(1_798_761_600)
pub const layout = Layout.new(epoch, time_bits: 41, worker_bits: 10, counter_bits: 12)
const no_mark = "new"  // What the file holds while there's no mark.

// Do this once, on purpose, and never because a start was refused: the storage may only be missing.
pub fn set_up() {
  io.update("mark", saved => {
    if saved is not none { fail SetUpError.already_set_up }
    copy no_mark.bytes
  })
}

// A missing or damaged file is refused, since to start afresh would repeat identifiers.
pub fn saved_mark() -> Id<Reading>? {
  text = io.read_text("mark") catch io.Error { reason: :missing, .. } { fail SetUpError.not_set_up }
  if text == no_mark { return none }
  Id<Reading>.parse(text) else fail DamagedMark { text }
}

// io.update is atomic and durable, and makes saves that overlap take turns.
pub fn save(mark: Id<Reading>) {
  io.update("mark", _ => max(mark, saved_mark() else mark).text().into_bytes())
}

pub fn start(worker: Int) -> ReservingGenerator<Reading> {
  match saved_mark() {
    some(mark) => ReservingGenerator.resume(layout, worker, mark, span: 1h)
    none => ReservingGenerator.new(layout, worker, span: 1h)
  }
}

pub fn label(edit sensor: ReservingGenerator<Reading>, now: Moment) -> Id<Reading> {
  sensor.issue(now) catch :unreserved(mark) {
    save(mark)
    sensor.confirm(mark)  // This has to come after the save has succeeded.
    sensor.issue(now)
  }
}

// Handles the news of a background save. It confirms the mark that's saved now, and not the one
// that the news is about, which a closing mark may have replaced.
pub fn confirm_saved(edit sensor: ReservingGenerator<Reading>) {
  mark = saved_mark() else return
  save(mark)  // This makes it durable, in case the save that wrote it failed or hasn't finished.
  sensor.confirm(mark)
}

// Unlike `save`, this replaces a greater mark. It never removes the file, which may be a link.
pub fn shut_down(edit sensor: ReservingGenerator<Reading>) {
  text = sensor.close()?.text() else no_mark
  io.update("mark", saved => {
    if saved is none { fail SetUpError.not_set_up }
    copy text.bytes
  })
}

fn main() {
  if Env.args() is ["set-up"] { return set_up() }

  var sensor = start(worker: 7)
  first = label(edit sensor, Clock.now())  // This saves a mark.

  // This needn't, and meanwhile another task saves the next mark in the background.
  mark = sensor.mark_to_save(Clock.now() + 1s)
  (second, _) = tasks.all(() => label(edit sensor, Clock.now() + 1s), () => save(mark))
  confirm_saved(edit sensor)

  shut_down(edit sensor)  // The sensor is restarted on purpose.
  sensor = start(worker: 7)
  third = label(edit sensor, Clock.now() + 2s)  // This is dated at its reading.

  sensor = start(worker: 7)                      // The sensor crashes, and resumes from its mark.
  fourth = label(edit sensor, Clock.now() + 3s)  // This is dated about an hour ahead.
  Console.print("{first} < {second} < {third} < {fourth}")
}
```

**Setting up.** Set a new sensor up once, by running it with the argument `set-up`, as in `stet run -- set-up`. It can't tell lost storage from a first start, so whenever it finds nothing saved, it refuses to start, save or shut down. A sensor that already has a mark needs no setting up, and trying is refused and leaves the mark alone. But **setting up a used sensor on empty storage can repeat identifiers.** Bring its storage back instead, or if that's gone for good, give it a worker number that has never been used.

**Saving in the background.** Ask for a mark early, and have another task `save` it. When you hear that it has finished, by a queue, a callback or any other way, call `confirm_saved` on the sensor that's running then. That's safe however late the news comes, even after a planned restart, since it goes by what's saved now. It doesn't rewrite the mark, but it does wait for a sync, and for any save that's under way.

| Call | What it does |
|-|-|
| `ReservingGenerator<Kind>.new(layout, worker, span, max_lead = none)` | Starts a worker for the first time, with nothing reserved. A negative span fails with `NegativeSpan`. |
| `ReservingGenerator<Kind>.resume(layout, worker, last, span, max_lead = none)` | Starts it again from its greatest saved mark, also with nothing reserved. A plain worker switches by resuming from its last identifier, which counts as its saved mark until it saves another. |
| `sensor.next(now)`, `sensor.issue(now)` | Issue as a `Generator` does, and its three refusals come first. If the identifier is above the confirmed mark, or there's none, they fail with `:unreserved(mark)`, which gives the mark to save. Those four and `:closed` are the cases of `ReservingRefusal<Kind>`. |
| `sensor.mark_to_save(now)` | Returns that mark early, so that you can save it in the background. It changes nothing and ignores `max_lead`, so it fails only with `:before_epoch` or `:out_of_time`. |
| `sensor.confirm(mark)` | Says that a mark is saved. It takes any of the worker's identifiers, and one that's no greater than the confirmed mark changes nothing. It refuses what `resume` would. |
| `sensor.confirmed` | Is the confirmed mark, or none. |
| `sensor.close()` | Says that the worker is about to be shut down, and returns its closing mark, or none. It's never refused. From then on, `next` and `issue` fail with `:closed`, at every clock reading. |
| `sensor.is_closed` | Is whether it has been closed. |

**The mark to save** has a full counter. Its tick is the latest of the next identifier's, the confirmed mark's, and the one that holds `now` plus the span (or the layout's last, if that's earlier).

**What you have to do**
- **Confirm a mark only if it's safely saved now,** and not just because it once was. Resume from the greatest saved mark.
- **Don't take a missing mark for a first start.** Save that there's no mark when you set the worker up, and refuse to go on if you find nothing saved.
- **Never replace a saved mark with a lower one,** except with a closing mark. Saves can finish out of order, so keep the greater of the two.
- **If tasks share a worker, retry in a loop,** since another task may use up a mark before you try again.
- **Look at a mark before you save it, if your clock can be wild.** A reading that's refused leaves no trace if you ignore its mark, but once that's saved, the worker resumes from it however far ahead it is. See "Checking for a wild mark".

**What it costs**
- **After a crash, embedded times can be a span ahead,** plus a tick, until the clock catches up. The worker can't tell how much of its reservation it used, so it skips all of it. Further crashes don't add another span, though each can add a tick.
- **A `max_lead` that's shorter than the span means a wait after a crash,** of up to the difference plus a tick. Until then the worker is refused with `:too_far_ahead`.
- **While the clock is over a span behind the worker, a mark covers only one tick,** so there's a save each time that the counter fills.

### A planned restart
Before an update or a sleep, close the worker, so that it needn't skip the rest of its reservation. It then issues just what it would have if it had kept running, with no extra lead or wait.

1. Call `close()`. It returns the *closing mark*: the last identifier that the worker issued, or if it has issued nothing since it started, the one that it resumed from. A new worker that has issued nothing has none.
2. Save that in place of the saved mark, even if it's lower, as `shut_down` does above. If you keep several marks, it replaces them all. If it's none, save that there's no mark, in the same place. Don't remove the file: if it's a link, later marks would be saved somewhere else, and lost with that folder.
3. Start in the usual way. Nothing is reserved, so the first reading saves a mark.

If the power goes before step 2 is done, the worker resumes from the old mark, as after a crash.

- **A closed worker never issues again,** even with a mark that it asked for earlier, since resuming would repeat those identifiers. To call off a shutdown, carry on with steps 2 and 3.
- **Close the worker that you issue from, and not a copy.** The original would still be open.
- **Finish step 2, or give it up for good, before step 3.** A closing mark that's saved late could replace the restarted worker's mark, and a crash would then repeat identifiers.
- **Let background saves finish before step 2.** A greater mark that's saved afterward is safe, but costs what a crash does.
- **Handle the news of a background save as `confirm_saved` does.** The closing mark replaces every mark that was saved before step 2, but `confirm` can't tell, so confirming one after step 3 lets a crash repeat identifiers. If tasks share the worker, no restart may come between reading the saved mark and confirming it.

### Checking for a wild mark
Don't compare a new mark with the clock, which agrees with it. Compare it with the mark that's saved now, by copying this. `longest_gap` is the longest that the worker ever goes without a label, on or off.

<!-- example: is_wild -->
```stet
pub fn is_wild<Kind>(
  id_layout: Layout,
  mark: Id<Kind>,
  saved: Id<Kind>,
  span: Duration,
  longest_gap: Duration,
) -> Bool {
  time = id_layout.time_of(mark) else return true
  saved_time = id_layout.time_of(saved) else return true
  time - saved_time > longest_gap + span + id_layout.tick_length
}
```

The sensor doesn't use it. If it never goes over 5 minutes without a label, it could begin the `catch` in `label` with `if saved_mark() is some(saved) and is_wild(layout, mark, saved, sensor.span, 5m) { … }`, and fail there.

- **A mark from a clock that kept time passes,** while the worker runs, after a crash at any point, after a planned restart, and after switching or changing the span.
- **It can miss a jump of up to the span plus `longest_gap` plus two ticks,** which for that sensor is 1h 5m and 2ms. That's because it passes readings until `longest_gap` and two ticks after the saved mark's time, which can be a span ahead. If that mark is further ahead, as after borrowing or a jump that was missed, it can miss that much more. Within a span of the layout's end, it can miss up to a span more.
- **If a mark is called wild, read the clock again or check it against another source.** It may only have been set right, or the gap may have been longer than you allowed. A first mark can only be checked against another source.
- **You can be stricter if the worker has kept running since it asked for the saved mark.** A good mark's time is then later by at most one tick plus the time since, by `Clock.monotonic()`.

## What's proved
These hold for every layout and every clock reading. The rules that compare several calls are in proved/. "Issuing" and "Refusals" are about a `Generator`.

**Issuing**
- Under one layout, workers with different numbers never issue the same identifier.
- A generator's identifiers strictly increase. Each is the least one of that worker's that follows the last and isn't in a tick before the clock's.
- No method that updates a generator in place changes its layout or its worker, or moves it back.
- Resuming from the last identifier with the same settings gives exactly the generator that `next` returned with it. Whatever a worker resumes from, its next identifier is greater.
- Under `max_lead`, no new tick starts more than that long after the clock. A running worker that only has to wait gets `:too_far_ahead`, and `retry_at` is the first moment at which a call succeeds.

**Refusals**
- A generator refuses exactly when a reason in the table of failures applies, or with `:out_of_time` if it has a `max_lead` and the tick to borrow starts later than any Moment. A refusal leaves it as it was.
- Without a `max_lead`, no burst and no step back stops a running worker before the layout's last tick.
- A layout, a worker number or a part is refused exactly when it's out of range, and `resume` refuses exactly the identifiers that are too wide or another worker's. Each failure names something that really is wrong, with the right numbers.

**Reserving**
- Until it's closed, a reserving worker issues exactly when a plain one would and that identifier is no greater than its confirmed mark, and it issues that identifier. Otherwise it gives the plain worker's refusal, or if there's none, the mark to save.
- Through any run of clock readings, saves, crashes and planned restarts, its identifiers strictly increase, and follow any that it issued as a plain worker. That supposes that you resume from the greatest saved mark, and never confirm one above it. A closing mark may replace the saved marks at any time before the next start, or never. Once it has, they no longer count as saved.
- Once the mark that a refusal gave is confirmed, issuing at the same clock reading succeeds, if nothing was issued in between and the worker wasn't closed.
- A refusal leaves it as it was. No method that updates it in place lowers its confirmed mark, or moves the worker past that mark.
- The mark to save is the one that's described above. It's above all that the worker has issued or resumed from, and no lower than the confirmed mark. Asking is refused exactly as a plain worker with no `max_lead` would be.
- `new` and `resume` refuse what a plain worker's do, and otherwise just a negative span. `confirm` refuses what `resume` does, and otherwise keeps the greater mark and changes nothing else.
- `is_wild` passes any mark whose reading is at most `longest_gap` after the last label's, if both marks have a time, and the worker has issued, confirmed and resumed from nothing above the saved mark. It passes no reading that's `longest_gap` and two ticks or more after the saved mark's time, or a span later than that if the new mark is in the layout's last tick.
- The stricter comparison passes any mark from a clock that has kept time or stepped back, if both marks have a time. That it catches a wild one is only tested.

**Planned restarts**
- `close` is never refused, and changes nothing but `is_closed`. It returns the last identifier that the worker issued, or else the one that it resumed from, or else none.
- A closed worker is refused with `:closed` at every clock reading, and an open one never is. No method that updates a worker in place reopens it.
- Through any run of clock readings and planned restarts with the same settings, a worker whose marks are confirmed as it asks issues just what it would have if it had kept running, which is what a plain worker would.

**Parts and times**
- Unpacking undoes packing, packing undoes unpacking, and identifiers sort as their parts do.
- `tick_at`, `start_of` and `time_of` are exact, and a greater identifier never has an earlier time.
- An identifier's time is never a whole tick before the clock that issued it. It's after the clock only if the worker had already reached the clock's tick.
- A scan from any time, made as the table of calls describes, misses no identifier that was issued with the clock at or after that time.

**Text**
- An identifier's text is its number in 13 upper-case digits of Crockford's base 32. It reads back as that identifier, and texts sort byte by byte as their identifiers do.
- `parse` reads every spelling that's given above as the right identifier, and refuses any other text. The function that JSON reads an identifier with gives the same answers.

**Panics.** The package's code doesn't panic, and no call in the tables panics for any arguments. But a negative `max_lead` is the caller's mistake, and is stopped by its type, at run time if need be.

### Where the proofs stop
- They can't see whether you keep to "What you have to do" and "A planned restart". Two workers with one number, a copied generator, a mark that's confirmed but not saved, a mark that's confirmed after a closing mark has replaced it, a closing mark that's saved after the next start, a used sensor that's set up on empty storage, or a restart from an older identifier can all repeat identifiers.
- They're made for sample marker types, which the code never looks at, and they assume the claims of Stet's standard library.

## What's only tested
- **That mixing kinds doesn't compile.** test/misuse.sh adds the package to an empty project, and tries passing, storing, comparing, resuming, confirming, closing and issuing with the wrong kind. It also tries to change each field of an identifier, a generator and a layout, and to reach the plain generator inside a reserving one. You can still change a kind on purpose, by way of `from_bits`, `parse` or `pack`.
- **The two programs above,** which are kept with their tests in examples/. test/readme.sh sees that this file prints them, and runs them with a fake clock. The sensor's is also run through planned restarts, crashes and disk failures. With its mark behind a link, examples/sensor/lives.tests draws lives for it with updates, lost storage, background saves, late news and power cuts, and test/folders.sh sets it up, updates it and takes its storage away on a real disk.
- **What reserving costs,** and how many saves it makes.
- The JSON or bytes around an identifier's text, the defaults of `tick_length` and `max_lead`, and the wording of failures.

A fleet with unsteady clocks and restarts is also compared with a plain model, and so is a reserving worker. Tasks share each sort of generator through slow saves and restarts, and the layout above is run through a burst of a million identifiers. `stet prove --thorough` and `stet test --thorough --scripts` check all of this.
