# tickid
Typed, time-sortable identifiers that fit in 64 bits, for record keys in a sharded shop or for labelling readings on sensors that are offline. Workers never have to talk to each other, and each one's identifiers keep increasing through bursts, backward clock steps and restarts. The package reads no clock and saves nothing: you pass the time in.

## Getting started
Add this folder to your project with `stet add DIR local/tickid`, and then:

```stet
import local/tickid { Generator, Id, Layout }

type Order {}  // A marker, so that an Id<Order> can't be passed as an Id<Customer>.

// 69 years of milliseconds from the start of 2027, 1,024 workers, and 4,096 keys in each tick.
const epoch = Moment.from_seconds(1_798_761_600)
const layout = Layout.new(epoch, time_bits: 41, worker_bits: 10, counter_bits: 12)

// `greatest` is the greatest key that this worker has ever saved, or none if it has saved none.
fn start(worker: Int, greatest: Id<Order>?) -> Generator<Order> {
  match greatest {
    some(last) => Generator.resume(layout, worker, last)
    none => Generator.new(layout, worker)
  }
}

fn main() {
  var orders = start(worker: 7, greatest: none)
  first = orders.issue(Clock.now())
  second = orders.issue(Clock.now() - 1h)  // The clock steps back.

  orders = start(worker: 7, greatest: second)  // The worker restarts.
  third = orders.issue(Clock.now())
  Console.print("{first} < {second} < {third}")
}
```

demo/main.stet is a longer program, which prints what each of its keys holds.

## What you have to do
- **Give each worker its own number,** and use one layout for as long as its identifiers are kept.
- **Keep one generator for each worker and kind.** It's a plain value, so a copy, or an old one that you use again, repeats identifiers. A getter that returns a `Generator` makes a copy, so `shop.orders().issue(now)` compiles and repeats them too. Give tasks their own worker numbers, or keep their generator in a shared type.
- **Save each identifier before anyone else sees it, and resume from the greatest that the worker has saved.** Embedded times can run ahead of the clock, so `Generator.new` isn't safe after a restart, even with a good clock. Nor is a table's newest row, since saves can finish out of order. If you resume from a row's key, don't delete that row.
- **Store each kind apart.** Identifiers are unique and increasing only within a kind. An order and a customer can have the same number and text, so add a prefix if they share a table or a cache.
- **Don't use an identifier as a secret.** It's easy to guess, and shows its time and its worker.

## The calls
| Call | What it does |
|-|-|
| `Layout.new(epoch, time_bits, worker_bits, counter_bits, tick_length = 1ms)` | Divides a word. Each field has 0 to 63 bits, and together they have at most 64. Stay within 63 for a signed database column. |
| `Generator<Kind>.new(layout, worker, max_lead = none)` | Starts a worker for the first time. |
| `Generator<Kind>.resume(layout, worker, last, max_lead = none)` | Starts it again. It refuses an identifier that's another worker's, or wider than the layout. |
| `generator.next(now)` | Returns an identifier and the next generator. |
| `generator.issue(now)` | Does the same, but updates the generator in place. |
| `layout.pack<Kind>(parts)`, `layout.unpack(id)` | Convert between an identifier and its `Parts { tick, worker, counter }`. |
| `layout.time_of(id)` | Returns the start of the identifier's tick. |
| `layout.tick_at(moment)`, `layout.start_of(tick)` | Convert between moments and ticks. To scan keys from a time on, pack the tick `max(layout.tick_at(from), 0)` with a worker and a counter of 0. If that's refused, the time is later than any key. |
| `layout.largest(field)` | Returns the most that `:time`, `:worker` or `:counter` holds. |
| `id.bits`, `Id<Kind>.from_bits(n)` | Convert to and from a u64. |
| `id.text()` or `"{id}"`, `Id<Kind>.parse(text)` | Convert to and from text. |

Identifiers work with `==` and `<`, and as keys of a Map or a Set. They sort by time, then worker, and then counter. Issuing one takes about 5 ns, and writing or reading its text about 10 ns.

**The text** is 13 digits of Crockford's base 32, such as `0000054SE0404`, and sorts byte by byte as the identifiers do. JSON and Stet's binary format use it too. It's written in upper case, and `parse` also takes lower case, O for 0, and I or L for 1. Neither the text nor the number records the kind or the layout.

**Borrowing.** When the clock steps back, a generator carries on from its last tick, and when that tick's counter is full, it borrows the next. There's no limit on that unless you set `max_lead`, and then it won't borrow a tick that starts more than that long after `now`. A clock that wrongly jumps forward is believed, so embedded times stay ahead until real time catches up. With a `max_lead`, the worker then stops once that tick's counter is full, for about as long as the jump. To carry on sooner, resume it without the limit.

| `next` and `issue` fail with | When |
|-|-|
| `:before_epoch` | The clock is before the epoch, and the worker has issued nothing to carry on from. |
| `:out_of_time` | The clock's tick, or the one to borrow, is too wide for the time field. |
| `:too_far_ahead(retry_at)` | Borrowing would exceed `max_lead`. Try again at `retry_at`. |

## What's proved
These hold for every layout and every clock reading. The rules that compare several calls are in proved.stet.

**Issuing**
- Under one layout, workers with different numbers never issue the same identifier.
- A generator's identifiers strictly increase. Each is the least one of that worker's that follows the last and isn't in a tick before the clock's.
- No method that updates a generator in place changes its layout or its worker, or moves it back.
- Resuming from the last identifier with the same settings gives exactly the generator that `next` returned with it. Whatever a worker resumes from, its next identifier is greater.
- Under `max_lead`, no new tick starts more than that long after the clock. A running worker that only has to wait gets `:too_far_ahead`, and `retry_at` is the first moment at which a call succeeds.

**Refusals**
- A generator refuses exactly when a reason in the table above applies, or with `:out_of_time` if it has a `max_lead` and the tick to borrow starts later than any Moment. A refusal leaves it as it was.
- Without a `max_lead`, no burst and no step back stops a running worker before the layout's last tick.
- A layout, a worker number or a part is refused exactly when it's out of range, and `resume` refuses exactly the identifiers that are too wide or another worker's. Each failure names something that really is wrong, with the right numbers.

**Parts and times**
- Unpacking undoes packing, packing undoes unpacking, and identifiers sort as their parts do.
- `tick_at`, `start_of` and `time_of` are exact, and a greater identifier never has an earlier time.
- An identifier's time is never a whole tick before the clock that issued it. It's after the clock only if the worker had already reached the clock's tick.
- A scan from any time, made as the table of calls describes, misses no identifier that was issued with the clock at or after that time.

**Text**
- An identifier's text is its number in 13 upper-case digits of Crockford's base 32. It reads back as that identifier, and texts sort byte by byte as their identifiers do.
- `parse` reads every spelling that's given above as the right identifier, and refuses any other text. The function that JSON reads an identifier with gives the same answers.

**Panics.** The package's code doesn't panic, and no call in the table panics for any arguments. But a negative `max_lead` is the caller's mistake, and is stopped by its type, at run time if need be.

### Where the proofs stop
- They can't see whether you keep to "What you have to do". Two workers with one number, a copied generator, or a restart from an older identifier can all repeat identifiers.
- They're made for sample marker types, which the code never looks at, and they assume the claims of Stet's standard library.

## What's only tested
- **That mixing kinds doesn't compile.** test/misuse.sh adds the package to an empty project, and tries passing, storing, comparing, resuming and issuing with the wrong kind. It also tries to change each field of an identifier, a generator and a layout. You can still change a kind on purpose, by way of `from_bits`, `parse` or `pack`.
- **The example above,** which test/readme.sh takes from this file and runs with a fake clock.
- The JSON or bytes around an identifier's text, the defaults of `tick_length` and `max_lead`, and the wording of failures.

A fleet with unsteady clocks and restarts is also compared with a plain model, tasks share a generator through slow saves and restarts, and the layout above is run through a burst of a million identifiers. `stet prove --thorough` and `stet test --thorough --scripts` check all of this.
