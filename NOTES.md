# Notes

## Open questions
- **Is there one generator for each worker, or one for each kind?** The spec gives a worker "a small generator value", and tags identifiers by kind. Here a worker has one for each kind, so that it can resume from its greatest key in that kind's own table. The rules below hold within a kind. An order and a customer may have the same number, though never the same type, and a customer's key can be less than an earlier order's. One generator for all kinds would make "each worker's identifiers strictly increase" true across kinds too, but a worker would have to resume from its greatest key in any table.
- **Should `max_lead` stop a worker after its clock has wrongly jumped forward?** It does. After one reading that's ten years ahead, a worker uses up that tick's counter, and is then refused for ten years, unless it's resumed without the limit. Refusing a large jump would prevent that, but would also refuse a sensor that had really been switched off for that long.
- **Should copying a generator be a compile error?** It isn't, since the spec calls it a value, so a copy silently repeats identifiers. As a `unique type` it couldn't be copied, but nor could it be compared, and `next` would have to use up the old generator, or give way to `issue`.

## Rules that must always hold
1. Under one layout, two workers with different numbers never issue the same identifier.
2. Each of a worker's identifiers is greater than the one before, whatever its clock does and however many it issues in a tick.
3. A worker that resumes from its last identifier carries on as if it had never stopped.
4. Unpacking an identifier gives back the time, worker and counter that were packed.
5. A value that's too wide for its field is refused, and a refusal changes nothing.
6. An identifier's text reads back as that identifier, and texts sort as their identifiers do.
7. An order's identifier can't be passed as a customer's.

## Other rules
- Ticks are counted from the layout's epoch, and not from 1970, so an epoch needn't be a whole number of ticks.
- A clock that's past the end of the time field is refused even if the last tick has room left. One that's before the epoch counts as a step back, once the worker has issued anything.
- `max_lead` limits only borrowing. After a step back of any size, what's left of the last tick's counter is still used.
- `unpack` and `time_of` return none for an identifier that's wider than the layout. `time_of` and `start_of` return none for a time that a Moment can't hold.
- `parse` accepts no spaces, hyphens or missing zeros, and no number above 64 bits.
