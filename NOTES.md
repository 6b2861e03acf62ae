# Notes

## Open questions
- **Is there one generator for each worker, or one for each kind?** The spec gives a worker "a small generator value", and tags identifiers by kind. Here a worker has one for each kind, so that it can resume from the newest key in that kind's own table. The rules below hold within a kind. An order and a customer may have the same number, though never the same type.

## Rules that must always hold
1. Under one layout, two workers with different numbers never issue the same identifier.
2. Each of a worker's identifiers is greater than the one before, whatever its clock does and however many it issues in a tick.
3. A worker that resumes from its last identifier carries on as if it had never stopped.
4. Unpacking an identifier gives back the time, worker and counter that were packed.
5. A value that's too wide for its field is refused, and a refusal changes nothing.
6. An identifier's text reads back as that identifier, and texts sort as their identifiers do.
7. An order's identifier can't be passed as a customer's.
