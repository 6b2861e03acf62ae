# Notes

## Rules that must always hold
A worker has one generator for each kind, and these hold within a kind.

1. Under one layout, two workers with different numbers never issue the same identifier.
2. Each of a worker's identifiers is greater than the one before, whatever its clock does and however many it issues in a tick.
3. A worker that resumes from its last identifier carries on as if it had never stopped, except that a reserving one has to reserve again. So after a planned restart, one whose marks are confirmed as it asks issues just what it would have if it had kept running.
4. Unpacking an identifier gives back the time, worker and counter that were packed.
5. A value that's too wide for its field is refused. No refusal changes anything, whether the worker is plain or reserving.
6. An identifier's text reads back as that identifier, and texts sort as their identifiers do.
7. An order's identifier can't be passed as a customer's.
8. A reserving worker never issues above its confirmed mark, and that mark never falls. So wherever it crashes, and whatever its clock does, it never repeats an identifier or goes back, provided that its user resumes from the greatest saved mark, and never confirms one above it. A closing mark may replace the saved marks at any time before the next start, or never. Once it has, they no longer count as saved. Nothing else may lower or lose a saved mark, and the generator mustn't be copied.
9. Once the mark that a refusal gave is confirmed, issuing at the same clock reading succeeds, if nothing was issued in between and the worker wasn't closed.
10. Closing a reserving worker is never refused. Its closing mark is the last identifier that it issued, or else the one that it resumed from, or else none. It issues nothing afterward, even with a mark that it asked for earlier, and is refused as closed at every clock reading.
11. README.md's sensor, used as README.md says, never repeats an identifier or goes back, however late it hears of a save. Setting up a used sensor on empty storage isn't such a use. No shutdown changes where its marks are kept, and setting up never discards one. If it finds nothing saved, it's refused and saves nothing.
12. README.md's check for a wild mark passes a mark from a clock that kept time, wherever the worker crashed or was shut down.

## Other rules
- Ticks are counted from the layout's epoch, and not from 1970, so an epoch needn't be a whole number of ticks.
- `unpack` and `time_of` return none for an identifier that's wider than the layout. `time_of` and `start_of` return none for a time that a Moment can't hold.
- `parse` refuses a text whose number needs more than 64 bits.
- If a reserving worker's span is negative, and its number or its last identifier is wrong too, the span isn't what's reported.
- In the mark to save, the clock reading plus the span is exact, even where it's later than any Moment.
- `confirm` refuses another worker's mark even if it's below the confirmed one.
- A sensor that's set up and has issued nothing starts as new, unless it crashed with a mark already saved. Then it resumes from that mark.
- While its storage is missing, a running sensor still labels the readings that it has reserved.
- Closing a worker again gives the same closing mark. A closed worker keeps its confirmed mark, and answers `confirm` and `mark_to_save` as an open one would.
