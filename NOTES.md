# Notes

## Open questions about the spec
SPEC.md is a short brief. These are the choices that the owner is most likely to want changed.

- **What do the plant's exports look like?** No sample was given, so the CSV layouts are our own.
- **How long after a trip is a start still its replacement?** There is no deadline. A trip stays open until starts have made up its capacity, or until the remaining chillers have carried the recorded demand for an unbroken hour (`--recovery`) in which nobody tried a start.
- **Can a replacement be unnecessary?** We never call it that, but the timeline says when the others could have covered it.
- **What if two runs could each have been covered by the other?** Only the later start is called unnecessary.
- **Does a start need a pump of its own?** We assume not: a shared pump that is already running will do.
- **Is nameplate capacity enough?** We assume so. Nothing is taken off for hot weather, or kept in reserve.

## Rules that must always hold
1. A start is called unnecessary only if the other running chillers had enough capacity throughout its run.
2. Leaving out all the unnecessary starts together would not have left the plant short.
3. Replacing a tripped chiller is never counted as added demand.
4. Each compressor start belongs to exactly one attempt.
5. A gap in the records is never taken as evidence, for a start or against it.
6. The order of rows and files, and rows that were exported twice, make no difference to the timeline.
