# Notes

## Open questions about the spec
The owner has settled the larger ones, which are now rules below. These small ones are our reading.

- **Does an alarm show that the chiller was off until then?** We take nothing from it, so a later run with no start may still go back to before the alarm.
- **Is a valve that closes just as the next attempt begins "before" that attempt?** We take it as part of the attempt, so the earlier trip row is still an alarm.
- **Is an attempt "requested" if a valve began it and the request came later?** We assume not, as in its line of steps, so a slow valve after it still shows as a second failed start.
- **Can a run's own closing leave its start undecided?** It can, since the rule says any start.

## Rules that must always hold
1. A start is called unnecessary only if the other running chillers had enough capacity throughout its run.
2. Leaving out all the unnecessary starts together would not have left the plant short.
3. Replacing a tripped chiller is never counted as added demand.
4. Each compressor start belongs to exactly one attempt.
5. A gap that shows in the records is never taken as evidence, for a start or against it.
6. The order of rows and files, and rows that were exported twice, make no difference to the timeline.
7. Where a failed start stalled, or a late valve, changes no verdict.
8. The trip of a chiller that the logs show running is never taken for an alarm.
9. An alarm while off never makes a start a replacement.

## Other rules
- The CSV layouts are our own, as README.md gives them, and not those of any plant's exports.
- A chiller with no rows is taken to be off, and the logs are taken to cover the time from their first event to their last.
- Nameplate capacity is taken to be enough. Nothing is taken off for hot weather, or kept in reserve.
- Rows with the same time are taken with starts before stops, so a compressor that starts and trips in one second ends up off. That run is judged at its one instant.
- But a compressor, a valve or a pump that was already on goes off first, so a trip and a start or a start request at one time are a restart. That doesn't apply to a chiller whose rows suggest that it had already stopped, or that had a start request or a valve opening in the last `--sequence-limit`.
- A repeated start request, or one for a running chiller, doesn't begin another attempt. Nor does a valve's repeated opening. After any row of a stop sequence, either does. A start request alone doesn't mean that a running chiller's stop was lost, so it still counts as cover.
- A valve that opens after a failed attempt begins another. That one isn't listed, marked or counted if the first was requested and lacked that valve, it opened within `--sequence-limit` after the failure, and the second fails too with no start request in it. The first one's steps then end with "opened late" for each lacking valve that opened in the second, in the plant's order.
- A compressor that starts after its attempt has timed out gets a new attempt, and the old one stays failed.
- If the compressor may have been running unlogged, an attempt that only timed out, or that ended with that run's stop sequence, is listed as a gap and not as a failed start.
- A failed start got past the pumps if a pump of each bank ran at some time once its valves were all open, even if that pump then stopped.
- But a start needs a pump of its own. A bank that is shown as "already on" only counts if all its pumps were running, or more of them than there were other chillers known to be running with the very same bank, in any order. They are counted when the attempt first had all its valves open, after that time's rows. Otherwise it stalled at the pumps, and the headline names those that weren't running then.
- A pump that trips during an attempt stalls it at the pumps, unless a pump of that bank then starts or the compressor starts anyway. That holds for another chiller's pump in the same bank, even while a different one runs.
- A trip that is logged within `--sequence-limit` after a compressor's stop makes that stop a trip. One that soon after a failed attempt is part of that attempt, even if it was really a short run whose start was lost. Further stops and trips that soon after a trip are part of it.
- Any other stop or trip of a chiller that is off ends a run whose start was lost. But such a trip is an "alarm while off" if the chiller has valves, each was last logged closed, and no valve closing or compressor stop follows within `--sequence-limit` and before its next attempt. An alarm is listed once for each time. It is no trip and no gap, and has no mark in the chart.
- A compressor that starts twice with no stop, or stops with no start, only may have been running. It is never counted as cover, and it can keep another start from being called needed. The same goes for a chiller before its `running` row.
- A chiller counts as cover by its compressor, even if its pumps are all logged off, or a valve was last logged closed before it started.
- A chiller is in the same doubt from a stop request that its compressor's stop doesn't follow within `--sequence-limit`, and once one of its valves closes. If neither a stop nor a request goes with that valve, the doubt begins `--sequence-limit` earlier.
- If a valve opens during a run, or one of those signs comes after a start request, the stop could have been at any time, and the whole run is in doubt. A valve's first opening may be logged up to `--sequence-limit` late. Pumps never put a run in doubt.
- A chiller may have tripped by the first closing of one of its valves during a run that has a start or `running` row, if it has no stop request in the `--sequence-limit` before that, and no compressor stop or trip in the `--sequence-limit` after. Any start that would be needed is then undecided, if its attempt began from `--sequence-limit` before that closing until `--recovery` after it. Its evidence names the earliest such closing, and in a tie the first chiller in the plant. Other verdicts stay, and no trip is counted.
- There is no deadline for replacing a trip. It stays open until starts have made up its capacity, or its chiller is back, or the remaining chillers have carried the recorded demand for an unbroken `--recovery` in which nobody tried a start. An attempt counts as trying from its beginning to its end, whether or not it works or is listed.
- Of two overlapping attempts, the one that began first replaces a trip, even if the other's compressor is quicker. The other can still be needed, but only for demand that the tripped chiller couldn't have met either.
- A replacement is never called unnecessary, but the timeline says when the others could have covered it.
- A trip can take several starts to make up, and one large chiller can make up several trips. A chiller makes up its own trip first, and then the oldest.
- Of attempts that began together, the first to come on takes up a trip. A trip's capacity is missing until its replacement's compressor comes on, so another run that was only needed meanwhile is a replacement too.
- A tripped chiller's capacity isn't missing while it runs again, or once it has been back for longer than a brief run. It is still missing during its own restart when that is judged, and during one that was called unnecessary.
- A tripped chiller that comes back as another's replacement doesn't cancel its own trip as well. Trips never explain a larger shortfall than the tripped chillers that are still out could have met.
- A replacement that is stopped on purpose within `--recovery` leaves the trip open for the next start, even if it was the tripped chiller itself. So does one that the logs leave in doubt by then, unless it goes on to trip.
- A swap pairs one start with one stop of another chiller, whatever their capacities. It is called unnecessary if the others could have covered the new run. It is never added demand, even when a large chiller takes over from a small one, or the stopped run was unnecessary.
- If two runs could each have been covered by the other, only the later start is called unnecessary.
- The capacity in a start's evidence leaves out later starts that were called unnecessary.
- Demand is rounded up to a whole TR, and isn't interpolated. Two different readings for one time are refused.
- A start is listed on the day that its attempt began. A day with nothing to list is left out, unless `--day` asks for it.
- A pump's stop is listed with each chiller that had just stopped and could use it.
