# Notes

## Rules that must always hold
1. A start is called unnecessary only if the other running chillers had enough capacity throughout its run.
2. Leaving out all the unnecessary starts together would not have left the plant short.
3. Replacing a tripped chiller is never counted as added demand.
4. Each compressor start belongs to exactly one attempt.
5. A gap that shows in the records is never taken as evidence, for a start or against it.
6. The order of rows and files, and rows that were exported twice, make no difference to the timeline.
7. Where a failed start stalled, or a late valve, changes no verdict.
8. The trip of a chiller that the logs show running is never taken for an alarm.
9. An alarm while off never makes a start a replacement.
10. A chiller never counts as cover for more than its figure at that moment, nor for anything while that is blank.
11. At their ratings, the other chillers could have covered all the runs that are put down to derating, left out together.
12. Figures that only repeat the ratings change nothing but the summary's line on derating.
13. A start is only called unnecessary if the others had the reserve as well, throughout its run.
14. `--reserve` changes nothing about a start that wouldn't be called unnecessary without it.
15. With a reserve of 0, every timeline is as it is without the option.
16. A compressor stop that follows its trip or stop request in time never shows as a gap.
17. No start stands in for a trip on the strength of a gap.

## Other rules
- The CSV layouts are our own, as README.md gives them, and not those of any plant's exports.
- A chiller with no rows is taken to be off, and the logs are taken to cover the time from their first event to their last.
- A chiller delivers its figure in the `--capacity` file, or else its rating in the plant file. Every comparison with demand uses that moment's figures, including the one that writes off a trip.
- Two figures for one chiller and time are compared after rounding, as the demand is. A blank differs from any number.
- A chiller at 0 still counts as running. One with a blank covers nothing, but may have delivered its rating.
- Where the logs would be said to leave in doubt what was running, the evidence names a blank instead, if another chiller that is known to be running has one then. It names the first in the plant, and never one whose run is a later one that is left out as unnecessary.
- Rows with the same time are taken with starts before stops, so a compressor that starts and trips in one second ends up off. That run is judged at its one instant.
- But a compressor, a valve or a pump that was already on goes off first, so a trip and a start or a start request at one time are a restart. That doesn't apply to a chiller whose rows suggest that it had already stopped, or that had a start request or a valve opening in the last `--sequence-limit`. It does apply to a compressor's stop and start at one time, if its own last row shows it on, no valve has closed since, and it had a trip or a stop request in the last `--sequence-limit`.
- A repeated start request, or one for a running chiller, doesn't begin another attempt. Nor does a valve's repeated opening. After any row of a stop sequence, either does. A start request alone doesn't mean that a running chiller's stop was lost, so it still counts as cover.
- A valve that opens after a failed attempt begins another. That one isn't listed, marked or counted if the first was requested and lacked that valve, it opened within `--sequence-limit` after the failure, and the second fails too with no start request in it. The first one's steps then end with "opened late" for each lacking valve that opened in the second, in the plant's order.
- An attempt is only "requested" if the request began it. If a valve began it and the request came later, a slow valve after it shows as a second failed start.
- A compressor that starts after its attempt has timed out gets a new attempt, and the old one stays failed.
- If the compressor may have been running unlogged, an attempt that only timed out, or that ended with that run's stop sequence, is listed as a gap and not as a failed start.
- Once a chiller has had a `running` row, each of its valves with no row yet is "already open" in its attempts, and goes off first if it closes and opens at one time. If its first row is an opening during the attempt, that time is shown instead.
- A failed start got past the pumps if a pump of each bank ran at some time once its valves were all open, even if that pump then stopped.
- But a start needs a pump of its own. A bank that is shown as "already on" only counts if all its pumps were running, or more of them than there were other chillers known to be running with the very same bank, in any order. They are counted when the attempt first had all its valves open, after that time's rows. Otherwise it stalled at the pumps, and the headline names those that weren't running then.
- A pump's `running` row at the time that an attempt begins shows it "already on". One for a pump that is already logged on changes nothing. Any other during the attempt counts as that pump coming on.
- A pump that trips during an attempt stalls it at the pumps, unless a pump of that bank then starts or the compressor starts anyway. That holds for another chiller's pump in the same bank, even while a different one runs.
- A trip that is logged within `--sequence-limit` after a compressor's stop makes that stop a trip. One that soon after a failed attempt is part of that attempt, even if it was really a short run whose start was lost. Further stops and trips that soon after a trip are part of it.
- A compressor's stop within `--sequence-limit` after a trip or a stop request belongs to that, even if an attempt began between them. The trip may be a run's or an attempt's, but not an alarm. A stop request only has one stop. The attempt goes on as usual, and a trip row that fails it doesn't make the stop a trip.
- Valves that close within `--sequence-limit` after a stop, a trip or a failed start belong to that, if one of them reopens before the next attempt otherwise ends or is requested again. They are listed with the stop, and the attempt needs them all to reopen. If none does, the first closing during the attempt fails it. A running chiller's stop request counts as a stop here, and an alarm doesn't. A request only counts as a new one if it comes between a closing and the first reopening. The closing of a valve that the attempt has itself opened always fails it.
- Any other stop or trip of a chiller that is off ends a run whose start was lost. But such a trip is an "alarm while off" if the chiller has valves, each was last logged closed, and no valve closing or compressor stop follows within `--sequence-limit` and before its next attempt. An alarm is listed once for each time. It is no trip and no gap, and has no mark in the chart.
- An alarm doesn't show that the chiller was off until then, so a later run with no start may still go back to before it.
- A valve that closes just as the next attempt begins, or later, doesn't keep an earlier trip row from being an alarm. Nor does a compressor stop.
- A compressor that starts twice with no stop, or stops with no start, only may have been running. It is never counted as cover, and it can keep another start from being called needed. The same goes for a chiller before its `running` row.
- A chiller counts as cover by its compressor, even if its pumps are all logged off, or a valve was last logged closed before it started.
- A chiller is in the same doubt from a stop request that its compressor's stop doesn't follow within `--sequence-limit`, and once one of its valves closes. If neither a stop nor a request goes with that valve, the doubt begins `--sequence-limit` earlier.
- If a valve opens during a run, or one of those signs comes after a start request, the stop could have been at any time, and the whole run is in doubt. But nothing after a stop request that the compressor followed in time puts the run in doubt from before that request. So a valve that opens between the two, with no closing logged, leaves the stop with its request, and shows as a gap from that request which names the valve. A valve's first opening may be logged up to `--sequence-limit` late. Pumps never put a run in doubt.
- A chiller may have tripped by the first closing of one of its valves during a run that has a start or `running` row, if it has no stop request in the `--sequence-limit` before that, and no compressor stop or trip in the `--sequence-limit` after. Any start that would be needed is then undecided, if its attempt began from `--sequence-limit` before that closing until `--recovery` after it. Its evidence names the earliest such closing, and in a tie the first chiller in the plant. That goes for the run's own start too. Other verdicts stay, and no trip is counted.
- There is no deadline for replacing a trip. It stays open until starts have made up its capacity, or its chiller is back, or the remaining chillers have carried the recorded demand for an unbroken `--recovery` in which nobody tried a start. An attempt counts as trying from its beginning to its end, whether or not it works or is listed.
- A trip takes away the figure that its chiller had just before the run ended, or its rating if that is blank or 0. A replacement makes up the figure that it had when its compressor came on, counting a row at that time. If that is blank or 0, it makes up nothing, but is still the replacement of the first trip that it would have made up. Later figures change neither amount, and a chiller that is back closes its trip whatever its figure. If that figure is lower, the rest of its trip isn't missing, and explains no other run's shortfall.
- Of two overlapping attempts, the one that began first replaces a trip, even if the other's compressor is quicker. The other can still be needed, but only for demand that the tripped chiller couldn't have met either.
- A start only "stood in" for a trip if every moment that it may have been running has a reading which the others known to be running could have met, with the capacity missing for trips. Otherwise it is undecided. Its evidence names the gap at the first moment that fails, or says that its own stop is missing. This doesn't apply to a start that "took over". Nor does it apply to gaps from before the run, such as a blank at the trip, or missing readings that kept the trip open.
- A replacement is never called unnecessary, but the timeline says when the others could have covered it.
- A trip can take several starts to make up, and one large chiller can make up several trips. A chiller makes up its own trip first, and then the oldest.
- Of attempts that began together, the first to come on takes up a trip. A trip's capacity is missing until its replacement's compressor comes on, so another run that was only needed meanwhile is a replacement too.
- A tripped chiller's capacity isn't missing while it runs again, or once it has been back for longer than a brief run. It is still missing during its own restart when that is judged, and during one that was called unnecessary. While it only may be running again, it is neither missing nor cover, so a start that needs one or the other in order to stand in is undecided.
- A tripped chiller that comes back as another's replacement doesn't cancel its own trip as well, even at 0 or with a blank. The capacity missing for trips is never more than they took from the chillers still out, less what has been made up of those trips by chillers that weren't themselves coming back from one. A chiller is coming back in its first run since a trip that isn't soon stopped, however long ago that trip was written off or replaced.
- A replacement that is stopped on purpose within `--recovery` leaves the trip open for the next start, even if it was the tripped chiller itself. So does one that the logs leave in doubt by then, unless it goes on to trip.
- A swap pairs one start with one stop of another chiller, whatever their capacities. If the others could have covered the new run, it is called unnecessary, or reserve if they lacked that. It is never added demand, even when a large chiller takes over from a small one, or the stopped run was unnecessary.
- If two runs could each have been covered by the other, only the later start is called unnecessary.
- The capacity in a start's evidence leaves out later starts that were called unnecessary. If it is below the ratings of the same chillers, those are given too.
- A needed start is put down to derating if its run has a logged end, and every moment of it has a demand reading that the others known to be running could have met at their ratings. The latest start is taken first, and the later runs that are unnecessary or put down to derating are left out. This changes no verdict and no evidence.
- A chiller with a blank counts at its rating for derating, like any other that is known to be running. It is never the worst.
- The worst chiller is the one that was the most TR below its rating at the moment of the evidence, among those that it counts. In a tie it is the first in the plant.
- The reserve at a moment is `--reserve` percent of the demand, rounded up to a whole TR. A start that would be unnecessary is called reserve if the others had less than the demand plus the reserve at some moment of its run. Exactly that much is enough.
- Wherever these rules leave out an unnecessary run, they mean one that is unnecessary with a reserve of 0. So the reserve plays no part in trips, swaps or derating, and a start that stays unnecessary keeps its evidence.
- If a gap hides whether the others had the reserve, the start is undecided, even if it took over from a stopped chiller. That happens when another chiller has a blank or only may have been running, or when the reserve was only lacking while the run itself is in doubt. Its evidence names the gap at the first moment that the reserve isn't known to have been there.
- A reserve start's evidence gives the first moment at which the others lacked the reserve, whatever a gap hides. The capacity counts all that may have been running, and a blank as the rating.
- A reserve run that is partly in doubt is drawn like a needed one, with that part as not known.
- A reserve start isn't added demand, and isn't among the short runs that the others could have covered. It is drawn as running, and counted after the needed starts.
- Demand is rounded up to a whole TR, and isn't interpolated. Two different readings for one time are refused.
- A start is listed on the day that its attempt began. A day with nothing to list is left out, unless `--day` asks for it.
- A pump's stop is listed with each chiller that had just stopped and could use it.
