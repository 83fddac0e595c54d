# Notes
The spec has no open questions. These rules use README.md's terms, and *the limit* is `--sequence-limit`.

## Rules that must always hold
1. A start is called unnecessary only if the other running chillers had enough capacity throughout its run, and the reserve as well. That holds with all the unnecessary starts left out together.
2. Replacing a tripped chiller is never counted as added demand.
3. Each compressor start belongs to exactly one attempt.
4. A gap that shows in the records is never taken as evidence, for a start or against it. So no start stands in for a trip on the strength of one.
5. The order of rows and files, and rows that were exported twice, make no difference to the timeline.
6. Where a failed start stalled, or a late valve, changes no verdict.
7. The trip of a chiller that the logs show running is never taken for an alarm, and an alarm while off never makes a start a replacement.
8. A compressor stop that follows its trip or stop request in time never shows as a gap.
9. A chiller never counts as cover for more than its figure at that moment, nor for anything while that is blank.
10. At their ratings, the other chillers could have covered all the runs that are put down to derating, left out together.
11. Figures that only repeat the ratings change nothing but the summary's line on derating.
12. `--reserve` only changes starts that would be unnecessary without it, and none if it is 0.

## Other rules
### Input
- The logs cover the time from their first event to their last, whatever rows the other files have.
- Demand is rounded up to a whole TR, and isn't interpolated. Two different readings for one time are refused. Readings and figures are compared after rounding, and a blank differs from any number. A chiller whose figure is 0 still counts as running.
- Rows with the same time are taken with starts before stops, so a compressor that starts and trips in one second ends up off. That run is judged at its one instant.
- But a compressor, a valve or a pump that was already on goes off first, so a trip and a start or a start request at one time are a restart. That doesn't apply to a chiller whose rows suggest that it had already stopped, or that had a start request or a valve opening within the limit. It does apply to a compressor's stop and start, if its own last row shows it on, no valve has closed since, and it had a trip or a stop request within the limit.

### Attempts
- A repeated start request, one for a running chiller, or a valve's repeated opening doesn't begin another attempt, except after a row of a stop sequence. An attempt is only "requested" if the request began it.
- A compressor that starts after its attempt has timed out gets a new attempt, and the old one stays failed.
- A valve that opens after a failed attempt begins another. That one isn't listed, marked or counted if the first was requested and lacked that valve, it opened within the limit after the failure, and the second fails too with no start request in it. The first one's steps then end with each lacking valve that opened in the second, in the plant's order.
- Once a chiller has had a `running` row, each of its valves with no row yet is "already open", and goes off first if it closes and opens at one time. If its first row is an opening during an attempt, that time is shown instead.
- A failed start got past the pumps if a pump of each bank ran at some time once its valves were all open, even if that pump then stopped.
- But a bank that was "already on" only counts if all its pumps were running, or more of them than there were other chillers known to be running with the very same bank, in any order. They are counted when the attempt first had all its valves open, after that time's rows. Otherwise the headline names the pumps that weren't running then.
- A pump's `running` row at the time that an attempt begins shows it "already on". One for a pump that is already logged on changes nothing. Any other during the attempt counts as that pump coming on.
- A pump that trips during an attempt stalls it at the pumps, unless a pump of that bank then starts or the compressor starts anyway. That holds for another chiller's pump in the same bank, even while a different one runs.

### Which sequence a row belongs to
- A trip row within the limit after a compressor's stop makes that stop a trip. One that soon after a failed attempt is part of that attempt, even if it was really a short run whose start was lost. Further stops and trips that soon after a trip are part of it.
- A late compressor stop can belong to the trip of a run or of an attempt, but not to an alarm. A stop request only has one stop. An attempt that began before that stop goes on as usual, and a trip row that fails it doesn't make the stop a trip.
- Late closings only belong to the sequence before if one of those valves reopens before the next attempt otherwise ends, and with no start request between a closing and that reopening. They are listed with the stop, and the attempt needs them all to reopen. Otherwise the first of them fails the attempt, as the closing of a valve that it has itself opened always does. A running chiller's stop request counts as a stop here, and an alarm doesn't.
- Any other stop or trip of a chiller that is off ends a run whose start was lost, unless it is an alarm. A stop sequence only keeps a trip row from being an alarm if a valve closes or the compressor stops within the limit, and before the next attempt begins.
- An alarm is listed once for each time. It is no trip and no gap, and has no mark in the chart. It doesn't show that the chiller was off, so a later run with no start may go back to before it.
- A pump's stop is listed with each chiller that had just stopped and could use it.

### Gaps
- A compressor that starts twice with no stop, or stops with no start, only may have been running. So may a chiller before its `running` row.
- A chiller is in the same doubt from a stop request that its compressor's stop doesn't follow within the limit, and once one of its valves closes. If neither a stop nor a request goes with that closing, the doubt begins the limit earlier. Pumps never put a run in doubt, and nor does a start request alone.
- The whole run is in doubt if one of those signs comes after a start request, or if a valve opens during it. A valve's first opening may be logged up to the limit late.
- But nothing after a stop request that the compressor followed in time puts the run in doubt from before that request. So a valve that opens between the two, with no closing logged, shows as a gap from the request, which names the valve.
- If the compressor may have been running unlogged, an attempt that only timed out, or that ended with that run's stop sequence, is listed as a gap and not as a failed start.
- Only the first closing in a run that has a start or `running` row can be a possible lost trip, and the limit is how far to look for its stop request, stop or trip. It isn't counted as a trip, and it can leave that run's own start undecided. The evidence names the earliest such closing, and in a tie the first chiller in the plant.
- Where the logs would be said to leave in doubt what was running, the evidence names a blank instead, if one of the others that is known to be running has one then. It names the first in the plant.

### Trips and swaps
- A trip takes away the figure that its chiller had just before the run ended, or its rating if that is blank or 0. A replacement makes up the figure that it had when its compressor came on, counting a row at that time. If that is blank or 0, it makes up nothing, but is still the replacement of the first trip that it would have made up. Later figures change neither amount.
- A trip can take several starts to make up, and one large chiller can make up several trips. A chiller makes up its own trip first, and then the oldest.
- Starts take up trips in the order that their attempts began, and in a tie the first to come on does. A trip's capacity is missing until its replacement's compressor comes on.
- A replacement only makes anything up, and a tripped chiller is only back, in a run that trips, or that is known to last for `--recovery` or to the end of the logs. The first such run after a trip is the chiller's *comeback*, however long ago that trip was written off or made up.
- A chiller that is back closes its trip whatever its figure, and the rest of that trip isn't missing. But a comeback that replaces another chiller doesn't cancel its own trip as well, even at 0 or with a blank.
- There is no deadline for replacing a trip. Writing one off takes an unbroken `--recovery`, and goes by each moment's figures. An attempt is under way from its beginning to its end, whether or not it works or is listed.
- The missing capacity is the smaller of two amounts. One is what hasn't been made up yet. The other is what trips took from the chillers that are still out, less what runs other than comebacks have made up of those trips.
- A tripped chiller isn't missing while it runs again, or once it has been back. It is still missing during its own restart when that is judged, and during one that was called unnecessary. While it only may be running, it is neither missing nor cover, so a start that needs one or the other in order to stand in is undecided.
- A start that would stand in but for a gap during its run is undecided. Its evidence names the gap at the first moment that fails, or says that its own stop is missing. That doesn't apply to a start that took over, nor to gaps from before the run, such as a blank at the trip or missing readings that kept it open.
- The timeline says when the others could have covered a replacement.
- A swap pairs one start with one stop of another chiller, whatever their capacities, and even if the stopped run was unnecessary.

### Derating and the reserve
- If the capacity in a start's evidence is below the ratings of the same chillers, those are given too.
- Derating takes a logged end, a demand reading throughout, and others that are known to be running, of which one with a blank counts at its rating. The latest start is taken first, and later runs that are put down to derating are left out too. It changes no verdict and no evidence.
- The headline names the worst chiller, which is the one that was the most TR below its rating at the moment of the evidence, among those that it counts. In a tie it is the first in the plant, and one with a blank is never the worst.
- The reserve at a moment is `--reserve` percent of the demand, rounded up to a whole TR, and exactly that much is enough. A start that stays unnecessary keeps its evidence.
- A reserve start's evidence gives the first moment at which the others lacked the reserve, counting all that may have been running, and a blank as the rating.
- If a gap hides whether the others had the reserve, the start is undecided, even if it took over from a stopped chiller. That happens when another chiller has a blank or only may have been running, or when the reserve was only lacking while the run itself is in doubt. The evidence names the gap at the first moment that the reserve isn't known to have been there.

### The timeline
- A start is listed on the day that its attempt began. A day with nothing to list is left out, unless `--day` asks for it.
- A reserve run is drawn like a needed one, with any part in doubt as not known. It is counted after the needed starts, and isn't among the short runs that the others could have covered.
