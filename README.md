# Chiller Starts Reviewed

Rebuilds a cooling plant's start and stop sequences from its equipment logs, and judges which extra chiller starts the demand really required.

    stet build
    tmp/main --plant sample/plant.csv --demand sample/demand.csv \
      sample/chillers.csv sample/valves.csv sample/pumps.csv

It prints a timeline for each day, or just for `--day 2026-07-14`. Here is part of the sample's:

    Tuesday 2026-07-14

          00    02    04    06    08    10    12    14    16    18    20    22
    CH-1  ####################################################...................?
    CH-2  ...................####################!...........#####################
    CH-3  ........................uuu....x........################################
    CH-4  ................................###########################............?
          . off  ? not known  # running  u unnecessary  x failed start  ! trip

    08:10:00  CH-3  start: UNNECESSARY, short run of 31m
                      requested, EV-3 open 08:10:40, CV-3 open 08:10:55, P-3 on 08:11:30,
                      compressor on 08:14:00
                      the others had enough throughout, with least to spare at 08:30:00: demand 3800 TR,
                      capacity 5000 TR
    10:20:00  CH-3  FAILED START, stalled at the valves: CV-3 didn't open
                      requested, EV-3 open 10:20:40, P-1 already on, canceled 10:28:00
    13:20:00  CH-3  start: replacement, took over from CH-2 (tripped 13:12:00)

    Compressor starts: 5 (2 needed, 1 unnecessary, 1 replacement, 1 swap)
    Short runs that the others could have covered: 1 (CH-3 08:10:00)
    Failed starts: 1
    Trips while running: 1

Each chiller is taken to deliver its *rating*, the capacity in the plant file. To judge by what they could really deliver, add `--capacity`:

    tmp/main --plant sample/plant.csv --demand sample/demand.csv --capacity sample/capacity.csv \
      sample/chillers.csv sample/valves.csv sample/pumps.csv

CH-2 is fouled and CH-1 was limited by hand that morning, so the short run was needed after all:

    08:10:00  CH-3  start: needed, only because of derating, worst CH-1 at 1500 of 2500 TR, short run of 31m
                      requested, EV-3 open 08:10:40, CV-3 open 08:10:55, P-3 on 08:11:30,
                      compressor on 08:14:00
                      the others fell short at 08:30:00: demand 3800 TR,
                      capacity 3750 TR (rated 5000 TR)

    Compressor starts: 5 (3 needed, 1 replacement, 1 swap)
    Short runs that the others could have covered: 0
    Starts needed only because of derating: 1 (CH-3 08:10:00)
    Failed starts: 1
    Trips while running: 1

A plant may add a chiller before the others reach full load, on purpose. To allow for that, give the share of the demand that it keeps in hand as `--reserve PERCENT`, a whole number from 0 (the default) to 100. With `--reserve 35` in the first command, the short run kept that reserve:

    08:10:00  CH-3  start: reserve, short run of 31m
                      requested, EV-3 open 08:10:40, CV-3 open 08:10:55, P-3 on 08:11:30,
                      compressor on 08:14:00
                      the others lacked the reserve at 08:30:00: demand 3800 TR, reserve 1330 TR,
                      capacity 5000 TR

    Compressor starts: 5 (2 needed, 1 reserve, 1 replacement, 1 swap)
    Short runs that the others could have covered: 0

It exits with 1 for a mistake in the data, 2 for a wrong option or a file that can't be read, 3 if the output can't be written, and 141 if its pipe is closed.

## Input
All files are UTF-8 CSV with a header. Other columns are ignored, but no two may share a name. A time such as `2026-07-14 09:30:00` is Dubai's, unless it ends in `Z` or an offset. TR is tons of refrigeration.

**The plant** has `chiller,capacity_tr,valves,pumps,compressor`. Valves are separated by spaces, and all have to open. `P-1|P-2 P-5|P-6` is two banks of shared pumps, with one of each needed.

**The demand** has `time,demand_tr`. A reading stands until the next, for at most `--hold` (30m). A blank is a gap.

**The capacity file** has `time,chiller,capacity_tr`. A figure is rounded down to a whole TR, and must then be from 0 to the chiller's rating. It stands until that chiller's next row, whatever `--hold` is, and before its first row a chiller has its rating. A blank is a gap: the chiller covers nothing, but may have delivered its rating. Two different figures for one chiller and time are a mistake. The rows don't extend the time that the logs cover.

**The logs** have `time,equipment,event`, in any number of files and any order, with a row for each change.

| Equipment | Events |
|-|-|
| chiller | `start` and `stop` (the requests, if they are logged), `trip`, `running` |
| valve | `open`, `close` |
| pump, compressor | `start`, `stop`, `trip`, `running` |

Give a `running` row to each compressor and pump that is already on when the logs begin. Without one, a chiller is never counted as cover. With one, its valves are taken to be open until they have rows of their own. Give a `close` row to each valve that is shut when the logs begin. Without one, an alarm on a chiller that hasn't run yet counts as a trip.

## Verdicts
An attempt begins with a start request, a valve opening or the compressor itself. It fails if it is canceled, trips, has a valve close (other than for the sequence before), or doesn't start the compressor within `--sequence-limit` (15m). Each compressor start gets the first verdict that fits:

| Verdict | Meaning |
|-|-|
| replacement | It made up for a tripped chiller, or it was only needed while a tripped chiller's capacity was missing, and no gap leaves that in doubt. A trip stays open until it is made up, its chiller is back, or the plant has done without it for `--recovery` (1h). |
| unnecessary | The other running chillers had enough capacity throughout its run, and the reserve as well. The run is called short up to `--short` (1h). |
| reserve | They could have met the demand throughout, but at some moment had less than the demand plus the reserve. The evidence gives the first such moment, and the chart draws the run as running. |
| swap | Another chiller was stopped within `--swap-window` (15m) of it. |
| needed | At some moment the demand was more than the others could meet. Only this is added demand. |
| undecided | The records can't settle it, or the run isn't over. That includes a start that would be needed, but may have replaced a trip whose row was lost. The timeline says why. |

With `--capacity`, a needed start is also **put down to derating** if its run has ended, and the others could have covered all of it at their ratings. Its headline names the chiller that was the most TR below its rating at the moment of the evidence. Of two runs that could each have been covered by the other, only the later is put down to derating.

The **reserve** at a moment is `--reserve` percent of the demand, rounded up to a whole TR, and exactly that much is enough. It only changes starts that would be unnecessary without it, and those runs are still left out when an earlier start is judged. So it plays no part in trips, swaps or derating. If a blank figure, or a run that the logs leave in doubt, hides whether the others had the reserve, the start is undecided, even if it took over from a stopped chiller.

NOTES.md has the finer rules, and the questions that the spec leaves open.

## What the logs can't settle
These five rules are simple on purpose, and each can be wrong.

**A start needs a pump of its own.** A failed start stalled at the pumps if a bank that was "already on" had an idle pump, and no more running than there were other chillers known to be running with that very same bank. The logs don't say which chiller a pump serves. So the compressor can still be blamed if another chiller has two pumps, has a bank that only overlaps this one, isn't known to be running, or has its pump come on during the attempt. The pumps can be blamed wrongly if one pump really serves two chillers, or a pump's row was lost.

**A trip row on an idle chiller is an "alarm while off",** and no trip, if each of its valves was last logged closed and no stop sequence follows. A run that has lost every row but its trip looks the same, and its replacement can then be called needed. An alarm still counts as a trip if the chiller has no valves, one of them wasn't last logged closed, or a valve's closing or a compressor stop follows within `--sequence-limit` and before the next attempt. One that comes that soon after a stop makes the stop a trip, and one that soon after a failed attempt is part of it.

**A slow valve is one failed start,** whose steps end with "opened late". A quick retry whose request wasn't logged looks the same, and is hidden if it fails. A slow valve still shows twice if the first attempt wasn't requested, or the valve opens more than `--sequence-limit` after the failure.

**A restart may be requested before the last stop has finished.** A compressor's stop within `--sequence-limit` after a trip or a stop request belongs to that, even if an attempt began between them. A quick restart that worked looks the same, if its compressor's start was lost and it stopped again that soon. It then shows as a failed start, with no run. If the stop before it was lost too, the chiller counts as cover until the second stop. A restart that starts and stops at one logged time can pass for that late stop and a start.

Valves that close that soon after a stop, a trip or a failed start belong to it too, if one of them reopens before the new attempt otherwise ends or is requested again. A restart that really failed on such a closing looks the same, if a retry whose request wasn't logged follows. The two are then one attempt, and the first failure is hidden. The other way round, late closings still fail a restart if the valves only reopen after a second request, and so does a second trip row for the one trip. A valve that stayed open, and then closes because the restart has failed, can be said not to have opened.

**A valve that closes during a run, with no stop request before it and no stop or trip after, may be a lost trip.** A start that would be needed is undecided if its attempt began from `--sequence-limit` before that closing until `--recovery` after it, even if it was only an ordinary stop that was lost. A replacement can still be called needed if it began outside that span, if the run's start or its closings were lost too, or if another sequence's stop request, stop or trip is within `--sequence-limit` of the closing.

No rule catches **a lost start whose run outlasts the logs,** since no stop shows that there was a run. Its attempt reads as a failed start that timed out, and the chiller is taken to be off, so another start can be called needed when it wasn't. A `running` row for that compressor shows the gap.

## What is proved, and what is tested
The proofs hold for every input.

Proved, about a chiller's events:
- Merging the logs loses no row and invents none. Picking out a chiller's events loses none but a `running` row at the very time of a compressor start.
- Each compressor start among them belongs to exactly one attempt, and no attempt invents one.
- A chiller counts as cover only from a row that shows its compressor on. It never counts past a later stop, trip, second start or closed valve, a stop request with no stop within `--sequence-limit`, or a valve that opens more than that long into the run.
- A trip row of a compressor that is logged on always ends a run as a trip. Only a trip row of one that isn't logged on is taken for an alarm.

Proved, about the verdicts before the reserve is allowed for. "The others" are the other chillers at that moment's figures, without any later run that is unnecessary.
- Each run with a logged start gets a verdict, and nothing else does.
- A chiller never counts as cover for more than its figure at that moment, nor for anything while that is blank.
- A start is called unnecessary only if its run has ended, and every moment of it has a demand reading that the others known to be running could meet. That still holds with all the unnecessary runs left out together.
- Every start that is covered in this way is called unnecessary, unless it was matched to a trip.
- A start is called needed only if, at some moment of its run, the demand was more than all the others that may have been running could meet, even with the capacity that was missing for trips. A blank counts as the rating here. The demand, capacity and ratings in its evidence are those of that moment.
- A start that took over from no chiller is a replacement, and so "stood in", only if every moment that it may have been running has a demand reading which the others known to be running could have met, with the capacity that was missing for trips.
- No start is called needed if its attempt began while a trip was open.
- No start is called needed if its attempt began from `--sequence-limit` before a possible lost trip until `--recovery` after it. No other verdict changes for that. Finding those lost trips is only tested.
- A start is only matched to trips that came before its attempt began, and whose chillers weren't yet back.
- Only a needed start whose run has ended is put down to derating. At their ratings, the chillers known to be running could have met the demand throughout those runs, with all of them left out together.

In those rules:
- A trip is *open* until it is made up in full, its chiller is back, or the plant has carried its demand for `--recovery` with no attempt under way.
- A trip takes away the figure from just before it, or the rating if that is blank or 0. A replacement *makes up* no more than the figure with which it came on, and counts from when its attempt began.
- A replacement only makes anything up, and a tripped chiller is only *back*, in a run that trips, or that is known to last for `--recovery` or to the end of the logs.
- The capacity that is *missing* for trips is the smaller of two amounts. One is what hasn't been replaced yet. The other is what they took from the chillers that are still out, less what has been made up of those trips by chillers that weren't themselves coming back from one.

Proved, about the reserve. "The others" still leave out every later run that is unnecessary with a reserve of 0.
- A start stays unnecessary only if the others known to be running could have met the demand and the reserve at every moment of its run. That still holds with all such runs left out together.
- Only an unnecessary start gets another verdict or other evidence, and none becomes needed or a swap. One that stays unnecessary keeps its evidence.
- A start only stops being unnecessary if the others aren't known to have had the reserve throughout. Whether it is then called reserve or undecided is only tested.
- Where the evidence says that the others lacked the reserve, they did, even counting all that may have been running, and a blank as the rating. Its numbers are those of the moment that it names, when the run is known to have been on.

Only tested:
- Reading the files and options, passing them to the proved steps, printing, stop sequences, that the order of rows makes no difference, and the order of rows with the same time.
- Where an attempt begins and ends, where a failed one stalled, and which valves were late. The count of spare pumps and the late valves are worked out after the verdicts, and so change none.
- Which sequence a late compressor stop or valve closing belongs to, and that a stop which follows its trip or stop request in time shows as no gap.
- That the valves show a chiller off at each alarm, and that an alarm changes nothing else in the timeline, so that it makes no start a replacement.
- That each compressor start opens one run, when a chiller may have been running unlogged, and how long before a sign of a lost stop the doubt begins.
- That a start isn't called a replacement, a swap or undecided when it shouldn't be. That includes which open trip it makes up, that a trip is written off as soon as it can be, which trip a start stood in for, and which gap it names if it is undecided.
- That a replacement makes up all of its figure that it can, and that a chiller which is back with a lower figure leaves none of its own trip missing.
- That every start that should be put down to derating is, which chiller is the worst, and which blank is named. Derating is worked out after the verdicts, and so changes none.
- That figures which only repeat the ratings change nothing but the summary's line on derating.
- That a reserve start's evidence gives the first moment without the reserve, and which gap an undecided one names.
- That a reserve of 0 leaves the timeline as it was, and that a larger one changes no entry but those of starts that would be unnecessary. The reserve is allowed for last, and not at all if it is 0.
- That no start is called needed on a day whose demand never rose, and on which only trips took away the chillers that were meeting it.

The tests compare every verdict of random days, with and without figures, with a minute-by-minute model, drop rows from those days and compare the result with what really happened, and check stalls, slow valves, early restarts, alarms, lost trips, derating and the reserve against models too. They also run a year of a 20-chiller plant, with figures for every quarter of an hour. That takes seconds, but over ten times as long if the chillers' figures have different times (see REVIEWS.md).

That readings, figures and trips are in order, that no figure is above its rating, and that a chiller's runs don't overlap, is checked on every run.

Some lost rows leave what looks like the whole log of another day, and nothing catches those. A run may lose both its start and its stop, or its start alone if it trips within twice `--sequence-limit` of its attempt beginning. A stop sequence may be lost whole with no later sign of a start but a request, or the next attempt's trip or stop may pass for the stop that was lost. If the next run starts and ends at one logged time, it may pass for a restart. A run that has lost its whole attempt can be missed if it ends within `--sequence-limit` of the sequence before.
