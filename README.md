# Chiller Starts Reviewed

This command is for the engineers of a district cooling plant in Dubai. It rebuilds each chiller's start and stop sequences from the equipment logs, and compares each run with the recorded demand. It prints a timeline for each day, which shows where failed starts stalled, and which short runs the chillers that were already working could have covered.

It makes three promises. Where this page says that something is proved, the compiler has shown that it holds for every input.

1. **A start is called unnecessary only if the other running chillers had enough capacity throughout its run.** This is proved, even with all the unnecessary runs left out together. It goes by what the logs show, so a stop that left no trace can fool it.
2. **Replacing a tripped chiller is never counted as added demand.** It is proved that no start is called needed while a trip is waiting to be made up, or for a shortfall that trips explain. Which start made up which trip is only tested, and the logs don't always settle it (see [Limits](#limits)).
3. **Each compressor start belongs to exactly one attempt.** This is proved. Where an attempt begins and ends, and where a failed one stalled, are only tested.

Reading the files and printing the timeline are only tested. [The last section](#what-is-proved-and-what-is-tested) has the details.

## Running it
Build the command, and run it on the sample day:

    stet build
    tmp/main --plant sample/plant.csv --demand sample/demand.csv \
      sample/chillers.csv sample/valves.csv sample/pumps.csv

Here is part of what it prints. TR stands for tons of refrigeration.

    Tuesday 2026-07-14

          00    02    04    06    08    10    12    14    16    18    20    22
    CH-1  ####################################################...................?
    CH-2  ...................####################!...........#####################
    CH-3  ........................uuu....x........################################
    CH-4  ................................###########################............?
          . off  ? not known  # running  u unnecessary  x failed start  ! trip

    08:10:00  CH-3  start: UNNECESSARY, short run of 31m
                      requested, EV-3 open 08:10:40, CV-3 open 08:10:55, P-3 on 08:11:30,
                      compressor on 08:14:00
                      the others had enough throughout, with least to spare at 08:30:00: demand 3800 TR,
                      capacity 5000 TR
    10:20:00  CH-3  FAILED START, stalled at the valves: CV-3 didn't open
                      requested, EV-3 open 10:20:40, P-1 already on, canceled 10:28:00
    13:20:00  CH-3  start: replacement, took over from CH-2 (tripped 13:12:00)

    Compressor starts: 5 (2 needed, 1 unnecessary, 1 replacement, 1 swap)
    Short runs that the others could have covered: 1 (CH-3 08:10:00)
    Failed starts: 1
    Trips while running: 1

Each start has a verdict, then its steps, and then the *evidence* for the verdict.

| Option | Default | What it sets |
|-|-|-|
| `--capacity FILE` | | What each chiller could really deliver. With `sample/capacity.csv`, the run at 08:10 is "needed, only because of derating". |
| `--reserve PERCENT` | 0 | The share of the demand that the plant keeps in hand, as a whole number from 0 to 100. With 35, the run at 08:10 is "reserve". |
| `--day 2026-07-14` | | The one day to show. |
| `--short` | 1h | The longest run that is called short. |
| `--sequence-limit` | 15m | The longest that a start or a stop sequence may take. This page calls it *the limit*. |
| `--swap-window` | 15m | How close a start and a stop have to be to make a swap. |
| `--recovery` | 1h | How long the plant has to do without a tripped chiller to write it off. |
| `--hold` | 30m | The longest that one demand reading stands. |

The command exits with 1 for a mistake in the data, 2 for a wrong option or a file that can't be read, 3 if the output can't be written, and 141 if its pipe is closed.

## Input
All files are UTF-8 CSV with a header. Other columns are ignored, but no two may share a name. A time such as `2026-07-14 09:30:00` is Dubai's, unless it ends in `Z` or an offset.

**The plant** has `chiller,capacity_tr,valves,pumps,compressor`. That capacity is the chiller's *rating*. Valves are separated by spaces, and all have to open. `P-1|P-2 P-5|P-6` is two *banks* of shared pumps, with one of each needed.

**The demand** has `time,demand_tr`. A reading stands until the next, for at most `--hold`. A blank is a gap.

**The capacity file** has `time,chiller,capacity_tr`. Each row gives a *figure*, which is rounded down to a whole TR, and must then be from 0 to the chiller's rating. It stands until that chiller's next row, whatever `--hold` is, and a chiller with no row yet has its rating. With a blank, the chiller covers nothing, but may have delivered its rating. Two different figures for one chiller and time are a mistake.

**The logs** have `time,equipment,event`, in any number of files and any order, with a row for each change.

| Equipment | Events |
|-|-|
| chiller | `start` and `stop` (the requests, if they are logged), `trip`, `running` |
| valve | `open`, `close` |
| pump, compressor | `start`, `stop`, `trip`, `running` |

Give a `running` row to each compressor and pump that is already on when the logs begin, or that chiller won't be counted as running. Give a `close` row to each valve that is shut then, or an alarm on a chiller that hasn't run yet will count as a trip.

## Verdicts
An *attempt* begins with a start request, a valve opening or the compressor itself. It fails if it is canceled, trips, has a valve close (other than for the sequence before), or doesn't start the compressor within the limit.

A *run* lasts from the compressor's start to its stop or trip. Where a row was lost, the chiller only *may* have been running for some of that time, and is no cover then. *The others* are the other chillers at each moment's figures, without any later run that is unnecessary with a reserve of 0. So of two runs that could each have been covered by the other, only the later is unnecessary.

A trip is *open* until starts have made up its capacity, or its chiller is back, or it is *written off* because the plant has carried its demand for `--recovery` with no attempt under way. The capacity that trips are costing the plant is called *missing*.

Each compressor start gets the first verdict that fits:

| Verdict | Meaning |
|-|-|
| replacement | It *took over* from an open trip. Or it *stood in*, which means that it was only needed for capacity that was missing, and no gap leaves that in doubt. |
| unnecessary | The others had enough capacity throughout its run, and the reserve as well. |
| reserve | They could have met the demand throughout, but at some moment had less than the demand plus the reserve. |
| swap | Another chiller was stopped within `--swap-window` of it. |
| needed | At some moment the demand was more than the others could meet. Only this is added demand. |
| undecided | The records can't settle it, or the run isn't over. The timeline says why. |

With `--capacity`, a needed start is also *put down to derating* if its run has ended, and the others could have covered all of it at their ratings. NOTES.md has the finer rules.

## Limits
The logs can't settle everything. The rules are simple on purpose, and these are the ways in which they can mislead.

**Verdicts**
- A start can be needed though the demand is flat. That happens if a planned swap took the trip that it replaced, if an unnecessary start took its swap, or if a chiller's figure fell just before it tripped.
- A start can stand in for a trip that was already made good, if the chiller that did so was back from an old trip of its own.
- Gaps in the demand keep a trip open, as with hourly readings and the default `--hold`. A much later start is then its replacement.
- A chiller counts as cover by its compressor alone, even if its pumps are logged off, or a valve was last logged closed before it started. A chiller with no rows is taken to be off.

**Pumps and valves**
- A start needs a pump of its own, but the logs don't say which chiller a pump serves. So the compressor can be blamed wrongly if another chiller has two pumps, has a bank that only overlaps this one, isn't known to be running, or has its pump come on during the attempt. The pumps can be blamed wrongly if one serves two chillers, or a pump's row was lost.
- A slow valve is shown as one failed start, whose steps end with "opened late". A quick retry with no logged request looks the same, and is hidden if it fails. A slow valve shows twice if the first attempt wasn't requested, or if it opens more than the limit after the failure.
- A valve's repeated `open` or `close` row, as at the top of each day's export, can put a run in doubt or fail an attempt.

**Alarms**
- A trip row is an "alarm while off" if the chiller is idle, its valves were all last logged closed, and no stop sequence follows. A run that has lost every row but its trip looks the same, and its replacement can then be called needed.
- Any other alarm counts as a trip, as on a chiller with no valves. One within the limit after a stop makes that stop a trip.

**Quick restarts**
- A compressor's stop within the limit after a trip or a stop request belongs to that, even if an attempt began between them. So a restart that lost its start, and stopped again that soon, shows as a failed start. If the stop before it was lost too, the chiller counts as cover until the second stop. A restart that starts and stops at one logged time can pass for a late stop and a start.
- Valves that close that soon after a stop, a trip or a failed start belong to it too, if one of them reopens. So a restart that really failed on such a closing is hidden, if a retry with no logged request follows.
- Late closings still fail a restart if the valves only reopen after a second request, and so does a second trip row for the one trip. A valve that stayed open, and then closes because the restart has failed, can be said not to have opened.

**Lost rows**
- A valve that closes during a run, with no stop request before it and no stop or trip after, is a *possible lost trip*. A start near it that would be needed is undecided, even if only an ordinary stop was lost. A replacement can still be called needed if it began too long before or after, if the run's start or closings were lost too, or if another sequence's stop request, stop or trip is within the limit of the closing.
- A lost start whose run outlasts the logs reads as a failed start that timed out. The chiller is taken to be off, so another start can wrongly be called needed. A `running` row for that compressor shows the gap.
- Some lost rows leave what looks like the whole log of another day, and nothing catches those. A run may lose both its start and its stop, or its start alone if it trips within twice the limit of its attempt beginning. A run that has lost its whole attempt can be missed if it ends within the limit of the sequence before.
- Likewise, a stop sequence may be lost whole, with no later sign of a start but a request. The next attempt's trip or stop may pass for the stop that was lost, and a next run that starts and ends at one logged time may pass for a restart.

**Input, output and speed**
- An option that is given twice uses only its last value. A stray `"` at the start of a cell can swallow the rows after it. A bank that is named twice needs only one pump.
- A run that starts and trips at one logged time is listed with its trip first.
- A year of 20 chillers with figures for every quarter of an hour takes seconds, but over ten times as long if the chillers' figures have different times.

## What is proved, and what is tested
`stet prove --thorough` checks the proofs, and `stet test --thorough --scripts` runs the tests.

These things are proved **about the logs:**
- Merging them loses no row and invents none. Picking out a chiller's rows loses none but a `running` row at the very time of a compressor start. Each compressor start among them belongs to exactly one attempt, and no attempt invents one.
- A chiller counts as cover only from a row that shows its compressor on. It never counts past a later stop, trip, second start or closed valve, a stop request with no stop within the limit, or a valve that opens more than the limit into the run.
- The trip of a compressor that is logged on always ends a run as a trip, and only a trip row of one that isn't is taken for an alarm.

These are proved **about the verdicts,** before the reserve is allowed for:
- Each run with a logged start gets a verdict, and nothing else does.
- No chiller counts as cover for more than its figure, or for anything while that is blank.
- A start is called unnecessary just when it didn't take over from a trip, its run has ended, and every moment of it has a demand reading that the others known to be running could meet.
- A start is called needed only if, at some moment of its run, the demand was more than all the others that may have been running could meet, even with the missing capacity and with each blank taken as the rating. The numbers in its evidence are those of that moment.
- No start is called needed if its attempt began while a trip was open, or from the limit before a possible lost trip until `--recovery` after it. A possible lost trip changes no other verdict.
- A start only takes over from trips that came before its attempt began, and whose chillers weren't yet back. It only stands in if the others known to be running, with the missing capacity, could have met a demand reading at every moment that it may have been on.
- Only a needed start whose run has ended is put down to derating. At their ratings, the chillers known to be running could have covered all such runs together.

These are proved **about the reserve:**
- A start stays unnecessary only if the others known to be running had the reserve throughout its run, even with all such runs left out together. It only stops being unnecessary if they aren't known to have had it.
- No other start gets another verdict or other evidence, and none becomes needed or a swap.
- Where the evidence says that the others lacked the reserve, they did at the moment that it names, whatever a gap hides.

Everything else is **only tested,** and that includes these jobs:
- Reading the files and options, passing them to the proved steps, ordering rows with the same time, and printing.
- Finding where an attempt begins and ends, where it stalled, which valves were late, and which sequence a late stop or closing belongs to.
- Telling alarms from trips with no start, opening one run for each compressor start, and finding possible lost trips and how long a gap leaves a run in doubt.
- Choosing among replacement, swap, reserve and undecided. That includes which trip a start makes up and by how much, and that a trip is written off as soon as it can be.
- Putting down to derating every start that should be, and choosing which chiller, trip, gap or moment the timeline names.

The tests compare random days with minute-by-minute models, drop rows from those days and compare the result with what really happened, and run a year of a 20-chiller plant. Every run also checks that readings, figures and trips are in order, that no figure is above its rating, and that a chiller's runs don't overlap.
