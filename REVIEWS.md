# Reviews

## 2027-01-07, of 8b1be34

### What was tried
- 20,000 random plants with figures, blanks and a reserve. Half had arbitrary rows, many with tied times, and half were checked against a separate minute-by-minute model of unnecessary, reserve and needed. None panicked or differed from the model. Shuffling and repeating rows changed nothing, and the reserve changed only unnecessary starts.
- The edges of `--reserve` and of the durations, time formats, odd and damaged CSV, and a full disk. Nothing was wrong.
- Most of the gaps that README.md and NOTES.md name, and years of 20 chillers with up to 10 million figures.

No wrong verdict was found on complete logs, beyond the choices listed for the owner. Rows below are on 2026-07-14.

### Bugs, worst first
**1. A failed restart is blamed on valves that were open, if the chiller was running when the logs began.** With sample/plant.csv and sample/demand.csv:

    time,equipment,event
    2026-07-14 00:00,COMP-1,running
    2026-07-14 00:00,P-1,running
    2026-07-14 10:00,COMP-1,trip
    2026-07-14 10:20,CH-1,start
    2026-07-14 10:24,COMP-1,trip

- *Right answer:* it stalled at the compressor, or at least isn't blamed on the valves. CH-1 ran for ten hours through them, and they never closed. No row is missing: README.md asks for opening rows for running compressors and pumps and for shut valves, but none for open valves, and the sample's CH-1 has none. With an `open` row at 00:00, the same day stalls at the compressor. Showing where starts stalled is one of SPEC.md's two results, and this sends the engineer to the wrong equipment.
- *It printed:* `FAILED START, stalled at the valves: EV-1 didn't open, CV-1 didn't open`, straight under the trip's `EV-1 not seen closing, CV-1 not seen closing`.

**2. A year takes minutes if the chillers' figures aren't logged in the same second.** Take 20 chillers of 2500 TR with no valves or pumps, numbered n = 0 to 19. On each day of 2026, chiller n starts at 01:00 plus 10n minutes, and stops at 23:00 less 10n minutes. The demand is 30000 TR, read every 5 minutes. Each chiller's figures cycle from 2394 to 2400 TR, and are logged either together or n seconds late, as when they are polled in turn.

| A figure every | Rows | Together | n seconds late |
|-|-|-|-|
| 15 minutes | 0.7 million | 2.7 s | 30 s |
| 5 minutes | 2.1 million | 7.7 s | 97 s |
| minute | 10.5 million | 46 s | 8 min 55 s |

- *Right answer:* about the same time in both columns, since there are just as many rows, and nothing asks for their times to agree. Without `--capacity` the year takes 0.3 s.
- *It did:* as in the table. `--day` doesn't help (29 s for the first row).

**3. A restart shows a failed start that never happened, if a valve closes at the time of the request.** The plant is `A,1000,VA,,CA`, with a demand of 800 TR at 00:00 and `--hold 24h`. The log, kept to the minute, is `08:00 VA open`, `08:01 CA start`, `10:00 CA trip`, `10:00 VA close`, `10:00 A start`, `10:01 VA open`, `10:03 CA start`.

- *Right answer:* a trip, and one requested restart at 10:00 that worked. NOTES.md says that at one time "a valve … that was already on goes off first, so a trip and … a start request at one time are a restart". That is what it prints if the valve reopens at 10:00, or if the rows have seconds. Another line of NOTES.md, about alarms, makes a closing at an attempt's beginning part of that attempt, so the two lines need reconciling too.
- *It printed:* `FAILED START, stalled at the compressor: it didn't start` at 10:00, and then a start with no request at 10:01. The one closing is listed both under the trip and as the cause of the failure.

### For the owner to decide
Each of these was seen. They follow README.md or NOTES.md, or fall between their rules, but could mislead an engineer. Chillers are of 1000 TR unless it says otherwise.

*A start is called unnecessary, though the cover may not have been cooling:*
- A's only pump trips at 09:00, and its compressor logs nothing. B runs from 09:05 to 09:45 for 800 TR, and is UNNECESSARY. So it is if A's valve was last logged closed before A started. Nothing in the timeline points to either.
- A's whole stop sequence is lost, and its next attempt trips. It counts as cover all the while, with no gap shown.
- A demand file that is cut short inside its last number, as from `1800` to `18`, is read as it stands. That turned a needed start into an UNNECESSARY one.

*A start is counted as added demand, though the demand never rose or others may have met it:*
- At a flat 800 TR, A starts at 10:00 and B at 10:05, and C stops at 10:10 and A at 10:30. A is UNNECESSARY and yet takes the swap with C. B, which really took over, is needed.
- A (2000 TR) logs a figure of 100 two seconds before it trips, at a flat 1800 TR. The trip takes away only 100 TR, so the second of the two chillers that replace it is needed. That goes against the spirit of rule 3.
- B is requested at 09:00, its valve opens, and its compressor's start is lost. It is requested again at 12:00, and stops at 15:00. It is only taken to have maybe run from 12:00, so 09:00 is a FAILED START and C's start at 10:00 is needed. With no later row for B, the answers are the same and no gap is shown.
- A chiller with no rows is off, with no warning. If its rows were left out, the next start is needed against "capacity 0 TR".
- A run that has lost all but its trip is an alarm, and its replacement is needed.

*A start is called a replacement, and so escapes being judged:*
- With hourly readings and the default `--hold` of 30m, no trip is ever written off. Six days after one, two 20-minute runs at 500 TR both "took over" from it, and aren't among the short runs. The gaps in the demand decide that, and aren't mentioned (see rule 5).
- A replacement whose figure is still 0 when it comes on, and 1000 a minute later, makes up nothing. A later start for a real rise in demand is then a replacement too.
- An alarm 14 minutes after a requested, complete stop makes it a TRIP, and a spare run 50 minutes after the stop its replacement.

*A failed start is misplaced or hidden:*
- A `running` row that repeats a pump's state during an attempt, as at the top of each day's export, is printed as that pump coming on. That moves the stall from the pumps to the compressor. So does sharing the running pump with a chiller whose bank only overlaps.
- A retry with no logged request, whose compressor trips, shows only as "opened late" on the first failure. Its trip appears nowhere.

*The reserve:* a swap that is UNNECESSARY without `--reserve` is undecided with it, if another chiller's blank hides the reserve. The ticket doesn't provide for that, and it is the first open question in NOTES.md.

## 2027-01-07, a second review, of c39c3a3

The code is the same as above, so those bugs stand, and aren't repeated here.

### What was tried
This review looked at sequences that overlap, at several trips and swaps in one day, and at the printed timeline.

- 10,000 simulated plants with complete logs that run past midnight, each logged to the second and again to the minute. Every printed start, stall, stop and trip matched what really happened, apart from the order in bug 4. Their sequences never overlap, so overlaps were tried by hand (bugs 1 and 2).
- 9,000 days of flat demand, with trips, planned swaps or both. Only days with both had a needed start (81 of 3,000, see the first item for the owner).
- The same log twice, a demand file from a pipe, stray quotes and commas, more time formats, a repeated option, and exports that each have their own opening rows.
- 20 chillers with a tenth of their runs tripping. Ten years took 16 s with hourly readings and 27 s with one a minute, and a year with one every 5 seconds took 12 s.

Below, chillers are of 1000 TR with no valves or pumps unless it says otherwise, and `CA` is the compressor of A. Rows are on 2026-07-14, with `--hold 24h`. No row is missing from any bug's log.

### Bugs, worst first
**1. A restart that is requested between a trip and its compressor's stop invents a run, which changes another start's verdict.** The demand is 800 TR at 00:00 and 1500 TR at 10:10. The log is `08:00 CA start`, `10:00:00 A trip`, `10:00:20 A start`, `10:00:30 CA stop`, `10:05 CA start`, `10:10 CB start`, `12:00 CB stop`, `13:00 CA stop`.

- *Right answer:* one trip, A's restart as its replacement, and B needed, since the demand rose. NOTES.md says that further stops within `--sequence-limit` of a trip "are part of it". That is what it prints if the request is at 10:00:40.
- *It printed:* `gap in the logs: no start, so it may have run since 10:00:20` and a `stop` for A. B is then `start: swap, took over from A (stopped 10:00:30)`, so the added demand isn't counted.
- It also hides a restart that fails. With `11:00 CB start` in place of the last four rows, it prints a second gap and `Failed starts: 0`, where the later request gives 1.

**2. A start request between a stop request and its compressor's stop makes that stop "missing", and hides a failed start.** The demand is 800 TR. The log is `08:00 CA start`, `10:00:00 A stop`, `10:00:20 A start`, `10:00:30 CA stop`, `11:00 CB start`, as when an operator takes back a stop too late.

- *Right answer:* an ordinary stop, and a failed start that timed out. NOTES.md only doubts a stop request "that its compressor's stop doesn't follow within `--sequence-limit`", and this one follows in 30 seconds. That is what it prints if the start request is at 10:00:40.
- *It printed:* `gap in the logs: no stop after its stop request`, though the same timeline has `stop after 2h00m`, `requested 10:00:00`. The attempt is listed as another gap, with `Failed starts: 0`.
- It can change a verdict hours earlier. Add a repeated request, `08:00:05 A start`, and a run of B from 08:30 to 09:00. That run is undecided, where the later request gives UNNECESSARY.

**3. A needed start is put down to a trip that was replaced in full four hours earlier.** The demand is 800 TR at 00:00, 3800 TR at 12:00 and 800 TR at 18:00. `CA`, `CB` and `CC` are `running` at 00:00, and then come `01:00 CX start`, `02:00 CA trip`, `04:00 CB trip`, `04:05 CA start`, `06:00 CB start`, `08:00 CC trip`, `08:05 CD start`, `20:00 CX stop`.

- *Right answer:* X is needed. At 12:00, A and B are back and D has replaced C, so the others have the same 3000 TR as before any trip. By NOTES.md a trip's capacity is missing "until its replacement's compressor comes on", and not while its chiller runs again. X is needed if either the four rows from 02:00 to 06:00 or the two from 08:00 are left out. README.md's "whichever is less" can be read to allow this, so that line may need to change too.
- *It printed:* `start: replacement, stood in for C (tripped 08:00:00)` and `the others only fell short because of a trip, at 12:00:00`, though it also says that D took over from C at 08:05.

**4. A run that begins and ends at one logged time is listed backwards.** This is minor. The log is `10:00 CA start`, `10:00 CA trip`. It turned up in 20 of the simulated logs that were kept to the minute.

- *Right answer:* the start and then the trip. NOTES.md takes starts before stops, and a trip that is followed by a start is how a restart is shown.
- *It printed:* `TRIP after 0s` and then `start: needed`, so the last word on A is that it started.

### For the owner to decide
Each of these was seen, and follows README.md or NOTES.md or falls between their rules.

*A start that made good a trip is counted as added demand, against the spirit of rule 3:*
- **A planned swap takes the trip, and the real replacement is needed.** At a flat 1800 TR, A and D are running, and A trips at 09:58. B is requested at 10:00 to relieve D, which stops at 10:10. A is restarted at 10:30, and is needed. If B is requested at 09:57, they are a swap and a replacement.
- **A standby is requested two seconds before the trip's row.** At 800 TR, B is requested at 09:59:58 and A trips at 10:00. C starts at 10:40 for a rise to 1500 TR. B is needed and C is the replacement, which is the wrong way round.

*A failed start that never happened:*
- A retry that is requested before the last sequence's valves have closed fails on that closing, "at the compressor", and the start that follows has no request. That is the first review's bug 3 without the tie. The sample's valves take three minutes to close.
- So does a restart that is requested between a chiller's `trip` row and its compressor's own, 30 seconds apart. NOTES.md gives such a row both to the trip and to the attempt.
- If each export begins with the `close` rows that README.md advises, one at midnight fails an attempt that was requested at 23:59:40. An `open` row there for a running chiller puts its whole run in doubt.

*Others:*
- A chiller that is stopped and started again five minutes later is needed, and so added demand, at a flat 800 TR.
- A stop request that is taken back, with the compressor never stopping, leaves the rest of the run in doubt, even after a `running` row two days later.
- A pump that trips two seconds before its compressor appears nowhere. The trip's entry can show another chiller's pump going off in its place.
- `--capacity` given twice uses only the last file, with no warning. With an empty second file, the sample's needed run at 08:10 is UNNECESSARY again.
- A plant file can name one bank twice, as in `P1|P2 P1|P2` for a chiller that needs both pumps. One pump then does for both, and the stall is put at the compressor.
- A stray `"` that begins a cell in an ignored column swallows the rows up to the next `"` that ends one. A compressor start went missing that way, with no warning.

## Since those reviews
The first review's bugs 1 and 3 are fixed, and so are the second's bugs 1 to 3, the repeated `running` row of a pump, and the retry that is requested before the valves have closed. The first review's bug 2 and the second's bug 4 are still open.
