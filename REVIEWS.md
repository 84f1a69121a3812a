# Reviews

## 2027-01-08, at d1e14f6
**One bug was found.** This review looked where the one below didn't, on the built server with Postgres 15.

### Bug: rejecting a channel takes minutes, or fails, once earlier surveys have many rejections
The input is all sent through the API, starting with an empty database.

1. Add 12 surveys, and give each 3,000 rejections. They need no readings. Each rejection is of channel 1
   for 20 s, and no two share a time, even in different surveys. Wait 75 s.
2. Add a 13th, of 2,000 by 2,000 cells of 25 m. Load 200 passes of 2,000 numbered shots, 10 s apart and
   later than those rejections. Each shot has channels 1 to 3 on the grid, so there are 1.2 million readings.
3. Give it 3,000 such rejections too, spread evenly over its shots, which is 15 a pass. Wait 75 s.
4. Reject channel 2 from its first shot to its last, as quality staff would for a bad sensor. That's
   400,000 readings. A second later, upload one new reading. Then withdraw the rejection.

**The right answer** comes in seconds, as it does without step 1. The earlier surveys share no reading
or time with this one, and README.md says that rejecting four million readings takes half a minute.

**The program** took over 20 times as long, and the survey's uploads waited all that time:

| Input | Rejecting | The upload | Withdrawing |
|-|-|-|-|
| Without step 1 | 8 s | 7 s | 9 s |
| As above | 188 s | 187 s | 193 s |
| With 6,000 rejections in each survey | 279 s | 278 s | 272 s |

On that last database, after a restart, 100 more passes were loaded. Rejecting channel 3 of all 600,000
shots then got **503 after five minutes**, and saved nothing, so those readings still counted.

Running `analyze rejection` by hand brought the second row's rejection down to 31 s, but left the third's
at 261 s. The 503 came after that too. Showing a pass is also slow: one of 70,000 readings, each in its
own shot, took 35 s, with 3,500 rejections in its survey and 40,000 in an earlier one.

### Also tried, with no bug
- Cutting the database connection before and after each statement of an upload, removal, rejection,
  withdrawal, patch list and plan, in 262 runs. Each reply was true of what was saved, each change was
  made once after a retry, and a recount matched.
- Reading patches, plans and a pass while a whole grid was rejected and restored. None of 1,500 replies
  showed half of a change.
- Uploads while 40 plans or 60 patch lists ran on the largest grid. All got 200, and the server took 5 GB.
- A full upload after small ones, one of 201,000 channels, one that took 329 s to arrive, and callers
  who hung up during or after the body.
- One survey with 14 million readings in 100 passes, and 40,000 rejections. No call took over 3 s.
- Upgrading a database from 220a624, before shots had numbers, with both builds running on it.
- Repeated JSON keys and query names, bodies that are cut short, doubled, gzipped or not UTF-8, times finer
  than a microsecond, and one survey's pass or rejection asked for through another.

The five points for the owner, below, are still open.

## 2027-01-07, at 9750f9a
**No bug was found.** All of this was tried on the built server, with Postgres:

- README.md's examples, and 5,600 small random surveys against a new model that tries every line. Cells,
  patches, percentages and 22,000 plans or refusals all agreed, with and without a cable, and with
  targets on a figure and 0.001 to either side.
- Odd targets, times, numbers and names, pages of lists, and the routes as a stranger and in each role.
- 1,200 mixed calls from 24 callers at once, and killing the server during an upload. A recount of the
  readings matched after each. An upload whose token was revoked midway saved nothing.
- Grids of 4,000,000 cells at the limits of each value, twelve large plans at once, a body of exactly
  8 MiB, and full uploads into new, small and emptied databases. A pass of 8 million readings under
  399 rejections was loaded, rejected, restored and removed. The slowest of those calls took 13 s.

### For the owner to decide
None of these breaks a written rule, but each could hurt a user. The worst is first.

1. **Correcting a clock can bring rejected readings back, with no warning.** One cell requires 1 near
   reading. Load one at 10:00:00, and reject from 10:00:00 to 10:00:00, the times that the pass shows.
   The survey is at 0. Remove the pass and load it at 10:00:00.001, as README.md advises for corrected
   times. The survey is at 100, with no patches, and quality staff aren't told. Should a rejection
   follow its numbered shots, or should the removal warn of it?
2. **A pass that counts twice now raises the client's figure too.** One cell requires 2 near readings.
   Load shot 1 as `L`, and again 1 ms later as `L-fixed`. The survey is at 100, and has really got 50.
   New shot numbers, no numbers or renumbered channels do the same. README.md names this gap.
3. **A misspelt query name is ignored,** though one in a body gets 400. On an empty grid like README.md's,
   `cable-length=6000` gets 200 and a line that ends at x 1000, where `cable_length` ends it at 4000.
   Both promise the same readings. `drift=150` and `target=40` are dropped too. Should they get 400?
4. **Without a cable, `percent_after` can be far too high.** On that grid, `target_percent=85` gives two
   passes and promises 100. Loading what a 6,000 m cable would record on them gives 33.333. With
   `cable_length` and `tail_drift=150`, the plan promised 87.5 and gave 95.833. README.md warns of the cause.
5. **A plan may stop far short of its target, and only the last `percent_after` shows it.** With README.md's
   vessel, `target_percent=95` on an empty 10 km block ends at 10, by the default limit. On a 50 km block
   the highest limit reaches 20, so no request can say what the target would cost.

These are settled already, and behave as described. A diagonal hole across 40 cells gets ten passes and
907 minutes. The ends that a 50 km line leaves cost two more passes and 223 minutes. The largest plan
gets 504. Full uploads to 16 surveys at once kept a revocation waiting for 8 s.
