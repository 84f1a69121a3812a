# Reviews

## 2027-01-07, at 9750f9a
**No bug was found.** All of this was tried on the built server, with Postgres:

- README.md's examples, and 5,600 small random surveys against a new model that tries every line. Cells,
  patches, percentages and 22,000 plans or refusals all agreed, with and without a cable, and with
  targets on a figure and 0.001 to either side.
- Odd targets, times, numbers and names, pages of lists, and the routes as a stranger and in each role.
- 1,200 mixed calls from 24 callers at once, and killing the server during an upload. A recount of the
  readings matched after each. An upload whose token was revoked midway saved nothing.
- Grids of 4,000,000 cells at the limits of each value, twelve large plans at once, a body of exactly
  8 MiB, and full uploads into new, small and emptied databases. A pass of 8 million readings under
  399 rejections was loaded, rejected, restored and removed. The slowest of those calls took 13 s.

### For the owner to decide
None of these breaks a written rule, but each could hurt a user. The worst is first.

1. **Correcting a clock can bring rejected readings back, with no warning.** One cell requires 1 near
   reading. Load one at 10:00:00, and reject from 10:00:00 to 10:00:00, the times that the pass shows.
   The survey is at 0. Remove the pass and load it at 10:00:00.001, as README.md advises for corrected
   times. The survey is at 100, with no patches, and quality staff aren't told. Should a rejection
   follow its numbered shots, or should the removal warn of it?
2. **A pass that counts twice now raises the client's figure too.** One cell requires 2 near readings.
   Load shot 1 as `L`, and again 1 ms later as `L-fixed`. The survey is at 100, and has really got 50.
   New shot numbers, no numbers or renumbered channels do the same. README.md names this gap.
3. **A misspelt query name is ignored,** though one in a body gets 400. On an empty grid like README.md's,
   `cable-length=6000` gets 200 and a line that ends at x 1000, where `cable_length` ends it at 4000.
   Both promise the same readings. `drift=150` and `target=40` are dropped too. Should they get 400?
4. **Without a cable, `percent_after` can be far too high.** On that grid, `target_percent=85` gives two
   passes and promises 100. Loading what a 6,000 m cable would record on them gives 33.333. With
   `cable_length` and `tail_drift=150`, the plan promised 87.5 and gave 95.833. README.md warns of the cause.
5. **A plan may stop far short of its target, and only the last `percent_after` shows it.** With README.md's
   vessel, `target_percent=95` on an empty 10 km block ends at 10, by the default limit. On a 50 km block
   the highest limit reaches 20, so no request can say what the target would cost.

These are settled already, and behave as described. A diagonal hole across 40 cells gets ten passes and
907 minutes. The ends that a 50 km line leaves cost two more passes and 223 minutes. The largest plan
gets 504. Full uploads to 16 surveys at once kept a revocation waiting for 8 s.
