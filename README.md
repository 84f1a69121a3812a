# Holes in a Seabed Survey

A survey vessel maps the rock beneath the seabed by recording echoes on long towed cables. This HTTP
service tells its crew where the survey still has holes, and which extra passes would fill them most
quickly. It keeps its data in Postgres.

## The words that it uses
- A **pass** is one run of the vessel along a line. On the way it fires a sound source every few
  seconds, and each firing is a **shot**.
- A **channel** is one sensor on a cable. Its distance from the source is its **offset**, which puts it
  in one of the cable's three **ranges**: near, middle or far.
- A **reading** is what one channel recorded of one shot. Its `x` and `y` are the point that was sounded.
- A **survey** is a grid of **cells**, each of which requires so many readings from each range.
- **Navigators** load the readings, and **quality staff** reject noisy ones. They reject a **stretch**,
  which is a span of time on some or all of the channels. A reading is **accepted**, and counts in its
  cell, if it's on the grid and in no rejected stretch.
- A cell's **shortfall** is the readings that it still lacks, in each range. A surplus in one range
  never makes up for another. A cell that lacks any is **deficient**.
- A **patch** is a hole in the survey. It's made of deficient cells that are joined by their edges, and
  not just at a corner. A new survey has no readings, so it's one large patch.
- A **proposal** is a straight extra pass. The **swath** is the width of the strip that it sounds.

Lengths are in metres, with up to three decimals. Columns count along x and rows along y, from 0.

## Running it
This builds the server, and starts it on a new, empty database for trying things out. Postgres 14 or
later has to be installed.

    stet build
    export ADMIN_TOKEN=$(openssl rand -hex 16)
    DATA=$(mktemp -d) sh kit/bin/with-database tmp/main &

To use a database of your own, start it like this instead. It creates its own tables.

    DATABASE_URL=postgres://user:password@localhost/seabed tmp/main

It prints `ready` once it's listening, which is on 127.0.0.1:8080 unless you set HOST or PORT. HOSTS
lists any other names that it's called by.

ADMIN_TOKEN signs in as account 1, and no route can end it. **To change it,** set a new value and
restart every copy of the server. Tokens that were issued go on working, so after a leak, look through
`GET /accounts` and replace or revoke each account's token too, including account 1's.

## An example
Run these in the same shell, which has to be bash. They need curl and jq, and each is followed by
what it prints.

The admin adds a navigator and one of the quality staff, and gives each a token.

```sh
api() { curl -s "127.0.0.1:8080$2" -H "Authorization: Bearer $1" "${@:3}"; echo; }

api $ADMIN_TOKEN /accounts --json '{"name": "nils", "role": "navigator"}'
api $ADMIN_TOKEN /accounts --json '{"name": "kari", "role": "quality"}'
NILS=$(api $ADMIN_TOKEN /accounts/2/token -X POST | jq -r .token)
KARI=$(api $ADMIN_TOKEN /accounts/3/token -X POST | jq -r .token)
```
```json
{"id":2,"name":"nils","role":"navigator"}
{"id":3,"name":"kari","role":"quality"}
```

The admin then adds a survey of two columns and three rows. The middle range begins at an offset of
2,000 m and the far one at 4,000 m, and each cell requires one reading from each range.

```sh
api $ADMIN_TOKEN /surveys --json '{"name": "Troll",
  "grid": {"origin_x": 0, "origin_y": 0, "cell_width": 1000, "cell_height": 100, "columns": 2, "rows": 3},
  "cable": {"middle_from": 2000, "far_from": 4000},
  "required": {"near": 1, "middle": 1, "far": 1}}' | jq -c '{id, name}'
```
```json
{"id":1,"name":"Troll"}
```

Nils loads a pass whose two shots fill row 0.

```sh
api $NILS /surveys/1/passes --json '{"name": "L101", "shots": [
  {"number": 1, "fired_at": "2027-01-07T10:00:00Z", "readings": [
    {"channel": 1, "x": 900, "y": 50, "offset": 150},
    {"channel": 2, "x": 500, "y": 50, "offset": 3000},
    {"channel": 3, "x": 100, "y": 50, "offset": 5000}]},
  {"number": 2, "fired_at": "2027-01-07T10:07:00Z", "readings": [
    {"channel": 1, "x": 1900, "y": 50, "offset": 150},
    {"channel": 2, "x": 1500, "y": 50, "offset": 3000},
    {"channel": 3, "x": 1100, "y": 50, "offset": 5000}]}]}'
```
```json
{"pass":{"id":1,"name":"L101"},"added":6,"repeated":0,"outside_grid":0}
```

Kari hears noise on channel 3 during the second shot, and rejects that stretch. It has one reading.

```sh
api $KARI /surveys/1/rejections --json '{"reason": "swell noise", "stretch": {
  "first_shot": "2027-01-07T10:05:00Z", "last_shot": "2027-01-07T10:10:00Z",
  "first_channel": 3, "last_channel": 3}}' | jq -c '{id: .rejection.id, readings}'
```
```json
{"id":1,"readings":1}
```

That leaves one hole of five cells. It has rows 1 and 2, and the cell that lost its far reading.

```sh
api $NILS /surveys/1/patches | jq -c 'del(.items), .items[]'
```
```json
{"total_patches":1,"deficient_cells":5,"percent_complete":27.777}
{"first_cell":{"column":1,"row":0},"cells":5,"bounds":{"first":{"column":0,"row":0},"last":{"column":1,"row":2}},"shortfall":{"near":4,"middle":4,"far":5}}
```

Nils describes the vessel, and asks for a plan. Two passes would fill the empty rows, and a shorter
one would replace the rejected reading.

```sh
VESSEL='knots=4.5&turn_minutes=90&swath=100&near=1&middle=1&far=1'
api $NILS "/surveys/1/proposals?$VESSEL" | jq -c '.items[] | {start, "end": .end, removes, minutes, percent_after}'
```
```json
{"start":{"x":0,"y":150},"end":{"x":2000,"y":150},"removes":{"near":2,"middle":2,"far":2},"minutes":104.399,"percent_after":61.111}
{"start":{"x":0,"y":250},"end":{"x":2000,"y":250},"removes":{"near":2,"middle":2,"far":2},"minutes":104.399,"percent_after":94.444}
{"start":{"x":1000,"y":50},"end":{"x":2000,"y":50},"removes":{"near":0,"middle":0,"far":1},"minutes":97.199,"percent_after":100}
```

That plan takes the readings to fall under the vessel. With the cable's length, each line runs on for
3 km, until the tail has passed the last cell. With a target of 90%, the third pass isn't needed.

```sh
api $NILS "/surveys/1/proposals?$VESSEL&cable_length=6000&target_percent=90" |
  jq -c '(.items[] | {heading, start, "end": .end, minutes, percent_after}), {target_reached, remaining}'
```
```json
{"heading":"forward","start":{"x":0,"y":150},"end":{"x":5000,"y":150},"minutes":125.997,"percent_after":61.111}
{"heading":"forward","start":{"x":0,"y":250},"end":{"x":5000,"y":250},"minutes":125.997,"percent_after":94.444}
{"target_reached":true,"remaining":{"near":0,"middle":0,"far":1}}
```

## Routes
Anyone with a token may use a GET under /surveys. The name of a survey, an account or a pass has 1 to
100 characters, and can't begin or end with a space, a tab, a carriage return or a line feed.

| Route | Who | What it does |
|-|-|-|
| `GET`, `POST /accounts` | admin | Lists or adds accounts. A role is `navigator`, `quality` or `admin` |
| `POST`, `DELETE /accounts/:id/token` | admin | Replaces or revokes an account's issued token. Revoking gets 204, or for account 1, 200 with `{"admin_token_still_works": true}` |
| `POST /surveys` | admin | Adds a survey of up to 4,000,000 cells |
| `GET /surveys`, `/surveys/:s` | | Shows surveys |
| `POST /surveys/:s/passes` | navigator | Loads up to 8 MiB of readings. Send a longer pass in pieces, under one name |
| `GET /surveys/:s/passes`, `…/passes/:id` | | Lists passes, or says how many of one's readings are accepted, rejected and outside the grid |
| `DELETE /surveys/:s/passes/:id` | navigator | Removes a pass and frees its shot numbers, so that it can be loaded with corrected positions or times. Its rejections hold their shots |
| `POST /surveys/:s/rejections` | quality | Rejects a stretch of time, on all channels or from `first_channel` to `last_channel` |
| `DELETE /surveys/:s/rejections/:id` | quality | Withdraws a rejection |
| `GET /surveys/:s/rejections` | | Lists rejections |
| `GET /surveys/:s/cells` | | Shows counts and shortfalls, for `columns` by `rows` cells (50 each, up to 200) from `column` and `row` |
| `GET /surveys/:s/patches` | | Lists patches, worst first, and says how complete the survey is |
| `GET /surveys/:s/patches/:column/:row` | | Outlines the patch that has a cell, as runs of cells along its rows |
| `GET /surveys/:s/proposals` | | Ranks extra passes, up to a target if there is one |
| `GET /healthz` | anyone | Says whether the server is up |

Patches and runs are paged by `skip` and `limit`. Other lists take a `limit`, and the last page's
`next` as `after`. The greatest `limit` is 100 for accounts, surveys and rejections, 1,000 for passes,
and 10,000 for patches and runs.

A name that a route doesn't take, in the query or the body, gets 400 `unknown_name` with that name as
`field`, even if its value is empty. Only `/healthz` ignores its query.

## Loading passes

### Shot numbers
Give each shot its `number` from the vessel's files, from 0 to 1,000,000,000, so that a pass whose
clock was corrected isn't counted twice. In one pass, a number has one time and a time has one number,
or the upload gets 409 `shots_differ`. Remove the pass before you load corrected times. Every shot in
a pass has a number or none has, or the upload gets 409 `numbers_mixed`. A shot's channels may come in
several pieces.

**A pass still counts twice** if its channels are renumbered, or if its times change and it has either
no numbers, new numbers or a new name.

### Correcting a clock
Rejections go by time, so they don't move with a pass. Instead, when a pass is removed, each rejection
*holds* those of its numbered shots that are within the rejection's times. It holds them by survey, pass
name and shot number, until it's withdrawn. An upload gets 409 `was_rejected` if it would add a reading
of a held shot, on one of that rejection's channels, and no rejected stretch has the reading. That's so
outside the grid too. The message names the shot, the channel and the rejection.

1. The navigator removes the pass.
2. Quality staff reject each of its noisy stretches again, at the corrected times. If the readings
   were good after all, they withdraw the old rejection instead.
3. The navigator loads the pass with corrected times, under the same name, numbers and channels.
4. Quality staff may then withdraw the old rejection, which would still reject any reading at its times.

Counts go by time alone. Quality staff may withdraw the corrected stretch later, and its readings then
count, even if the old rejection still stands.

**This doesn't protect** a pass with no numbers, new numbers, new channels or a new name, or one that was
removed before the server had holds.

## How complete a survey is
The lists of patches and of proposals both have `percent_complete`. It's the share of its required
readings that the survey has, over all cells and ranges, rounded down to three decimals. Only accepted
readings count, and a surplus adds nothing, so it's 100 only when no cell lacks anything.

## Proposals
Proposals are ranked by the shortfall that they remove per minute of sailing. Each is the best on the
gaps that the ones before it would leave. A request describes the vessel, and needs the values in the
first four rows.

| Value | What it is |
|-|-|
| `knots` | The vessel's speed |
| `turn_minutes` | The time that each pass costs, on top of its time on the line |
| `swath` | The width of the strip that a pass sounds |
| `near`, `middle`, `far` | The readings that a pass adds to each cell under it |
| `direction` | `along_rows` or `along_columns`. If it's left out, both are allowed |
| `limit` | The most proposals to list. It's 10 by default, and up to 100 |

A proposal has its `rank` and `direction`, and the vessel's own `start` and `end`, in the order sailed.
It has the rectangle of cells that it `covers`, the shortfall that it `removes`, its `minutes` and its
`removed_per_minute`. Its `percent_after` is how complete the survey would be once it and those before
it were sailed. The plan has the survey's `shortfall`, and what the listed proposals would leave
`remaining`.

### Stopping at a target
If the vessel may leave at an agreed percentage, add a `target_percent`, with or without a cable. It's
above 0 and at most 100, with up to three decimals.

The list ends with the first proposal that reaches the target, which isn't shortened, and is empty if
the survey is there already. It still ends at `limit`, or when no pass would help, so look at
`target_reached`. That's true if the survey is at the target, or the listed proposals would bring it
there, and is left out if there's no target.

### Allowing for the cable
Readings fall up to half a cable behind the vessel, and a current pushes them aside. **Without
`cable_length`, a proposal takes them to fall under the vessel, and promises more than it will gain.**

| Value | What it is |
|-|-|
| `cable_length` | The last channel's offset, from the survey's `far_from` to 100,000. The other two need it. With it, neither it nor `swath` may be over 4,000 times a cell's shorter side |
| `heading` | `forward`, towards higher x or y, or `backward`. If it's left out, both are allowed |
| `tail_drift` | How far the tail is pushed towards higher y on a pass along rows, or higher x along columns, on either heading. It's 0 by default, and at most half of `cable_length` either way. Unless it's 0, it needs a `direction` |

The channel at offset `o` sweeps a strip as long as the line and `swath` wide, which lies `o / 2` astern
and `tail_drift × o / (2 × cable_length)` aside. A range covers a cell if the strips of both of its ends
hold all of it. If no range could cover any cell, the request gets 400 `swath_too_narrow`.
**Partly covered cells earn nothing, so plan again after each pass.**

A proposal with a cable also has its `heading` and `covers_by_range`. That shows what each range covers,
even where nothing is lacking or added, and is null for one that covers nothing. `covers` is then the
smallest rectangle around the three.

The best line may leave the grid's ends for later passes, since it earns less per minute while only
some of its ranges are over the grid. On an empty grid 50 km long, with a 6,000 m cable, it goes from
2 km to 51 km, and leaves 2 km of each range.

## How long things take
These were timed on four cores, on the largest grid, which is 2,000 by 2,000 cells of 25 m.

| Call | Time |
|-|-|
| A full upload | 4 s |
| The list of patches | 2 s |
| Each proposal with no cable | 0.1 s |
| Ten proposals with a 6,000 m cable | 2.4 s with no readings, and 3.4 s with one in every cell |
| A hundred of those | 26 s |
| Rejecting four million readings | Half a minute, while the survey's other changes wait |
| Rejecting one channel of 400,000 shots, in a survey with 3,000 rejections | 8 s, or 10 s after 12 other surveys with as many |

- A request for proposals gets 504 after two minutes. With a cable and a swath of 100 km each, the
  largest grids take up to 2.5 s a proposal, so ask for 40 at most there.
- A change has five minutes. That's enough to remove a pass of roughly 70 million readings, going by
  the 90 s that 23 million took, so load a longer line as several passes.
- Large changes to ten or more surveys at once can take the database's connections, and keep other
  callers out.

## What's proved, and what's only tested
The proofs cover every input on which the code returns an answer. They don't show that it never
panics, or how long it takes. `stet prove --list-claims` lists them.

The rules below are proved of the code that works each answer out. **What goes into that code and comes
out of it is only tested:** reading or refusing a request, handing on its values, fetching the survey
and its counts, saving, and putting the answer in the reply.

**Readings.** A point on the grid is given the one cell that holds it, and an offset its one range.
Each of an upload's readings is picked to be added once, unless it was found to be stored already.
Finding the stored ones is only tested, though the database also refuses a second copy. A repeat is
known by its time and channel, so nothing is proved of a pass that's sent again with those changed.

**Shot numbers.** An upload that mixes numbered and unnumbered shots is caught, with no false alarms.
No reading is added until all of the upload's numbers have passed the check for clashes. Shots with no
readings are ignored. It's only tested that the check finds each clash, and that a pass stays numbered
or unnumbered from one upload to the next. The database also refuses to store a second time for a
number, or a second number for a time.

**Held shots.** No pass is deleted until the step that holds its shots has run, in the same transaction.
No reading is added until it has passed the check against held shots. It's only tested that the step
holds the right shots, and that the check refuses just the right readings.

**Counts.** It's only tested that the stored counts are right, and a running server doesn't check them.
That includes leaving out rejected readings. What's proved is the order of the steps: each upload,
removal, rejection and withdrawal adjusts the counts once, for its own readings, after locking the
survey. It adds after readings are let in, and subtracts before they're taken out. The compiler lets
only src/coverage.stet write readings, rejections and counts.

**Shortfall.** A cell's shortfall is worked out for each range alone, and the cell lacks nothing just
when each range has enough. The rules below take each cell's shortfall as given.

**Patches.**
- Every deficient cell is in exactly one patch, with just the deficient cells that it's joined to by
  their edges. No other cell is in any.
- A patch's first cell, number of cells, bounds and shortfall are those of its cells.
- The list goes from the patch that lacks the most, and ties go by their first cells.
- An outline's runs have each of its patch's cells once, and no other. How they're cut up and
  ordered is only tested.

**Proposals with no cable.** These take the readings to fall under the vessel.
- Each is on the grid, in an allowed direction, covers as many rows or columns as the swath can, and
  removes something.
- On the gaps that the earlier ones leave, no rectangle of cells that fits under the swath in an
  allowed direction would remove more per minute. Ties go as NOTES.md says.

**Proposals with a cable.** These take the cable to be straight, with the drift that was given.
- Each is in an allowed direction and heading, runs down as many whole rows or columns as fit under
  the swath, and removes something.
- A range is credited only for the cells that it covers, and every channel of the range passes over
  the whole of each. The rectangle that's worked out for a range has just those cells.
- On the gaps that the earlier ones leave, no allowed line, on the grid or off it, would remove more
  per minute. Ties go as NOTES.md says.

**Both kinds of proposal.**
- Each is credited with just what it fills of the gaps that the earlier ones leave. In each range, the
  credits and the remaining shortfall add up to the shortfall at the start.
- The rate never rises down the list, which stops only at the limit, at the target, or when no pass
  would help.
- A line's ends are worked out in the order sailed, and are exact or half a millimetre aside.

Each pass is the best next one, but the list as a whole may not be the quickest way to a target.
The reply's `covers`, `minutes` and `removed_per_minute` are only tested, and so is `swath_too_narrow`.

**Progress and targets.**
- `percent_complete` is the share of the required readings that aren't lacking, rounded down. It's 100
  just when no cell lacks anything.
- Each `percent_after` is that share on the gaps left by its proposal and the earlier ones.
- No pass is proposed once the target is reached.
- The list with a target is the start of the list without one, or all of it.
- The check of a figure against a target is exact. That `target_reached` is that check, on the gaps
  that the whole list leaves, is only tested.

**Roles.** The check for a navigator passes every caller with that role, and no other. So does the
check for quality staff. The compiler lets passes and readings be written only after the first check,
and rejections only after the second. Finding a token's role is only tested, and so is keeping the
admin's routes to admins.

The tests also check these things:
- The counts in the database agree with a model, over random uploads, rejections and removals. They
  stay right through races, crashes and lost replies.
- The counts agree with a recount at every commit, while generated requests try each route. That test
  finds routes by itself, so it covers any that are added later.
- A numbered pass counts once, when pieces on different clocks are sent at the same time.
- No upload brings back a rejected reading of a numbered pass, over random clock corrections.
- The counts and the shot numbers stay right when two copies of the server race (test/two_copies.py).
- A revocation gets 204 just when no token is left that signs in as that account.
- The admin is still served while 20 calls to any one route wait for the readings.
- No route saves anything for a token that was revoked or replaced while it waited.
- The patches and the proposals agree with slow models.
- The routes read the right values and give the right replies, page by page. No reply has a token's hash.
- Each route takes its own query names, and refuses the others.
- The largest inputs work (test/largest.py, slow/full_grid.py and slow/long_cable.py).
- Other surveys' rejections don't slow a survey's calls. test/other_surveys.py counts the rows that
  they read, and slow/earlier_surveys.py times them. Both need psql.
- The example above prints what it shows (test/readme.py).

To run the proofs and the tests, use `stet prove` and `stet test --scripts`. AGENTS.md is a guide to the
code, and NOTES.md has the finer rules.
