// The search for the best line with a cable, in one direction and on one heading. A line's `lane`
// is the first of the block that it runs down.
part proofs/sweeps

import ../rates { Pace, Rate, Span, beats, is_below, is_within }
import ./footprints { Footprint, clipped, on_grid }
import ./marks { Mark, yields }
import ./totals { Totals }

// Where one range's readings fall, and what they'd gain there.
pub data Sweep { footprint: Footprint, totals: read Totals }
pub data Sweeps { near: Sweep, middle: Sweep, far: Sweep }

// On a line of fewer cells than this, the range covers nothing.
fn Sweep.shortest(self) -> Size { @footprint.start - @footprint.end + 1 }

// The first and the end of the grid's lanes that the range covers.
inline fn Sweep.lanes(self, lane: Int) -> (Size, Size) {
  (
    on_grid(lane + @footprint.first_lane, @totals.lanes),
    on_grid(lane + @footprint.end_lane, @totals.lanes),
  )
}

// The lines of at least `shortest` cells, credited only in the ranges that cover something on all
// of them. That makes their gain the difference of two totals. `places` is where they need marks.
data Tier { shortest: Size, places: List<Int> }

// Whether the range's first or last step is on the grid, for a tier's shortest line from `at`.
fn Sweep.needs_mark(self, shortest: Size, at: Int) -> Bool {
  @shortest() <= shortest
    and (0 <= at + @footprint.start < @totals.steps
      or 0 < at + shortest + @footprint.end <= @totals.steps)
}

// A line is better without a first or last cell that adds nothing, so a grid that's much shorter
// than the cable needs only a few marks.
fn Sweeps.tier(self, shortest: Size) -> Tier {
  claim result.shortest == shortest
  claim if @are_on_one_grid() { @has_its_places(result) }

  all = [@near, @middle, @far]
  first = min(@near.footprint.end, min(@middle.footprint.end, @far.footprint.end))
  last = max(@near.footprint.end, max(@middle.footprint.end, @far.footprint.end))
  var places = List<Int>()
  for at in -last - shortest..@near.totals.steps - first {
    invariant every j in 0..places.size {
      places[j] < at and every i in 0..j { places[i] < places[j] }
    }

    invariant every place: Int {
      if place < at and @changes_at(shortest, place) { places.has(place) }
    }

    if all.any(sweep => sweep.needs_mark(shortest, at)) { places.push(at) }
  }

  Tier { shortest, places }
}

// The longest lines come first, since they win ties. A later tier has them too, but credits them
// with less, so only its shorter lines can do better.
fn Sweeps.tiers(self) -> List<Tier> {
  claim if @are_on_one_grid() { @has_tiers(result) }

  var lengths = [@near.shortest(), @middle.shortest(), @far.shortest()].sorted().reversed()
  lengths.dedup()
  lengths.map(shortest => @tier(shortest))
}

// Adds the range's totals to a line's marks, if the tier credits it.
fn Sweep.add_to(self, edit marks: [Mark], shortest: Size, lane: Int) {
  claim every i in 0..marks.size { @is_added(marks[i], (old marks)[i], shortest, lane) }

  if shortest < @shortest() { return }
  (first_lane, end_lane) = @lanes(lane)
  for edit mark in marks {
    start = on_grid(mark.at + @footprint.start, @totals.steps)
    end = on_grid(mark.at + shortest + @footprint.end, @totals.steps)
    mark.start_total += @totals.before(first_lane, end_lane, start)
    mark.end_total += @totals.before(first_lane, end_lane, end)
  }
}

fn Sweeps.marks_of(self, tier: Tier, lane: Int) -> List<Mark> {
  claim @are_marks_of(result, tier, lane)

  var line = tier.places.map(at => Mark { at, start_total: 0, end_total: 0 })
  @near.add_to(edit line, tier.shortest, lane)
  @middle.add_to(edit line, tier.shortest, lane)
  @far.add_to(edit line, tier.shortest, lane)
  line
}

fn Sweeps.best_in(self, tier: Tier, lane: Int, pace: Pace, floor: Rate) -> Span? {
  proved require @are_sound() and @has_its_places(tier) and floor.gain >= 0
  claim if result is some(span) {
    span.end - span.start >= tier.shortest
      and has_rate(span, @tier_gain(tier.shortest, lane, span.start, span.end), pace)
      and beats(span.rate, floor)
  }

  claim @tier_yields(tier.shortest, lane, pace, floor, result)

  line = @marks_of(tier, lane)
  best = marks.best_span(line, tier.shortest, pace, floor)
  proof @marks_are_enough(line, tier, lane, pace, floor, best)
  best
}

// Returns the best span on one lane, or none if no span beats `floor`.
fn Sweeps.best_on(self, lane: Int, tiers: [Tier], pace: Pace, floor: Rate) -> Span? {
  proved require @are_sound() and @has_tiers(tiers) and floor.gain >= 0
  claim if result is some(span) { @is_true(lane, span, pace) and beats(span.rate, floor) }
  claim @lines_yield(1, lane, pace, floor, result)

  var best: Span? = none
  for i, tier in tiers {
    // The best so far comes before every line that's long enough for an earlier tier.
    invariant if i > 0 { @lines_yield(tiers[i - 1].shortest, lane, pace, floor, best) }

    better = @best_in(tier, lane, pace, best?.rate else floor)
    proof @next_tier(tiers, i, lane, pace, floor, best, better)
    best = better else best
  }

  proof @last_tier(tiers, lane, pace, floor, best)
  best
}

// Whether a line covers just what the one below it does, as most do under a swath that's much wider
// than the grid.
fn Sweeps.repeats(self, lane: Int) -> Bool {
  claim if result {
    every start: Int, end: Int { @gain(lane, start, end) == @gain(lane - 1, start, end) }
  }

  @near.lanes(lane) == @near.lanes(lane - 1)
    and @middle.lanes(lane) == @middle.lanes(lane - 1)
    and @far.lanes(lane) == @far.lanes(lane - 1)
}

// The first and the end of the lanes from which a range reaches the grid.
fn Sweeps.lanes_in_reach(self) -> (Int, Int) {
  claim every lane: Int, start: Int, end: Int {
    if @are_on_one_grid() and not (result.0 <= lane < result.1) { @gain(lane, start, end) == 0 }
  }

  (near, middle, far) = (@near.footprint, @middle.footprint, @far.footprint)
  first = 1 - max(near.end_lane, max(middle.end_lane, far.end_lane))
  end = @near.totals.lanes - min(near.first_lane, min(middle.first_lane, far.first_lane))
  (first, end)
}

// Returns the lane and the span of the best line, or none if no line beats `floor`.
pub fn Sweeps.best_line(self, pace: Pace, floor: Rate) -> (Int, Span)? {
  proved require @are_sound() and floor.gain >= 0
  claim if result is some((lane, span)) {
    @is_true(lane, span, pace) and beats(span.rate, floor) and @wins_ties(lane, span, pace)
  }

  claim every lane: Int {
    @none_beats(lane, pace, if result is some((_, span)) { span.rate } else { floor })
  }

  tiers = @tiers()
  (first, end) = @lanes_in_reach()
  var best: (Int, Span)? = none, rate = floor
  for lane in first..end {
    invariant if best is some((best_lane, span)) {
      rate == span.rate
        and @is_true(best_lane, span, pace)
        and beats(rate, floor)
        and @wins_ties(best_lane, span, pace)
    } else {
      rate == floor
    }

    invariant every lower: Int {
      if lower < lane { @none_beats(lower, pace, rate) }
    }

    if @repeats(lane) { continue }
    span = @best_on(lane, tiers, pace, rate) else continue
    proof @next_lane(lane, pace, rate, span)
    (best, rate) = ((lane, span), span.rate)
  }

  best
}

// ## What the claims mean

// What the range gains before a step, on the lanes that it covers.
pub spec fn Sweep.total(self, lane: Int, step: Int) -> Int {
  opaque
  @totals.total(
    clipped(lane + @footprint.first_lane, @totals.lanes),
    clipped(lane + @footprint.end_lane, @totals.lanes),
    clipped(step, @totals.steps),
  )
}

spec fn Sweeps.are_on_one_grid(self) -> Bool {
  @near.totals.lanes == @middle.totals.lanes
    and @near.totals.lanes == @far.totals.lanes
    and @near.totals.steps == @middle.totals.steps
    and @near.totals.steps == @far.totals.steps
}

pub spec fn Sweeps.are_sound(self) -> Bool {
  @are_on_one_grid()
    and @near.totals.never_fall()
    and @middle.totals.never_fall()
    and @far.totals.never_fall()
}

// The range covers at least one step of a line that has this many cells.
spec fn Sweep.fits(self, cells: Int) -> Bool { @footprint.start < cells + @footprint.end }

spec fn Sweep.start_total(self, shortest: Int, lane: Int, start: Int) -> Int {
  if @fits(shortest) { @total(lane, start + @footprint.start) } else { 0 }
}

spec fn Sweep.end_total(self, shortest: Int, lane: Int, end: Int) -> Int {
  if @fits(shortest) { @total(lane, end + @footprint.end) } else { 0 }
}

spec fn Sweeps.start_total(self, shortest: Int, lane: Int, start: Int) -> Int {
  @near.start_total(shortest, lane, start)
    + @middle.start_total(shortest, lane, start)
    + @far.start_total(shortest, lane, start)
}

spec fn Sweeps.end_total(self, shortest: Int, lane: Int, end: Int) -> Int {
  @near.end_total(shortest, lane, end)
    + @middle.end_total(shortest, lane, end)
    + @far.end_total(shortest, lane, end)
}

// What a tier credits a line with.
spec fn Sweeps.tier_gain(self, shortest: Int, lane: Int, start: Int, end: Int) -> Int {
  opaque
  @end_total(shortest, lane, end) - @start_total(shortest, lane, start)
}

pub spec fn Sweep.gain(self, lane: Int, start: Int, end: Int) -> Int {
  @end_total(end - start, lane, end) - @start_total(end - start, lane, start)
}

// What a line really gains.
pub spec fn Sweeps.gain(self, lane: Int, start: Int, end: Int) -> Int {
  opaque
  @near.gain(lane, start, end) + @middle.gain(lane, start, end) + @far.gain(lane, start, end)
}

spec fn Sweep.changes_at(self, shortest: Int, at: Int) -> Bool {
  @fits(shortest)
    and (0 <= at + @footprint.start < @totals.steps
      or 0 < at + shortest + @footprint.end <= @totals.steps)
}

spec fn Sweeps.changes_at(self, shortest: Int, at: Int) -> Bool {
  opaque
  @near.changes_at(shortest, at)
    or @middle.changes_at(shortest, at)
    or @far.changes_at(shortest, at)
}

spec fn Sweeps.has_its_places(self, tier: Tier) -> Bool {
  opaque
  (every j in 0..tier.places.size {
    every i in 0..j { tier.places[i] < tier.places[j] }
  })
    and every at: Int {
      if @changes_at(tier.shortest, at) { tier.places.has(at) }
    }
}

spec fn Sweep.has_tier(self, tiers: [Tier]) -> Bool {
  any i in 0..tiers.size { tiers[i].shortest == @footprint.start - @footprint.end + 1 }
}

spec fn Sweeps.has_tiers(self, tiers: [Tier]) -> Bool {
  @near.has_tier(tiers)
    and @middle.has_tier(tiers)
    and @far.has_tier(tiers)
    and every j in 0..tiers.size {
      @has_its_places(tiers[j])
        and tiers[j].shortest > 0
        and every i in 0..j { tiers[i].shortest >= tiers[j].shortest }
    }
}

spec fn Sweep.is_added(self, after: Mark, before: Mark, shortest: Int, lane: Int) -> Bool {
  after.at == before.at
    and after.start_total == before.start_total + @start_total(shortest, lane, before.at)
    and after.end_total == before.end_total + @end_total(shortest, lane, before.at + shortest)
}

spec fn Sweeps.are_marks_of(self, line: [Mark], tier: Tier, lane: Int) -> Bool {
  line.size == tier.places.size and every i in 0..line.size {
    line[i].at == tier.places[i]
      and line[i].start_total == @start_total(tier.shortest, lane, line[i].at)
      and line[i].end_total == @end_total(tier.shortest, lane, line[i].at + tier.shortest)
  }
}

spec fn has_rate(span: Span, gain: Int, pace: Pace) -> Bool {
  span.rate.gain == gain and span.rate.ticks == pace.turn + (span.end - span.start) * pace.per_cell
}

pub spec fn Sweeps.is_true(self, lane: Int, span: Span, pace: Pace) -> Bool {
  has_rate(span, @gain(lane, span.start, span.end), pace)
}

spec fn Sweeps.tier_yields(
  self,
  shortest: Int,
  lane: Int,
  pace: Pace,
  floor: Rate,
  best: Span?,
) -> Bool {
  opaque
  every start: Int, end: Int {
    if end - start >= shortest {
      yields(@tier_gain(shortest, lane, start, end), start, end, pace, floor, best)
    }
  }
}

spec fn Sweeps.lines_yield(
  self,
  shortest: Int,
  lane: Int,
  pace: Pace,
  floor: Rate,
  best: Span?,
) -> Bool {
  opaque
  every start: Int, end: Int {
    if end - start >= shortest {
      yields(@gain(lane, start, end), start, end, pace, floor, best)
    }
  }
}

pub spec fn Sweeps.none_beats(self, lane: Int, pace: Pace, rate: Rate) -> Bool {
  every start: Int, end: Int {
    if start < end { is_within(@gain(lane, start, end), end - start, pace, rate) }
  }
}

// Each line that would win a tie with this one is worse.
pub spec fn Sweeps.wins_ties(self, best_lane: Int, span: Span, pace: Pace) -> Bool {
  opaque
  every lane: Int, start: Int, end: Int {
    if start < end and (lane < best_lane or lane == best_lane and not span.wins_tie(start, end)) {
      is_below(@gain(lane, start, end), end - start, pace, span.rate)
    }
  }
}
