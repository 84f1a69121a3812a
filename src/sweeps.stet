// The search for the best line with a cable, in one direction and on one heading. A line's `lane`
// is the first of the block that it runs down.
import ./footprints { Footprint, on_grid }
import ./marks { Mark }
import ./spans { Pace, Rate, Span }
import ./totals { Totals }

// Where one range's readings fall, and what they'd gain there.
pub data Sweep { footprint: Footprint, totals: read Totals }
pub data Sweeps { near: Sweep, middle: Sweep, far: Sweep }

// On a line of fewer cells than this, the range covers nothing.
fn Sweep.shortest(self) -> Size { @footprint.start - @footprint.end + 1 }

// The first and the end of the grid's lanes that the range covers.
inline fn Sweep.lanes(self, lane: Int) -> (Size, Size) {
  (
    on_grid(lane + @footprint.first_lane, @totals.lanes),
    on_grid(lane + @footprint.end_lane, @totals.lanes),
  )
}

// The lines of at least `shortest` cells, credited only in the ranges that cover something on all
// of them. That makes their gain the difference of two totals. `places` is where they need marks.
data Tier { shortest: Size, places: List<Int> }

// Whether the range's first or last step is on the grid, for a tier's shortest line from `at`.
fn Sweep.needs_mark(self, shortest: Size, at: Int) -> Bool {
  @shortest() <= shortest
    and (0 <= at + @footprint.start < @totals.steps
      or 0 < at + shortest + @footprint.end <= @totals.steps)
}

// A line is better without a first or last cell that adds nothing, so a grid that's much shorter
// than the cable needs only a few marks.
fn Sweeps.tier(self, shortest: Size) -> Tier {
  all = [@near, @middle, @far]
  first = min(@near.footprint.end, min(@middle.footprint.end, @far.footprint.end))
  last = max(@near.footprint.end, max(@middle.footprint.end, @far.footprint.end))
  var places = List<Int>()
  for at in -last - shortest..@near.totals.steps - first {
    if all.any(sweep => sweep.needs_mark(shortest, at)) { places.push(at) }
  }

  Tier { shortest, places }
}

fn Sweep.add_to(self, edit marks: [Mark], shortest: Size, lane: Int) {
  if shortest < @shortest() { return }
  (first_lane, end_lane) = @lanes(lane)
  for edit mark in marks {
    start = on_grid(mark.at + @footprint.start, @totals.steps)
    end = on_grid(mark.at + shortest + @footprint.end, @totals.steps)
    mark.start_total += @totals.before(first_lane, end_lane, start)
    mark.end_total += @totals.before(first_lane, end_lane, end)
  }
}

fn Sweeps.best_in(self, tier: Tier, lane: Int, pace: Pace, floor: Rate) -> Span? {
  var line = tier.places.map(at => Mark { at, start_total: 0, end_total: 0 })
  @near.add_to(edit line, tier.shortest, lane)
  @middle.add_to(edit line, tier.shortest, lane)
  @far.add_to(edit line, tier.shortest, lane)
  marks.best_span(line, tier.shortest, pace, floor)
}

// Whether a line covers just what the one below it does, as most do under a swath that's much wider
// than the grid.
fn Sweeps.repeats(self, lane: Int) -> Bool {
  @near.lanes(lane) == @near.lanes(lane - 1)
    and @middle.lanes(lane) == @middle.lanes(lane - 1)
    and @far.lanes(lane) == @far.lanes(lane - 1)
}

// Returns the lane and the span of the best line, or none if no line beats `floor`.
pub fn Sweeps.best_line(self, pace: Pace, floor: Rate) -> (Int, Span)? {
  var lengths = [@near.shortest(), @middle.shortest(), @far.shortest()].sorted().reversed()
  lengths.dedup()
  tiers = lengths.map(shortest => @tier(shortest))
  (near, middle, far) = (@near.footprint, @middle.footprint, @far.footprint)
  first = 1 - max(near.end_lane, max(middle.end_lane, far.end_lane))
  end = @near.totals.lanes - min(near.first_lane, min(middle.first_lane, far.first_lane))

  var best: (Int, Span)? = none, rate = floor
  for lane in first..end {
    if @repeats(lane) { continue }
    for tier in tiers {
      if @best_in(tier, lane, pace, rate) is some(span) { (best, rate) = ((lane, span), span.rate) }
    }
  }

  best
}
