// The lemmas for the search with a cable.
part of sweeps

proof fn Sweep.rises(self, shortest: Int, lane: Int, start: Int, end: Int) {
  require @totals.never_fall()
  claim 0 <= @start_total(shortest, lane, start - 1) <= @start_total(shortest, lane, start)
  claim if end + @footprint.end <= 0 { @end_total(shortest, lane, end) == 0 }
  claim @gain(lane, start, end) >= 0
}

// An end with no mark can be moved in by a cell at no loss. If the line is the tier's shortest, all
// of it can be moved down.
proof fn Sweeps.can_trim(self, shortest: Int, lane: Int, start: Int, end: Int) {
  require @are_sound()

  spec gain = @tier_gain(shortest, lane, start, end)
  claim @changes_at(shortest, start) or gain == @tier_gain(shortest, lane, start + 1, end)
  claim @changes_at(shortest, end - shortest)
    or gain == @tier_gain(shortest, lane, start, end - 1)
      and gain <= @tier_gain(shortest, lane, start - 1, end - 1)
  claim if end + @most_lead() <= 0 { gain <= 0 }

  @near.rises(shortest, lane, start, end)
  @middle.rises(shortest, lane, start, end)
  @far.rises(shortest, lane, start, end)
}

spec fn Sweeps.most_lead(self) -> Int {
  max(@near.footprint.end, max(@middle.footprint.end, @far.footprint.end))
}

spec fn Sweeps.marked_lines_yield(
  self,
  shortest: Int,
  lane: Int,
  pace: Pace,
  floor: Rate,
  best: Span?,
) -> Bool {
  opaque
  every start: Int, end: Int {
    if end - start >= shortest
        and @changes_at(shortest, start)
        and @changes_at(shortest, end - shortest) {
      yields(@tier_gain(shortest, lane, start, end), start, end, pace, floor, best)
    }
  }
}

spec fn is_above(best: Span?, floor: Rate) -> Bool {
  floor.gain >= 0 and if best is some(span) { beats(span.rate, floor) }
}

// Any line can be trimmed until it has marks at both ends, or ends before the grid.
proof fn Sweeps.trims_to_marks(
  self,
  shortest: Size,
  lane: Int,
  start: Int,
  end: Int,
  pace: Pace,
  floor: Rate,
  best: Span?,
) {
  require @are_sound() and is_above(best, floor) and end - start >= shortest
  require @marked_lines_yield(shortest, lane, pace, floor, best)
  decreases (max(end + @most_lead(), 0), end - start)
  claim yields(@tier_gain(shortest, lane, start, end), start, end, pace, floor, best)

  @can_trim(shortest, lane, start, end)
  if end + @most_lead() <= 0 { return }
  if not @changes_at(shortest, end - shortest) {
    if end - start == shortest {
      @trims_to_marks(shortest, lane, start - 1, end - 1, pace, floor, best)
    } else {
      @trims_to_marks(shortest, lane, start, end - 1, pace, floor, best)
    }
  } else if not @changes_at(shortest, start) {
    @trims_to_marks(shortest, lane, start + 1, end, pace, floor, best)
  }
}

proof fn Sweeps.marks_are_enough(
  self,
  line: [Mark],
  tier: Tier,
  lane: Int,
  pace: Pace,
  floor: Rate,
  best: Span?,
) {
  require @are_sound() and @has_its_places(tier) and @are_marks_of(line, tier, lane)
  require is_above(best, floor) and marks.all_yield(line, tier.shortest, pace, floor, best)
  claim @tier_yields(tier.shortest, lane, pace, floor, best)

  shortest = tier.shortest
  prove every start: Int, end: Int {
    if end - start >= shortest
        and @changes_at(shortest, start)
        and @changes_at(shortest, end - shortest) {
      yields(@tier_gain(shortest, lane, start, end), start, end, pace, floor, best)
    }
  } by {
    first = tier.places.find_where(at => at == start) else -1
    last = tier.places.find_where(at => at == end - shortest) else -1
    prove 0 <= first <= last < line.size
      and line[first].at == start
      and line[last].at + shortest == end
  }

  prove every start: Int, end: Int {
    if end - start >= shortest {
      yields(@tier_gain(shortest, lane, start, end), start, end, pace, floor, best)
    }
  } by {
    @trims_to_marks(shortest, lane, start, end, pace, floor, best)
  }
}

// A tier credits a line with no more than its gain, and with all of it if no earlier tier has it.
proof fn Sweeps.credits_fairly(self, tiers: [Tier], i: Int, lane: Int, start: Int, end: Int) {
  require @are_sound()
    and @has_tiers(tiers)
    and 0 <= i < tiers.size
    and end - start >= tiers[i].shortest

  spec credit = @tier_gain(tiers[i].shortest, lane, start, end)
  claim credit <= @gain(lane, start, end)
  claim if i == 0 or end - start < tiers[i - 1].shortest { credit == @gain(lane, start, end) }

  @near.rises(tiers[i].shortest, lane, start, end)
  @middle.rises(tiers[i].shortest, lane, start, end)
  @far.rises(tiers[i].shortest, lane, start, end)
}

proof fn Sweeps.next_tier(
  self,
  tiers: [Tier],
  i: Int,
  lane: Int,
  pace: Pace,
  floor: Rate,
  best: Span?,
  better: Span?,
) {
  spec rate = best?.rate else floor

  require @are_sound() and @has_tiers(tiers) and 0 <= i < tiers.size and is_above(best, floor)
  require if best is some(span) { i > 0 and span.end - span.start >= tiers[i - 1].shortest }
  require if i > 0 { @lines_yield(tiers[i - 1].shortest, lane, pace, floor, best) }
  require @tier_yields(tiers[i].shortest, lane, pace, rate, better)
  require if better is some(span) {
    span.end - span.start >= tiers[i].shortest
      and has_rate(span, @tier_gain(tiers[i].shortest, lane, span.start, span.end), pace)
      and beats(span.rate, rate)
  }

  claim if better is some(span) { @is_true(lane, span, pace) and beats(span.rate, floor) }
  claim @lines_yield(tiers[i].shortest, lane, pace, floor, better else best)

  if better is some(span) {
    @credits_fairly(tiers, i, lane, span.start, span.end)
    prove not is_within(@gain(lane, span.start, span.end), span.end - span.start, pace, rate)
  }

  prove every start: Int, end: Int {
    if end - start >= tiers[i].shortest {
      yields(@gain(lane, start, end), start, end, pace, floor, better else best)
    }
  } by {
    @credits_fairly(tiers, i, lane, start, end)
    gain = @gain(lane, start, end)
    if i > 0 and end - start >= tiers[i - 1].shortest and better is some(span) {
      rates.raise(gain, end - start, pace, rate, span.rate)
    }
  }
}

// A line that's too short for any tier gains nothing.
proof fn Sweeps.last_tier(self, tiers: [Tier], lane: Int, pace: Pace, floor: Rate, best: Span?) {
  require @has_tiers(tiers) and tiers.size > 0 and is_above(best, floor)
  require @lines_yield(tiers[tiers.size - 1].shortest, lane, pace, floor, best)
  claim @lines_yield(1, lane, pace, floor, best)

  prove every start: Int, end: Int {
    if start < end {
      yields(@gain(lane, start, end), start, end, pace, floor, best)
    }
  }
}

proof fn Sweeps.next_lane(self, best_lane: Int, pace: Pace, rate: Rate, span: Span) {
  require every lane: Int {
    if lane < best_lane { @none_beats(lane, pace, rate) }
  }

  require beats(span.rate, rate) and @lines_yield(1, best_lane, pace, rate, span)
  claim every lane: Int {
    if lane <= best_lane { @none_beats(lane, pace, span.rate) }
  }

  claim @wins_ties(best_lane, span, pace)

  prove every lane: Int, start: Int, end: Int {
    if lane < best_lane and start < end {
      is_below(@gain(lane, start, end), end - start, pace, span.rate)
    }
  }
}
