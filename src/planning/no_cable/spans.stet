// Where to begin and end a pass with no cable along one line, so that it gains the most for its
// time.
//
// A line is given by its running totals: `totals[n]` is what a pass over its first n cells gains.
//
// with_cable/marks.stet has the same method in a more general form. They stay two for speed: a mark
// has three numbers where a total has one, and a line of 4,000,000 cells took twice as long with
// marks. A change to the method, or to how it settles ties, belongs in both.
import ../rates { Pace, Rate, Span, beats, is_below, is_within }

// Returns the span with the highest rate, or none if no span beats `floor`. This is Dinkelbach's
// method, which takes only a few rounds.
pub fn best_span(totals: [Int], pace: Pace, floor: Rate) -> Span? {
  claim if result is some(span) { is_on_line(span, totals, pace) and beats(span.rate, floor) }
  claim none_beats(totals, pace, if result is some(span) { span.rate } else { floor })
  claim if result is some(span) { wins_ties(span, totals, pace) }

  var best = try furthest_ahead(totals, pace, floor)
  while furthest_ahead(totals, pace, best.rate) is some(better) { best = better }

  best
}

// Returns the span that gains the most over what `rate` would gain in its time, if any gains more.
fn furthest_ahead(totals: [Int], pace: Pace, rate: Rate) -> Span? {
  claim if result is some(span) { is_on_line(span, totals, pace) and beats(span.rate, rate) }
  claim if result is some(span) { wins_ties(span, totals, pace) }
  claim if result is none { none_beats(totals, pace, rate) }

  // The best span that ends at a cell begins where the lead was lowest.
  var lowest_at = 0, lowest = i128(try totals.first()) * rate.ticks
  var start = 0, end = 0, most = i128(rate.gain) * pace.turn
  for at in 1..totals.size {
    invariant 0 <= lowest_at < at and lowest == lead_at(totals, lowest_at, pace, rate)
    invariant every a in 0..at { lowest <= lead_at(totals, a, pace, rate) }
    invariant if end == 0 {
      most == rate.gain * pace.turn
    } else {
      0 <= start < end < at
        and most > rate.gain * pace.turn
        and most == lead_at(totals, end, pace, rate) - lead_at(totals, start, pace, rate)
    }

    invariant every b in 0..at {
      every a in 0..b {
        lead_at(totals, b, pace, rate) - lead_at(totals, a, pace, rate) <= most
      }
    }

    invariant every b in 0..end {
      every a in 0..b {
        lead_at(totals, b, pace, rate) - lead_at(totals, a, pace, rate) < most
      }
    }

    sailed = at * pace.per_cell
    lead = i128(totals[at]) * rate.ticks - i128(rate.gain) * sailed
    if lead - lowest > most { (start, end, most) = (lowest_at, at, lead - lowest) }
    if lead <= lowest { (lowest_at, lowest) = (at, lead) }
  }

  if end == 0 { return none }
  span = Span {
    start,
    end,
    rate: Rate { gain: totals[end] - totals[start], ticks: pace.ticks(end - start) },
  }

  prove every b in 0..totals.size {
    every a in 0..b {
      span.wins_tie(a, b) or is_below(totals[b] - totals[a], b - a, pace, span.rate)
    }
  } by {
    if not span.wins_tie(a, b) {
      rates.less_ahead_is_worse(totals[b] - totals[a], b - a, span, pace, rate)
    }
  }

  span
}

// ## What the claims mean

spec fn none_beats(totals: [Int], pace: Pace, rate: Rate) -> Bool {
  every end in 0..totals.size {
    every start in 0..end {
      is_within(totals[end] - totals[start], end - start, pace, rate)
    }
  }
}

spec fn wins_ties(span: Span, totals: [Int], pace: Pace) -> Bool {
  every end in 0..totals.size {
    every start in 0..end {
      span.wins_tie(start, end)
        or is_below(totals[end] - totals[start], end - start, pace, span.rate)
    }
  }
}

// The span is on the line, and has its true rate.
spec fn is_on_line(span: Span, totals: [Int], pace: Pace) -> Bool {
  0 <= span.start
    and span.end < totals.size
    and span.rate.gain == totals[span.end] - totals[span.start]
    and span.rate.ticks == pace.turn + (span.end - span.start) * pace.per_cell
}

// How far ahead of `rate` a pass over the first `cells` cells is, leaving out its turn.
spec fn lead_at(totals: [Int], cells: Int, pace: Pace, rate: Rate) -> Int {
  (totals.get(cells) else 0) * rate.ticks - rate.gain * (cells * pace.per_cell)
}
