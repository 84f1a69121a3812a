// Where to begin and end a pass along one line, when there's a cable. Its ranges begin and end at
// different distances from the vessel, so unlike with no cable, each end has a total of its own.
// no_cable/spans.stet has the same method for plain totals, and says why they stay two.
import ../rates { Pace, Rate, Span, beats, is_below, is_within }

// A span starts at one mark, and ends `shortest` cells after that mark or a later one. It gains the
// second's `end_total` less the first's `start_total`. A list of marks goes from the lowest `at`.
pub data Mark { at: Int, start_total: Int, end_total: Int }

// Returns the span with the highest rate, or none if no span beats `floor`.
pub fn best_span(marks: [Mark], shortest: Size, pace: Pace, floor: Rate) -> Span? {
  proved require are_in_order(marks)
  claim if result is some(span) {
    is_between(span, marks, shortest, pace) and beats(span.rate, floor)
  }

  claim all_yield(marks, shortest, pace, floor, result)

  var best = try furthest_ahead(marks, shortest, pace, floor)
  while furthest_ahead(marks, shortest, pace, best.rate) is some(better) { best = better }

  best
}

// Returns the span that gains the most over what `rate` would gain in its time, if any gains more.
fn furthest_ahead(marks: [Mark], shortest: Size, pace: Pace, rate: Rate) -> Span? {
  proved require are_in_order(marks)
  claim if result is some(span) {
    is_between(span, marks, shortest, pace) and beats(span.rate, rate)
  }

  claim if result is some(span) { wins_ties(span, marks, shortest, pace) }
  claim if result is none { none_beats(marks, shortest, pace, rate) }

  // The best span that ends after a mark begins where the lead was lowest.
  var lowest_at = 0, lowest = i128(0)
  var found: (Int, Int)? = none, most = i128(rate.gain) * pace.ticks(shortest)
  for i, mark in marks {
    invariant if i > 0 {
      0 <= lowest_at < i and lowest == marks[lowest_at].start_lead(pace, rate)
    }

    invariant every a in 0..i { lowest <= marks[a].start_lead(pace, rate) }
    invariant if found is some((first, last)) {
      0 <= first <= last < i
        and most > rate.gain * (pace.turn + shortest * pace.per_cell)
        and most == marks[last].end_lead(pace, rate) - marks[first].start_lead(pace, rate)
        and every b in 0..last {
          every a in 0..b + 1 {
            marks[b].end_lead(pace, rate) - marks[a].start_lead(pace, rate) < most
          }
        }
    } else {
      most == rate.gain * (pace.turn + shortest * pace.per_cell)
    }

    invariant every b in 0..i {
      every a in 0..b + 1 {
        marks[b].end_lead(pace, rate) - marks[a].start_lead(pace, rate) <= most
      }
    }

    sailed = mark.at * pace.per_cell
    due = i128(rate.gain) * sailed
    start_lead = i128(mark.start_total) * rate.ticks - due
    end_lead = i128(mark.end_total) * rate.ticks - due
    if i == 0 or start_lead <= lowest { (lowest_at, lowest) = (i, start_lead) }
    if end_lead - lowest > most { (found, most) = ((lowest_at, i), end_lead - lowest) }
  }

  (first, last) = try found
  (start, end) = (marks[first].at, marks[last].at + shortest)
  gain = marks[last].end_total - marks[first].start_total
  span = Span { start, end, rate: Rate { gain, ticks: pace.ticks(end - start) } }
  prove every b in 0..marks.size {
    every a in 0..b + 1 {
      span.wins_tie(marks[a].at, marks[b].at + shortest)
        or is_below(gain_of(marks, a, b), marks[b].at + shortest - marks[a].at, pace, span.rate)
    }
  } by {
    if not span.wins_tie(marks[a].at, marks[b].at + shortest) {
      rates.less_ahead_is_worse(
        gain_of(marks, a, b),
        marks[b].at + shortest - marks[a].at,
        span,
        pace,
        rate,
      )
    }
  }

  span
}

// ## What the claims mean

// A span with this gain doesn't come before `best`. If there's none, it doesn't beat `floor`.
pub spec fn yields(gain: Int, start: Int, end: Int, pace: Pace, floor: Rate, best: Span?) -> Bool {
  span = best else return is_within(gain, end - start, pace, floor)
  is_within(gain, end - start, pace, span.rate)
    and (span.wins_tie(start, end) or is_below(gain, end - start, pace, span.rate))
}

pub spec fn all_yield(marks: [Mark], shortest: Int, pace: Pace, floor: Rate, best: Span?) -> Bool {
  every b in 0..marks.size {
    every a in 0..b + 1 {
      yields(gain_of(marks, a, b), marks[a].at, marks[b].at + shortest, pace, floor, best)
    }
  }
}

pub spec fn are_in_order(marks: [Mark]) -> Bool {
  every last in 0..marks.size {
    every first in 0..last { marks[first].at < marks[last].at }
  }
}

spec fn gain_of(marks: [Mark], first: Int, last: Int) -> Int {
  require 0 <= first <= last < marks.size

  marks[last].end_total - marks[first].start_total
}

// The span goes by two of the marks, and has its true rate.
spec fn is_between(span: Span, marks: [Mark], shortest: Int, pace: Pace) -> Bool {
  span.rate.ticks == pace.turn + (span.end - span.start) * pace.per_cell
    and any last in 0..marks.size {
      any first in 0..last + 1 {
        span.start == marks[first].at
          and span.end == marks[last].at + shortest
          and span.rate.gain == gain_of(marks, first, last)
      }
    }
}

spec fn none_beats(marks: [Mark], shortest: Int, pace: Pace, rate: Rate) -> Bool {
  every b in 0..marks.size {
    every a in 0..b + 1 {
      is_within(gain_of(marks, a, b), marks[b].at + shortest - marks[a].at, pace, rate)
    }
  }
}

spec fn wins_ties(span: Span, marks: [Mark], shortest: Int, pace: Pace) -> Bool {
  every b in 0..marks.size {
    every a in 0..b + 1 {
      span.wins_tie(marks[a].at, marks[b].at + shortest)
        or is_below(gain_of(marks, a, b), marks[b].at + shortest - marks[a].at, pace, span.rate)
    }
  }
}

// How far ahead of `rate` each total is, for the time that it takes to sail to the mark from 0.
spec fn Mark.start_lead(self, pace: Pace, rate: Rate) -> Int {
  @start_total * rate.ticks - rate.gain * (@at * pace.per_cell)
}

spec fn Mark.end_lead(self, pace: Pace, rate: Rate) -> Int {
  @end_total * rate.ticks - rate.gain * (@at * pace.per_cell)
}
