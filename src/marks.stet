// Where to begin and end a pass along one line, when there's a cable. Its ranges begin and end at
// different distances from the vessel, so unlike in spans.stet, each end has a total of its own.
import ./spans { Pace, Rate, Span }

// A span starts at one mark, and ends `shortest` cells after that mark or a later one. It gains the
// second's `end_total` less the first's `start_total`. A list of marks goes from the lowest `at`.
pub data Mark { at: Int, start_total: Int, end_total: Int }

// Returns the span with the highest rate, or none if no span beats `floor`.
pub fn best_span(marks: [Mark], shortest: Size, pace: Pace, floor: Rate) -> Span? {
  var best = try furthest_ahead(marks, shortest, pace, floor)
  while furthest_ahead(marks, shortest, pace, best.rate) is some(better) { best = better }

  best
}

// Returns the span that gains the most over what `rate` would gain in its time, if any gains more.
fn furthest_ahead(marks: [Mark], shortest: Size, pace: Pace, rate: Rate) -> Span? {
  var lowest_at = 0, lowest = i128(0)
  var found: (Int, Int)? = none, most = i128(rate.gain) * pace.ticks(shortest)
  for i, mark in marks {
    sailed = mark.at * pace.per_cell
    due = i128(rate.gain) * sailed
    start_lead = i128(mark.start_total) * rate.ticks - due
    end_lead = i128(mark.end_total) * rate.ticks - due
    if i == 0 or start_lead <= lowest { (lowest_at, lowest) = (i, start_lead) }
    if end_lead - lowest > most { (found, most) = ((lowest_at, i), end_lead - lowest) }
  }

  (first, last) = try found
  (start, end) = (marks[first].at, marks[last].at + shortest)
  gain = marks[last].end_total - marks[first].start_total
  Span { start, end, rate: Rate { gain, ticks: pace.ticks(end - start) } }
}
