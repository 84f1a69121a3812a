// What a pass gains for its time, which is how both searches compare passes.

// Time is in whole ticks, so that rates compare exactly.
pub type Ticks = Int where 1 <= it <= 1 << 56

// A pass takes one turn, however long it is.
pub data Pace { turn: Ticks, per_cell: Ticks }

pub fn Pace.ticks(self, cells: Size) -> Ticks { @turn + cells * @per_cell }

pub data Rate { gain: Int, ticks: Ticks }

// The cells from `start` up to `end`, which isn't included.
pub data Span { start: Int, end: Int, rate: Rate } where start < end

// ## What the claims mean

// A pass over this many cells, with this gain, is no better than `rate`.
pub spec fn is_within(gain: Int, cells: Int, pace: Pace, rate: Rate) -> Bool {
  gain * rate.ticks <= rate.gain * (pace.turn + cells * pace.per_cell)
}

// The same, but it's worse.
pub spec fn is_below(gain: Int, cells: Int, pace: Pace, rate: Rate) -> Bool {
  gain * rate.ticks < rate.gain * (pace.turn + cells * pace.per_cell)
}

pub spec fn beats(a: Rate, b: Rate) -> Bool { a.gain * b.ticks > b.gain * a.ticks }

// Of two spans that are as good, the longer comes first, and then the one that starts earlier.
pub spec fn Span.wins_tie(self, start: Int, end: Int) -> Bool {
  end - start < @end - @start or end - start == @end - @start and @start <= start
}

// ## Lemmas

// What doesn't beat one rate is worse than a higher one.
pub proof fn raise(gain: Int, cells: Int, pace: Pace, low: Rate, high: Rate) {
  require cells > 0 and beats(high, low) and is_within(gain, cells, pace, low)
  claim is_below(gain, cells, pace, high)
}

// A span that's at least as long as another can't be as good without being as far ahead.
pub proof fn less_ahead_is_worse(gain: Int, cells: Int, span: Span, pace: Pace, rate: Rate) {
  spec ticks = pace.turn + cells * pace.per_cell
  spec ahead = gain * rate.ticks - rate.gain * ticks
  spec most = span.rate.gain * rate.ticks - rate.gain * span.rate.ticks

  require span.rate.ticks == pace.turn + (span.end - span.start) * pace.per_cell and most > 0
  require cells > span.end - span.start and ahead <= most
    or cells == span.end - span.start and ahead < most

  claim is_below(gain, cells, pace, span.rate)

  prove ticks > span.rate.ticks or ticks == span.rate.ticks and ahead < most
  prove if ticks > span.rate.ticks { most * span.rate.ticks < most * ticks }
}
