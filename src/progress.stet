// How complete a survey is, as one figure for all of its cells and ranges.
import ./cable { Mix }
import ./gaps { Gaps }

pub type Percent = Decimal(3) where 0 <= it <= 100
pub type Target = Decimal(3) where 0 < it <= 100

// It counts what's lacking, and not what was accepted, so that no surplus can raise the figure.
pub data Progress { required: Size, lacking: Size } where lacking <= required

// For a survey with these gaps, each of whose cells requires this mix.
pub fn Progress.new(gaps: Gaps, required: Mix) -> Progress {
  Progress { required: gaps.cells.size * required.total(), lacking: gaps.total().total() }
}

// The share of its required readings that the survey has, rounded down.
pub fn Progress.percent(self) -> Percent {
  if @required == 0 { return 100 }
  Percent.units(100_000 * (@required - @lacking) / @required)
}

// Without a target, there's nothing to reach.
pub fn Progress.has_reached(self, target: Target?) -> Bool {
  target is some(percent) and @percent().units >= percent.units
}
