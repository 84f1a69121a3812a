// How complete a survey is, as one figure for all of its cells and ranges.
import ./cable { Mix }
import ./gaps { Gaps }

pub type Percent = Decimal(3) where 0 <= it <= 100
pub type Target = Decimal(3) where 0 < it <= 100

// It counts what's lacking, and not what was accepted, so that no surplus can raise the figure.
pub data Progress { required: Size, lacking: Size } where lacking <= required

// For a survey with these gaps, each of whose cells requires this mix.
pub fn Progress.new(gaps: Gaps, required: Mix) -> Progress {
  claim result.is_of(gaps, required) and is_share(result.percent(), gaps, required)

  // However small the last hole is, it isn't rounded away.
  claim (result.percent() == 100) == gaps.cells.all(lacks => lacks.is_empty())

  Progress { required: gaps.cells.size * required.total(), lacking: gaps.total().total() }
}

// The share of its required readings that the survey has, rounded down.
pub fn Progress.percent(self) -> Percent {
  claim is_rounded_down(result, @required - @lacking, @required)
  claim (result == 100) == (@lacking == 0)

  if @required == 0 { return 100 }
  Percent.units(100_000 * (@required - @lacking) / @required)
}

// Without a target, there's nothing to reach.
pub fn Progress.has_reached(self, target: Target?) -> Bool {
  claim result
    == (target is some(percent) and is_at_least(@required - @lacking, @required, percent.units))

  target is some(percent) and @percent().units >= percent.units
}

// ## What the claims mean

spec fn all_required(gaps: Gaps, required: Mix) -> Int {
  gaps.grid.columns * gaps.grid.rows * (required.near + required.middle + required.far)
}

// The required readings that the survey has.
spec fn obtained(gaps: Gaps, required: Mix) -> Int {
  all_required(gaps, required) - gaps.near() - gaps.middle() - gaps.far()
}

// The part is at least this many thousandths of one percent of the whole.
spec fn is_at_least(part: Int, whole: Int, thousandths: Int) -> Bool {
  part * 100 * 1000 >= thousandths * whole
}

spec fn is_rounded_down(percent: Percent, part: Int, whole: Int) -> Bool {
  if whole == 0 { return percent == 100 }
  is_at_least(part, whole, percent.units) and not is_at_least(part, whole, percent.units + 1)
}

pub spec fn Progress.is_of(self, gaps: Gaps, required: Mix) -> Bool {
  @required == all_required(gaps, required) and @required - @lacking == obtained(gaps, required)
}

// A survey with these gaps has this share of its required readings.
pub spec fn is_share(percent: Percent, gaps: Gaps, required: Mix) -> Bool {
  is_rounded_down(percent, obtained(gaps, required), all_required(gaps, required))
}

// It has at least the target's share, with no rounding.
pub spec fn meets(target: Target?, gaps: Gaps, required: Mix) -> Bool {
  target is some(percent)
    and is_at_least(obtained(gaps, required), all_required(gaps, required), percent.units)
}
