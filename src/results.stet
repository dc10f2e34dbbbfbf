// What a permit's runs add up to. A mean is kept as a fraction until it's shown.
import ../share/measurements { Direction, Period }
import ../share/plans { Letter }
import ./runs { Run }

pub type Tenths = Decimal(1)

// How far a plan's mean is from the sheet's.
pub data Gap { seconds: Tenths, percent: Tenths }
pub type Effect = too_few_runs | no_change | faster(Gap) | slower(Gap)

pub data PlanResult { letter: Letter, runs: Int, mean: Tenths, effect: Effect }

// One period and direction. The sheet has no mean if it has no runs there.
pub data Study {
  period: Period,
  direction: Direction,
  sheet_runs: Int,
  sheet_mean: Tenths?,
  plans: List<PlanResult>,
}

pub fn studies(log: [Run]) -> List<Study> {
  every_study = Period.all.flat_map(period => Direction.all.map(it => study(log, period, it)))
  every_study.filter(it => it.sheet_runs > 0 or not it.plans.is_empty())
}

fn study(log: [Run], period: Period, direction: Direction) -> Study {
  sheet = tally(log, period, direction, none)
  plans = Letter.all.filter_map(letter => {
    plan = tally(log, period, direction, letter)
    plan.mean()
      .map(mean => PlanResult { letter, runs: plan.runs, mean, effect: effect(sheet, plan) })
  })

  Study { period, direction, sheet_runs: sheet.runs, sheet_mean: sheet.mean(), plans }
}

// Some runs, and the sum of their times.
data Tally { runs: Int, seconds: Int } where 0 <= runs <= seconds

fn tally(log: [Run], period: Period, direction: Direction, plan: Letter?) -> Tally {
  counted = log.filter(run => {
    it = run.measured
    run.struck is none and it.period == period and it.direction == direction and it.plan == plan
  })

  Tally { runs: counted.size, seconds: counted.sum(run => run.measured.seconds) }
}

fn Tally.mean(self) -> Tenths? {
  claim if result is some(mean) { rounds_to(@seconds, @runs, mean) } else { @runs == 0 }

  if @runs == 0 { none } else { rounded(@seconds, @runs) }
}

fn effect(sheet: Tally, plan: Tally) -> Effect {
  // These are the two exact means, over a common denominator.
  spec denominator = sheet.runs * plan.runs
  spec sheet_mean = sheet.seconds * plan.runs
  spec plan_mean = plan.seconds * sheet.runs
  claim (result is :too_few_runs) == (sheet.runs < 3 or plan.runs < 3)
  claim if result is :no_change { plan_mean == sheet_mean }

  // Nobody is led to keep a slower plan, however small the difference.
  claim if result is :faster(_) { plan_mean < sheet_mean }
  claim if result is :slower(_) { plan_mean > sheet_mean }
  claim if result is :faster(gap) | :slower(gap) {
    apart = max(plan_mean - sheet_mean, sheet_mean - plan_mean)
    rounds_to(apart, denominator, gap.seconds) and rounds_to(100 * apart, sheet_mean, gap.percent)
  }

  if min(sheet.runs, plan.runs) < 3 { return :too_few_runs }
  base = sheet.seconds * plan.runs
  extra = plan.seconds * sheet.runs - base
  if extra == 0 { return :no_change }
  gap = Gap {
    seconds: rounded(extra.abs(), sheet.runs * plan.runs),
    percent: rounded(100 * extra.abs(), base),
  }

  if extra < 0 { :faster(gap) } else { :slower(gap) }
}

// A half goes up, which is away from zero, since no figure has a sign.
fn rounded(numerator: Int, denominator: Int) -> Tenths {
  require numerator >= 0 and denominator > 0
  claim rounds_to(numerator, denominator, result)

  Tenths.units((20 * numerator + denominator) / (2 * denominator))
}

// The fraction is at least `shown` - 0.05, and less than `shown` + 0.05.
spec fn rounds_to(numerator: Int, denominator: Int, shown: Tenths) -> Bool {
  (2 * shown.units - 1) * denominator <= 20 * numerator < (2 * shown.units + 1) * denominator
}
