import ../share/dates { march }
import ../share/measurements { Measurement, Seconds }
import ./loans { Signature }

fn timed(
  plan: Letter?,
  times: [Seconds],
  period: Period = :am_peak,
  direction: Direction = :eastbound,
) -> List<Run> {
  times.map(seconds => Run {
    measured: Measurement { day: march(2), plan, period, direction, seconds },
    logged: Signature { by_id: "ann", day: march(2) },
  })
}

fn compared(sheet: [Seconds], plan: [Seconds]) -> (Tenths, Effect) {
  found = studies(timed(none, sheet) + timed(:a, plan))[0].plans[0]
  (found.mean, found.effect)
}

fn gap(seconds: Tenths, percent: Tenths) -> Gap { Gap { seconds, percent } }

test "a change takes three runs each of the sheet and the plan" {
  expect compared([120, 126, 130], [110, 112]) == (111.0, :too_few_runs)
  expect compared([120, 126], [110, 112, 115]) == (112.3, :too_few_runs)
  expect compared([], [110, 112, 115]) == (112.3, :too_few_runs)
  expect compared([120, 126, 130], [110, 112, 115]) == (112.3, :faster(gap(13.0, 10.4)))
}

test "a change comes from the exact means" {
  // The rounded ones are 125.3 and 159.3, which are 34.0 apart.
  expect compared([120, 126, 130], [110, 112, 115, 300]) == (159.3, :slower(gap(33.9, 27.1)))
  expect compared([99, 100, 101], [100; 4]) == (100.0, :no_change)
  expect compared([100; 3], List.filled_by(30, at => if at == 0 { 99 } else { 100 }))
    == (100.0, :faster(gap(0.0, 0.0)))
}

test "halves go away from zero, whether a plan is faster or slower" {
  expect compared([100; 3], [100, 100, 100, 99]) == (99.8, :faster(gap(0.3, 0.3)))
  expect compared([100; 3], [100, 100, 100, 101]) == (100.3, :slower(gap(0.3, 0.3)))
}

test "a full log of the shortest and longest times adds up" {
  expect compared([1; 250], [3_600; 250]) == (3600.0, :slower(gap(3599.0, 359900.0)))
  expect compared([3_600; 250], [1; 250]) == (1.0, :faster(gap(3599.0, 100.0)))
}

test "results go by period, direction and plan, whatever order the runs came in" {
  found = studies(
    timed(:a, [50], :pm_peak)
      + timed(none, [60], :midday, :southbound)
      + timed(none, [70], :midday, :northbound)
      + timed(:c, [80], :am_peak, :westbound)
      + timed(:a, [90], :am_peak, :westbound)
      + timed(none, [120, 126, 130])
  )
  expect found.map(
    it => (it.period, it.direction, it.sheet_mean, it.plans.map(plan => plan.letter))
  )
    == [
      (:am_peak, :eastbound, 125.3, []),
      (:am_peak, :westbound, none, [:a, :c]),
      (:midday, :northbound, 70.0, []),
      (:midday, :southbound, 60.0, []),
      (:pm_peak, :eastbound, none, [:a]),
    ]
}

test "a struck run counts in no result, and every other run in just one" (log: List<Run>) {
  (standing, found) = (log.filter(run => run.struck is none), studies(log))
  expect found == studies(standing.reversed())
  expect found.sum(it => it.sheet_runs + it.plans.sum(plan => plan.runs)) == standing.size
}
