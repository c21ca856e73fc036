import ./plot { Costs, GrowthRow, ThinningRules }
import ./samples { SmallPlot, SmallStanding, crowding, plain, price, standing }

// The plain plot, with growth and crowding data that covers it.
fn roomy(discount_percent: F64) -> Plot {
  growth = [GrowthRow { age: 0, diameter_cm: 0.0, height_m: 0.0 }] + plain().growth
  Plot { ..plain(), discount_percent, growth, crowding: [crowding(100.0, 100.0, 0.0)] }
}

// A plain tree's value is in proportion to its age cubed, so the land's is to age^3 / (1.25^age -
// 1). That is 125.1 at age 11, 127.5 at 12 and 127.8 at 13, and falls to 126.2 at 14.
test "the harvest age is Faustmann's" {
  advice = advise(Plot { ..roomy(25.0), thinning: ThinningRules { max_percent: 0 } })
  expect advice.best.harvest.age == 13 and advice.warnings == []
}

test "a harvest is flagged at the end of the data, and not a year before it" {
  last_age = each(12, 13, 14)
  growth: List<GrowthRow> = [
    GrowthRow { age: last_age, diameter_cm: 2.0 * F64(last_age), height_m: F64(last_age) },
  ]
  advice = advise(Plot { ..roomy(25.0), growth, thinning: ThinningRules { max_percent: 0 } })
  expect advice.best.harvest.age == min(last_age, 13)
  expect advice.warnings.any(warning => warning is :limited_by_growth_data(_)) == (last_age <= 13)
}

test "a stand that outgrows the crowding data is flagged" {
  plot = Plot { ..roomy(25.0), crowding: [crowding(1.0, 100.0, 0.0)] }
  expect advise(plot).warnings is [:outgrows_crowding_data(_, _)]
}

// The last year before the harvest at 13 begins with 100 trees of 24 cm, which cover 4.5239 m2.
test "the crowding warning begins as soon as the stand is past the data" {
  unthinned = Plot { ..roomy(25.0), thinning: ThinningRules { max_percent: 0 } }
  peak = advise(unthinned).best.peak_basal_area
  expect peak.is_near(4.5239, 1e-4)

  (data_end, is_flagged) = each((peak - 1e-9, true), (peak, false), (peak + 1e-9, false))
  plot = Plot { ..unthinned, crowding: [crowding(1.0, 100.0, 0.0), crowding(data_end, 100.0, 0.0)] }
  expect advise(plot).warnings.any(warning => warning is :outgrows_crowding_data(_, _))
    == is_flagged
}

test "a plot that loses money is flagged" {
  plot = Plot { ..roomy(25.0), costs: Costs { planting: 1_000_000_000 } }
  expect advise(plot).warnings.has(:does_not_pay(25.0, is_bare_land: true))
}

test "of ages that are worth the same, the earliest is chosen" {
  advice = advise(Plot { ..roomy(10.0), prices: [price(0.0, [1.0], 0)] })
  expect advice.best.harvest.age == 1 and advice.warnings is [:does_not_pay(_, _)]
}

test "upkeep, which every schedule pays forever, doesn't break a tie" {
  plot = Plot {
    ..roomy(each(3.0, 6.0, 8.5, 10.0)),
    prices: [price(0.0, [1.0], 0)],
    costs: Costs { upkeep_per_year: each(34_301, 400_000) },
    thinning: ThinningRules { max_percent: 0 },
  }

  advice = advise(plot)
  expect advice.best.harvest.age == 1 and advice.unthinned.harvest.age == 1
  expect advice.warnings is [:does_not_pay(_, _)]
}

test "the advice is never worse than not thinning" (small: SmallPlot) {
  plot = small.plot()
  advice = advise(plot)
  expect advice.unthinned.thinnings.is_empty()
  expect advice.best.land_value(plot) >= advice.unthinned.land_value(plot) - 1e-3
}

test "where nothing may be thinned, the never-thinned harvest is the advised one" {
  advice = advise(samples.steeply_discounted())
  expect advice.unthinned.harvest.age == advice.best.harvest.age
}

// Trees of this size on the plain plot, where bare land is best felled at 13.
fn advise_standing(age: Int, diameter_cm: F64) -> Advice {
  rules = ThinningRules { max_percent: 0 }
  advise(Plot { ..roomy(25.0), thinning: rules, standing: standing(age, 100, diameter_cm) })
}

test "trees that are on the growth curve are felled when a new planting would be, or else today" {
  age = each(1..=20)
  advice = advise_standing(age, 2.0 * F64(age))
  expect advice.best.harvest.age == max(age, 13) and advice.next_planting().harvest.age == 13
  expect advice.warnings.any(warning => warning is :limited_by_growth_data(_)) == (age == 20)
}

test "a few young trees are cleared today, to make way for a full planting" {
  plot = Plot { ..roomy(25.0), standing: standing(5, 3, 10.0) }
  expect advise(plot).best.harvest.age == 5
}

test "of plans that are worth the same, felling today is chosen, whatever the upkeep" {
  plot = Plot {
    ..roomy(each(3.0, 6.0, 8.5, 10.0)),
    prices: [price(0.0, [1.0], 0)],
    costs: Costs { upkeep_per_year: each(0, 34_301, 400_000) },
    standing: standing(14, 100, 10.0),
  }

  advice = advise(Plot { ..plot, thinning: ThinningRules { max_percent: 50, max_count: 1 } })
  expect advice.best.cuts().map(cut => cut.age) == [14] and advice.unthinned.harvest.age == 14
}

test "teak doesn't pay if replanting doesn't, whatever the standing trees are worth" {
  plot = Plot {
    ..roomy(25.0),
    costs: Costs { planting: 10_000_000 },
    standing: standing(19, 100, 38.0),
  }

  advice = advise(plot)
  expect advice.warnings.has(:does_not_pay(25.0, is_bare_land: false))
  expect advice.best.worth_today(plot, advice.next_planting()) > 0.0
}

fn exact_through_ages(advice: Advice) -> List<Int> {
  advice.warnings.filter_map(warning => if warning is :search_narrowed(age) {
    Int(age)
  } else {
    none
  })
}

test "dropped schedules are warned of once, with the lower age of the two plantings" (
  small: SmallPlot,
  trees: SmallStanding,
  width: u8,
) {
  plot = small.with_standing(trees)
  room = 1 + Int(width) % 20
  inexact = (search.propose(plot, room) + search.propose(small.plot(), room)).filter(
    proposal => not proposal.is_exact
  )
  ages = inexact.map(proposal => proposal.harvest_age - 1).sorted()
  expect exact_through_ages(advise(plot, room)) == ages.first_items(1)
}

test "standing trees get the best plan, and then the advice for bare land" (
  small: SmallPlot,
  trees: SmallStanding,
) {
  plot = small.with_standing(trees)
  advice = advise(plot)
  expect advice.next_planting() == advise(small.plot()).best

  // Here the upkeep is paid year by year, and isn't valued apart.
  land_value = advice.next_planting().land_value(plot)
  most = advice.best.worth_today(plot, advice.next_planting())
  var worths = List<F64>()
  for proposal in search.propose(plot) {
    plan = schedule.follow(plot, proposal.choices, proposal.harvest_age)
    interest = (1.0 + plot.discount_percent / 100.0).powi(plan.harvest.age - plot.today())
    worths.push(plan.value_from(plot, plot.today()) + land_value / interest)
  }

  expect worths.all(each_plan => each_plan <= most + 0.01)
  expect worths.any(each_plan => each_plan >= most - 0.01)
}

type Millimeters = Int where 1 <= it <= 900
type CurveAge = Int where 1 <= it <= 10

// The curve has rows at ages 5 and 10. The limit is worked out in whole hundredths of a cm, so it's
// just what an adviser would get on paper.
test "a diameter is warned of as soon as it's past 1.5 times the growth curve's" (
  first_mm: Millimeters,
  gain_mm: Millimeters,
  age: CurveAge,
) {
  growth: List<GrowthRow> = [
    GrowthRow { age: 5, diameter_cm: F64(first_mm) / 10.0, height_m: 1.0 },
    GrowthRow { age: 10, diameter_cm: F64(first_mm + gain_mm) / 10.0, height_m: 2.0 },
  ]
  limit = 3 * (first_mm * min(age, 5) + gain_mm * max(age - 5, 0))
  excess = each(-1, 0, 1)
  plot = Plot {
    ..roomy(25.0),
    growth,
    thinning: ThinningRules { max_percent: 0 },
    standing: standing(age, 100, F64(limit + excess) / 100.0),
  }

  expect advise(plot).warnings.any(warning => warning is :diameter_too_large(_, _, _))
    == (excess > 0)
}

test "crowding data starts late only if its first row is above 0 and already slows growth" {
  (basal_area, growth_percent) = (each(0.0, 0.1), each(99.9, 100.0))
  rows = [crowding(basal_area, growth_percent, 0.0), crowding(100.0, 90.0, 0.0)]
  plot = Plot { ..roomy(25.0), crowding: rows, thinning: ThinningRules { max_percent: 0 } }
  expect advise(plot).warnings.any(warning => warning is :crowding_data_starts_late(_))
    == ((basal_area, growth_percent) == (0.1, 99.9))
}

// The same trees as the plain plot's, which are best felled at 13, with no data before this age.
fn with_data_from(age: Int) -> Plot {
  first = GrowthRow { age, diameter_cm: 2.0 * F64(age), height_m: F64(age) }
  Plot {
    ..roomy(25.0),
    growth: [first] + plain().growth,
    thinning: ThinningRules { max_percent: 0 },
  }
}

test "growth data starts late only if a cut comes before its first row" {
  expect advise(with_data_from(each(12, 13))).warnings == []
  expect advise(with_data_from(14)).warnings == [:growth_data_starts_late(14, 13)]
}

// Three trees of age 5 are cleared today, and trees of age 15 are felled today.
test "the youngest cut is named, whether it's the standing trees' or the next planting's" {
  (trees, youngest) = each((standing(5, 3, 10.0), 5), (standing(15, 100, 30.0), 13))
  first_age = each(14, 16)
  plot = Plot { ..with_data_from(first_age), standing: trees }
  expect advise(plot).warnings == [:growth_data_starts_late(first_age, youngest)]
}

test "a plot can get every warning, and they come in order" {
  plot = Plot {
    ..plain(),
    discount_percent: 50.0,
    crowding: [crowding(1.0, 90.0, 0.0)],
    costs: Costs { planting: 1_000_000_000_000 },
    standing: standing(1, 100, 4.0),
  }

  expect advise(plot, 5).warnings is [
    :limited_by_growth_data(_),
    :outgrows_crowding_data(_, _),
    :does_not_pay(_, _),
    :search_narrowed(_),
    :diameter_too_large(_, _, _),
    :crowding_data_starts_late(_),
    :growth_data_starts_late(_, _),
  ]
}
