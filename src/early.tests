import ./advice
import ./plot { Costs }
import ./samples { SmallPlot, plain, standing }
import ./schedule { Choice }

test "the cash and the cost, worked out by hand" {
  plot = Plot { ..plain(), costs: Costs { upkeep_per_year: 100_000, per_cut: 1_000 } }
  planned = schedule.follow(plot, [], 10)
  land_value = planned.land_value(plot)
  harvest = harvest_at(plot, planned, land_value, 9)
  expect harvest.cash == 100 * 9 * 25_447 - 1_000

  // Waiting a year brings 31,415,000, less upkeep, but puts off the next planting.
  waiting = (31_415_000.0 - 100_000.0 + land_value) / 1.1
  expect harvest.cost.is_near(waiting - 22_901_300.0 - land_value, 0.01)
}

test "trees that were thinned before can't be sold again, but that year's thinning can" {
  planned = schedule.follow(plain(), [Choice { age: 5, steps: 5 }], 10)
  land_value = planned.land_value(plain())
  expect harvest_at(plain(), planned, land_value, 5).cash == 100 * 5 * 7_854
  expect harvest_at(plain(), planned, land_value, 6).cash == 50 * 6 * 11_310
}

test "a standing plot's early fellings start today, and bring forward the given land value" {
  plot = Plot { ..plain(), standing: standing(5, 40, 10.0) }
  fellings = harvests(plot, schedule.follow(plot, [], 10), 1_000_000.0)
  expect fellings.map(felling => felling.age) == [5, 6, 7, 8, 9]
  expect fellings[0].cash == 40 * 5 * 7_854

  // (12,566,400 + 1,000,000) / 1.1^5 - (1,570,800 + 1,000,000)
  expect fellings[0].cost.is_near(5_852_867.0, 1.0)
}

test "felling early is never a gain, and felling on time costs nothing" (small: SmallPlot) {
  plot = small.plot()
  best = advice.advise(plot, each(2, 1_000_000)).best
  land_value = best.land_value(plot)
  expect harvests(plot, best, land_value).all(harvest => harvest.cost > -0.01)
  expect harvest_at(plot, best, land_value, best.harvest.age).cost.is_near(0.0, 0.01)
}

test "the cost is the fall in the value of all plantings, as seen from the first" (
  small: SmallPlot,
) {
  plot = small.plot()
  best = advice.advise(plot).best
  land_value = best.land_value(plot)
  for harvest in harvests(plot, best, land_value) {
    discount = 1.0 / (1.0 + plot.discount_percent / 100.0).powi(harvest.age)
    with_early = best.felled_at(plot, harvest.age).present_value(plot) + land_value * discount
    expect (harvest.cost * discount).is_near(land_value - with_early, 0.01)
  }
}

test "felling early is no gain even where the land values are too close to tell apart" {
  plot = samples.steeply_discounted()
  best = advice.advise(plot).best
  expect harvests(plot, best, best.land_value(plot)).filter(harvest => harvest.cost < 0.0) == []
}
