import ./plot { Costs }
import ./samples { crowding, plain, standing }

test "a schedule's trees and money, worked out by hand" {
  costs = Costs { planting: 1_000_000, upkeep_per_year: 10_000, per_cut: 5_000, per_tree_cut: 100 }
  plot = Plot { ..plain(), costs, crowding: [crowding(0.0, 100.0, 1.0)] }
  schedule = follow(plot, [Choice { age: 5, steps: 4 }], 10)

  // A 1 m log sells for Rp 7,854 at 10 cm, and for Rp 31,416 at 20 cm.
  rows = schedule.cuts().map(cut => (cut.age, cut.lost, cut.standing, cut.trees, cut.net()))
  expect rows
    == [(5, 5, 95, 38, 38 * 5 * 7_854 - 8_800), (10, 3, 54, 54, 54 * 10 * 31_416 - 10_400)]
  expect schedule.trees_thinned() == 38 and schedule.trees_lost() == 8

  // 1,483,460 / 1.1^5 + 16,954,240 / 1.1^10 - 10,000 * 6.144567 - 1,000,000
  expect schedule.present_value(plot).is_near(6_396_259.7, 1.0)
}

test "a standing plot's trees and money, worked out by hand" {
  plot = Plot {
    ..plain(),
    costs: Costs { planting: 1_000_000, upkeep_per_year: 10_000, per_cut: 5_000 },
    crowding: [crowding(0.0, 100.0, 1.0)],
    standing: standing(5, 70, 10.0, [(2, 8), (3, 12)]),
  }

  schedule = follow(plot, [Choice { age: 5, steps: 4 }], 10)
  rows = schedule.cuts().map(cut => (cut.age, cut.lost, cut.standing, cut.trees, cut.net()))
  expect rows == [(5, 0, 70, 28, 28 * 5 * 7_854 - 5_000), (10, 2, 40, 40, 40 * 10 * 31_416 - 5_000)]
  expect schedule.trees_thinned() == 20 + 28 and schedule.trees_lost() == 10 + 2
  expect schedule.upkeep_and_cutting(plot) == 5 * 10_000 + 2 * 5_000

  // 1,094,560 + 12,561,400 / 1.1^5 - 10,000 * 3.790787
  expect schedule.value_from(plot, 5).is_near(8_856_293.2, 1.0)
}

test "the land is worth the sum of endless plantings" {
  schedule = follow(plain(), [], 10)
  var total = 0.0
  for planting in 0..50 {
    total += schedule.present_value(plain()) / (1.1).powi(10 * planting)
  }

  expect schedule.land_value(plain()).is_near(total, 0.01)
}

test "thinnings at or after the harvest aren't made" {
  choices = [3, 6, 9].map(age => Choice { age, steps: 1 })
  expect follow(plain(), choices, 6).thinnings.map(cut => cut.age) == [3]
}

test "a thinning of less than one tree isn't made, or paid for" {
  plot = Plot { ..plain(), trees_planted: 1 }
  expect follow(plot, [Choice { age: 3, steps: 99 }], 6).thinnings == []
}

// Age 9 begins with 100 trees of 18 cm. The 20 cm ones are thinned before they grow any further.
test "the peak basal area can come before a thinning" {
  schedule = follow(plain(), [Choice { age: 10, steps: 5 }], 12)
  expect schedule.peak_basal_area.is_near(2.5447, 1e-4)
}

// 50 trees of 20 cm cover 1.5708 m2.
test "trees that are cut today don't count toward the peak basal area" {
  plot = Plot { ..plain(), standing: standing(10, 100, 20.0) }
  expect follow(plot, [Choice { age: 10, steps: 5 }], 11).peak_basal_area.is_near(1.5708, 1e-4)
  expect follow(plot, [], 10).peak_basal_area == 0.0
}
