import ./plot { Costs }
import ./samples { crowding, plain }

test "a schedule's trees and money, worked out by hand" {
  costs = Costs { planting: 1_000_000, upkeep_per_year: 10_000, per_cut: 5_000, per_tree_cut: 100 }
  plot = Plot { ..plain(), costs, crowding: [crowding(0.0, 100.0, 1.0)] }
  schedule = follow(plot, [Choice { age: 5, steps: 4 }], 10)

  // A 1 m log sells for Rp 7,854 at 10 cm, and for Rp 31,416 at 20 cm.
  rows = schedule.cuts().map(cut => (cut.age, cut.lost, cut.standing, cut.trees, cut.net()))
  expect rows
    == [(5, 5, 95, 38, 38 * 5 * 7_854 - 8_800), (10, 3, 54, 54, 54 * 10 * 31_416 - 10_400)]
  expect schedule.trees_thinned() == 38 and schedule.trees_lost() == 8

  // 1,483,460 / 1.1^5 + 16,954,240 / 1.1^10 - 10,000 * 6.144567 - 1,000,000
  expect schedule.present_value(plot).is_near(6_396_259.7, 1.0)
}

test "the land is worth the sum of endless plantings" {
  schedule = follow(plain(), [], 10)
  var total = 0.0
  for planting in 0..50 {
    total += schedule.present_value(plain()) / (1.1).powi(10 * planting)
  }

  expect schedule.land_value(plain()).is_near(total, 0.01)
}

test "thinnings at or after the harvest aren't made" {
  choices = [3, 6, 9].map(age => Choice { age, steps: 1 })
  expect follow(plain(), choices, 6).thinnings.map(cut => cut.age) == [3]
}

test "a thinning of less than one tree isn't made, or paid for" {
  plot = Plot { ..plain(), trees_planted: 1 }
  expect follow(plot, [Choice { age: 3, steps: 99 }], 6).thinnings == []
}

// Age 9 begins with 100 trees of 18 cm. The 20 cm ones are thinned before they grow any further.
test "the peak basal area can come before a thinning" {
  schedule = follow(plain(), [Choice { age: 10, steps: 5 }], 12)
  expect schedule.peak_basal_area.is_near(2.5447, 1e-4)
}
