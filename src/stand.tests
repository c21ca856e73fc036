import ./samples { crowding, plain, standing }

fn grown(plot: Plot, years: Int) -> Stand {
  var stand = Stand.initial(plot)
  for _ in 0..years { _ = stand.grow(plot) }
  stand
}

fn with_loss(loss_percent: F64) -> Plot {
  Plot { ..plain(), crowding: [crowding(0.0, 100.0, loss_percent)] }
}

test "uncrowded trees follow the growth curve" {
  expect grown(plain(), 7).trunk(plain()) == Trunk { diameter_mm: 140, height_cm: 700 }
  expect grown(plain(), 20).trunk(plain()) == Trunk { diameter_mm: 400, height_cm: 2000 }
}

test "a row at age 0 gives the seedlings' size" {
  seedling = GrowthRow { age: 0, diameter_cm: 2.0, height_m: 1.0 }
  plot = Plot { ..plain(), growth: [seedling, plain().growth[0]] }
  expect grown(plot, 10).trunk(plot) == Trunk { diameter_mm: 210, height_cm: 1050 }
}

test "standing trees grow on from their measured diameter, with the curve's height" {
  (diameter_cm, diameter_mm) = each((12.3, 123), (25.0, 250))
  plot = Plot { ..plain(), standing: standing(10, 60, diameter_cm) }
  expect grown(plot, 0).trunk(plot) == Trunk { diameter_mm, height_cm: 1000 }
  expect grown(plot, 3).trunk(plot) == Trunk { diameter_mm: diameter_mm + 60, height_cm: 1300 }
}

test "basal area is per hectare" {
  plot = Plot { ..plain(), area_ha: 0.5 }
  expect grown(plot, 10).basal_area_m2_per_ha(plot).is_near(2.0 * pi, 1e-9)
}

test "crowding slows diameter and not height, and a thinning relieves it" {
  // 100 trees cover 2.5 m2 at age 9, and 3.1 m2 at age 10.
  plot = Plot { ..plain(), crowding: [crowding(2.6, 100.0, 0.0), crowding(3.0, 25.0, 0.0)] }
  expect grown(plot, 12).trunk(plot) == Trunk { diameter_mm: 210, height_cm: 1200 }

  var thinned = grown(plot, 10)
  expect thinned.thin(plot.thinning, 5) == 50
  for _ in 0..2 { _ = thinned.grow(plot) }
  expect thinned.trunk(plot) == Trunk { diameter_mm: 240, height_cm: 1200 }
}

test "losses of less than a tree a year add up" {
  expect grown(with_loss(0.2), 2).standing == 100
  expect grown(with_loss(0.2), 3).standing == 99
  expect grown(with_loss(0.2), 20).standing == 96
}

test "the fraction of a lost tree starts afresh today, as at planting" {
  plot = Plot { ..with_loss(0.2), standing: standing(each(1..=5), 100, 5.0) }
  expect grown(plot, 2).standing == 100 and grown(plot, 3).standing == 99
}

test "a plot can lose every tree, and no more" {
  expect grown(with_loss(100.0), each(1, 2, 20)).standing == 0
}

test "a thinning is rounded down, and its last step stops at the allowed share" {
  cuts = [1, 2, 3, 4].map(steps => {
    var stand = Stand.initial(Plot { ..plain(), trees_planted: 19 })
    stand.thin(ThinningRules { max_percent: 25, step_percent: 10 }, steps)
  })

  expect cuts == [1, 3, 4, 4]
}
