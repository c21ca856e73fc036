// Plots that the tests of several modules share.
import ./plot {
  Costs, CrowdingRow, GrowthRow, PastThinning, Plot, Price, Share, Standing, TaperRow, Tenths,
  ThinningRules,
}

pub const example_json: [u8] = embed "../examples/plot.json"

pub fn example() -> Plot {
  plot.read(example_json) catch e { panic("the example is invalid: {e}") }
}

// The example, where buyers only take its two thickest classes of log.
pub fn thick_logs_only() -> Plot { Plot { ..example(), prices: example().prices[2..] } }

pub fn example_with(trees: Standing) -> Plot { Plot { ..example(), standing: trees } }

// README.md's standing plot. A test can pass another diameter, as an adviser might by mistake.
pub fn standing_example(diameter_cm: F64 = 20.4) -> Plot {
  example_with(standing(15, 330, diameter_cm, [(8, 100), (14, 90)]))
}

// A plot that's easy to work out by hand. Its 100 trees are cylinders that gain 2 cm and 1 m each
// year, are never crowded and never die. Logs are 1 m long, and nothing costs anything.
pub fn plain() -> Plot {
  Plot {
    area_ha: 1.0,
    trees_planted: 100,
    discount_percent: 10.0,
    growth: [GrowthRow { age: 20, diameter_cm: 40.0, height_m: 20.0 }],
    crowding: [crowding(0.0, growth_percent: 100.0, loss_percent: 0.0)],
    taper: straight_taper(100.0),
    prices: [price(0.0, [1.0], 1_000_000)],
    thinning: ThinningRules { max_percent: 50 },
  }
}

// No log sells before age 50, and by then a rupiah is worth less than 1e-15 of one at planting. So
// the land values of the late harvests differ only in their last digit, if at all.
pub fn steeply_discounted() -> Plot {
  Plot {
    ..plain(),
    discount_percent: 100.0,
    growth: [GrowthRow { age: 60, diameter_cm: 60.0, height_m: 3.0 }],
    prices: [price(each(50.0, 51.0, 52.0, 53.0), [1.0], 1_000_000)],
    costs: Costs { planting: each(1..=8) * 5_000_000, upkeep_per_year: 400_000 },
    thinning: ThinningRules { max_percent: 0 },
  }
}

// Each past thinning is given as its age and its trees.
pub fn standing(age: Int, trees: Int, diameter_cm: F64, thinned: [(Int, Int)] = []) -> Standing {
  Standing {
    age,
    trees,
    diameter_cm,
    thinned: thinned.map(past => PastThinning { age: past.0, trees: past.1 }),
  }
}

pub fn crowding(basal_area_m2_per_ha: F64, growth_percent: F64, loss_percent: F64) -> CrowdingRow {
  CrowdingRow { basal_area_m2_per_ha, growth_percent, loss_percent }
}

pub fn straight_taper(tip_percent: F64) -> List<TaperRow> {
  [
    TaperRow { height_percent: 0.0, diameter_percent: 100.0 },
    TaperRow { height_percent: 100.0, diameter_percent: tip_percent },
  ]
}

pub fn price(min_diameter_cm: Tenths, lengths_m: [Tenths], rupiah_per_m3: Int) -> Price {
  Price { name: "log", min_diameter_cm, lengths_m: lengths_m.map(length => length), rupiah_per_m3 }
}

// Generated tests take one of these. Its plot is crowded, and has so few years that a test can try
// every schedule.
pub data SmallPlot {
  trees: SmallCount,
  years: SmallAge,
  discount_percent: SmallCount,
  loss_percent: Few,
  thick_price: Few,
  cost: Few,
  max_percent: Share,
  steps: Few,
  max_count: Few,
  first_age: Few,
  years_apart: Few,
}

type Few = Int where 0 <= it <= 3
type SmallAge = Int where 1 <= it <= 7
type SmallCount = Int where 1 <= it <= 100

// The trees in the ground on a small plot. Each number is wrapped into the range that the plot
// allows. The past thinnings take one tree each, and keep to no rules.
pub data SmallStanding { age: u8, lost: u8, diameter_cm: SmallCount, was_thinned: [Bool; 7] }

pub fn SmallPlot.with_standing(self, drawn: SmallStanding) -> Plot {
  age = 1 + Int(drawn.age) % @years
  var thinned = List<(Int, Int)>()
  for past in 1..=age {
    if drawn.was_thinned[past - 1] and thinned.size + 1 < @trees { thinned.push((past, 1)) }
  }

  left = @trees - thinned.size
  trees = left - Int(drawn.lost) % left
  Plot { ..@plot(), standing: standing(age, trees, F64(drawn.diameter_cm) / 2.0, thinned) }
}

pub fn SmallPlot.plot(self) -> Plot {
  Plot {
    area_ha: 0.05,
    trees_planted: @trees,
    discount_percent: F64(@discount_percent),
    growth: [
      GrowthRow { age: 0, diameter_cm: 1.0, height_m: 0.5 },
      GrowthRow { age: @years, diameter_cm: 40.0, height_m: 3.0 },
    ],
    crowding: [
      crowding(2.0, 100.0, F64(@loss_percent)),
      crowding(30.0, 10.0, F64(10 * @loss_percent)),
    ],
    taper: straight_taper(60.0),
    prices: [price(5.0, [0.5], 1_000_000), price(20.0, [1.0], @thick_price * 3_000_000)],
    costs: Costs {
      planting: @cost * 100_000,
      upkeep_per_year: @cost * 10_000,
      per_cut: @cost * 5_000,
      per_tree_cut: @cost * 200,
    },
    thinning: ThinningRules {
      max_percent: @max_percent,
      step_percent: 25 + 10 * @steps,
      max_count: @max_count,
      first_age: 1 + @first_age,
      min_years_apart: 1 + @years_apart,
    },
  }
}
