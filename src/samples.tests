// Plots that the tests of several modules share.
import ./plot { CrowdingRow, GrowthRow, Plot, Price, TaperRow, Tenths, ThinningRules }

pub const example_json: [u8] = embed "../examples/plot.json"

pub fn example() -> Plot {
  plot.read(example_json) catch e { panic("the example is invalid: {e}") }
}

// A plot that's easy to work out by hand. Its 100 trees are cylinders that gain 2 cm and 1 m each
// year, are never crowded and never die. Logs are 1 m long, and nothing costs anything.
pub fn plain() -> Plot {
  Plot {
    area_ha: 1.0,
    trees_planted: 100,
    discount_percent: 10.0,
    growth: [GrowthRow { age: 20, diameter_cm: 40.0, height_m: 20.0 }],
    crowding: [crowding(0.0, growth_percent: 100.0, loss_percent: 0.0)],
    taper: straight_taper(100.0),
    prices: [price(0.0, [1.0], 1_000_000)],
    thinning: ThinningRules { max_percent: 50 },
  }
}

pub fn crowding(basal_area_m2_per_ha: F64, growth_percent: F64, loss_percent: F64) -> CrowdingRow {
  CrowdingRow { basal_area_m2_per_ha, growth_percent, loss_percent }
}

pub fn straight_taper(tip_percent: F64) -> List<TaperRow> {
  [
    TaperRow { height_percent: 0.0, diameter_percent: 100.0 },
    TaperRow { height_percent: 100.0, diameter_percent: tip_percent },
  ]
}

pub fn price(min_diameter_cm: Tenths, lengths_m: [Tenths], rupiah_per_m3: Int) -> Price {
  Price { name: "log", min_diameter_cm, lengths_m: lengths_m.map(length => length), rupiah_per_m3 }
}
