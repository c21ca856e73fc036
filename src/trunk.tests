import ./plot { Price, TaperRow }
import ./samples { plain, price, straight_taper }

// A cone that's 40 cm thick at the ground, and loses 4 cm in each of its 10 m.
fn cone(prices: List<Price>) -> Timber {
  Trunk.measure(40.0, 10.0).timber(Plot { ..plain(), taper: straight_taper(0.0), prices })
}

fn Timber.pieces(self) -> List<(Size, Size, Size)> {
  @logs.map(log => (log.start, log.end, log.price_row))
}

test "a cylinder sells for its volume" {
  timber = Trunk.measure(20.0, 3.5).timber(plain())
  expect timber.logs.size == 3 and timber.rupiah == 3 * 31_416
  expect timber.volume_m3.is_near(3.0 * pi * 0.01, 1e-12)
}

test "a cone has a third of a cylinder's volume" {
  expect cone([price(0.0, [10.0], 1_000_000)]).volume_m3.is_near(pi * 0.04 * 10.0 / 3.0, 1e-4)
}

test "a cone's logs add up to its whole volume" {
  expect cone([price(0.0, [2.0], 1_000_000)]).volume_m3.is_near(pi * 0.04 * 10.0 / 3.0, 1e-4)
}

test "a log is priced by its small end, which may be exactly the least diameter" {
  expect cone([price(32.0, [2.0], 1_000_000)]).pieces() == [(0, 20, 0)]
  expect cone([price(32.1, [2.0], 1_000_000)]).pieces() == []
}

test "the butt goes to the dearer class, whatever the order of the prices" {
  (thin, thick) = (price(10.0, [3.0], 1_000_000), price(30.0, [1.0], 5_000_000))
  expect cone([thin, thick]).pieces() == [(0, 10, 1), (10, 20, 1), (20, 50, 0)]
  expect cone([thick, thin]).pieces() == [(0, 10, 0), (10, 20, 0), (20, 50, 1)]
}

test "neither the stump nor the crown is sold" {
  taper: List<TaperRow> = [
    TaperRow { height_percent: 0.0, diameter_percent: 100.0 },
    TaperRow { height_percent: 50.0, diameter_percent: 100.0 },
  ]
  trunk = Trunk.measure(20.0, 10.0)
  expect trunk.timber(Plot { ..plain(), taper }).logs.size == 5
  expect trunk.timber(Plot { ..plain(), taper, stump_m: 0.1 }).logs.size == 4
  expect trunk.timber(Plot { ..plain(), taper, stump_m: 6.0 }).logs.size == 0
}

test "a seedling gives no timber" {
  expect Trunk.measure(0.0, 0.0).timber(plain()) == Timber { logs: [], volume_m3: 0.0, rupiah: 0 }
}

test "a thicker trunk never sells for less" (diameter_mm: u8, extra_mm: u8) {
  example = samples.example()
  thin = Trunk { diameter_mm: 2 * Int(diameter_mm), height_cm: 1800 }
  thick = Trunk { ..thin, diameter_mm: thin.diameter_mm + extra_mm }
  expect thin.timber(example).rupiah <= thick.timber(example).rupiah
}
