// Models a trunk from the taper curve, and cuts it into the logs that sell for the most.
import math { pi }
import ./curve
import ./cutting { Log }
import ./plot { Plot }

// Lengths are given in tenths of a meter, so a length's `units` is its number of slices.
const slice_cm = 10

// A tree as it's measured for sale.
pub data Trunk { diameter_mm: Size, height_cm: Size }

pub data Timber { logs: List<Log>, volume_m3: F64, rupiah: Int }

pub fn Trunk.measure(diameter_cm: F64, height_m: F64) -> Trunk {
  Trunk { diameter_mm: nearest(diameter_cm * 10.0), height_cm: nearest(height_m * 100.0) }
}

pub fn Trunk.timber(self, plot: Plot) -> Timber {
  // Buyers would take these logs, and wouldn't pay more for any others from this trunk.
  claim @shape(plot).can_sell(plot, result.logs) and result.rupiah == cutting.worth(result.logs)
  claim every other: List<Log> {
    if @shape(plot).can_sell(plot, other) { cutting.worth(other) <= result.rupiah }
  }

  shape = @shape(plot)
  logs = cutting.most_valuable(shape.offers(plot))
  Timber {
    volume_m3: logs.sum(log => shape.volume_m3(log.start, log.end)),
    rupiah: logs.sum(log => log.rupiah),
    logs,
  }
}

// The places where a saw could cut, from the stump to the end of the taper curve.
type Shape { marks: List<Mark> }
type Mark { diameter_mm: Size, volume_below_m3: F64 }

// Whether a buyer would take each of these logs, with no wood sold twice.
spec fn Shape.can_sell(self, plot: Plot, logs: [Log]) -> Bool {
  (every log in logs { @has_buyer(plot, log) })
    and every i in 1..logs.size { logs[i - 1].end <= logs[i].start }
}

// Whether the log is below the crown, has a length and a small end that its class accepts, and is
// priced by its volume.
spec fn Shape.has_buyer(self, plot: Plot, log: Log) -> Bool {
  price = plot.prices.get(log.price_row) else return false
  top = @marks.get(log.end) else return false
  volume_m3 = top.volume_below_m3 - @marks[log.start].volume_below_m3
  (any length in price.lengths_m { length.units == log.end - log.start })
    and top.diameter_mm >= price.min_diameter_cm.units
    and (volume_m3 * F64(price.rupiah_per_m3)).round().to_int() == log.rupiah
}

// The height at which the taper curve ends. Nothing above it is sold.
fn Trunk.top_cm(self, plot: Plot) -> Size {
  nearest(F64(@height_cm) * plot.taper[plot.taper.size - 1].height_percent / 100.0)
}

fn Trunk.shape(self, plot: Plot) -> Shape {
  // A log can end at each 10 cm from the stump to the top, and is measured where it ends.
  claim every end: Size {
    if end > 0 {
      (end < result.marks.size) == (10 * (plot.stump_m.units + end) <= @top_cm(plot))
    }
  }

  claim every i, mark in result.marks {
    mark.diameter_mm == nearest(@diameter_mm_at(plot, 10 * (plot.stump_m.units + i)))
  }

  top_cm = @top_cm(plot)
  stump_cm = plot.stump_m.units * slice_cm
  if top_cm <= stump_cm { return Shape { marks: [] } }

  var marks = List<Mark>(), volume_below_m3 = 0.0
  for height_cm in stump_cm..=top_cm by slice_cm {
    invariant height_cm == 10 * (plot.stump_m.units + marks.size)

    diameter_mm = nearest(@diameter_mm_at(plot, height_cm))
    marks.push(Mark { diameter_mm, volume_below_m3 })

    // A slice counts as a cylinder that's as thick as its middle.
    radius_m = @diameter_mm_at(plot, height_cm + slice_cm / 2) / 2000.0
    volume_below_m3 += pi * radius_m * radius_m * F64(slice_cm) / 100.0
  }

  Shape { marks }
}

fn Trunk.diameter_mm_at(self, plot: Plot, height_cm: Int) -> F64 {
  height_percent = 100.0 * F64(height_cm) / F64(@height_cm)
  diameter_percent =
    curve.value_at(plot.taper, height_percent, row => (row.height_percent, row.diameter_percent))
  F64(@diameter_mm) * diameter_percent / 100.0
}

fn Shape.volume_m3(self, start: Size, end: Size) -> F64 {
  @marks[end].volume_below_m3 - @marks[start].volume_below_m3
}

// Returns, for each slice, the logs that could start there.
fn Shape.offers(self, plot: Plot) -> List<List<Log>> {
  claim cutting.are_in_place(result)

  // Every log that a buyer would take is offered, and no other.
  claim every log: Log {
    @has_buyer(plot, log) == (log.start < result.size and result[log.start].has(log))
  }

  slices = max(@marks.size - 1, 0)
  List.filled_by(slices, start => @offers_at(plot, start))
}

fn Shape.offers_at(self, plot: Plot, start: Size) -> List<Log> {
  claim every log in result { log.start == start and log.end < @marks.size }
  claim every log in result { @has_buyer(plot, log) }
  claim every log: Log {
    if log.start == start and @has_buyer(plot, log) { result.has(log) }
  }

  var logs = List<Log>()
  for price_row, price in plot.prices {
    // So far, the logs are exactly those that the earlier price classes would take.
    invariant every log in logs { @has_buyer(plot, log) }
    invariant every log: Log {
      if log.start == start and @has_buyer(plot, log) and log.price_row < price_row {
        logs.has(log)
      }
    }

    for i, length in price.lengths_m {
      invariant every log in logs { @has_buyer(plot, log) }
      invariant every log: Log {
        if log.start == start and @has_buyer(plot, log) and log.price_row < price_row {
          logs.has(log)
        }
      }

      invariant every log: Log {
        if log.start == start and @has_buyer(plot, log) and log.price_row == price_row {
          logs.has(log) or every tried in price.lengths_m[..i] { start + tried.units != log.end }
        }
      }

      end = start + length.units

      // A trunk never widens upward, so a log's small end is its top.
      if end < @marks.size and @marks[end].diameter_mm >= price.min_diameter_cm.units {
        rupiah = nearest(@volume_m3(start, end) * F64(price.rupiah_per_m3))
        logs.push(Log { start, end, price_row, rupiah })
      }
    }
  }

  logs
}

fn nearest(amount: F64) -> Size {
  Size(amount.round().to_int() else panic("a plot's ranges keep sizes and prices finite"))
}
