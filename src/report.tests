import ./cutting { Log }
import ./samples { plain }
import ./trunk { Timber }

// Each log is given as its start, its end and its row in the example's prices.
fn listed(pieces: [(Size, Size, Size)]) -> Text {
  logs = pieces.map(((start, end, price_row)) => Log { start, end, price_row, rupiah: 0 })
  timber = Timber { logs, volume_m3: 0.0, rupiah: 0 }
  log_list(samples.example(), Cut { ..schedule.follow(plain(), [], 1).harvest, timber })
}

test "logs are listed from the stump up, each under its own class" {
  expect listed([(0, 25, 2), (25, 45, 1), (47, 62, 1), (62, 92, 0)])
    == "A2 2.5, A1 2.0+1.5, pole 3.0"
  expect listed([]) == "none that sell"
}

test "all four warnings can be printed at once, above the schedule" {
  best = schedule.follow(plain(), [], 20)
  warnings: List<Warning> = [
    :limited_by_growth_data,
    :beyond_crowding_data,
    :does_not_pay,
    :search_narrowed(4),
  ]
  printed = full(plain(), Advice { best, unthinned: best, warnings }, none)
  expect printed.cut_text("SCHEDULE").0.count("WARNING: ") == 4
}

test rounded {
  1_234.6  => "1,235"
  -1_234.6 => "-1,235"
  -0.4     => "0"
}
