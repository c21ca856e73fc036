// Chooses the most valuable logs from those that a trunk could give. Positions are counted in
// slices from the stump.

// The log runs from `start` up to, but not including, `end`. `price_row` is its row in the prices.
pub data Log { start: Size, end: Size, price_row: Size, rupiah: Size } where start < end

// Whether `offers[at]` has only logs that start at slice `at`, and that end inside the trunk.
pub spec fn are_in_place(offers: [List<Log>]) -> Bool {
  every at, here in offers {
    every log in here { log.start == at and log.end <= offers.size }
  }
}

// Whether the logs could all be cut from one trunk: each is on offer, and no wood is sold twice.
pub spec fn is_cutting(logs: [Log], offers: [List<Log>]) -> Bool {
  (every log in logs { log.start < offers.size and offers[log.start].has(log) })
    and (every i in 1..logs.size { logs[i - 1].end <= logs[i].start })
}

pub spec fn worth(logs: [Log]) -> Int { logs.sum(log => log.rupiah) }

// Returns the logs from the stump upward.
pub fn most_valuable(offers: [List<Log>]) -> List<Log> {
  proved require are_in_place(offers)
  claim is_cutting(result, offers)
  claim every other: List<Log> {
    if is_cutting(other, offers) { worth(other) <= worth(result) }
  }

  best = best_values(offers)
  var logs = List<Log>(), at = 0
  while at < offers.size {
    invariant 0 <= at <= offers.size and worth(logs) + best[at] == best[0]
    invariant is_cutting(logs, offers) and every log in logs { log.end <= at }

    if best[at] == best[at + 1] {
      at += 1  // This slice is waste.
    } else {
      log = offers[at].first_where(log => log.rupiah + best[log.end] == best[at])
        else panic("the best value came from one of these logs")
      logs.push(log)
      at = log.end
    }
  }

  prove every other: List<Log> {
    if is_cutting(other, offers) { worth(other) <= best[0] }
  } by {
    nothing_beats(best, offers, other, 0)
  }

  logs
}

// Returns, for each slice, the most that the wood from there upward can sell for.
fn best_values(offers: [List<Log>]) -> List<Int> {
  proved require are_in_place(offers)
  claim is_unbeaten(result, offers, 0)

  var best = List.filled(offers.size + 1, 0)
  for at in reverse 0..offers.size {
    // The table is filled from the top down, and is final above this slice.
    invariant is_unbeaten(best, offers, at)

    var most = best[at + 1]
    for i, log in offers[at] {
      invariant most >= best[at + 1]
      invariant every seen in offers[at][..i] { seen.rupiah + best[seen.end] <= most }

      most = max(most, log.rupiah + best[log.end])
    }

    best[at] = most
  }

  best
}

// Whether, from `low` upward, neither wasting a slice nor cutting a log gives more than `best`.
spec fn is_unbeaten(best: [Int], offers: [List<Log>], low: Size) -> Bool {
  best.size == offers.size + 1 and best[offers.size] == 0 and every at in low..offers.size {
    best[at + 1] <= best[at] and every log in offers[at] {
      log.end <= offers.size and log.rupiah + best[log.end] <= best[at]
    }
  }
}

proof fn nothing_beats(best: [Int], offers: [List<Log>], logs: [Log], at: Size) {
  require is_unbeaten(best, offers, 0), is_cutting(logs, offers), at <= offers.size
  require logs.is_empty() or at <= logs[0].start
  claim worth(logs) <= best[at]
  decreases offers.size - at

  if logs.size > 0 and logs[0].start == at {
    nothing_beats(best, offers, logs[1..], logs[0].end)
  } else if at < offers.size {
    nothing_beats(best, offers, logs, at + 1)
  }
}
