// Each log is given as its start, end and price.
fn cut(slices: Size, logs: [(Size, Size, Size)]) -> List<(Size, Size)> {
  var offers = List.filled(slices, List<Log>())
  for (start, end, rupiah) in logs { offers[start].push(Log { start, end, price_row: 0, rupiah }) }
  most_valuable(offers).map(log => (log.start, log.end))
}

test "two short logs can beat the dearest single log" {
  expect cut(4, [(0, 3, 10), (0, 2, 6), (2, 4, 6)]) == [(0, 2), (2, 4)]
}

test "wood is wasted to reach a better log" { expect cut(4, [(0, 2, 3), (1, 4, 9)]) == [(1, 4)] }

test "a trunk that nobody wants gives no logs" {
  expect cut(0, []) == []
  expect cut(3, []) == []
  expect cut(3, [(0, 2, 0)]) == []
}
