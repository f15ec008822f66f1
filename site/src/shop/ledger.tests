// The first prints go from the last cell to the first.
fn backward() -> Ledger { Ledger(List.filled_by(cell_count, k => cell_count - 1 - k)) }

fn send_some(edit ledger: Ledger, count: Size) -> List<Cell> {
  var sent = List<Cell>()
  for _ in 0..count { sent.push(ledger.send()) }
  sent
}

test "reprints go ahead of first prints, and behind earlier reprints" {
  var ledger = backward()
  expect send_some(edit ledger, 3) == [24_299, 24_298, 24_297]
  for tile in [2, 0] { ledger.spoil(tile) }
  expect [0, 1, 2].filter_map(place => ledger.queued(place)) == [24_297, 24_299, 24_296]
  expect ledger.send() == 24_297 and ledger.tiles[24_297] == 3 and ledger.tiles[24_299] is none

  ledger.spoil(3)
  expect send_some(edit ledger, 3) == [24_299, 24_297, 24_296]
  expect ledger.bin == [2, 0, 3] and ledger.tiles[24_297] == 5
}

test "a queue that has run out starts again with a reprint" {
  var ledger = backward()
  _ = send_some(edit ledger, cell_count)
  expect ledger.queued(0) is none
  ledger.spoil(24_299)
  expect ledger.queued(0) == 0 and ledger.queued(1) is none
}
