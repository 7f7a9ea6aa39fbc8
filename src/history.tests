import ./helpers { after, gulls }

test "only a play that the birds could hear has a result" {
  var history = History.new()
  silent = history.add("north", "hawk", gulls, after(1m))
  history.end_latest(each(Ending.failed, :withdrawn))
  expect history.set_result(silent, :ignored) fails NoResult.not_heard
  expect history.set_result(each(0, 2), :ignored) fails NoResult.unknown_play
}
