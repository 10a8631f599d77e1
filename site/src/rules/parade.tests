test "each leaf is counted as delivered or as dropped" {
  var parade = Parade()
  parade.send(Step { ant: 2, has_leaf: true })
  parade.send(Step { ant: 0, has_leaf: false })
  parade.send(Step { ant: 1, has_leaf: true })
  expect (parade.delivered, parade.dropped, parade.line.first) == (2, 1, 3)
}
