// Makes a, b, c and d, with a merged into b and then b into c.
fn chain() -> Identities {
  var identities = Identities.new()
  for id in ["a", "b", "c", "d"] { identities.add(id) }
  identities.merge("a", "b", 1, [])
  identities.merge("b", "c", 1, [])
  identities
}

test "a chain of merges leads to its last survivor" {
  identities = chain()
  expect identities.owner(each("a", "b", "c")) == "c"
  expect identities.route("a") == ["a", "b", "c"]
  expect identities.live_donors() == ["c", "d"]
  expect identities.members("c").keys().sorted() == ["a", "b", "c"]
}

test "undoing the later merge leaves the earlier one" {
  var identities = chain()
  identities.undo("b")
  expect identities.owner("a") == "b"
  expect identities.members("c").keys() == ["c"]
}

test "undoing the earlier merge leaves the later one" {
  var identities = chain()
  identities.undo("a")
  expect identities.live_donors() == ["a", "c", "d"]
  expect identities.owner("b") == "c"
}

test "a merge that was undone can be made the other way" {
  var identities = chain()
  identities.undo("b")
  identities.merge("c", "b", 1, [])
  expect identities.owner(each("a", "b", "c")) == "b"
}
