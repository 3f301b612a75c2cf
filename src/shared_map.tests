test "a copy keeps what it held, whatever is put later" (writes: List<(u8, Int)>) {
  var shared = SharedMap<Int>.new(), plain = Map<Text, Int>()
  var copies = List<(SharedMap<Int>, Map<Text, Int>)>()
  for (key, value) in writes {
    shared.put("{key}", value)
    plain["{key}"] = value
    copies.push((shared, plain))
  }

  for (earlier, expected) in copies {
    expect earlier.keys() == expected.keys().sorted()
    for (key, _) in writes { expect earlier.get("{key}") == expected.get("{key}") }
  }
}

test "keys that share a bucket stay apart" {
  var shared = SharedMap<Int>.new()
  for n in 0..3 * bucket_count { shared.put("{n}", n) }
  for n in 0..3 * bucket_count { expect shared.get("{n}") == n }
}

test "an update doesn't reach an earlier copy" {
  var shared = SharedMap<List<Int>>.new()
  shared.update("a", [], numbers => numbers.push(1))
  earlier = copy shared
  shared.update("a", [], numbers => numbers.push(2))
  expect earlier.get("a")?.size == 1 and shared.get("a")?.size == 2
}
