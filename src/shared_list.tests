test "a copy keeps what it held, whatever is pushed or put later" (writes: List<(u16, Int)>) {
  var plain = List.filled_by(each(0, chunk_size - 1, 2 * chunk_size), at => Int(at))
  var shared = SharedList<Int>.new(), copies = List<(SharedList<Int>, List<Int>)>()
  for item in plain { shared.push(item) }
  for (position, item) in writes {
    copies.push((shared, plain))
    if position % 2 == 0 or plain.is_empty() {
      shared.push(item)
      plain.push(item)
    } else {
      at = Int(position / 2) % plain.size
      shared.put(at, item)
      plain[at] = item
    }
  }

  copies.push((shared, plain))
  for (earlier, expected) in copies { expect earlier.list() == expected }
}
