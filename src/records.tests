test "a commit is one line, which reads back" (commit: Commit) {
  (line, rest) = encode(commit).cut('\n')
  expect rest == ""
  expect checked_body(line) is some(body) and decode(body) == commit
}

test "a line with a changed byte fails its checksum" (commit: Commit, position: u16, new_byte: u8) {
  var line = copy encode(commit).trim_end().bytes
  at = Int(position) % line.size
  if line[at] == new_byte { return }
  line[at] = new_byte
  expect checked_body(line) is none
}
