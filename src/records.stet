// The journal's format. Each commit is one line: a checksum, a tab, and the commit as JSON.
import crc
import json { Json }
import ./changes { Change, Version }

// Changes are saved as they were asked for. Applying them in order forwards them the same way.
pub data Commit { version: Version, session: Text, changes: List<Change> }

pub Commit is Json { is_saved = true }

const checksum_digits = 8

fn checksum(body: [u8]) -> Text { Int(crc.crc32c(0, body)).hex(checksum_digits) }

pub fn encode(commit: Commit) -> Text {
  body = json.encode(commit)
  "{checksum(body)}\t{body}\n"
}

// Returns the JSON in a line that has had its newline removed, if its checksum is right.
pub fn checked_body(line: [u8]) -> [u8]? {
  (sum, rest) = line.cut('\t')
  body = try rest
  if sum == checksum(body).bytes { body } else { none }
}

// Returns whether a line that fails its checksum ends with a good record, as it does when the
// newline before that record has been damaged. JSON has no bare tabs, so the last one is its own.
pub fn ends_with_record(line: [u8]) -> Bool {
  line.find_last('\t') is some(tab)
    and tab >= checksum_digits
    and checked_body(line[tab - checksum_digits..]) is not none
}

pub fn decode(body: [u8]) -> Commit? { json.try_decode<Commit>(try body.utf8()) }

// What `encode` writes is one line, which passes its checksum and reads back as the same commit.
pub proof fn reads_back(commit: Commit) {
  claim encode(commit).cut('\n').1 == ""
  claim checked_body(encode(commit).cut('\n').0) is some(body) and decode(body) == commit
}
