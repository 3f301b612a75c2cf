// The journal's format. Each commit is one line: a checksum, a tab, and the commit as JSON.
import crc
import json { Json }
import ./changes { Change, Version }

// Changes are saved as they were asked for. Applying them in order forwards them the same way.
pub data Commit { version: Version, session: Text, changes: List<Change> }

pub Commit is Json { is_saved = true }

const checksum_digits = 8

fn checksum(body: [u8]) -> Text { Int(crc.crc32c(0, body)).hex(checksum_digits) }

fn checked_line(body: Str) -> Text { "{checksum(body)}\t{body}\n" }

pub fn encode(commit: Commit) -> Text { checked_line(json.encode(commit)) }

// Returns the JSON in a line that has had its newline removed, if its checksum is right.
pub fn checked_body(line: [u8]) -> [u8]? {
  (sum, rest) = line.cut('\t')
  body = try rest
  if sum == checksum(body).bytes { body } else { none }
}

// Returns whether a line that fails its checksum ends with a good record, as it does when the
// newline before that record has been damaged. JSON has no bare tabs, so the last one is its own.
pub fn ends_with_record(line: [u8]) -> Bool {
  line.find_last('\t') is some(tab)
    and tab >= checksum_digits
    and checked_body(line[tab - checksum_digits..]) is not none
}

pub fn decode(body: [u8]) -> Commit? { json.try_decode<Commit>(try body.utf8()) }

// Returns whether any of these lines is a good record of this version.
pub fn has_version(lines: [u8], version: Version) -> Bool {
  lines.split('\n')
    .any(line => checked_body(line) is some(body) and decode(body)?.version == version)
}

// A version by itself is a line of the same kind.
pub fn encode_version(version: Version) -> Text { checked_line("{version}") }

// Ignores what follows the line, which may be the rest of something longer that it was written
// over.
pub fn decode_version(contents: [u8]) -> Version? {
  body = try checked_body(contents.cut('\n').0)
  Version.of(try body.to_int())
}

// What `encode` writes is one line, which passes its checksum and reads back as the same commit.
pub proof fn reads_back(commit: Commit) {
  claim encode(commit).cut('\n').1 == ""
  claim checked_body(encode(commit).cut('\n').0) is some(body) and decode(body) == commit
}

pub proof fn version_reads_back(version: Version) {
  claim decode_version(encode_version(version)) == version
}
