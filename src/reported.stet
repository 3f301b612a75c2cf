// The file `reported`, which has the last version that a commit has reported. Without it, a journal
// that has lost its end would look like one that a crash cut short.
//
// It's written after that commit's sync, so it's never ahead of a sound journal. It isn't synced
// itself, which would double the cost of a commit, so a power cut may leave it behind or torn.
import io
import ./changes { Version }
import ./records

fn path_in(folder: Path) -> Path { "{folder}/reported" }

// Returns 0 if nothing has been written there, and none if what's there is damaged.
pub fn read(folder: Path) -> Version? {
  contents = io.read(path_in(folder)) catch io.Error { reason: :missing | :not_folder, .. } { [] }
  if contents.is_empty() { 0 } else { records.decode_version(contents) }
}

pub fn open(folder: Path) -> io.File { io.open_to_write(path_in(folder), durable: false) }

pub fn write(file: io.File, version: Version) {
  claim if succeeds {
    any io.File.write_at(_, at, line) returned _ {
      at == 0 and line == records.encode_version(version).bytes
    }
  }

  file.write_at(0, records.encode_version(version))
}
