// Keeps the worker's state in one file, which each save replaces whole. The file is a SHA-256
// digest followed by the bytes that it covers.
import bytes { Bytes }
import io
import sha256
import ./network { Network }
import ./sorter { Snapshot }

// A snapshot names places by their positions, so it's only good for the network that it was made
// with, whose fingerprint is `network`.
data Saved { network: [u8; 32], snapshot: Snapshot }
Saved is Bytes { is_saved = true }

pub table Unusable | message: Str {
  in_use           | "another worker is using it"
  damaged          | "its state is damaged"
  other_network    | "its state was saved for a different network"
}

// No other worker can use the folder while this lasts.
pub type Storage { file: Path, network: [u8; 32], lock: io.Lock }

pub fn Storage.open(folder: Path, grid: Network) -> Storage {
  io.make_folders(folder)
  lock = io.lock("{folder}/", 0s) catch io.Error { reason: :busy, .. } { fail Unusable.in_use }
  Storage { file: "{folder}/state", network: fingerprint(grid), lock }
}

fn fingerprint(grid: Network) -> [u8; 32] {
  var hash = sha256.Sha256.new()
  for place in grid.places {
    hash.add("{place.name.size} {place.name} {place.kind.name} {place.end}\n")
  }

  hash.digest()
}

pub fn Storage.load(self) -> Snapshot {
  contents = io.read(@file) catch io.Error { reason: :missing, .. } { return Snapshot {} }
  body = contents.slice(32, contents.size) else fail Unusable.damaged
  if not contents.starts_with(sha256.sha256(body)) { fail Unusable.damaged }
  saved = bytes.try_decode<Saved>(body) else fail Unusable.damaged
  if saved.network != @network { fail Unusable.other_network }
  saved.snapshot
}

pub fn Storage.save(self, take snapshot: Snapshot) {
  body = bytes.encode(Saved { network: @network, snapshot })
  io.save(@file, concat([sha256.sha256(body), body]))
}
