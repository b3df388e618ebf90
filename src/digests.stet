// Hashes a survey, together with the contents of its files.
import json
import sha256
import ./disk
import ./jobs { Fingerprint }
import ./pace { Pace }
import ./readings { Reading }
import ./surveys { Survey }

// The result means nothing if the reading has seen a change.
pub fn digest(files: Survey, edit reading: Reading) -> Fingerprint {
  // Every file is opened. What the hashes then make of it is only tested.
  claim if succeeds and not reading.saw_change {
    every entry in files.entries {
      if entry.file is some(path) { disk.read_file(path, _) returned _ }
    }
  }

  // A change that the survey saw isn't forgotten.
  claim if old reading.saw_change { reading.saw_change }

  var whole = sha256.Sha256.new()
  whole.add(json.encode(files))
  for entry in files.entries {
    path = entry.file else continue
    hash = reading.attempt(entry.path, (edit pace) => hash_of(path, edit pace)) else continue
    whole.add(hash)
  }

  whole.digest()
}

fn hash_of(file: Str, edit pace: Pace) -> [u8; 32] {
  var contents = sha256.Sha256.new()
  pace.step()
  disk.read_file(file, chunk => {
    contents.add(chunk)
    pace.step()
  })

  contents.digest()
}
