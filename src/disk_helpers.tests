// Helpers for the tests that record inputs on a fake disk.
import file_details
import io
import ./disk { path_of }
import ./inputs
import ./jobs { Fingerprint, Job }

pub fn link(name: Str, target: Str) { file_details.make_symlink(path_of(target), path_of(name)) }

// Makes a link in place of whatever has that name.
pub fn relink(name: Str, target: Str) {
  io.remove(path_of(name))
  link(name, target)
}

pub fn fingerprint_of(job: Job) -> Fingerprint {
  inputs.record(job).fingerprint else panic("nothing is changing")
}
