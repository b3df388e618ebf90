// What's compared of a file, besides its contents.
import json { Json }
import system
import unix

// All that the system says of a file, apart from what changes when it's only read.
pub data Stamp {
  device: Int,
  inode: Int,
  mode: Int,
  user: Int,
  group: Int,
  // This is none for a folder that has names which aren't compared, since those change it too.
  writes: Writes?,
}

pub data Writes { size: Int, modified: system.FileTime, changed: system.FileTime }

pub Stamp is Json

pub fn stamp_of(metadata: unix.Metadata) -> Stamp {
  unix.Metadata { device, inode, mode, user, group, size, modified, changed, .. } = metadata
  Stamp { device, inode, mode, user, group, writes: Writes { size, modified, changed } }
}

pub fn Stamp.without_writes(self) -> Stamp { Stamp { ..self, writes: none } }
