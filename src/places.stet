// What a path can lead to.
import system
import unix
import ./disk

// A file, a folder or a link, with its *real path*. No name in that but the last is a link, apart
// from the stand-ins that src/proc.stet describes.
pub data Place { path: Text, metadata: unix.Metadata, is_stand_in: Bool = false }

// `descriptor` is one of the caller's open files, or the folder of them. They're in another
// process, so there's no telling from here what the caller meant.
pub type Target = place(Place) | nothing | descriptor

pub data Found {
  link: unix.Metadata? = none,  // This is none unless the last name is a symbolic link.
  target: Target,
}

pub fn Found.place(self) -> read Place? {
  if @target is :place(place) { place } else { none }
}

pub fn Found.place_of_kind(self, kind: system.FileKind) -> read Place? {
  if @target is :place(place) and place.metadata.kind == kind { place } else { none }
}

// A device and an inode, which are the same by every path to a file.
pub type FileId = (Int, Int)

pub fn id_of(metadata: unix.Metadata) -> FileId { (metadata.device, metadata.inode) }

// It describes a link itself.
pub fn look_up_on_disk(path: Str) -> Target {
  :place(Place { path, metadata: disk.metadata(path) else return :nothing })
}

pub fn path_below(folder: Str, name: Str) -> Text { "{folder.trim_suffix("/")}/{name}" }

pub fn name_of(path: Str) -> Str { path.cut_last('/').1 else path }

pub fn folder_of(path: Str) -> Str {
  folder = path.cut_last('/').0
  if folder.is_empty() { "/" } else { folder }
}
