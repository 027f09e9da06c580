// Notices when a file changes, even if it has been put back since.
import file_details
import system { FileTime }
import unix

// A file's size and time of modification can be put back, as by `cp -p`, but only the system sets
// `changed`.
data Version { device: Int, inode: Int, size: Int, modified: FileTime, changed: FileTime }

// `follow` is false for a symbolic link that's watched itself.
data Watched { path: Path, follow: Bool, version: Version? }

pub type Watch { watched: List<Watched> = [] }

pub data Changed { file: Text }

pub fn Watch.new() -> Watch { Watch {} }

// Returns whether the path names a file. If it doesn't, a file that appears there is a change.
pub fn Watch.add(edit self, path: Path) -> Bool {
  version = version_of(path, follow: true)
  @watched.push(Watched { path, follow: true, version })
  if version is none { return false }

  // A release is often switched, and rolled back, by a link to its folder. That touches no file.
  var next: Path? = path
  while next is some(step) {
    if metadata_of(step, follow: false)?.kind is some(:link) {
      @watched.push(Watched { path: step, follow: false, version: version_of(step, follow: false) })
    }

    next = step.parent()
  }

  true
}

pub fn Watch.check_unchanged(self) {
  for each_one in @watched {
    if version_of(each_one.path, each_one.follow) != each_one.version {
      fail Changed { file: each_one.path.display() }
    }
  }
}

// A folder has no version, since it changes whenever the command writes a file there.
fn version_of(path: Path, follow: Bool) -> Version? {
  file = try metadata_of(path, follow)
  if file.kind is not :file | :link { return none }
  Version {
    device: file.device,
    inode: file.inode,
    size: file.size,
    modified: file.modified,
    changed: file.changed,
  }
}

// Most of a command's arguments aren't paths, and may be too long to be.
fn metadata_of(path: Path, follow: Bool) -> unix.Metadata? {
  file_details.metadata(path, follow) catch e {
    if e.reason is :invalid | :too_large | :denied { none } else { fail e }
  }
}
