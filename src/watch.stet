// Notices when a file changes, even if it has been put back since.
import file_details
import io
import system { FileTime }
import unix

// A file's size and time of modification can be put back, as by `cp -p`, but only the system sets
// `changed`.
data Version { device: Int, inode: Int, size: Int, modified: FileTime, changed: FileTime }

// `follow` is false for a symbolic link that's watched itself.
data Watched { path: Path, follow: Bool, version: Version? }

pub type Watch { watched: List<Watched> = [] }

pub data Changed { file: Text }

pub fn Watch.new() -> Watch { Watch {} }

// Returns whether the path names a file. If it doesn't, a file that appears there is a change.
pub fn Watch.add(edit self, path: Path) -> Bool {
  version = version_of(path, follow: true)
  @watched.push(Watched { path, follow: true, version })
  if version is none { return false }

  // A release is often switched, and rolled back, by a link to its folder. That touches no file.
  var links = List<Path>()
  find_links("", path.display(), edit links)
  for link in links {
    @watched.push(Watched { path: link, follow: false, version: version_of(link, follow: false) })
  }

  true
}

// Linux follows no more in one path, so only a loop that was made meanwhile could reach this.
const max_links = 40

// Adds each link that the system follows along `route`, including those in a link's own target.
// `folder` is where a relative route starts. It ends with a slash, or is empty.
fn find_links(folder: Str, route: Str, edit links: List<Path>) {
  var above = if route.starts_with("/") { "" } else { Text(folder) }
  for name in route.split('/') {
    step = system.any_path("{above}{name}")
    if metadata_of(step, follow: false)?.kind is some(:link) and links.size < max_links {
      links.push(step)

      // A link that can't be read, such as /proc/self, ends the search.
      target = file_details.link_target(step) catch io.Error { reason: :denied, .. } { return }
      find_links(above, system.decode_file_name(target), edit links)
    }

    above.add("{name}/")
  }
}

pub fn Watch.check_unchanged(self) {
  for each_one in @watched {
    if version_of(each_one.path, each_one.follow) != each_one.version {
      fail Changed { file: each_one.path.display() }
    }
  }
}

// A folder has no version, since it changes whenever the command writes a file there.
fn version_of(path: Path, follow: Bool) -> Version? {
  file = try metadata_of(path, follow)
  if file.kind is not :file | :link { return none }
  Version {
    device: file.device,
    inode: file.inode,
    size: file.size,
    modified: file.modified,
    changed: file.changed,
  }
}

// Most of a command's arguments aren't paths, and may be too long to be.
fn metadata_of(path: Path, follow: Bool) -> unix.Metadata? {
  file_details.metadata(path, follow) catch e {
    if e.reason is :invalid | :too_large | :denied { none } else { fail e }
  }
}
