// Notices when a file, a folder or a link changes, even if it has been put back since.
import system { FileKind, FileTime }
import unix
import ./links { Route, metadata_of }

// A file's size and time of modification can be put back, as by `cp -p`, but only the system sets
// `changed`. A folder's is set when a name in it comes or goes, and when it's renamed itself.
data Version { device: Int, inode: Int, size: Int, modified: FileTime, changed: FileTime }

// A path is followed to its end, unless it's a symbolic link that's watched.
data Watched { path: Path, kind: FileKind, version: Version? }

pub type Watch { watched: List<Watched> = [] }

pub data Changed { file: Text }

pub fn Watch.new() -> Watch { Watch {} }

// Returns whether the route leads to a regular file, and then watches its links too. If it doesn't,
// a file that appears there is a change.
pub fn Watch.add_file(edit self, route: Route) -> Bool {
  version = version_of(route.path, :file)
  @watched.push(Watched { path: route.path, kind: :file, version })
  if version is not none { @add_links(route) }
  version is not none
}

// Watches a file or a folder that has just been looked up.
pub fn Watch.add_found(edit self, path: Path, found: unix.Metadata) {
  @watched.push(Watched { path, kind: found.kind, version: Version.new(found) })
}

// A release is often switched, and rolled back, by a link to its folder. That touches no file.
pub fn Watch.add_links(edit self, route: Route) {
  for link in route.links() {
    @watched.push(Watched { path: link, kind: :link, version: version_of(link, :link) })
  }
}

// This takes a while for a large folder, so `meanwhile` is called before each path is looked up.
pub fn Watch.check_unchanged(self, meanwhile: fn() = do_nothing) {
  for each_one in @watched {
    meanwhile()
    if version_of(each_one.path, each_one.kind) != each_one.version {
      fail Changed { file: each_one.path.display() }
    }
  }
}

pub fn do_nothing() {}

// Only the kind that's watched has a version. So the command may write in a folder that's just one
// of its arguments.
fn version_of(path: Path, kind: FileKind) -> Version? {
  file = try metadata_of(path, follow: kind is not :link)
  if file.kind == kind { Version.new(file) } else { none }
}

fn Version.new(file: unix.Metadata) -> Version {
  Version {
    device: file.device,
    inode: file.inode,
    size: file.size,
    modified: file.modified,
    changed: file.changed,
  }
}
