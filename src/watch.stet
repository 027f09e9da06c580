// Notices when a file or a folder changes, even if it has been put back since.
import file_details
import io
import system { FileKind, FileTime }
import unix

// A file's size and time of modification can be put back, as by `cp -p`, but only the system sets
// `changed`. A folder's is set when a name in it comes or goes, and when it's renamed itself.
data Version { device: Int, inode: Int, size: Int, modified: FileTime, changed: FileTime }

// A path is followed to its end, unless it's a symbolic link that's watched.
data Watched { path: Path, kind: FileKind, version: Version? }

pub type Watch { watched: List<Watched> = [] }

pub data Changed { file: Text }

pub fn Watch.new() -> Watch { Watch {} }

// Returns whether the path names a file. If it doesn't, a file that appears there is a change.
pub fn Watch.add(edit self, path: Path) -> Bool {
  version = version_of(path, :file)
  @watched.push(Watched { path, kind: :file, version })
  if version is none { return false }

  @add_links("", path.display())
  true
}

// If it was found beneath a folder, `name` is its path from there, as in "/rates/base".
pub data Entry { path: Path, name: Text = "", is_folder: Bool = false }

// Returns the file or folder, and then all that's beneath it, in order of name. Links are followed.
pub fn Watch.add_input(edit self, path: Path) -> List<Entry> {
  if metadata_of(path, follow: true)?.kind is not some(:folder) {
    _ = @add(path)
    return [Entry { path }]
  }

  @add_links("", path.display())
  @add_tree(path, "", []) catch io.Error(e) {
    @check_unchanged()  // If a change caused the failure, the next start may do better.
    fail e
  }
}

// A folder is watched before it's listed, so that no change can fall between the two.
fn Watch.add_tree(edit self, path: Path, name: Str, above: [unix.Metadata]) -> List<Entry> {
  found = file_details.metadata(path, follow: true)
    else fail io.Error { path: "{path.display()} (a broken link)", reason: :missing }
  if found.kind is not :file | :folder { fail io.error(path, :not_file) }
  if above.any(folder => folder.is_same_file(found)) {
    fail io.Error { path: "{path.display()} (a loop of links)", reason: :invalid }
  }

  @watched.push(Watched { path, kind: found.kind, version: Version.new(found) })
  var entries: List<Entry> = [Entry { path, name, is_folder: found.kind is :folder }]
  if found.kind is :file { return entries }

  inside = "{path.display().trim_suffix("/")}/"
  folders = above + [found]
  for child in io.list_names(path) {
    @add_links(inside, child)
    entries.append(@add_tree(system.any_path("{inside}{child}"), "{name}/{child}", folders))
  }

  entries
}

// A release is often switched, and rolled back, by a link to its folder. That touches no file.
fn Watch.add_links(edit self, folder: Str, route: Str) {
  var links = List<Path>()
  find_links(folder, route, edit links)
  for link in links {
    @watched.push(Watched { path: link, kind: :link, version: version_of(link, :link) })
  }
}

// Linux follows no more in one path, so only a loop that was made meanwhile could reach this.
const max_links = 40

// Adds each link that the system follows along `route`, including those in a link's own target.
// `folder` is where a relative route starts. It ends with a slash, or is empty.
fn find_links(folder: Str, route: Str, edit links: List<Path>) {
  var above = if route.starts_with("/") { "" } else { Text(folder) }
  for name in route.split('/') {
    step = system.any_path("{above}{name}")
    if metadata_of(step, follow: false)?.kind is some(:link) and links.size < max_links {
      links.push(step)

      // A link that can't be read, such as /proc/self, ends the search.
      target = file_details.link_target(step) catch io.Error { reason: :denied, .. } { return }
      find_links(above, system.decode_file_name(target), edit links)
    }

    above.add("{name}/")
  }
}

pub fn Watch.check_unchanged(self) {
  for each_one in @watched {
    if version_of(each_one.path, each_one.kind) != each_one.version {
      fail Changed { file: each_one.path.display() }
    }
  }
}

// Only the kind that's watched has a version. So the command may write in a folder that's just one
// of its arguments.
fn version_of(path: Path, kind: FileKind) -> Version? {
  file = try metadata_of(path, follow: kind is not :link)
  if file.kind == kind { Version.new(file) } else { none }
}

fn Version.new(file: unix.Metadata) -> Version {
  Version {
    device: file.device,
    inode: file.inode,
    size: file.size,
    modified: file.modified,
    changed: file.changed,
  }
}

// Most of a command's arguments aren't paths, and may be too long to be.
fn metadata_of(path: Path, follow: Bool) -> unix.Metadata? {
  file_details.metadata(path, follow) catch e {
    if e.reason is :invalid | :too_large | :denied { none } else { fail e }
  }
}
