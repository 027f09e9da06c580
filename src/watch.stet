// Notices when a file or a folder changes, even if it has been put back since.
import file_details
import io
import system { FileKind, FileTime }
import unix

// A file's size and time of modification can be put back, as by `cp -p`, but only the system sets
// `changed`. A folder's is set when a name in it comes or goes, and when it's renamed itself.
data Version { device: Int, inode: Int, size: Int, modified: FileTime, changed: FileTime }

// A path is followed to its end, unless it's a symbolic link that's watched.
data Watched { path: Path, kind: FileKind, version: Version? }

pub type Watch { watched: List<Watched> = [] }

pub data Changed { file: Text }

pub fn Watch.new() -> Watch { Watch {} }

// Returns whether one of the command's words names a file. A descriptor that it names is its own,
// and has nothing to do with the file that this program has open under that number.
pub fn Watch.add_word(edit self, path: Path) -> Bool {
  if descriptor_behind(path) is none { return @add(path) }
  @add_links("", path.display())
  false
}

// Returns whether the path names a file. If it doesn't, a file that appears there is a change.
fn Watch.add(edit self, path: Path) -> Bool {
  version = version_of(path, :file)
  @watched.push(Watched { path, kind: :file, version })
  if version is none { return false }

  @add_links("", path.display())
  true
}

// If it was found beneath a folder, `name` is its path from there, as in "/rates/base".
pub data Entry { path: Path, name: Text = "", is_folder: Bool = false }

// Returns the file or folder, and then all that's beneath it, in order of name. Links are followed.
pub fn Watch.add_input(edit self, path: Path) -> List<Entry> {
  if is_stream(path) {
    @add_links("", path.display())
    return []
  }

  if metadata_of(path, follow: true)?.kind is not some(:folder) {
    _ = @add(path)
    return [Entry { path }]
  }

  @add_links("", path.display())
  @add_tree(path, "", []) catch io.Error(e) {
    @check_unchanged()  // If a change caused the failure, the next start may do better.
    fail e
  }
}

// A folder is watched before it's listed, so that no change can fall between the two.
fn Watch.add_tree(edit self, path: Path, name: Str, above: [unix.Metadata]) -> List<Entry> {
  found = file_details.metadata(path, follow: true)
    else fail io.Error { path: "{path.display()} (a broken link)", reason: :missing }
  if found.kind is not :file | :folder { fail io.error(path, :not_file) }
  if above.any(folder => folder.is_same_file(found)) {
    fail io.Error { path: "{path.display()} (a loop of links)", reason: :invalid }
  }

  @watched.push(Watched { path, kind: found.kind, version: Version.new(found) })
  var entries: List<Entry> = [Entry { path, name, is_folder: found.kind is :folder }]
  if found.kind is :file { return entries }

  inside = "{path.display().trim_suffix("/")}/"
  folders = above + [found]
  for child in io.list_names(path) {
    below = system.any_path("{inside}{child}")
    if is_link(below) {
      @add_links(inside, child)
      if is_stream(below) { continue }
    }

    entries.append(@add_tree(below, "{name}/{child}", folders))
  }

  entries
}

// A release is often switched, and rolled back, by a link to its folder. That touches no file.
fn Watch.add_links(edit self, folder: Str, route: Str) {
  var links = List<Path>()
  find_links(folder, route, edit links)
  for link in links {
    @watched.push(Watched { path: link, kind: :link, version: version_of(link, :link) })
  }
}

// Linux follows no more in one path, so only a loop that was made meanwhile could reach this.
const max_links = 40

// Adds each link that the system follows along `route`, including those in a link's own target.
// `folder` is where a relative route starts. It ends with a slash, or is empty.
fn find_links(folder: Str, route: Str, edit links: List<Path>) {
  var above = if route.starts_with("/") { "" } else { Text(folder) }
  for name in route.split('/') {
    step = system.any_path("{above}{name}")

    // The system makes a descriptor's link afresh when it likes, which would look like a change.
    if is_link(step) and links.size < max_links and descriptor_in(above, name) is none {
      links.push(step)

      // A link that can't be read, such as /proc/self, ends the search.
      target = file_details.link_target(step) catch io.Error { reason: :denied, .. } { return }
      find_links(above, system.decode_file_name(target), edit links)
    }

    above.add("{name}/")
  }
}

fn is_link(path: Path) -> Bool { metadata_of(path, follow: false)?.kind is some(:link) }

// Whether the path leads to standard input, output or error, which for the command are its own.
fn is_stream(path: Path) -> Bool { descriptor_behind(path) is some(0..=2) }

// Returns the descriptor that the path leads to, as /dev/stdout does to 1, however it's spelled.
fn descriptor_behind(path: Path) -> Int? {
  var route = Text(path.display())
  for _ in 0..=max_links {
    name = copy (route.cut_last('/').1 else route)
    folder = copy route.trim_suffix(name)
    if descriptor_in(folder, name) is some(number) { return number }

    step = system.any_path(route)
    if not is_link(step) { break }
    target = system.decode_file_name(
      file_details.link_target(step) catch io.Error { reason: :denied, .. } { break }
    )
    route = if target.starts_with("/") { target } else { "{folder}{target}" }
  }

  none
}

// `folder` ends with a slash, or is empty. The descriptor needn't be open.
fn descriptor_in(folder: Str, name: Str) -> Int? {
  number = try name.to_int()
  found = try metadata_of(system.any_path("{folder}."), follow: true)
  ours: List<Path> = ["/proc/self/fd", "/proc/thread-self/fd"]
  is_ours =
    ours.any(path => metadata_of(path, follow: true) is some(its) and its.is_same_file(found))
  if is_ours { number } else { none }
}

// This takes a while for a large folder, so `meanwhile` is called before each path is looked up.
pub fn Watch.check_unchanged(self, meanwhile: fn() = do_nothing) {
  for each_one in @watched {
    meanwhile()
    if version_of(each_one.path, each_one.kind) != each_one.version {
      fail Changed { file: each_one.path.display() }
    }
  }
}

pub fn do_nothing() {}

// Only the kind that's watched has a version. So the command may write in a folder that's just one
// of its arguments.
fn version_of(path: Path, kind: FileKind) -> Version? {
  file = try metadata_of(path, follow: kind is not :link)
  if file.kind == kind { Version.new(file) } else { none }
}

fn Version.new(file: unix.Metadata) -> Version {
  Version {
    device: file.device,
    inode: file.inode,
    size: file.size,
    modified: file.modified,
    changed: file.changed,
  }
}

// Most of a command's arguments aren't paths, and may be too long to be.
fn metadata_of(path: Path, follow: Bool) -> unix.Metadata? {
  file_details.metadata(path, follow) catch e {
    if e.reason is :invalid | :too_large | :denied { none } else { fail e }
  }
}
