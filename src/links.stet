// Follows a path as the system does: through symbolic links, which may lead to a descriptor.
// Only this module makes paths out of text.
import file_details
import io
import system
import unix

// Linux follows no more in one path, so only a loop that was made meanwhile could reach this.
const max_links = 40

// The way to `path`. `start` is the folder that it has reached already, which ends with a slash or
// is empty. `rest` has the names from there on, and is empty if none of them can be a link.
pub type Route { pub readonly path: Path, start: Text, rest: Text }

pub fn Route.new(path: Path) -> Route { Route { path, start: "", rest: path.display() } }

// Passes on the name of each thing in the folder, in order, and the route to it from there.
pub fn each_route_in<E>(folder: Path, visit: fn(Str, Route) fails E) {
  start = "{folder.display().trim_suffix("/")}/"
  for name in io.list_names(folder) {
    path = system.any_path("{start}{name}")
    visit(name, Route { path, start, rest: if is_link(path) { name } else { "" } })
  }
}

// Returns each link that the system follows on the way, including those in a link's own target.
pub fn Route.links(self) -> List<Path> {
  var links = List<Path>()
  @find_links(edit links)
  links
}

fn Route.find_links(self, edit links: List<Path>) {
  if @rest.is_empty() { return }
  var folder = copy @start
  for name in @rest.split('/') {
    step = system.any_path("{folder}{name}")

    // The system makes a descriptor's link afresh when it likes, which would look like a change.
    if is_link(step) and links.size < max_links and descriptor_in(folder, name) is none {
      links.push(step)
      (target_of(folder, step) else return).find_links(edit links)
    }

    folder.add("{name}/")
  }
}

// Returns the descriptor that it leads to, as /dev/stdout does to 1, however it's spelled.
pub fn Route.descriptor(self, links_followed: Int = 0) -> Int? {
  if @rest.is_empty() or links_followed > max_links { return none }
  name = @rest.cut_last('/').1 else @rest
  folder = "{@start}{@rest.trim_suffix(name)}"
  if descriptor_in(folder, name) is some(number) { return number }

  step = system.any_path("{folder}{name}")
  if not is_link(step) { return none }
  (try target_of(folder, step)).descriptor(links_followed + 1)
}

// Reads a link that's in the folder. One that can't be read, such as /proc/self, ends the search.
fn target_of(folder: Str, link: Path) -> Route? {
  target = file_details.link_target(link) catch io.Error { reason: :denied, .. } { return none }
  rest = system.decode_file_name(target)
  start = if rest.starts_with("/") { "" } else { Text(folder) }
  Route { path: link, start, rest }
}

fn is_link(path: Path) -> Bool { metadata_of(path, follow: false)?.kind is some(:link) }

// `folder` ends with a slash, or is empty. The descriptor needn't be open.
fn descriptor_in(folder: Str, name: Str) -> Int? {
  number = try name.to_int()
  found = try metadata_of(system.any_path("{folder}."), follow: true)
  ours: List<Path> = ["/proc/self/fd", "/proc/thread-self/fd"]
  is_ours =
    ours.any(path => metadata_of(path, follow: true) is some(its) and its.is_same_file(found))
  if is_ours { number } else { none }
}

// Most of a command's arguments aren't paths, and may be too long to be.
pub fn metadata_of(path: Path, follow: Bool) -> unix.Metadata? {
  file_details.metadata(path, follow) catch e {
    if e.reason is :invalid | :too_large | :denied { none } else { fail e }
  }
}
