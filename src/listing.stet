// Lists the command's files, with all that's beneath its input folders, and has each one watched.
import file_details
import io
import unix
import ./links { Route, metadata_of }
import ./watch { Watch }

// If it was found beneath a folder, `name` is its path from there, as in "/rates/base".
pub data Entry { path: Path, name: Text = "", is_folder: Bool = false }

pub type Listing { pub readonly entries: List<Entry> = [], pub readonly watch: Watch = Watch.new() }

pub fn Listing.new() -> Listing { Listing {} }

// Where a path came from: the command's words, --input, or an input folder.
type Source = word | input | folder(name: Text, above: [unix.Metadata])

// Adds one of the command's words if it names a file, and returns whether it does.
pub fn Listing.add_word(edit self, path: Path) -> Bool {
  before = @entries.size
  @add(Route.new(path), :word)
  @entries.size > before
}

// Adds the file or folder, and then all that's beneath it, in order of name. Links are followed.
pub fn Listing.add_input(edit self, path: Path) { @add(Route.new(path), :input) }

fn Listing.add(edit self, route: Route, source: Source) {
  // It's no file, but a link to it could be pointed at one.
  if is_commands_own(route, source) { return @watch.add_links(route) }

  path = route.path
  match source {
    :word => if @watch.add_file(route) { @entries.push(Entry { path }) }
    :input if metadata_of(path, follow: true)?.kind is not some(:folder) => {
      _ = @watch.add_file(route)  // Reading it will say what's wrong, if it's no file.
      @entries.push(Entry { path })
    }
    :input => @add_tree(route, "", []) catch io.Error(e) {
      @watch.check_unchanged()  // If a change caused the failure, the next start may do better.
      fail e
    }
    :folder(name, above) => @add_tree(route, name, above)
  }
}

// The command has its own standard input, output and error. Any other descriptor that one of its
// words names is its own too, and has nothing to do with what this program has open there.
fn is_commands_own(route: Route, source: Source) -> Bool {
  route.descriptor() is some(number) and (source is :word or number is 0..=2)
}

// A folder is watched before it's listed, so that no change can fall between the two.
fn Listing.add_tree(edit self, route: Route, name: Str, above: [unix.Metadata]) {
  path = route.path
  @watch.add_links(route)
  found = file_details.metadata(path, follow: true)
    else fail io.Error { path: "{path.display()} (a broken link)", reason: :missing }
  if found.kind is not :file | :folder { fail io.error(path, :not_file) }
  if above.any(folder => folder.is_same_file(found)) {
    fail io.Error { path: "{path.display()} (a loop of links)", reason: :invalid }
  }

  @watch.add_found(path, found)
  @entries.push(Entry { path, name, is_folder: found.kind is :folder })
  if found.kind is :file { return }

  folders = above + [found]
  links.each_route_in(path, (child, below) => @add(below, :folder("{name}/{child}", folders)))
}
