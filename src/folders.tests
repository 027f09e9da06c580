// Input folders: what counts as a change to one, between starts and during a run.
import file_details
import io
import system { FakeDisk, FakeEnv }
import unix { FakeProcess }
import ./calculation { Calculation }
import ./itineraries { Itinerary }
import ./ledger { Fingerprint }
import ./samples { day }
import ./watch { Changed }

with Fs, Disk, FileInfo, FileControl = FakeDisk.new(),
  Process = FakeProcess.new(),
  Env = FakeEnv { vars: Map(), arguments: [] }

// Where a file may be. Names repeat, so that a file can move without changing its own.
table Place   | path: Str {
  first       | "model/a"
  second      | "model/ab"
  hidden      | "model/.a"
  below       | "model/sub/a"
  far_below   | "model/sub/deep/a"
  behind_link | "model/linked/a"
}

// One name and its contents can spell the same as another name and other contents.
table Contents | text: Str {
  empty        | ""
  short        | "b"
  other        | "c"
  long         | "bc"
}

// What's in each place.
type Tree = [Contents?; 6]

fn at(path: Str) -> Path { system.any_path(path) }

// Makes the folder afresh. model/alias leads to the file "single" through a second link.
fn install(tree: Tree) {
  for name in ["model", "outside", "hop"] { io.remove_tree("./{name}") }
  for folder in ["model/sub/deep", "outside"] { io.make_folders(at(folder)) }
  for name in ["calc", "single"] { io.save("./{name}", "first") }
  samples.make_executable("calc")
  file_details.make_symlink("../outside", "model/linked")
  file_details.make_symlink("../hop", "model/alias")
  file_details.make_symlink("single", "hop")
  for place in Place.all {
    io.save(at(place.path), (tree[Int(place)] else continue).text)
  }
}

fn install_everything() { install([some(Contents.short); 6]) }

fn itineraries() -> List<Itinerary> { [Itinerary { name: "direct", flights: ["A"], revenue: 1 }] }

fn start(input: Str = "model") -> Calculation {
  Calculation.new("./calc", [], [at(input)], day(1), itineraries())
}

fn fingerprint() -> Fingerprint { start().fingerprint("A") }

type Edit = put(Place, Contents?) | exchange(Place, Place)

test "a fingerprint stays the same exactly when the folder's names and contents do" (
  before: Tree,
  edits: [Edit?; 2],
) {
  var after = before
  for change in edits {
    match change else continue {
      :put(place, contents) => after[Int(place)] = contents
      :exchange(one, other) => after.swap(Int(one), Int(other))
    }
  }

  install(before)
  first = fingerprint()
  install(after)
  expect (fingerprint() == first) == (after == before)
}

test "a file's name isn't confused with its contents, nor a folder with a file" {
  install([some(:long), none, none, none, none, none])
  var seen = Set.of([fingerprint()])
  install([none, some(:other), none, none, none, none])
  seen.add(fingerprint())
  io.make_folders("model/a")
  seen.add(fingerprint())
  io.remove("model/a")
  io.save("model/a", "")
  seen.add(fingerprint())

  io.remove_tree("model")
  io.make_folders("model")
  seen.add(fingerprint())
  io.remove("model")
  io.save("model", "")
  seen.add(fingerprint())
  expect seen.size == 6
}

test "it matters which input a file is in" {
  install([none; 6])
  for folder in ["one", "two"] { io.make_folders("./{folder}") }
  io.save("one/a", "")
  inputs: List<Path> = ["one", "two", "single"]
  before = Calculation.new("./calc", [], inputs, day(1), itineraries()).fingerprint("A")
  if each("file", "kinds") == "file" {
    io.rename("one/a", "two/a")
  } else {
    for (from, to) in [("two", "away"), ("single", "two"), ("away", "single")] {
      io.rename(at(from), at(to))
    }
  }

  expect Calculation.new("./calc", [], inputs, day(1), itineraries()).fingerprint("A") != before
}

test "a link counts as what it leads to" {
  install_everything()
  before = fingerprint()
  io.save("single", "second")
  expect fingerprint() != before

  io.remove("model/alias")
  io.save("model/alias", "first")
  expect fingerprint() == before
}

fn files() -> List<Text> { Place.all.map(place => Text(place.path)) + ["single"] }
const folders: List<Text> = ["model", "model/sub", "model/sub/deep", "outside"]
const links: List<Text> = ["model/linked", "model/alias", "hop"]

// Starts a run, with some spelling of the folder's name, and makes the change during it.
fn expect_noticed(change: fn() fails io.Error) {
  install_everything()
  running = start(each("model", "model/", "./model/.", "/here/model"))
  expect running.check_unchanged() succeeds
  change()
  expect running.check_unchanged() fails Changed { .. }
}

test "a file that's altered during a run is a change, even with its contents and time put back" {
  expect_noticed(() => {
    path = at(each(files()))
    (contents, before) = (io.read(path), io.stat(path) else panic("it's installed"))
    io.open_to_write(path).write_at(0, "x")
    if each(false, true) {
      io.open_to_write(path).write_at(0, contents)
      file_details.set_times(path, before.modified, before.modified)
    }
  })
}

test "a file that's added during a run is a change, even if it's removed again" {
  expect_noticed(() => {
    folder = at(each(folders))
    before = io.stat(folder) else panic("it's installed")
    io.save("{folder}/new", "")
    if each(false, true) { io.remove("{folder}/new") }
    file_details.set_times(folder, before.modified, before.modified)
  })
}

test "whatever is renamed away during a run is a change, even if it comes back" {
  expect_noticed(() => {
    path = at(each(files() + folders + links))
    io.rename(path, "away")
    if each(false, true) { io.rename("away", path) }
  })
}

test "a link to the folder that's switched during a run is a change, even if it's switched back" {
  install_everything()
  file_details.make_symlink("model", "current")
  running = start(each("current", "current/", "current/sub"))
  io.remove("current")
  file_details.make_symlink("model", "current")
  expect running.check_unchanged() fails Changed { .. }
}

test "reading the folder, or writing beside it, is no change" {
  install_everything()
  running = start()
  for file in files() { _ = io.read(at(file)) }
  for folder in folders { _ = io.list(at(folder)) }
  io.save("log", "started")
  expect running.check_unchanged() succeeds
}

test "a loop or a broken link beneath the folder is refused by its path" {
  install_everything()
  (target, named) = each(
    (".", "model/sub/bad (a loop of links)"),
    ("..", "model/sub/bad (a loop of links)"),
    ("bad", "model/sub/bad"),
    ("gone", "model/sub/bad (a broken link)"),
    ("a/below a file", "model/sub/bad (a broken link)"),
  )
  file_details.make_symlink(at(target), "model/sub/bad")
  expect start(each("model", "model/")) fails io.Error(e) and e.path == named
}

test "a folder that two links lead to is no loop" {
  install_everything()
  file_details.make_symlink("../linked", "model/sub/again")
  expect start() succeeds
}

test "a pipe or a device beneath the folder is refused by its path" {
  install_everything()
  if each("pipe", "device") == "pipe" {
    file_details.make_pipe("model/sub/bad", 0o600)
  } else {
    file_details.make_symlink("/dev/null", "model/sub/bad")
  }

  expect start() fails io.Error { path: "model/sub/bad", reason: :not_file, .. }
}
