import file_details
import io
import system { FakeDisk, FakeEnv }
import unix { FakeProcess }
import ./samples { day }

with Fs, Disk, FileInfo, FileControl = FakeDisk.new(),
  Process = FakeProcess.new(),
  Env = FakeEnv { vars: Map(), arguments: [] }

fn install_program(path: Path) {
  io.save(path, "first")
  file_details.chmod(path, 0o755)
}

fn install() {
  install_program("calc")
  for name in ["script", "model"] { io.save("./{name}", "first") }
}

fn sample() -> List<Itinerary> {
  [
    Itinerary { name: "a, direct", flights: ["A"], revenue: 10 },
    Itinerary { name: "other", flights: ["C"], revenue: 1 },
    Itinerary { name: "via", flights: ["A", "B"], revenue: 20.5, demand_change: -3 },
  ]
}

fn calculation_of(all: [Itinerary], arguments: [Setting] = ["script", "-x"]) -> Calculation {
  Calculation.new("./calc", arguments, ["model"], day(1), all)
}

test "a flight is given the itineraries that use it" {
  install()
  expect calculation_of(sample()).input_for("A") == """
    itinerary,flights,revenue,demand_change
    "a, direct",A,10,0
    via,A B,20.5,-3

    """
}

test "a change to an itinerary changes the fingerprints of its flights, and no others" {
  install()
  var changed = sample()
  match each(0..4) {
    0 => changed[2].name = "way"
    1 => changed[2].flights.push("D")
    2 => changed[2].revenue = 20.5001
    else => changed[2].demand_change = 3
  }

  (before, after) = (calculation_of(sample()), calculation_of(changed))
  expect ["A", "B"].all(flight => before.fingerprint(flight) != after.fingerprint(flight))
  expect before.fingerprint("C") == after.fingerprint("C")
}

test "a change to the command or to any of its files changes the fingerprint" {
  install()
  before = calculation_of(sample()).fingerprint("A")
  expect calculation_of(sample(), ["script", "-", "x"]).fingerprint("A") != before
  io.save("./{each("calc", "script", "model")}", "second")
  expect calculation_of(sample()).fingerprint("A") != before
}

test "a variable counts among the command's words, and a folder or --model=FILE there doesn't" {
  install()
  io.make_folders("rates")
  io.save("./table", "first")
  before = calculation_of(sample(), ["RATE=10", "rates", "--model=table"]).fingerprint("A")
  expect calculation_of(sample(), ["RATE=20", "rates", "--model=table"]).fingerprint("A") != before

  for file in ["rates/base", "table"] { io.save(system.any_path(file), "second") }
  expect calculation_of(sample(), ["RATE=10", "rates", "--model=table"]).fingerprint("A") == before
}

test "the fingerprint depends on which argument names a file" {
  install()
  before = calculation_of(sample(), ["script", "spare"]).fingerprint("A")
  io.rename("script", "spare")
  expect calculation_of(sample(), ["script", "spare"]).fingerprint("A") != before
}

test "the fingerprint covers the run and the flight, since the command is told both" {
  install()
  shared_route = [Itinerary { name: "via", flights: ["A", "B"], revenue: 1 }]
  first = Calculation.new("./calc", [], [], day(1), shared_route)
  second = Calculation.new("./calc", [], [], day(2), shared_route)
  expect first.fingerprint("A") != first.fingerprint("B")
  expect first.fingerprint("A") != second.fingerprint("A")
}

test "a missing program or file is refused" {
  install()
  expect Calculation.new("./other", [], [], day(1), sample()) fails CannotRun { .. }
  expect Calculation.new("./script", [], [], day(1), sample()) fails CannotRun {
    cause: some(:denied),
    ..,
  }

  expect Calculation.new("./calc", [], ["other"], day(1), sample()) fails io.Error { .. }
}

test "only one number, from a command that succeeded, is a fare" {
  ok = exec.RunResult { status: :exited(0), complete: true }
  expect answer_of(ok, " 12.50\n") == :fare("12.50")
  expect answer_of(ok, each("", "1\n2\n", "NaN")) == :crash("it printed no fare")
  expect answer_of(ok, "1".repeat(max_output_bytes + 1)) == :crash("it printed no fare")
  expect answer_of(exec.RunResult { ..ok, status: :killed(11) }, "12")
    == :crash("it was killed by signal 11")
  expect answer_of(exec.RunResult { ..ok, complete: false }, "12") is :crash(_)
  expect answer_of(exec.RunResult { status: :not_runnable }, "") fails CannotRun { .. }
}

test "each of the command's files is watched" {
  install()
  calculation = calculation_of(sample())
  expect calculation.check_unchanged() succeeds

  name = each("calc", "script", "model")
  if each(true, false) { io.save("./{name}", "second") } else { io.remove("./{name}") }
  expect calculation.check_unchanged() fails Changed(e) and e.file.ends_with(name)
}

test "a file that was overwritten and put back has changed, though its size and time are the same" {
  install()
  calculation = calculation_of(sample())
  path: Path = "./{each("calc", "script", "model")}"
  before = io.stat(path) else panic("it's installed")
  for contents in ["other", "first"] { io.open_to_write(path).write_at(0, contents) }
  file_details.set_times(path, before.modified, before.modified)

  expect io.stat(path) == before
  expect calculation.check_unchanged() fails Changed { .. }
}

test "an argument that comes to name a file is a change" {
  install()
  calculation = calculation_of(sample(), ["extra"])
  io.save("extra", "first")
  expect calculation.check_unchanged() fails Changed { file: "extra" }
}

test "reading the command's files, or writing beside them, is no change" {
  install()
  calculation = calculation_of(sample(), ["script", ".", "--log=log"])
  for name in ["calc", "script", "model"] { _ = io.read("./{name}") }
  io.save("log", "started")
  expect calculation.check_unchanged() succeeds
}

fn point_link(link: Path, target: Path) {
  io.remove(link)
  file_details.make_symlink(target, link)
}

test "a link that was pointed at another release and back is a change" {
  install()
  io.make_folders("live")
  for release in ["good", "bad"] {
    io.make_folders("./{release}/data")
    io.save("./{release}/data/model", release)
  }

  point_link("current", "good")
  point_link("live/model", "../good/data/model")
  calculation = calculation_of(sample(), ["current/data/model", "live/model"])
  expect calculation.check_unchanged() succeeds

  if each("folder", "file") == "folder" {
    point_link("current", "bad")
    point_link("current", "good")
  } else {
    point_link("live/model", "../bad/data/model")
    point_link("live/model", "../good/data/model")
  }

  expect calculation.check_unchanged() fails Changed { .. }
}

fn install_releases() {
  for release in ["good", "bad"] {
    io.make_folders("./{release}")
    io.save("./{release}/model", release)
  }
}

test "a link that's only reached through another link is watched too" {
  install()
  install_releases()
  point_link("current", "good")
  point_link("model", "current/model")
  calculation = calculation_of(sample())

  point_link("current", "bad")
  point_link("current", "good")
  expect calculation.check_unchanged() fails Changed { .. }
}

// Ways to write the name of a folder that's in the working folder.
fn spellings_of(name: Str) -> List<Text> {
  [name, "{name}/", "./{name}/.", "/here/{name}", "../here//{name}", "{name}/../good"]
}

test "however it's spelled, each link that leads to a file is watched, and no other" {
  install()
  install_releases()
  links: List<Path> = ["first", "second", "third", "unused"]
  targets = [each(spellings_of("second")), each(spellings_of("third")), "good", "good"]
  for index, link in links { point_link(link, system.any_path(targets[index])) }

  file = system.any_path("{each(spellings_of("first"))}/model")
  calculation = Calculation.new("./calc", [], [file], day(1), sample())
  expect calculation.check_unchanged() succeeds

  switched = each(0..4)
  point_link(links[switched], "bad")
  point_link(links[switched], system.any_path(targets[switched]))
  if switched == 3 {
    expect calculation.check_unchanged() succeeds
  } else {
    expect calculation.check_unchanged() fails Changed { .. }
  }
}

// As on Linux, with each of this program's descriptors open on a file of its own.
fn install_descriptors() {
  for folder in ["/dev", "/proc/7/fd", "/proc/7/task/7/fd"] {
    io.make_folders(system.any_path(folder))
  }

  point_link("/proc/self", "7")
  point_link("/proc/thread-self", "7/task/7")
  point_link("/dev/fd", "/proc/self/fd")
  for number, name in ["stdin", "stdout", "stderr"] {
    open_descriptor(number)
    point_link("/dev/{name}", system.any_path("/proc/self/fd/{number}"))
  }
}

fn open_descriptor(number: Int) {
  io.save("./ours{number}", "first")
  file = system.any_path("/here/ours{number}")
  point_link("/proc/7/fd/{number}", file)
  point_link("/proc/7/task/7/fd/{number}", file)
}

fn names_for_stream(number: Int) -> List<Text> {
  name = ["stdin", "stdout", "stderr"][number]
  folders = ["/dev/fd", "/proc/self/fd", "/proc/thread-self/fd", "../dev/./fd/"]
  folders.map(folder => Text("{folder}/{number}")) + ["/dev/{name}", "//dev//{name}"]
}

type Use = input | link_as_word | link_in_input_folder

fn calculation_using(path: Path, use: Use) -> Calculation {
  io.make_folders("rates")
  point_link("link", path)
  match use {
    :link_as_word => calculation_of(sample(), ["link"])
    :input => Calculation.new("./calc", [], [path], day(1), sample())
    :link_in_input_folder => {
      point_link("rates/link", "../link")
      Calculation.new("./calc", [], ["rates"], day(1), sample())
    }
  }
}

test "wherever our streams go, they're no file of the command's, unless it names that file itself" {
  install()
  install_descriptors()
  (number, use, names_the_file) = (each(0..3), each(Use.all), each(false, true))
  name = if names_the_file { "ours{number}" } else { each(names_for_stream(number)) }
  before = calculation_using(system.any_path(name), use)

  io.save("./ours{number}", "second")
  has_changed = {
    before.check_unchanged()
    false
  } catch Changed(_) {
    true
  }

  expect has_changed == names_the_file
  after = calculation_using(system.any_path(name), use)
  expect (after.fingerprint("A") != before.fingerprint("A")) == names_the_file
}

test "a file that we open is no change to a word such as /dev/fd/3, which the command has to open" {
  install()
  install_descriptors()
  calculation = calculation_of(sample(), ["/dev/fd/3"])
  open_descriptor(3)
  expect calculation.check_unchanged() succeeds
}

test "a real file still counts if it's an input by a descriptor, or has a name like a stream's" {
  install()
  install_descriptors()
  open_descriptor(3)
  file = system.any_path(each("/dev/fd/3", "dev/stdout", "proc/self/fd/1"))
  for folder in ["dev", "proc/self/fd"] { io.make_folders(system.any_path(folder)) }
  for name in ["dev/stdout", "proc/self/fd/1"] { point_link(system.any_path(name), "/here/ours3") }
  calculation = calculation_using(file, :input)
  io.save("./ours3", "second")
  expect calculation.check_unchanged() fails Changed { .. }
}

test "a link to a stream that was pointed at a file and back is a change" {
  install()
  install_descriptors()
  calculation = calculation_using("/dev/stdin", each(Use.link_as_word, :link_in_input_folder))
  point_link("link", "script")
  point_link("link", "/dev/stdin")
  expect calculation.check_unchanged() fails Changed { .. }
}

test "a program that comes to hide the command's in PATH is a change"
    with Env = FakeEnv { vars: Map.of_pairs([("PATH", "/new:/old")]), arguments: [] } {
  for folder in ["new", "old"] { io.make_folders("/{folder}") }
  install_program("/old/calc")
  calculation = Calculation.new("calc", [], [], day(1), sample())
  expect calculation.check_unchanged() succeeds

  install_program("/new/calc")
  expect calculation.check_unchanged() fails Changed { file: "calc" }
}

test "only the signals of a shutdown ask a command to stop" {
  expect was_asked_to_stop(exec.RunResult { status: each(:killed(15), :killed(1), :exited(130)) })
  expect not was_asked_to_stop(exec.RunResult { status: each(:killed(9), :exited(15), :timed_out) })
}
