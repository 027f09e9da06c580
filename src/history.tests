// A record of each calculation that a simulated machine has started. It outlasts the machine's
// crashes. A file that uses it needs `with Attempts = History {}`.
import unix

// What a calculation was given. `files` has the contents of those that it read.
pub data Given { flight: Text, run: Text, itineraries: Text = "", files: List<Text> = [] }

pub type End = printed_fare | crashed | cut_short

pub data Attempt { given: Given, began: Moment, pid: Int, end: End = :cut_short }

pub data History { all: List<Attempt> = [] }

// Returns the attempt's serial number, which is its position in the list.
pub fn History.add(edit self, attempt: Attempt) -> Int {
  @all.push(attempt)
  @all.size - 1
}

pub fn History.finish(edit self, serial: Int, end: End) { @all[serial].end = end }
pub fn History.list(self) -> List<Attempt> { @all }
pub fn History.clear(edit self) { @all.clear() }

pub shared port Attempts = History { add, finish, list, clear }

// A calculator calls this as it begins. Returns its serial number.
pub fn begin_attempt(given: Given) -> Int {
  Attempts.add(Attempt { given, began: Clock.now(), pid: Process.pid() })
}
