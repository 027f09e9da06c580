import system { FakeDisk, FakeLog }
import ./ledger { Result }
import ./samples { day, job }

with Fs, Disk, FileInfo, FileControl = FakeDisk.new(), Log = FakeLog.new()

// Records twenty nights, and returns the ledger that they leave.
fn record_nights(checkpoint_bytes: Int) -> Ledger {
  var journal = Journal.open("state")
  journal.log.set_checkpoint_size(checkpoint_bytes)
  for number in 1..=20 {
    saved = Result { job: job("A"), fare: "{number}" }
    journal.record(:began(day(number)))
    journal.record(:calculated(saved, 10s))
    journal.record(:committed([saved]))
  }

  journal.ledger
}

test "the ledger outlasts a power failure, with or without checkpoints" {
  before = record_nights(each(100, 1 << 20))
  Disk.restart(each(0..4))
  expect before.saved_fare(job("A")) == "20"
  expect Journal.open("state").ledger == before
}

test "an event that can't be saved doesn't change the ledger" {
  var journal = Journal.open("state")
  Fs.failing_syncs = 1
  expect journal.record(:began(day(1))) fails _
  expect journal.ledger == Ledger.new()
}
