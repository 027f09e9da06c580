import codec
import system { FakeDisk, FakeLog }
import ./ledger { Result }
import ./samples { commit_on, day, job }

with Fs, Disk, FileInfo, FileControl = FakeDisk.new(), Log = FakeLog.new()

// Records twenty nights, and returns the ledger that they leave.
fn record_nights(checkpoint_bytes: Int) -> Ledger {
  var journal = Journal.open("state")
  journal.log.set_checkpoint_size(checkpoint_bytes)
  for number in 1..=20 {
    saved = Result { job: job("A"), fare: "{number}" }
    journal.record(:began(day(number)))
    journal.record(:calculated(saved, 10s))
    journal.record(:committed([saved]))
  }

  journal.ledger
}

test "the ledger outlasts a power failure, with or without checkpoints" {
  before = record_nights(each(100, 1 << 20))
  Disk.restart(each(0..4))
  expect before.saved_fare(job("A")) == "20"
  expect Journal.open("state").ledger == before
}

test "an event that can't be saved doesn't change the ledger" {
  var journal = Journal.open("state")
  Fs.failing_syncs = 1
  expect journal.record(:began(day(1))) fails _
  expect journal.ledger == Ledger.new()
}

test "a snapshot from before dates were doubted still opens" {
  saved = codec.from_hex(
    "c12ea186ba26ac3c0764f28232a3f3c962414182413008f24231368289022e9e41"
      + "415820000000000000000000000000000000000000000000000000000000000000"
      + "0000624141a10241300764423136196251196251624141c17b441a8096986060"
  ) else panic("it's hex")

  var ledger = Ledger.new()
  commit_on(edit ledger, 16, "A")
  expect bytes.try_decode<Record>(saved) == Record.snapshot(ledger)
}

test "an existing journal still says which flights run alone" {
  saved = codec.from_hex(
    "c12ea187ba26ac3c0764bc73f28232a3f3c9606019535160606062414184122306"
      + "39888e08f201581f7468652077686f6c652072756e2077656e7420646f776e2077"
      + "697468206974018289022e9e414158200000000000000000000000000000000000"
      + "000000000000000000000000000000"
  ) else panic("it's hex")

  var ledger = Ledger.new()
  ledger.apply(:began(day(1)))
  ledger.apply(:started(job("A")))
  ledger.apply(:began(day(1)))
  expect ledger.trouble(job("A")).runs_alone
  expect bytes.try_decode<Record>(saved) == Record.snapshot(ledger)
  expect bytes.encode(Record.snapshot(ledger)) == saved
}

test "a doubted date outlasts a checkpoint" {
  var journal = Journal.open("state")
  journal.log.set_checkpoint_size(100)
  journal.record(:began(day(16)))
  journal.record(:committed([Result { job: job("A"), fare: "16" }]))
  journal.record(:began(day(9)))
  for _ in 0..50 { journal.record(:began(day(17))) }
  Disk.restart(0)

  var reopened = Journal.open("state")
  expect reopened.ledger.figure("A", day(16)) is not none
  reopened.record(:began(day(16)))
  expect reopened.ledger.figure("A", day(16)) is none
}
