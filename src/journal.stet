// Keeps the ledger on disk, as a write-ahead log of its events.
import bytes { Bytes }
import server/wal
import ./ledger { Event, Ledger }

type Record = event(Event) | snapshot(Ledger)

Record is Bytes { is_saved = true }

pub unique type Journal { pub readonly ledger: Ledger, log: wal.BlockingLog }

// Fails if the log is damaged, since starting afresh would silently lose the older figures.
pub fn Journal.open(folder: Path) -> Journal {
  var ledger = Ledger.new()
  log = wal.open_blocking(folder, "journal", saved => {
    match bytes.try_decode<Record>(saved) else return false {
      :event(event) => ledger.apply(event)
      :snapshot(whole) => ledger = whole
    }

    true
  })

  Journal { ledger, log }
}

// The ledger only changes once the event is on disk, so nothing is published that a power failure
// could take back.
pub fn Journal.record(edit self, event: Event) {
  claim before Ledger.apply(_, _) { wal.BlockingLog.append returned _ }
  claim if event is :began(run) {
    if succeeds { @ledger.run == run }
  } else {
    @ledger.run == old @ledger.run
  }

  @log.append(bytes.encode(Record.event(event)))
  @ledger.apply(event)
  @log.checkpoint_if_due(put => put(bytes.encode(Record.snapshot(@ledger))))
}
