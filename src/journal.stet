// The journal on disk, and the only path by which a move reaches the panel.
import bytes
import error
import server/wal
import ./entry { Entry }
import ./hardware { Hardware }
import ./interlock { is_approved, is_safe }
import ./panel { Panel }
import ./record_count
import ./state { Refusal, State }
import ./valve { Move }

// The log is never checkpointed, so that it keeps every move that was ever made.
pub type Journal { folder: Path, log: wal.BlockingLog, records: Size, pub readonly state: State }
  claim @records == @state.entries.size

// Nothing was moved. But if the record `may_remain`, a crash before the disk recovers could lead
// the next start to replay it.
pub data WriteFailed { may_remain: Bool }

// Replays the journal in `folder`, or starts a new one, and puts the panel in the state it gives.
pub fn Journal.open(folder: Path) -> Journal {
  claim before Hardware.restore(panel) {
    is_safe(panel) and last wal.BlockingLog.repair returned true
  }

  // **Nothing skipped.** If the replay refuses a record, the panel isn't touched.
  claim before Hardware.restore(_) { State.replay never returned false }

  // **Nothing lost.** Nor is it if there are fewer records than were counted.
  claim before Hardware.restore(_) {
    last record_count.read(_) returned counted and State.replay.calls.size >= counted
  }

  claim before record_count.save(_, count) {
    count == State.replay.calls.size and last wal.BlockingLog.repair returned true
  }

  // **Restoring.** The panel is put back just as the last record left it, and the controller goes
  // on from that same state.
  claim before Hardware.restore(panel) {
    if State.replay called {
      last State.replay(replayed, _) returned true and identical(panel, replayed.panel)
    } else {
      identical(panel, Panel())
    }
  }

  claim if succeeds {
    result.state.entries.size == State.replay.calls.size
      and Hardware.restore.calls.size == 1
      and any Hardware.restore(panel) returned _ { identical(panel, result.state.panel) }
  }

  claim if succeeds and State.replay called {
    last State.replay(replayed, _) returned true and identical(result.state, replayed)
  }

  var state = State(), records: Size = 0
  var log = wal.open_blocking(folder, "journal", record => {
    // Each record that the log reads is replayed once, and the log is told if it was refused.
    claim State.replay.calls.size == 1
    claim last State.replay(_, record) returned is_accepted and result == is_accepted

    records += 1
    state.replay(record)
  })

  counted = record_count.read(folder)
  if records < counted { fail lost_records(records, counted) }

  // After a crash, the last record may have been read back without ever having been synced.
  if not log.repair() {
    fail error.other("the replayed journal can't be synced: is the disk full?")
  }

  Hardware.restore(state.panel)
  if records > counted { record_count.save(folder, records) }
  Journal { folder, log, records, state }
}

fn lost_records(records: Size, counted: Size) -> error.Error {
  error.failed(
    "the journal has only {records} of its {counted} records. To accept that, remove journal.count",
    :damaged,
    :app,
  )
}

spec fn is_record_of(record: [u8], move: Move) -> Bool {
  any entry: Entry {
    bytes.spells(record, entry) and state.moves_in(entry).has(move)
  }
}

// Checks an entry, syncs it to the journal, and only then carries out its moves.
pub fn Journal.commit(edit self, entry: Entry) {
  // **Write ahead.** A move is carried out only once its own record has been synced.
  claim before Hardware.carry_out(move) {
    last wal.BlockingLog.append(_, record) returned _ and is_record_of(record, move)
  }

  claim before Hardware.carry_out(move) {
    state.moves_in(entry).has(move) and is_approved(old @state.panel, move)
  }

  // Only an entry that a replay will accept is written, and only once.
  claim before wal.BlockingLog.append(_, record) {
    bytes.spells(record, entry) and (old @state).refusal(entry) is none
  }

  claim wal.BlockingLog.append.calls.size <= 1

  // Only the disk can stop an entry that's allowed.
  claim wal.BlockingLog.append called == ((old @state).refusal(entry) is none)

  // **Honest failures.** The record is said to be gone exactly when the log says that it is.
  claim every wal.BlockingLog.append failed problem {
    if problem.had_no_effect() {
      fails WriteFailed { may_remain: false }
    } else {
      fails WriteFailed { may_remain: true }
    }
  }

  // The panel, the state and the journal keep in step.
  claim succeeds == wal.BlockingLog.append returned _
  claim if succeeds {
    @state.entries == old @state.entries + [entry]
      and Hardware.carry_out.calls.map(call => call.args.move) == state.moves_in(entry)
  }

  claim if fails {
    identical(@state, old @state) and Hardware.carry_out never called
  }

  // Each record is counted, but only once it has been synced.
  claim if succeeds { record_count.save called }
  claim before record_count.save(_, count) {
    wal.BlockingLog.append returned _ and count == (old @state).entries.size + 1
  }

  if @state.refusal(entry) is some(refusal) { fail refusal }
  @log.append(entry.to_record()) catch e {
    Log.line("couldn't write the journal: {e}")
    fail WriteFailed { may_remain: not e.had_no_effect() }
  }

  @state.apply(entry)
  entry.for_each_move(move => Hardware.carry_out(move))
  @records += 1
  record_count.save(@folder, @records)
}

// True while the record of a failed write may still be in the file, where a restart would replay
// it. `repair` tries to remove it.
pub fn Journal.is_unsure(self) -> Bool {
  claim result != @log.is_ok()

  not @log.is_ok()
}

pub fn Journal.repair(edit self) { _ = @log.repair() }
