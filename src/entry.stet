// The journal's format. Each record is one entry, and entry.tests holds each kind to its bytes.
import bytes { Bytes }
import ./recipe { Action, Recipe }
import ./valve { Move, supply_lines }

pub type Entry =
  | by_hand(Move)
  | load(Recipe)  // The whole recipe is kept, so editing its file can't change a run.
  | start
  | step(index: Size, action: Action)  // A move and the progress that it makes are saved as one.
  | older_abort  // No command writes this any more. See older_journals.stet.
  | abort_and_shut_off  // What `abort` writes. Its closes and the run's end are one record.

pub Entry is Bytes { older_abort as "abort" }

// Passes on each move that an entry makes, in order. Closing a line that's closed changes nothing.
// A list of them would slow the replay of a long journal.
pub inline fn Entry.for_each_move(self, make: fn(Move)) {
  match self {
    :by_hand(move) | :step(_, :move(move)) => make(move)
    :abort_and_shut_off => for line in supply_lines { make(:close(line)) }
    :load(_) | :start | :step(_, :wait(_)) | :older_abort => {}
  }
}

pub fn Entry.to_record(self) -> List<u8> {
  claim bytes.spells(result, self)

  bytes.encode(self)
}
