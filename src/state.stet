// What the journal records, and the state that its entries build. The running controller and the
// replay after a crash both go through `State.apply`, so they can't come to disagree.
import bytes { Bytes }
import ./interlock { Hazard, is_safe }
import ./panel { Move, Panel, Valve }

// One record of the journal.
pub type Entry = by_hand(Move)

pub Entry is Bytes

pub fn Entry.move(self) -> Move? {
  match self {
    :by_hand(move) => move
  }
}

pub fn Entry.to_record(self) -> List<u8> {
  claim bytes.spells(result, self)

  bytes.encode(self)
}

pub type Refusal = hazard(Hazard)

pub type State {
  pub readonly panel: Panel = Panel(),
  pub readonly moves: ProofOnly<List<Move>> = proof_only([]),  // Every move so far, in order.
}
  // **Safe states.** Neither a command nor a replay can lead to an unsafe panel.
  claim is_safe(@panel)

  // **Exact replay.** Each valve is as the moves so far, made in order, would leave it.
  claim every valve: Valve { @panel.is_open(valve) == is_left_open(@moves, valve) }

spec fn is_left_open(moves: [Move], valve: Valve) -> Bool {
  last = moves.last() else return false
  if last == :open(valve) { return true }
  if last == :close(valve) { return false }
  is_left_open(moves[..moves.size - 1], valve)
}

pub spec fn moves_in(entry: Entry) -> [Move] {
  match entry {
    :by_hand(move) => [move]
  }
}

pub fn State.new() -> State {
  claim result.moves.is_empty()

  State {}
}

// Returns why an entry can't come next, or none if it can.
pub fn State.refusal(self, entry: Entry) -> Refusal? {
  claim if entry is :by_hand(move) { (result is none) == is_safe(@panel.after(move)) }

  match entry {
    :by_hand(move) => :hazard(try interlock.hazard_of(@panel, move))
  }
}

pub fn State.apply(edit self, entry: Entry) {
  proved require @refusal(entry) is none
  claim @moves == old @moves + moves_in(entry)

  if entry.move() is some(move) {
    @panel = @panel.after(move)
    @moves = proof_only(@moves + [move])
  }
}

// Applies the journal's next record. Returns false for one that the controller couldn't have
// written at this point, which means that the journal is damaged.
pub fn State.replay(edit self, record: [u8]) -> Bool {
  // Whatever the controller was allowed to write is replayed, with the same move.
  claim every entry: Entry {
    if bytes.spells(record, entry) and (old self).refusal(entry) is none {
      result and @moves == old @moves + moves_in(entry)
    }
  }

  entry = bytes.try_decode<Entry>(record) else return false
  if @refusal(entry) is not none { return false }
  @apply(entry)
  true
}
