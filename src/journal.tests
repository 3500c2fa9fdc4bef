// These tests open the journal on a simulated disk, which they damage or make fail.
import system { FakeDisk, FakeLog }
import ./hardware { SimulatedPanel }

with Hardware = SimulatedPanel(),
  Log = FakeLog.new(),
  Fs, Disk, FileInfo, FileControl = FakeDisk.new()

// Leaves a journal whose checksums are good, whatever its records say.
fn write_journal(records: [List<u8>]) {
  var log = wal.open_blocking("data", "journal", _ => true)
  for record in records { log.append(record) }

  wal.ended(log)
  Disk.restart(0)
}

fn by_hand(move: Move) -> List<u8> { Entry.by_hand(move).to_record() }

test "opening the journal puts the panel back as its moves left it" {
  write_journal([by_hand(:set(:argon, 400)), by_hand(:open(:argon)), by_hand(:set(:argon, 50))])
  journal = Journal.open("data")
  panel = Hardware.read()
  expect panel.is_open(:argon) and panel.setpoint(:argon) == 50 and panel.manifold == 400
  expect journal.state.panel == panel
}

test "a record that the replay refuses stops the start, wherever it is" {
  var records: List<List<u8>> = [by_hand(:open(:oxygen)), by_hand(:open(:vent))]
  refused = each(copy "nonsense".bytes, by_hand(:open(:methane)), Entry.abort.to_record())
  records.insert(each(1, 2), refused)
  write_journal(records)
  expect Journal.open("data") fails error.Error { cause: :damaged, .. }
  expect Hardware.restore never called
}

test "the panel isn't put back from a journal that can't be synced" {
  write_journal([by_hand(:open(:oxygen))])
  Disk.free_bytes = 0
  expect Journal.open("data") fails error.Error { .. }
  expect Hardware.restore never called
}

// Writes a journal on a new disk, flips a bit of the byte at `at` and opens it. Returns false if
// the file ends before that byte, not counting most of the zeros that it's padded with.
fn open_with_damage(name: Str, at: Size, was_copied: Bool) -> Bool {
  with Hardware = SimulatedPanel(), Fs, Disk, FileInfo, FileControl = FakeDisk.new() {
    write_journal([by_hand(:set(:argon, 400)), by_hand(:open(:argon)), by_hand(:open(:vent))])

    // A start after a crash copies the journal to its other file.
    if was_copied { write_journal([]) }

    var contents = copy Disk.files[name]
    last_used = contents.find_last_where(byte => byte != 0) else panic("a file has a header")
    if at >= min(last_used + 8, contents.size) { return false }
    contents[at] ^= 1
    Disk.files[name] = contents

    journal = Journal.open("data") catch e {
      expect e.cause is :damaged and Hardware.restore never called
      return true
    }

    // The last record can't always be told from one that a power cut tore, so it may be set aside.
    panel = journal.state.panel
    expect panel.setpoint(:argon) == 400 and panel.is_open(:argon)
    expect panel.is_open(:vent) or Disk.files.has("data/journal.torn")
    wal.ended(journal.log)
    true
  }
}

// The bytes are tried in a loop, since `--thorough` runs each case of an `each` hundreds of times.
test "damage to any byte stops the start, or loses no more than the last record" {
  name = each("data/journal.0", "data/journal.1")
  was_copied = each(false, true)
  var at = 0
  while open_with_damage(name, at, was_copied) { at += 1 }

  expect at > 0
}
