// These tests open the journal on a simulated disk, which they damage or make fail.
import system { FakeDisk, FakeLog }
import ./hardware { SimulatedPanel }

with Hardware = SimulatedPanel(),
  Log = FakeLog.new(),
  Fs, Disk, FileInfo, FileControl = FakeDisk.new()

// Leaves a journal whose checksums are good, whatever its records say.
fn write_journal(records: [List<u8>]) {
  var log = wal.open_blocking("data", "journal", _ => true)
  for record in records { log.append(record) }

  wal.ended(log)
  Disk.restart(0)
}

fn by_hand(move: Move) -> List<u8> { Entry.by_hand(move).to_record() }

test "opening the journal puts the panel back as its moves left it" {
  write_journal([by_hand(:set(:argon, 400)), by_hand(:open(:argon)), by_hand(:set(:argon, 50))])
  journal = Journal.open("data")
  panel = Hardware.read()
  expect panel.is_open(:argon) and panel.setpoint(:argon) == 50 and panel.manifold() == 400
  expect journal.state.panel == panel
}

test "a record that the replay refuses stops the start, wherever it is" {
  var records: List<List<u8>> = [by_hand(:open(:oxygen)), by_hand(:open(:vent))]
  refused = each(copy "nonsense".bytes, by_hand(:open(:methane)), Entry.older_abort.to_record())
  records.insert(each(1, 2), refused)
  write_journal(records)
  expect Journal.open("data") fails error.Error { cause: :damaged, .. }
  expect Hardware.restore never called
}

test "the panel isn't put back from a journal that can't be synced" {
  write_journal([by_hand(:open(:oxygen))])
  Disk.free_bytes = 0
  expect Journal.open("data") fails error.Error { .. }
  expect Hardware.restore never called
}

test "a start counts the records that a crash or an older controller left uncounted" {
  write_journal([by_hand(:open(:oxygen)), by_hand(:open(:vent))])
  _ = Journal.open("data")
  expect record_count.read("data") == 2
}

test "a move is made even if it can't be counted, and the next one catches up" {
  var journal = Journal.open("data")
  Disk.folders["data/journal.count"] = true
  journal.commit(:by_hand(:open(:vent)))
  expect Hardware.read().is_open(:vent)
  expect Log.lines.any(line => line.starts_with("couldn't save the count"))

  _ = Disk.folders.swap_remove("data/journal.count")
  journal.commit(:by_hand(:close(:vent)))
  expect record_count.read("data") == 2
}

type Damage = flipped_bit | cut_short | zeroed_end | removed

// Returns false if the file ends before the byte at `at`, not counting most of the zeros that it's
// padded with.
fn damage_file(name: Str, damage: Damage, at: Size) -> Bool {
  var contents = copy Disk.files[name]
  last_used = contents.find_last_where(byte => byte != 0) else panic("no file is blank")
  if at >= if damage is :removed { 1 } else { min(last_used + 8, contents.size) } { return false }
  match damage {
    :flipped_bit => contents[at] ^= 1
    :cut_short => contents.truncate(at)
    :zeroed_end => for edit byte in contents[at..] { byte = 0 }
    :removed => {
      _ = Disk.files.swap_remove(name)
      return true
    }
  }

  Disk.files[name] = contents
  true
}

// Opens the journal, makes the moves and cuts the power. Returns the panel as they left it.
fn run_until_power_cut(moves: [Move]) -> Panel {
  var journal = Journal.open("data")
  for move in moves { journal.commit(:by_hand(move)) }

  wal.ended(journal.log)
  Disk.restart(0)
  Hardware.read()
}

// Makes some moves on a new disk, damages one of the files that they leave, and opens the journal.
// Returns false if there's no such file, or no such byte in it.
fn open_with_damage(file: Size, damage: Damage, at: Size, was_copied: Bool) -> Bool {
  with Hardware = SimulatedPanel(), Fs, Disk, FileInfo, FileControl = FakeDisk.new() {
    panel = run_until_power_cut([:set(:argon, 400), :open(:argon), :open(:vent)])

    // A start after a crash copies the journal to its other file.
    if was_copied { _ = run_until_power_cut([]) }

    names = Disk.files.keys()
    if file >= names.size or not damage_file(names[file], damage, at) { return false }

    restores = Hardware.restore.calls.size
    journal = Journal.open("data") catch e {
      expect e.cause is :damaged and Hardware.restore.calls.size == restores
      return true
    }

    expect journal.state.panel == panel
    wal.ended(journal.log)
    true
  }
}

// The bytes are tried in a loop, since `--thorough` runs each case of an `each` hundreds of times.
test "any damage to one of the journal's files stops the start, or loses no move" {
  damage = each(Damage.all)
  was_copied = each(false, true)
  var file = 0
  while open_with_damage(file, damage, 0, was_copied) {
    var at = 1
    while open_with_damage(file, damage, at, was_copied) { at += 1 }

    file += 1
  }

  expect file >= 2
}
