// What's done, and what a technician is told, when the journal can't be written.
import server/scenarios { kill, main_host, set_disk_fault, start, wait }
import ../main {
  Stop, ask, flow, make_moves, open_valves, restart_after, run_recipe, run_until, send,
  start_recipe, top_up_wait, with_server,
}

with scenarios

const unsure =
  "error journal-unsure: nothing was done, but a restart before the disk recovers may do it"

const restart_warning = "; a restart before the disk recovers may carry out what failed"

// The disk makes this many more changes, and then fails every one until it's mended.
fn fail_disk_after(working_changes: Size) {
  main_host().edit_disk((edit disk) => {
    disk.failing_changes = [working_changes] + List.filled(1000, 0)
  })
}

// The disk takes the next record, but won't sync it or let it be removed. The journal has to have a
// record already, since its first takes more than one write.
fn strand_next_record() { fail_disk_after(1) }

fn mend_disk() {
  main_host().edit_disk((edit disk) => disk.failing_changes.clear())
}

// The controller is killed first, so it has no chance to remove a failed write's record.
fn restart_on_mended_disk() {
  kill()
  set_disk_fault(:ok)
  mend_disk()
  start([])
}

test "a move that can't be journaled isn't made" {
  with_server(() => {
    set_disk_fault(each(:full, :error))
    expect ask("open argon").starts_with("error journal")
    expect open_valves() == []

    set_disk_fault(:ok)
    wait(2s)
    restart_after(:kill)
    expect open_valves() == []
    expect ask("open argon") == "ok manifold=101"
  })
}

test "a technician is warned of a refused move that a restart may make" {
  with_server(() => {
    _ = ask("close vent")
    strand_next_record()
    expect ask("open argon") == unsure
    expect open_valves() == []

    restart_on_mended_disk()
    expect open_valves() == ["argon"]
  })
}

test "a refused move's record is removed within a second of the disk's recovery" {
  with_server(() => {
    if each(false, true) { run_until("top-up", top_up_wait) } else { _ = ask("close vent") }
    strand_next_record()
    expect ask("open nitrogen") == unsure
    wait(each(0s, 40s))

    // No command follows, since one would wake the event loop.
    mend_disk()
    wait(1100ms)
    restart_after(each(Stop.kill, Stop.power_loss))
    expect not open_valves().has("nitrogen")
  })
}

test "a refused move's record is removed by the next move, or by a shutdown" {
  with_server(() => {
    _ = ask("close vent")
    strand_next_record()
    expect ask("open oxygen") == unsure
    mend_disk()
    if each(false, true) {
      expect ask("open methane") == "ok manifold=101"
      restart_after(:kill)
      expect open_valves() == ["methane"]
    } else {
      restart_after(:shutdown)
      expect open_valves() == []
    }
  })
}

test "a move that a full disk refused is said to be gone, and is" {
  with_server(() => {
    set_disk_fault(:full)
    expect ask("open argon") == "error journal: it couldn't be written, so nothing was done"

    restart_on_mended_disk()
    expect open_valves() == []
  })
}

test "whatever fails, a move that was confirmed is kept" {
  with_server(() => {
    valves = ["argon", "nitrogen"]
    replies = simulate(() => valves.map(valve => ask("open {valve}")))
    expect ask("open vent").starts_with("ok")
    before = open_valves()
    for i, valve in valves {
      if replies[i].starts_with("ok") { expect before.has(valve) }
      if replies[i].starts_with("error journal:") { expect not before.has(valve) }
    }

    restart_after(:power_loss)
    expect open_valves() == before
  })
}

test "a preview leaves out a move that couldn't be journaled" {
  with_server(() => {
    _ = ask("load top-up")
    before = [ask("blend"), ask("preview")]
    strand_next_record()
    expect ask("open vacuum") == unsure
    expect [ask("blend"), ask("preview")] == before
  })
}

test "a recipe stalls when the journal can't be written, and can still be stopped" {
  with_server(() => {
    run_until("top-up", top_up_wait)
    set_disk_fault(each(:full, :error))
    expect ask("pause").starts_with("ok paused")
    expect ask("resume").starts_with("ok running")
    expect ask("abort").starts_with("error journal")
    expect ask("status").starts_with("ok paused")
    expect open_valves() == ["argon"]

    expect ask("resume").starts_with("ok running")
    wait(62s)
    set_disk_fault(:ok)
    wait(5s)
    expect ask("status") == "ok stalled top-up step 3/4 (wait 60)"
    expect ask("resume").starts_with("ok running")
  })
}

test "a technician is warned of a stalled step that a restart may make" {
  with_server(() => {
    start_recipe("top-up")
    wait(600ms)
    strand_next_record()
    wait(1s)
    expect send("ann", "") == "event stalled top-up step 2/4 (open argon){restart_warning}\n"

    mend_disk()
    wait(1100ms)
    expect ask("status") == "ok stalled top-up step 2/4 (open argon)"
  })
}

test "whenever the disk begins to fail, a restart moves nothing unless the status warned of it" {
  with_server(() => {
    if each(false, true) { start_recipe("top-up") } else { _ = ask("close vent") }
    fail_disk_after(each(0..12))
    wait(2s)
    _ = ask("open nitrogen")
    was_warned = ask("status").ends_with(restart_warning)
    before = [ask("valves"), ask("pressures")]

    restart_on_mended_disk()
    expect was_warned or [ask("valves"), ask("pressures")] == before
  })
}

test "a step that stalled is made just once, even if a restart finds its record" {
  with_server(() => {
    start_recipe("top-up")
    wait(600ms)
    strand_next_record()
    wait(1s)
    expect ask("status") == "ok stalled top-up step 2/4 (open argon){restart_warning}"
    expect open_valves() == []

    restart_on_mended_disk()
    expect ask("status") == "ok interrupted top-up step 3/4 (wait 60)"
    expect open_valves() == ["argon"]
  })
}

test "whatever fails during a recipe, it can be resumed to the right end" {
  with_server(() => {
    start_recipe("methane-in-air")
    simulate(() => wait(13s))
    _ = ask("resume")
    wait(13s)
    expect ask("status") == "ok finished methane-in-air"
    expect ask("pressures").starts_with("ok manifold=1000 ")
    expect open_valves() == []
  })
}

test "an abort shuts off a stalled recipe's gas, once the disk has recovered" {
  with_server(() => {
    run_until("top-up", top_up_wait)
    set_disk_fault(:full)
    wait(62s)
    set_disk_fault(:ok)
    expect ask("status") == "ok stalled top-up step 3/4 (wait 60)"
    expect ask("abort") == "ok ready top-up"
    expect open_valves() == []
  })
}

test "whenever the disk begins to fail, an abort is done whole or not at all, as its reply says" {
  with_server(() => {
    make_moves(["open nitrous", "open nitrogen", "open vent"])
    run_recipe("idle", "wait 600")
    fail_disk_after(each(0..8))
    reply = ask("abort")
    is_done = reply == "ok ready idle"
    left_on: List<Text> = ["nitrous", "nitrogen", "vent"]
    expect is_done or reply.starts_with("error journal")
    expect open_valves() == if is_done { ["vent"] } else { left_on }

    restart_on_mended_disk()
    is_aborted = ask("status") == "ok ready idle"
    expect is_aborted == is_done or reply == unsure
    expect open_valves() == if is_aborted { ["vent"] } else { left_on }
  })
}

test "whatever fails during an abort, the gas is off exactly if the recipe was given up" {
  with_server(() => {
    make_moves(["open nitrogen"])
    run_recipe("flow", flow)
    reply = simulate(() => ask("abort"))
    restart_after(:power_loss)
    is_aborted = ask("status") == "ok ready flow"
    if reply.starts_with("ok") { expect is_aborted }
    if reply.starts_with("error journal:") { expect not is_aborted }
    expect open_valves() == if is_aborted { ["vent"] } else { ["hydrogen", "nitrogen", "vent"] }
  })
}
