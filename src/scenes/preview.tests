// What `preview` says, and that asking changes nothing.
import server/scenarios { set_disk_fault, wait, write_file }
import ../main { ask, make_moves, no_blend, run_until, too_much_fuel, top_up_wait, with_server }
import ../samples { methane_in_air_blend, pure_nitrogen }

with scenarios

test "a preview gives the final blend, and changes nothing" {
  with_server(() => {
    expect ask("preview") == "error no-recipe: load one first"
    expect ask("load methane-in-air") == "ok ready methane-in-air"
    expect ask("preview") == "ok finishes methane-in-air {methane_in_air_blend}"
    expect ask("blend") == "ok {pure_nitrogen}"
    expect ask("status") == "ok ready methane-in-air"
  })
}

test "a preview names the step that would hold, with the reason that the status then gives" {
  with_server(() => {
    write_file(
      "recipes/rich.recipe",
      "set hydrogen 200\nopen hydrogen\nclose hydrogen\nopen oxygen",
    )
    _ = ask("load rich")
    place = "rich step 4/4 (open oxygen): {too_much_fuel(495_000)}"
    expect ask("preview") == "ok holds {place}"

    _ = ask("start")
    wait(3s)
    expect ask("status") == "ok held {place}"
    expect ask("resume") == "error interlock: step 4: {too_much_fuel(495_000)}"

    make_moves(["open vacuum"])
    expect ask("preview") == "ok finishes rich {no_blend}"
    expect ask("resume") == "ok running rich step 4/4 (open oxygen)"
    wait(1s)
    expect ask("status") == "ok finished rich"

    // Once it has finished, the preview is from the top again.
    expect ask("preview")
      == "ok holds rich step 2/4 (open hydrogen): oxidizer oxygen and fuel hydrogen would be open together"
  })
}

test "`blend` and `preview` don't disturb a running recipe, and work while the disk is failing" {
  with_server(() => {
    run_until("top-up", top_up_wait)
    wait(50s)
    if each(false, true) {
      set_disk_fault(each(:full, :error))
      expect ask("open vacuum").starts_with("error journal")
    }

    topped_up = "manifold=300 oxygen=0 nitrous=0 methane=0 hydrogen=0 nitrogen=336667 argon=663333"
    expect ask("blend") == "ok {topped_up}"
    expect ask("preview") == "ok finishes top-up {topped_up}"

    set_disk_fault(:ok)
    wait(10s)
    expect ask("status") == "ok finished top-up"
  })
}
