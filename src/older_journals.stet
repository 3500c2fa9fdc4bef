// What's done so that an older controller's journal still opens, and means what it meant then. A
// record doesn't say which controller wrote it, and two rules have changed:
//
// - The blend interlock came later, so an older journal may have moves that it would refuse. A
//   replay therefore waives it, and nothing else. A new entry never gets that waiver, since
//   `Journal.commit` asks `State.refusal` and not `State.can_replay`.
// - The command `abort` used to give up the recipe without closing anything. Those records are read
//   as `Entry.older_abort`, which makes no moves, and today's are `Entry.abort_and_shut_off`.
//
// scenes/older_journals.tests keeps journals of both kinds.
part of state

// True if this controller may write an entry next, or one from before the blend interlock may have.
pub fn State.can_replay(self, entry: Entry) -> Bool {
  claim if @refusal(entry) is none { result }

  // **Older journals.** Only the blend interlock is waived.
  claim result == match entry {
    :by_hand(move) => is_safe(@panel.after(move))
    :start => @job is some(job)
      and job.stage is not :underway(_)
      and older_interlock_holds(job.recipe.steps[0], @panel)
    :step(index, action) => @next_index() == index
      and @next_step() is some(step)
      and step.action == action
      and older_interlock_holds(step, @panel)
    :load(_) | :older_abort | :abort_and_shut_off => @refusal(entry) is none
  }

  // The blend is named only if nothing else is wrong, so this lets no other fault through.
  reason = @refusal(entry) else return true
  reason is :hazard(hazard) | :blocked(_, :hazard(hazard)) and is_about_blend(hazard)
}

fn is_about_blend(hazard: Hazard) -> Bool { hazard is :meets_fuel(_, _) | :meets_oxidizer(_, _) }

// A step's interlock as it was before the blend interlock.
spec fn older_interlock_holds(step: Step, panel: Panel) -> Bool {
  are_conditions_met(step, panel)
    and if step.action is :move(move) { is_safe(panel.after(move)) } else { true }
}
