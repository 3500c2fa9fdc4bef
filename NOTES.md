# Notes

## Open questions
- **May an oxidizer be let in on top of fuel that's still in the manifold?** SPEC.md only forbids
  having both lines open together, and a blend such as methane in air needs one after the other. So
  it's allowed, and the controller doesn't know whether the blend is flammable. A recipe can demand
  an empty manifold first, with `when manifold <= 0`.
- **Should a valve close when the journal can't be written?** SPEC.md says that no move is acted on
  before its record is synced, so even a close is refused while the disk is full or failing.
- **Who may connect?** SPEC.md has no sign-in, so anyone who can reach the port can move valves.
- **What's on the panel?** SPEC.md names no gases and no rated limit. The ones in README.md were
  chosen here.

## Rules that must always hold
1. An oxidizer line and a fuel line are never open to the manifold together.
2. No move is made that's predicted to take the manifold past its rated limit.
3. No valve moves before its journal record is synced.
4. After a crash, the valves are just as the journaled moves, in order, would leave them.
5. A recipe never starts, resumes or goes on at a step whose interlock fails.
6. A recipe that was interrupted moves nothing until a technician resumes it, and then no step is
   skipped or done twice.
7. The step check never stops a technician from closing a valve or venting the manifold.
