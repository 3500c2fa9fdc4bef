# Notes

## Open questions
- Should `purge` refuse to start with the nitrogen open, as `methane-in-air` does with any line? Its
  first step sets the nitrogen to 300 kPa even if it's open, and before it checks the other valves.
  That's left so, since the gas is inert, and a purge that's started on open nitrogen ends properly.

## Rules that must always hold
1. An oxidizer line and a fuel line are never open to the manifold together.
2. No move is made that's predicted to take the manifold past its rated limit.
3. No valve moves before its journal record is synced.
4. After a crash, the valves, regulators, pressure and blend are just as the journaled moves, in
   order, would leave them. If a record can't be replayed, or one that was counted is missing, the
   controller doesn't start.
5. A recipe never starts, resumes or goes on at a step whose interlock fails.
6. A recipe that was interrupted moves nothing until a technician resumes it, and then no step is
   skipped or done twice.
7. The step check never stops a technician from closing a valve or venting the manifold.
8. What's journaled for a command is what was asked for.
9. A command that couldn't be journaled is never carried out later, unless its reply was
   `error journal-unsure`. While a restart may carry out a failed command or step, the status
   says so.
10. No oxidizer line is opened or turned up into more than 4% fuel, and no fuel line into more than
    1% oxidizer, going by the shares that `blend` gives before the move.
11. The gases add up to the manifold's pressure.
12. A recipe that's run undisturbed ends as `preview` said.
13. A journal from before the blend interlock still opens, even with moves that it would now refuse.
14. By the time `abort` answers `ok`, no supply line is open.
15. `abort` never opens a valve, and never moves the vent, the vacuum or a regulator.
16. Once a connection has been reset, at most one more of its commands is run.
17. Whatever is done by hand along the way, a sample finishes only with the manifold sealed and
    holding what it promises. For `purge`, that's nitrogen alone at 101 kPa.
18. `methane-in-air` never turns up an open line, and never opens the vacuum while a line is open.

## Other rules that a technician would notice
- A new panel has every valve closed, every regulator at 0 and 101 kPa of nitrogen in the manifold.
- Each share is rounded by itself, so the six may not add up to exactly 1000000.
- An open line's regulator can be lowered, or set to what it already is, whatever the blend. But
  `open` gets the blend interlock even if the line is already open.
- Once a recipe with a `blend` condition has been loaded, a controller from before the blend refuses
  the journal, and exits with 4. That includes both samples.
- `purge` doesn't open the nitrogen while its regulator is under 102 kPa, which would flush nothing.
  Its last check goes by the shares that `blend` gives, so it can't see a trace of under 0.5 ppm.
- `preview` says that a recipe holds at step 1 where `start` would be refused by that step's
  interlock. It never carries the status's warning about a failing disk.
- A restart puts the panel back as it was, open valves included. A shutdown closes none.
- An older journal may bring back an oxidizer that's open on top of fuel. Nothing warns of it.
- An `abort` that an older controller journaled closed nothing, and closes nothing at a restart.
- Once this controller has journaled an `abort`, one from before `abort` shut the gas off refuses
  the journal, and exits with 4.
- A regulator's setting is a move like any other: it's checked, journaled and rebuilt.
- A move that was journaled just before a crash is made at the restart, even if it got no reply.
- A last line with no ending is never run.
- After `error journal-unsure` nothing has changed, but the record may be in the file until the disk
  recovers. A restart before then carries it out. The same may go for a step that has `stalled`.
- No valve moves while the journal can't be written, not even to close.
- The controller won't start if it can't sync the journal that it replayed, as on a full disk after
  a crash.
- journal.count says how many records the journal has. If it has fewer, the exit code is 4. Removing
  journal.count accepts the loss, and the panel is then put as the remaining records left it.
- A record is counted before its reply is sent. If the count can't be saved, that's only logged. A
  last record that's damaged and wasn't counted is saved in journal.torn, and the start goes on.
- The journal is never trimmed. A million moves take 30 MB, and replay in under a second. Each
  `load` adds its whole recipe, which can be 0.7 MB, and a start needs room for a copy of the
  journal.
- `pause` and `resume` work while the disk is failing. An `abort` that can't be journaled pauses,
  and leaves the gas on.
- While the disk hangs, every reply waits for it, even to `pause`.
- An `abort` and its closes are one record. After a crash or a disk error, either all of it has been
  done or none of it.
- A recipe allows half a second before each move. A wait that's cut short starts over in full.
- A hand correction doesn't resume a recipe. Only `resume` does, and it checks just the next step.
- `start` is refused if the first step's interlock fails. `load` and `start` are refused while a
  recipe is underway. A finished or aborted recipe can be started again.
- A `load` that fails keeps the recipe that was loaded before.
- A loaded recipe is saved in the journal, so editing its file has no effect until the next `load`.
- A recipe has 1 to 1000 steps, in a file of at most 1 MiB. Its name is up to 64 letters, digits,
  dashes and underscores, and its file's name has to be in lower case.
- A recipe's lines end with LF or CR LF. One with another line break inside a line is refused. Its
  last line needs no ending and there's no end mark, so a file that was cut short may still load.
- Commands and recipes ignore case and blank lines. A command has at most 256 bytes with its ending.
- All technicians share the one panel and recipe, and take turns a command at a time.
- Up to 256 can be connected. One more displaces a connection that's being closed, or else whoever
  has been silent longest. A client is also dropped if 1 MiB of replies is waiting for it, or it
  takes none of them for a minute.
- The operator has to allow enough descriptors for 256 clients. The controller doesn't check.
- Nobody is displaced for the place of a client that has already hung up or been reset. But one that
  hangs up with commands waiting looks as if it has only finished sending, and so keeps its place,
  until a reply to it has bounced.
