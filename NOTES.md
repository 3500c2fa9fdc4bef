# Notes

## Rules that must always hold
1. An oxidizer line and a fuel line are never open to the manifold together.
2. No move is made that's predicted to take the manifold past its rated limit.
3. No oxidizer line is opened or turned up into more than 4% fuel, and no fuel line into more than
   1% oxidizer, going by the shares that `blend` gives before the move.
4. The step check never stops a technician from closing a valve or venting the manifold.
5. The gases add up to the manifold's pressure.
6. What's journaled for a command is what was asked for, and no valve moves before its record is
   synced.
7. A command that couldn't be journaled is never carried out later, unless its reply was
   `error journal-unsure`. While a restart may carry out a failed command or step, the status
   says so.
8. After a crash, the valves, regulators, pressure and blend are just as the journaled moves, in
   order, would leave them. If a record can't be replayed, or one that was counted is missing, the
   controller doesn't start.
9. An older controller's journal still opens, and means what it meant then. It may have moves that
   the blend interlock would now refuse, and aborts that closed nothing.
10. A recipe never starts, resumes or goes on at a step whose interlock fails.
11. A recipe that was interrupted moves nothing until a technician resumes it, and then no step is
    skipped or done twice.
12. A recipe that's run undisturbed ends as `preview` said.
13. By the time `abort` answers `ok`, no supply line is open. It never opens a valve, and never
    moves the vent, the vacuum or a regulator.
14. Once a connection has been reset, at most one more of its commands is run.
15. Whatever is done by hand along the way, a sample finishes only with the manifold sealed and
    holding what it promises. For `purge`, that's nitrogen alone at 101 kPa.
16. `methane-in-air` never turns up an open line, and never opens the vacuum while a line is open.

## Other rules that a technician would notice
The panel:
- A new panel has every valve closed, every regulator at 0 and 101 kPa of nitrogen in the manifold.
- Each share is rounded by itself, so the six may not add up to exactly 1000000.
- An open line's regulator can be lowered, or set to what it already is, whatever the blend. But
  `open` gets the blend interlock even if the line is already open.

Recipes:
- A recipe has 1 to 1000 steps, in a file of at most 1 MiB. Its name is up to 64 letters, digits,
  dashes and underscores, and its file's name has to be in lower case. Its lines end with LF or
  CR LF, and any other line break inside a line is refused.
- A loaded recipe is saved in the journal, so editing its file has no effect until the next `load`.
  A `load` that fails keeps the recipe that was loaded before.
- `load` and `start` are refused while a recipe is underway. A finished or aborted recipe can be
  started again. If the first step's interlock fails, `start` is refused, and `preview` says that
  the recipe holds at step 1.
- A recipe allows half a second before each move. A wait that's cut short starts over in full.
- `purge` may start with the nitrogen open, and then sets it to 300 kPa. It doesn't open the
  nitrogen while that's set under 102 kPa, which would flush nothing. Its last check goes by the
  shares that `blend` gives, so it can't see a trace of under 0.5 ppm.

The journal:
- A move that was journaled just before a crash is made at the restart, even if it got no reply. An
  `abort` and its closes are one record, so either all of it has been done or none of it.
- While the journal can't be written, `pause` and `resume` still work, and an `abort` only pauses.
  `preview` never carries the status's warning about a failing disk. The controller won't start if
  it can't sync the journal that it replayed, as on a full disk after a crash.
- A record is counted in journal.count before its reply is sent. If the count can't be saved, that's
  only logged. Removing that file accepts the loss of counted records, and the panel is then put as
  the rest left it. A last record that's damaged and wasn't counted is saved in journal.torn, and
  the start goes on.
- The journal is never trimmed. A million moves take 30 MB, and replay in under a second. Each
  `load` adds its whole recipe, which can be 0.7 MB, and a start needs room for a copy of the
  journal.
- An older controller exits with 4 on a journal that has something it doesn't know: an `abort` that
  shut the gas off, or a recipe with a `blend` condition, such as either sample.

Connections:
- Commands and recipes ignore case and blank lines. A command has at most 256 bytes with its ending.
- All technicians share the one panel and recipe, and take turns a command at a time.
- Up to 256 can be connected. One more displaces a connection that's being closed, or else whoever
  has been silent longest, but nobody is displaced for the place of a client that has already left.
  One that hangs up with commands waiting keeps its place until a reply to it has bounced.
- A client is dropped if 1 MiB of replies is waiting for it, or it takes none of them for a minute.
