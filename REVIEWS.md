# Reviews

## 2027-01-07, at 6e4b8e5

### Bugs
1. **A script that has been killed goes on moving valves, and can turn the gas on after an `abort`.**
   - Input: with the recipe `idle` (`wait 600`), a technician sends `set hydrogen 300`, `load idle`
     and `start`. A second client sends 4000 lines of `set argon 1` and then `open hydrogen`, in one
     write. It reads one byte, and is killed, which resets its connection. The technician then sends
     `abort` and `valves`, and `valves` again 3 seconds later.
   - Right answer: the hydrogen stays closed. NOTES.md says "A connection that's reset loses the
     commands that hadn't been run".
   - What it did: `abort` gave `ok ready idle`, and every valve was closed. Later the hydrogen was
     open and the manifold was at 300 kPa, with no event to say so. An explicit reset did the same
     in 9 tries of 9, with 100, 1000 and 4000 lines. The hydrogen opened 0.03 s, 0.3 s and 1.2 s
     after the `abort`. If the note only means that such commands may be lost, it should say that
     they may also still be run.

### For the owner to decide
Each of these was seen.
- **Should the sample `purge` check its blend, as methane-in-air does?** Start it, and during its
  wait kill the controller and restart it. Send `set hydrogen 400`, `open hydrogen` and `resume`.
  It's held at step 6/6, for `manifold <= 101`. After `close hydrogen` and `resume`, it says
  `finished purge` with `hydrogen=1000000`. `set nitrogen 0` before step 2 also lets it finish
  without flushing anything, and `open vacuum` during the wait lets it finish with the vacuum open.
- **Should `abort flow` hang up?** A known command with a word too many gives
  `error unknown-command`, and closes the connection. The recipe and its gas stay on. An `abort`
  with no line ending, as from `printf abort`, does nothing and gets no reply.
- **Should a shutdown close the supply lines?** An open hydrogen line is still open after SIGTERM
  and a restart.
- **Should a missing data folder stop the start?** If it has been moved, or the controller is started
  from another folder, there's a new panel with every valve closed. Only a line in the log says so.
- **Should going back to an earlier state be announced?** An older copy of the whole folder, or the
  removal of journal.count after a loss, reopens a hydrogen line that had been closed.
- **Should a recipe mark its end?** A file that's cut short at the end of a line loads as a shorter
  recipe. One that lost its `close hydrogen` finishes with the gas on, and `abort` is then refused.

These can hurt too, but earlier tickets settled them: `abort` and `close` leave the gas on while the
journal can't be written, anyone who connects can move valves, a crowd displaces a silent technician,
`start` after a failed `load` runs the earlier recipe, and an older journal brings back oxygen on
hydrogen with no warning.

### What else was tried, with no bug found
- A model written from README.md, against the built controller: 34,000 random moves, 1100 aborts,
  1800 previews, 40 runs and 1000 kills timed around a command. Every reading agreed.
- Each of the journal's files cut or flipped at every byte in use, removed, doubled or swapped for an
  older one. Each start had every move, or exited with 4.
- The data folder moved, removed, overwritten or linked while in use, and writes that fail.
- A second controller. It exits with 3, or with 1 if it also asks for the same port.
- Recipes behind links, in a folder replaced while in use, as a pipe, in other encodings, with odd
  numbers and clauses, at the largest size and with the longest wait.
- Two technicians racing to open or to abort, odd and overlong lines, 200,000 commands in one go, and
  900 connections. The longest wait was 9 s, for a newcomer behind 600 others while 250 clients were
  flooding the controller with moves.

Not tried: a power cut, a restart that carries out a `journal-unsure` command, and going back to an
older build.
