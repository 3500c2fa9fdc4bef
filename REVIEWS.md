# Reviews

## 2027-01-07, at 6e4b8e5

### Bugs
1. **A script that has been killed goes on moving valves, and can turn the gas on after an `abort`.**
   - Input: with the recipe `idle` (`wait 600`), a technician sends `set hydrogen 300`, `load idle`
     and `start`. A second client sends 4000 lines of `set argon 1` and then `open hydrogen`, in one
     write. It reads one byte, and is killed, which resets its connection. The technician then sends
     `abort` and `valves`, and `valves` again 3 seconds later.
   - Right answer: the hydrogen stays closed. NOTES.md says "A connection that's reset loses the
     commands that hadn't been run".
   - What it did: `abort` gave `ok ready idle`, and every valve was closed. Later the hydrogen was
     open and the manifold was at 300 kPa, with no event to say so. An explicit reset did the same
     in 9 tries of 9, with 100, 1000 and 4000 lines. The hydrogen opened 0.03 s, 0.3 s and 1.2 s
     after the `abort`. If the note only means that such commands may be lost, it should say that
     they may also still be run.

### For the owner to decide
Each of these was seen.
- **Should the sample `purge` check its blend, as methane-in-air does?** Start it, and during its
  wait kill the controller and restart it. Send `set hydrogen 400`, `open hydrogen` and `resume`.
  It's held at step 6/6, for `manifold <= 101`. After `close hydrogen` and `resume`, it says
  `finished purge` with `hydrogen=1000000`. `set nitrogen 0` before step 2 also lets it finish
  without flushing anything, and `open vacuum` during the wait lets it finish with the vacuum open.
- **Should `abort flow` hang up?** A known command with a word too many gives
  `error unknown-command`, and closes the connection. The recipe and its gas stay on. An `abort`
  with no line ending, as from `printf abort`, does nothing and gets no reply.
- **Should a shutdown close the supply lines?** An open hydrogen line is still open after SIGTERM
  and a restart.
- **Should a missing data folder stop the start?** If it has been moved, or the controller is started
  from another folder, there's a new panel with every valve closed. Only a line in the log says so.
- **Should going back to an earlier state be announced?** An older copy of the whole folder, or the
  removal of journal.count after a loss, reopens a hydrogen line that had been closed.
- **Should a recipe mark its end?** A file that's cut short at the end of a line loads as a shorter
  recipe. One that lost its `close hydrogen` finishes with the gas on, and `abort` is then refused.

These can hurt too, but earlier tickets settled them: `abort` and `close` leave the gas on while the
journal can't be written, anyone who connects can move valves, a crowd displaces a silent technician,
`start` after a failed `load` runs the earlier recipe, and an older journal brings back oxygen on
hydrogen with no warning.

### What else was tried, with no bug found
- A model written from README.md, against the built controller: 34,000 random moves, 1100 aborts,
  1800 previews, 40 runs and 1000 kills timed around a command. Every reading agreed.
- Each of the journal's files cut or flipped at every byte in use, removed, doubled or swapped for an
  older one. Each start had every move, or exited with 4.
- The data folder moved, removed, overwritten or linked while in use, and writes that fail.
- A second controller. It exits with 3, or with 1 if it also asks for the same port.
- Recipes behind links, in a folder replaced while in use, as a pipe, in other encodings, with odd
  numbers and clauses, at the largest size and with the longest wait.
- Two technicians racing to open or to abort, odd and overlong lines, 200,000 commands in one go, and
  900 connections. The longest wait was 9 s, for a newcomer behind 600 others while 250 clients were
  flooding the controller with moves.

Not tried: a power cut, a restart that carries out a `journal-unsure` command, and going back to an
older build.

## 2027-01-07, second review, at 17c0700
The code is the same as in the review above, so its bug and its questions still stand.

### Bugs
1. **A technician is cut off to make room for a newcomer, though a place had just been freed.** It's
   minor, since the controller has to be full and busy, and no move is lost.
   - Input: 256 clients connect, and each sends `status` and reads its reply. The 101st sends 500
     lines of `set argon 1`. While those are being run, the last client hangs up in the ordinary
     way, and straight afterwards a new one connects. There are never more than 256 at once.
   - Right answer: everyone stays connected. NOTES.md says "Up to 256 can be connected. One more
     displaces a connection that's being closed, or else whoever has been silent longest."
   - What it did: the first client's connection was reset, which left 255, in 34 tries of 40. A
     technician who was watching a recipe there would miss its `held` event. Nobody was cut off if
     no newcomer came (20 tries), or if no moves were being run (10 tries).

### For the owner to decide
Each of these was seen.
- **Should methane-in-air check the lines before it sets their regulators?** Its first three steps
  have no conditions. After `set oxygen 150` and `open oxygen`, starting it fills the manifold to
  1000 kPa with 90% oxygen. Only then is it held, for `oxygen closed`. With the vent open too, oxygen
  runs out at 1000 kPa while it's held. `preview` names the hold, but not the fill.
- **Should it check the methane and the nitrogen before it opens the vacuum?** It checks the other
  four lines. After `open methane`, with the regulator at 0, it turns the methane up, opens the
  vacuum, and is held at step 5/13 with methane running into the pump. The reason that it gives is
  `needs manifold <= 0, but it is 20`.
- **Should a recipe's last line need an ending, as a command does?** A file that's cut within a line
  can lose a step's conditions. `purge`, cut just after `open vent`, loads. With the hydrogen open, it
  then opens the vent and says `finished`, where the whole file would be held.
- **Should `pause` work while the disk hangs?** It works while writes fail. But when one sync took
  70 s, another technician's `pause` got no reply for those 70 s.
- **Should the controller refuse to start with too few descriptors?** With `ulimit -n` at 256 or 260,
  idle connections keep a newcomer waiting, and displace nobody. `load` then fails, and journal.count
  isn't saved, but `abort` works. The log says why. A limit of 272 was enough.

### What else was tried, with no bug found
- Power cuts, simulated from a trace of the built controller's system calls, by dropping or tearing
  whatever hadn't been synced. That gave 1069 folders, some from a second cut during the recovery.
  Each one started, with every confirmed move, and with each `abort` whole or absent.
- 304 runs with errors injected into the system calls under an `open` or an `abort`, followed by a
  kill, SIGTERM or the disk's recovery. A restart carried out a failed command in 32, each time after
  `journal-unsure` and the status's warning. A stalled step that a restart made was made once.
- Going back to three older builds, and forward again. Each opened the journal or exited with 4, as
  NOTES.md says, and nothing was lost. Nor was anything lost by a refused start with a journal file
  missing, once the file was put back.
- SIGTERM, SIGINT and SIGHUP with six clients making moves, 120 times. No confirmed move was lost.
- Thirty ways to name the two folders, IPv6, and HTTP or TLS sent to the port.
- Slow readers after a half close or a bad line, lines of 255 to 257 bytes, and thousands of short
  connections beside a silent technician.
- Waits of up to 130 s, which ended within 0.07 s of their time. A step with about 70,000 conditions,
  and a journal of 350 MB, which replayed in 0.6 s and 8 MB of memory.

Not tried: a real power cut, or a disk that's really full.
