# Gas Handling Journal

This program controls a simulated panel that blends calibration gases. Technicians connect over TCP
to run recipes and to move valves by hand, and it refuses any move that fails its interlocks. It
saves every move to a journal before making it. After a crash it rebuilds the panel from that
journal, and the interrupted recipe waits until a technician resumes it.

## What you can rely on
- It's proved that the controller never opens an oxidizer together with a fuel, and never makes a
  move that it predicts would take the manifold over 1000 kPa.
- It's proved that a move is journaled before it's made, that a restart rebuilds just what the
  journal says, and that a recipe never runs at a step whose interlock fails.
- It's only tested that the journal's files survive a crash, that commands and recipes are read
  correctly, that replies are right, and that the sample recipes make what they promise.
- Nothing checks the predictions against a real manifold.

The last three sections give the details, and the limits of the proofs.

## Making a blend
Build the controller, and start it in the background from this folder. The example begins with a new
panel, which is what you get if there's no `data` folder yet.

    stet build
    tmp/main --listen 127.0.0.1:7000 &

In a second terminal, connect with a line client such as `nc 127.0.0.1 7000`. Load the sample
`methane-in-air`, see what it would make, and start it. Type the lines that are marked `>`, without
that mark.

    > load methane-in-air
    ok ready methane-in-air
    > preview
    ok finishes methane-in-air manifold=1000 oxygen=210000 nitrous=0 methane=20000 hydrogen=0 nitrogen=770000 argon=0
    > start
    ok running methane-in-air step 1/13 (set methane 20)

From 2 to 7 seconds after that, the recipe is pumping the manifold out. In that time, go back to the
first terminal, crash the controller, and start it again.

    kill -9 $!; wait $!
    tmp/main --listen 127.0.0.1:7000 &

Reconnect. The controller tells you where the recipe stopped, and picks up there when you ask.

    event interrupted methane-in-air step 5/13 (wait 5)
    > valves
    ok oxygen=closed nitrous=closed methane=closed hydrogen=closed nitrogen=closed argon=closed vent=closed vacuum=open
    > resume
    ok running methane-in-air step 5/13 (wait 5)

About 9 seconds later it finishes, and you can read the result.

    event finished methane-in-air
    > blend
    ok manifold=1000 oxygen=210000 nitrous=0 methane=20000 hydrogen=0 nitrogen=770000 argon=0

The pressure is in kPa and the shares are in parts per million. So the manifold holds 21% oxygen,
2% methane and 77% nitrogen at 1000 kPa, as the preview said. `kill $!` stops the controller.

## Running the controller
`--data DIR` names the journal's folder (`data` by default), and `--recipes DIR` names the folder of
recipes (`recipes` by default). There's no sign-in, so listen only where technicians alone can
connect. Allow the process enough descriptors for 256 clients.

SIGTERM stops the controller. Stopping it closes no valve, and a restart puts the panel back as it
was, open valves included. The exit code is 2 for a bad option, 3 if another controller has the
journal, 4 if the journal is damaged, and 1 for any other failure.

## The panel
Pressures are absolute, in whole kPa. The manifold is rated for 1000.

| Valves | What they are |
|-|-|
| `oxygen`, `nitrous` | Oxidizer lines |
| `methane`, `hydrogen` | Fuel lines |
| `nitrogen`, `argon` | Inert lines |
| `vent` | Lets the manifold down to 101, and lets no air in |
| `vacuum` | Pumps the manifold down to 0 |

Each line has a regulator, from 0 to 20000. An open line raises the manifold to its regulator's
setting, even with an outlet open. A sealed manifold keeps its pressure.

## The blend
The controller keeps each gas's partial pressure, in millionths of a kPa. "In order" means oxygen,
nitrous, methane, hydrogen, nitrogen, argon. After each move, the first of these that fits applies:
1. An open line that's set above 0 with the vacuum open, or above 101 with the vent open, sweeps the
   manifold, which then holds that gas alone. Of several, the highest set wins, then the first in
   order.
2. A rise in pressure is all the gas of the line that raised it.
3. A fall lowers every gas in proportion, rounded down. The gas that was most plentiful (on a tie,
   the first in order) takes what's left over.

A gas's share is in whole ppm of the manifold's pressure, to the nearest, halves up. In an empty
manifold every share is 0.

    > blend
    ok manifold=101 oxygen=0 nitrous=0 methane=0 hydrogen=0 nitrogen=1000000 argon=0

An oxidizer line can't be opened, or turned up while it's open, if the two fuels' shares add up to
over 40000 ppm before the move. Nor can a fuel line, if the two oxidizers' add up to over 10000.
That goes for hand moves and recipes alike, even if no gas would flow or the move would sweep.
Dilute the blend with an inert gas, sweep it out with one, or pump it out.

## Commands
A command is one line, and gets one line back: `ok …`, or `error CODE` and a reason. It isn't run
without its line ending.

| Command | What it does |
|-|-|
| `valves`, `pressures` | Lists the valves' positions, or the manifold's pressure and the regulators' settings |
| `blend` | Gives the manifold's pressure and every gas's share |
| `open VALVE`, `close VALVE`, `set LINE KPA` | Makes a move by hand, which pauses a running recipe |
| `load NAME` | Loads NAME.recipe |
| `preview` | Says how the loaded recipe would end, and changes nothing |
| `start`, `pause`, `resume` | Starts the recipe from the top, stops it, or picks up at its first unfinished step |
| `abort` | Gives up a recipe that's running or waiting, and closes every supply line |
| `status` | Says `empty`, `ready`, `running` or `finished`, or why the recipe is waiting for `resume` |

A recipe waits when it's `paused`, `held` by an interlock, `stalled` because the journal couldn't be
written, or `interrupted` by a restart. An `event` line with the status goes to everyone when a
running recipe stops or finishes, and to anyone who connects while one is waiting. If `resume` is
refused, its reply names the condition that fails. Correct that by hand, and send `resume` again.

`abort` closes the lines in order, whoever opened them, so the pressure and the blend end as if each
had been closed by hand. The vent, the vacuum and the regulators stay as they are. An `abort` that
gives an error has closed nothing.

No valve moves while the journal can't be written, not even to close. After `error journal-unsure`
nothing has changed, but the disk may still hold the command's record. The same goes for a step that
has stalled. Until that record is gone, the status ends with
`; a restart before the disk recovers may carry out what failed`. If the disk hangs, every reply
waits for it, even the reply to `pause`.

## Scripts
**A script has to read each reply before it hangs up.** Otherwise its command can be lost, even an
`abort`. In a trial with a recipe paused, a script connected, sent `abort` a millisecond later, and
hung up. The `abort` was lost in 20 tries of 20.

That's because a client that has hung up resets its connection as soon as a reply or an event
reaches it, and a waiting recipe sends every newcomer an event. A connection that's reset, as it
also is when a script is killed, loses the commands that hadn't been run. At most one of them may
still run before the controller learns of the reset. A client that only ends its sending side, and
reads on, has every command run and answered.

A line that begins with `event` isn't a reply, so read on past it. An error's code is `interlock`,
`syntax`, `recipe`, `no-recipe`, `underway`, `not-underway`, `journal` or `journal-unsure`, and the
connection stays open. A command with a word too many, such as `abort flow`, gives `syntax` and does
nothing. Two other codes close the connection: `too-long`, and `unknown-command`, which means that
the line's first word is no command.

## Recipes
Each line is a move or `wait SECONDS`, and may end with conditions on the panel before that step.
Those conditions, and the check that every move gets, are the step's interlock. There's no end mark,
so a file that was cut short may still load.

    # A comment
    set argon 300
    open argon when vent closed and manifold <= 101 and argon >= 300
    wait 60 when argon open
    close argon

A condition is `VALVE open`, `VALVE closed`, `GAUGE <= KPA`, `GAUGE >= KPA`, `blend GAS <= PPM` or
`blend GAS >= PPM`. A gauge is `manifold`, or a line's name for its regulator. `blend` compares a
gas's share with a number from 0 to 1000000.

`preview` works through the loaded recipe on the panel as it stands, from the first unfinished step
if it's underway, and else from the top. It gives the final blend, or the first step that would
hold:

    ok finishes purge manifold=101 oxygen=0 nitrous=0 methane=0 hydrogen=0 nitrogen=1000000 argon=0
    ok holds rich step 4/4 (open oxygen): oxygen would meet 495000 ppm of fuel, over its limit of 40000

recipes/ has two samples. Whatever is done by hand along the way, each finishes only with every
valve closed and its own result in the manifold. Otherwise it's held, and names what's wrong.
- `purge` leaves nitrogen alone at 101 kPa.
- `methane-in-air` leaves 2% methane, 21% oxygen and 77% nitrogen at 1000 kPa. It won't start, or
  open the vacuum, while any line is open, and it never turns up an open line.

## What's proved
These hold for the panel:
- The predicted pressure is exactly what the rules under "The panel" give, neither higher nor lower.
- The blend after a move, and each share, are exactly what the rules under "The blend" give. The
  gases always add up to the manifold's pressure.
- The step check approves a move, by hand or by a recipe, exactly when it leaves no oxidizer open
  with a fuel, keeps the predicted pressure within the limit, and passes the blend interlock (the
  limits of 4% and 1% under "The blend"). No other move is sent to the panel.
- From a new panel, no approved moves lead to over 4% fuel together with over 1% oxidizer, give or
  take 1 ppm for rounding. An older journal may bring back such a blend, with no warning.
- The step check never refuses to close a valve, or to open the vent or the vacuum. When it does
  refuse a move, the gases, the pressure or the share that it names are really at fault. It names
  the blend only if nothing else is wrong with the move.

These hold for the journal:
- A move is sent to the panel only after its record has been synced. If the write fails, nothing
  moves, not even a valve that was to close.
- A hand move, `load`, `start` or `abort` is written to the journal exactly when it's allowed, and
  as it was asked for. It's carried out exactly when that write succeeds. No other command adds a
  record.
- `valves`, `pressures`, `blend`, `status` and `preview` leave the controller as it was.
- A failed write may leave its record on the disk, and a restart would then carry it out. The
  controller knows when that may be so, and tries to remove the record. That it succeeds, and how
  soon, is only tested.

These hold for a restart:
- Every record that's read back is replayed, by the rules that it was written under. Only the blend
  interlock is waived, for the sake of older journals. If a record breaks those rules, or there are
  fewer records than the file journal.count says, the controller doesn't start or touch the panel.
- The valves, the regulators, the manifold's pressure and blend, the recipe and its progress are
  then just as those records, in order, would leave them. The panel is put in that state, which has
  no oxidizer open with a fuel, and is within the pressure limit.
- A recipe that was underway is `interrupted`. Only `start` or `resume` ever sets a recipe running,
  and one that isn't running takes no step.

These hold for a recipe:
- It never runs at a step whose interlock fails, and `resume` works exactly when the first
  unfinished step's interlock holds. Steps are journaled in order, with none skipped or repeated.
- Whenever the controller checks on a running recipe, it takes the next step exactly if that's due.
  If the step can't be journaled, the recipe is `stalled`.
- If it's run undisturbed and ends, it ends as `preview` worked out: finished with that very panel,
  or held at that step for that reason.
- An `abort` that succeeds has closed the six lines in order, and left none open. Closing one that
  was already closed changes nothing. No `abort` opens a valve, or moves the vent, the vacuum or a
  regulator. One that fails leaves the panel as it was, so any gas that was on stays on.

The proofs cover what the controller does with a command or a recipe once it has been read. They
don't cover what it tells you: replies and events are only tested. The journal's files are kept by
a log, Stet's `server/wal`, and the proofs take its word for what's synced, what's gone and what it
reads back.

## What's only tested
Tests check each of these, but no proof does:
- The log gives back every synced record, in order, after a kill, a power cut or a disk error. A
  failed write's record is gone within a second of the disk's recovery.
- A start loses no move when one of the journal's files is damaged, cut short or removed: it either
  has them all, or is refused. An older copy of the whole folder can't be told from the current one,
  and a missing folder gives a new panel.
- Commands, recipes and journal.count are read correctly.
- Replies and events are right. That covers whether they say `ok` or `error`, the readings, previews
  and reasons in them, and the warnings that a restart may carry out what failed. Replies about the
  panel are compared with a plain model.
- Each kind of record keeps its bytes, and the records of an older controller are read as it meant
  them. The tests keep three such journals, one of them with aborts that closed nothing.
- Each sample can finish only sealed, and with the blend that it promises. `methane-in-air` never
  turns up an open line, or opens the vacuum on one.
- A `wait` lasts as long as it says, and steps are taken on time.
- Connections are handled as described, and at most one more command is run after a reset.

Nothing checks the rules for the pressure and the blend against a real manifold. The simulated panel
follows the same ones, so it can't contradict a prediction.

## What's checked as it runs
A record is checked as it's read back, by its checksum and by the same rules as when it was written,
but for the blend interlock. Before each step, the controller checks again that a recipe is underway
and that the step's interlock holds. A failure there would be a bug, and would end the program.
