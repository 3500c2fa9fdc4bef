// Scripted technicians drive the event loop over simulated sockets, while a stand-in for the panel
// watches what the controller does to it.
import bytes
import fake_net
import sim
import system { FakeDisk, FakeLog }
import test_peers { Client, Step, with_peers }
import server/wal
import ./entry { Entry }
import ./hardware { Hardware }
import ./journal { Journal }
import ./panel { Panel }
import ./valve { Move, Valve }

// It keeps its own account of the valves, and outlasts a crash of the controller.
shared type WatchedPanel {
  open: Set<Valve> = Set(),
  setpoints: Map<Valve, Int> = Map(),
  moves: List<Move> = [],
  gauges: Panel = Panel(),
}

WatchedPanel is Hardware {
  fn restore(edit self, panel: Panel) {
    @open = Set.of(Valve.all.filter(valve => panel.is_open(valve)))
    @setpoints = Map.of(Valve.all, valve => (valve, Int(panel.setpoint(valve))))
    @gauges = panel
  }

  fn carry_out(edit self, move: Move) {
    match move {
      :open(valve) => _ = @open.add(valve)
      :close(valve) => _ = @open.swap_remove(valve)
      :set(line, kpa) => @setpoints[line] = kpa
    }

    @moves.push(move)
    @gauges = @gauges.after(move)
  }

  fn read(self) -> Panel { @gauges }
}

fn WatchedPanel.is_safe(self) -> Bool {
  has_oxidizer = @open.has(:oxygen) or @open.has(:nitrous)
  has_fuel = @open.has(:methane) or @open.has(:hydrogen)
  fuel = @gauges.blend.share(:methane) + @gauges.blend.share(:hydrogen)
  oxidizer = @gauges.blend.share(:oxygen) + @gauges.blend.share(:nitrous)
  not (has_oxidizer and has_fuel)
    and not (has_oxidizer and fuel > 40_000)
    and not (has_fuel and oxidizer > 10_000)
    and @open.all(valve => (@setpoints.get(valve) else 0) <= 1000)
}

// The recipe opens a fuel and then an oxidizer, each for a moment, and so makes these moves.
const pulse = "open methane\nclose methane\nopen oxygen\nclose oxygen"
const pulse_moves: List<Move> = [:open(:methane), :close(:methane), :open(:oxygen), :close(:oxygen)]

fn disk_with_recipe() -> FakeDisk {
  var disk = FakeDisk.new()
  disk.write_file("recipes/pulse.recipe", pulse)
  disk
}

with fake_net,
  Hardware = WatchedPanel {},
  Log = FakeLog.new(),
  Fs, Disk, FileInfo, FileControl = disk_with_recipe()

const port = 7000

// As in main, the port is taken first, so whoever connects during the replay waits.
fn run_controller(max_sessions: u16 = 256) {
  listener = net.listen("127.0.0.1", port)
  var server = Server(Controller(Journal.open("data")), "recipes", max_sessions)
  server.serve(listener)
}

// Connects, by default just after the controller starts, and then takes the steps.
fn technician(name: Str, steps: [Step], connects_at_ms: Int = 10) -> Client {
  Client { name, steps: [Step { after_ms: connects_at_ms, action: :dial(port) }] + steps }
}

// These are in milliseconds. A short one falls within the time that a few commands take.
type Delay = Int where 0 <= it <= 600
type ShortDelay = Int where 0 <= it <= 60

fn say(after_ms: Int, command: Str) -> Step { test_peers.send(after_ms, "{command}\n") }

const stop_reading = Step { action: :limit_reads(0, 1000) }

// The last thing that a client does. It may stay, provoke the controller to hang up, or leave.
type Parting = stays | unknown_command | too_long | half_close | close | reset
type Leaving = Parting where it is :half_close | :close | :reset

fn take_leave(after_ms: Int, parting: Parting) -> Step {
  match parting {
    :stays => say(after_ms, "status")
    :unknown_command => say(after_ms, "oops")
    :too_long => say(after_ms, "a".repeat(300))
    :half_close => Step { after_ms, action: :shutdown }
    :close => Step { after_ms, action: :close }
    :reset => Step { after_ms, action: :reset }
  }
}

data Outcome<R> {
  heard: List<Text>,               // Each line that a technician received, after their name.
  moves_at_wake: Map<Text, Size>,  // How many moves had been made at a technician's :wake step.
  returned: R?,                    // What the program returned, if it ended in time.
}

// Runs a program beside the technicians, and checks at every step that the panel is safe.
fn play_with<R: Owned>(
  duration: Duration,
  technicians: [Client],
  program: concurrent fn() -> R,
) -> Outcome<R> {
  var heard = List<Text>(), moves_at_wake = Map<Text, Size>()
  run = always(
    () => Hardware.is_safe(),
    () => with_peers(duration, [], technicians, (event, received) => {
      if event.kind is :timer { moves_at_wake[event.peer] = Hardware.moves.size }
      while test_peers.read_line(edit received) is some(line) {
        heard.push("{event.peer}: {line.utf8_lossy()}")
      }

      []
    }, program),
  )
  Outcome { heard, moves_at_wake, returned: take run.result }
}

// Runs the controller beside the technicians, and returns the lines that they receive.
fn play(duration: Duration, technicians: [Client], max_sessions: u16 = 256) -> List<Text> {
  outcome = play_with(duration, technicians, () => {
    run_controller(max_sessions) catch e { Log.line("the controller didn't start: {e}") }
  })

  outcome.heard
}

test "a session crashes mid-recipe, and the next corrects the panel and resumes" {
  crash = Step { after_ms: 1200, action: :kill }
  _ = play(1m, [technician("ann", [say(0, "load pulse"), say(0, "start"), crash])])
  expect Hardware.moves == [:open(:methane), :close(:methane)]
  Disk.restart(each(0..4))

  commands = ["open hydrogen", "resume", "close hydrogen", "resume"]
  expect play(1m, [technician("bo", commands.map(command => say(1000, command)))]) == [
    "bo: event interrupted pulse step 3/4 (open oxygen)",
    "bo: ok manifold=101",
    "bo: error interlock: step 3: oxidizer oxygen and fuel hydrogen would be open together",
    "bo: ok manifold=101",
    "bo: ok running pulse step 3/4 (open oxygen)",
    "bo: event finished pulse",
  ]
  expect Hardware.moves[2..]
    == [:open(:hydrogen), :close(:hydrogen), :open(:oxygen), :close(:oxygen)]
}

fn journaled_moves() -> List<Move> {
  var moves = List<Move>()
  wal.read("data", "journal", record => {
    entry = bytes.try_decode<Entry>(record) else return false
    entry.for_each_move(move => moves.push(move))
    true
  }) catch e {
    expect e.cause is :missing  // A crash can come before the journal has been created.
  }

  moves
}

test "wherever the power fails, each move that was made is journaled, and no step is repeated" {
  _ = play(1s, [technician("ann", [say(0, "load pulse"), say(0, "start"), say(0, "pause")])])
  Disk.restart(0)

  Disk.power_loss_after = each(0..56)  // The start and the recipe make 54 changes to the disk.
  _ = play(5s, [technician("ann", [say(0, "resume")])])
  Disk.restart(each(0..4))
  journaled = journaled_moves()
  expect Hardware.moves == journaled.first_items(Hardware.moves.size)

  Hardware.moves.clear()
  expect play(5s, [technician("bo", [say(0, "resume"), say(3000, "status")])]).last()
    == "bo: ok finished pulse"
  expect journaled + Hardware.moves == pulse_moves
  expect journaled_moves() == pulse_moves
}

table Command    | text: Str {
  open_oxygen    | "open oxygen"
  close_oxygen   | "close oxygen"
  open_nitrous   | "open nitrous"
  open_methane   | "open methane"
  close_methane  | "close methane"
  open_hydrogen  | "open hydrogen"
  close_hydrogen | "close hydrogen"
  raise_oxygen   | "set oxygen 1001"
  lower_oxygen   | "set oxygen 1000"
  raise_methane  | "set methane 500"
  open_vacuum    | "open vacuum"
  close_vacuum   | "close vacuum"
  load           | "load pulse"
  start          | "start"
  pause          | "pause"
  resume         | "resume"
  abort          | "abort"
}

type Script = List<(Delay, Command)> where it.size <= 12
type CrashTime = Int where 0 <= it <= 5000

fn scripted(name: Str, script: Script) -> Client {
  technician(name, script.map(((delay, command)) => say(delay, command.text)))
}

test "whatever technicians do around a recipe and a crash, the panel is safe and matches the journal" (
  ann: Script,
  bo: Script,
  crash_ms: CrashTime,
) {
  operator = technician("cy", [say(0, "load pulse"), say(0, "start"), say(700, "resume")])
  for _ in 0..2 {
    crash = Client { name: "power", steps: [Step { after_ms: crash_ms, action: :kill }] }
    _ = play(1m, [scripted("ann", ann), scripted("bo", bo), operator, crash])
    Disk.restart(crash_ms)
    expect journaled_moves() == Hardware.moves
  }
}

test "the interlock holds through races, network faults and disk errors" {
  rivals = [("oxygen", 0), ("hydrogen", 0), ("nitrous", 500)].map(((gas, delay)) => {
    technician(gas, [say(delay, "open {gas}"), say(300, "close {gas}"), say(0, "resume")])
  })

  operator = technician("cy", [say(0, "load pulse"), say(0, "start"), say(2000, "resume")])
  heard = simulate(() => play(10s, rivals + [operator]))
  expect Sim.has_faults() or heard.any(line => line.contains("error interlock"))
}

test "of two technicians who fill the manifold at once, with a fuel and an oxidizer, one is refused" (
  ann_ms: Delay,
  bo_ms: Delay,
) {
  rivals = [("oxygen", ann_ms), ("hydrogen", bo_ms)].map(((gas, delay)) => {
    technician(gas, [say(delay, "set {gas} 500\nopen {gas}\nclose {gas}")])
  })

  expect play(2s, rivals).count(line => line.contains("error interlock")) == 1
  expect [Valve.oxygen, Valve.hydrogen].count(gas => Hardware.moves.has(:open(gas))) == 1
}

test "a technician who floods the controller doesn't hold up another" {
  flood = technician("ann", [test_peers.send(0, "set argon 1\n".repeat(200))])
  _ = play(2s, [flood, technician("bo", [say(0, "open vent")])])
  expect Hardware.moves.size == 201
  expect Hardware.moves.first_items(5).has(:open(:vent))
}

test "whole lines are answered after a half close, but a line that was cut short isn't run" {
  steps = [
    test_peers.send(0, "open argon\nset argon 500\nset argon 90"),
    take_leave(0, :half_close),
  ]
  expect play(1s, [technician("ann", steps)]) == ["ann: ok manifold=101", "ann: ok manifold=500"]
  expect Hardware.moves == [:open(:argon), :set(:argon, 500)]
}

test "a script that was killed doesn't turn the gas on after an abort" {
  Disk.write_file("recipes/idle.recipe", "wait 600")
  script = technician("script", [
    test_peers.send(100, "set argon 1\n".repeat(1000) + "open hydrogen\n"),
    take_leave(50, :reset),
  ])
  queries = say(20_000, "valves\npressures")
  ann = technician("ann", [
    say(0, "set hydrogen 300\nload idle\nstart"),
    say(160, "abort"),
    queries,
  ])
  heard = play(21s, [script, ann])
  expect heard.count(line => line == "ann: ok ready idle") == 2  // for the load and the abort
  expect heard.has("script: ok manifold=101")

  Disk.restart(0)
  for lines in [heard, play(21s, [technician("ann", [queries])])] {
    expect lines.last_items(2) == [
      "ann: ok {Valve.all.map(valve => "{valve.name}=closed").join(" ")}",
      "ann: ok manifold=101 oxygen=0 nitrous=0 methane=0 hydrogen=300 nitrogen=0 argon=1",
    ]
  }
}

type BatchSize = Int where 0 <= it <= 30

// A script sends its moves in batches, and may then finish sending, or be killed, or both.
data Sender {
  batches: List<(ShortDelay, BatchSize)>,
  is_slow_to_read: Bool,
  finishes_after: ShortDelay?,
  is_reset_after: ShortDelay?,
} where batches.size <= 3

// Its peer is named after the line that it sets, and is woken at the moment of its reset.
fn Sender.client(self, line: Valve) -> Client {
  var steps = List<Step>()
  if @is_slow_to_read { steps.push(Step { action: :limit_reads(100, 50) }) }
  for (delay, size) in @batches {
    steps.push(test_peers.send(delay, "set {line.name} 1\n".repeat(size)))
  }

  if @finishes_after is some(delay) { steps.push(take_leave(delay, :half_close)) }
  if @is_reset_after is some(delay) { steps += [take_leave(delay, :reset), Step { action: :wake }] }

  technician(line.name, steps)
}

fn times_set(line: Valve, moves: [Move]) -> Int {
  moves.count(move => move is :set(moved, _) and moved == line)
}

fn expect_only_resets_to_stop(first: Sender, second: Sender, third: Sender) {
  senders = [(Valve.argon, first), (Valve.nitrogen, second), (Valve.oxygen, third)]
  outcome = play_with(10s, senders.map(((line, sender)) => sender.client(line)), () => {
    run_controller() catch e { panic("the controller didn't start: {e}") }
  })

  for (line, sender) in senders {
    commands_run = times_set(line, Hardware.moves)
    if sender.is_reset_after is none {
      sent = sender.batches.sum(((_, size)) => Int(size))
      replies = outcome.heard.count(heard => heard.starts_with("{line.name}: "))
      expect commands_run == sent and replies == sent
    } else {
      expect outcome.moves_at_wake.get(line.name) is some(at_reset)
        and commands_run <= times_set(line, Hardware.moves[..at_reset]) + 1
    }
  }
}

test "a reset connection has at most one more command run, and any other has them all answered" (
  first: Sender,
  second: Sender,
  third: Sender,
) {
  expect_only_resets_to_stop(first, second, third)
}

test "one connection's reset doesn't delay the news of another's" {
  steady = Sender {
    batches: [(0, 10)],
    is_slow_to_read: false,
    finishes_after: none,
    is_reset_after: none,
  }

  killed = Sender { ..steady, is_reset_after: ShortDelay(each(0..=40)) }
  expect_only_resets_to_stop(steady, killed, Sender { ..killed, finishes_after: 0 })
}

test "a technician who never reads is dropped, and the recipe goes on" {
  deaf = technician("ann", [
    stop_reading,
    say(0, "load pulse\nstart"),
    test_peers.send(0, "valves\n".repeat(12_000) + "open vent\n"),
  ])
  _ = play(10s, [deaf])
  expect Hardware.moves == pulse_moves
}

test "a recipe allows half a second before each move" {
  sim.set_max_delay(0ms)  // The time that the disk takes would come on top.
  queries = [say(490, "status"), say(20, "status"), say(480, "status"), say(20, "status")]
  heard = play(1100ms, [technician("ann", [say(0, "load pulse\nstart")] + queries)])
  expect heard[2..] == [
    "ann: ok running pulse step 1/4 (open methane)",
    "ann: ok running pulse step 2/4 (close methane)",
    "ann: ok running pulse step 2/4 (close methane)",
    "ann: ok running pulse step 3/4 (open oxygen)",
  ]
}

// Connects `number` milliseconds after the first technician, and asks for the status 2 s later.
fn bystander(number: Int, steps: [Step] = []) -> Client {
  technician("{number}", steps + [say(2000, "status")], connects_at_ms: 10 + number)
}

fn unanswered(heard: [Text], count: Int) -> List<Int> {
  List.filled_by(count, number => number).filter(number => not heard.has("{number}: ok empty"))
}

test "the 257th technician displaces whoever has been silent longest, and nobody else" {
  talker = bystander(0, [say(100, "valves")])
  heard = play(5s, [talker] + List.filled_by(256, i => bystander(i + 1)))
  expect unanswered(heard, 257) == [1]
}

test "a technician who has left doesn't keep a place" {
  leaving = take_leave(1, each(Parting.close, Parting.reset))
  technicians = List.filled_by(257, number => {
    bystander(number, if number == 100 { [leaving] } else { [] })
  })

  expect unanswered(play(5s, technicians), 257) == [100]
}

test "while moves are being run, a newcomer takes a place that was just given up" {
  flood = [test_peers.send(500, "set argon 1\n".repeat(500))]
  handover = [
    take_leave(500, :close),
    Step { action: :dial(port), peer: "256" },
    Step { ..say(2000, "status"), peer: "256" },
  ]
  technicians = List.filled_by(256, number => match number {
    100 => bystander(number, flood)
    255 => bystander(number, handover)
    else => bystander(number)
  })

  heard = play(6s, technicians + [Client { name: "256", steps: [] }])
  expect unanswered(heard, 257) == [255]
}

table LastWords | text: Str {
  nothing       | ""
  blank_lines   | "\n \n\n"
  half_a_line   | "stat"
  question      | "valves\n"
  move          | "set nitrogen 1\n\n"
  nonsense      | "oops\n"
}

// There are three places. The watcher has been silent longest, and the worker keeps the controller
// busy. The newcomer connects straight after the steps that the third client takes.
fn play_newcomer(work: BatchSize, steps: [Step]) -> List<Text> {
  // A hang-up that's still on its way when the newcomer arrives can't be known of.
  fake_net.Network.set_faults(fake_net.Faults { max_delay_ms: 0, slow_writes_per_1000: 0 })
  arrival = [Step { action: :dial(port), peer: "new" }, Step { ..say(1000, "status"), peer: "new" }]
  technicians = [
    technician("watcher", [say(1000, "status")]),
    technician("worker", [test_peers.send(100, "\n" + "set argon 1\n".repeat(work))]),
    technician("third", [say(100, "")] + steps + arrival),
    Client { name: "new", steps: [] },
  ]
  heard = play(2s, technicians, max_sessions: 3)
  expect heard.has("new: ok empty") and heard.count(line => line.starts_with("worker: ok")) == work
  heard
}

test "however and whenever a client leaves, nobody is displaced for its place" (
  work: BatchSize,
  last_words: LastWords,
  says_after: ShortDelay,
  leaves_after: ShortDelay,
  leaving: Leaving,
) {
  departure = take_leave(leaves_after, leaving)
  heard = play_newcomer(work, [test_peers.send(says_after, last_words.text), departure])
  expect heard.has("watcher: ok empty")
  if leaving is :half_close and last_words is :question | :move {
    expect heard.any(line => line.starts_with("third: ok"))
  }
}

test "a client with commands waiting gives up its place by hanging up, but not by a half close" (
  work: BatchSize,
  waiting: BatchSize,
  leaves_after: ShortDelay,
  leaving: Leaving,
) {
  departure = take_leave(leaves_after, leaving)
  heard = play_newcomer(work, [test_peers.send(0, "set nitrogen 1\n".repeat(waiting)), departure])
  if leaving is :half_close {
    expect heard.count(line => line.starts_with("third: ok")) == waiting
    if waiting == 30 { expect not heard.has("watcher: ok empty") }  // It can't have finished yet.
  } else {
    expect heard.has("watcher: ok empty")
  }
}

test "a connection that's being closed doesn't keep a technician out" {
  deaf = technician("deaf", [stop_reading, test_peers.send(0, "valves\n".repeat(6000) + "oops\n")])
  ann = technician("ann", [say(0, "open vent")], connects_at_ms: 5000)
  _ = play(6s, [deaf, ann] + List.filled_by(256, number => bystander(number + 1000)))
  expect Hardware.moves == [:open(:vent)]
}

test "the connection that has been closing longest makes way, before anyone who's only silent" {
  // The later of these two to connect is the first to be hung up on. Both read on after 3 s.
  closing = [("late", 20, 1500), ("early", 30, 1000)].map(((name, connects_at_ms, parts_after)) => {
    steps = [
      stop_reading,
      test_peers.send(0, "valves\n".repeat(2000)),
      take_leave(parts_after, :unknown_command),
      Step { after_ms: 3000, action: :limit_reads(1 << 20, 1) },
    ]
    technician(name, steps, connects_at_ms)
  })

  watcher = technician("watcher", [say(5000, "status")])
  newcomer = technician("new", [say(0, "status")], connects_at_ms: 2000)
  heard = play(6s, closing + [watcher, newcomer], max_sessions: 3)
  expect heard.has("new: ok empty") and heard.has("watcher: ok empty")
  expect heard.has("late: error unknown-command") and not heard.has("early: error unknown-command")
}

// Connects 2 ms after the one before, and asks for the status at once and again when all have come.
// The first has a head start, since the simulator's delays can swap two that are so close.
fn member_of_crowd(number: Int) -> Client {
  connects_at_ms = if number == 0 { 170 } else { 200 + 2 * number }
  technician("{number}", [say(0, "valves"), say(600, "status")], connects_at_ms)
}

// The cases are tried in a loop, since `--thorough` runs each case of an `each` many times.
test "however a connection ends, newcomers get in at once, and displace no more than they must" {
  set_time_limit(120s)
  for parting in Parting.all {
    for unread in [0, 6000] {
      first = technician("first", [
        stop_reading,
        test_peers.send(0, "valves\n".repeat(unread)),
        take_leave(0, parting),
      ])
      heard = play(1500ms, [first] + List.filled_by(257, member_of_crowd))
      expect unanswered(heard, 257) == [0]
      Disk.restart(0)
    }
  }
}

test "a technician who takes no replies for a minute is dropped" {
  seconds = each(55, 65)
  deaf = technician("ann", [
    stop_reading,
    test_peers.send(0, "valves\n".repeat(6000)),
    say(seconds * 1000, "open vent"),
  ])
  _ = play(70s, [deaf])
  expect Hardware.moves.is_empty() == (seconds > 60)
}

// Otherwise a flood would pile up in memory faster than it's answered.
test "no more is read from a technician whose commands are still waiting" {
  ann = technician("ann", [say(0, "valves"), say(100, "status")])
  outcome = play_with(1s, [ann], () => {
    var server = Server(Controller(Journal.open("data")), "recipes")
    listener = net.listen("127.0.0.1", port)
    for _ in 0..5 {
      tasks.limit_waits(100ms, () => server.sockets.wait_and_accept([listener.id()]))
      server.handle_events()
    }

    server.sessions.map((_, session) => {
      concat([session.lines.line_with_ending(), session.input]).utf8_lossy()
    })
  })

  expect outcome.returned == ["valves\n"]
}

test "a shutdown gives a slow reader a moment to take its replies" {
  slow = technician("ann", [
    stop_reading,
    test_peers.send(0, "valves\n".repeat(6000)),
    Step { after_ms: 1200, action: :limit_reads(1 << 20, 1) },
  ])
  outcome = play_with(5s, [slow], () => {
    tasks.cancel_when(() => run_controller(), () => { _ = tasks.sleep(1s) })
  })

  expect outcome.heard.size == 6000
}
