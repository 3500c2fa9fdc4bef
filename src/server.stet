// The event loop, which serves all the technicians and runs the recipe from one task.
import conns { Conns }
import net
import streams { LineReader }
import tasks
import ./controller { Controller }
import ./protocol

const max_line_bytes = 256  // This includes the line ending.

fn limits_for(max_sessions: u16) -> conns.Limits {
  conns.Limits {
    max_unsent_bytes: 1 << 20,
    // The spare lets a newcomer in to take another's place.
    max_connections: Int(max_sessions) + 1,
    idle_timeout: forever,  // A technician may watch a long recipe without sending anything.
    write_timeout: 60s,
  }
}

type SessionId = Int

// A session goes back and forth between `reading` and `answering`. It ends in one of three ways:
// - `close_gracefully` moves it to `closing`, if its client has finished or has sent a bad line.
// - `cut_off` resets its connection and removes it, so its commands and replies are lost.
// - Its socket closes or fails by itself, and the :closed event removes it.
type Stage =
  | reading  // It has no whole line yet.
  | answering  // `lines` is at a line that hasn't been answered, so no more is read for now.
  | finishing  // The client has finished sending, and what it sent is still being answered.
  | closing(since: MonotonicTime)  // It's over, but its socket still holds a place.

type Session {
  socket: net.ConnId,
  last_heard: MonotonicTime,
  stage: Stage = :reading,
  lines: LineReader = LineReader.new_fail_fast(max_line_bytes),
  input: List<u8> = [],
}

fn Session.has_backlog(self) -> Bool { @stage is :answering | :finishing }

fn Session.is_open(self) -> Bool { @stage is not :closing(_) }

// A hang-up isn't seen while a backlog holds up the reading, but it does leave something to read.
fn Session.may_have_left(self) -> Bool { Net.peek(@socket) is not :quiet }

// Moves to the next line that isn't blank, or returns false if none has arrived. A last line with
// no ending is never run, since it may be a command that was cut short.
fn Session.next_line(edit self) -> Bool {
  while @lines.next_from_buffer(edit @input, ended: false) {
    if not @lines.line().trim().is_empty() { return true }
  }

  false
}

pub type Server {
  controller: Controller,
  recipes: Path,
  max_sessions: u16,
  sockets: Conns<SessionId>,
  sessions: Map<SessionId, Session> = Map(),  // One for each place that's taken.
  next_id: SessionId = 0,
  // Whether a recipe was running after the last command or tick, so that a stop is announced once.
  was_running: Bool = false,
}

pub fn Server.new(take controller: Controller, recipes: Path, max_sessions: u16 = 256) -> Server {
  Server { controller, recipes, max_sessions, sockets: Conns.new(limits_for(max_sessions)) }
}

// Serves until the task is canceled.
pub fn Server.serve(edit self, listener: net.Conn) {
  while tasks.yield_now() {
    @run_round(@time_until_work(), [listener.id()], _ => true)
    @controller.tick()
    @announce_if_stopped()

    // A connection that was cut off leaves an event. A wait that finds one sends nothing, so it
    // wouldn't learn that a reply has bounced.
    @handle_events()
    @make_room()
  }

  @close_all()
}

// Sends and receives, and then answers at most one line from each session that `gets_turn`. So a
// client that sends thousands at once can't keep the others waiting.
fn Server.run_round(
  edit self,
  timeout: Duration,
  listeners: [net.ConnId],
  gets_turn: fn(Session) -> Bool,
) {
  tasks.limit_waits(timeout, () => @sockets.wait_and_accept(listeners))
  @handle_events()
  for id in @sessions_where(session => session.has_backlog()) {
    if @sessions.get(id) is some(session) and gets_turn(session) { @give_turn(id) }
  }
}

fn Server.sessions_where(self, is_wanted: fn(Session) -> Bool) -> List<SessionId> {
  @sessions.filter_map((id, session) => if is_wanted(session) { id } else { none })
}

fn Server.time_until_work(self) -> Duration {
  if @sessions.any((_, session) => session.has_backlog()) {
    0s
  } else {
    @controller.time_until_tick()
  }
}

fn Server.handle_events(edit self) {
  while @sockets.next() is some(event) { @handle(take event) }
}

fn Server.handle(edit self, take event: conns.Event<SessionId>) {
  match take event {
    :accepted(socket, _) => @admit(take socket)
    :data(id, bytes) => if edit @sessions.get(id) is some(session) and session.is_open() {
      session.input.extend(bytes)
      session.last_heard = Clock.monotonic()
      if session.stage is :reading { @find_next_line(id) }
    }
    :read_closed(id) => if edit @sessions.get(id) is some(session) and session.is_open() {
      had_backlog = session.has_backlog()
      session.stage = :finishing
      if not had_backlog { @close_gracefully(id) }
    }
    :closed(id, _) => _ = @sessions.swap_remove(id)
    :writable(_) => {}
  }
}

fn Server.admit(edit self, take socket: net.Conn) {
  id = @next_id
  @next_id += 1
  session = Session { socket: socket.id(), last_heard: Clock.monotonic() }
  if not @sockets.add(id, take socket) { return }
  @sessions[id] = session
  if @controller.is_waiting_for_technician() { @send(id, protocol.event(@controller)) }
}

fn Server.give_turn(edit self, id: SessionId) {
  if @probe(id) is :reset { return @cut_off(id) }
  @answer_line(id)
  @announce_if_stopped()
  @find_next_line(id)
}

type Link = intact | reset

// `Conns` has no event for a reset until it has read what came before, which a backlog holds up. So
// this asks the system. A reset that follows the end of the input may only show as a reply that has
// bounced, and the one way to ask `Conns` about that is to send an empty string.
fn Server.probe(edit self, id: SessionId) -> Link {
  session = @sessions.get(id) else return :reset
  is_broken = Net.peek(session.socket) is :broken or @sockets.send(id, "") is :closed
  if is_broken { :reset } else { :intact }
}

fn Server.answer_line(edit self, id: SessionId) {
  session = @sessions.get(id) else return

  // Hanging up keeps a web page from posting commands in the body of a request.
  reply = protocol.respond(edit @controller, @recipes, session.lines.line()) catch _ {
    @send(id, "error unknown-command")
    return @close_gracefully(id)
  }

  @send(id, reply)
}

// A session isn't read from while it has a line to answer. Reading goes on as soon as it has none,
// since that's how a hang-up is seen.
fn Server.find_next_line(edit self, id: SessionId) {
  edit session = @sessions.get(id) else return
  if not session.is_open() { return }
  has_line = session.next_line() catch _ {
    @send(id, "error too-long: a line can have {max_line_bytes} bytes")
    return @close_gracefully(id)
  }

  if session.stage is :finishing {
    if not has_line { @close_gracefully(id) }
  } else {
    session.stage = if has_line { :answering } else { :reading }
    @sockets.pause(id, has_line)
  }
}

// Tells every technician when a running recipe has finished or stopped.
fn Server.announce_if_stopped(edit self) {
  is_running = @controller.is_running()
  has_stopped = @was_running and not is_running
  @was_running = is_running
  if has_stopped {
    event = protocol.event(@controller)
    for id in @sessions_where(session => session.is_open()) { @send(id, event) }
  }
}

fn Server.send(edit self, id: SessionId, line: Str) {
  if @sockets.send(id, "{line}\n") is :full { @cut_off(id) }
}

// When the server is full, another connection makes way for a newcomer. Forgotten ones mustn't lock
// out a technician who needs to close a valve.
fn Server.make_room(edit self) {
  while @is_overfull() {
    // This is chosen first, while the newcomer is still the one that was heard from last.
    quietest = @silent_longest()

    // It can take three rounds to find that a client has gone: one to read its last commands, one
    // to send a reply that bounces, and one to find that the next can't be sent. These let nobody
    // in, and pass over everyone else, so that the newcomer isn't kept waiting.
    for _ in 0..3 {
      if @is_overfull() { @run_round(0s, [], session => session.may_have_left()) }
    }

    if @is_overfull() and (@closing_longest() else quietest) is some(id) { @cut_off(id) }
    @handle_events()
  }
}

fn Server.is_overfull(self) -> Bool { @sessions.size > @max_sessions }

fn Server.silent_longest(self) -> SessionId? {
  @earliest(session => if session.is_open() { session.last_heard } else { none })
}

fn Server.closing_longest(self) -> SessionId? {
  @earliest(session => if session.stage is :closing(since) { since } else { none })
}

fn Server.earliest(self, time_of: fn(Session) -> MonotonicTime?) -> SessionId? {
  (try @sessions.filter_map((id, session) => (try time_of(session), id)).min()).1
}

// Ends a session once its replies have been sent. If both sides are done, its place is free now.
fn Server.close_gracefully(edit self, id: SessionId) {
  edit session = @sessions.get(id) else return
  if session.stage is :finishing and @sockets.unsent_bytes(id) == 0 {
    _ = @sessions.swap_remove(id)
  } else {
    session.stage = :closing(Clock.monotonic())
  }

  @sockets.close(id)
}

fn Server.cut_off(edit self, id: SessionId) {
  _ = @sessions.swap_remove(id)
  @sockets.abort(id)
}

// Gives the replies that are still waiting a moment to go out.
fn Server.close_all(edit self) {
  for id in @sessions_where(session => session.is_open()) { @close_gracefully(id) }

  tasks.uncanceled(500ms, () => {
    while not @sockets.is_empty() and tasks.yield_now() {
      if @sockets.next() is none { @sockets.wait() }
    }
  })
}
