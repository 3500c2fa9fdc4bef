// The event loop, which serves all the technicians and runs the recipe from one task.
import conns { Conns }
import net
import streams { LineReader }
import tasks
import ./controller { Controller }
import ./protocol

const max_line_bytes = 256  // This includes the line ending.

fn limits_for(max_sessions: u16) -> conns.Limits {
  conns.Limits {
    max_unsent_bytes: 1 << 20,
    // The spare lets a newcomer in to take another's place.
    max_connections: Int(max_sessions) + 1,
    idle_timeout: forever,  // A technician may watch a long recipe without sending anything.
    write_timeout: 60s,
  }
}

type SessionId = Int

type Session {
  socket: net.ConnId,
  last_heard: MonotonicTime,
  lines: LineReader = LineReader.new_fail_fast(max_line_bytes),
  input: List<u8> = [],
  has_backlog: Bool = false,  // `lines` is at a line that hasn't been answered.
  has_input_ended: Bool = false,
}

// Moves to the next line that isn't blank, or returns false if none has arrived. A last line with
// no ending is never run, since it may be a command that was cut short.
fn Session.next_line(edit self) -> Bool {
  while @lines.next_from_buffer(edit @input, ended: false) {
    if not @lines.line().trim().is_empty() { return true }
  }

  false
}

pub type Server {
  controller: Controller,
  recipes: Path,
  max_sessions: u16,
  sockets: Conns<SessionId>,
  sessions: Map<SessionId, Session> = Map(),
  closing: List<SessionId> = [],  // Ended sessions whose sockets still hold a place, oldest first.
  next_id: SessionId = 0,
  was_running: Bool = false,
}

pub fn Server.new(take controller: Controller, recipes: Path, max_sessions: u16 = 256) -> Server {
  Server { controller, recipes, max_sessions, sockets: Conns.new(limits_for(max_sessions)) }
}

// Serves until the task is canceled. Each round answers at most one line from each session, so a
// client that sends thousands at once can't keep the others waiting.
pub fn Server.serve(edit self, listener: net.Conn) {
  while tasks.yield_now() {
    timeout = @time_until_work()
    tasks.limit_waits(timeout, () => @sockets.wait_and_accept([listener.id()]))
    @handle_events()
    for id in @sessions_with_backlog() { @give_turn(id) }
    @controller.tick()
    @announce_if_stopped()

    // A connection that was dropped leaves an event. A wait that finds one sends nothing, so it
    // wouldn't learn that a reply has bounced.
    @handle_events()
    @make_room()
  }

  @close_all()
}

fn Server.sessions_with_backlog(self) -> List<SessionId> {
  @sessions.filter_map((id, session) => if session.has_backlog { id } else { none })
}

fn Server.time_until_work(self) -> Duration {
  if @sessions_with_backlog().is_empty() { @controller.time_until_tick() } else { 0s }
}

fn Server.handle_events(edit self) {
  while @sockets.next() is some(event) { @handle(take event) }
}

fn Server.handle(edit self, take event: conns.Event<SessionId>) {
  match take event {
    :accepted(socket, _) => @admit(take socket)
    :data(id, bytes) => if edit @sessions.get(id) is some(session) {
      session.input.extend(bytes)
      session.last_heard = Clock.monotonic()
      if not session.has_backlog { @find_next_line(id) }
    }
    :read_closed(id) => if edit @sessions.get(id) is some(session) {
      session.has_input_ended = true
      if not session.has_backlog { @close(id) }
    }
    :closed(id, _) => @forget(id)
    :writable(_) => {}
  }
}

fn Server.admit(edit self, take socket: net.Conn) {
  id = @next_id
  @next_id += 1
  session = Session { socket: socket.id(), last_heard: Clock.monotonic() }
  if not @sockets.add(id, take socket) { return }
  @sessions[id] = session
  if @controller.is_waiting_for_technician() { @send(id, protocol.event(@controller)) }
}

// When the server is full, another connection makes way for a newcomer. Forgotten ones mustn't lock
// out a technician who needs to close a valve.
fn Server.make_room(edit self) {
  while @is_overfull() {
    // This is chosen first, while the newcomer is still the one that was heard from last.
    quietest = @silent_longest()

    // It can take three looks to find that a client has gone: one to read its last commands, one to
    // send a reply that bounces, and one to find that the next can't be sent.
    for _ in 0..3 {
      if @is_overfull() { @look_for_leavers() }
    }

    if @is_overfull() and (@closing.first() else quietest) is some(id) { @disconnect(id) }
    @handle_events()
  }
}

fn Server.is_overfull(self) -> Bool { @sessions.size + @closing.size > @max_sessions }

fn Server.silent_longest(self) -> SessionId? {
  (try @sessions.map((id, session) => (session.last_heard, id)).min()).1
}

// A round that lets nobody in, and only serves the sessions that may have hung up behind a backlog.
fn Server.look_for_leavers(edit self) {
  tasks.limit_waits(0s, () => @sockets.wait())
  @handle_events()
  for id in @sessions_with_backlog() {
    if @sessions.get(id) is some(session) and Net.peek(session.socket) is not :quiet {
      @give_turn(id)
    }
  }
}

fn Server.give_turn(edit self, id: SessionId) {
  if @is_reset(id) { return @disconnect(id) }
  @answer_line(id)
  @announce_if_stopped()
  @find_next_line(id)
}

// `Conns` has no event for a reset until it has read what came before, which a backlog holds up. So
// this asks the system, and also whether a reply has bounced, which may be the only sign of a reset
// that follows the end of the input.
fn Server.is_reset(edit self, id: SessionId) -> Bool {
  session = @sessions.get(id) else return false
  Net.peek(session.socket) is :broken or @sockets.send(id, "") is :closed
}

// A session isn't read from while it has a line to answer. Reading goes on as soon as it has none,
// since that's how a hang-up is seen.
fn Server.find_next_line(edit self, id: SessionId) {
  edit session = @sessions.get(id) else return
  has_line = session.next_line() catch _ {
    return @dismiss(id, "error too-long: a line can have {max_line_bytes} bytes")
  }

  session.has_backlog = has_line
  if session.has_input_ended and not has_line { @close(id) } else { @sockets.pause(id, has_line) }
}

fn Server.answer_line(edit self, id: SessionId) {
  session = @sessions.get(id) else return

  // Hanging up keeps a web page from posting commands in the body of a request.
  reply = protocol.respond(edit @controller, @recipes, session.lines.line()) catch _ {
    return @dismiss(id, "error unknown-command")
  }

  @send(id, reply)
}

// Tells every technician when a running recipe has finished or stopped.
fn Server.announce_if_stopped(edit self) {
  is_running = @controller.is_running()
  if replace(edit @was_running, is_running) and not is_running {
    event = protocol.event(@controller)
    for id in @sessions.keys() { @send(id, event) }
  }
}

fn Server.send(edit self, id: SessionId, line: Str) {
  if @sockets.send(id, "{line}\n") is :full { @disconnect(id) }
}

fn Server.dismiss(edit self, id: SessionId, last_line: Str) {
  @send(id, last_line)
  @close(id)
}

// Ends a session once its replies have been sent. If both sides are done, its place is free now.
fn Server.close(edit self, id: SessionId) {
  if @sessions.swap_remove(id) is some(session) {
    if not session.has_input_ended or @sockets.unsent_bytes(id) > 0 { @closing.push(id) }
  }

  @sockets.close(id)
}

// Ends a session at once.
fn Server.disconnect(edit self, id: SessionId) {
  @forget(id)
  @sockets.abort(id)
}

fn Server.forget(edit self, id: SessionId) {
  _ = @sessions.swap_remove(id)
  @closing.retain(other => other != id)
}

// Gives the replies that are still waiting a moment to go out.
fn Server.close_all(edit self) {
  for id in @sessions.keys() { @close(id) }

  tasks.uncanceled(500ms, () => {
    while not @sockets.is_empty() and tasks.yield_now() {
      if @sockets.next() is none { @sockets.wait() }
    }
  })
}
