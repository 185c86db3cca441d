// A write holds a database connection while it waits for a lock. So it first waits here for its
// turn, without one, or a lock that's held for long would leave no connection for anyone else.
//
// So a route's handler takes no transaction. It checks any password, and then calls one of these
// functions with a closure, which makes the change and the reply.
import error
import system
import server/db { Tx }
import server/http { Request, Response }
import server/idempotency_sql
import server/marks
import server/slots
import ./access { Engineer, KeyHolder }

// A stuck service holds up to three connections: two for its announcements, and one for the head of
// its queue of engineers' updates. So the pool has room for six of them:
//
//     18  for the six stuck services
//      8  for engineers' other writes, such as a sign-out that waits for a stuck update
//      2  that the library keeps
//      4  for lookups, pages and other services' announcements
pub const connections = 32
const announcements_per_service = 2

// These are the six queues' heads, and the other 8.
const writes_by_all_engineers = 14

// Enough for six stuck services, and few enough that one engineer can't hold up the others.
const writes_per_engineer = 8

const max_wait = 20s

// For a route that takes turns, unless it has `members.slow`. A request with a time limit of its
// own doesn't take one of the server's places for lookups and pages.
pub const may_wait = http.Options { time_limit: 30s }

// ## Announcements

// The tenant here is the caller's service, whichever of its keys it has. There's no limit on all
// services together.
pub inline fn write_announcement(
  request: Request,
  caller: KeyHolder,
  change: marks.Change<Tx, Response>,
) -> Response {
  slots.run_when_free(
    "announcements",
    () => system.no_limit,
    max_wait,
    max_per_tenant: announcements_per_service,
    () => idempotency_sql.write(request, caller, change),
  ) else fail error.unavailable("an announcement waited too long for its service's turn")
}

// ## Engineers' writes

// Each of these queues lets one write go at a time, and none has announcements in it.
pub type Queue =
  // Whatever waits for a service's history, or for a key whose announcement does.
  | service(name: Text)
  // The end of an engineer's access waits for their writes that have begun.
  | ending(engineer_id: Text)
  // Their other writes wait for that. They're apart, so that a thief's can't keep out a sign-out.
  | account(engineer_id: Text)

pub inline fn write(
  queue: Queue,
  request: Request,
  engineer: Engineer,
  change: marks.Change<Tx, Response>,
) -> Response {
  run(queue, engineer, () => idempotency_sql.write(request, engineer, change))
}

// For a write whose transaction is the library's own.
pub inline fn run(
  queue: Queue,
  engineer: Engineer,
  f: fn() -> Response fails error.Error,
) -> Response {
  deadline = Clock.monotonic() + max_wait

  // A write can't begin while its engineer's account is held up. If it waited for that at the head
  // of a service's queue, it would hold up everyone else's updates of that service.
  if queue is :service(_) {
    wait_for_those_in(:ending(engineer.id), deadline)
    wait_for_those_in(:account(engineer.id), deadline)
  }

  at_head_of(queue, deadline, () => within_engineers_share(deadline, f))
}

// Returns once the writes that are now in the queue have finished, and keeps no place in it.
fn wait_for_those_in(queue: Queue, deadline: MonotonicTime) {
  at_head_of(queue, deadline, () => ())
}

// Waits for the writes that are ahead in the queue, and keeps the rest waiting until `f` returns.
inline fn at_head_of<R>(
  queue: Queue,
  deadline: MonotonicTime,
  f: fn() -> R fails error.Error,
) -> R {
  slots.run_when_free("{queue}", () => 1, deadline - Clock.monotonic(), f) else fail too_late()
}

// Keeps engineers' writes to their share of the connections. The tenant here is the engineer.
inline fn within_engineers_share(
  deadline: MonotonicTime,
  f: fn() -> Response fails error.Error,
) -> Response {
  slots.run_when_free(
    "engineers",
    () => writes_by_all_engineers,
    deadline - Clock.monotonic(),
    max_per_tenant: writes_per_engineer,
    f,
  ) else fail too_late()
}

fn too_late() -> error.Error {
  error.unavailable("an engineer's write waited too long for its turn")
}
