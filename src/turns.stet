// A write holds a database connection while it waits for a lock. So it first waits here for its
// turn, without one, or a lock that's held for long would leave no connection for anyone else.
import error
import system
import server/db { Tx }
import server/http { Request, Response }
import server/idempotency_sql
import server/marks
import server/slots
import ./access { Engineer, KeyHolder }

// With six services locked, their announcements hold 12 connections, and engineers' writes at most
// 14. The library keeps 2, which leaves 4 for lookups, pages and other announcements.
pub const connections = 32
const announcements_per_service = 2
const engineers_writes = 14

// Enough for six locked services, and few enough that one engineer can't hold up the others.
const writes_per_engineer = 8

const max_wait = 20s

// For a route that takes turns, unless it has `members.slow`. A request with a time limit of its
// own doesn't take one of the server's places for lookups and pages.
pub const may_wait = http.Options { time_limit: 30s }

// To the library, all of a service's keys are one tenant.
pub inline fn write_announcement(
  request: Request,
  caller: KeyHolder,
  change: marks.Change<Tx, Response>,
) -> Response {
  slots.run_when_free(
    "announcements",
    () => system.no_limit,
    max_wait,
    max_per_tenant: announcements_per_service,
    () => idempotency_sql.write(request, caller, change),
  ) else fail error.unavailable("an announcement waited too long for its service's turn")
}

// Engineers' writes go one at a time in each queue, and none of these has announcements in it.
pub type Queue =
  // Whatever waits for a service's history, or for a key whose announcement does.
  | service(name: Text)
  // The end of an engineer's access waits for their writes that have begun.
  | ending(engineer_id: Text)
  // Their other writes wait for that. They're apart, so that a thief's can't keep out a sign-out.
  | account(engineer_id: Text)

pub inline fn write(
  queue: Queue,
  request: Request,
  engineer: Engineer,
  change: marks.Change<Tx, Response>,
) -> Response {
  run(queue, engineer, () => idempotency_sql.write(request, engineer, change))
}

// For a write whose transaction is the library's own.
pub inline fn run(
  queue: Queue,
  engineer: Engineer,
  f: fn() -> Response fails error.Error,
) -> Response {
  deadline = Clock.monotonic() + max_wait

  // Otherwise it could hold a service's turn while it waited for its engineer's account.
  if queue is :service(_) {
    take_turn("{Queue.ending(engineer.id)}", 1, deadline, () => ())
    take_turn("{Queue.account(engineer.id)}", 1, deadline, () => ())
  }

  take_turn("{queue}", 1, deadline, () => take_turn("engineers", engineers_writes, deadline, f))
}

inline fn take_turn<R>(
  name: Str,
  at_once: Int,
  deadline: MonotonicTime,
  f: fn() -> R fails error.Error,
) -> R {
  time_left = deadline - Clock.monotonic()
  slots.run_when_free(name, () => at_once, time_left, max_per_tenant: writes_per_engineer, f)
    else fail error.unavailable("an engineer's write waited too long for its turn")
}
