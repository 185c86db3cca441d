// Saves the arbiter's decisions. Every write to a service's history goes through `update_tail`.
import error
import json
import sql
import server/db { Tx }
import server/row
import ./access { Announcer, Engineer, HistoryRows, Service }
import ./arbiter { Announcement, Current, Entry, Fence, Refusal, Reset, Tail }
import ./serial

// Returns why the announcement is refused, or none if it's now the current one.
pub fn announce(edit tx: Tx, announcer: Announcer, offered: Announcement) -> Refusal? {
  claim before update_tail(_, locked, _, _) { locked == announcer.service }
  claim before Tail.announce(_, key, judged) { key == announcer.key and judged == offered }

  // Each refusal is recorded once, and nothing else is.
  claim if succeeds {
    record_refusal.calls.size == if result is none { 0 } else { 1 }
  }

  // The verdict is the one that was reached under the lock.
  claim if succeeds {
    last update_tail<Refusal?> returned verdict and result == verdict
  }

  refusal = try update_tail(edit tx, announcer.service, [announcer.key.id], tail => {
    claim if succeeds { last Tail.announce returned verdict and result == verdict }

    tail.announce(announcer.key, offered)
  })

  record_refusal(edit tx, announcer, offered, refusal)
  refusal
}

pub const max_refusals = 1_000  // For each service.

data SavedRefusal is sql.Row { id: Int, tries: Int }

// The columns that make two tries one refusal.
type SameRefusal {}

// A rebuilt service may try the same version for days, so a key's repeats are counted in one row.
// A leftover tries ever newer ones, so all of its tries under one fence are too. The history is
// still locked, so no other announcement can change the service's refusals meanwhile.
fn record_refusal(edit tx: Tx, announcer: Announcer, offered: Announcement, refusal: Refusal) {
  refusals = access.own_refusals(announcer)
  same_refusal: sql.Fragment<SameRefusal> = if refusal.fence is none {
    "(service_id, entry_number, version, key_id) where fenced_by is null"
  } else {
    "(service_id, key_id, fenced_by) where fenced_by is not null"
  }

  saved = row.required(tx.execute_one<SavedRefusal>("""
    insert into {refusals}
      (service_id, key_id, key_label, entry_number, version_on_record, version, endpoints, reason,
        fenced_by)
    values ({announcer.service.id}, {announcer.key.id}, {announcer.key.label},
      {refusal.current.number}, {refusal.current.version},
      {offered.version}, {json.AsText(offered.endpoints)}, {refusal.reason}, {refusal.fence?.entry_number})
    on conflict {same_refusal} do update
    set tries = refusal.tries + 1, endpoints = excluded.endpoints, last_tried_at = excluded.last_tried_at,
      version = excluded.version, entry_number = excluded.entry_number,
      version_on_record = excluded.version_on_record
    returning id, tries
    """))

  if saved.tries > 1 { return }

  // The new row stays even if the clock has gone back. Ids are in the order of first tries.
  tx.execute("""
    delete from {refusals} where id in (
      select other.id from {refusals} other where other.id <> {saved.id}
      order by other.last_tried_at desc, other.id desc offset {max_refusals - 1})
    """)
}

// Stops the history from changing until the transaction ends, for a caller who has to read it
// first. Returns the number of its last entry, or 0 if it has none.
pub fn lock(edit tx: Tx, _: Engineer, service: Service) -> Int {
  claim if succeeds { update_tail(_, service, _, _) returned _ }

  update_tail(edit tx, service, [], tail => tail.last_number())
}

pub fn reset(edit tx: Tx, _: Engineer, service: Service, wanted: Reset) {
  claim before update_tail(_, locked, _, _) { locked == service }
  claim before Tail.reset(_, judged) { judged == wanted }

  // It only succeeds if the reset was accepted under the lock.
  claim if succeeds { update_tail returned _ }

  update_tail(edit tx, service, wanted.keys_to_fence.map(key => key.id), tail => {
    claim if succeeds { Tail.reset returned _ }

    tail.reset(wanted)
  })
}

pub fn lift(edit tx: Tx, _: Engineer, service: Service, key_ids: [Text], seen: Fence) {
  claim before update_tail(_, locked, _, _) { locked == service }
  claim before Tail.lift(_, lifted, compared) { lifted == key_ids and compared == seen }

  // It only succeeds if the fences were lifted under the lock.
  claim if succeeds { update_tail returned _ }

  update_tail(edit tx, service, key_ids, tail => {
    claim if succeeds { Tail.lift returned _ }

    tail.lift(key_ids, seen)
  })
}

// Locks the service's current version, history and fences until the transaction ends, and saves
// what `change` makes of them. A history only grows, so this loads just its current version, and
// the fences on the keys that have these ids.
fn update_tail<T: Owned>(
  edit tx: Tx,
  service: Service,
  key_ids: [Text],
  change: pure fn(edit Tail) -> T fails error.Error,
) -> T {
  locked = lock_history(edit tx, service)
  loaded = load_tail(edit tx, locked, key_ids, added: none)
  var tail = copy loaded
  result = keep_rules(edit tail, change)
  if tail == loaded { return result }

  // The rules are proved of `tail`, so nothing else may be committed.
  save_tail(edit tx, locked, loaded, tail)
  if load_tail(edit tx, locked, key_ids, added: tail.added?.number) != tail {
    fail tx.doom(error.other("a history's rows differ from what was saved"))
  }

  result
}

// Waits for the service's lock, and holds it until the transaction ends. The lock is the service's
// own row. server/db_group won't do, since it lets unrelated services share one.
fn lock_history(edit tx: Tx, service: Service) -> HistoryRows {
  rows = access.history_to_update(service)
  tx.must_change("select from {rows.service} for no key update")

  // A copy of an older release doesn't take that lock, but it takes this one to add an entry.
  tx.execute("select from {rows.current} for no key update")
  rows
}

// The current version, beside one of the fences if there are any.
data TailRow is sql.Row { current: Current, key_id: Text?, fenced_by: Int? }

// `added` is the number of the entry that this transaction has added.
fn load_tail(edit tx: Tx, locked: HistoryRows, key_ids: [Text], added: Int?) -> Tail {
  rows = tx.all<TailRow>("""
    select number, version, key_id, entry_number as fenced_by
    from {locked.current} left join {locked.fences} on key_id = any({key_ids})
    """)

  var tail = Tail { current: rows.first()?.current, fences: Map.of(key_ids, id => (id, none)) }
  for found in rows {
    if found.key_id is some(id) and found.fenced_by is some(entry_number) {
      tail.fences[id] = Fence { entry_number }
    }
  }

  if added is some(number) {
    tail.added = tx.one<Entry>("select * from {locked.entries} where number = {number}")
  }

  tail
}

data StoredEntry is sql.Row { service_id: Int, entry: Entry }
data StoredFence is sql.Row { service_id: Int, key_id: Text, fence: Fence }

fn save_tail(edit tx: Tx, locked: HistoryRows, loaded: Tail, tail: Tail) {
  service_id = locked.service_id
  if tail.added is some(entry) {
    tx.insert(locked.entries, StoredEntry { service_id, entry })
    tx.execute("""
      insert into {locked.current} (service_id, number, version)
      values ({service_id}, {entry.number}, {entry.version})
      on conflict (service_id) do update set number = excluded.number, version = excluded.version
      """)
  }

  for key_id, fence in tail.fences {
    if loaded.fences.get(key_id) == some(fence) { continue }
    match fence {
      some(made) => tx.insert(locked.fences, StoredFence { service_id, key_id, fence: made })
      none => tx.execute("delete from {locked.fences} where key_id = {key_id}")
    }
  }
}

// These claims are proved for each `change` that the program passes, including any added later.
fn keep_rules<T: Owned>(edit tail: Tail, change: pure fn(edit Tail) -> T fails error.Error) -> T {
  // The current version only moves when an entry is added, and is then that entry's.
  claim if succeeds {
    match tail.added {
      none => tail.current == old tail.current
      some(entry) => tail.current is some(current)
        and current.version == entry.version
        and current.number == entry.number
        and entry.number == ((old tail.current)?.number else 0) + 1
    }
  }

  // The history never holds the same version twice in a row.
  claim if succeeds and tail.added is some(entry) and old tail.current is some(replaced) {
    entry.version != replaced.version
  }

  // An accepted update is newer than the version that it replaces. Only a reset needn't be.
  claim if succeeds and tail.added is some(entry) and old tail.current is some(replaced) {
    entry.reset_by is not none or serial.precedes(replaced.version, entry.version)
  }

  // Nothing passes for a reset without saying why.
  claim if succeeds and tail.added is some(entry) and entry.reset_by is not none {
    entry.reset_reason is some(reason) and not reason.is_blank()
  }

  // Any other entry is a key's, whose fence was looked for under the lock, and which had none.
  claim if succeeds and tail.added is some(entry) and entry.reset_by is none {
    entry.key_id is some(id) and (old tail.fences).get(id) == some(none)
  }

  // Every key that an entry says it fenced is fenced.
  claim if succeeds and tail.added is some(entry) {
    every key in entry.fenced_keys.value { tail.fences.get(key.id) is some(some(_)) }
  }

  // A new fence comes with its reset's entry, which names the key.
  claim every id: Text {
    if succeeds
        and tail.fences.get(id) is some(some(fence))
        and (old tail.fences).get(id) != some(some(fence)) {
      tail.added is some(entry)
        and entry.reset_by is not none
        and entry.number == fence.entry_number
        and arbiter.names(entry.fenced_keys.value, id)
    }
  }

  // No update that adds an entry lifts a fence or replaces one. An undo lifts its own afterwards.
  claim every id: Text {
    if succeeds and tail.added is not none and (old tail.fences).get(id) is some(some(fence)) {
      tail.fences.get(id) == some(some(fence))
    }
  }

  if tail.added is not none { fail error.other("a history was loaded with a new entry") }
  change(edit tail)
}
