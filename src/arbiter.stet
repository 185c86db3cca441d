// Decides what goes into a service's history. Everything here works on plain values, which
// history.stet loads and saves.
import error
import json { Json }
import sql { Row }
import ./serial { Version }

// The arbiter doesn't interpret an endpoint, so it may be a URL, a host and port, or anything else.
pub type Endpoint = Text
  where 1 <= it.size <= 1_000 and it.bytes.all(byte => byte is '!'..='~'),
    "must be 1 to 1000 ASCII characters, with no spaces"

pub type Endpoints = List<Endpoint> where it.size <= 250, "can't be more than 250"

pub data Announcement is Json { version: Version, endpoints: Endpoints }

// One of a service's keys. Labels may repeat, so the id is shown too. It's no part of the secret.
pub data Key is Row { id: Text, label: Text }
pub Key is Json

// A history's entries are numbered from 1, since versions wrap around and can't order them.
// Only a reset's entry has `reset_by`, which is the engineer's name, `reset_reason` and any
// `fenced_keys`. Only an announced one has a key, unless it's from before keys were recorded.
pub data Entry is Row {
  number: Int,
  version: Version,
  endpoints: json.AsText<List<Text>>,
  key_id: Text? = none,
  key_label: Text? = none,
  reset_by: Text? = none,
  reset_reason: Text? = none,
  fenced_keys: json.AsText<List<Key>> = json.AsText<List<Key>>([]),
}

// An entry without the keys that it fenced, of which there may be 1,000. Read this instead of an
// Entry unless you're saving it or showing all of it.
pub data EntrySummary is Row {
  number: Int,
  version: Version,
  endpoints: json.AsText<List<Text>>,
  key_id: Text?,
  is_reset: Bool,
}

// The number and version of a history's last entry.
pub data Current is Row { number: Int, version: Version }

// Stops a key from announcing. It's known by the entry of the reset that made it.
pub data Fence is Row { entry_number: Int }

// The end of a history, which is all that an update depends on. `current` is none until the history
// has an entry, and `added` is none until an update adds one. `fences` has the id of each key that
// the update is about, with that key's fence if it has one.
pub data Tail { current: Current? = none, added: Entry? = none, fences: Map<Text, Fence?> = Map() }

pub table Reason | explanation: Literal {
  duplicate      | "It's the same version."
  stale          | "It's older: the version on record is less than 2^31 ahead of it."
  undecidable    | "The two are exactly 2^31 apart, so neither is newer."
  fenced         | "The key is fenced, so its announcements aren't judged."
}

pub Reason is Row

pub data Refusal { reason: Reason, current: Current, fence: Fence? = none }

// Adds the announcement to the history, or else returns why it's refused.
pub fn Tail.announce(edit self, key: Key, offered: Announcement) -> Refusal? {
  spec is_fenced = (old @fences).get(key.id) != some(none)

  // A fenced key is refused as that, whatever its version, and no other key is.
  claim is_fenced == (result is some(refusal) and refusal.reason is :fenced)

  // Otherwise the first announcement is accepted, and after that exactly those that are newer.
  claim if not is_fenced {
    (result is none) == match old @current {
      some(current) => serial.precedes(current.version, offered.version)
      none => true
    }
  }

  claim if result is none {
    @added is some(entry)
      and entry.version == offered.version
      and entry.endpoints.value == offered.endpoints
      and entry.key_id == some(key.id)
      and entry.key_label == some(key.label)
      and entry.reset_by is none
      and entry.reset_reason is none
      and entry.fenced_keys.value.is_empty()
      and identical(@fences, old @fences)
  }

  claim if result is some(refusal) {
    identical(self, old self)
      and @current == some(refusal.current)
      and @fences.get(key.id) == some(refusal.fence)
  }

  claim if result is some(refusal) and not is_fenced {
    (refusal.reason is :duplicate) == (offered.version == refusal.current.version)
      and (refusal.reason is :stale) == serial.precedes(offered.version, refusal.current.version)
      and (refusal.reason is :undecidable)
        == serial.are_opposite(refusal.current.version, offered.version)
  }

  if @fence_on(key.id) is some(fence) {
    current = @current else panic("a fence comes with an entry")
    return Refusal { reason: :fenced, current, fence }
  }

  if @current is some(current)
      and reason_to_refuse(current.version, offered.version) is some(reason) {
    return Refusal { reason, current }
  }

  @append(Entry { ..@next_entry(offered), key_id: key.id, key_label: key.label })
  none
}

fn reason_to_refuse(current: Version, offered: Version) -> Reason? {
  match serial.compare(current, offered) {
    :newer => none
    :same => :duplicate
    :older => :stale
    :undecidable => :undecidable
  }
}

pub type Justification = Text
  where not it.is_blank() and it.char_count() <= 1_000, "must have 1 to 1000 characters"

// The entries that an engineer hasn't seen. They come `after` the last one on their form, which is
// 0 if it had none, and go `up_to` the history's last. An entry is excused if it was announced by a
// key that their reset fences, or a leftover could block its own fencing.
pub data Unseen { after: Int, up_to: Int, are_all_excused: Bool }

pub data Reset {
  unseen: Unseen,
  content: Announcement,
  engineer_name: Text,
  reason: Justification,
  keys_to_fence: List<Key>,
}

// Adds the reset to the history, whether or not its version is newer, and fences its keys.
pub fn Tail.reset(edit self, reset: Reset) {
  claim succeeds
    == (reset.unseen.are_all_excused
      and 0 <= reset.unseen.after <= reset.unseen.up_to
      and match old @current {
        some(current) =>
          reset.unseen.up_to == current.number and reset.content.version != current.version
        none => reset.unseen.up_to == 0
      })

  claim if succeeds {
    @added is some(entry)
      and entry.version == reset.content.version
      and entry.endpoints.value == reset.content.endpoints
      and entry.reset_by == some(reset.engineer_name)
      and entry.reset_reason == some(reset.reason)
      and entry.fenced_keys.value == reset.keys_to_fence
  }

  // Each of its keys that had no fence gets this entry's, and every other key is left as it was.
  claim every id: Text {
    if succeeds {
      @fences.get(id)
        == if (old @fences).get(id) == some(none) and names(reset.keys_to_fence, id) {
          some(some(Fence { entry_number: @last_number() }))
        } else {
          (old @fences).get(id)
        }
    }
  }

  claim if fails { identical(self, old self) }

  // Otherwise a form that was left open, or sent twice, could undo later announcements.
  Unseen { after, up_to, are_all_excused } = reset.unseen
  fits_this_history = 0 <= after <= up_to and up_to == @last_number()
  if not (are_all_excused and fits_this_history) { fail history_changed() }

  if @current?.version == reset.content.version {
    fail error.conflict("That's already the current version. Choose another.")
  }

  @append(Entry {
    ..@next_entry(reset.content),
    reset_by: reset.engineer_name,
    reset_reason: reset.reason,
    fenced_keys: json.AsText(reset.keys_to_fence),
  })

  fence = Fence { entry_number: @last_number() }
  for key in reset.keys_to_fence {
    if @fence_on(key.id) is none { @fences[key.id] = fence }
  }
}

pub fn history_changed() -> error.Error {
  error.conflict(
    "The history has changed since you opened the form. Check it, and try again.",
    code: "history_changed",
  )
}

pub spec fn names(keys: [Key], id: Str) -> Bool {
  any key in keys { key.id == id }
}

// Returns why an entry can't be undone, or none if it can. It decides both whether the entry has an
// Undo button, and what pressing that does.
pub fn reason_not_to_undo(number: Int, is_last: Bool, is_reset: Bool) -> Literal? {
  claim (result is none) == (is_last and is_reset and number >= 2)

  if not is_last { return "is no longer the last, so it can't be undone" }
  if not is_reset { return "isn't a reset, so it can't be undone" }
  if number < 2 { return "is the first, so there's nothing to go back to" }
  none
}

// Returns the reset that undoes the entry with this number. `newest` is the end of the history,
// newest first, with at least two entries if it has that many.
pub fn undo_of(number: Int, newest: [EntrySummary], engineer_name: Str) -> Reset {
  // Only the last entry can be undone, and it can be if it's a reset that has one before it.
  claim succeeds
    == (newest.size >= 2 and number >= 2 and newest[0].number == number and newest[0].is_reset)

  claim if succeeds {
    result.content.version == newest[1].version
      and result.content.endpoints == newest[1].endpoints.value
      and result.engineer_name == engineer_name
      and result.reason == "Undo of entry {number}"
  }

  // It fences nothing, and excuses no entry after the undone one, so `Tail.reset` overrides none.
  claim if succeeds {
    result.unseen == Unseen { after: number, up_to: number, are_all_excused: true }
      and result.keys_to_fence.is_empty()
  }

  undone = newest.first() else fail no_such_entry(number)
  if not (1 <= number <= undone.number) { fail no_such_entry(number) }
  if reason_not_to_undo(number, is_last: number == undone.number, undone.is_reset) is some(reason) {
    fail error.conflict("Entry {number} {reason}.")
  }

  earlier = newest.get(1) else fail no_such_entry(number - 1)
  endpoints = earlier.endpoints.value.map(saved => {
    Endpoint.of(saved) else panic("an entry's endpoints were checked before it was saved")
  })

  Reset {
    unseen: Unseen { after: number, up_to: number, are_all_excused: true },
    content: Announcement { version: earlier.version, endpoints },
    engineer_name,
    reason: "Undo of entry {number}",
    keys_to_fence: [],
  }
}

fn no_such_entry(number: Int) -> error.Error {
  error.conflict("This service has no entry {number}.")
}

// Lifts the fence of each of these keys that has one. `seen` is the fence that the engineer meant.
pub fn Tail.lift(edit self, key_ids: [Text], seen: Fence) {
  claim fails == any id in key_ids { (old @fences).get(id) is some(some(fence)) and fence != seen }
  claim if fails { identical(self, old self) }
  claim if succeeds {
    every id in key_ids { @fences.get(id) == some(none) }
  }

  claim every other: Text {
    if not key_ids.has(other) { @fences.get(other) == (old @fences).get(other) }
  }

  claim @current == old @current and @added == old @added

  if key_ids.any(id => @fence_on(id) is some(fence) and fence != seen) {
    fail error.conflict(
      "Another reset has fenced this key since you opened the page. Check it, and try again."
    )
  }

  for id in key_ids { @fences[id] = none }
}

fn Tail.fence_on(self, key_id: Str) -> Fence? {
  @fences.get(key_id) else panic("an update's keys are loaded with its tail")
}

pub fn Tail.last_number(self) -> Int { @current?.number else 0 }

fn Tail.next_entry(self, content: Announcement) -> Entry {
  endpoints = json.AsText<List<Text>>(content.endpoints)
  Entry { number: @last_number() + 1, version: content.version, endpoints }
}

fn Tail.append(edit self, take entry: Entry) {
  @current = Current { number: entry.number, version: entry.version }
  @added = entry
}
