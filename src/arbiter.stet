// Decides what goes into a service's history. Everything here works on plain values, which
// history.stet loads and saves.
import error
import json { Json }
import sql { Row }
import ./serial { Version }

// The arbiter doesn't interpret an endpoint, so it may be a URL, a host and port, or anything else.
pub type Endpoint = Text
  where 1 <= it.size <= 1_000 and it.bytes.all(byte => byte is '!'..='~'),
    "must be 1 to 1000 ASCII characters, with no spaces"

pub type Endpoints = List<Endpoint> where it.size <= 250, "can't be more than 250"

pub data Announcement is Json { version: Version, endpoints: Endpoints }

// One of a service's keys. Labels may repeat, so the id is shown too. It's no part of the secret.
pub data Key is Row { id: Text, label: Text }

// A history's entries are numbered from 1, since versions wrap around and can't order them.
// Only a reset's entry has `reset_by`, which is the engineer's name, and `reset_reason`.
// Only an announced one has a key, unless it's from before keys were recorded.
pub data Entry is Row {
  number: Int,
  version: Version,
  endpoints: json.AsText<List<Text>>,
  key_id: Text? = none,
  key_label: Text? = none,
  reset_by: Text? = none,
  reset_reason: Text? = none,
}

// The number and version of a history's last entry.
pub data Current is Row { number: Int, version: Version }

// The end of a history, which is all that an update depends on. `current` is none until the history
// has an entry, and `added` is none until an update adds one.
pub data Tail { current: Current? = none, added: Entry? = none }

pub table Reason | explanation: Literal {
  duplicate      | "It's the same version."
  stale          | "It's older: the version on record is less than 2^31 ahead of it."
  undecidable    | "The two are exactly 2^31 apart, so neither is newer."
}

pub Reason is Row

pub data Refusal { reason: Reason, current: Current }

// Adds the announcement to the history, or else returns why it's refused.
pub fn Tail.announce(edit self, key: Key, offered: Announcement) -> Refusal? {
  // The first announcement is accepted, and after that exactly those that are newer.
  claim (result is none) == match old @current {
    some(current) => serial.precedes(current.version, offered.version)
    none => true
  }

  claim if result is none {
    @added is some(entry)
      and entry.version == offered.version
      and entry.endpoints.value == offered.endpoints
      and entry.key_id == some(key.id)
      and entry.key_label == some(key.label)
      and entry.reset_by is none
      and entry.reset_reason is none
  }

  claim if result is some(refusal) {
    identical(self, old self)
      and @current == some(refusal.current)
      and (refusal.reason is :duplicate) == (offered.version == refusal.current.version)
      and (refusal.reason is :stale) == serial.precedes(offered.version, refusal.current.version)
      and (refusal.reason is :undecidable)
        == serial.are_opposite(refusal.current.version, offered.version)
  }

  if @current is some(current)
      and reason_to_refuse(current.version, offered.version) is some(reason) {
    return Refusal { reason, current }
  }

  @append(Entry { ..@next_entry(offered), key_id: key.id, key_label: key.label })
  none
}

fn reason_to_refuse(current: Version, offered: Version) -> Reason? {
  match serial.compare(current, offered) {
    :newer => none
    :same => :duplicate
    :older => :stale
    :undecidable => :undecidable
  }
}

pub type Justification = Text
  where not it.is_blank() and it.char_count() <= 1_000, "must have 1 to 1000 characters"

// `last_entry` is the number of the last entry that the engineer saw, or 0 if there was none.
pub data Reset {
  last_entry: Int,
  content: Announcement,
  engineer_name: Text,
  reason: Justification,
}

// Adds the reset to the history, whether or not its version is newer.
pub fn Tail.reset(edit self, reset: Reset) {
  claim succeeds == match old @current {
    some(current) => reset.last_entry == current.number and reset.content.version != current.version
    none => reset.last_entry == 0
  }

  claim if succeeds {
    @added is some(entry)
      and entry.version == reset.content.version
      and entry.endpoints.value == reset.content.endpoints
      and entry.reset_by == some(reset.engineer_name)
      and entry.reset_reason == some(reset.reason)
  }

  claim if fails { identical(self, old self) }

  // Otherwise a form that was left open, or sent twice, could undo later announcements.
  if reset.last_entry != @last_number() {
    fail error.conflict(
      "The history has changed since you opened the form. Check it, and try again."
    )
  }

  if @current?.version == reset.content.version {
    fail error.conflict("That's already the current version. Choose another.")
  }

  @append(Entry {
    ..@next_entry(reset.content),
    reset_by: reset.engineer_name,
    reset_reason: reset.reason,
  })
}

fn Tail.last_number(self) -> Int { @current?.number else 0 }

fn Tail.next_entry(self, content: Announcement) -> Entry {
  endpoints = json.AsText<List<Text>>(content.endpoints)
  Entry { number: @last_number() + 1, version: content.version, endpoints }
}

fn Tail.append(edit self, take entry: Entry) {
  @current = Current { number: entry.number, version: entry.version }
  @added = entry
}
