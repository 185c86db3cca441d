// Decides what goes into a service's history. Everything here works on plain values, which
// history.stet loads and saves.
import json { Json }
import sql { Row }
import ./serial { Version }

// The arbiter doesn't interpret an endpoint, so it may be a URL, a host and port, or anything else.
pub type Endpoint = Text
  where 1 <= it.size <= 1_000 and it.bytes.all(byte => byte is '!'..='~'),
    "must be 1 to 1000 ASCII characters, with no spaces"

pub type Endpoints = List<Endpoint> where it.size <= 250, "can't be more than 250"

pub data Announcement is Json { version: Version, endpoints: Endpoints }

// A history's entries are numbered from 1, since versions wrap around and can't order them.
pub data Entry is Row { number: Int, version: Version, endpoints: json.AsText<List<Text>> }

// The number and version of a history's last entry.
pub data Current is Row { number: Int, version: Version }

// The end of a history, which is all that an update depends on. `current` is none until the history
// has an entry, and `added` is none until an update adds one.
pub data Tail { current: Current? = none, added: Entry? = none }

pub table Reason | explanation: Literal {
  duplicate      | "It's the same version."
  stale          | "It's older: the version on record is less than 2^31 ahead of it."
  undecidable    | "The two are exactly 2^31 apart, so neither is newer."
}

pub Reason is Row

pub data Refusal { reason: Reason, current: Current }

// Adds the announcement to the history, or else returns why it's refused.
pub fn Tail.announce(edit self, offered: Announcement) -> Refusal? {
  // The first announcement is accepted, and after that exactly those that are newer.
  claim (result is none) == match old @current {
    some(current) => serial.precedes(current.version, offered.version)
    none => true
  }

  claim if result is none {
    @added is some(entry)
      and entry.version == offered.version
      and entry.endpoints.value == offered.endpoints
  }

  claim if result is some(refusal) {
    identical(self, old self)
      and @current == some(refusal.current)
      and (refusal.reason is :duplicate) == (offered.version == refusal.current.version)
      and (refusal.reason is :stale) == serial.precedes(offered.version, refusal.current.version)
      and (refusal.reason is :undecidable)
        == serial.are_opposite(refusal.current.version, offered.version)
  }

  if @current is some(current)
      and reason_to_refuse(current.version, offered.version) is some(reason) {
    return Refusal { reason, current }
  }

  @append(offered)
  none
}

fn reason_to_refuse(current: Version, offered: Version) -> Reason? {
  match serial.compare(current, offered) {
    :newer => none
    :same => :duplicate
    :older => :stale
    :undecidable => :undecidable
  }
}

fn Tail.append(edit self, content: Announcement) {
  number = (@current?.number else 0) + 1
  @current = Current { number, version: content.version }
  endpoints = json.AsText<List<Text>>(content.endpoints)
  @added = Entry { number, version: content.version, endpoints }
}
