fn empty() -> Tail { Tail { fences: Map.of_pairs([(ci().id, none)]) } }

fn at(version: Version) -> Tail { Tail { ..empty(), current: Current { number: 4, version } } }

fn ci() -> Key { Key { id: "1", label: "ci" } }

fn offer(version: Version) -> Announcement { Announcement { version, endpoints: ["10.0.0.1:80"] } }

test "the first announcement may have any version" (version: u32) {
  var tail = empty()
  expect tail.announce(ci(), offer(version)) is none
  expect tail.added is some(entry) and entry.number == 1 and entry.version == version
}

test "a version that has wrapped around becomes the current one" {
  var tail = at(4_294_967_295)
  expect tail.announce(ci(), offer(0)) is none
  expect tail.current == Current { number: 5, version: 0 }
}

test "each refusal has its reason, and changes nothing" {
  var tail = at(10)
  expect tail.announce(ci(), offer(10))?.reason == :duplicate
  expect tail.announce(ci(), offer(9))?.reason == :stale
  expect tail.announce(ci(), offer(2_147_483_658))?.reason == :undecidable
  expect tail.announce(ci(), offer(2_147_483_659))?.reason == :stale
  expect tail == at(10)
}
