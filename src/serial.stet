// Serial number arithmetic on 32-bit versions, as in RFC 1982.

pub type Version = u32

// Where one version stands, seen from another.
pub type Order = same | newer | undecidable | older

const half_the_space = 1 << 31

// Returns how many steps forward lead from one version to the other, wrapping around if need be.
pub fn distance(from: Version, to: Version) -> u32 {
  claim result == spec_distance(from, to)

  to -% from
}

pub fn compare(current: Version, offered: Version) -> Order {
  claim (result is :newer) == precedes(current, offered)
  claim (result is :older) == precedes(offered, current)
  claim (result is :same) == (current == offered)
  claim (result is :undecidable) == are_opposite(current, offered)

  steps = distance(current, offered)
  if steps == 0 { return :same }
  if steps == half_the_space { return :undecidable }
  if steps < half_the_space { :newer } else { :older }
}

// ## The spec's terms
// These are for claims. They share nothing with the code above, so that one slip can't change both.

spec fn spec_distance(a: Version, b: Version) -> Int { (Int(b) - Int(a)).floor_mod(4_294_967_296) }

pub spec fn precedes(a: Version, b: Version) -> Bool { 0 < spec_distance(a, b) < 2_147_483_648 }

pub spec fn are_opposite(a: Version, b: Version) -> Bool { spec_distance(a, b) == 2_147_483_648 }

// Two instances of a service can never keep overwriting each other with the same two versions.
pub proof fn is_antisymmetric(a: Version, b: Version) {
  claim not (compare(a, b) is :newer and compare(b, a) is :newer)
  claim not (compare(a, b) is :older and compare(b, a) is :older)
}

// A service that counts up by one never gets stuck, and its last version can't come back.
pub proof fn counting_up_always_works(version: Version) {
  claim compare(version, version +% 1) is :newer
  claim compare(version +% 1, version) is :older
}
