import ./machine { Verdict }
import ./snapshot

test "a seed always gives the same machine, and another seed gives another" {
  expect from_seed(1) == from_seed(1) and from_seed(1) != from_seed(2)
}

test "every seed shows each way that a write can go, with memory to spare" (seed: Int) {
  invented = from_seed(seed)
  verdicts = invented.mappings.keys().map(place => invented.verdict(place, :write))
  for verdict in Verdict.all {
    expect verdicts.has(verdict) == (verdict is not :out_of_memory | :write_protected)
  }
}

test "every seed has the teaching shape, a shared library and buffer, and children" (seed: Int) {
  invented = from_seed(seed)
  expect invented.shape == Shape { levels: [3, 3, 3, 3], offset_bits: 12 }
  expect invented.page_count == 64 and invented.pages_in_use() < 64
  expect invented.names.values().any(name => name.ends_with(" child"))

  users = invented.users()
  for label in ["libc code", "shared buffer"] {
    labeled = invented.mappings.values().filter(mapping => mapping.label == label)
    expect not labeled.is_empty() and labeled.all(mapping => users[mapping.page] is :several)
  }
}

test "the shared buffer's writers, and nobody else, have it shared-write" (seed: Int) {
  mappings = from_seed(seed).mappings.values()
  expect mappings.any(mapping => mapping.access is :shared_write)
  for mapping in mappings {
    writes_buffer = mapping.label == "shared buffer" and mapping.access is not :read_only
    expect (mapping.access is :shared_write) == writes_buffer
  }
}

test "an invented machine can be printed and loaded" (seed: Int) {
  invented = from_seed(seed)
  expect snapshot.parse(snapshot.format(invented)) == invented
}
