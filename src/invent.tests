import ./machine { Verdict }
import ./snapshot

test "a seed always gives the same machine, and another seed gives another" {
  expect from_seed(1) == from_seed(1) and from_seed(1) != from_seed(2)
}

test "every seed shows each way that a write can go, with memory to spare" (seed: Int) {
  invented = from_seed(seed)
  verdicts = invented.mappings.keys().map(place => invented.verdict(place, :write))
  for verdict in Verdict.all {
    expect verdicts.has(verdict) == (verdict is not :out_of_memory)
  }
}

test "an invented machine can be printed and loaded" (seed: Int) {
  invented = from_seed(seed)
  expect snapshot.parse(snapshot.format(invented)) == invented
}
