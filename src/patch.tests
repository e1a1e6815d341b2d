type Few = Int where 0 <= it < 6

test "a patch gives back any earlier map, in its order" (
  earlier: Map<Few, Bool>,
  later: Map<Few, Bool>,
) {
  restored = earlier_map(later, between_maps(earlier, later), proof_only(earlier))
  expect restored.entry_list() == earlier.entry_list()
}

test "a patch gives back any earlier set, in its order" (earlier: Set<Few>, later: Set<Few>) {
  restored = earlier_set(later, between_sets(earlier, later), proof_only(earlier))
  expect restored.keys() == earlier.keys()
}

type Number = Int where 0 <= it < 100
type Step = replace(Number) | remove(Number) | add(u8)

test "a patch has at most two pieces for each edit, and one more" (steps: List<Step>) {
  earlier = Map.of(List.filled_by(100, number => number), number => (number, false))
  var later = copy earlier
  for step in steps {
    match step {
      :replace(number) => later[number] = true
      :remove(number) => later.retain((key, _) => key != number)
      :add(number) => later[100 + Int(number)] = true
    }
  }

  expect between_maps(earlier, later).pieces.size <= 2 * steps.size + 1
  expect between_sets(Set.of(earlier.keys()), Set.of(later.keys())).pieces.size
    <= 2 * steps.size + 1
}
