// What it takes to get an earlier Map or Set back from a later one, in the same order. The entries
// that both have are only referred to, a run at a time, so a patch is as large as the difference.
pub type Patch<T: Key + Copy> { pieces: List<Piece<T>> = [] }

// Some of the earlier entries: a run of the later ones, by position, or one that isn't among them.
type Piece<T: Key + Copy> = kept(from: Size, to: Size) | lost(T)

// The earlier entries, given the later ones.
pub spec fn Patch.applied_to(self, later: [T]) -> [T] { joined(@pieces, later) }

spec fn joined<T: Key + Copy>(pieces: [Piece<T>], later: [T]) -> [T] {
  last = pieces.last() else return []
  joined(pieces[..pieces.size - 1], later) + match last {
    :kept(from, to) => if from <= to <= later.size { later[from..to] } else { [] }
    :lost(entry) => [entry]
  }
}

fn Patch.keep(edit self, at: Size) {
  claim every later: [T] {
    if at < later.size {
      identical(@applied_to(later), (old self).applied_to(later) + [later[at]])
    }
  }

  if @pieces.last() is some(:kept(from, to)) and from <= to and to == at {
    @pieces[@pieces.size - 1] = :kept(from, at + 1)
  } else {
    @pieces.push(:kept(at, at + 1))
  }
}

pub fn between_maps<K: Key + Copy, V: Key + Copy>(
  earlier: Map<K, V>,
  later: Map<K, V>,
) -> Patch<MapEntry<K, V>> {
  claim identical(result.applied_to(later.entry_list()), earlier.entry_list())

  var patch = Patch<MapEntry<K, V>> {}
  for done in 0..earlier.size {
    key = earlier.key_at(done)
    value = earlier.value_at(done)
    if later.position(key) is some(at) and later.value_at(at) == value {
      patch.keep(at)
    } else {
      patch.pieces.push(:lost(MapEntry { key, value }))
    }
  }

  patch
}

pub fn between_sets<K: Key + Copy>(earlier: Set<K>, later: Set<K>) -> Patch<K> {
  claim identical(result.applied_to(later.keys()), earlier.keys())

  var patch = Patch<K> {}
  for done in 0..earlier.size {
    key = earlier.key_at(done)
    if later.position(key) is some(at) { patch.keep(at) } else { patch.pieces.push(:lost(key)) }
  }

  patch
}

fn Patch.apply(self, later: [T]) -> List<T> {
  claim identical(result, @applied_to(later))

  var earlier = List<T>()
  for piece in @pieces {
    match piece {
      :kept(from, to) => earlier.extend(later[from..to])
      :lost(entry) => earlier.push(entry)
    }
  }

  earlier
}

// `earlier` is only named for the proof, and isn't passed.
pub fn earlier_map<K: Key + Copy + Owned, V: Key + Copy + Owned>(
  later: Map<K, V>,
  patch: Patch<MapEntry<K, V>>,
  earlier: ProofOnly<Map<K, V>>,
) -> Map<K, V> {
  proved require identical(patch.applied_to(later.entry_list()), earlier.entry_list())

  claim identical(result.entry_list(), earlier.entry_list())

  Map.of(patch.apply(later.entry_list()), entry => (entry.key, entry.value))
}

pub fn earlier_set<K: Key + Copy + Owned>(
  later: Set<K>,
  patch: Patch<K>,
  earlier: ProofOnly<Set<K>>,
) -> Set<K> {
  proved require identical(patch.applied_to(later.keys()), earlier.keys())

  claim identical(result.keys(), earlier.keys())

  Set.of(patch.apply(later.keys()))
}
