// How a machine differs from an earlier one, which is all that's kept to undo a step.
part of machine

// `before` is the whole of the earlier machine. It's only for proofs, so it takes no memory.
pub type Change {
  pub readonly before: ProofOnly<Machine>,
  names: Patch<MapEntry<Pid, Text>>,
  tables: Patch<Place>,
  mappings: Patch<MapEntry<Place, Mapping>>,
}

// Whether the two have the same processes, tables and mappings, and in the same order.
pub spec fn Machine.is_same_as(self, other: Machine) -> Bool {
  @shape == other.shape
    and @page_count == other.page_count
    and identical(@names.entry_list(), other.names.entry_list())
    and identical(@tables.keys(), other.tables.keys())
    and identical(@mappings.entry_list(), other.mappings.entry_list())
}

// Whether this is the change that turned `before` into `after`.
pub spec fn Change.led_to(self, after: Machine) -> Bool {
  @before.shape == after.shape
    and @before.page_count == after.page_count
    and identical(@names.applied_to(after.names.entry_list()), @before.names.entry_list())
    and identical(@tables.applied_to(after.tables.keys()), @before.tables.keys())
    and identical(@mappings.applied_to(after.mappings.entry_list()), @before.mappings.entry_list())
}

pub fn Machine.change_since(self, before: Machine) -> Change {
  proved require @shape == before.shape and @page_count == before.page_count

  claim identical(result.before, before) and result.led_to(self)

  Change {
    before: proof_only(before),
    names: patch.between_maps(before.names, @names),
    tables: patch.between_sets(before.tables, @tables),
    mappings: patch.between_maps(before.mappings, @mappings),
  }
}

pub fn Machine.reverted(self, change: Change) -> Machine {
  proved require change.led_to(self)

  claim result.is_same_as(change.before)

  mappings = patch.earlier_map(@mappings, change.mappings, proof_only(change.before.mappings))
  Machine {
    shape: copy @shape,
    page_count: @page_count,
    names: patch.earlier_map(@names, change.names, proof_only(change.before.names)),
    tables: patch.earlier_set(@tables, change.tables, proof_only(change.before.tables)),
    accesses: accesses_of(mappings),
    mappings,
  }
}
