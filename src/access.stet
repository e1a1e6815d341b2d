// What happens when a process reads or writes a page that it maps.
part of machine

pub type Operation = read | write
pub type Outcome = succeeds | copies | faults

// An outcome, with the reason for it.
pub table Verdict | outcome: Outcome {
  allowed         | :succeeds
  last_mapper     | :succeeds
  must_copy       | :copies
  out_of_memory   | :faults
  write_protected | :faults
  write_forbidden | :faults
  all_forbidden   | :faults
}

table judge(
  operation: Operation,
  access: Access,
  has_other_entries: Bool,
  has_free_page: Bool,
) -> Verdict {
  _      | :no_access     | _     | _     => :all_forbidden
  :read  | _              | _     | _     => :allowed
  :write | :writable      | _     | _     => :allowed
  :write | :shared_write  | _     | _     => :allowed
  :write | :read_only     | _     | _     => :write_forbidden
  :write | :copy_on_write | false | _     => :last_mapper
  :write | :copy_on_write | true  | true  => :must_copy
  :write | :copy_on_write | true  | false => :out_of_memory
}

// The lowest physical page that nobody maps.
pub fn Machine.free_page(self) -> Page? {
  claim if result is some(page) {
    page < @page_count and not @is_mapped(page) and every lower in 0..page { @is_mapped(lower) }
  }

  claim if result is none {
    every page in 0..@page_count { @is_mapped(page) }
  }

  @users().find_where(users => users is :nobody)
}

pub fn Machine.verdict(self, place: Place, operation: Operation) -> Verdict {
  require @mappings.has(place)

  // Only a write to a copy-on-write page that another entry maps needs a copy.
  spec mapping = @mappings[place]
  spec needs_copy = operation is :write
    and mapping.current_access() is :copy_on_write
    and any other, theirs in @mappings { other != place and theirs.page == mapping.page }
  spec is_full = every page in 0..@page_count { @is_mapped(page) }
  claim (result.outcome is :copies) == (needs_copy and not is_full)

  // Nothing faults without a cause.
  claim (result.outcome is :faults)
    == (mapping.current_access() is :no_access
      or (operation is :write and mapping.current_access() is :read_only)
      or (needs_copy and is_full))

  // A protected entry can always be read, and never written.
  claim if mapping.is_protected {
    result == if operation is :read { Verdict.allowed } else { :write_protected }
  }

  if operation is :write and @mappings[place].is_protected { return :write_protected }
  judge(operation, @mappings[place].access, @has_other_entries(place), @free_page() is not none)
}

// Writes to the page at this place, as far as the tables can show it.
pub fn Machine.write(edit self, place: Place) -> Verdict {
  require @mappings.has(place)

  // It does what `verdict` said that it would.
  claim result == (old self).verdict(place, :write)
  claim if result.outcome is :faults { identical(self, old self) }
  claim if result.outcome is not :faults and (old @mappings)[place].access is not :shared_write {
    @mappings[place].current_access() is :writable
  }

  claim (result.outcome is :copies) == (@mappings[place].page != (old @mappings)[place].page)

  // Memory that's written in place stays as it is, so whoever shares it goes on sharing it.
  claim if (old @mappings)[place].current_access() is :writable | :shared_write {
    result.outcome is :succeeds and identical(self, old self)
  }

  // A write that's forbidden never happens, and nobody else sees one to a copy-on-write page.
  claim if (old @mappings)[place].is_protected { result.outcome is :faults }
  claim if (old @mappings)[place].access is :read_only | :no_access { result.outcome is :faults }
  claim if (old @mappings)[place].access is :copy_on_write and result.outcome is not :faults {
    every other, mapping in @mappings { other == place or mapping.page != @mappings[place].page }
  }

  claim if result.outcome is :copies { @mappings[place].page == (old self).free_page() }

  claim every other: Place { other == place or @entry(other) == (old self).entry(other) }
  claim @mappings[place].label == (old @mappings)[place].label
  claim identical(@names, old @names) and @shape == old @shape and @page_count == old @page_count

  verdict = @verdict(place, :write)
  if verdict is not :must_copy | :last_mapper { return verdict }

  page = if verdict.outcome is :copies {
    @free_page() else panic("a copy is only promised when a page is free")
  } else {
    @mappings[place].page
  }

  @mappings[place] = Mapping { ..@mappings[place], page, access: :writable }
  @accesses = accesses_of(@mappings)
  verdict
}
