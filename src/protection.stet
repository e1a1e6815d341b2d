// Taking away a process's right to write through one entry, and giving it back.
part of machine

// Whether the entry allows writes, or would if its protection were lifted.
pub fn Mapping.has_writing(self) -> Bool { @access is :writable | :shared_write | :copy_on_write }

// Whether this machine is `before` with one entry's protection switched, and nothing else changed.
pub spec fn Machine.is_switch_of(self, before: Machine, place: Place) -> Bool {
  @shape == before.shape
    and @page_count == before.page_count
    and identical(@names, before.names)
    and (every other: Place { other == place or @entry(other) == before.entry(other) })
    and before.mappings.get(place) is some(was)
    and @mappings.get(place) is some(now)
    and now.is_protected != was.is_protected
    and (now.page, now.access, now.label) == (was.page, was.access, was.label)
}

// Protects the entry at this place, or lifts its protection if it has one.
pub fn Machine.switch_protection(edit self, place: Place) {
  require @mappings.has(place), @mappings[place].has_writing()

  claim @is_switch_of(old self, place)

  // It takes no page, frees none, and leaves every address on the page where it was.
  claim every page: Page { @is_mapped(page) == (old self).is_mapped(page) }
  claim every at: Place { @mappings.get(at)?.page == (old @mappings).get(at)?.page }
  claim identical(@tables, old @tables)

  mapping = @mappings[place]
  @mappings[place] = Mapping { ..mapping, is_protected: not mapping.is_protected }
}
