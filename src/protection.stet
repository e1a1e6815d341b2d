// Taking away a process's right to write through one entry, and giving it back.
part of machine

// Whether the entry allows writes, or would if its protection were lifted.
pub fn Mapping.has_writing(self) -> Bool { @access is :writable | :shared_write | :copy_on_write }

// Protects the entry at this place, or lifts its protection if it has one.
pub fn Machine.switch_protection(edit self, place: Place) {
  require @mappings.has(place), @mappings[place].has_writing()

  mapping = @mappings[place]
  @mappings[place] = Mapping { ..mapping, is_protected: not mapping.is_protected }
}
