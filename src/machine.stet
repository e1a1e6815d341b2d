// A snapshot of a machine: its processes, their tables, and the physical pages that those lead to.
part access, change, fork, fork_proofs, protection, sharing

import ./patch { Patch }
import ./shape { Route, Shape }

pub type Pid = Size
pub type Page = Size  // the number of a physical page
pub type PageCount = Int where 1 <= it <= 65_536

pub table Access | word: Str {
  read_only      | "read-only"
  writable       | "writable"
  shared_write   | "shared-write"
  copy_on_write  | "copy-on-write"
  no_access      | "no-access"
}

// Where an entry is: whose tables it's in, and the indexes that lead to it.
pub data Place { pid: Pid, route: Route }

// An entry in a table of the last level. `label` says what the process keeps there.
// A protected entry is read-only, and its `access` is the one that lifting the protection restores.
pub data Mapping { page: Page, access: Access, label: Text, is_protected: Bool = false }
  // Only writing is ever protected, so protection never opens a no-access entry to reads.
  where not is_protected or access is :writable | :shared_write | :copy_on_write

// What the entry allows now. This is the access that a student sees.
pub fn Mapping.current_access(self) -> Access {
  if @is_protected { :read_only } else { @access }
}

pub type Entry = empty | table | page(Mapping)

// Where following a route ends. `table` means that the route is too short to reach a page.
pub type Lookup = stopped(level: Size) | table | page(Mapping)

pub table Refusal | message: Str {
  pid_taken       | "another process has that pid"
  no_process      | "there's no such process"
  no_page         | "the machine has no such physical page"
  already_mapped  | "the process maps that address already"
  mixed_writes    | "a physical page can't be both writable and copy-on-write"
  mixed_sharing   | "a physical page can't be both shared-write and copy-on-write"
}

// Tables are mostly empty, so only the entries in use are stored, each under its place. `tables`
// has those that lead to another table, and `mappings` those that lead to a page.
pub type Machine {
  pub readonly shape: Shape,
  pub readonly page_count: PageCount,
  pub readonly names: Map<Pid, Text> = Map(),
  pub readonly tables: Set<Place> = Set(),
  pub readonly mappings: Map<Place, Mapping> = Map(),
  // Each way that each page is mapped, so that `map` needn't search the mappings.
  accesses: Set<(Page, Access)> = Set(),
}
  // Only the last level maps pages, and only pages that exist, for processes that exist.
  claim every place, mapping in @mappings {
    @shape.is_whole_route(place.route) and mapping.page < @page_count and @names.has(place.pid)
  }
  claim every place in @tables { place.route.size < @shape.depth() and @names.has(place.pid) }
  // Every mapping can be reached from its process's top table.
  claim every place, _ in @mappings {
    every level in 0..place.route.size - 1 { @tables.has(place.at_level(level)) }
  }
  // No entry can write in place to a page that another holds as copy-on-write.
  claim every _, writer in @mappings {
    every _, holder in @mappings { not overwrites(writer, holder) }
  }
  claim lists_accesses(@accesses, @mappings)

// Whether a write through one entry would change what another holds as its private copy.
pub spec fn overwrites(writer: Mapping, holder: Mapping) -> Bool {
  writer.page == holder.page
    and writer.access is :writable | :shared_write
    and holder.access is :copy_on_write
}

spec fn lists_accesses(accesses: Set<(Page, Access)>, mappings: Map<Place, Mapping>) -> Bool {
  (every _, mapping in mappings { accesses.has((mapping.page, mapping.access)) })
    and every pair in accesses {
      any _, mapping in mappings { mapping.page == pair.0 and mapping.access == pair.1 }
    }
}

fn accesses_of(mappings: Map<Place, Mapping>) -> Set<(Page, Access)> {
  claim lists_accesses(result, mappings)

  var accesses = Set<(Page, Access)>()
  for _, mapping in mappings { accesses.add((mapping.page, mapping.access)) }
  accesses
}

// Why one page can't be mapped in both of these ways.
table clash(first: Access, second: Access) -> Refusal? {
  :writable      | :copy_on_write => :mixed_writes
  :copy_on_write | :writable      => :mixed_writes
  :shared_write  | :copy_on_write => :mixed_sharing
  :copy_on_write | :shared_write  => :mixed_sharing
  _              | _              => none
}

// Pages are shown in hex, so that they can be recognized in a physical address.
pub fn page_text(page: Page) -> Text { "0x{page.hex(2)}" }

// The place of the entry that this route passes through at a level.
pub fn Place.at_level(self, level: Size) -> Place {
  require level < @route.size

  claim result.pid == @pid and result.route == @route[..level + 1]

  Place { pid: @pid, route: @route[..level + 1] }
}

// Whether a lookup of `target` passes through this place before it gets there.
pub spec fn Place.is_above(self, target: Place) -> Bool {
  0 < @route.size < target.route.size and self == target.at_level(@route.size - 1)
}

pub fn Machine.new(shape: Shape, page_count: PageCount) -> Machine {
  claim result.shape == shape and result.page_count == page_count
  claim result.names.is_empty() and result.tables.is_empty() and result.mappings.is_empty()

  Machine { shape, page_count }
}

pub fn Machine.add_process(edit self, pid: Pid, name: Str) {
  claim fails == (old @names).has(pid)
  claim if fails { identical(self, old self) } else { @names.get(pid) == name }
  claim every other: Pid { other == pid or @names.get(other) == (old @names).get(other) }
  claim identical(self, Machine { ..old self, names: @names })

  if @names.has(pid) { fail Refusal.pid_taken }
  @names[pid] = name
}

// Maps a page, and makes any tables that are missing on the way to it.
pub fn Machine.map(edit self, place: Place, take mapping: Mapping) {
  require @shape.is_whole_route(place.route)

  // It's refused only for a cause, and then nothing changes.
  claim fails
    == (not (old @names).has(place.pid)
      or mapping.page >= @page_count
      or (old @mappings).has(place)
      or any _, other in old @mappings { overwrites(mapping, other) or overwrites(other, mapping) })
  claim if fails { identical(self, old self) }

  // It stores the mapping, and changes only the entries that lead there.
  claim if succeeds {
    @entry(place) == :page(mapping) and @look_up(place) == :page(mapping)
  }

  claim if succeeds {
    every other: Place {
      other == place
        or @entry(other)
          == if other.is_above(place) { Entry.table } else { (old self).entry(other) }
    }
  }

  claim identical(@names, old @names) and @shape == old @shape and @page_count == old @page_count

  if not @names.has(place.pid) { fail Refusal.no_process }
  if mapping.page >= @page_count { fail Refusal.no_page }
  if @mappings.has(place) { fail Refusal.already_mapped }
  for access in Access.all {
    if clash(mapping.access, access) is some(refusal) and @accesses.has((mapping.page, access)) {
      fail refusal
    }
  }

  for level in 0..place.route.size - 1 {
    invariant every other: Place {
      @tables.has(other)
        == ((old @tables).has(other) or (other.is_above(place) and other.route.size <= level))
    }

    @tables.add(place.at_level(level))
  }

  @accesses.add((mapping.page, mapping.access))
  @mappings[place] = mapping
}

// What a table holds at this place. Both the screen and `look_up` read the tables through this.
pub fn Machine.entry(self, place: Place) -> Entry {
  claim match result {
    :page(mapping) => @mappings.get(place) == mapping and not @tables.has(place)
    :table => @tables.has(place) and not @mappings.has(place)
    :empty => not @tables.has(place) and not @mappings.has(place)
  }

  if @mappings.get(place) is some(mapping) { return :page(mapping) }
  if @tables.has(place) { :table } else { :empty }
}

// Follows a route down from the process's top table, one entry at a time.
pub fn Machine.look_up(self, place: Place) -> Lookup {
  require place.route.size <= @shape.depth()

  // It finds a page exactly when one is mapped there, and it finds that page.
  claim (result is :page(_)) == @mappings.has(place)
  claim if result is :page(mapping) { @entry(place) == :page(mapping) }

  // It stops at the first empty entry, and at no other.
  claim if result is :stopped(level) {
    level < place.route.size
      and @entry(place.at_level(level)) is :empty
      and every above in 0..level { @entry(place.at_level(above)) is :table }
  }

  claim if result is :table {
    place.route.size < @shape.depth()
      and every level in 0..place.route.size { @entry(place.at_level(level)) is :table }
  }

  for level in 0..place.route.size {
    match @entry(place.at_level(level)) {
      :empty => return :stopped(level)
      :table => {}
      :page(mapping) => return :page(mapping)
    }
  }

  :table
}

// Every entry through which this process maps a page, by rising address.
pub fn Machine.places_of(self, pid: Pid) -> List<Place> {
  claim every place in result { place.pid == pid and @mappings.has(place) }
  claim every place, _ in @mappings { place.pid != pid or result.has(place) }
  claim result.size == @mappings.count((place, _) => place.pid == pid)
  claim every at in 1..result.size {
    @shape.address(result[at - 1].route) <= @shape.address(result[at].route)
  }

  var places = @mappings.filter((place, _) => place.pid == pid).keys()
  places.sort_by_int(place => @shape.address(place.route))
  places
}
