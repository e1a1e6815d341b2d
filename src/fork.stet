// Forking a process: what that would do, and doing it.
part of machine

// What a fork would do.
pub data ForkPlan {
  tables: Size,  // the tables that are copied, counting the top one
  pages_free: Size,

  // How many of the parent's entries are in each `ForkGroup`.
  turned: Size = 0,
  in_place: Size = 0,
  protected: Size = 0,
  others: Size = 0,

  pages_needed: Size = 0,         // for the child to write to all of its copy-on-write entries
  pages_needed_lifted: Size = 0,  // the same, once it has lifted all its protection
}

// Whether the question warns. The child may lift its protection, so this goes by the larger need.
pub fn ForkPlan.has_too_few_pages(self) -> Bool { @pages_needed_lifted > @pages_free }

type ForkGroup =
  | turned    // it turns copy-on-write
  | in_place  // parent and child both go on writing to its page in place
  | protected
  | other

// The one group that an entry is counted in, by its access before and after the fork.
table fork_group(is_protected: Bool, before: Access, after: Access) -> ForkGroup {
  true  | _         | _                          => :protected
  false | :writable | :copy_on_write             => :turned
  false | _         | :writable or :shared_write => :in_place
  false | _         | _                          => :other
}

// The access that parent and child both have after a fork. `with_several_entries` is the pages that
// had more than one before it. A protected entry turns like any other, or parent and child would
// share its page once they had both lifted the protection.
fn inherited(mapping: Mapping, with_several_entries: Set<Page>) -> Access {
  is_private = mapping.access is :writable and not with_several_entries.has(mapping.page)
  if is_private { :copy_on_write } else { mapping.access }
}

// The place that the same indexes lead to in another process's tables.
pub fn Place.in_process(self, pid: Pid) -> Place { Place { pid, route: @route } }

// One more than the highest pid that's running, unless that's too large for a pid.
pub fn Machine.next_pid(self) -> Pid? {
  claim (result is none) == (@names.is_empty() or @names.has(1 << 56))
  claim if result is some(next) {
    next > 0 and @names.has(next - 1) and every pid, _ in @names { pid < next }
  }

  Pid.of((@names.keys().max() else return none) + 1)
}

// Whether a fork of its process turns this entry copy-on-write.
pub spec fn Machine.turns(self, place: Place) -> Bool {
  @mappings.get(place)?.access == Access.writable and @is_alone(place)
}

pub fn Machine.plan_fork(self, parent: Pid) -> ForkPlan {
  claim result.tables == 1 + @tables.count(place => place.pid == parent)
  claim result.turned == @mappings.count((place, mapping) => {
    place.pid == parent and not mapping.is_protected and @turns(place)
  })

  claim result.in_place == @mappings.count((place, mapping) => {
    place.pid == parent
      and mapping.current_access() is :writable | :shared_write
      and not @turns(place)
  })

  claim result.protected
    == @mappings.count((place, mapping) => place.pid == parent and mapping.is_protected)
  claim result.turned + result.in_place + result.protected + result.others
    == @mappings.count((place, _) => place.pid == parent)
  claim result.pages_needed == @mappings.count((place, mapping) => {
    place.pid == parent
      and not mapping.is_protected
      and (mapping.access is :copy_on_write or @turns(place))
  })

  claim result.pages_needed_lifted == @mappings.count((place, mapping) => {
    place.pid == parent and (mapping.access is :copy_on_write or @turns(place))
  })

  claim result.pages_free
    == @page_count - range_list(0, @page_count).count(page => @is_mapped(page))

  with_several_entries = @pages_with_several_entries()
  var plan = ForkPlan {
    tables: 1 + @tables.count(place => place.pid == parent),
    pages_free: @page_count - @pages_in_use(),
  }

  for done in 0..@mappings.size {
    invariant plan.has_counted(self, parent, @mappings.entry_list()[..done])

    mapping = @mappings.value_at(done)
    if @mappings.key_at(done).pid != parent { continue }
    access = inherited(mapping, with_several_entries)
    match fork_group(mapping.is_protected, mapping.access, access) {
      :turned => plan.turned += 1
      :in_place => plan.in_place += 1
      :protected => plan.protected += 1
      :other => plan.others += 1
    }

    // The parent maps the page too, so each of these takes a copy, even if two have the same page.
    if access is :copy_on_write {
      plan.pages_needed_lifted += 1
      if not mapping.is_protected { plan.pages_needed += 1 }
    }
  }

  plan
}

// What the parent's tables, and so the child's, hold at this place of the parent's after a fork.
pub spec fn Machine.entry_after_fork(self, place: Place) -> Entry {
  if @turns(place) and @entry(place) is :page(mapping) {
    :page(Mapping { ..mapping, access: :copy_on_write })
  } else {
    @entry(place)
  }
}

// Whether this machine is `before` with one fork made, and nothing else changed.
pub spec fn Machine.is_fork_of(self, before: Machine, parent: Pid, child: Pid) -> Bool {
  @shape == before.shape
    and @page_count == before.page_count
    and @names.has(child)
    and (every pid: Pid { pid == child or @names.get(pid) == before.names.get(pid) })
    and every place: Place {
      @entry(place)
        == if place.pid == parent or place.pid == child {
          before.entry_after_fork(place.in_process(parent))
        } else {
          before.entry(place)
        }
    }
}

// Adds a child that maps the parent's addresses to the same pages.
pub fn Machine.fork(edit self, parent: Pid, child: Pid) {
  require @names.has(parent), not @names.has(child)

  claim @is_fork_of(old self, parent, child)

  // It takes no page, and frees none.
  claim every page: Page { @is_mapped(page) == (old self).is_mapped(page) }

  // Nobody can write in place to a page that the parent could write to alone, or held as its copy.
  claim every place, was in old @mappings {
    if place.pid == parent
        and (was.access is :copy_on_write
          or (was.access is :writable and (old self).is_alone(place))) {
      every _, now in @mappings {
        now.page != was.page or now.access is not :writable | :shared_write
      }
    }
  }

  // Both go on writing in place to a page that was shared.
  claim every place, was in old @mappings {
    if place.pid == parent
        and (was.access is :shared_write
          or (was.access is :writable and not (old self).is_alone(place))) {
      @mappings.get(place) == was and @mappings.get(place.in_process(child)) == was
    }
  }

  with_several_entries = @pages_with_several_entries()
  own_mappings = @mappings.filter((place, _) => place.pid == parent)
  for place, mapping in own_mappings {
    invariant every at: Place {
      spec source = at.in_process(parent)
      if (at.pid == parent or at.pid == child)
          and own_mappings.has(source)
          and not _rest.has(source) {
        @mappings.get(at) == Mapping {
          ..own_mappings[source],
          access: inherited(own_mappings[source], with_several_entries),
        }
      } else {
        @mappings.get(at) == (old @mappings).get(at)
      }
    }

    forked = Mapping { ..mapping, access: inherited(mapping, with_several_entries) }
    @mappings[place] = forked
    @mappings[place.in_process(child)] = forked
  }

  // Each mapping comes from one that had the same page, and the same access unless it was turned.
  prove every place, now in @mappings {
    spec source = if place.pid == child { place.in_process(parent) } else { place }
    spec is_turned = source.pid == parent and (old self).turns(source)
    (old @mappings).get(source) is some(was)
      and now == if is_turned { Mapping { ..was, access: :copy_on_write } } else { was }
  }

  prove every first, writer in @mappings {
    every second, holder in @mappings { not overwrites(writer, holder) }
  } by {
    spec first_source = if first.pid == child { first.in_process(parent) } else { first }
    spec second_source = if second.pid == child { second.in_process(parent) } else { second }
    prove (old @mappings).has(first_source) and (old @mappings).has(second_source)
    prove not overwrites((old @mappings)[first_source], (old @mappings)[second_source])
    cases first_source == second_source
  }

  own_tables = @tables.filter(place => place.pid == parent)
  for place in own_tables {
    invariant every at: Place {
      @tables.has(at)
        == ((old @tables).has(at)
          or (at.pid == child
            and own_tables.has(at.in_process(parent))
            and not _rest.has(at.in_process(parent))))
    }

    @tables.add(place.in_process(child))
  }

  // Each of the child's mappings is reached through copies of the tables above the parent's.
  prove every place, _ in @mappings {
    every level in 0..place.route.size - 1 { @tables.has(place.at_level(level)) }
  } by {
    spec source = if place.pid == child { place.in_process(parent) } else { place }
    prove (old @mappings).has(source)
    prove (old @tables).has(source.at_level(level))
    prove place.at_level(level).in_process(source.pid) == source.at_level(level)
  }

  @names[child] = "{@names[parent]} child"
  @accesses = accesses_of(@mappings)
}
