// Forking a process: what that would do, and doing it.
part of machine

// What a fork would do. Each of the parent's entries is one of `turned`, `shared` and `others`.
pub data ForkPlan {
  tables: Size,  // the tables that are copied, counting the top one
  turned: Size,  // the entries that turn copy-on-write
  shared: Size,  // those that stay shared for writing
  others: Size,
  pages_needed: Size,  // for the child to write to all of its copy-on-write entries
  pages_free: Size,
}

// The access that parent and child both have after a fork. `is_shared` is from before it.
table inherited(access: Access, is_shared: Bool) -> Access {
  :writable | false => :copy_on_write
  _         | _     => access
}

// The place that the same indexes lead to in another process's tables.
pub fn Place.in_process(self, pid: Pid) -> Place { Place { pid, route: @route } }

// One more than the highest pid that's running, unless that's too large for a pid.
pub fn Machine.next_pid(self) -> Pid? { Pid.of((@names.keys().max() else return none) + 1) }

// The pages that more than one entry maps. `is_shared` would search the mappings for each entry.
fn Machine.shared_pages(self) -> Set<Page> {
  var seen = Set<Page>(), shared = Set<Page>()
  for _, mapping in @mappings {
    if not seen.add(mapping.page) { shared.add(mapping.page) }
  }

  shared
}

pub fn Machine.plan_fork(self, parent: Pid) -> ForkPlan {
  shared_pages = @shared_pages()
  var turned = 0, shared = 0, others = 0, pages_needed = 0
  for place, mapping in @mappings {
    if place.pid != parent { continue }
    access = inherited(mapping.access, shared_pages.has(mapping.page))
    if access != mapping.access {
      turned += 1
    } else if access is :writable | :shared_write {
      shared += 1
    } else {
      others += 1
    }

    // The parent maps the page too, so each of these takes a copy, even if two have the same page.
    if access is :copy_on_write { pages_needed += 1 }
  }

  tables = 1 + @tables.count(place => place.pid == parent)
  ForkPlan {
    tables,
    turned,
    shared,
    others,
    pages_needed,
    pages_free: @page_count - @pages_in_use(),
  }
}

// Adds a child that maps the parent's addresses to the same pages.
pub fn Machine.fork(edit self, parent: Pid, child: Pid) {
  require @names.has(parent), not @names.has(child)

  shared_pages = @shared_pages()
  own_mappings = @mappings.filter((place, _) => place.pid == parent)
  for place, mapping in own_mappings {
    forked = Mapping {
      ..mapping,
      access: inherited(mapping.access, shared_pages.has(mapping.page)),
    }

    @mappings[place] = forked
    @mappings[place.in_process(child)] = forked
  }

  own_tables = @tables.filter(place => place.pid == parent)
  for place in own_tables { @tables.add(place.in_process(child)) }

  @names[child] = "{@names[parent]} child"
  @accesses = accesses_of(@mappings)
}
