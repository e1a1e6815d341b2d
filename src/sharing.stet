// The way back up: who maps each physical page, and what that means for the machine's memory.
//
// A student sees "shared" in three senses, and the names keep them apart:
// - Other *entries* map the page, perhaps in the same process. Writes and forks go by this.
// - Other *processes* map the page. The overview and the end of a process go by this.
// - Parent and child both write to the page *in place*. That's in fork.stet.
part of machine

pub spec fn Machine.is_mapped(self, page: Int) -> Bool {
  any _, mapping in @mappings { mapping.page == page }
}

// ## The entries that map a page

// Every entry that maps this page, by pid and then by address.
pub fn Machine.mappers(self, page: Page) -> List<Place> {
  claim every place in result { @mappings.get(place)?.page == page }
  claim every place, mapping in @mappings { mapping.page != page or result.has(place) }
  claim result.size == @mappings.count((_, mapping) => mapping.page == page)

  places = @mappings.filter((_, mapping) => mapping.page == page).keys()
  places.sorted_by(place => (place.pid, place.route[..]))
}

// How many other entries map the page that this one does.
pub fn Machine.other_entries(self, place: Place) -> Size {
  require @mappings.has(place)

  claim result == @mappers(@mappings[place].page).size - 1

  page = @mappings[place].page
  @mappings.count((_, mapping) => mapping.page == page) - 1
}

// Whether no other entry maps this entry's page.
pub spec fn Machine.is_alone(self, place: Place) -> Bool {
  every other, theirs in @mappings { other == place or theirs.page != @mappings.get(place)?.page }
}

// Whether another entry maps the same page.
pub fn Machine.has_other_entries(self, place: Place) -> Bool {
  require @mappings.has(place)

  page = @mappings[place].page
  @mappings.any((other, mapping) => mapping.page == page and other != place)
}

// The pages that more than one entry maps. It's one pass, where asking `has_other_entries` of each
// entry would be a pass apiece.
fn Machine.pages_with_several_entries(self) -> Set<Page> {
  claim every place, mapping in @mappings { result.has(mapping.page) == not @is_alone(place) }

  var seen = Set<Page>(), repeated = Set<Page>()
  for _, mapping in @mappings {
    invariant every page: Page {
      seen.has(page) == any at, visited in @mappings { not _rest.has(at) and visited.page == page }
    }

    invariant every page in repeated { seen.has(page) }
    invariant every at, visited in @mappings {
      _rest.has(at)
        or repeated.has(visited.page) == any other, theirs in @mappings {
          not _rest.has(other) and other != at and theirs.page == visited.page
        }
    }

    if not seen.add(mapping.page) { repeated.add(mapping.page) }
  }

  repeated
}

// ## The processes that map a page

// Which processes map a physical page. One that maps it at two addresses is still its only user.
pub type Users = nobody | only(Pid) | several

pub spec fn Machine.is_mapped_by(self, page: Int, pid: Pid) -> Bool {
  any place, mapping in @mappings { mapping.page == page and place.pid == pid }
}

pub spec fn Machine.is_mapped_by_other_process(self, page: Int, pid: Pid) -> Bool {
  any place, mapping in @mappings { mapping.page == page and place.pid != pid }
}

// The users of each physical page, by its number.
pub fn Machine.users(self) -> List<Users> {
  claim result.size == @page_count
  claim every page, users in result { (users is :nobody) == not @is_mapped(page) }
  claim every page, users in result {
    every pid: Pid {
      (users == :only(pid))
        == (@is_mapped_by(page, pid) and not @is_mapped_by_other_process(page, pid))
    }
  }

  var users = List.filled(@page_count, Users.nobody)
  for place, mapping in @mappings {
    // Each page's users are those of the entries that have been visited.
    invariant every page, known in users {
      match known {
        :nobody => every at, seen in @mappings { _rest.has(at) or seen.page != page }
        :only(pid) => @is_mapped_by(page, pid)
          and every at, seen in @mappings { _rest.has(at) or seen.page != page or at.pid == pid }
        :several => every pid: Pid { @is_mapped_by_other_process(page, pid) }
      }
    }

    users[mapping.page] = users[mapping.page].joined_by(place.pid)
  }

  users
}

fn Users.joined_by(self, pid: Pid) -> Users {
  if self is :nobody or self == :only(pid) { :only(pid) } else { :several }
}

pub fn Machine.pages_in_use(self) -> Size {
  // A page counts once, however many entries map it.
  claim result == range_list(0, @page_count).count(page => @is_mapped(page))

  @users().count(users => users is not :nobody)
}

// The pages that ending this process would free, in order.
pub fn Machine.freed_by(self, pid: Pid) -> List<Page> {
  claim every page: Page {
    result.has(page) == (@is_mapped_by(page, pid) and not @is_mapped_by_other_process(page, pid))
  }

  // None is listed twice, so the list's size is the amount that's freed.
  claim every at in 1..result.size { result[at - 1] < result[at] }

  var freed = List<Page>()
  for page, users in @users() {
    if users == :only(pid) { freed.push(page) }
  }

  freed
}

// The physical pages that this process maps.
pub fn Machine.pages_of(self, pid: Pid) -> Set<Page> {
  claim every page: Page { result.has(page) == @is_mapped_by(page, pid) }

  var pages = Set<Page>()
  for place, mapping in @mappings {
    if place.pid == pid { pages.add(mapping.page) }
  }

  pages
}

// Those of its pages that another process maps too, and that ending it would therefore keep.
pub fn Machine.pages_with_other_processes(self, pid: Pid) -> Set<Page> {
  claim every page: Page {
    result.has(page) == (@is_mapped_by(page, pid) and @is_mapped_by_other_process(page, pid))
  }

  users = @users()
  var pages = Set<Page>()
  for place, mapping in @mappings {
    invariant every page in pages { @is_mapped_by(page, pid) and users[page] is :several }
    invariant every at, seen in @mappings {
      _rest.has(at) or at.pid != pid or users[seen.page] is not :several or pages.has(seen.page)
    }

    if place.pid == pid and users[mapping.page] is :several { pages.add(mapping.page) }
  }

  pages
}

// Removes a process with all of its tables, and returns the pages that this has freed.
pub fn Machine.end_process(edit self, pid: Pid) -> List<Page> {
  claim result == (old self).freed_by(pid)
  claim not @names.has(pid)

  // A page is reported as freed exactly when it was in use and now isn't.
  claim every page: Page {
    result.has(page) == ((old self).is_mapped(page) and not @is_mapped(page))
  }

  // Nobody else's tables change.
  claim every place: Place {
    @entry(place) == if place.pid == pid { Entry.empty } else { (old self).entry(place) }
  }

  claim every other: Pid { other == pid or @names.get(other) == (old @names).get(other) }
  claim @shape == old @shape and @page_count == old @page_count

  freed = @freed_by(pid)
  @mappings.retain((place, _) => place.pid != pid)
  @accesses = accesses_of(@mappings)
  @tables.retain(place => place.pid != pid)
  @names.retain((other, _) => other != pid)
  prove every place, _ in @mappings { place.pid != pid and (old @mappings).has(place) }
  prove every place in old @tables { place.pid == pid or @tables.has(place) }
  freed
}
