// Makes up a machine with a plausible past: a few programs were started, and some have forked.
// Every seed gives each kind of sharing, so that a lesson doesn't depend on luck.
import random { Rng }
import ./machine { Access, Machine, Mapping, Page, Pid, Place }
import ./shape { Shape }

// Three bits a level makes tables that fit on the screen. It also keeps the levels out of step with
// the hex digits, as they are on real machines.
const teaching_shape = Shape { levels: [3, 3, 3, 3], offset_bits: 12 }
const page_bytes = 4096

// The sizes below need at most 61 pages, so there's always room for a copy.
const page_count = 64

const program_names = [
  "shell", "editor", "browser", "server", "player", "mailer", "chess", "backup",
]

// What a fork does with a page.
type Inheritance = stays_shared | copied_on_write | copied_sometimes | copied_at_once

data Region {
  start: Size,
  pages: List<Page>,
  access: Access,
  label: Text,
  inheritance: Inheritance,
}

type Builder { machine: Machine, rng: Rng, unused: List<Page>, last_pid: Pid = 0 }

pub fn from_seed(seed: Int) -> Machine {
  var rng = random.new(seed), unused = List.filled_by(page_count, page => Page(page))
  rng.shuffle(edit unused)
  names = rng.sample(program_names, 4)

  var builder = Builder { machine: Machine.new(teaching_shape, page_count), rng, unused }
  libc = builder.allocate(3)
  zero_page = builder.allocate(1)
  buffer = builder.allocate(2)

  for position, name in names {
    var regions = builder.own_regions(name, zero_page)

    // Shared pages go at a different address in each program, to show that sharing is physical.
    regions.push(shared_region(builder.somewhere(0xa00000), libc, :read_only, "libc code"))
    if position is 1 | 2 {
      regions.push(
        shared_region(builder.somewhere(0x600000), buffer, :shared_write, "shared buffer")
      )
    }

    if position == 3 {
      regions.push(shared_region(builder.somewhere(0x600000), buffer, :read_only, "shared buffer"))
    }

    builder.start_family(name, regions, [1, 0, 2, 0][position]) catch refusal {
      panic("the layout is wrong: {refusal.message}")
    }
  }

  builder.machine
}

fn shared_region(start: Size, pages: [Page], access: Access, label: Str) -> Region {
  Region { start, pages, access, label, inheritance: :stays_shared }
}

fn Builder.allocate(edit self, count: Int) -> List<Page> { @unused.split_off(@unused.size - count) }

// A page-aligned address in the megabyte that starts at `base`.
fn Builder.somewhere(edit self, base: Size) -> Size { base + @rng.below(256) * page_bytes }

fn Builder.own_regions(edit self, name: Str, zero_page: [Page]) -> List<Region> {
  code = @allocate(@rng.between(2, 3))
  globals = @allocate(1)
  heap = @allocate(@rng.between(1, 3))
  stack = @allocate(@rng.between(1, 2))
  secrets = @allocate(1)

  code_start = 0x010000
  heap_start = @somewhere(0x080000)
  stack_start = 0x1000000 - stack.size * page_bytes
  untouched_start = heap_start + heap.size * page_bytes
  [
    shared_region(code_start, code, :read_only, "{name} code"),
    private_region(code_start + code.size * page_bytes, globals, "globals", :copied_on_write),
    private_region(heap_start, heap, "heap", :copied_sometimes),
    shared_region(untouched_start, zero_page, :copy_on_write, "untouched heap"),
    shared_region(untouched_start + page_bytes, secrets, :no_access, "locked secrets"),
    private_region(stack_start, stack, "stack", :copied_at_once),
  ]
}

fn private_region(start: Size, pages: [Page], label: Str, inheritance: Inheritance) -> Region {
  Region { start, pages, access: :writable, label, inheritance }
}

// Starts a program, and forks it so many times.
fn Builder.start_family(edit self, name: Str, regions: [Region], children: Size) {
  for member in 0..=children {
    @last_pid += @rng.between(1, 9)
    @machine.add_process(@last_pid, if member == 0 { "{name}" } else { "{name} child" })

    for region in regions {
      is_marked = children > 0 and region.inheritance is not :stays_shared
      access: Access = if is_marked { :copy_on_write } else { region.access }
      for position, page in region.pages {
        mapping = if member > 0 and @has_written(region.inheritance) {
          Mapping { page: @allocate(1)[0], access: :writable, label: region.label }
        } else {
          Mapping { page, access, label: region.label }
        }

        route = teaching_shape.route(region.start + position * page_bytes)
        @machine.map(Place { pid: @last_pid, route }, mapping)
      }
    }
  }
}

// Decides whether a child has written to a page since the fork, and so has a copy of its own.
fn Builder.has_written(edit self, inheritance: Inheritance) -> Bool {
  match inheritance {
    :stays_shared | :copied_on_write => false
    :copied_sometimes => @rng.chance(0.3)
    :copied_at_once => true
  }
}
