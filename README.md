# Down the Page Tables

This program shows operating systems students how a virtual address becomes a place in memory. It
invents or loads a small machine. You type an address, follow it down a process's page tables to a
physical page, and climb back up to everyone who shares that page. You can also write to a page,
protect it, fork a process or end one, and undo any of those.

It fills the terminal, and is made for 80 by 24 or larger. To try it, run these two commands in the
project's folder:

    stet build
    tmp/main examples/fork.txt

Then type `05a7`, and the screen shows where that address leads. `?` lists the keys, and `q` quits.

     Address 0x05a7 in shell (pid 1)   type it in hex
             level 1  level 2  level 3  offset
     bits    15-13    12-11    10-8     7-0
     binary  000      00       101      10100111
     hex     └───0────┘└────5────┘      └a─┘└7─┘

     ╭ level 1 ─────────────╮╭▶╭ level 2 ─────────────╮╭▶╭ level 3 ─────────────╮
     │▶ 000 table           ├╯ │▶ 00 table            ├╯ │  000 -               │
     │  001 -               │  │  01 -                │  │  001 -               │
     │  010 -               │  │  10 -                │  │  010 -               │
     │  011 -               │  │  11 -                │  │  011 -               │
     │  100 table           │  ╰──────────────────────╯  │  100 0x01 r-         │
     │  101 -               │                            │▶ 101 0x04 cow globals│
     │  110 -               │                            │  110 -               │
     │  111 table           │                            │  111 -               │
     ╰──────────────────────╯                            ╰──────────────────────╯

     0x05a7 → physical 0x04a7
     It's in page 0x04 (globals, copy-on-write).
     A read succeeds: the entry allows it.
     A write copies the page: another entry maps it, so the writer gets its own.

## How far to trust it

What the program works out about the machine is proved, for every machine. An address leads to the
page that the tables hold, and a failed lookup names the level where it stopped. A shared page
counts once, and ending a process frees only what nobody else maps. Writes, protection and forks
change the tables as described below, and undo brings back the machine exactly.

Reading keys and snapshots, inventing machines and drawing the screen are only tested. So is the
warning that a fork's child would run out of pages. The proofs don't rule out a crash. The full
lists begin at [What's proved](#whats-proved).

## Running it

`stet build` writes the program to tmp/main, which you can run in these ways:

    tmp/main                              # invents a machine
    tmp/main --seed 7                     # invents the same one every time
    tmp/main examples/fork.txt            # loads a snapshot
    tmp/main --seed 7 --print > mine.txt  # writes a snapshot to edit

A snapshot can't be piped to the screen on standard input, since the screen reads the keyboard
there. Save the snapshot in a file, and give the file's name.

## A tour

Start afresh with `tmp/main examples/fork.txt`, and follow an address down and back up:

1. Type `05a7`. Each digit narrows the shell's tables, until they lead to physical page 0x04.
2. Press Enter to open that page. The shell and its child both map it, so a write would copy it.
3. Press `w` to make that write, and `u` to undo it.
4. Press Down and Enter to climb into the child's tables.
5. Press `x`, and type `08`. This lookup stops at level 2.
6. Press `m` for the whole machine, and `k` to see what ending the shell would free. Press
   Esc to leave it running.

Then fork the shell, and watch parent and child come apart:

7. Press `+`. It says what a fork would do: 7 tables are copied and no page is, and one entry turns
   copy-on-write. Press Enter. The child, pid 4, shares all four pages, and no more are in use.
8. Press `l` to list the child's mappings. The stack, which was writable, is now copy-on-write.
9. Move down to the stack and press `w`. The child gets a copy of its own, in the last free page,
   so a write to its globals would now fault.
10. Press `m`, `k` and Enter to end the child. That frees only its copy.
11. Move up to the shell and press `l`. Its stack is still copy-on-write, but nobody else maps it,
    so `w` makes it writable without a copy.

Then protect a page from writes, as a debugger or a garbage collector would:

12. Move up to the globals and press `p`. The entry is now read-only, so `w` faults.
13. Press Enter twice to open its page. The shell's write faults, but pid 2's would still copy the
    page. The fault comes from one entry, and not from the physical page.
14. Press `p` again to lift the protection. The entry is copy-on-write, as it was before.

## Good to know

`p` works wherever `w` does, on a writable, shared-write or copy-on-write entry. A child starts with
its parent's protection, and each lifts its own. A private page that was protected during a fork
comes back as copy-on-write, so that it stays private. Snapshots don't hold protection.

A process that maps a page twice is still its only user, so ending it frees the page. But a write to
either entry, if it's copy-on-write, makes a copy. The last entry to map a copy-on-write page writes
without a copy, and becomes writable.

Tables take no physical pages here. The totals count only the pages that processes map, and a fork
works on a full machine. A machine with up to 20,000 mappings stays quick, forks and lists included.
Larger ones work, but more slowly.

## Snapshots

A snapshot is a text file that describes a machine, like this one:

    levels 3 2 3   # the bits of each level's index: 2 to 4 levels, of 1 to 10 bits
    offset 8       # the bits of the offset, from 1 to 16
    pages 8        # the physical pages, from 1 to 65536

    process 1 shell                       # a pid and a name
      0x0500 0x04 copy-on-write globals   # an address, a page, the access and an optional label

The first three lines come in that order. An address is the start of a virtual page, and the tables
on the way to it are made for you. The access is `read-only`, `writable`, `shared-write`,
`copy-on-write` or `no-access`. Numbers are decimal, or hex after `0x`.

A `#` starts a comment only at the start of a line or after white space, such as a space or a tab.
Anywhere else it's part of its word, so a process can be named `C# compiler`, and `writable#note` is
refused as an unknown access.

`shared-write` is for memory that stays shared through a fork. Like `writable`, it's written in
place. A physical page can't be either of those in one entry and `copy-on-write` in another, since
the writes would show in what should be a private copy.

## What's proved

These hold for every machine, whether it was invented, loaded or changed since. They cover what the
program works out, and not how it's drawn.

### Addresses

- An address's indexes, top level first, followed by its offset, are exactly its bits. So no two
  addresses choose the same indexes and offset.
- Typing an address's digits from the first, in hex or binary, gives that address and its indexes.
  Part of an address decides the levels whose bits are all typed, and no others.
- Given an index for each level, a lookup finds a page exactly when one is mapped there, and it's
  that page. Otherwise it names the first level whose entry is empty.
- A physical address is the page's start plus the offset.

### Pages and who maps them

- Adding a mapping stores it, makes the tables above it, and changes no other entry.
- A mapping is refused, with no change, exactly when its process or page doesn't exist, its address
  is mapped already, or it would break the next rule.
- No page is ever writable or shared-write in one entry and copy-on-write in another. That would
  hold even if every protection were lifted.
- A page's list of mappers has every entry that maps it, once, and no others. The virtual address
  that's worked out for each one leads to that entry.
- A process's list of mappings has each of its entries, once, by rising address, and no others. Each
  comes with the right count of other entries that map its page.
- The total of pages in use counts each mapped page once.
- Ending a process frees exactly the pages that it maps and nobody else does, lists each once, and
  changes nobody else's tables.
- The pages that a process is said to share, and that ending it would keep, are exactly those that
  it and another process both map.

### Reads and writes

A protected entry counts as read-only here.

- A read or a write faults exactly when the entry forbids it, or it needs a copy and no page is
  free.
- Only a write to a copy-on-write page that another entry maps needs a copy. The copy goes to the
  lowest free page.
- A write to a copy-on-write page never lands on a page that another entry maps.
- A write to a writable or shared-write entry succeeds and changes no table.
- A write does what was predicted, and changes no other entry.

### Protection

- A write through a protected entry always faults and changes no table, and a read always succeeds.
- Protecting an entry, or lifting its protection, changes only whether that entry is protected. It
  takes or frees no page, and leaves the screen and the selection where they were.
- Protecting is refused, with no change, exactly when the entry has no writing to protect: it's
  no-access, or read-only without being protected.

### Forks

- A fork gives the child the parent's tables, entry for entry, and selects the child. It changes no
  other process, and takes or frees no page.
- A writable entry turns copy-on-write, in parent and child, if it was the only entry that mapped
  its page. Every other entry stays as it was.
- Just after a fork, nobody can write in place to a page whose entry turned, or that the parent
  already held as copy-on-write.
- Parent and child both go on writing in place through a shared-write entry, or a writable one whose
  page another entry mapped. That other entry may be the parent's own, so a writable page that the
  parent maps twice doesn't stay private.
- A protected entry stays protected in both. The rules above apply to the access that it gets back
  when the protection is lifted.
- The pid that's offered for a child is one more than the highest running. One is always offered if
  a process is selected, unless it would be above 2^56.
- The question before a fork changes nothing in the machine, and its numbers are right: the tables
  copied, the entries that turn copy-on-write, stay shared for writing, are protected or are none of
  those, the child's copy-on-write entries with and without its protection, and the free pages.

### Undo

- Each of these leaves one step to undo: a write that changes an entry, protecting, lifting, a fork
  and the end of a process. Any other write, or a refusal to protect, leaves none.
- Undo brings back the machine exactly as it was before that step, with its processes in the same
  order, however many steps were made.

## What's checked as it runs

The program checks that a new mapping's indexes and a chosen entry are inside their tables, that an
entry exists when it's written through or protected, that only one with writing is ever protected,
that a fork's parent is running and its child's pid is unused, and that the entries which undo keeps
are there. Only a bug in the program could fail one of these checks.

## What's only tested

Tests alone cover reading and writing snapshots, inventing machines, what each key, click or paste
does, moving among entries, how much Backspace erases, which screen undo returns to, the memory that
undo takes, and everything that's drawn. That includes which entries are marked as possible, that a
protected one is shown as read-only, the reason that's given for a read or a write, the count of
processes that map a page, a child's name and its place in the list, and the warning that too few
pages are free.

`stet prove` checks the proofs, and `stet test --scripts` runs the tests. These do the most:

- src/view/level_boxes.tests loads snapshots of any shape, types all or part of an address in any
  process, or moves by the arrows and climbs from a page, and reads the screen as a student would.
  Every drawn entry, the address's bits, and the physical address or the level that failed have to
  agree with the snapshot.
- src/view/tables_screen.tests pastes any address in either base, and expects the screen that typing
  it gives.
- src/view/model.tests writes, protects, lifts, forks, ends processes and undoes by keys, on a small
  machine. Each question has to match what then happens. After each step, the overview, every page's
  screen and every list of mappings have to agree with a plain list.
- src/protection.tests protects any entries, forks and lifts every protection. That has to give the
  machine that the fork alone would.
- src/view/protection_by_keys.tests has the child lift all its protection and write to every
  copy-on-write entry. One of those has to fault exactly if the question warned.
- src/fork.tests has parent and child write in any order after a fork. Their private writes never
  meet and their shared ones always do, and the child's take as many pages as the question said.
- src/view/long_names.tests checks that long names, labels and numbers push no pid, access, amount
  or verdict out of a sentence at 80 by 24.
- src/view/mouse.tests checks that a message lasts until the mouse moves the selection.
- src/view/random_input.tests checks that no key, click, paste or resize causes a panic.
- src/view/tour.tests checks the picture and the tour on this page.
- test/run.stet plays the largest machine on a real terminal.
- test/undo.stet repeats each kind of step on a large machine, and expects the memory to stay level.
  It also makes and undoes 1,000 changes of protection and 1,000 forks, in under 200 MB.
