# Notes

## Open questions
None.

## Rules that must always hold
1. An address translates to the page that the tables on the screen lead to, and to no other.
2. A failed lookup names the level whose entry is empty. Every level above it led to a table.
3. A physical page lists everyone who maps it, and nobody else.
4. A shared page counts once in the machine's total.
5. Ending a process frees exactly the pages that nobody else maps, and leaves everyone else's
   tables alone.
6. A write does what was explained, and a write to a copy-on-write page never lands on a page that
   another entry maps. So no page is written in place through one entry (writable or shared-write)
   and copy-on-write in another, even if every protection were lifted.
7. A fork does what its question said, takes no page, changes no address's translation, and leaves
   every other process alone. The child translates every address as its parent does.
8. After a fork, neither process ever sees the other's writes to memory that was private, and both
   keep writing to the same page where it was shared. That holds after a protection is lifted too.
9. The list of mappings shows each of the process's entries once, and agrees with its tables.
10. A write through a protected entry always faults, and a read always succeeds.
11. Protecting or lifting takes no page, frees none, and changes no address's translation.
12. Pasting an address's digits looks up the same address as typing them all would.
13. Undo brings back the machine exactly as it was, however many steps were made.
14. If the question about a fork gives no warning, the child can then lift all its protection and
    write to each of its copy-on-write entries without a fault.

## Other rules
- Levels are numbered from 1, at the top table.
- An address is typed from its first digit, so its leading zeros are needed. A pasted one is a
  whole number, and may leave them out.
- A paste is read in the base that typing uses, on the overview too, but one that starts with `0x`
  is always hex. A refusal names the base that it was read in, and changes nothing.
- A hex digit that's shown as `?` has only some of its bits set, and typing replaces it.
- A process that maps a page twice is still its only user, so ending it frees the page. But a write
  to either entry, if it's copy-on-write, makes a copy.
- The last entry to map a copy-on-write page writes without a copy, and becomes writable.
- A copy goes to the lowest free page. If none is free, the write faults.
- A fault changes nothing, and doesn't end the process.
- A write, a fork, the end of a process, protecting and lifting really happen, and can be undone
  without limit. They never touch the snapshot's file.
- A step to undo costs memory for what it changed, and not for the whole machine. A long history
  slows no key.
- A fork turns a writable entry copy-on-write, in parent and child, if no other entry mapped its
  page before. If one did, even in the same process, it stays writable. Every other access stays.
- The child's pid is one more than the highest running, and its name is the parent's with " child"
  added. It goes last in the list of processes, and is selected. If that pid would be above 2^56,
  the most that a snapshot holds, or no process runs, `+` says so and changes nothing.
- `+` asks first. It gives the child's pid, the tables copied (counting the top one), the entries
  that turn copy-on-write, stay shared for writing or are neither, and the pages that the child
  would need for its writes beside those that are free. Too few is a warning, and not a refusal.
- If the parent has protected entries, the question counts them on a line of their own, and not
  among the others. It also gives the pages that the child would need with all its protection
  lifted, and the warning goes by that number. Otherwise it says nothing of protection.
- A fork is one step to undo. It leads to the overview, with the focus on the processes.
- `l` lists a process's entries by rising address, and starts on the first. Enter opens the tables
  with the row's whole address typed, and after `w` the row stays selected.
- After `w` copies an entry away on a page's screen, another of the page's mappers is selected.
- `p` works wherever `w` does, on the same entry, and asks nothing. It protects a writable,
  shared-write or copy-on-write entry, and lifts the protection from one that it has protected. On
  any other entry it says that there's no writing to protect, and leaves nothing to undo.
- Protecting and lifting each say what the entry now is, keep the screen and the selection, and are
  one step to undo.
- A protected entry keeps its page and label, and is read-only on every screen. Only the explanation
  of a write and the question about a fork tell it from another read-only entry.
- A child starts with its parent's protection, and each lifts its own.
- Lifting gives the access that the entry would have if it had never been protected. So a private
  writable entry that's protected during a fork lifts to copy-on-write, in parent and child, which
  rule 8 needs.
- At 80 by 24, the whole help and every line of hints fit.
- At 80 by 24, the lists and the question about a fork cut only names and labels. The list of
  processes takes a little more than half the width if a pid needs it.
- Undo also returns to the screen where the change was made, with the same things selected there
  and on the screens behind it. It doesn't switch between hex and binary.
- A message in the last line lasts until the next key or paste, or until a click or the wheel moves
  the selection, on any screen. That includes a move from one of the overview's lists to the other.
- Alt with a key counts as Esc and then that key, since a terminal sends the same for both.
- Tables that don't fit side by side slide left, so that the lowest one reached stays in view.
- In a sentence, a long name is cut so that it takes 48 columns with its pid, and a long label is
  cut at 60.
- Every invented machine has four levels of 3 bits, and 64 pages of 4 KiB. It has a shared library,
  a shared buffer that's shared-write for its writers, forked children and at least one free page.
- In a snapshot only ASCII white space parts words, so a `#` after a no-break space is no comment.
- The screen needs the keyboard on standard input, so a snapshot can't be piped there.
- A snapshot with a mistake is refused whole, with the line's number and exit code 1.
