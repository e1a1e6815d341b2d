# Notes

## Open questions
None.

## Rules that must always hold
1. An address translates to the page that the tables on the screen lead to, and to no other. A
   failed lookup names the level whose entry is empty, and every level above it led to a table.
2. Pasting an address's digits looks up the same address as typing them all would.
3. The lists agree with the tables. A physical page lists everyone who maps it, and nobody else,
   and the list of mappings shows each of the process's entries once.
4. A shared page counts once in the machine's total.
5. Ending a process frees exactly the pages that nobody else maps, and leaves everyone else's
   tables alone.
6. A write does what was explained, and a write to a copy-on-write page never lands on a page that
   another entry maps. So no page is written in place through one entry (writable or shared-write)
   and copy-on-write in another, even if every protection were lifted.
7. A fork does what its question said. If that gave no warning, the child can lift all its
   protection and write to each of its copy-on-write entries without a fault.
8. A fork takes no page, changes no address's translation, and leaves every other process alone.
   The child translates every address as its parent does.
9. After a fork, neither process ever sees the other's writes to memory that was private, and both
   keep writing to the same page where it was shared. That holds after a protection is lifted too.
10. A write through a protected entry always faults, and a read always succeeds. Protecting or
    lifting takes no page, frees none, and changes no address's translation.
11. Undo brings back the machine exactly as it was, however many steps were made.

## Other rules

### Addresses
- Levels are numbered from 1, at the top table.
- An address is typed from its first digit, so its leading zeros are needed. A hex digit that's
  shown as `?` has only some of its bits set, and typing replaces it.
- A paste is a whole number, and may leave out its leading zeros. It's read in the base that typing
  uses, on the overview too, but one that starts with `0x` is always hex. A refusal names the base
  that it was read in, and changes nothing.

### Writes and protection
- A fault changes nothing, and doesn't end the process.
- After `w` copies an entry away on a page's screen, another of the page's mappers is selected.
- `p` acts on the entry that `w` would, and asks nothing. It says what the entry now is, or that
  there's no writing to protect.
- A protected entry is read-only on every screen. Only the explanation of a write and the question
  about a fork tell it from another read-only entry.

### Forks
- The question counts the top table among those that are copied. Too few free pages is a warning,
  and not a refusal.
- The question speaks of protection only if the parent has protected entries. It counts them on a
  line of their own, and the warning goes by the pages needed with all protection lifted.
- If there's no process to fork, or no pid for the child, `+` says so and changes nothing.
- The child's name is the parent's with " child" added, and it goes last in the list of processes.
  A fork leads to the overview, with the focus on that list.

### Undo
- Undo also returns to the screen where the change was made, with the same things selected there
  and on the screens behind it. It doesn't switch between hex and binary.
- A step to undo costs memory for what it changed, and not for the whole machine. A long history
  slows no key.

### The screen
- `l` starts on the first row. Enter opens the tables with the row's whole address typed, and after
  `w` the row stays selected.
- A message in the last line lasts until the next key or paste, or until a click or the wheel moves
  the selection, on any screen. That includes a move from one of the overview's lists to the other.
- Alt with a key counts as Esc and then that key, since a terminal sends the same for both.
- At 80 by 24, the whole help and every line of hints fit, and the lists and the question about a
  fork cut only names and labels. The list of processes takes a little more than half the width if
  a pid needs it.
- In a sentence, a long name is cut so that it takes 48 columns with its pid, and a long label is
  cut at 60.
- Tables that don't fit side by side slide left, so that the lowest one reached stays in view.

### Machines and snapshots
- Every invented machine has four levels of 3 bits, and 64 pages of 4 KiB. It has a shared library,
  a shared buffer that's shared-write for its writers, forked children and at least one free page.
- In a snapshot only ASCII white space parts words, so a `#` after a no-break space is no comment.
- A snapshot with a mistake is refused whole, with the line's number and exit code 1.
- Nothing that a student does changes the snapshot's file.
