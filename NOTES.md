# Notes

## Open questions
- Do the tables themselves take up physical pages? SPEC.md doesn't say. Here they don't, so the
  totals count only the pages that processes map.
- Should a write or the end of a process really happen, or only be explained? Here both are
  explained first, and can then be carried out and undone. A snapshot's file is never changed.
- May one page be writable in one entry and copy-on-write in another? Real systems allow it, when
  one file is mapped both shared and privately. Here the snapshot is refused at the second such
  line, since the copy-on-write entry's owner would see the other's writes.
- How large a snapshot should stay quick? SPEC.md gives no size, and nothing limits the number of
  mappings. With 20,000 of them a key takes about 20 ms, and with 160,000 in 200 processes about
  170 ms, since each row of a list searches them all. Each change also keeps a copy of the machine
  for undo, about 23 MB at that size, so holding `w` on a widely shared page could use up memory.
  Larger machines would need an index by page and by process, and a limit on undo or smaller steps.

## Rules that must always hold
1. An address translates to the page that the tables on the screen lead to, and to no other.
2. A failed lookup names the level whose entry is empty. Every level above it led to a table.
3. A physical page lists everyone who maps it, and nobody else.
4. A shared page counts once in the machine's total.
5. Ending a process frees exactly the pages that nobody else maps, and leaves everyone else's
   tables alone.
6. A write does what was explained, and a write to a copy-on-write page never lands on a page that
   another entry maps. So no page is writable in one entry and copy-on-write in another.

## Other rules
- Levels are numbered from 1, at the top table.
- An address is typed from its first digit, so its leading zeros are needed. A pasted one is a
  whole number in hex, and may leave them out.
- A hex digit that's shown as `?` has only some of its bits set, and typing replaces it.
- A process that maps a page twice is still its only user, so ending it frees the page. But a write
  to either entry, if it's copy-on-write, makes a copy.
- The last entry to map a copy-on-write page writes without a copy, and becomes writable.
- A copy goes to the lowest free page. If none is free, the write faults.
- A fault changes nothing, and doesn't end the process.
- Undo also returns to the screen where the change was made, with the same things selected there
  and on the screens behind it. It doesn't switch between hex and binary.
- Alt with a key counts as Esc and then that key, since a terminal sends the same for both.
- Tables that don't fit side by side slide left, so that the lowest one reached stays in view.
- In a sentence, a long name is cut so that it takes 48 columns with its pid, and a long label is
  cut at 60.
- Every invented machine has four levels of 3 bits, and 64 pages of 4 KiB. It has a shared library,
  a shared buffer, forked children and at least one free page.
- A snapshot with a mistake is refused whole, with the line's number and exit code 1.
