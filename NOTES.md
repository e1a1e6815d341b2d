# Notes

## Open questions
- Do the tables themselves take up physical pages? SPEC.md doesn't say. Here they don't, so the
  totals count only the pages that processes map.
- Should a write or the end of a process really happen, or only be explained? Here both are
  explained first, and can then be carried out and undone. A snapshot's file is never changed.

## Rules that must always hold
1. An address translates to the page that the tables on the screen lead to, and to no other.
2. A failed lookup names the level whose entry is empty. Every level above it led to a table.
3. A physical page lists everyone who maps it, and nobody else.
4. A shared page counts once in the machine's total.
5. Ending a process frees exactly the pages that nobody else maps, and leaves everyone else's
   tables alone.
6. A write does what was explained, and a write to a copy-on-write page never lands on a page that
   another entry maps.
