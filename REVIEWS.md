# Reviews

## 2027-01-09, at 2d56c11
No bug found.

### What I tried
All of it on the built program, and the screens on a real terminal.
- 100 random snapshots, with up to 150 bursts of keys each, against a separate model: typing and
  pasting addresses, moving between screens, writes, protection, forks, ending processes and undo.
  The counts, rows, verdicts, physical addresses and failed levels all agreed.
- The README's tour, keys and pastes behind each dialog, clicks and the wheel in long lists, and
  sizes from 1 by 1 to 200 by 60.
- The narrowest and widest addresses, pids up to 2^56, and wide or control characters in names.
- Snapshots that are empty, cut short, doubled, CR LF, not UTF-8 or piped from `--print`, and 1,500
  seeds.
- 20,000 mappings, on separate pages, on one page and in 20,000 processes: about 0.1 s a key at
  most. With 131,071 mappings, `l`, `p` and `u` took about 0.2 s. 5,000 presses of `p` were undone.

### For the owner to decide
Each of these may be deliberate.
1. **Should a page that one process maps twice stay private through a fork?** Give a lone process
   `0x100 1 writable heap` and `0x200 1 read-only view`. The overview calls the page its own. After
   a fork, the child's `w` on 0x100 writes in place to the parent's page. NOTES.md gives this rule,
   but a student may take the page for private memory, which rule 8 keeps apart.
2. **Should undo have a limit on large machines?** Each `p` adds 3 to 8 MB with 20,000 mappings, and
   about 19 MB with 131,071. With 20,000, 200 presses took the program to between 0.7 and 1.7 GB, so
   holding `p` down could use up a laptop's memory.
3. **Should the question about a fork mention protected entries?** In examples/fork.txt, protect
   0x0500 and 0xff00 in pid 1, and press `+`. It says that the child needs 0 pages, with no warning.
   Lift both in the child and write to both: the second write faults, since no page is free. The
   ticket asks for this count.
4. **Should `w` on a page's screen move the selection to another process?** In examples/fork.txt,
   type `05a7`, Enter, `w`, `w`. The first write takes pid 1 off the page, so the second is pid 2's.
   Both can be undone.
5. **Should a click or the wheel clear the last key's message?** In examples/fork.txt, press `l`,
   move to 0xff00, press `p`, and click 0x0500. That row is copy-on-write, but the last line still
   says "Protected, and the entry is now read-only" until the next key.
6. **Should `#` inside a word start a comment?** `process 3 C# compiler` loads as "C", with no
   warning.

## 2027-01-09, at 6449153
No bug found. This review looked where the one above didn't.

### What I tried
All of it on the built program, and the screens on a real terminal.
- Ctrl-Z with a resize before `fg`, Ctrl-C, four signals while a question was open, and closing the
  terminal. Also no `TERM`, the C locale, and redirected input and output.
- Snapshots reached through a link, a loop of links or `<(…)`, and one replaced while in use. Names
  and labels that look like snapshot lines, one address or pid spelled two ways, numbers too large
  for 64 bits, and the lowest and highest seeds.
- Going back to a page whose selected entry had since been copied away. The focus and selection
  after help, a resize, an empty undo, and undoing a fork that was reached from a physical page.
- A bad paste and then a good one, pastes in binary, and one of 200,000 digits. Joined emoji,
  combining marks and right-to-left overrides in names and labels.
- 100 processes with 20,000 scattered mappings, at 240 by 110: under 0.1 s to move a row, and about
  0.35 s to ask and fork. Also 1,000 screens to go back through, and 1,000 forks in a row.

### For the owner to decide
The six questions above are still open. Each of these may be deliberate too.

7. **Should a piped snapshot open on the screen?** On a terminal, run
   `tmp/main --seed 7 --print | tmp/main /dev/stdin`. It exits 1 with "can't use the terminal: the
   path or the operation is invalid", which doesn't say that the pipe is the trouble. README.md
   doesn't promise pipes, and `tmp/main <(tmp/main --seed 7 --print)` works.
8. **Should a paste be read as bits while the screen says "type it in binary"?** In
   examples/fork.txt, press Enter and Tab. Pasting `0000010110100111`, which is 0x05a7, is refused,
   and pasting `101` looks up 0x0101 with no message. NOTES.md says that a paste is always hex.

Question 2, on undo's memory, applies to small machines as well. In examples/fork.txt, 1,000 forks
by `+` and Enter took the program to 1.7 GB, with only 4,011 mappings.

## The owner's answers
All eight questions are settled. Questions 2, 3, 5, 6 and 8 were faults, and are fixed. What 1, 4
and 7 describe stays as it is. NOTES.md and README.md have the rules.
