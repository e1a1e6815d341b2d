# A shell that has just forked, and an editor that uses the same library.
levels 3 2 3
offset 8
pages 8

process 1 shell
  0x0400 0x01 read-only     shell code
  0x0500 0x04 copy-on-write globals
  0x8000 0x02 read-only     libc code
  0xff00 0x06 writable      stack

process 2 shell child
  0x0400 0x01 read-only     shell code
  0x0500 0x04 copy-on-write globals
  0x8000 0x02 read-only     libc code
  0xff00 0x03 writable      stack

process 3 editor
  0x0400 0x00 read-only     editor code
  0x2000 0x05 no-access     locked secrets
  0xa700 0x02 read-only     libc code
