import ./screen_helpers { after, down, right }

test "the total counts each shared page once" {
  expect after("")
    .contains("In use: 7 pages (1,792 B) of 8 pages (2 KiB). The tables hold 11 mappings")
}

test "each process shows what it shares, and what ending it would free" {
  expect after("").contains("1 shell 4 3 1") and after("").contains("3 editor 3 1 2")
  expect after(down + down).contains(
    "editor (pid 3) maps 3 pages (768 B). "
      + "Ending it would free only what nobody else maps: 2 pages (512 B)."
  )
}

test "the map marks the selected process's pages" {
  expect after("").contains("□00 ◆01 ◆02 □03 ◆04 □05 ■06 ·07")
  expect after(down + down).contains("■00 □01 ◆02 □03 □04 ■05 □06 ·07")
}

test "a page on the map says how many map it" {
  expect after("\t{right}{right}").contains("Page 0x02 is mapped by 3 entries in 3 processes")
  expect after("\t" + right.repeat(7)).contains("Page 0x07 is free")
}

// Process 1 maps page 0, which it shares, and page 1, which is its own, at two addresses each.
const mapped_twice = """
  levels 2 2
  offset 4
  pages 4
  process 1 twice
    0x00 0 read-only
    0x10 0 read-only
    0x20 1 writable
    0x30 1 writable
  process 2 once
    0x00 0 read-only
  """

test "a process that maps a page twice has one page, and is one process" {
  screen = after("", loading: mapped_twice)
  expect screen.contains("│ 1 twice 2 1 1 │") and screen.contains("│ 2 once 1 1 0 │")
  expect screen.contains("◆00 ■01 ·02 ·03") and screen.contains("twice (pid 1) maps 2 pages")
  expect after("\t", loading: mapped_twice).contains("mapped by 3 entries in 2 processes,")
  expect after("\t{right}", loading: mapped_twice).contains("mapped by 2 entries in 1 process,")
}

test "a long pid isn't cut, so that a child can be told from its parent" {
  parent = 10.pow(each(11..=16))
  others = List.filled_by(each(0, 30), pid => "process {pid} b\n").join("")
  screen = after("+\r", loading: "levels 1 1\noffset 1\npages 1\nprocess {parent} a\n{others}")
  expect screen.contains("│ {parent + 1} ") and screen.contains("Pages Shared Own")
  expect screen.contains("□ others · free │")
}

test "a total is in the largest unit that's exact" {
  (pages, size) = each((1, "64 KiB"), (16, "1 MiB"), (17, "1,088 KiB"), (65_536, "4 GiB"))
  expect after("", loading: "levels 1 1\noffset 16\npages {pages}")
    .contains(" ({size}). The tables")
}
