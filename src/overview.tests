import ./screens { after, down, right }

test "the total counts each shared page once" {
  expect after("")
    .contains("In use: 7 pages (1,792 B) of 8 pages (2 KiB). The tables hold 11 mappings")
}

test "each process shows what it shares, and what ending it would free" {
  expect after("").contains("1 shell 4 3 1") and after("").contains("3 editor 3 1 2")
  expect after(down + down).contains(
    "editor (pid 3) maps 3 pages (768 B). "
      + "Ending it would free only what nobody else maps: 2 pages (512 B)."
  )
}

test "the map marks the selected process's pages" {
  expect after("").contains("□00 ◆01 ◆02 □03 ◆04 □05 ■06 ·07")
  expect after(down + down).contains("■00 □01 ◆02 □03 □04 ■05 □06 ·07")
}

test "a page on the map says how many map it" {
  expect after("\t{right}{right}").contains("Page 0x02 is mapped by 3 entries in 3 processes")
  expect after("\t" + right.repeat(7)).contains("Page 0x07 is free")
}
