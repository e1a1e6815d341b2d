// Makes one trip through the largest machine, on the built program. Whole screens are tested with a
// ui.Session.
import ./player { Player }

// The widest address, and every physical page in use. Process 1 maps them all, and process 2 all
// but the last.
fn largest_snapshot() -> Text {
  var text = "levels 10 10 10 10\noffset 16\npages 65536\n"
  for pid in 1..=2 {
    text.add("process {pid} worker\n")
    for page in 0..65_537 - pid {
      text.add("0xffffff{page.hex(4)}0000 {page} copy-on-write heap\n")
    }
  }

  text
}

// What to type, and what the screen then shows.
const trip: List<(Text, Text)> = [
  ("", "In use: 65,536 pages (4 GiB)"),
  ("ffffff1234abcd", "0xffffff1234abcd → physical 0x1234abcd"),
  ("\r", "no page is free"),
  ("mk", "1 page (64 KiB): 0xffff"),
  ("\r", "In use: 65,535 pages"),
  ("ffffffffff", "stopped at level 4"),
  ("l\x1b[F", "0xfffffffffe0000"),
  ("+", "would need 65,535 pages. 1 page is free."),
  ("\r", "The tables hold 131,070 mappings"),
  ("lp", "the entry is protected"),
  ("+", "or 65,535 with its"),
  ("\x1bp", "the entry is now copy-on-write"),
  ("w", "Copied to page 0xffff"),
  ("uuuu", "worker (pid 2) has 65,535 mappings"),
]

fn main() {
  var player = Player.start(largest_snapshot())
  for (keys, expected) in trip { player.press(keys, expected) }
  _ = player.quit()
}
