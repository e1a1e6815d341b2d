// Makes long histories on the built program and undoes them, watching its memory and its speed.
import ./player { Player }

const fork_example: [u8] = embed "../examples/fork.txt"

// One process, whose 20,000 writable entries each map the physical page of the same number.
fn large_snapshot() -> Text {
  var text = "levels 5 5 5 5\noffset 12\npages 65536\nprocess 1 large\n"
  for page in 0..20_000 { text.add("{page << 12} {page} writable\n") }
  text
}

fn press_quickly(edit player: Player, key: Str, expected: Str) {
  start = Clock.monotonic()
  player.press(key, expected)
  taken = Clock.monotonic() - start
  if taken > 500ms { panic("{key} took {taken}") }
}

fn quit_under(take player: Player, most_megabytes: Int, steps: Str) {
  peak = player.quit()
  if peak >= most_megabytes {
    panic("{steps} took {peak} MB, and not under {most_megabytes}")
  }
}

// What a write to the first entry would do after so many presses of p.
fn forecast(presses: Int) -> Str {
  if presses % 2 == 1 { "faults: the entry is protected" } else { "succeeds: the entry allows it" }
}

fn hold_p_down() {
  var player = Player.start(large_snapshot())
  press_quickly(edit player, "l", "has 20,000 mappings")
  for presses in 1..=1000 { press_quickly(edit player, "p", forecast(presses)) }
  for presses in reverse 0..1000 { press_quickly(edit player, "u", forecast(presses)) }
  press_quickly(edit player, "u", "There's nothing to undo.")
  quit_under(player, 200, "1,000 presses of p")
}

fn fork_again_and_again() {
  var player = Player.start(fork_example.utf8_lossy())
  for child in 4..=1003 { player.press("+\r", "into pid {child}.") }
  player.press("", "The tables hold 4,011 mappings")
  for forks in reverse 0..1000 {
    player.press("u", "The tables hold {(11 + 4 * forks).with_commas()} mappings")
  }

  player.press("u", "There's nothing to undo.")
  player.press("ff00", "(stack, writable)")
  player.press("m\x1b[B", "shell child (pid 2) maps")
  player.press("\x1b[F", "editor (pid 3) maps")
  quit_under(player, 200, "1,000 forks")
}

fn main() {
  hold_p_down()
  fork_again_and_again()
}
