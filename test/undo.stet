// Makes long histories on the built program and undoes them, watching its memory and its speed.
import ./player { Player }

const fork_example: [u8] = embed "../examples/fork.txt"

// One process, whose 20,000 writable entries each map the physical page of the same number.
fn large_snapshot() -> Text {
  var text = "levels 5 5 5 5\noffset 12\npages 65536\nprocess 1 large\n"
  for page in 0..20_000 { text.add("{page << 12} {page} writable\n") }
  text
}

fn press_quickly(edit player: Player, key: Str, expected: Str) {
  start = Clock.monotonic()
  player.press(key, expected)
  taken = Clock.monotonic() - start
  if taken > 500ms { panic("{key} took {taken}") }
}

fn quit_under(take player: Player, most_megabytes: Int, steps: Str) {
  peak = player.quit()
  if peak >= most_megabytes {
    panic("{steps} took {peak} MB, and not under {most_megabytes}")
  }
}

// What a write to the first entry would do after so many presses of p.
fn forecast(presses: Int) -> Str {
  if presses % 2 == 1 { "faults: the entry is protected" } else { "succeeds: the entry allows it" }
}

fn hold_p_down() {
  var player = Player.start(large_snapshot())
  press_quickly(edit player, "l", "has 20,000 mappings")
  for presses in 1..=1000 { press_quickly(edit player, "p", forecast(presses)) }
  for presses in reverse 0..1000 { press_quickly(edit player, "u", forecast(presses)) }
  press_quickly(edit player, "u", "There's nothing to undo.")
  quit_under(player, 200, "1,000 presses of p")
}

fn fork_again_and_again() {
  var player = Player.start(fork_example.utf8_lossy())
  for child in 4..=1003 { player.press("+\r", "into pid {child}.") }
  player.press("", "The tables hold 4,011 mappings")
  for forks in reverse 0..1000 {
    player.press("u", "The tables hold {(11 + 4 * forks).with_commas()} mappings")
  }

  player.press("u", "There's nothing to undo.")
  player.press("ff00", "(stack, writable)")
  player.press("m\x1b[B", "shell child (pid 2) maps")
  player.press("\x1b[F", "editor (pid 3) maps")
  quit_under(player, 200, "1,000 forks")
}

const down = "\x1b[B"
const rounds = 50

// `approach` is the keys that lead to a step, `keys` make one, and `notice` is what's said of it.
data Step { approach: Text, keys: Text, notice: Text }

const each_kind_of_step = [
  Step { approach: "l", keys: "{down}p", notice: "Protected" },
  Step { approach: "{down}l", keys: "{down}w", notice: "Copied" },
  Step { approach: "{down}{down}l", keys: "{down}w", notice: "Wrote" },
  Step { approach: "{down}{down}{down}", keys: "+\r", notice: "Forked" },
  Step { approach: "{down}{down}{down}", keys: "k\r", notice: "Ended" },
]

// The large machine, with room for each kind of step to change a little of it, again and again.
fn varied_snapshot() -> Text {
  var text = large_snapshot() + "process 2 sharer\n"
  for number in 0..=rounds { text.add("{number << 12} 20000 copy-on-write\n") }
  text.add("process 3 loner\n")
  for number in 0..=rounds { text.add("{number << 12} {21_000 + number} copy-on-write\n") }
  for pid in 4..4 + rounds { text.add("process {pid} small\n0 {22_000 + pid} writable\n") }
  text
}

fn player_after(step: Step, count: Size) -> Player {
  var player = Player.start(varied_snapshot())
  player.press(step.approach, "")
  for _ in 0..count {
    player.press(step.keys, step.notice)
    player.press(" ", "q quit")
  }

  player
}

// The machine takes over 3 MB, so this leaves room for a few copies of it, and not for one a step.
fn repeat_small_step(step: Step) {
  allowed = player_after(step, 2).quit() + 15
  quit_under(player_after(step, rounds), allowed, "{rounds} times {step.notice}")
}

fn main() {
  for step in each_kind_of_step { repeat_small_step(step) }
  hold_p_down()
  fork_again_and_again()
}
