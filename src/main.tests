// These tests run the real main on a fake terminal. Time is simulated, so waiting takes no time.
import sockets { FakeSignals }
import system { FakeEnv, FakeLog, FakeStdin, FakeStdout }
import unix { FakeTerminal }
import extra/tui { Color, Frame, Pane, Run }
import ./game { Game, orders_per_game }
import ./sales { best_sale, wasteful_sales }

with Env = FakeEnv.new(),
  Log = FakeLog.new(),
  Signals = FakeSignals.new(),
  Stdin = FakeStdin { input: [], stays_open: true },
  Stdout, Console = FakeStdout.new(),
  Terminal = FakeTerminal.new()

test "Esc quits, and the terminal is put back" {
  // If the key were lost, the program would rightly keep running.
  run_as_written()
  Stdin.after(1s, "\r1")
  Stdin.after(2s, "\x1b")
  expect main() == 0 and Terminal.mode is :normal
  expect Stdout.out.contains("SECONDHAND")
}

test "Ctrl-C isn't a success" {
  run_as_written()
  Stdin.after(1s, "\x03")
  expect main() == 130
}

test "the terminal is put back after SIGTERM" {
  run_as_written()  // If the signal were lost, the program would rightly keep running.
  Signals.after(1s, :term)
  _ = main()
  expect Terminal.mode is :normal and Signals.exit_signal == :term
  expect parting_words() == ""
}

test "it says so if there's no terminal" {
  Terminal.attached = false
  expect main() == 1 and Log.lines.any(line => line.contains("can't use the terminal"))
  expect Stdout.out.is_empty()
}

const ctrl_c = "\x03"
const frame_start = "\x1b[?2026h"
const frame_end = "\x1b[?2026l"

// Runs main, with time for any flight to end between one lot of keys and the next.
fn run_main(keys: [Text]) -> u8 {
  run_as_written()
  for at, typed in keys { Stdin.after(2s * (at + 1), typed) }
  main()
}

// Every frame that a terminal of this type shows, as these keys are pressed.
fn frames_on(term: Str, seed: Int, keys: [Text]) -> List<Frame> {
  Env.vars["TERM"] = term
  Env.arguments = ["{seed}"]
  _ = run_main(keys + [ctrl_c])

  var pane = Pane.new(80, 24, 0), frames = List<Frame>()
  output = Stdout.out.utf8_lossy()
  for drawing in output.split_text(frame_start).list()[1..] {
    _ = pane.push(drawing.cut_text(frame_end).0)
    frames.push(pane.frame(0))
  }

  frames
}

fn screen_on(term: Str, keys: [Text]) -> List<List<Run>> {
  frames = frames_on(term, 1, keys)
  frames[frames.size - 1].runs()
}

// The text's own color, and its background.
fn colors_of(screen: [List<Run>], text: Str) -> (Color, Color) {
  runs = screen.flat_map(row => row)
  found = runs.first_where(run => run.text.contains(text)) else panic("{text} isn't shown")
  (found.style.color, found.style.background)
}

const gray = Color.numbered(8)
const red = Color.numbered(9)
const green = Color.numbered(10)
const yellow = Color.numbered(11)
const cyan = Color.numbered(14)
const green_of_256 = Color.numbered(84)
const yellow_of_256 = Color.numbered(221)

test "with 16 colors, the quiet text and the borders are gray on black" {
  screen = screen_on(each("xterm", "screen", "linux"), ["\r2?"])
  for text in ["of $1,000 rent", "HOTEL and RADIO", "╭", "archery"] {
    expect colors_of(screen, text) == (gray, :black)
  }

  expect colors_of(screen, "DARTS PUCK SKI") == (green, :black)
}

test "with 16 colors, NEON is on black, and so is a sale all through its flight" {
  frames = frames_on("xterm", 1, ["\r3judo\r"])
  expect frames.size > 40
  for frame in frames {
    expect frame.runs().all(row => row.all(run => run.style.background is :black))
  }
}

test "with 16 colors, lit tubes are in four colors and dark ones are gray" {
  wall = screen_on("xterm", ["\r2?mahjong"])[5..11].flat_map(row => row)
  tubes = wall.filter(run => not run.text.is_blank())
  expect Set.of(tubes.map(run => run.style.color)) == Set.of([red, yellow, green, cyan, gray])
  expect wall.all(run => run.style.background is :black)
}

test "with 256 colors or more, a sign glows and the quiet colors keep their tint" {
  (colorterm, muted, border) = each(
    ("", Color.numbered(246), Color.numbered(97)),
    ("truecolor", Color.rgb(145, 135, 160), Color.rgb(115, 95, 155)),
  )

  Env.vars["COLORTERM"] = colorterm
  screen = screen_on("xterm-256color", ["\r3judo\r"])
  expect colors_of(screen, "Paid").0 == muted and colors_of(screen, "╭").0 == border
  expect colors_of(screen, "⣿").1 != colors_of(screen, "Paid").1
}

test "the till turns green once it has the rent, and only the twelfth receipt closes up" {
  var game = Game(1), keys = List<Text>(), tills = List<Int>()
  for _ in 0..12 {
    sale = best_sale(game)
    sale.make(edit game)
    keys.push("\r{sale.keys()}\r")
    tills.push(game.till)
  }

  expect game.till >= 1000
  frames = frames_on("xterm-256color", 1, keys)
  for at, till in tills {
    frame = frames.first_where(each => each.text().contains("Sold {at + 1}/12"))
      else panic("each sale has a receipt")
    expect frame.text().contains(if at < 11 { "Enter next customer" } else { "Enter close up" })
    expect colors_of(frame.runs(), "${till.with_commas()}").0
      == if till < 1000 { yellow_of_256 } else { green_of_256 }
  }
}

test "NO_COLOR leaves out every color, even gray" {
  Env.vars["NO_COLOR"] = "1"
  for row in screen_on("xterm", ["\r2?mahjong"]) {
    expect row.all(run => run.style.color is :usual and run.style.background is :usual)
  }
}

// For each order of a game, the keys that sweep, take every sign apart and type a word that sells.
fn wasteful_keys(seed: Int) -> List<Text> {
  var game = Game(seed), keys = List<Text>()
  for _ in 0..orders_per_game {
    _ = game.sweep()
    sale = wasteful_sales(game)[0]
    sale.make(edit game)
    keys.push("*{sale.keys()}")
  }

  keys
}

fn expect_legible(run: Run) {
  white = Color.numbered(15)
  if run.style.background is :usual {
    // The quit dialog is on the terminal's own background, which may be light.
    expect [Color.usual, gray].has(run.style.color)
  } else {
    expect run.style.background == :black
    expect [gray, red, green, yellow, cyan, white].has(run.style.color)
  }

  if run.text.contains("─") or run.text.contains("│") { expect run.style.color == gray }
}

test "with 16 colors, every frame of a game is bright or gray on black, with gray borders" (
  seed: Int,
) {
  set_time_limit(120s)

  // The help page, a refusal, a sweep, a hint and a word with dark tubes.
  detours: List<Text> = ["\t", "\t", "\r", "*", "?", "quizwomb", " "]
  var keys: List<Text> = ["\r"]
  for sale in wasteful_keys(seed) { keys += detours + [sale, "\r", "\x1b", "n", "\r"] }

  frames = frames_on("xterm", seed, keys)
  for title in ["Letters", "Old signs", "Receipt", "Shut the shop?", "Your street"] {
    expect frames.any(frame => frame.text().contains(title))
  }

  for frame in frames {
    for run in frame.runs().flat_map(row => row) { expect_legible(run) }
  }
}

// What's left for the player to read, after the program has given the terminal's screen back.
fn parting_words() -> Text {
  expect Terminal.mode is :normal
  output = Stdout.out.utf8_lossy()
  output.cut_text("\x1b[?1049l").1 else panic("the screen wasn't given back")
}

test "leaving after a sale prints the seed once" {
  (leave, status) = each(("\x1by", 0), (ctrl_c, 130), ("\x1bn{ctrl_c}", 130))
  Env.arguments = ["1"]
  expect run_main(["\r3judo\r\r", leave]) == status
  expect parting_words() == "Seed 1.\n"
}

test "the seed that's printed for a new game starts that game again" {
  expect run_main(["\r", "\x1b"]) == 0
  first = copy Stdout.out
  Env.arguments = [parting_words().trim_prefix("Seed ").trim_suffix(".\n")]
  Stdout.out.clear()
  expect run_main(["\r", "\x1b"]) == 0 and Stdout.out == first
}

test "a seed that's refused isn't printed" {
  Env.arguments = ["x"]
  expect run_main([]) == 2 and Stdout.out.is_empty()
}

// Each place that a game can be left from, with the sales and then the keys that lead there, and
// the keys that leave it by Esc.
table Exit     | sales: Size | keys: Str | escape: Str {
  first_page   | 0           | ""        | "\x1b\x1b"
  workshop     | 0           | "\r"      | "\x1b"
  typed_word   | 0           | "\rab"    | "\x1b\x1b"
  receipt      | 1           | ""        | "\x1by"
  later_order  | 1           | "\r"      | "\x1by"
  help_page    | 1           | "\r\t"    | "\x1b\x1by"
  quit_dialog  | 1           | "\x1b"    | "y"
  last_receipt | 12          | ""        | "\x1by"
  ending       | 12          | "\r"      | "\x1b"
  replay       | 12          | "\rr"     | "\x1b"
  next_game    | 12          | "\rn"     | "\x1b"
}

fn expect_seed_on_leaving(seed: Int, exit: Exit, by_escape: Bool) {
  Env.arguments = ["{seed}"]
  sales = wasteful_keys(seed)[..exit.sales].map(sale => "\r{sale}\r").join("")
  leave = if by_escape { exit.escape } else { ctrl_c }
  status = run_main(["{sales}{exit.keys}"] + leave.char_list().map(key => "{key}"))
  expect status == if by_escape { 0 } else { 130 }
  expect parting_words() == "Seed {if exit is :next_game { seed +% 1 } else { seed }}.\n"
}

test "leaving from any screen prints just the seed of the game that was on" {
  expect_seed_on_leaving(each(1, 987654), each(Exit.all), each(true, false))
}

test "any seed is printed as it would be typed" (seed: Int, exit: Exit, by_escape: Bool) {
  expect_seed_on_leaving(seed, exit, by_escape)
}

test "after the largest seed, N starts the smallest" {
  expect_seed_on_leaving(9223372036854775807, :next_game, true)
  expect parting_words() == "Seed -9223372036854775808.\n"
}
