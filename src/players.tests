// Plays the game by its keys, for other tests. A Session runs the view with no terminal.
import extra/term_ui as ui
import extra/tui { Frame }
import ./app { App }
import ./neon
import ./tubes { Tubes }
import ./view
import ./word { Word }

pub data Player { app: App, session: ui.Session }

pub fn Player.new(seed: Int = 1, size: (Int, Int) = (80, 24)) -> Player {
  Player { app: App.skipping_help(seed), session: ui.Session.new(size) }
}

// Returns the text on the screen after these keys.
pub fn Player.press(edit self, keys: Str) -> Text {
  @session.send_keys(keys, uses_alt: false)
  @frame().text()
}

pub fn Player.frame(edit self) -> Frame {
  edit app = @app
  @session.render((edit provider) => with ui.View = edit provider { view.show(edit app) })
}

pub const left_key = "\x1b[D"
pub const right_key = "\x1b[C"

// Each customer's column of the counter, as in "▸ travel ★: ROOMS", on a screen of 80 by 24.
pub fn counter_of(screen: Str) -> List<Text> {
  columns = [12, 34, 56].map(start => {
    screen.lines()[1..3].map(row => {
      cell = row.pad_end(80).char_list()[start..start + 22].map(each => "{each}").join("")
      "{cell.trim()}"
    })
  })

  columns.map(rows => rows.join(": ")).filter(column => column != ": ")
}

pub fn clue_of(screen: Str) -> Text { screen.lines()[4].cut_text("Drawer").0.trim() }

// The drawer's four counts, each with its kind's symbol.
pub fn drawer_of(screen: Str) -> Text {
  counts = screen.lines()[4].cut_text("Drawer").1 else panic("the workshop shows the drawer")
  counts.words().list()[..4].join(" ")
}

// The words in the book, on a screen of 80 by 24.
pub fn page_of(screen: Str) -> Text { screen.lines()[19..22].join("\n") }

// The rows of the workshop's wall, on a screen of 80 by 24.
pub fn wall_of(screen: Str) -> List<Text> { screen.lines()[5..11].map(row => "{row.trim_end()}") }

// What that wall should show when there are just these tubes to light the word.
pub fn wall_with(sign: Word, available: Tubes) -> List<Text> {
  var frame = Frame.new((78, 6))
  neon.paint_word(edit frame, sign, available)
  frame.runs().map(row => " {row.map(run => run.text).join("")}").map(row => "{row.trim_end()}")
}
