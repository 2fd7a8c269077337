// Plays the game by its keys, for other tests. A Session runs the view with no terminal.
import extra/term_ui as ui
import extra/tui { Frame }
import ./app { App }
import ./view

pub data Player { app: App, session: ui.Session }

pub fn Player.new(seed: Int = 1, size: (Int, Int) = (80, 24)) -> Player {
  Player { app: App.skipping_help(seed), session: ui.Session.new(size) }
}

// Returns the text on the screen after these keys.
pub fn Player.press(edit self, keys: Str) -> Text {
  @session.send_keys(keys, uses_alt: false)
  @frame().text()
}

pub fn Player.frame(edit self) -> Frame {
  edit app = @app
  @session.render((edit provider) => with ui.View = edit provider { view.show(edit app) })
}

pub const up_key = "\x1b[A"
pub const down_key = "\x1b[B"
pub const left_key = "\x1b[D"
pub const right_key = "\x1b[C"
