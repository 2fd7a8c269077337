// Small pieces that several screens use.
import extra/term_ui as ui
import extra/tui { Run, Style }
import ./palette

pub fn run(text: Str, style: Style = palette.plain) -> Run { Run { text, style } }

pub fn line(take runs: List<Run>) { ui.styled_text(runs, wraps: false) }

pub fn centered(take runs: List<Run>) { ui.styled_text(runs, align: :center) }

// A row of keys, each with what it does.
pub fn key_row(keys: [(Str, Str)]) {
  var runs = List<Run>()
  for (key, action) in keys {
    gap = if runs.is_empty() { "" } else { "  " }
    runs += [run("{gap}{key}", palette.strong), run(" {action}", palette.muted)]
  }

  centered(runs)
}
