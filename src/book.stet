// The pattern book, which lists the theme's words that start with what's been typed.
import extra/term_ui as ui
import extra/tui { Run }
import ./game { Game }
import ./palette { border, good, muted }
import ./vocabulary { Theme }
import ./widgets { run }
import ./word { Word }

pub fn show(game: Game, theme: Theme, typed: Str, rows: Size) {
  matches = theme.words.filter(each => each.text.starts_with(typed))

  // After a wrong guess, the whole list is more use than an empty one.
  listed = if matches.is_empty() { theme.words } else { matches }
  note = if game.had_hint { ", and those in CAPITALS fit the bench" } else { "" }
  title = "Book of {theme.name}: {listed.size.with_noun("word", "words")}{note}"
  page = entries(game, listed)
  ui.panel(title, height: :fixed(rows), padding: (1, 0), border_style: border(), () => {
    // The list is named after what it says, so any change to that starts it from its top again.
    ui.scroll(page.map(entry => entry.text).join(""), () => ui.styled_text(page))
  })
}

// A list forgets its place as soon as a frame leaves it out, so this shows the book in no rows.
pub fn keep_place(game: Game, theme: Theme, typed: Str) { show(game, theme, typed, 0) }

// With a hint, the words that fit the bench come first.
fn entries(game: Game, words: [Word]) -> List<Run> {
  if not game.had_hint { return words.map(each => run("{each.text.lower_ascii()} ")) }

  fitting = words.filter(each => game.refusal(each) is none)
  others = words.filter(each => game.refusal(each) is not none)
  fitting.map(each => run("{each.text} ", good))
    + others.map(each => run("{each.text.lower_ascii()} ", muted()))
}
