// The last screen: how the shop did, and the street that it lit.
import extra/term_ui as ui
import extra/tui { Event }
import ./app { App }
import ./game { Game, rent }
import ./neon
import ./palette { border, muted }
import ./tubes { Kind, Tubes }
import ./widgets { centered, key_row, ledger, run }
import ./word { Word }

pub const famous_takings = 1250
pub const legend_takings = 1400
const signs_per_row = 4

table Rank | sign: Str | story: Str {
  evicted  | "EVICTED" | "The landlord has come for the keys. He'd like a sign, too."
  open     | "OPEN"    | "The rent is paid, and the lights stay on for another month."
  famous   | "FAMOUS"  | "The rent is paid, and people cross town to see your street."
  legend   | "LEGEND"  | "You could afford new glass now. You wouldn't dream of it."
}

fn rank_for(till: Int) -> Rank {
  if till < rent { return :evicted }
  if till < famous_takings { :open } else if till < legend_takings { :famous } else { :legend }
}

expect [990, 999, 1000, 1240, 1249].map(till => rank_for(till))
  == [:evicted, :evicted, :open, :open, :open]

expect [1250, 1390, 1399, 1400].map(till => rank_for(till)) == [:famous, :famous, :famous, :legend]

// Returns false for a key that means nothing here.
pub fn handle(edit app: App, event: Event) -> Bool {
  match event {
    :key(:char('n' | 'N'), _) => app = App.skipping_help(app.seed +% 1)
    :key(:char('r' | 'R'), _) => app = App.skipping_help(app.seed)
    else => return false
  }

  true
}

pub fn show(game: Game, seed: Int) {
  rank = rank_for(game.till)
  sign = Word(rank.sign)
  ui.canvas((edit frame) => neon.paint_word(edit frame, sign, sign.tubes))
  ui.column(gap: 1, () => {
    centered([run(rank.story)])
    ui.panel(
      "Your street",
      gap: 1,
      padding: (0, 1),
      border_style: border(),
      () => street(game.stock.sold),
    )
    centered([run("{ledger(game.stock)}. Seed {seed}.", muted())])
    key_row([("N", "new game"), ("R", "replay this seed"), ("Esc", "quit")])
  })
}

fn street(signs: [Word]) {
  for row, neighbors in signs.chunks(signs_per_row).list() {
    ui.row(() => {
      for column, sign in neighbors {
        style = palette.tube_style(Kind.all[(row + column) % Kind.all.size])
        ui.label(sign.text, style: style, align: :center, width: :fill)
      }
    })
  }
}
