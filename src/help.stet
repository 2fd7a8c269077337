// The first screen, which Tab brings back: the rules, and what each letter is made of.
import extra/term_ui as ui
import extra/tui { Run }
import ./game { orders_per_game, rent }
import ./neon
import ./palette { border, money, strong }
import ./quote { anagram_bonus, price_per_letter, tip_per_kind }
import ./stock { drawer_depth, rack_hooks }
import ./tubes { Kind }
import ./widgets { centered, key_row, line, run }
import ./word { Word }

const alphabet = "ABCDEFGHIJKLMNOPQRSTUVWXYZ"
const letters_per_row = 9
const symbols_per_letter = 6

pub fn show() {
  title = Word("NEON")
  ui.canvas((edit frame) => neon.paint_word(edit frame, title, title.tubes))
  ui.text(
    "There's no money for new glass. Take old signs apart, and spell each customer a word from"
      + " their book. You have {orders_per_game} orders to make the ${rent.with_commas()} rent."
  )
  ui.label("")
  earning(price_per_letter, "for each letter")
  earning(tip_per_kind, "tip for each kind of tube that you use to the last one on the bench")
  earning(anagram_bonus, "more for an anagram in glass, which leaves the bench bare")
  ui.label("")
  ui.text(
    "The drawer keeps {drawer_depth} leftovers of each kind, and the rack keeps your {rack_hooks}"
      + " newest signs. The rest is scrap. A hint costs that order's tip and bonus."
  )
  ui.panel("Letters", padding: (1, 0), border_style: border, () => {
    for letters in alphabet.bytes.chunks(letters_per_row) {
      line(letters.flat_map(each => chart_entry(each)))
    }

    centered(
      Kind.all.map(kind => run(" {palette.symbol(kind)} {kind.one}  ", palette.tube_style(kind)))
    )
  })

  key_row([("Enter", "to the shop"), ("Tab", "brings this page back")])
}

fn earning(dollars: Int, reason: Str) { line([run("  ${dollars} ", money), run(reason)]) }

fn chart_entry(letter: word.Letter) -> List<Run> {
  needed = word.recipe(letter)
  symbols = Kind.all.map(kind => {
    run(palette.symbol(kind).repeat(needed.count(kind)), palette.tube_style(kind))
  })

  [run("{Char(letter)} ", strong)]
    + symbols
    + [run(" ".repeat(symbols_per_letter - needed.total()))]
}
