// The first screen, which Tab brings back: the rules, and what each letter is made of.
import extra/term_ui as ui
import extra/tui { Event, Run }
import ./app { App }
import ./book
import ./counter { places }
import ./ending { famous_takings, legend_takings }
import ./game { orders_per_game, rent }
import ./neon
import ./palette { border, money, strong }
import ./quote { anagram_bonus, price_per_letter, tip_per_kind }
import ./stock { drawer_depth, rack_hooks }
import ./tubes { Kind }
import ./widgets { centered, key_row, line, run }
import ./word { Word }

const alphabet = "ABCDEFGHIJKLMNOPQRSTUVWXYZ"
const title_columns = 40
const letters_per_row = 9
const symbols_per_letter = 6

// Players come here to look up a word that they've scrolled to, so the book has to keep its place.
// It stays behind the page, out of sight, and `handle` stops the keys that would scroll it.
pub fn show(app: App) {
  page()
  if app.game.order() is some(order) { book.keep_place(app.game, order.theme, app.typed.text) }
}

// Returns false for a key that means nothing here.
pub fn handle(edit app: App, event: Event) -> Bool {
  match event {
    :key(:enter | :escape | :char(' '), _) => app.shows_help = false
    :key(:up | :down | :page_up | :page_down | :home | :end, _) => {}
    else => return false
  }

  true
}

fn page() {
  ui.row(height: :fill, gap: 1, () => {
    title = Word("NEON")
    ui.column(width: :fixed(title_columns), () => {
      ui.canvas((edit frame) => neon.paint_word(edit frame, title, title.tubes))
    })

    ui.column(width: :fill, () => {
      ui.spacer()
      ui.text(
        "There's no money for new glass. Take old signs apart, and spell a customer a word from"
          + " their book. You have {orders_per_game} orders to make the ${rent.with_commas()} rent."
          + " FAMOUS takes ${famous_takings.with_commas()}, and LEGEND"
          + " ${legend_takings.with_commas()}."
      )
      ui.spacer()
    })
  })

  line([
    run("${price_per_letter}", money),
    run(" for each letter, and a "),
    run("${tip_per_kind}", money),
    run(" tip for each kind of tube used up on the bench"),
  ])
  rule("${anagram_bonus}", "more for an anagram in glass, which leaves the bench bare")
  rule(palette.star, "marks a customer with an anagram in reach. Choose them for a free clue.")
  rule("←→", "choose among up to {places} customers, for free. Only the buyer trades in.")
  rule("?", "marks the words that fit until the next sale, and costs its tip and bonus.")
  rule("*", "sweeps the drawer into the scrap, unless that leaves a customer no word.")
  ui.text(
    "The drawer keeps {drawer_depth} leftovers of each kind, and the rack keeps your {rack_hooks}"
      + " newest signs. The rest is scrap. After a sale, anyone with no word in reach walks out,"
      + " but may return. Then newcomers arrive, by words in reach and then by star. Someone"
      + " you've served only comes back to an empty counter."
  )
  ui.panel("Letters", padding: (1, 0), border_style: border(), () => {
    for letters in alphabet.bytes.chunks(letters_per_row) {
      line(letters.flat_map(each => chart_entry(each)))
    }

    centered(
      Kind.all.map(kind => run(" {palette.symbol(kind)} {kind.one}  ", palette.tube_style(kind)))
    )
  })

  key_row([("Enter", "to the shop"), ("Tab", "brings this page back")])
}

fn rule(symbol: Str, meaning: Str) { line([run("{symbol.pad_start(3)} ", money), run(meaning)]) }

fn chart_entry(letter: word.Letter) -> List<Run> {
  needed = word.recipe(letter)
  symbols = Kind.all.map(kind => {
    run(palette.symbol(kind).repeat(needed.count(kind)), palette.tube_style(kind))
  })

  [run("{Char(letter)} ", strong)]
    + symbols
    + [run(" ".repeat(symbols_per_letter - needed.total()))]
}
