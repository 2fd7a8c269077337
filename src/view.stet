// Chooses the screen to show, and gives it the keys.
import extra/term_ui as ui
import extra/tui { Event }
import ./app { App }
import ./book
import ./ending
import ./game { Game, orders_per_game, rent }
import ./help
import ./palette { accent, good, money, muted }
import ./receipt
import ./widgets { line, run }
import ./workshop

pub fn show(edit state: App) {
  ui.intercept_keys(event => handle(edit state, event))
  if ui.is_pressed(:escape) {
    if state.is_under_way() { state.is_confirming_quit = true } else { ui.quit() }
  }

  if edit state.receipt is some(sold) { receipt.animate(edit sold) }

  ui.with_size((_, rows) => ui.column(height: :fill, padding: (1, 0), style: palette.page, () => {
    heading(state.shop)
    if state.shows_help {
      help.show()
      if state.shop.order() is some(waiting) {
        book.keep_place(state.shop, waiting.theme, state.typed.text)
      }
    } else if state.receipt is some(sold) {
      receipt.show(sold, state.shop)
    } else if state.shop.order() is some(waiting) {
      workshop.show(state, waiting, rows)
    } else {
      ending.show(state.shop, state.seed)
    }
  }))

  if state.is_confirming_quit { quit_dialog(edit state) }
}

// Returns false for a key that means nothing on this screen.
fn handle(edit state: App, event: Event) -> Bool {
  if state.is_confirming_quit { return false }
  if event is :key(_, _) { state.last_sweep = none }

  match event {
    :key(:tab, _) => state.shows_help = not state.shows_help
    :key(:enter | :escape | :char(' '), _) if state.shows_help => state.shows_help = false
    // The book is out of sight but still there, so its keys stop here.
    :key(:up | :down | :page_up | :page_down | :home | :end, _) if state.shows_help => {}
    _ if state.shows_help => return false
    :key(:enter, _) if state.receipt is not none => state.receipt = none
    _ if state.receipt is not none => return false
    _ if state.shop.order() is not none => return workshop.handle(edit state, event)
    :key(:char('n' | 'N'), _) => state = App { ..App(state.seed +% 1), shows_help: false }
    :key(:char('r' | 'R'), _) => state = App { ..App(state.seed), shows_help: false }
    else => return false
  }

  true
}

fn quit_dialog(edit state: App) {
  ui.dialog("quit", "Shut the shop?", () => {
    // A dialog has the terminal's own background, which may be light, so it has none of our colors.
    ui.text("This game won't be saved.\nPress Y to quit, or N to keep playing.", align: :center)
    if ui.is_pressed(:char('y')) or ui.is_pressed(:char('Y')) { ui.quit() }
    if ui.is_pressed(:char('n')) or ui.is_pressed(:char('N')) or ui.is_pressed(:escape) {
      state.is_confirming_quit = false
    }
  })
}

fn heading(shop: Game) {
  ui.row(() => {
    line([run("SECONDHAND NEON", accent)])
    ui.spacer()
    line([
      run("Sold ", muted()),
      run("{shop.stock.sold.size}/{orders_per_game}"),
      run("   Scrap ", muted()),
      run("{shop.stock.scrap.total()}"),
      run("   Till ", muted()),
      run("${shop.till.with_commas()}", if shop.till >= rent { good } else { money }),
      run(" of ${rent.with_commas()} rent", muted()),
    ])
  })
}
