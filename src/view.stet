// Chooses the screen to show, and gives it the keys.
import extra/term_ui as ui
import extra/tui { Event }
import ./app { App }
import ./book
import ./ending
import ./game { Game, orders_per_game, rent }
import ./help
import ./palette { accent, good, money, muted }
import ./receipt
import ./widgets { line, run }
import ./workshop

pub fn show(edit app: App) {
  ui.intercept_keys(event => handle(edit app, event))
  if ui.is_pressed(:escape) {
    if app.is_under_way() { app.is_confirming_quit = true } else { ui.quit() }
  }

  if edit app.receipt is some(sold) { receipt.animate(edit sold) }

  ui.with_size((_, rows) => ui.column(height: :fill, padding: (1, 0), style: palette.page, () => {
    heading(app.game)
    if app.shows_help {
      help.show()
      if app.game.order() is some(order) { book.keep_place(app.game, order.theme, app.typed.text) }
    } else if app.receipt is some(sold) {
      receipt.show(sold, app.game)
    } else if app.game.order() is some(order) {
      workshop.show(app, order, rows)
    } else {
      ending.show(app.game, app.seed)
    }
  }))

  if app.is_confirming_quit { quit_dialog(edit app) }
}

// Returns false for a key that means nothing on this screen.
fn handle(edit app: App, event: Event) -> Bool {
  if app.is_confirming_quit { return false }
  if event is :key(_, _) { app.last_sweep = none }

  match event {
    :key(:tab, _) => app.shows_help = not app.shows_help
    :key(:enter | :escape | :char(' '), _) if app.shows_help => app.shows_help = false
    // The book is out of sight but still there, so its keys stop here.
    :key(:up | :down | :page_up | :page_down | :home | :end, _) if app.shows_help => {}
    _ if app.shows_help => return false
    :key(:enter, _) if app.receipt is not none => app.receipt = none
    _ if app.receipt is not none => return false
    _ if app.game.order() is not none => return workshop.handle(edit app, event)
    :key(:char('n' | 'N'), _) => app = App { ..App(app.seed +% 1), shows_help: false }
    :key(:char('r' | 'R'), _) => app = App { ..App(app.seed), shows_help: false }
    else => return false
  }

  true
}

fn quit_dialog(edit app: App) {
  ui.dialog("quit", "Shut the shop?", () => {
    // A dialog has the terminal's own background, which may be light, so it has none of our colors.
    ui.text("This game won't be saved.\nPress Y to quit, or N to keep playing.", align: :center)
    if ui.is_pressed(:char('y')) or ui.is_pressed(:char('Y')) { ui.quit() }
    if ui.is_pressed(:char('n')) or ui.is_pressed(:char('N')) or ui.is_pressed(:escape) {
      app.is_confirming_quit = false
    }
  })
}

fn heading(game: Game) {
  ui.row(() => {
    line([run("SECONDHAND NEON", accent)])
    ui.spacer()
    line([
      run("Sold ", muted()),
      run("{game.stock.sold.size}/{orders_per_game}"),
      run("   Scrap ", muted()),
      run("{game.stock.scrap.total()}"),
      run("   Till ", muted()),
      run("${game.till.with_commas()}", if game.till >= rent { good } else { money }),
      run(" of ${rent.with_commas()} rent", muted()),
    ])
  })
}
