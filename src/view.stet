// Chooses the screen to show, and gives it the keys.
import extra/term_ui as ui
import extra/tui { Event }
import ./app { App }
import ./ending
import ./game { Game, orders_per_game, rent }
import ./help
import ./palette { accent, good, money, muted }
import ./receipt
import ./widgets { line, run }
import ./workshop

pub fn show(edit app: App) {
  ui.intercept_keys(event => handle(edit app, event))
  if ui.is_pressed(:escape) {
    if app.is_under_way() { app.is_confirming_quit = true } else { ui.quit() }
  }

  // A sale's tubes fly on even behind the help page.
  if edit app.receipt is some(last_sale) { receipt.animate(edit last_sale) }

  ui.with_size((_, rows) => ui.column(height: :fill, padding: (1, 0), style: palette.page, () => {
    heading(app.game)
    match app.screen() {
      :help => help.show(app)
      :receipt(last_sale) => receipt.show(last_sale, app.game)
      :workshop(order) => workshop.show(app, order, rows)
      :ending => ending.show(app.game, app.seed)
    }
  }))

  if app.is_confirming_quit { quit_dialog(edit app) }
}

// Returns false for a key that means nothing on this screen.
fn handle(edit app: App, event: Event) -> Bool {
  if app.is_confirming_quit { return false }
  if event is :key(_, _) { app.last_sweep = none }
  if event is :key(:tab, _) {
    app.shows_help = not app.shows_help
    return true
  }

  match app.screen() {
    :help => help.handle(edit app, event)
    :receipt(_) => receipt.handle(edit app, event)
    :workshop(_) => workshop.handle(edit app, event)
    :ending => ending.handle(edit app, event)
  }
}

fn quit_dialog(edit app: App) {
  ui.dialog("quit", "Shut the shop?", () => {
    // A dialog has the terminal's own background, which may be light, so it has none of our colors.
    ui.text("This game won't be saved.\nPress Y to quit, or N to keep playing.", align: :center)
    if ui.is_pressed(:char('y')) or ui.is_pressed(:char('Y')) { ui.quit() }
    if ui.is_pressed(:char('n')) or ui.is_pressed(:char('N')) or ui.is_pressed(:escape) {
      app.is_confirming_quit = false
    }
  })
}

fn heading(game: Game) {
  ui.row(() => {
    line([run("SECONDHAND NEON", accent)])
    ui.spacer()
    line([
      run("Sold ", muted()),
      run("{game.stock.sold.size}/{orders_per_game}"),
      run("   Scrap ", muted()),
      run("{game.stock.scrap.total()}"),
      run("   Till ", muted()),
      run("${game.till.with_commas()}", if game.till >= rent { good } else { money }),
      run(" of ${rent.with_commas()} rent", muted()),
    ])
  })
}
