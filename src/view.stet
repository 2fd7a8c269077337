// Chooses the screen to show, and gives it the keys.
import extra/term_ui as ui
import extra/tui { Event }
import ./app { App }
import ./ending
import ./game { Game, orders_per_game, rent }
import ./palette { accent, good, money, muted }
import ./receipt
import ./widgets { line, run }
import ./workshop

pub fn show(edit state: App) {
  ui.intercept_keys(event => handle(edit state, event))
  if ui.is_pressed(:escape) { ui.quit() }
  if edit state.receipt is some(sold) { receipt.animate(edit sold) }

  ui.with_size((_, rows) => ui.column(height: :fill, padding: (1, 0), style: palette.page, () => {
    heading(state.shop)
    if state.receipt is some(sold) {
      receipt.show(sold, state.shop)
    } else if state.shop.order is some(waiting) {
      workshop.show(state, waiting, rows)
    } else {
      ending.show(state.shop, state.seed)
    }
  }))
}

// Returns false for a key that means nothing on this screen.
fn handle(edit state: App, event: Event) -> Bool {
  has_receipt = state.receipt is not none
  if state.shop.order is not none and not has_receipt { return workshop.handle(edit state, event) }

  match event {
    :key(:enter, _) if has_receipt => state.receipt = none
    :key(:char('n' | 'N'), _) if not has_receipt => state = App(state.seed +% 1)
    :key(:char('r' | 'R'), _) if not has_receipt => state = App(state.seed)
    else => return false
  }

  true
}

fn heading(shop: Game) {
  ui.row(() => {
    line([run("SECONDHAND NEON", accent)])
    ui.spacer()
    line([
      run("Sold ", muted),
      run("{shop.stock.sold.size}/{orders_per_game}"),
      run("   Scrap ", muted),
      run("{shop.stock.scrap.total()}"),
      run("   Till ", muted),
      run("${shop.till}", if shop.till >= rent { good } else { money }),
      run(" of ${rent} rent", muted),
    ])
  })
}
