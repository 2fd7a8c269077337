// The screen after a sale, which shows the new sign and says where every tube went.
import extra/term_ui as ui
import extra/tui { Event, Frame, Run }
import ./app { App, Receipt }
import ./flight
import ./game { Game }
import ./neon
import ./order { Order }
import ./palette { accent, bad, border, good, money, muted, strong }
import ./quote { Quote }
import ./strokes
import ./widgets { key_row, ledger, line, payment, run }
import ./word { Word }

const beat = 33ms
const flight_beats = 48

// Returns false for a key that means nothing here.
pub fn handle(edit app: App, event: Event) -> Bool {
  if event is not :key(:enter, _) { return false }
  app.receipt = none
  true
}

// The timer stops once the tubes have landed.
pub fn animate(edit receipt: Receipt) {
  if receipt.beats < flight_beats and ui.every("flight", beat) { receipt.beats += 1 }
}

fn paint_sale(edit frame: Frame, receipt: Receipt) {
  (width, height) = neon.extent(frame)
  from = strokes.lay_out_row(receipt.sale.taken_apart, width, height)
  to = strokes.lay_out(receipt.sale.sign, width, height)
  progress = F64(receipt.beats) / F64(flight_beats)
  neon.paint_strokes(edit frame, flight.in_flight(from, to, height, progress))
}

pub fn show(receipt: Receipt, game: Game) {
  sign = receipt.sale.sign
  line([
    run("{receipt.order.theme.customer}: ", accent),
    run("“{sign.text}! {thanks(receipt.quote)}”"),
  ])
  ui.canvas((edit frame) => paint_sale(edit frame, receipt))
  ui.panel("Receipt", padding: (1, 0), border_style: border(), () => {
    entry("Paid", payment(receipt.quote))
    entry("Made from", [run(sources(receipt.sale.taken_apart))])
    entry("In drawer", [run(game.stock.drawer.in_words())])
    entry("Scrapped", [run(receipt.scrapped.in_words())])
    entry("Traded in", [run(sources(receipt.order.trade_ins))])
    entry("Ledger", [run(ledger(game.stock))])
    entry("Best sale", comparison(receipt))
    if not game.counter.walked_out.is_empty() {
      entry("Counter", walk_outs(game.counter.walked_out))
    }
  })

  key_row([
    ("Enter", if game.order() is none { "close up" } else { "next customer" }),
    ("Esc", "quit"),
  ])
}

// A best sale from three or four signs can take a second row.
fn entry(label: Str, runs: List<Run>) {
  ui.row(() => {
    ui.label(label, style: muted(), width: :fixed(11))
    ui.styled_text(runs, width: :fill)
  })
}

fn walk_outs(gone: [Order]) -> List<Run> {
  names = gone.map(each => each.theme.customer).join(" and ")
  [run("{names} walked out", bad), run(": no word in reach.")]
}

fn sources(signs: [Word]) -> Text {
  if signs.is_empty() { "leftovers" } else { signs.map(sign => sign.text).join(" + ") }
}

fn thanks(paid: Quote) -> Str {
  if paid.bonus > 0 { return "And not one tube left over. That's art." }
  if paid.tip > quote.tip_per_kind { return "You'd never know it had said anything else." }
  if paid.price >= 7 * quote.price_per_letter { return "They'll read that from across town." }
  if paid.tip > 0 { "Neat work. Keep the change." } else { "That will do nicely." }
}

fn comparison(receipt: Receipt) -> List<Run> {
  best = receipt.best
  if receipt.quote.total() >= best.pay {
    return [run("Yours! Nothing would have paid more.", good)]
  }

  [
    run(best.sign.text, strong),
    run(" from {sources(best.taken_apart)}, to {best.customer}, for "),
    run("${best.pay}", money),
  ]
}
