// Small pieces that several screens use.
import extra/term_ui as ui
import extra/tui { Run, Style }
import ./palette
import ./quote { Quote }
import ./stock { Stock }

pub fn run(text: Str, style: Style = palette.plain) -> Run { Run { text, style } }

pub fn line(take runs: List<Run>) { ui.styled_text(runs, wraps: false) }

pub fn centered(take runs: List<Run>) { ui.styled_text(runs, align: :center) }

// A row of keys, each with what it does.
pub fn key_row(keys: [(Str, Str)]) {
  var runs = List<Run>()
  for (key, action) in keys {
    gap = if runs.is_empty() { "" } else { "  " }
    runs += [run("{gap}{key}", palette.strong), run(" {action}", palette.muted())]
  }

  centered(runs)
}

pub fn payment(paid: Quote) -> List<Run> {
  var runs: List<Run> = [run("${paid.price}", palette.money)]
  if paid.tip > 0 { runs.push(run(" + ${paid.tip} tip", palette.money)) }
  if paid.bonus > 0 {
    runs.push(run(" + ${paid.bonus} anagram bonus", palette.accent))
  }

  runs
}

// Accounts for every tube that has come into the shop.
pub fn ledger(stock: Stock) -> Text {
  in_signs = stock.sold.sum(sign => sign.tubes.total())
  "{stock.received.total()} tubes taken in = {stock.on_hand().total()} in stock"
    + " + {in_signs} sold + {stock.scrap.total()} scrap"
}
