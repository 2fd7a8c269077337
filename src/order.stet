// A customer's order, and whether the shop could fill it.
import ./stock { Stock }
import ./vocabulary { Theme }
import ./word { Word }

// The trade-ins are handed over when the order is filled.
pub data Order { theme: Theme, trade_ins: List<Word> }

// Whether the theme has a word in reach, counting the signs that are still whole.
pub spec fn can_serve(stock: Stock, theme: Theme) -> Bool {
  any each in theme.words { stock.holds(each.tubes) }
}
