import ./catalog { built_in }
import ./fixtures { stock_of, theme_of }

fn said(stock: Stock, theme: Theme) -> Text {
  find_clue(stock, theme)?.in_words(stock) else "no star"
}

fn opening_clue(signs: [Str], customer: Str) -> Text {
  theme = built_in.themes.first_where(each => each.customer == customer) else panic("who?")
  said(stock_of(signs), theme)
}

test "the clues for some opening racks" {
  expect opening_clue(["MART", "GROCERY", "RADIO"], "Wanda Farr") == "Anagram: 4 letters from MART"
  expect opening_clue(["GROCERY", "SPA", "BAR"], "Wanda Farr")
    == "Anagram: 6 letters from SPA + BAR"
  expect opening_clue(["GRILL", "FLORIST", "BAR"], "Monsieur Yves")
    == "Anagram: 6 letters from FLORIST"
  expect opening_clue(["SALE", "EATS", "KEYS"], "Indigo Joe") == "Anagram: 4 letters from SALE"
  expect opening_clue(["SPA"], "Monsieur Yves") == "no star"
}

test "an anagram has to use the whole drawer, and may need no sign" {
  disk = theme_of(["DISK"])
  expect said(stock_of([], "MOP"), disk) == "Anagram: 4 letters from the drawer alone"
  expect said(stock_of(["BAR"], "MOP"), disk) == "Anagram: 4 letters from the drawer alone"
  expect said(stock_of(["BAR", "MO"], "P"), disk) == "Anagram: 4 letters from MO"
  expect said(stock_of(["MOP"], "C"), disk) == "no star"
  expect said(stock_of([]), disk) == "no star"
    and said(stock_of(["MOP"]), theme_of([])) == "no star"
}

test "a longer word comes before fewer signs, and fewer signs before lower hooks" {
  stock = stock_of(["M", "OP", "BAR", "MOP"])
  expect find_clue(stock, theme_of(["ARB", "DISK"])) == Clue { letters: 4, hooks: [3] }
  expect find_clue(stock, theme_of(["DISK", "BARMP", "POBAR"]))
    == Clue { letters: 5, hooks: [1, 2] }
}

test "hooks 1 and 4 come before 2 and 3" {
  expect said(stock_of(["M", "MO", "P", "OP"]), theme_of(["DISK"]))
    == "Anagram: 4 letters from M + OP"
}

test "a clue can need all four signs, and ignores which are apart" (apart: [Bool; 4]) {
  var stock = stock_of(["D", "I", "S", "K"])
  for hook, is_apart in apart { stock.set_apart(hook, is_apart) }
  expect said(stock, theme_of(["MOP"])) == "Anagram: 3 letters from D + I + S + K"
}
