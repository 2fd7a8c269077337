import ./sales { wasteful_sale, wasteful_sales }

fn Game.chosen_order(self) -> Order { @order() else panic("the game is over") }

test "a word that's off the theme or short of tubes is refused" {
  var game = Game(1)
  sign = game.chosen_order().theme.words[0]
  expect game.refusal(sign) == :short_of(sign.tubes)
  expect game.sell(sign) fails :short_of(_)

  stray = wasteful_sale(game, Word(each("", "I", "ZZZ")))
  expect stray.make(edit game) fails :off_theme
  expect game.till == 0 and game.stock.rack.size == 3
}

test "a hint forfeits the tips for one order only" {
  var game = Game(1)
  game.take_hint()
  sale = wasteful_sales(game)[0]
  sale.make(edit game)
  expect game.till == 10 * sale.sign.text.size and not game.had_hint
}

fn Game.sell_wastefully(edit self, pick: u8) {
  possible = wasteful_sales(self)
  expect not possible.is_empty()
  possible[pick % possible.size].make(edit self)
}

test "even the most wasteful player can serve every customer" (seed: Int, picks: [u8; 12]) {
  var game = Game(seed), tubes_in = game.stock.on_hand().total()
  for pick in picks {
    trade_ins = game.chosen_order().trade_ins
    game.sell_wastefully(pick)
    expect game.stock.rack.map(sign => sign.word) == trade_ins

    tubes_in += trade_ins.sum(sign => sign.tubes.total())
    in_signs = game.stock.sold.sum(sign => sign.tubes.total())
    expect game.stock.on_hand().total() + in_signs + game.stock.scrap.total() == tubes_in
  }

  expect game.sell(game.stock.sold[0]) fails :closed
}

test "a seed repeats a game, and other seeds give other customers" {
  expect Game(7).counter.waiting == Game(7).counter.waiting and Game(7).stock == Game(7).stock
  expect Set.of(List.filled_by(40, seed => Game(seed).chosen_order().theme.name)).size >= 10
}

// What each arrival brought, in a game of wasteful sales to whichever customers are picked.
fn trade_ins_brought(seed: Int, picks: [u8; 12]) -> List<Text> {
  var game = Game(seed), brought = List<Text>()
  for pick in picks {
    newcomers = game.counter.waiting.last_items(game.counter.arrivals - brought.size)
    brought += newcomers.map(each => each.trade_ins.map(sign => sign.text).join("+"))
    game.choose(pick % game.counter.waiting.size)
    game.sell_wastefully(pick)
  }

  brought
}

test "a seed brings the same trade-ins however it's played" (
  seed: Int,
  picks: [u8; 12],
  other_picks: [u8; 12],
) {
  one = trade_ins_brought(seed, picks)
  other = trade_ins_brought(seed, other_picks)
  expect one.first_items(other.size) == other.first_items(one.size)
  for at, signs in one { expect signs.contains("+") == (at % 3 == 2) }
}

// Players pass seeds on, so what one brings mustn't change.
test "a seed keeps its opening signs and its trade-ins" (picks: [u8; 12]) {
  (seed, rack, brought) = each(
    (
      1,
      "TAILOR SALON BARBER",
      "SALE BAR HOTEL+RADIO ARCADE MART TACOS+TAILOR MOTEL ARCADE SALE+KEYS LOANS LIQUOR BAGELS+TATTOO",
    ),
    (
      11,
      "TOYS CAFE CABS",
      "SPA GARAGE VACANCY+BARBER BAR GRILL KEYS+TIRES TACOS ROOMS KEYS+ARCADE TACOS TATTOO CABS+CINEMA",
    ),
  )

  expect Game(seed).stock.rack.map(sign => sign.word.text).join(" ") == rack
  expect trade_ins_brought(seed, picks)[..12].join(" ") == brought
}

fn after_wasteful_sale(seed: Int, sign: Str) -> Game {
  var game = Game(seed)
  wasteful_sale(game, Word(sign)).make(edit game)
  game
}

test "a sweep may leave a customer just one word, from a sign that's still whole" {
  var game = after_wasteful_sale(1, "ACE")
  expect game.sweep() == :swept(12) and game.sweep() == :empty
  possible = wasteful_sales(game)
  expect possible.size == 1
  expect possible[0].make(edit game) succeeds
}

// With seed 17, all three need it, so a sweep would leave no sale to make.
test "a sweep is refused if anyone needs the drawer, whoever is chosen" {
  (seed, sign, customer) =
    each((17, "ANORAK", "Madame Zora"), (4, "ABROAD", "Mr. Pluvio"), (19, "HARBOR", "Auntie Bao"))

  var game = after_wasteful_sale(seed, sign)
  game.choose(each(0..3))
  before = game
  expect game.sweep() == :needed_by(customer)
  expect game.stock == before.stock and game.counter.waiting == before.counter.waiting
}
