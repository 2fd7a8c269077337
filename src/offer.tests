import ./game { orders_per_game, rent }
import ./sales { sale_of }

// Takes the best sale each time, which has to pay what it says.
fn best_takings(seed: Int) -> Int {
  var game = Game(seed)
  while best_offer(game) is some(offer) {
    expected = game.till + offer.pay
    sale_of(game, offer).make(edit game)
    expect game.till == expected
  }

  expect game.stock.sold.size == orders_per_game
  game.till
}

// README.md gives this count.
test "the best sale each time makes the rent on each of the first thousand seeds" {
  set_time_limit(120s)
  for seed in 0..1000 { expect best_takings(seed) >= rent }
}

test "the best sale each time can make just the rent, or miss it" {
  expect best_takings(3698) == rent and best_takings(6716) == 960
}

test "no choice of customer, signs and word beats the best offer" (
  seed: Int,
  apart: [Bool; 3],
  pick: u8,
) {
  var game = Game(seed)
  best = best_offer(game) else panic("the game has just begun")
  game.choose(pick % game.counter.waiting.size)
  order = copy game.order() else panic("the game has just begun")
  for hook, is_apart in apart { game.set_apart(hook, is_apart) }
  for sign in order.theme.words {
    expect game.refusal(sign) is not none or game.quote_for(sign).total() <= best.pay
  }
}
