import ./game { orders_per_game, rent }

fn sell(edit shop: Game, offer: Offer) {
  place = shop.counter.waiting.find_where(each => each.theme.customer == offer.customer)
  shop.choose(place else panic("an offer is to someone who's waiting"))

  // The rack may hold two signs that say the same.
  var wanted = copy offer.taken_apart
  for hook in 0..shop.stock.rack.size {
    at = wanted.find(shop.stock.rack[hook].word)
    shop.set_apart(hook, at is not none)
    if at is some(found) { _ = wanted.remove(found) }
  }

  shop.sell(offer.sign)
}

// Takes the best sale each time, which has to pay what it says.
fn best_takings(seed: Int) -> Int {
  var shop = Game(seed)
  while best_offer(shop) is some(offer) {
    expected = shop.till + offer.pay
    sell(edit shop, offer)
    expect shop.till == expected
  }

  expect shop.stock.sold.size == orders_per_game
  shop.till
}

// README.md gives this count.
test "the best sale each time makes the rent on each of the first thousand seeds" {
  set_time_limit(120s)
  for seed in 0..1000 { expect best_takings(seed) >= rent }
}

test "the best sale each time can make just the rent, or miss it" {
  expect best_takings(3698) == rent and best_takings(6716) == 960
}

test "no choice of customer, signs and word beats the best offer" (
  seed: Int,
  apart: [Bool; 3],
  pick: u8,
) {
  var shop = Game(seed)
  best = best_offer(shop) else panic("the game has just begun")
  shop.choose(pick % shop.counter.waiting.size)
  waiting = copy shop.order() else panic("the game has just begun")
  for hook, is_apart in apart { shop.set_apart(hook, is_apart) }
  for sign in waiting.theme.words {
    expect shop.refusal(sign) is not none or shop.quote_for(sign).total() <= best.pay
  }
}
