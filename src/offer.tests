import ./game { orders_per_game, rent }

fn sell(edit shop: Game, offer: Offer) {
  place = shop.counter.waiting.find_where(each => each.theme.customer == offer.customer)
  shop.choose(place else panic("an offer is to someone who's waiting"))

  // The rack may hold two signs that say the same.
  var wanted = copy offer.taken_apart
  for hook in 0..shop.stock.rack.size {
    at = wanted.find(shop.stock.rack[hook].word)
    shop.set_apart(hook, at is not none)
    if at is some(found) { _ = wanted.remove(found) }
  }

  shop.sell(offer.sign)
}

test "each best offer sells for what it says, and together they make the rent" {
  // Of the million seeds that the program chooses from, the last two pay the least: just the rent.
  var shop = Game(each(List.filled_by(20, seed => seed) + [335953, 701814]))
  while best_offer(shop) is some(offer) {
    expected = shop.till + offer.pay
    sell(edit shop, offer)
    expect shop.till == expected
  }

  expect shop.stock.sold.size == orders_per_game and shop.till >= rent
}

test "no choice of customer, signs and word beats the best offer" (
  seed: Int,
  apart: [Bool; 3],
  pick: u8,
) {
  var shop = Game(seed)
  best = best_offer(shop) else panic("the game has just begun")
  shop.choose(pick % shop.counter.waiting.size)
  waiting = copy shop.order() else panic("the game has just begun")
  for hook, is_apart in apart { shop.set_apart(hook, is_apart) }
  for sign in waiting.theme.words {
    expect shop.refusal(sign) is not none or shop.quote_for(sign).total() <= best.pay
  }
}
