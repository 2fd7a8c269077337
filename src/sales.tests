// Chooses sales for other tests, which can make them in a Game or type them at the keys.
import ./game { Game }
import ./offer { Offer, best_offer }
import ./players { right_key }
import ./word { Word }

// The buyer's place at the counter, the hooks of the signs to take apart, and the word to sell.
pub data Sale { place: Size, hooks: List<Size>, sign: Word }

pub fn Sale.make(self, edit game: Game) {
  game.choose(@place)
  for hook in 0..game.stock.rack.size { game.set_apart(hook, @hooks.has(hook)) }
  game.sell(@sign)
}

// The keys that type it from the start of an order. Enter then sells it.
pub fn Sale.keys(self) -> Text {
  "{right_key.repeat(@place)}{@hooks.map(hook => "{hook + 1}").join("")}{@sign.text}"
}

pub fn sale_of(game: Game, offer: Offer) -> Sale {
  place = game.counter.waiting.find_where(order => order.theme.customer == offer.customer)
    else panic("an offer is to someone who's waiting")

  // The rack may hold two signs that say the same.
  var wanted = copy offer.taken_apart, hooks = List<Size>()
  for hook, sign in game.stock.rack {
    at = wanted.find(sign.word) else continue
    _ = wanted.remove(at)
    hooks.push(hook)
  }

  Sale { place, hooks, sign: offer.sign }
}

pub fn best_sale(game: Game) -> Sale {
  sale_of(game, best_offer(game) else panic("the game is over"))
}

// Takes every sign apart to sell this word to the chosen customer.
pub fn wasteful_sale(game: Game, sign: Word) -> Sale {
  Sale {
    place: game.counter.chosen,
    hooks: List.filled_by(game.stock.rack.size, hook => hook),
    sign,
  }
}

// One of those for each word that fits, in the book's order.
pub fn wasteful_sales(game: Game) -> List<Sale> {
  order = game.order() else panic("the game is over")
  available = game.stock.on_hand()
  fitting = order.theme.words.filter(sign => available.covers(sign.tubes))
  fitting.map(sign => wasteful_sale(game, sign))
}
