// Finds the best that could be done for an order, to show the player afterward.
import ./bench { benches }
import ./game { Game }
import ./order { Order }
import ./quote { Quote }
import ./tubes { Tubes }
import ./word { Word }

pub data Offer { customer: Text, sign: Word, taken_apart: List<Word>, pay: Int }

// What filling this order from this bench would pay, with no hint taken.
pub fn Offer.new(order: Order, sign: Word, taken_apart: [Word], bench: Tubes) -> Offer {
  pay = Quote(sign, bench, had_hint: false).total()
  Offer { customer: order.theme.customer, sign, taken_apart, pay }
}

// Tries every waiting customer's words with every choice of old signs. Returns none once the game
// is over.
//
// Of the offers that pay the most, it takes the one with the fewest tubes apart. Any tie after that
// goes to the first that was tried: the leftmost customer, then the choice that spares the newest
// sign in which they differ, and then the word that's first in the book.
pub fn best_offer(game: Game) -> Offer? {
  all = benches(game.stock)
  var offers = List<Offer>()
  for order in game.counter.waiting {
    for bench in all {
      taken_apart = bench.hooks.map(hook => game.stock.rack[hook].word)
      for sign in order.theme.words {
        if bench.tubes.covers(sign.tubes) {
          offers.push(Offer(order, sign, taken_apart, bench.tubes))
        }
      }
    }
  }

  offers.max_by(offer => (offer.pay, -offer.taken_apart.sum(each => each.tubes.total())))
}
