// Finds the best that could be done for an order, to show the player afterward.
import ./game { Game }
import ./quote { Quote }
import ./word { Word }

pub data Offer { customer: Text, sign: Word, taken_apart: List<Word>, pay: Int }

// What selling this sign to the chosen customer would do, with the bench as it is and no hint
// taken.
pub fn Offer.new(game: Game, sign: Word) -> Offer {
  Offer {
    customer: game.order()?.theme.customer else panic("an offer is made to someone"),
    sign,
    taken_apart: game.stock.signs_apart(),
    pay: Quote(sign, game.stock.bench(), had_hint: false).total(),
  }
}

// Tries every waiting customer's words with every choice of old signs. Returns none once the game
// is over.
pub fn best_offer(game: Game) -> Offer? {
  hooks = game.stock.rack.size
  var trial = copy game, offers = List<Offer>()
  for place, order in game.counter.waiting {
    trial.choose(place)
    for choice in 0..(1 << hooks) {
      for hook in 0..hooks { trial.set_apart(hook, ((choice >> hook) & 1) == 1) }
      for sign in order.theme.words {
        if trial.refusal(sign) is none { offers.push(Offer(trial, sign)) }
      }
    }
  }

  offers.max_by(offer => (offer.pay, -offer.taken_apart.sum(each => each.tubes.total())))
}
