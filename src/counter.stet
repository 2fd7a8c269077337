// Who waits at the counter. This module only reads the stock, and never sees the till, so nobody's
// coming or going can move a tube or a dollar.
import random { Rng }
import ./order { Order, can_serve, choose_theme, holds, is_next, nobody_may_come }
import ./stock { Stock }
import ./vocabulary { Vocabulary }
import ./word { Word }

pub const places = 3

pub type Counter {
  // Left to right, in order of arrival.
  pub readonly waiting: List<Order> = [],
  pub readonly chosen: Size = 0,
  // Those who left after the last sale.
  pub readonly walked_out: List<Order> = [],
  // The names of the themes that have been served.
  pub readonly served: List<Text> = [],
  pub readonly arrivals: Size = 0,
  rng: Rng,
}
  claim @waiting.size <= 3
  claim @chosen == 0 or @chosen < @waiting.size
  // Nobody waits twice over.
  claim every right in 0..@waiting.size {
    every left in 0..right { @waiting[left].theme.name != @waiting[right].theme.name }
  }

pub fn Counter.new(words: Vocabulary, shop: Stock, rng: Rng) -> Counter {
  var opened = Counter { rng }
  opened.fill(words, shop)
  opened
}

// The chosen customer's order, or none once the shop has closed.
pub fn Counter.order(self) -> read Order? { @waiting.get(@chosen) }

pub fn Counter.choose(edit self, place: Size) {
  require place < @waiting.size
  claim identical(self, Counter { ..old self, chosen: place })

  @chosen = place
}

// The chosen customer has bought a sign, which left the shop with this stock.
pub fn Counter.move_on(edit self, words: Vocabulary, shop: Stock) {
  require @chosen < @waiting.size

  buyer = @waiting.remove(@chosen)
  @served.push(buyer.theme.name)
  @chosen = 0

  available = shop.on_hand()
  @walked_out = @waiting.filter(each => not each.theme.is_within_reach(available))
  @waiting.retain(each => each.theme.is_within_reach(available))
  @fill(words, shop)
}

// The chosen customer has bought the last sign, so nobody walks out or arrives.
pub fn Counter.close(edit self) {
  require @chosen < @waiting.size

  @served.push(@waiting[@chosen].theme.name)
  @chosen = 0
  @waiting = []
  @walked_out = []
}

// Every third arrival brings two signs.
fn trade_in_count(arrival: Int) -> Size {
  if arrival % 3 == 0 { 2 } else { 1 }
}

fn Counter.fill(edit self, words: Vocabulary, shop: Stock) {
  while @waiting.size < places {
    theme = choose_theme(words.themes, shop, @served, @waiting, edit @rng) else return
    @arrivals += 1
    trade_ins = @rng.sample(words.old_signs, trade_in_count(@arrivals))
    @waiting.push(Order { theme, trade_ins })
  }
}
