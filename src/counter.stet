// Who waits at the counter. This module only reads the stock, and never sees the till, so nobody's
// coming or going can move a tube or a dollar.
import random { Rng }
import ./arrival { choose_theme, is_next, nobody_may_come }
import ./order { Order, can_serve }
import ./stock { Stock }
import ./tubes { Tubes }
import ./vocabulary { Vocabulary }
import ./word { Word }

pub const places = 3

pub type Counter {
  // Left to right, in order of arrival.
  pub readonly waiting: List<Order> = [],
  pub readonly chosen: Size = 0,
  // Those who left after the last sale.
  pub readonly walked_out: List<Order> = [],
  // The names of the themes that have been served.
  pub readonly served: List<Text> = [],
  pub readonly arrivals: Size = 0,
  rng: Rng,
}
  claim @waiting.size <= 3
  claim @chosen == 0 or @chosen < @waiting.size
  // Nobody waits twice over.
  claim every right in 0..@waiting.size {
    every left in 0..right { @waiting[left].theme.name != @waiting[right].theme.name }
  }
  // At most three leave at each sale. This shows that counting one more arrival can't overflow,
  // which the proof that a sale never panics needs.
  claim @arrivals <= 3 * @served.size + @waiting.size

pub spec fn are_old_signs(vocabulary: Vocabulary, signs: [Word]) -> Bool {
  signs.size > 0 and every sign in signs { vocabulary.old_signs.has(sign) }
}

// Whether the customer in this place had the best right to come, and brought what they should.
spec fn Counter.is_arrival(self, vocabulary: Vocabulary, stock: Stock, place: Int) -> Bool {
  if not 0 <= place < @waiting.size { return false }
  is_third = (@arrivals - @waiting.size + place + 1) % 3 == 0
  is_next(vocabulary.themes, stock, @served, @waiting[..place], @waiting[place].theme)
    and are_old_signs(vocabulary, @waiting[place].trade_ins)
    and @waiting[place].trade_ins.size == if is_third { 2 } else { 1 }
}

// Whether those who `stayed` are on the left, and the other places were filled one at a time.
pub spec fn Counter.is_filled(self, vocabulary: Vocabulary, stock: Stock, stayed: [Order]) -> Bool {
  stayed.size <= @waiting.size
    and @waiting[..stayed.size] == stayed
    and (every place in stayed.size..@waiting.size { @is_arrival(vocabulary, stock, place) })
    and (@waiting.size == 3 or nobody_may_come(vocabulary.themes, stock, @served, @waiting))
}

spec fn Counter.others(self) -> [Order] {
  if @chosen < @waiting.size { @waiting[..@chosen] + @waiting[@chosen + 1..] } else { [] }
}

// Whether this is the counter that should follow a sale at the one `before`.
pub spec fn Counter.follows(self, before: Counter, vocabulary: Vocabulary, stock: Stock) -> Bool {
  stayed = before.others().filter(each => can_serve(stock, each.theme))
  @walked_out == before.others().filter(each => not can_serve(stock, each.theme))
    and @is_filled(vocabulary, stock, stayed)
    and @arrivals == before.arrivals + @waiting.size - stayed.size
}

// Whether everyone has a word in reach, and brings enough to serve the next customer.
pub spec fn Counter.can_serve_all(self, vocabulary: Vocabulary, stock: Stock) -> Bool {
  every each in @waiting {
    can_serve(stock, each.theme)
      and vocabulary.themes.has(each.theme)
      and are_old_signs(vocabulary, each.trade_ins)
  }
}

// Whether anyone who has come back is alone, and no new customer can be served.
pub spec fn Counter.is_fair(self, vocabulary: Vocabulary, stock: Stock) -> Bool {
  every each in @waiting {
    if @served.has(each.theme.name) {
      @waiting.size == 1 and every theme in vocabulary.themes {
        @served.has(theme.name) or not can_serve(stock, theme)
      }
    }
  }
}

pub fn Counter.new(vocabulary: Vocabulary, stock: Stock, rng: Rng) -> Counter {
  proved require any sign in vocabulary.old_signs { stock.holds(sign.tubes) }
  claim result.is_filled(vocabulary, stock, []) and result.arrivals == result.waiting.size > 0
  claim result.can_serve_all(vocabulary, stock)
  claim result.chosen == 0 and result.served.is_empty() and result.walked_out.is_empty()

  var opened = Counter { rng }
  opened.fill(vocabulary, stock)
  opened
}

// The chosen customer's order, or none once the shop has closed.
pub fn Counter.order(self) -> read Order? {
  claim if @waiting.is_empty() { result is none } else { result == @waiting[@chosen] }

  @waiting.get(@chosen)
}

pub fn Counter.choose(edit self, place: Size) {
  require place < @waiting.size
  claim identical(self, Counter { ..old self, chosen: place })

  @chosen = place
}

// The chosen customer has bought a sign, which left the shop with this stock.
pub fn Counter.move_on(edit self, vocabulary: Vocabulary, stock: Stock) {
  require @chosen < @waiting.size
  proved require any sign in vocabulary.old_signs { stock.holds(sign.tubes) }
  proved require every each in @waiting {
    vocabulary.themes.has(each.theme) and are_old_signs(vocabulary, each.trade_ins)
  }

  proved require @waiting.size == 1 or every each in @waiting { not @served.has(each.theme.name) }
  claim never panics except [Tubes.plus]
  claim @follows(old self, vocabulary, stock) and @chosen == 0
  claim @served == old @served + [(old @waiting)[old @chosen].theme.name]
  claim @waiting.size > 0 and @can_serve_all(vocabulary, stock)
  claim @is_fair(vocabulary, stock)

  buyer = @waiting.remove(@chosen)
  @served.push(buyer.theme.name)
  @chosen = 0

  available = stock.on_hand()
  @walked_out = @waiting.filter(each => not each.theme.is_within_reach(available))
  @waiting.retain(each => each.theme.is_within_reach(available))
  @fill(vocabulary, stock)
}

// The chosen customer has bought the last sign, so nobody walks out or arrives.
pub fn Counter.close(edit self) {
  require @chosen < @waiting.size
  claim @served == old @served + [(old @waiting)[old @chosen].theme.name]
  claim @waiting.is_empty() and @walked_out.is_empty() and @arrivals == old @arrivals

  @served.push(@waiting[@chosen].theme.name)
  @chosen = 0
  @waiting = []
  @walked_out = []
}

// Every third arrival brings two signs.
fn trade_in_count(arrival: Int) -> Size {
  if arrival % 3 == 0 { 2 } else { 1 }
}

fn Counter.fill(edit self, vocabulary: Vocabulary, stock: Stock) {
  proved require every each in @waiting { not @served.has(each.theme.name) }
  claim @is_filled(vocabulary, stock, old @waiting) and @is_fair(vocabulary, stock)
  claim @arrivals == old @arrivals + @waiting.size - (old @waiting).size
  claim @chosen == old @chosen and @served == old @served and @walked_out == old @walked_out

  while @waiting.size < places {
    invariant @is_fair(vocabulary, stock)
    invariant every place in (old @waiting).size..@waiting.size {
      @is_arrival(vocabulary, stock, place)
    }

    theme = choose_theme(vocabulary.themes, stock, @served, @waiting, edit @rng) else return
    @arrivals += 1
    trade_ins = @rng.sample(vocabulary.old_signs, trade_in_count(@arrivals))
    @waiting.push(Order { theme, trade_ins })
  }
}
