// The rules of a game: twelve orders in which to make the rent.
import random
import ./anagram { find_clue, has_anagram }
import ./catalog { built_in }
import ./counter { Counter }
import ./order { Order }
import ./quote { Quote }
import ./stock { OldSign, Stock }
import ./tubes { Kind, Tubes }
import ./vocabulary { Theme, Vocabulary }
import ./word { Word }

pub const orders_per_game = 12
pub const rent = 1000
const opening_signs = 3

pub type Refusal = closed | off_theme | short_of(Tubes)

// What came of trying to sweep out the drawer.
pub type Sweep = swept(count: Int) | empty | needed_by(customer: Text)

pub type Game {
  pub readonly stock: Stock,
  pub readonly counter: Counter,
  pub readonly had_hint: Bool = false,
  pub readonly till: Int = 0,
}
  // Until the twelfth sale someone is waiting.
  claim @counter.waiting.is_empty() == (@stock.sold.size >= 12)
  // Everyone waiting has a word that can be built from what's in the shop now.
  claim @counter.can_serve_all(built_in, @stock)
  // A customer only comes back if no new one can be served, and then waits alone.
  claim @counter.is_fair(built_in, @stock)
  claim @counter.served.size == @stock.sold.size
  // No sale costs money, or pays more than nine letters, four tips and the bonus.
  claim 0 <= @till <= 180 * @stock.sold.size
  // Only a sale or a sweep changes the drawer or the scrap.
  claim every method except [sell, sweep] {
    @stock.drawer == old @stock.drawer and @stock.scrap == old @stock.scrap
  }
  // Only a sale trades glass, moves money, changes who's waiting or lifts the cost of a hint.
  claim every method except [sell] {
    @stock.received == old @stock.received
      and @stock.sold == old @stock.sold
      and @till == old @till
      and @counter.waiting == old @counter.waiting
      and @counter.served == old @counter.served
      and @counter.arrivals == old @counter.arrivals
      and (@had_hint or not old @had_hint)
  }

spec fn fits_bench(stock: Stock, sign: Word) -> Bool {
  every kind in Kind.all { sign.tubes.count(kind) <= stock.loose(kind) }
}

spec fn Game.is_on_theme(self, sign: Word) -> Bool {
  @order() is some(order) and order.theme.words.any(each => each.text == sign.text)
}

pub spec fn Game.accepts(self, sign: Word) -> Bool {
  @is_on_theme(sign) and fits_bench(@stock, sign)
}

// The signs that want a hook, oldest first.
spec fn to_hang(rack: [OldSign], trade_ins: [Word]) -> [OldSign] {
  rack + trade_ins.map(each => OldSign { word: each })
}

// Claims give the shop's room in numbers, so that they don't follow a slip in the code's constants.
spec fn newest_four(signs: [OldSign]) -> [OldSign] { signs[max(signs.size - 4, 0)..] }

spec fn tubes_pushed_off(signs: [OldSign], kind: Kind) -> Int {
  signs[..max(signs.size - 4, 0)].sum(sign => sign.word.tubes.count(kind))
}

// The tubes that a sale leaves with no room, in the drawer or on the rack.
spec fn without_room(stock: Stock, sign: Word, trade_ins: [Word], kind: Kind) -> Int {
  max(stock.loose(kind) - sign.tubes.count(kind) - 3, 0)
    + tubes_pushed_off(to_hang(stock.whole_signs(), trade_ins), kind)
}

fn take_in_all(edit stock: Stock, signs: [Word]) {
  claim stock.sold == old stock.sold and stock.drawer == old stock.drawer
  claim every kind: Kind {
    stock.received.count(kind)
      == (old stock.received).count(kind) + signs.sum(sign => sign.tubes.count(kind))
  }

  claim stock.rack == newest_four(to_hang(old stock.rack, signs))
  claim every kind: Kind {
    stock.scrap.count(kind)
      == (old stock.scrap).count(kind) + tubes_pushed_off(to_hang(old stock.rack, signs), kind)
  }

  claim if signs.size > 0 { stock.holds(signs[signs.size - 1].tubes) }

  for at, sign in signs {
    invariant stock.sold == old stock.sold and stock.drawer == old stock.drawer
    invariant every kind: Kind {
      stock.received.count(kind)
        == (old stock.received).count(kind) + signs[..at].sum(done => done.tubes.count(kind))
    }

    invariant stock.rack == newest_four(to_hang(old stock.rack, signs[..at]))
    invariant every kind: Kind {
      stock.scrap.count(kind)
        == (old stock.scrap).count(kind)
          + tubes_pushed_off(to_hang(old stock.rack, signs[..at]), kind)
    }

    invariant if at > 0 { stock.holds(signs[at - 1].tubes) }

    stock.take_in(sign)
  }
}

pub fn Game.new(seed: Int) -> Game {
  claim result.order() is not none and result.till == 0 and not result.had_hint

  // The shop opens with three whole signs, and no other glass.
  claim result.stock.rack.size == 3 and result.stock.rack.all(sign => not sign.is_apart)
  claim result.stock.drawer == Tubes {} and result.stock.scrap == Tubes {}
  claim result.stock.sold.is_empty() and result.counter.served.is_empty()

  // The first customers arrive as any others do, and the leftmost is chosen.
  claim result.counter.is_filled(built_in, result.stock, []) and result.counter.chosen == 0
  claim result.counter.arrivals == result.counter.waiting.size

  var rng = random.new(seed), stock = Stock()
  take_in_all(edit stock, rng.sample(built_in.old_signs, opening_signs))
  Game { stock, counter: Counter(built_in, stock, rng) }
}

// The chosen customer's order. This is none once the last sale has been made.
pub fn Game.order(self) -> read Order? { @counter.order() }

pub fn Game.choose(edit self, place: Size) {
  require place < @counter.waiting.size
  claim @counter.chosen == place
  claim identical(self, Game { ..old self, counter: @counter })

  @counter.choose(place)
}

pub fn Game.set_apart(edit self, hook: Size, is_apart: Bool) {
  require hook < @stock.rack.size
  claim @stock.rack.size == (old @stock.rack).size
  claim every theme: Theme { has_anagram(@stock, theme) == has_anagram(old @stock, theme) }
  claim @stock.rack[hook] == OldSign { ..(old @stock.rack)[hook], is_apart }
  claim every other in 0..@stock.rack.size {
    other == hook or @stock.rack[other] == (old @stock.rack)[other]
  }

  claim identical(self, Game { ..old self, stock: @stock })

  @stock.set_apart(hook, is_apart)
}

// Gives up this order's tips. In return, the screen marks the words that fit.
pub fn Game.take_hint(edit self) {
  claim identical(self, Game { ..old self, had_hint: true })

  @had_hint = true
}

// Whether the old signs, all taken apart, would be short of tubes for every word in the book.
spec fn needs_drawer(stock: Stock, theme: Theme) -> Bool {
  every each in theme.words {
    any kind in Kind.all {
      each.tubes.count(kind) > stock.rack.sum(sign => sign.word.tubes.count(kind))
    }
  }
}

// Sweeps the drawer into the scrap, unless that would leave someone waiting with no word in reach.
pub fn Game.sweep(edit self) -> Sweep {
  spec was = old @stock
  spec is_needed = (old @counter.waiting).any(each => needs_drawer(was, each.theme))

  // The till, the counter, the hint and the signs all stay.
  claim identical(self, Game { ..old self, stock: @stock })
  claim @stock.rack == was.rack and @stock.sold == was.sold and @stock.received == was.received

  // Either all of the drawer is recorded as scrap, or nothing moves.
  claim if result is :swept(_) {
    every kind: Kind {
      @stock.drawer.count(kind) == 0
        and @stock.scrap.count(kind) == was.scrap.count(kind) + was.drawer.count(kind)
    }
  } else {
    identical(self, old self)
  }

  // It's only refused for someone who needs the drawer, and what it reports is true.
  claim match result {
    :swept(count) => count == was.drawer.total() > 0 and not is_needed
    :empty => was.drawer == Tubes {}
    :needed_by(customer) => any each in @counter.waiting {
      each.theme.customer == customer and needs_drawer(was, each.theme)
    }
  }

  count = @stock.drawer.total()
  if count == 0 { return :empty }

  in_signs = @stock.on_hand().beyond(@stock.drawer)
  if @counter.waiting.first_where(each => not each.theme.is_within_reach(in_signs)) is some(stuck) {
    return :needed_by(stuck.theme.customer)
  }

  @stock.sweep()
  :swept(count)
}

pub fn Game.quote_for(self, sign: Word) -> Quote {
  claim result.total() == @pay_for(sign) and result.bonus == @bonus_for(sign)

  Quote(sign, @stock.bench(), @had_hint)
}

// $10 a letter. With no hint, also $10 for each kind that's used up, and $50 for a bare bench.
spec fn Game.pay_for(self, sign: Word) -> Int {
  if @had_hint { return 10 * sign.text.size }

  used_up = Kind.all.count(kind => 0 < sign.tubes.count(kind) == @stock.loose(kind))
  10 * sign.text.size + 10 * used_up + @bonus_for(sign)
}

spec fn Game.bonus_for(self, sign: Word) -> Int {
  if not @had_hint and @stock.is_bared_by(sign) { 50 } else { 0 }
}

// Nobody without a star can pay the bonus.
pub proof fn star_is_never_missing(game: Game, sign: Word) {
  require game.accepts(sign)
  claim if game.order() is some(order) and game.bonus_for(sign) > 0 {
    has_anagram(game.stock, order.theme)
  }

  if game.order() is some(order) {
    anagram.clue_matches_bench(game.stock, order.theme)
    prove any each in order.theme.words { each.tubes == sign.tubes }
  }
}

// With no hint, following a clue earns the bonus, with a word as long as the clue says.
pub proof fn star_never_lies(game: Game) {
  require not game.had_hint
  claim if game.order() is some(order)
      and find_clue(game.stock, order.theme) is some(clue)
      and clue.is_followed(game.stock) {
    any sign in order.theme.words {
      sign.text.size == clue.letters and game.accepts(sign) and game.bonus_for(sign) == 50
    }
  }

  if game.order() is some(order) { anagram.clue_matches_bench(game.stock, order.theme) }
}

pub fn Game.refusal(self, sign: Word) -> Refusal? {
  // The reason that's given is the true one.
  claim match result {
    none => @accepts(sign)
    some(:closed) => @order() is none
    some(:off_theme) => @order() is not none and not @is_on_theme(sign)
    some(:short_of(_)) => @is_on_theme(sign) and not fits_bench(@stock, sign)
  }

  claim if result is some(:short_of(missing)) {
    every kind: Kind {
      missing.count(kind) == max(sign.tubes.count(kind) - @stock.loose(kind), 0)
    }
  }

  order = @order() else return :closed
  if not order.theme.has(sign.text) { return :off_theme }
  bench = @stock.bench()
  if bench.covers(sign.tubes) { none } else { :short_of(sign.tubes.beyond(bench)) }
}

// The sign is sold at the price that was quoted, and a hint costs no later sale.
spec fn Game.was_paid(self, before: Game, sign: Word) -> Bool {
  @stock.sold == before.stock.sold + [sign]
    and @till == before.till + before.pay_for(sign)
    and not @had_hint
}

// The only glass that comes in is the buyer's trade-ins.
spec fn Game.received_trade_ins(self, before: Game, order: Order) -> Bool {
  every kind: Kind {
    @stock.received.count(kind)
      == before.stock.received.count(kind) + order.trade_ins.sum(each => each.tubes.count(kind))
  }
}

// The leftovers, the whole signs and the trade-ins are there for the next order, and only what has
// no room is scrapped.
spec fn Game.kept_what_had_room(self, before: Game, sign: Word, order: Order) -> Bool {
  @stock.rack == newest_four(to_hang(before.stock.whole_signs(), order.trade_ins))
    and every kind: Kind {
      scrapped = without_room(before.stock, sign, order.trade_ins, kind)
      @stock.drawer.count(kind) == min(before.stock.loose(kind) - sign.tubes.count(kind), 3)
        and @stock.scrap.count(kind) == before.stock.scrap.count(kind) + scrapped
    }
}

// The buyer leaves, and the leftmost is chosen. Until the twelfth sale, those with no word in reach
// walk out, and the places fill.
spec fn Game.moved_on(self, before: Game, order: Order) -> Bool {
  @counter.served == before.counter.served + [order.theme.name]
    and @counter.chosen == 0
    and if @stock.sold.size < 12 {
      @counter.follows(before.counter, built_in, @stock)
    } else {
      @counter.walked_out.is_empty() and @counter.arrivals == before.counter.arrivals
    }
}

// Whether this is the game that should follow a sale of the sign in the one `before`.
pub spec fn Game.follows_sale(self, before: Game, sign: Word) -> Bool {
  before.order() is some(order)
    and @was_paid(before, sign)
    and @received_trade_ins(before, order)
    and @kept_what_had_room(before, sign, order)
    and @moved_on(before, order)
}

// Fills the chosen order and takes its trade-ins. Then customers walk out and arrive.
pub fn Game.sell(edit self, sign: Word) {
  claim succeeds == (old self).accepts(sign)
  claim if succeeds { @follows_sale(old self, sign) } else { identical(self, old self) }

  // Nothing but a count of 2^56 tubes could make a sale panic.
  claim never panics except [Tubes.plus]

  if @refusal(sign) is some(reason) { fail reason }
  order = copy @order() else panic("a closed shop refuses every word")

  // This step keeps the proof of the till's limit quick.
  prove @pay_for(sign) <= 180
  @till += @quote_for(sign).total()
  @stock.build(sign) catch _ { panic("a word that's short is refused") }
  take_in_all(edit @stock, order.trade_ins)
  @had_hint = false
  if @stock.sold.size < orders_per_game {
    @counter.move_on(built_in, @stock)
  } else {
    @counter.close()
  }

  prove @counter.served == old @counter.served + [order.theme.name]
}

// What a sale would scrap: leftovers with no room in the drawer, and signs with none on the rack.
pub fn Game.scrap_from(self, sign: Word) -> Tubes {
  require @refusal(sign) is none
  claim if @order() is some(order) {
    every kind: Kind {
      result.count(kind) == without_room(@stock, sign, order.trade_ins, kind)
    }
  }

  var trial = copy self
  trial.sell(sign) catch _ { panic("a word with no refusal sells") }
  trial.stock.scrap.beyond(@stock.scrap)
}
