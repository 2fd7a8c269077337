// The state of the interface, and what the player can do to it.
import ./game { Game, Sweep }
import ./offer { Offer, best_offer }
import ./order { Order }
import ./quote { Quote }
import ./tubes { Kind, Tubes }
import ./word { Word, max_letters }

pub data Receipt {
  order: Order,
  sale: Offer,
  quote: Quote,
  best: Offer,
  scrapped: Tubes,
  // How far its animation has got.
  beats: Size = 0,
}

pub data App {
  seed: Int,
  game: Game,
  typed: Word = Word(""),
  // Whether Enter was refused, and nothing has changed since.
  was_refused: Bool = false,
  // What came of a sweep, until the next key.
  last_sweep: Sweep? = none,
  // The sale that was just made, until the player moves on.
  receipt: Receipt? = none,
  shows_help: Bool = true,
  is_confirming_quit: Bool = false,
}

pub fn App.new(seed: Int) -> App { App { seed, game: Game(seed) } }

// A game that opens in the workshop, for a player who has read the rules already.
pub fn App.skipping_help(seed: Int) -> App { App { ..App(seed), shows_help: false } }

pub type Screen = help | receipt(read Receipt) | workshop(read Order) | ending

// The screen that's showing. The quit dialog isn't one, since it opens on top of another.
pub fn App.screen(self) -> Screen {
  if @shows_help { return :help }
  if @receipt is some(receipt) { return :receipt(receipt) }
  if @game.order() is some(order) { :workshop(order) } else { :ending }
}

// Whether quitting now would throw away any sales. A game goes on until its ending is shown.
pub fn App.is_under_way(self) -> Bool {
  (@game.order() is not none or @receipt is not none) and not @game.stock.sold.is_empty()
}

fn App.retype(edit self, text: Str) {
  claim identical(self, App { ..old self, typed: @typed, was_refused: false })
  claim @typed.text == text

  @typed = Word(text)
  @was_refused = false
}

pub fn App.type_letter(edit self, letter: Char) {
  require letter is 'a'..='z' | 'A'..='Z'

  if @typed.text.size < max_letters { @retype("{@typed.text}{letter}".upper_ascii()) }
}

pub fn App.delete_letter(edit self) {
  var text = copy @typed.text
  _ = text.pop()
  @retype(text)
}

pub fn App.clear_word(edit self) {
  claim @typed.text == ""

  @retype("")
}

// Takes an old sign apart, or puts it together again.
pub fn App.toggle_sign(edit self, hook: Size) {
  sign = @game.stock.rack.get(hook) else return
  @game.set_apart(hook, not sign.is_apart)
  @was_refused = false
}

// Chooses the customer to the left for -1, or to the right for 1, if there is one.
pub fn App.choose_neighbor(edit self, step: Int) {
  // Choosing is free, and keeps the word and the signs that are apart.
  claim @typed == old @typed and @game.stock == old @game.stock and @game.till == old @game.till
  claim @game.had_hint == old @game.had_hint and @game.counter.waiting == old @game.counter.waiting

  place = @game.counter.chosen + step
  if not 0 <= place < @game.counter.waiting.size { return }
  @game.choose(place)
  @was_refused = false
}

pub fn App.sweep(edit self) {
  // Sweeping is free, and keeps the word, the signs that are apart, the hint and the customer.
  claim @typed == old @typed and @game.stock.rack == old @game.stock.rack
  claim @game.till == old @game.till and @game.had_hint == old @game.had_hint
  claim identical(@game.counter, old @game.counter)

  @last_sweep = @game.sweep()
  if @last_sweep is some(:swept(_)) { @was_refused = false }
}

// Whether this has the sale that was made, with what it paid and what it scrapped.
spec fn Receipt.records(self, sign: Word, before: Game, after: Game) -> Bool {
  before.order() == @order
    and @sale.sign == sign
    and after.till == before.till + @quote.total()
    and every kind: Kind {
      after.stock.scrap.count(kind) == before.stock.scrap.count(kind) + @scrapped.count(kind)
    }
}

pub fn App.sell(edit self) {
  spec was = old @game
  spec sign = old @typed

  // A word that's refused costs nothing, and is still there to be mended.
  claim if not was.accepts(sign) { identical(self, App { ..old self, was_refused: true }) }

  // Any other is sold by the game's rules and cleared, and its receipt is true.
  claim if was.accepts(sign) {
    @game.follows_sale(was, sign)
      and @typed.text == ""
      and @receipt is some(receipt)
      and receipt.quote == was.quote_for(sign)
      and receipt.records(sign, was, @game)
  }

  before = @game
  @game.sell(@typed) catch _ {
    @was_refused = true
    return
  }

  order = before.order() else panic("a sale fills an order")
  @receipt = Receipt {
    order,
    sale: Offer(order, @typed, before.stock.signs_apart(), before.stock.bench()),
    quote: before.quote_for(@typed),
    best: best_offer(before) else panic("the sale itself was an offer"),
    scrapped: @game.stock.scrap.beyond(before.stock.scrap),
  }

  @clear_word()
}
