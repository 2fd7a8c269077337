// Where every tube is. Only this module can move one.
import ./tubes { Kind, Tubes }
import ./word { Word }

// How many loose tubes of each kind can be kept between orders.
pub const drawer_depth = 3

// How many old signs can be kept whole.
pub const rack_hooks = 4

const full_drawer = Tubes {
  long: drawer_depth,
  short: drawer_depth,
  diagonal: drawer_depth,
  curve: drawer_depth,
}

// A sign that's apart lends its tubes to the bench. It can be put together again until a sale.
pub data OldSign { word: Word, is_apart: Bool = false }

pub data Shortage { missing: Tubes }

pub type Stock {
  pub readonly drawer: Tubes = Tubes {},
  // Oldest first.
  pub readonly rack: List<OldSign> = [],
  pub readonly sold: List<Word> = [],
  pub readonly scrap: Tubes = Tubes {},
  // All the tubes that have ever come into the shop.
  pub readonly received: Tubes = Tubes {},
}
  // Every tube is in stock, in a sign or recorded as scrap.
  claim every kind: Kind {
    @received.count(kind)
      == @drawer.count(kind)
        + @rack.sum(sign => sign.word.tubes.count(kind))
        + @sold.sum(sign => sign.tubes.count(kind))
        + @scrap.count(kind)
  }
  claim @rack.size <= rack_hooks
  claim every kind: Kind { @drawer.count(kind) <= drawer_depth }

pub fn Stock.new() -> Stock { Stock {} }

fn tubes_in(signs: [OldSign]) -> Tubes {
  claim every kind: Kind {
    result.count(kind) == signs.sum(sign => sign.word.tubes.count(kind))
  }

  var total = Tubes {}
  for sign in signs { total = total.plus(sign.word.tubes) }

  total
}

// What a word can be built from: the drawer, and the signs that are apart.
pub fn Stock.bench(self) -> Tubes {
  claim every kind: Kind { result.count(kind) == @loose(kind) }

  @drawer.plus(tubes_in(@rack.filter(sign => sign.is_apart)))
}

pub fn Stock.signs_apart(self) -> List<Word> {
  @rack.filter(sign => sign.is_apart).map(sign => sign.word)
}

// What the bench would hold with every sign apart.
pub fn Stock.on_hand(self) -> Tubes {
  claim every kind: Kind { result.count(kind) == @held(kind) }

  @drawer.plus(tubes_in(@rack))
}

pub spec fn Stock.held(self, kind: Kind) -> Int {
  @drawer.count(kind) + @rack.sum(sign => sign.word.tubes.count(kind))
}

// Whether the shop has these tubes, counting the signs that are still whole.
pub spec fn Stock.holds(self, needed: Tubes) -> Bool {
  needed.long <= @held(:long)
    and needed.short <= @held(:short)
    and needed.diagonal <= @held(:diagonal)
    and needed.curve <= @held(:curve)
}

// The tubes in stock that aren't part of a whole sign.
pub spec fn Stock.loose(self, kind: Kind) -> Int {
  @held(kind) - @whole_signs().sum(sign => sign.word.tubes.count(kind))
}

// Whether the sign takes every tube on the bench, and no others.
pub spec fn Stock.is_bared_by(self, sign: Word) -> Bool {
  every kind in Kind.all { sign.tubes.count(kind) == @loose(kind) }
}

pub spec fn Stock.whole_signs(self) -> [OldSign] { @rack.filter(sign => not sign.is_apart) }

// The leftovers that the drawer has no room for.
pub fn overflow(leftovers: Tubes) -> Tubes { leftovers.beyond(full_drawer) }

pub fn Stock.set_apart(edit self, hook: Size, is_apart: Bool) {
  require hook < @rack.size
  claim every kind: Kind { @held(kind) == (old self).held(kind) }
  claim @rack.size == (old @rack).size and @rack[hook].is_apart == is_apart
  claim @rack[hook].word == (old @rack)[hook].word
  claim every other in 0..@rack.size { other == hook or @rack[other] == (old @rack)[other] }
  claim identical(self, Stock { ..old self, rack: @rack })

  @rack[hook].is_apart = is_apart
}

// Hangs up an old sign. If the rack is full, its oldest sign is scrapped to make room.
pub fn Stock.take_in(edit self, sign: Word) {
  claim @received == (old @received).plus(sign.tubes)
  claim @drawer == old @drawer and @sold == old @sold
  claim if (old @rack).size < rack_hooks {
    @rack == old @rack + [OldSign { word: sign }] and @scrap == old @scrap
  } else {
    @rack == (old @rack)[1..] + [OldSign { word: sign }]
      and @scrap == (old @scrap).plus((old @rack)[0].word.tubes)
  }

  if @rack.size == rack_hooks { @scrap = @scrap.plus(@rack.remove(0).word.tubes) }
  @rack.push(OldSign { word: sign })
  @received = @received.plus(sign.tubes)
}

// Empties the drawer into the scrap.
pub fn Stock.sweep(edit self) {
  claim identical(self, Stock { ..old self, drawer: Tubes {}, scrap: @scrap })
  claim every kind: Kind {
    @scrap.count(kind) == (old @scrap).count(kind) + (old @drawer).count(kind)
  }

  @scrap = @scrap.plus(@drawer)
  @drawer = Tubes {}
}

// Builds a sign from the bench, which uses up the old signs that are apart.
pub fn Stock.build(edit self, sign: Word) {
  claim succeeds == (old self).bench().covers(sign.tubes)
  claim if fails { identical(self, old self) }
  claim @received == old @received
  claim if succeeds {
    @sold == old @sold + [sign] and @rack == (old @rack).filter(each => not each.is_apart)
  }

  // The leftovers fill the drawer, and only the rest are scrapped.
  claim if succeeds {
    every kind: Kind {
      left = (old self).loose(kind) - sign.tubes.count(kind)
      @drawer.count(kind) == min(left, 3)
        and @scrap.count(kind) == (old @scrap).count(kind) + max(left - 3, 0)
    }
  }

  bench = @bench()
  if not bench.covers(sign.tubes) { fail Shortage { missing: sign.tubes.beyond(bench) } }

  leftovers = bench.beyond(sign.tubes)
  scrapped = overflow(leftovers)
  @drawer = leftovers.beyond(scrapped)
  @scrap = @scrap.plus(scrapped)
  @rack.retain(each => not each.is_apart)
  @sold.push(sign)
}
