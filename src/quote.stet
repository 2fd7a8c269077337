// What a sign earns. Long words pay more, and so does a close fit to the tubes on the bench.
import ./tubes { Kind, Tubes }
import ./word { Word }

pub const price_per_letter = 10

// For each kind of tube that the word uses to the last piece.
pub const tip_per_kind = 10

// For leaving the whole bench bare.
pub const anagram_bonus = 50

pub data Quote { price: Size, tip: Size = 0, bonus: Size = 0 }

pub fn Quote.total(self) -> Int { @price + @tip + @bonus }

pub fn uses_up(sign: Word, bench: Tubes, kind: Kind) -> Bool {
  bench.count(kind) > 0 and sign.tubes.count(kind) == bench.count(kind)
}

pub fn Quote.new(sign: Word, bench: Tubes, had_hint: Bool) -> Quote {
  claim result.price == 10 * sign.text.size
  claim if had_hint { result.tip == 0 and result.bonus == 0 }
  claim (result.bonus > 0) == (sign.tubes == bench and not had_hint)
  claim result.bonus == 0 or result.bonus == 50
  claim if not had_hint {
    result.tip == 10 * Kind.all.count(kind => 0 < sign.tubes.count(kind) == bench.count(kind))
  }

  price = price_per_letter * sign.text.size
  if had_hint { return Quote { price } }

  Quote {
    price,
    tip: tip_per_kind * Kind.all.count(kind => uses_up(sign, bench, kind)),
    bonus: if sign.tubes == bench { anagram_bonus } else { 0 },
  }
}

test "a closer fit pays more" {
  bench = Word("MOP").tubes
  expect Quote(Word("ION"), bench, false) == Quote { price: 30, tip: 10 }
  expect Quote(Word("OR"), bench, false) == Quote { price: 20, tip: 10 }
  expect Quote(Word("IS"), bench, false) == Quote { price: 20 }
}

test "an exact anagram earns the bonus, but no tip for a kind that was never there" {
  expect Quote(Word("DISK"), Word("MOP").tubes, false) == Quote { price: 40, tip: 30, bonus: 50 }
  expect Quote(Word("DISK"), Word("MOP").tubes, true) == Quote { price: 40 }
}
