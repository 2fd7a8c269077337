// The four kinds of glass tube, and counts of them.

pub table Kind | one: Str    | many: Str {
  long         | "long bar"  | "long bars"
  short        | "short bar" | "short bars"
  diagonal     | "diagonal"  | "diagonals"
  curve        | "curve"     | "curves"
}

pub data Tubes { long: Size = 0, short: Size = 0, diagonal: Size = 0, curve: Size = 0 }

pub fn Tubes.count(self, kind: Kind) -> Size {
  match kind {
    :long => @long
    :short => @short
    :diagonal => @diagonal
    :curve => @curve
  }
}

pub fn Tubes.total(self) -> Int { @long + @short + @diagonal + @curve }

pub fn Tubes.covers(self, needed: Tubes) -> Bool {
  claim result == every kind in Kind.all { @count(kind) >= needed.count(kind) }

  @long >= needed.long
    and @short >= needed.short
    and @diagonal >= needed.diagonal
    and @curve >= needed.curve
}

pub fn Tubes.plus(self, other: Tubes) -> Tubes {
  claim every kind: Kind { result.count(kind) == @count(kind) + other.count(kind) }

  Tubes {
    long: @long + other.long,
    short: @short + other.short,
    diagonal: @diagonal + other.diagonal,
    curve: @curve + other.curve,
  }
}

// The tubes that `other` has no match for. `bench.beyond(word)` is what's left over, and
// `word.beyond(bench)` is what's missing.
pub fn Tubes.beyond(self, other: Tubes) -> Tubes {
  claim every kind: Kind {
    result.count(kind) == max(@count(kind) - other.count(kind), 0)
  }

  Tubes {
    long: max(@long - other.long, 0),
    short: max(@short - other.short, 0),
    diagonal: max(@diagonal - other.diagonal, 0),
    curve: max(@curve - other.curve, 0),
  }
}

// As in "2 long bars, 1 curve".
pub fn Tubes.in_words(self) -> Text {
  if @total() == 0 { return "nothing" }
  present = Kind.all.filter(kind => @count(kind) > 0)
  present.map(kind => @count(kind).with_noun(kind.one, kind.many)).join(", ")
}

expect Tubes { long: 2, curve: 1 }.in_words() == "2 long bars, 1 curve"
expect Tubes {}.in_words() == "nothing"
expect Tubes { long: 3, short: 1 }.beyond(Tubes { long: 1, short: 2 }) == Tubes { long: 2 }
