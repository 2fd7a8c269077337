// Words in capital letters, and the tubes that it takes to spell them.
import ./tubes { Kind, Tubes }

// As many as can be drawn across 80 columns.
pub const max_letters = 9

pub type Letter = u8 where 'A' <= it <= 'Z'

pub table recipe(letter: Letter) -> Tubes {
  'A' or 'Y' => Tubes { short: 1, diagonal: 2 }
  'B'        => Tubes { long: 1, curve: 2 }
  'C'        => Tubes { curve: 1 }
  'D' or 'P' => Tubes { long: 1, curve: 1 }
  'E'        => Tubes { long: 1, short: 3 }
  'F'        => Tubes { long: 1, short: 2 }
  'G' or 'J' => Tubes { short: 1, curve: 1 }
  'H'        => Tubes { long: 2, short: 1 }
  'I'        => Tubes { long: 1 }
  'K'        => Tubes { long: 1, diagonal: 2 }
  'L' or 'T' => Tubes { long: 1, short: 1 }
  'M'        => Tubes { long: 2, diagonal: 2 }
  'N'        => Tubes { long: 2, diagonal: 1 }
  'O' or 'S' => Tubes { curve: 2 }
  'Q'        => Tubes { diagonal: 1, curve: 2 }
  'R'        => Tubes { long: 1, diagonal: 1, curve: 1 }
  'U'        => Tubes { short: 2, curve: 1 }
  'V' or 'X' => Tubes { diagonal: 2 }
  'W'        => Tubes { diagonal: 4 }
  'Z'        => Tubes { short: 2, diagonal: 1 }
}

// No letter is free.
claim every letter: Letter { recipe(letter).total() > 0 }

pub type Word { pub readonly text: Text, pub readonly tubes: Tubes }
  claim @text.bytes.all(letter => letter is 'A'..='Z')
  // A word takes just the tubes of its letters.
  claim every kind: Kind {
    @tubes.count(kind) == @text.bytes.sum(letter => recipe(letter).count(kind))
  }

pub fn Word.new(text: Str) -> Word {
  require text.bytes.all(letter => letter is 'A'..='Z')
  claim result.text == text

  var needed = Tubes {}
  for letter in text.bytes { needed = needed.plus(recipe(letter)) }

  Word { text, tubes: needed }
}

expect Word("MOTEL").tubes == Tubes { long: 5, short: 5, diagonal: 2, curve: 2 }
expect Word("").tubes == Tubes {}

test "words with no letter in common can be anagrams in glass" {
  expect Word("MOP").tubes == Word("DISK").tubes
}
