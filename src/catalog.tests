test "every word can be typed, and each theme is in order with no repeats" {
  for theme in built_in.themes {
    texts = theme.words.map(each => each.text)
    expect texts.all(text => 3 <= text.size <= word.max_letters)
    expect texts.is_sorted() and Set.of(texts).size == texts.size and texts.size >= 60
  }
}

test "no old sign can be sold again as it is" {
  for sign in built_in.old_signs {
    expect not built_in.themes.any(theme => theme.has(sign.text))
  }
}

test "any old sign by itself has the tubes for a word" {
  for sign in built_in.old_signs {
    expect built_in.themes.any(theme => {
      theme.words.any(each => each.tubes.beyond(sign.tubes).total() == 0)
    })
  }
}

// A game remembers whom it has served by their themes' names.
test "no two themes have the same name" {
  expect Set.of(built_in.themes.map(theme => theme.name)).size == built_in.themes.size
}
