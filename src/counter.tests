import ./catalog { built_in }
import ./fixtures { stock_of }

fn counter_with(themes: [Str], take served: List<Text>) -> Counter {
  waiting = themes.map(name => Order {
    theme: built_in.themes.first_where(theme => theme.name == name) else panic("no such theme"),
    trade_ins: [Word("BAR")],
  })

  Counter { waiting, served, arrivals: waiting.size, rng: random.new(1) }
}

fn names(orders: [Order]) -> List<Text> { orders.map(each => each.theme.name) }

test "with only SPA, Monsieur Yves waits alone, even if he's been served" {
  var counter = counter_with(["travel", "magic", "games"], each(List<Text>(), ["clothes"]))
  counter.choose(1)
  counter.move_on(built_in, stock_of(["SPA"]))
  expect names(counter.waiting) == ["clothes"] and counter.chosen == 0 and counter.arrivals == 4
  expect names(counter.walked_out) == ["travel", "games"] and counter.served.last() == "magic"
}

test "someone who walked out still counts as new" {
  var counter = counter_with(["magic", "travel"], built_in.themes.map(theme => theme.name))
  counter.served.retain(name => name != "travel" and name != "magic")
  counter.move_on(built_in, stock_of(["SPA"]))
  expect names(counter.walked_out) == ["travel"]
  counter.move_on(built_in, stock_of(["GROCERY"]))
  expect names(counter.waiting) == ["travel"] and counter.walked_out.is_empty()
}

test "the others move left with their own trade-ins" {
  var counter = counter_with(["travel", "magic", "games"], [])
  others = copy counter.waiting
  place = each(0..3)
  counter.choose(place)
  counter.move_on(built_in, stock_of(["GROCERY"]))
  expect counter.waiting[..2] == others[..place] + others[place + 1..] and counter.waiting.size == 3
}

test "nobody walks out or arrives at closing time" {
  var counter = counter_with(["travel", "magic"], [])
  counter.move_on(built_in, stock_of(["SPA"]))
  counter.close()
  expect counter.walked_out.is_empty() and counter.order() is none and counter.arrivals == 3
}
