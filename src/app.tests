// Plays whole games by their keys beside a plain model of the shop, and reads every screen.
import random { Rng }
import ./catalog { built_in }
import ./palette
import ./players { Player, down_key, left_key, right_key }
import ./screens { clue_of, counter_of, drawer_of, page_of, wall_of, wall_with }
import ./vocabulary { Theme }

// The model keeps a list with an item for each tube, and uses none of the game's arithmetic.
data Model {
  rack: List<Word>,
  // How many tubes have ever come into the shop.
  taken_in: Int,
  sold: List<Word> = [],
  drawer: List<Kind> = [],
  scrap: List<Kind> = [],
  till: Int = 0,
  served: List<Text> = [],
  waiting: List<Order> = [],
  // Those who walked out after the last sale.
  gone: List<Order> = [],
  arrivals: Int = 0,
}

fn pieces(signs: [Word]) -> List<Kind> {
  Kind.all.flat_map(kind => List.filled(signs.sum(sign => sign.tubes.count(kind)), kind))
}

fn without(pile: [Kind], taken: [Kind]) -> List<Kind> {
  var left = copy pile
  for tube in taken {
    if left.find(tube) is some(at) { _ = left.remove(at) }
  }

  left
}

fn tally(pile: [Kind]) -> Tubes {
  Tubes {
    long: pile.count(tube => tube is :long),
    short: pile.count(tube => tube is :short),
    diagonal: pile.count(tube => tube is :diagonal),
    curve: pile.count(tube => tube is :curve),
  }
}

fn Model.bench(self, apart: [Int]) -> List<Kind> {
  @drawer + pieces(apart.map(hook => @rack[hook]))
}

fn fitting(theme: Theme, bench: [Kind]) -> List<Word> {
  have = tally(bench)
  theme.words.filter(sign => Kind.all.all(kind => sign.tubes.count(kind) <= have.count(kind)))
}

fn pay(sign: Word, bench: [Kind], had_hint: Bool) -> Quote {
  price = 10 * sign.text.size
  if had_hint { return Quote { price } }

  left = without(bench, pieces([sign]))
  used_up = Kind.all.count(kind => bench.has(kind) and not left.has(kind))
  Quote { price, tip: 10 * used_up, bonus: if left.is_empty() { 50 } else { 0 } }
}

fn in_dollars(paid: Quote) -> Text {
  var text = "${paid.price}"
  if paid.tip > 0 { text += " + ${paid.tip} tip" }
  if paid.bonus > 0 { text += " + ${paid.bonus} anagram bonus" }
  text
}

data Plan { customer: Text, apart: List<Int>, sign: Word }

// The keys that take its signs apart, or put them together again.
fn Plan.hook_keys(self) -> Text { @apart.map(hook => "{hook + 1}").join("") }

// Every way to fill the order.
fn Model.plans(self, theme: Theme) -> List<Plan> {
  var choices: List<List<Int>> = [[]]
  for hook in 0..@rack.size { choices += choices.map(apart => apart + [hook]) }

  choices.flat_map(apart => {
    fitting(theme, @bench(apart)).map(sign => Plan { customer: theme.customer, apart, sign })
  })
}

fn Model.worth(self, plan: Plan) -> Int { pay(plan.sign, @bench(plan.apart), false).total() }

fn Model.after_sale(self, plan: Plan, order: Order, had_hint: Bool) -> Model {
  bench = @bench(plan.apart)
  var drawer = List<Kind>(), scrap = copy @scrap, rack = List<Word>()
  for tube in without(bench, pieces([plan.sign])) {
    if drawer.count(kept => kept == tube) < 3 { drawer.push(tube) } else { scrap.push(tube) }
  }

  for hook, sign in @rack {
    if not plan.apart.has(hook) { rack.push(sign) }
  }

  rack += order.trade_ins
  while rack.size > 4 { scrap += pieces([rack.remove(0)]) }

  till = @till + pay(plan.sign, bench, had_hint).total()
  served = @served + [order.theme.name]
  others = @waiting.filter(each => each.theme.name != order.theme.name and served.size < 12)
  everything = drawer + pieces(rack)
  waiting = others.filter(each => not fitting(each.theme, everything).is_empty())
  gone = others.filter(each => fitting(each.theme, everything).is_empty())
  taken_in = @taken_in + pieces(order.trade_ins).size
  sold = @sold + [plan.sign]
  Model { rack, taken_in, sold, drawer, scrap, till, served, waiting, gone, arrivals: @arrivals }
}

// Returns what the screen should say.
fn Model.sweep(edit self) -> Text {
  if @drawer.is_empty() { return "The drawer is empty." }
  for each in @waiting {
    if fitting(each.theme, pieces(@rack)).is_empty() {
      return "Not swept: {each.theme.customer} would have no word in reach."
    }
  }

  swept = replace(edit @drawer, [])
  @scrap += swept
  "Swept {swept.size} {if swept.size == 1 { "tube" } else { "tubes" }} into the scrap."
}

// Whether a row of the screen, or of one of its panels, says just this, whatever its spacing.
fn says(screen: Str, text: Str) -> Bool {
  screen.replace("│", "\n").lines().any(row => row.words().list() == text.words().list())
}

// The screen's words in one line, for text that may wrap.
fn flowed(screen: Str) -> Text { screen.replace("│", " ").words().list().join(" ") }

fn Model.anagrams(self, theme: Theme) -> List<Plan> {
  @plans(theme).filter(plan => pieces([plan.sign]).size == @bench(plan.apart).size)
}

// Those who could be the next to arrive, with only the seed to choose between them.
fn Model.favorites(self) -> List<Theme> {
  everything = @drawer + pieces(@rack)
  var left = built_in.themes.filter(theme => {
    not fitting(theme, everything).is_empty()
      and not @waiting.any(each => each.theme.name == theme.name)
  })

  newcomers = left.filter(theme => not @served.has(theme.name))
  if not newcomers.is_empty() or not @waiting.is_empty() { left = newcomers }
  most = left.map(theme => fitting(theme, everything).size).max() else return []
  left.retain(theme => fitting(theme, everything).size >= min(most, 6))
  starred = left.filter(theme => not @anagrams(theme).is_empty())
  if starred.is_empty() { left } else { starred }
}

// Checks the game's arrivals one at a time, and lets them in.
fn Model.admit(edit self, waiting: [Order]) {
  expect 1 <= waiting.size <= 3 and waiting.first_items(@waiting.size) == @waiting
  for arrival in waiting[@waiting.size..] {
    expect @favorites().has(arrival.theme) and arrival.trade_ins.size == [1, 1, 2][@arrivals % 3]
    @waiting.push(arrival)
    @arrivals += 1
  }

  expect waiting.size == 3 or @favorites().is_empty()
}

// Scrolls through the book, which has to list just the theme's words, and mark those that it
// should.
fn check_book(edit player: Player, theme: Theme, marked: [Word]) {
  var pages = page_of(player.press(""))
  for _ in 0..2 { pages += page_of(player.press(down_key.repeat(3))) }
  listed = pages.replace("│", " ").replace("┃", " ").words().map(entry => "{entry}")
  wanted =
    theme.words.map(sign => if marked.has(sign) { sign.text } else { sign.text.lower_ascii() })
  expect Set.of(listed) == Set.of(wanted)
}

fn Model.clue(self, theme: Theme) -> Text {
  var best = @anagrams(theme)
  letters = best.map(plan => plan.sign.text.size).max() else return ""
  best.retain(plan => plan.sign.text.size == letters)
  fewest = best.map(plan => plan.apart.size).min()
  best.retain(plan => plan.apart.size == fewest)
  best.sort_by(plan => plan.apart.map(hook => "{hook}").join(""))
  source = if best[0].apart.is_empty() { "the drawer alone" } else { @sources(best[0]) }
  "Anagram: {letters} letters from {source}"
}

fn in_symbols(pile: Tubes) -> Text {
  Kind.all.map(kind => "{pile.count(kind)}{palette.symbol(kind)}").join(" ")
}

fn Model.check_counter(self, screen: Str, chosen: Order) {
  expect counter_of(screen) == @waiting.map(each => {
    pointer = if each == chosen { "▸ " } else { "" }
    star = if @anagrams(each.theme).is_empty() { "" } else { " ★" }
    "{pointer}{each.theme.name}{star}: {each.trade_ins.map(sign => sign.text).join(" and ")}"
  })

  expect says(screen, "{chosen.theme.customer}: “{chosen.theme.request}”")
  expect clue_of(screen) == @clue(chosen.theme)
  expect drawer_of(screen) == in_symbols(tally(@drawer))
}

// The word may be any of the theme's, whether or not it fits.
fn Model.check_workshop(self, screen: Str, plan: Plan, order: Order, had_hint: Bool) {
  @check_counter(screen, order)
  expect says(screen, @heading())
  for hook, sign in @rack {
    status = if plan.apart.has(hook) { "apart →" } else { "whole" }
    expect says(screen, "{hook + 1} {sign.text} {in_symbols(sign.tubes)} {status}")
  }

  bench = @bench(plan.apart)
  expect wall_of(screen) == wall_with(plan.sign, tally(bench))
  squeezed = screen.words().list().join(" ")
  for kind in Kind.all {
    expect squeezed.contains(
      "{kind.many} {plan.sign.tubes.count(kind)}/{tally(bench).count(kind)} "
    )
  }

  // Nothing is cut off, except that the bench has room to draw only 19 tubes of a kind.
  expect screen.count("…") == Kind.all.count(kind => tally(bench).count(kind) > 19)
  expect says(screen, "{plan.sign.text}_ {@verdict(plan, order, had_hint)}")
}

// Sweeps with any customer, signs and word, and then puts those back. Returns the screen's message.
fn Model.check_sweep(edit self, edit player: Player, edit rng: Rng) -> Text {
  place = rng.below(@waiting.size)
  chosen = copy @waiting[place]
  plan = Plan {
    customer: chosen.theme.customer,
    apart: List.filled_by(@rack.size, hook => hook).filter(_ => rng.below(2) == 0),
    sign: chosen.theme.words[rng.below(chosen.theme.words.size)],
  }

  hooks = plan.hook_keys()
  screen = player.press("{right_key.repeat(place)}{hooks}{plan.sign.text}*")
  report = @sweep()
  expect says(screen, report)
  @check_workshop(screen, plan, chosen, false)
  expect not says(player.press(" {hooks}{left_key.repeat(place)}"), report)
  report
}

fn Model.heading(self) -> Text {
  till = @till.with_commas()
  "SECONDHAND NEON Sold {@served.size}/12 Scrap {@scrap.size} Till ${till} of $1,000 rent"
}

fn Model.verdict(self, plan: Plan, order: Order, had_hint: Bool) -> Text {
  bench = @bench(plan.apart)
  missing = without(pieces([plan.sign]), bench)
  if not missing.is_empty() { return "lacks {tally(missing).in_words()}." }

  terms = "sells for {in_dollars(pay(plan.sign, bench, had_hint))}"
  scrapped = @after_sale(plan, order, had_hint).scrap.size - @scrap.size
  if scrapped == 0 { terms } else { "{terms}, and scraps {scrapped.with_noun("tube", "tubes")}" }
}

fn Model.ledger(self) -> Text {
  "{@taken_in} tubes taken in = {@drawer.size + pieces(@rack).size} in stock"
    + " + {pieces(@sold).size} sold + {@scrap.size} scrap"
}

fn Model.sources(self, plan: Plan) -> Text {
  if plan.apart.is_empty() { return "leftovers" }
  plan.apart.map(hook => @rack[hook].text).join(" + ")
}

// Every way to fill anyone's order, from the leftmost customer to the rightmost.
fn Model.all_plans(self) -> List<Plan> { @waiting.flat_map(order => @plans(order.theme)) }

fn Model.best_plan(self, plans: [Plan]) -> Plan {
  most = plans.map(plan => @worth(plan)).max()
  var best = plans.filter(plan => @worth(plan) == most)
  fewest = best.map(plan => @bench(plan.apart).size).min()
  best.retain(plan => @bench(plan.apart).size == fewest)
  leftmost = copy best[0].customer
  best.retain(plan => plan.customer == leftmost)
  best.sort_by(plan => (plan.apart.reversed(), plan.sign.text[..]))
  best[0]
}

fn Model.check_best_sale(self, screen: Str, plans: [Plan], paid: Int) {
  best = @best_plan(plans)
  if paid == @worth(best) {
    expect says(screen, "Best sale Yours! Nothing would have paid more.")
  } else {
    expect flowed(screen).contains(
      "Best sale {best.sign.text} from {@sources(best)}, to {best.customer}, for ${@worth(best)} "
    )
  }
}

fn Model.check_receipt(self, screen: Str, plan: Plan, order: Order, had_hint: Bool) {
  after = @after_sale(plan, order, had_hint)
  expect says(screen, after.heading())
  expect says(screen, "Paid {in_dollars(pay(plan.sign, @bench(plan.apart), had_hint))}")
  expect says(screen, "Made from {@sources(plan)}")
  expect says(screen, "In drawer {tally(after.drawer).in_words()}")
  expect says(screen, "Scrapped {tally(without(after.scrap, @scrap)).in_words()}")
  expect says(screen, "Traded in {order.trade_ins.map(sign => sign.text).join(" + ")}")
  expect says(screen, "Ledger {after.ledger()}")

  names = after.gone.map(each => each.theme.customer).join(" and ")
  expect says(screen, "Counter {names} walked out: no word in reach.") == (names != "")
  expect screen.contains("walked out") == (names != "") and not screen.contains("…")
}

fn Model.check_ending(self, screen: Str, seed: Int) {
  expect screen.contains("The landlord has come") == (@till < 1000)
  expect screen.contains("the lights stay on") == (1000 <= @till < 1250)
  expect screen.contains("people cross town") == (1250 <= @till < 1400)
  expect screen.contains("afford new glass") == (@till >= 1400)
  expect screen.words().list().join(" ").contains("{@ledger()}. Seed {seed}.")
  for row in @sold.chunks(4) { expect says(screen, row.map(sign => sign.text).join(" ")) }
}

// A hoarder takes as few signs apart as will do, so the rack fills up.
type Habit = greedy | hoarder | careless

// What the player does to make one sale.
data Moves {
  plan: Plan,
  // The buyer's place at the counter.
  place: Int,
  takes_hint: Bool,
  // Any word from the buyer's book, which is tried first on the same bench.
  guess: Word,
  is_guess_short: Bool,
}

fn Model.pick_moves(self, plans: [Plan], habit: Habit, edit rng: Rng) -> Moves {
  picked: Plan? = match habit {
    :greedy => plans.max_by(plan => @worth(plan))
    :hoarder => plans.min_by(plan => (plan.apart.size, plan.sign.tubes.total()))
    :careless => rng.choice(plans)
  }

  plan = picked else panic("the player is stuck")
  place = @waiting.find_where(order => order.theme.customer == plan.customer)
    else panic("a plan is for someone who's waiting")
  takes_hint = rng.below(4) == 0
  words = @waiting[place].theme.words
  guess = words[rng.below(words.size)]
  is_guess_short = not plans.has(Plan { ..plan, sign: guess })
  Moves { plan, place, takes_hint, guess, is_guess_short }
}

// Presses every key up to the Enter that sells, and checks the workshop along the way.
fn Model.check_moves(self, edit player: Player, moves: Moves) {
  plan = moves.plan
  order = @waiting[moves.place]
  if moves.takes_hint { _ = player.press("?") }
  _ = player.press(plan.hook_keys())

  // Go past the right end, and then back to the buyer.
  @check_counter(player.press(right_key.repeat(3)), @waiting[@waiting.size - 1])
  _ = player.press(left_key.repeat(@waiting.size - 1 - moves.place))
  marked: List<Word> = if moves.takes_hint { fitting(order.theme, @bench(plan.apart)) } else { [] }
  check_book(edit player, order.theme, marked)

  // Press Enter on the guess only if it should be refused.
  tried = player.press("{moves.guess.text}{if moves.is_guess_short { "\r" } else { "" }}")
  @check_workshop(tried, Plan { ..plan, sign: moves.guess }, order, moves.takes_hint)
  @check_workshop(player.press(" {plan.sign.text}"), plan, order, moves.takes_hint)
}

// Sells the word that's typed, and checks and leaves its receipt. Returns the model after the sale.
fn Model.check_sale(self, edit player: Player, moves: Moves, plans: [Plan]) -> Model {
  order = @waiting[moves.place]
  after = @after_sale(moves.plan, order, moves.takes_hint)
  slip = player.press("\r")
  @check_receipt(slip, moves.plan, order, moves.takes_hint)
  @check_best_sale(slip, plans, after.till - @till)
  _ = player.press("\r")
  after
}

type Rarity =
  | anagram
  | hinted_tip
  | only_leftovers
  | sign_pushed_off
  | refusal
  | comeback
  | walk_out
  | vacancy
  | thirteenth_arrival
  | one_tube_swept
  | twelfth_order_swept
  | nothing_to_sweep
  | sweep_refused

fn those_that_happened(events: [(Rarity, Bool)]) -> List<Rarity> {
  events.filter(event => event.1).map(event => event.0)
}

fn Model.rarities_of_sweep(self, report: Str) -> List<Rarity> {
  those_that_happened([
    (:one_tube_swept, report.starts_with("Swept 1 ")),
    (:twelfth_order_swept, report.starts_with("Swept") and @served.size == 11),
    (:nothing_to_sweep, report.contains("empty")),
    (:sweep_refused, report.starts_with("Not swept")),
  ])
}

fn Model.rarities_of_sale(self, moves: Moves, after: Model) -> List<Rarity> {
  plan = moves.plan
  order = @waiting[moves.place]
  those_that_happened([
    (:anagram, pay(plan.sign, @bench(plan.apart), moves.takes_hint).bonus > 0),
    (:hinted_tip, after.till - @till < @worth(plan)),
    (:only_leftovers, plan.apart.is_empty()),
    (:sign_pushed_off, @rack.size - plan.apart.size + order.trade_ins.size > 4),
    (:refusal, moves.is_guess_short),
    (:comeback, @served.has(order.theme.name)),
    (:walk_out, not after.gone.is_empty()),
    (:vacancy, @waiting.size < 3),
    (:thirteenth_arrival, @arrivals > 12),
  ])
}

// `sweeps` says in which orders to press *. Returns the rarer things that happened in the game.
fn play(seed: Int, habit: Habit, sweeps: [Bool; 12] = [false; 12]) -> Set<Rarity> {
  var player = Player(seed), rng = random.new(seed), seen = Set<Rarity>()
  rack = player.app.game.stock.rack.map(sign => sign.word)
  var model = Model { rack, taken_in: pieces(rack).size }
  for is_sweeping in sweeps {
    model.admit(player.app.game.counter.waiting)
    model.check_counter(player.press(""), model.waiting[0])
    if is_sweeping {
      report = model.check_sweep(edit player, edit rng)
      seen.extend(model.rarities_of_sweep(report))
    }

    plans = model.all_plans()
    moves = model.pick_moves(plans, habit, edit rng)
    model.check_moves(edit player, moves)
    after = model.check_sale(edit player, moves, plans)
    seen.extend(model.rarities_of_sale(moves, after))
    model = after
  }

  model.check_ending(player.press(""), seed)
  seen
}

test "every screen of a game agrees with a plain model" (
  seed: Int,
  habit: Habit,
  sweeps: [Bool; 12],
) {
  set_time_limit(120s)
  _ = play(seed, habit, sweeps)
}

test "the games that are checked against the model reach the rare cases" {
  unswept = play(1, :greedy).union(play(1, :hoarder)).union(play(372, :greedy))
  swept = play(1, :greedy, [true; 12]).union(play(1, :careless, [true; 12]))
  expect unswept.union(swept) == Set.of(Rarity.all)
}
