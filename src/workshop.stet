// The main screen, where the player takes signs apart and tries words.
import extra/term_ui as ui
import extra/tui { Event, Frame, Run }
import ./anagram { find_clue, has_star }
import ./app { App }
import ./book
import ./game { Game, Sweep }
import ./neon
import ./order { Order }
import ./palette { accent, bad, border, good, money, muted, plain, strong }
import ./stock { Stock, rack_hooks }
import ./strokes
import ./tubes { Kind, Tubes }
import ./widgets { centered, key_row, line, payment, run }
import ./word { Word }

// This leaves six rows for the sign, which is the height of its letters.
const rows_without_book = 19

const label_columns = 11
const columns_per_customer = 22

// Returns false for a key that means nothing here.
pub fn handle(edit app: App, event: Event) -> Bool {
  match event {
    :key(:char(letter), :plain | :shift) if letter is 'a'..='z' | 'A'..='Z' =>
      app.type_letter(letter)
    :key(:char(digit), :plain) if digit is '1'..='9' => app.toggle_sign(Int(digit) - Int('1'))
    :key(:left, _) => app.choose_neighbor(-1)
    :key(:right, _) => app.choose_neighbor(1)
    :key(:backspace, _) | :key(:char('h'), :ctrl) => app.delete_letter()
    :key(:char(' '), :plain) | :key(:char('u'), :ctrl) => app.clear_word()
    :key(:char('?'), _) => app.game.take_hint()
    :key(:char('*'), :plain | :shift) => app.sweep()
    :key(:escape, _) if not app.typed.text.is_empty() => app.clear_word()
    :key(:enter, _) => app.sell()
    else => return false
  }

  true
}

pub fn show(app: App, order: Order, rows: Size) {
  counter(app.game)
  customer(app.game.stock, order)
  ui.canvas((edit frame) => paint_wall(edit frame, app.typed, app.game.stock))
  centered(verdict(app, order))
  ui.row(height: :fixed(6), () => {
    ui.panel("Old signs", width: :fill, border_style: border(), () => rack(app.game.stock))
    ui.panel("Bench: need/have", width: :fill, border_style: border(), () => {
      for kind in Kind.all { bench_row(app.game, app.typed, kind) }
    })
  })

  book.show(app.game, order.theme, app.typed.text, (rows - rows_without_book).clamp(3, 10))
  if app.last_sweep is some(outcome) { return centered([sweep_report(outcome)]) }

  key_row([
    ("1-4", "signs"),
    ("Enter", "sell"),
    ("Space", "clear"),
    ("↑↓", "book"),
    ("?", "hint"),
    ("Tab", "help"),
    ("Esc", "quit"),
  ])
}

fn sweep_report(outcome: Sweep) -> Run {
  match outcome {
    :swept(count) => run("Swept {count.with_noun("tube", "tubes")} into the scrap.", good)
    :empty => run("The drawer is empty.", strong)
    :needed_by(name) => run("Not swept: {name} would have no word in reach.", bad)
  }
}

// A column for each customer, with their theme and any star above their trade-ins.
fn counter(game: Game) {
  ui.row(() => {
    ui.column(width: :fixed(label_columns), () => {
      line([run("←→", strong), run(" choose", muted())])
      line([run("Trades in", muted())])
    })

    for place, order in game.counter.waiting {
      is_chosen = place == game.counter.chosen
      name = run(
        "{if is_chosen { "▸" } else { " " }} {order.theme.name}",
        if is_chosen { accent } else { plain },
      )
      star = run(if has_star(game.stock, order.theme) { " {palette.star}" } else { "" }, money)
      signs = order.trade_ins.map(sign => sign.text).join(" and ")
      ui.column(width: :fixed(columns_per_customer), () => {
        line([name, star])
        line([run("  {signs}", if is_chosen { plain } else { muted() })])
      })
    }
  })
}

// There's no row to spare at 80 by 24, so the drawer shares the clue's.
fn customer(stock: Stock, order: Order) {
  line([run("{order.theme.customer}: ", accent), run("“{order.theme.request}”")])
  ui.row(gap: 1, () => {
    ui.label(find_clue(stock, order.theme)?.in_words(stock) else "", style: money, width: :fill)
    line([run("Drawer", muted())] + tube_counts(stock.drawer))
    line([run(" *", strong), run(" sweep", muted())])
  })
}

// Until something is typed, the wall shows the signs that are apart, or else the oldest one, unlit.
fn paint_wall(edit frame: Frame, typed: Word, stock: Stock) {
  if not typed.text.is_empty() { return neon.paint_word(edit frame, typed, stock.bench()) }

  apart = stock.signs_apart()
  is_lit = not apart.is_empty()
  shown = if is_lit { take apart } else { stock.rack.first_items(1).map(sign => sign.word) }
  (width, height) = neon.extent(frame)
  neon.paint_strokes(edit frame, strokes.lay_out_row(shown, width, height), is_lit)
}

// What Enter would do.
fn verdict(app: App, order: Order) -> List<Run> {
  sign = app.typed
  if sign.text.is_empty() {
    style = if app.was_refused { bad } else { plain }
    return [run("Press an old sign's number to take it apart, and type a word.", style)]
  }

  missing = sign.tubes.beyond(app.game.stock.bench())
  is_started = order.theme.words.any(each => each.text.starts_with(sign.text))
  remark: List<Run> = if app.game.refusal(sign) is none {
    terms(app.game, sign)
  } else if not is_started or (app.was_refused and not order.theme.has(sign.text)) {
    [run("isn't in the book for {order.theme.name}.", bad)]
  } else if missing.total() > 0 {
    [run("lacks {missing.in_words()}.", bad)]
  } else {
    [run("Keep typing.", muted())]
  }

  [run("{sign.text}_ ", strong)] + remark
}

fn terms(game: Game, sign: Word) -> List<Run> {
  var runs = [run("sells for ", good)] + payment(game.quote_for(sign))
  scrapped = game.scrap_from(sign).total()
  if scrapped > 0 {
    runs.push(run(", and scraps {scrapped.with_noun("tube", "tubes")}", muted()))
  }

  runs
}

fn rack(stock: Stock) {
  for hook in 0..rack_hooks {
    sign = stock.rack.get(hook) else {
      line([run(" {hook + 1} ·", border())])
      continue
    }

    // The name changes color too, since a narrow screen cuts off the status.
    style = if sign.is_apart { good } else { strong }
    name: List<Run> = [run(" {hook + 1} {sign.word.text.pad_end(8)}", style)]
    status = if sign.is_apart { run("   apart →", good) } else { run("   whole", muted()) }
    line(name + tube_counts(sign.word.tubes) + [status])
  }
}

fn tube_counts(pile: Tubes) -> List<Run> {
  Kind.all.map(kind => {
    run("{pile.count(kind)}".pad_start(3) + palette.symbol(kind), palette.tube_style(kind))
  })
}

// The tubes that the word uses are lit, spare ones are gray, and missing ones are crosses.
fn bench_row(game: Game, sign: Word, kind: Kind) {
  have = game.stock.bench().count(kind)
  need = sign.tubes.count(kind)
  used = min(have, need)
  style = if need > have { bad } else if need == have and have > 0 { good } else { plain }
  line([
    run(" {kind.many.pad_end(11)}", palette.tube_style(kind)),
    run("{need}".pad_start(2) + "/" + "{have}".pad_end(3), style),
    run(palette.symbol(kind).repeat(used), palette.tube_style(kind)),
    run(palette.symbol(kind).repeat(have - used), muted()),
    run("×".repeat(need - used), bad),
  ])
}
