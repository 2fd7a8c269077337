// Reads the parts of a screen back from its text, for other tests.
import extra/tui { Frame }
import ./neon
import ./tubes { Tubes }
import ./word { Word }

// Each customer's column of the counter, as in "▸ travel ★: ROOMS", on a screen of 80 by 24.
pub fn counter_of(screen: Str) -> List<Text> {
  columns = [12, 34, 56].map(start => {
    screen.lines()[1..3].map(row => {
      cell = row.pad_end(80).char_list()[start..start + 22].map(each => "{each}").join("")
      "{cell.trim()}"
    })
  })

  columns.map(rows => rows.join(": ")).filter(column => column != ": ")
}

pub fn clue_of(screen: Str) -> Text { screen.lines()[4].cut_text("Drawer").0.trim() }

// The drawer's four counts, each with its kind's symbol.
pub fn drawer_of(screen: Str) -> Text {
  counts = screen.lines()[4].cut_text("Drawer").1 else panic("the workshop shows the drawer")
  counts.words().list()[..4].join(" ")
}

// The words in the book, on a screen of 80 by 24.
pub fn page_of(screen: Str) -> Text { screen.lines()[19..22].join("\n") }

// The rows of the workshop's wall, on a screen of 80 by 24.
pub fn wall_of(screen: Str) -> List<Text> { screen.lines()[5..11].map(row => "{row.trim_end()}") }

// What that wall should show when there are just these tubes to light the word.
pub fn wall_with(sign: Word, available: Tubes) -> List<Text> {
  var frame = Frame.new((78, 6))
  neon.paint_word(edit frame, sign, available)
  frame.runs().map(row => " {row.map(run => run.text).join("")}").map(row => "{row.trim_end()}")
}

// Tubes are drawn in braille, and nothing else is.
pub fn is_braille(cell: Char) -> Bool { 0x2800 <= Int(cell) <= 0x28ff }

pub fn rows_with_tubes(screen: Str) -> Int {
  screen.lines().count(row => row.chars.any(cell => is_braille(cell)))
}
