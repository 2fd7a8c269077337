// The game's colors. Each kind of tube has its own, in the sign and in the tables alike.
import colors { ColorSupport }
import extra/term_ui as ui
import extra/tui { Color, Style }
import ./tubes { Kind }

// A terminal shows the nearest color that it has. Among 16, that's dark blue for a tinted gray, and
// the tube's own hue for its glow, so those are chosen by asking this.
pub port Colors {
  are_sixteen() pure -> Bool
}

pub data TerminalColors { support: ColorSupport }

pub TerminalColors is Colors {
  fn are_sixteen(self) -> Bool { @support is :ansi16 }
}

default Colors = TerminalColors { support: :true_color }

pub data Rgb { red: F64, green: F64, blue: F64 }

fn rgb(red: F64, green: F64, blue: F64) -> Rgb { Rgb { red, green, blue } }

// This color with some of `light` shining on it.
pub fn Rgb.lit_by(self, light: Rgb, strength: F64) -> Rgb {
  rgb(@red + light.red * strength, @green + light.green * strength, @blue + light.blue * strength)
}

pub fn Rgb.color(self) -> Color { :rgb(channel(@red), channel(@green), channel(@blue)) }

fn channel(value: F64) -> u8 { u8(value.to_int_clamped(0, 255)) }

pub const night = rgb(12, 10, 20)
pub const dead_glass = rgb(125, 115, 135)

pub table gas(kind: Kind) -> Rgb {
  :long     => rgb(255, 85, 170)
  :short    => rgb(255, 200, 70)
  :diagonal => rgb(110, 255, 130)
  :curve    => rgb(70, 215, 255)
}

pub table symbol(kind: Kind) -> Str {
  :long     => "┃"
  :short    => "╸"
  :diagonal => "\u{2571}"
  :curve    => "("
}

pub const star = "★"

pub fn tube_style(kind: Kind) -> Style { Style { color: gas(kind).color(), bold: true } }

pub const page = Style { color: :rgb(225, 220, 235), background: night.color() }
pub const plain = Style {}
pub const strong = Style { color: :rgb(255, 255, 255), bold: true }
pub const accent = tube_style(:long)
pub const money = tube_style(:short)
pub const good = tube_style(:diagonal)
pub const bad = Style { color: :rgb(255, 105, 90), bold: true }

const gray = Style { color: :numbered(8) }

fn tinted_gray(tint: Color) -> Style {
  if Colors.are_sixteen() { gray } else { Style { color: tint } }
}

pub fn muted() -> Style { tinted_gray(:rgb(145, 135, 160)) }
pub fn border() -> Style { tinted_gray(:rgb(115, 95, 155)) }

// A dialog takes its border from the theme.
pub fn theme() -> ui.Theme {
  if Colors.are_sixteen() { ui.Theme { focus: gray } } else { ui.Theme {} }
}
