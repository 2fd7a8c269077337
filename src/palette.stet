// The game's colors. Each kind of tube has its own, in the sign and in the tables alike.
import colors { ColorSupport }
import extra/term_ui as ui
import extra/tui { Color, Style }
import ./tubes { Kind }

pub data Rgb { red: F64, green: F64, blue: F64 }

fn rgb(red: F64, green: F64, blue: F64) -> Rgb { Rgb { red, green, blue } }

// This color with some of `light` shining on it.
pub fn Rgb.lit_by(self, light: Rgb, strength: F64) -> Rgb {
  rgb(@red + light.red * strength, @green + light.green * strength, @blue + light.blue * strength)
}

pub fn Rgb.color(self) -> Color { :rgb(channel(@red), channel(@green), channel(@blue)) }

fn channel(value: F64) -> u8 { u8(value.to_int_clamped(0, 255)) }

pub const night = rgb(12, 10, 20)
pub const dead_glass = rgb(125, 115, 135)

pub table gas(kind: Kind) -> Rgb {
  :long     => rgb(255, 85, 170)
  :short    => rgb(255, 200, 70)
  :diagonal => rgb(110, 255, 130)
  :curve    => rgb(70, 215, 255)
}

pub table symbol(kind: Kind) -> Str {
  :long     => "┃"
  :short    => "╸"
  :diagonal => "\u{2571}"
  :curve    => "("
}

pub const star = "★"

pub fn tube_style(kind: Kind) -> Style { Style { color: gas(kind).color(), bold: true } }

pub const page = Style { color: :rgb(225, 220, 235), background: night.color() }
pub const plain = Style {}
pub const strong = Style { color: :rgb(255, 255, 255), bold: true }
pub const accent = tube_style(:long)
pub const money = tube_style(:short)
pub const good = tube_style(:diagonal)
pub const bad = Style { color: :rgb(255, 105, 90), bold: true }

const gray = Color.numbered(8)

// All that depends on how many colors the terminal has. It shows the nearest one that it can, and
// among 16 that's dark blue for a tinted gray, and the tube's own hue for the glow behind a tube.
// Both are hard to read, so there the grays are plain and nothing glows.
pub table Scheme | muted: Color        | border: Color      | dialog_border: Color? | has_glow: Bool {
  full_color     | :rgb(145, 135, 160) | :rgb(115, 95, 155) | none                  | true
  sixteen_colors | gray                | gray               | gray                  | false
}

pub fn scheme_for(support: ColorSupport) -> Scheme {
  if support is :ansi16 { :sixteen_colors } else { :full_color }
}

// Gives every screen the scheme that main chose.
pub port Colors {
  scheme() pure -> Scheme
}

pub Scheme is Colors {
  fn scheme(self) -> Scheme { self }
}

default Colors = Scheme.full_color

pub fn muted() -> Style { Style { color: Colors.scheme().muted } }
pub fn border() -> Style { Style { color: Colors.scheme().border } }
pub fn has_glow() -> Bool { Colors.scheme().has_glow }

// A dialog's border has the color that term_ui's theme gives to the focus.
pub fn ui_theme() -> ui.Theme {
  color = Colors.scheme().dialog_border else return ui.Theme {}
  ui.Theme { focus: Style { color } }
}
