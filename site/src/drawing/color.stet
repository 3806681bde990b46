// Colors, and what the film of each era makes of them.
import colors

pub data Color { red: F64, green: F64, blue: F64 }

pub fn rgb(hex: u32) -> Color {
  Color { red: F64(hex >> 16), green: F64((hex >> 8) & 255), blue: F64(hex & 255) }
}

pub const ink = rgb(0x2a1b16)
pub const ivory = rgb(0xfaf5ea)

// `share` is how much of `other` to take, from 0 to 1.
pub fn Color.mixed(self, other: Color, share: F64) -> Color {
  Color {
    red: @red + (other.red - @red) * share,
    green: @green + (other.green - @green) * share,
    blue: @blue + (other.blue - @blue) * share,
  }
}

pub table Film | since: Int | shadows: u32 | highlights: u32 | color_kept: F64 {
  sepia        | 0          | 0x2e1000     | 0xffe6c4        | 0.1
  hand_tinted  | 1915       | 0x1f1208     | 0xfff3da        | 0.42
  silver       | 1940       | 0x0b0c0e     | 0xffffff        | 0.06
  slide        | 1960       | 0x1a1020     | 0xfff0c8        | 0.88
  faded        | 1975       | 0x5a2418     | 0xffe2b0        | 0.68
  modern       | 1995       | 0x000000     | 0xffffff        | 1.0
}

pub fn Film.of_year(year: Int) -> Film {
  Film.all.last_where(film => film.since <= year) else :sepia
}

// The color for the page, after this film has recorded it.
pub fn Film.develop(self, color: Color) -> colors.Color {
  brightness = (0.3 * color.red + 0.59 * color.green + 0.11 * color.blue) / 255.0
  print = rgb(@shadows).mixed(rgb(@highlights), brightness).mixed(color, @color_kept)
  colors.rgb(channel(print.red), channel(print.green), channel(print.blue))
}

fn channel(level: F64) -> u8 { u8(level.round().to_int_clamped(0, 255)) }

expect Film.of_year(2025).develop(rgb(0x0180ff)) == colors.rgb(1, 128, 255)
expect Film.of_year(1935) == :hand_tinted and Film.of_year(1940) == :silver
