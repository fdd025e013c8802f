// Colors, and how the light changes them through the day.
import ../rules/balloon { Warmth, percent }
import ../rules/sun { Tick, sunset }
import ../rules/village { Village }

pub data Color { red: F64, green: F64, blue: F64 }

pub fn Color.new(hex: Int) -> Color {
  Color { red: F64(hex >> 16), green: F64((hex >> 8) & 255), blue: F64(hex & 255) }
}

pub fn Color.mix(self, other: Color, share: F64) -> Color {
  Color {
    red: @red + (other.red - @red) * share,
    green: @green + (other.green - @green) * share,
    blue: @blue + (other.blue - @blue) * share,
  }
}

pub fn Color.css(self, opacity: F64 = 1.0) -> Text {
  "rgb({@red.round()} {@green.round()} {@blue.round()} / {opacity.to_fixed(3)})"
}

// The color at `position`, on a scale that has each of `colors` at the matching one of `stops`.
pub fn blend(stops: [F64], colors: [Int], position: F64) -> Color {
  next = stops.partition_point(stop => stop < position).clamp(1, stops.size - 1)
  share = (position - stops[next - 1]) / (stops[next] - stops[next - 1])
  Color(colors[next - 1]).mix(Color(colors[next]), share.clamp(0.0, 1.0))
}

pub table color_of(village: Village) -> Literal {
  :applegarth  => "#c23b32"
  :bellcombe   => "#a96a00"
  :castle_crag => "#6c4ab0"
  :dovecote    => "#0e7c82"
  :evenstar    => "#2f55b0"
  :four_sails  => "#b53a7d"
}

pub const ink = "#2b2838"

// The gauge and the map's key show the same scale, as --warmth-scale in style.css.
pub fn warmth_color(warmth: Warmth) -> Color {
  colors = [0x24358c, 0x3f8fd6, 0xf0b429, 0xe8622a, 0xa8122e]
  blend([0.0, 45.0, 62.0, 80.0, 100.0], colors, F64(percent(warmth)))
}

pub data Light {
  zenith: Color,
  horizon: Color,
  sun: Color,
  mountains: Color,
  cloud_top: Color,
  cloud_base: Color,
  shade: Color,
  // This goes from 0 in the afternoon to 1 at sunset.
  dusk: F64,
}

pub fn Light.at(tick: Tick) -> Light {
  // The columns are early morning, late morning, afternoon, the golden hour and sunset.
  stops = [0.0, 0.25, 0.66, 0.88, 1.0]
  time = F64(tick) / F64(sunset)
  Light {
    zenith: blend(stops, [0x74b9e0, 0x5cb2ea, 0x62b0e6, 0x7a9fd0, 0x55528f], time),
    horizon: blend(stops, [0xffe9bd, 0xf6f6d8, 0xfcf1c9, 0xffd590, 0xff9c62], time),
    sun: blend(stops, [0xfff3c0, 0xfffbe0, 0xfff8d2, 0xffe682, 0xffcf55], time),
    mountains: blend(stops, [0x6f9fae, 0x5fa0ac, 0x669fa6, 0x8a8896, 0x6a4c78], time),
    cloud_top: blend(stops, [0xfffaf0, 0xffffff, 0xffffff, 0xfff0d8, 0xf3b9b0], time),
    cloud_base: blend(stops, [0xdcdcea, 0xd3e1f0, 0xd6dfee, 0xecc3b4, 0xa9769a], time),
    shade: blend(stops, [0x1c3e8a, 0x1c3e8a, 0x1c3e8a, 0x45408c, 0x70437f], time),
    dusk: ((time - 0.76) / 0.24).clamp(0.0, 1.0).powi(2),
  }
}

// How something on the ground looks in this light.
pub fn Light.on(self, hex: Int) -> Text { Color(hex).mix(Color(0x3a2748), @dusk * 0.55).css() }

expect blend([0.0, 0.5, 1.0], [0x000000, 0x204060, 0xffffff], 0.25) == Color(0x102030)
expect blend([0.0, 1.0], [0x000000, 0x204060], 7.0) == Color(0x204060)
