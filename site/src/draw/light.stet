// Colors, and the light that changes as the round goes on.
import ../course { HoleNumber }

// Each part runs from 0 to 255.
pub data Color { r: F64, g: F64, b: F64 }
pub Color is vector

pub fn rgb(hex: Int) -> Color {
  Color { r: F64((hex >> 16) & 255), g: F64((hex >> 8) & 255), b: F64(hex & 255) }
}

pub fn Color.mix(self, other: Color, share: F64) -> Color { self + (other - self) * share }

pub fn Color.css(self, opacity: F64 = 1.0) -> Text {
  "rgb({@r.to_fixed(0)} {@g.to_fixed(0)} {@b.to_fixed(0)} / {opacity.to_fixed(3)})"
}

pub data Light { zenith: Color, glow: Color, sun: Color, haze: Color, deep: Color, tint: Color }

const morning = Light {
  zenith: rgb(0x6db3dc),
  glow: rgb(0xf6f0d5),
  sun: rgb(0xfffdf0),
  haze: rgb(0xb5d6cd),
  deep: rgb(0x06586e),
  tint: rgb(0xfafff5),
}

const afternoon = Light {
  zenith: rgb(0x6f9fc4),
  glow: rgb(0xffd592),
  sun: rgb(0xfff1c9),
  haze: rgb(0xdcc391),
  deep: rgb(0x085264),
  tint: rgb(0xffe8b8),
}

const dusk = Light {
  zenith: rgb(0x5560a8),
  glow: rgb(0xff9f78),
  sun: rgb(0xffd9b8),
  haze: rgb(0x96749a),
  deep: rgb(0x122458),
  tint: rgb(0xc4b2d0),
}

pub fn light_for(number: HoleNumber) -> Light {
  if number <= 3 { morning } else if number <= 6 { afternoon } else { dusk }
}

// How a thing of this color looks in this light. `distance` runs from 0 nearby to 1 in the haze.
pub fn Light.on(self, hex: Int, distance: F64 = 0.0) -> Color {
  own = rgb(hex)
  lit = Color { r: own.r * @tint.r, g: own.g * @tint.g, b: own.b * @tint.b } / 255.0
  lit.mix(@haze, distance)
}

expect rgb(0x102030).mix(rgb(0x305070), 0.5).css(opacity: 0.25) == "rgb(32 56 80 / 0.250)"
