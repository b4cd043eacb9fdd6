// Colors that can be mixed, for the sky and for flavors that run together.
import ./layout { between }

pub data Color { red: F64, green: F64, blue: F64 }

pub fn Color.new(hex: Int) -> Color {
  Color { red: F64(hex >> 16), green: F64((hex >> 8) & 255), blue: F64(hex & 255) }
}

pub fn Color.mixed(self, other: Color, part: F64) -> Color {
  Color {
    red: between(@red, other.red, part),
    green: between(@green, other.green, part),
    blue: between(@blue, other.blue, part),
  }
}

pub fn Color.shaded(self, part: F64) -> Color { @mixed(Color(0x4a2344), part) }
pub fn Color.lightened(self, part: F64) -> Color { @mixed(Color(0xffffff), part) }

pub fn Color.css(self) -> Text { "rgb({@red.round()} {@green.round()} {@blue.round()})" }
