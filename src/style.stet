// How text looks, and how one level of a deck overrides the level above it.

import colors

pub data Color { red: u8, green: u8, blue: u8 }

// A deck holds a color's three bytes, and JSON spells it as CSS does.
pub Color is StandIn {
  fn stand_in(self) -> (u8, u8, u8) { (@red, @green, @blue) }
  fn from_stand_in(take rgb: (u8, u8, u8)) -> Color? {
    Color { red: rgb.0, green: rgb.1, blue: rgb.2 }
  }
}

pub Color is Shown, FromText {
  misfit = "must be an opaque color"

  fn text(self) -> Text { "#{@red.hex(2)}{@green.hex(2)}{@blue.hex(2)}" }

  fn read(text: Str) -> Color? {
    color = try colors.parse(text)
    if color.alpha() < 255 { return none }
    Color { red: color.red(), green: color.green(), blue: color.blue() }
  }
}

pub type Points = Decimal(1) where it > 0

// How a piece of text ends up looking, once everything has been inherited.
pub data Look { font: Text, size: Points, color: Color, bold: Bool = false, italic: Bool = false }

// Overrides. Whatever is none is inherited.
pub data Style {
  font: Text? = none,
  size: Points? = none,
  color: Color? = none,
  bold: Bool? = none,
  italic: Bool? = none,
}

pub fn Style.over(self, inherited: Look) -> Look {
  Look {
    font: @font else inherited.font,
    size: @size else inherited.size,
    color: @color else inherited.color,
    bold: @bold else inherited.bold,
    italic: @italic else inherited.italic,
  }
}

// Returns the override, unless it only repeats the inherited value.
pub fn unless_repeat<T: Equal + Copy>(value: T?, inherited: T) -> T? {
  if value == inherited { none } else { value }
}

// Returns just the overrides that are deliberate changes.
pub fn Style.without_repeats(self, inherited: Look) -> Style {
  claim result.over(inherited) == @over(inherited)

  Style {
    font: unless_repeat(@font, inherited.font),
    size: unless_repeat(@size, inherited.size),
    color: unless_repeat(@color, inherited.color),
    bold: unless_repeat(@bold, inherited.bold),
    italic: unless_repeat(@italic, inherited.italic),
  }
}
