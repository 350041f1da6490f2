// The choices that the owner has settled for one client, which `--rules` reads from JSON.

import json { Json }
import system
import ./style { Color, Style }

pub data Rules { colors: Map<Color, Color> = Map(), fonts: Map<Text, Text> = Map() }

// The file's colors are read as text, so that a refusal can give them as they were spelled.
data Written is Json { colors: Map<Text, Text> = Map(), fonts: Map<Text, Text> = Map() }

pub type Fault = wrong_form(Text) | not_a_color(Text) | color_twice(Text, Text)

pub Fault is Shown {
  fn text(self) -> LogLine {
    match self {
      :wrong_form(message) => "{system.unquoted_line(message)}"
      :not_a_color(name) => "colors: {name} isn't an opaque color"
      :color_twice(first, second) => "colors: {first} appears twice, the second time as {second}"
    }
  }
}

fn parse_color(name: Str) -> Color { Color.read(name) else fail Fault.not_a_color(name) }

pub fn Rules.parse(source: [u8]) -> Rules {
  // An error's ordinary text would leave out the names of the keys.
  written = json.decode_strict<Written>(source) catch e {
    fail Fault.wrong_form(e.public_message())
  }

  var rules = Rules { fonts: written.fonts }, spellings = Map<Color, Text>()
  for name, replacement in written.colors {
    color = parse_color(name)
    if spellings.get(color) is some(first) { fail Fault.color_twice(first, name) }
    spellings[color] = name
    rules.colors[color] = parse_color(replacement)
  }

  rules
}

pub fn Rules.recolor(self, override: Color?) -> Color? {
  override.map(color => @colors.get(color) else color)
}

// Replaces the overrides that are named. The results stay overrides, whatever the new style is.
pub fn Rules.restyle(self, style: Style) -> Style {
  Style {
    ..style,
    font: style.font.map(font => @fonts.get(font) else font),
    color: @recolor(style.color),
  }
}
