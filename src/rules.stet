// The choices that the owner has settled for one client, which `--rules` reads from JSON.

import json { Json }
import system
import ./deck { Place }
import ./pairing
import ./promises
import ./style { Color, Points, Style }
import ./theme { Layout, Role, Theme }

// Where the slides on one old layout go.
pub data LayoutRule {
  to: Text,
  placeholders: Map<Text, Text?> = Map(),  // A new placeholder for an old one, or none for loose.
}

pub data Rules {
  layouts: Map<Text, LayoutRule> = Map(),
  loose: Set<Role> = Set(),
  colors: Map<Color, Color> = Map(),
  fonts: Map<Text, Text> = Map(),
  sizes: Map<Role, Points> = Map(),  // For the shapes that are loose in the new deck.
}

// The file's roles and colors are read as text, so that a refusal can give them as they were
// spelled.
data Written is Json {
  layouts: Map<Text, LayoutRule> = Map(),
  loose: List<Text> = [],
  colors: Map<Text, Text> = Map(),
  fonts: Map<Text, Text> = Map(),
  sizes: Map<Text, json.Number> = Map(),  // A Points would take a number in quotes too.
}

pub type Fault =
  | wrong_form(Text)
  | not_a_role(key: LogLine, name: Text)
  | not_a_size(role: Role, reason: LogLine)
  | not_a_color(Text)
  | color_twice(Text, Text)
  | no_old_layout(Text)
  | no_new_layout(Text)
  | in_layout(Text, PairFault)

pub type PairFault =
  | no_old_placeholder(Text)
  | no_new_placeholder(layout: Text, name: Text)
  | same_target(first: Text, second: Text, target: Text)
  | wrong_roles(name: Text, from: Role, target: Text, to: Role)

pub Fault is Shown {
  fn text(self) -> LogLine {
    match self {
      :wrong_form(message) => "{system.unquoted_line(message)}"
      :not_a_role(key, name) => "{key}: {name} isn't a role"
      :not_a_size(role, reason) => "sizes: {role.name} {reason}"
      :not_a_color(name) => "colors: {name} isn't an opaque color"
      :color_twice(first, second) => "colors: {first} appears twice, the second time as {second}"
      :no_old_layout(name) => "the deck has no layout {name}"
      :no_new_layout(name) => "the theme has no layout {name}"
      :in_layout(name, fault) => "layout {name}: {fault}"
    }
  }
}

pub PairFault is Shown {
  fn text(self) -> LogLine {
    match self {
      :no_old_placeholder(name) => "it has no placeholder {name}"
      :no_new_placeholder(layout, name) => "the theme's layout {layout} has no placeholder {name}"
      :same_target(first, second, target) => "both {first} and {second} are sent to {target}"
      :wrong_roles(name, from, target, to) =>
        "the {from.name} placeholder {name} can't be sent to the {to.name} placeholder {target}"
    }
  }
}

fn parse_role(key: LogLine, name: Str) -> Role {
  Role.from_name(name) else fail Fault.not_a_role(key, name)
}

fn parse_size(role: Role, number: json.Number) -> Points {
  json.decode<Points>(number.source) catch e { fail Fault.not_a_size(role, e.reason) }
}

fn parse_color(name: Str) -> Color { Color.read(name) else fail Fault.not_a_color(name) }

pub fn Rules.parse(source: [u8]) -> Rules {
  // An error's ordinary text would leave out the names of the keys.
  written = json.decode_strict<Written>(source) catch e {
    fail Fault.wrong_form(e.public_message())
  }

  var rules = Rules { layouts: written.layouts, fonts: written.fonts }
  for name in written.loose { rules.loose.add(parse_role("loose", name)) }
  for name, number in written.sizes {
    role = parse_role("sizes", name)
    rules.sizes[role] = parse_size(role, number)
  }

  var spellings = Map<Color, Text>()
  for name, replacement in written.colors {
    color = parse_color(name)
    if spellings.get(color) is some(first) { fail Fault.color_twice(first, name) }
    spellings[color] = name
    rules.colors[color] = parse_color(replacement)
  }

  rules
}

fn LayoutRule.fault(self, from: Layout, to: Layout) -> PairFault? {
  claim (result is none) == promises.pairs_are_allowed(self, from, to)

  var senders = Map<Text, Text>()
  for name, sent_to in @placeholders {
    invariant every done, target in @placeholders {
      if not _rest.has(done) and target is some(taken) { senders.get(taken) == done }
    }

    invariant every taken, done in senders {
      not _rest.has(done) and @placeholders.get(done) is some(some(target)) and target == taken
    }

    source = from.placeholders.get(name) else return :no_old_placeholder(name)
    target = sent_to else continue
    opening = to.placeholders.get(target) else return :no_new_placeholder(@to, target)
    if not pairing.may_pair(source.role, opening.role) {
      return :wrong_roles(name, source.role, target, opening.role)
    }

    if senders.get(target) is some(first) { return :same_target(first, name, target) }
    senders[target] = name
  }

  none
}

// Fails unless the rules can be followed from the one theme to the other, whichever layouts the
// slides use. A move needs rules that have passed.
pub fn Rules.check(self, from: Theme, to: Theme) {
  claim succeeds == promises.can_be_followed(self, from, to)

  for name, rule in @layouts {
    old_layout = from.layouts.get(name) else fail Fault.no_old_layout(name)
    new_layout = to.layouts.get(rule.to) else fail Fault.no_new_layout(rule.to)
    if rule.fault(old_layout, new_layout) is some(fault) { fail Fault.in_layout(name, fault) }
  }
}

// What the rules ask for one of an old layout's placeholders. They leave a `free` one to the
// pairing.
pub type Choice = free | loose | sent_to(Text)

pub fn Rules.choice(self, layout: Str, placeholder: Str, role: Role) -> Choice {
  if @layouts.get(layout) is some(rule) and rule.placeholders.get(placeholder) is some(named) {
    target = named else return :loose
    return :sent_to(target)
  }

  if @loose.has(role) { :loose } else { :free }
}

pub fn Rules.recolor(self, override: Color?) -> Color? {
  override.map(color => @colors.get(color) else color)
}

// Replaces the overrides that are named. The results stay overrides, whatever the new style is.
pub fn Rules.restyle(self, style: Style) -> Style {
  Style {
    ..style,
    font: style.font.map(font => @fonts.get(font) else font),
    color: @recolor(style.color),
  }
}

// Gives a loose shape the size that's named for its role. `style` has had its repeats removed, so a
// size that's still in it is deliberate, and is kept.
pub fn Rules.resize(self, style: Style, place: Place) -> Style {
  :loose(loose) = place else return style
  Style { ..style, size: style.size else @sizes.get(loose.role) }
}
