// A deck: a theme, and slides that inherit from its layouts.

import bytes { Bytes }
import json { Json }
import ./promises
import ./style { Color, Style }
import ./terms
import ./theme { Format, Frame, Layout, Master, Role, Theme }

// A stretch of text in one style, which overrides its shape's. A line break starts a paragraph.
pub data Run { text: Text, style: Style = Style {} }

pub type ChartKind = bar | line | pie
pub data Series { name: Text, values: List<F64> }

pub data Chart { kind: ChartKind, title: Text = "", categories: List<Text>, series: List<Series> }
  where series.all(each => each.values.size == categories.size), "needs a value for each category"

pub type Content = text(List<Run>) | chart(Chart)

pub fn Content.is_blank(self) -> Bool {
  self is :text(runs) and runs.all(run => run.text.is_blank())
}

// A shape either fills one of its layout's placeholders, or is loose. A loose shape has a position
// of its own, and inherits the master's look for its role.
pub type Place = placeholder(Binding) | loose(Loose)
pub data Binding { name: Text, frame: Frame? = none }
pub data Loose { role: Role = :body, frame: Frame }

pub data Shape { place: Place, style: Style = Style {}, content: Content }

// The shapes are in order from back to front.
pub data Slide { layout: Text, background: Color? = none, shapes: List<Shape>, notes: Text = "" }

pub data Deck { theme: Theme, slides: List<Slide> = [] }

pub Deck is Bytes { is_saved = true }
pub Deck is Json

pub table can_hold(role: Role, content: Content) -> Bool {
  :content | _         => true
  :chart   | :chart(_) => true
  :chart   | :text(_)  => false
  _        | :chart(_) => false
  _        | :text(_)  => true
}

pub fn Shape.placeholder_name(self) -> Str? {
  match @place {
    :placeholder(binding) => binding.name
    :loose(_) => none
  }
}

// A reference from a slide to its theme that can't be followed.
pub data Flaw { slide_number: Int, problem: Problem }

pub type Problem =
  | no_such_layout(Text)
  | no_such_placeholder(Text)
  | placeholder_used_twice(Text)
  | wrong_content(Text)

pub Flaw is Shown {
  fn text(self) -> LogLine {
    problem: LogLine = match @problem {
      :no_such_layout(name) => "there's no layout {name}"
      :no_such_placeholder(name) => "its layout has no placeholder {name}"
      :placeholder_used_twice(name) => "two shapes are in placeholder {name}"
      :wrong_content(name) => "placeholder {name} isn't for that kind of content"
    }

    "slide {@slide_number}: {problem}"
  }
}

fn Slide.problem(self, theme: Theme) -> Problem? {
  claim (result is none) == promises.slide_is_sound(self, theme)

  layout = theme.layouts.get(@layout) else return :no_such_layout(@layout)
  var used = Set<Text>()
  for at, shape in @shapes {
    invariant every name: Text {
      used.has(name) == any earlier in 0..at { @shapes[earlier].placeholder_name() == name }
    }

    name = shape.placeholder_name() else continue
    placeholder = layout.placeholders.get(name) else return :no_such_placeholder(name)
    if not can_hold(placeholder.role, shape.content) { return :wrong_content(name) }
    if used.has(name) { return :placeholder_used_twice(name) }
    used.add(name)
  }

  none
}

// Fails unless every slide's layout exists, and every shape that isn't loose has a suitable
// placeholder to itself. The functions below need a deck that has passed.
pub fn Deck.check(self) {
  claim succeeds == promises.is_sound(self)

  for index, slide in @slides {
    if slide.problem(@theme) is some(problem) { fail Flaw { slide_number: index + 1, problem } }
  }
}

pub fn Slide.layout_in(self, theme: Theme) -> read Layout {
  theme.layouts.get(@layout) else panic("a checked slide's layout exists")
}

pub fn Slide.background_in(self, theme: Theme) -> Color {
  @background else @layout_in(theme).background_on(theme.master)
}

// Returns what a shape in this place has where it doesn't override anything.
pub fn Place.inherited(self, layout: Layout, master: Master) -> Format {
  match self {
    :placeholder(binding) => layout.placeholder(binding.name).format(master)
    :loose(loose) => Format { frame: loose.frame, look: master.role_format(loose.role).look }
  }
}

// Returns where the shape ends up and how it looks, with its overrides.
pub fn Shape.format(self, layout: Layout, master: Master) -> Format {
  claim result == terms.format_of(self, layout, master)

  inherited = @place.inherited(layout, master)
  frame = match @place {
    :placeholder(binding) => binding.frame else inherited.frame
    :loose(loose) => loose.frame
  }

  Format { frame, look: @style.over(inherited.look) }
}
