// Small themes and slides that several modules' tests share.

import ./deck { Binding, Chart, Content, Deck, Loose, Run, Series, Shape, Slide }
import ./matching { Matching }
import ./move
import ./rules { Rules }
import ./style { Color, Look, Style }
import ./theme { Frame, Layout, Master, Placeholder, Role, Theme }

pub const white = Color { red: 255, green: 255, blue: 255 }
pub const black = Color { red: 0, green: 0, blue: 0 }
pub const red = Color { red: 200, green: 0, blue: 0 }

pub fn gray(level: u8) -> Color { Color { red: level, green: level, blue: level } }

pub const top = Frame { x: 50, y: 50, width: 900, height: 100 }
pub const middle = Frame { x: 50, y: 200, width: 900, height: 700 }
pub const left = Frame { x: 50, y: 200, width: 430, height: 700 }
pub const right = Frame { x: 520, y: 200, width: 430, height: 700 }
pub const bottom = Frame { x: 50, y: 920, width: 900, height: 60 }

pub fn layout_with(placeholders: [(Str, Role, Frame)]) -> Layout {
  Layout {
    placeholders: Map.of(
      placeholders,
      ((name, role, frame)) => (name, Placeholder { role, frame }),
    ),
  }
}

// Black 18-point text in this font on white, with bold 32-point titles.
pub fn master_with(font: Str) -> Master {
  Master {
    background: white,
    frame: middle,
    text: Look { font, size: 18, color: black },
    roles: [Placeholder { role: :title, frame: top, style: Style { size: 32, bold: true } }],
  }
}

pub fn theme_with(font: Str, layouts: [(Str, Layout)]) -> Theme {
  Theme { master: master_with(font), layouts: Map.of(layouts, ((name, layout)) => (name, layout)) }
}

pub fn words(text: Str) -> Content { :text([Run { text }]) }

pub fn sales_chart() -> Content {
  :chart(Chart {
    kind: :bar,
    categories: ["May", "June"],
    series: [Series { name: "Sales", values: [1.5, -2.0] }],
  })
}

pub fn shape_in(name: Str, content: Content) -> Shape {
  Shape { place: :placeholder(Binding { name }), content }
}

pub fn loose_shape(frame: Frame, content: Content) -> Shape {
  Shape { place: :loose(Loose { frame }), content }
}

// Moves a deck of one slide from the layout Old to the layout New, and returns it before and after.
pub fn move_one_slide(
  old_layout: Layout,
  shapes: List<Shape>,
  new_layout: Layout,
  background: Color? = none,
  rules: Rules = Rules {},
  new_master: Master = master_with("Georgia"),
) -> (Deck, Deck) {
  before = Deck {
    theme: theme_with("Arial", [("Old", old_layout)]),
    slides: [Slide { layout: "Old", background, shapes }],
  }

  to = Theme { master: new_master, layouts: Map.of_pairs([("New", new_layout)]) }
  (before, move.move_deck(before, to, rules))
}

pub fn text_in(names: [Str]) -> List<Shape> { names.map(name => shape_in(name, words("Text"))) }

pub fn one_column() -> Layout {
  layout_with([("head", :title, top), ("main", :body, middle)])
}

pub fn two_columns() -> Layout {
  layout_with([("head", :title, top), ("b", :body, right), ("a", :body, left)])
}

pub fn numbered(placeholders: [(Role, Frame)]) -> Layout {
  names = List.filled_by(placeholders.size, at => "p{at}")
  layout_with(
    List.filled_by(names.size, at => (names[at][..], placeholders[at].0, placeholders[at].1))
  )
}

// Matches a slide on the layout Old with a theme of these layouts.
pub fn match_one_slide(
  before: Layout,
  shapes: List<Shape>,
  layouts: [(Str, Layout)],
  rules: Str = "\{}",
) -> Matching {
  from = theme_with("Arial", [("Old", before)])
  matching.match_slide(
    Slide { layout: "Old", shapes },
    from,
    theme_with("Georgia", layouts),
    Rules.parse(rules),
  )
}
