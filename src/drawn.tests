// Decks for generated tests. They're made of a few values, so that overrides often equal what they
// inherit, shapes often overlap, and layouts often tie.

import ./deck { Binding, Content, Deck, Loose, Place, Run, Shape, Slide }
import ./fixtures { black, bottom, gray, left, middle, red, right, sales_chart, top, white }
import ./rules { LayoutRule, Rules }
import ./style { Color, Look, Points, Style }
import ./theme { Frame, Layout, Master, Placeholder, Role, Theme }

table Shade | color: Color {
  paper     | white
  ink       | black
  accent    | red
  muted     | gray(0x94)
  pale      | gray(0xf0)
}

table Spot    | frame: Frame {
  upper       | top
  whole       | middle
  first_half  | left
  second_half | right
  lower       | bottom
  corner      | Frame { x: 480, y: 150, width: 100, height: 50 }
}

table Scale | size: Points {
  small     | 10.5
  usual     | 18
  large     | 32
}

table Wording | text: Str {
  short       | "Up"
  long        | "Visits rose,\nand sign-ups\nfell by\nthree percent."
  empty       | ""
  spaces      | " \n"
}

type UpToThree<T> = List<T> where it.size <= 3
type UpToSix<T> = List<T> where it.size <= 6
type UpToEight<T> = List<T> where it.size <= 8
type OneToFour<T> = List<T> where 1 <= it.size <= 4
type Pick = Int where 0 <= it < 8

data DrawnStyle { is_arial: Bool?, is_large: Bool?, shade: Shade?, bold: Bool?, italic: Bool? }
data DrawnPlaceholder { role: Role, spot: Spot?, style: DrawnStyle }
data DrawnLayout { background: Shade?, placeholders: UpToSix<DrawnPlaceholder> }

pub data DrawnTheme {
  background: Shade,
  spot: Spot,
  text: DrawnStyle,
  roles: UpToThree<DrawnPlaceholder>,
  layouts: OneToFour<DrawnLayout>,
}

data DrawnShape {
  placeholder: Pick,  // The shape is loose if there's no such one, or it's taken.
  loose_role: Role,
  spot: Spot?,
  style: DrawnStyle,
  is_chart: Bool,
  runs: UpToThree<(Wording, DrawnStyle)>,
}

data DrawnSlide { layout: Pick, background: Shade?, shapes: UpToEight<DrawnShape> }
pub data DrawnDeck { theme: DrawnTheme, slides: OneToFour<DrawnSlide> }

fn DrawnStyle.style(self) -> Style {
  Style {
    font: @is_arial.map(is_arial => if is_arial { "Arial" } else { "Georgia" }),
    size: @is_large.map(is_large => if is_large { 32 } else { 18 }),
    color: @shade?.color,
    bold: @bold,
    italic: @italic,
  }
}

fn DrawnPlaceholder.placeholder(self) -> Placeholder {
  Placeholder { role: @role, frame: @spot?.frame, style: @style.style() }
}

pub fn DrawnTheme.theme(self) -> Theme {
  var layouts = Map<Text, Layout>()
  for number, drawn in @layouts {
    var layout = Layout { background: drawn.background?.color }
    for at, each in drawn.placeholders { layout.placeholders["p{at}"] = each.placeholder() }
    layouts["layout {number}"] = layout
  }

  master = Master {
    background: @background.color,
    frame: @spot.frame,
    text: @text.style().over(Look { font: "Arial", size: 18, color: black }),
    roles: Map.of(@roles, each => (each.role, each.placeholder())).values(),
  }

  Theme { master, layouts }
}

fn DrawnShape.shape(self, place: Place, role: Role) -> Shape {
  content: Content = if role == :chart or (role == :content and @is_chart) {
    sales_chart()
  } else {
    :text(@runs.map(((wording, style)) => Run { text: wording.text, style: style.style() }))
  }

  Shape { place, style: @style.style(), content }
}

fn DrawnSlide.slide(self, theme: Theme) -> Slide {
  layout = "layout {@layout % theme.layouts.size}"
  var free = copy theme.layouts[layout].placeholders
  count = free.size
  var shapes = List<Shape>()
  for each in @shapes {
    name = "p{each.placeholder % (count + 1)}"
    shapes.push(
      if free.swap_remove(name) is some(placeholder) {
        each.shape(:placeholder(Binding { name, frame: each.spot?.frame }), placeholder.role)
      } else {
        loose = Loose { role: each.loose_role, frame: each.spot?.frame else left }
        each.shape(:loose(loose), loose.role)
      }
    )
  }

  Slide { layout, background: @background?.color, shapes }
}

pub fn DrawnDeck.deck(self) -> Deck {
  theme = @theme.theme()
  Deck { theme, slides: @slides.map(drawn => drawn.slide(theme)) }
}

data DrawnLayoutRule { from: Pick, to: Pick, pairs: UpToSix<(Pick, Pick?)> }

pub data DrawnRules {
  layouts: UpToThree<DrawnLayoutRule>,
  loose: UpToThree<Role>,
  colors: UpToThree<(Shade, Shade)>,
  swaps_fonts: Bool,
  sizes: UpToSix<(Role, Scale)>,
}

// The rules are ones that a move accepts, so a pair that it would refuse is left out.
pub fn DrawnRules.rules(self, from: Theme, to: Theme) -> Rules {
  var rules = Rules {
    loose: Set.of(@loose),
    colors: Map.of(@colors, ((was, now)) => (was.color, now.color)),
    sizes: Map.of(@sizes, ((role, scale)) => (role, scale.size)),
  }

  if @swaps_fonts {
    rules.fonts = Map.of_pairs([("Arial", "Georgia"), ("Georgia", "Arial")])
  }

  for drawn in @layouts {
    name = "layout {drawn.from % from.layouts.size}"
    new_name = "layout {drawn.to % to.layouts.size}"
    rules.layouts[name] = LayoutRule { to: new_name }
    sources = from.layouts[name].placeholders.size
    targets = to.layouts[new_name].placeholders.size
    for (source, target) in drawn.pairs {
      var more = rules
      more.layouts[name].placeholders["p{source % max(sources, 1)}"] =
        target.map(number => "p{number % max(targets, 1)}")
      more.check(from, to) catch _ { continue }
      rules = more
    }
  }

  rules
}
