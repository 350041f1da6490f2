import ./attention
import ./deck { can_hold }
import ./drawn { DrawnDeck, DrawnRules, DrawnTheme }
import ./fixtures {
  black, bottom, layout_with, left, loose_shape, middle, move_one_slide, red, right, sales_chart,
  shape_in, theme_with, top, white, words,
}
import ./layout_choice
import ./ranking
import ./slots
import ./style { Color, Points, Style }
import ./theme { Format, Frame, Placeholder, Role }

fn old_theme() -> Theme {
  layout = layout_with([("title", :title, top), ("text", :body, left), ("graph", :chart, right)])
  theme_with("Arial", [("Old", layout)])
}

// It has no placeholder for a chart.
fn new_theme() -> Theme {
  theme_with("Georgia", [("New", layout_with([("head", :title, top), ("main", :body, middle)]))])
}

fn moved_slide(slide: Slide, rules: Rules = Rules {}) -> Slide {
  move_deck(Deck { theme: old_theme(), slides: [slide] }, new_theme(), rules).slides[0]
}

fn moved_shape(shape: Shape, rules: Rules = Rules {}) -> Shape {
  moved_slide(Slide { layout: "Old", shapes: [shape] }, rules).shapes[0]
}

test "overrides that repeat the old style are removed" {
  shape = Shape {
    place: :placeholder(Binding { name: "text", frame: left }),
    style: Style { font: "Arial", size: 18 },
    content: :text([Run { text: "Up", style: Style { color: black, bold: false } }]),
  }

  expect moved_shape(shape) == shape_in("main", words("Up"))
}

test "deliberate changes are kept, even those that equal the new style" {
  shape = Shape {
    place: :placeholder(Binding { name: "text", frame: middle }),
    style: Style { font: "Georgia" },
    content: :text([Run { text: "Up", style: Style { color: red } }]),
  }

  expect moved_shape(shape)
    == Shape { ..shape, place: :placeholder(Binding { name: "main", frame: middle }) }
}

test "a run is compared with its shape, and not with the placeholder" {
  black_run = Run { text: "black", style: Style { color: black } }
  shape = Shape {
    ..shape_in("text", :text([black_run, Run { text: "red", style: Style { color: red } }])),
    style: Style { color: red },
  }

  expect moved_shape(shape).content == :text([black_run, Run { text: "red" }])
}

test "a chart that no placeholder fits stays where it was" {
  expect moved_shape(shape_in("graph", sales_chart()))
    == Shape { place: :loose(Loose { role: :chart, frame: right }), content: sales_chart() }

  dragged = Shape {
    place: :placeholder(Binding { name: "graph", frame: bottom }),
    content: sales_chart(),
  }

  expect moved_shape(dragged).place == :loose(Loose { role: :chart, frame: bottom })
}

test "a loose shape keeps its position, and loses its repeats" {
  plain = loose_shape(middle, words("Draft"))
  expect moved_shape(Shape { ..plain, style: Style { font: "Arial" } }) == plain
}

test "a slide keeps its notes, and its background if that was deliberate" {
  expect moved_slide(Slide { layout: "Old", background: white, shapes: [], notes: "Pause" })
    == Slide { layout: "New", shapes: [], notes: "Pause" }
  expect moved_slide(Slide { layout: "Old", background: red, shapes: [] }).background == red
}

test "the new deck has the new theme and nothing of the old one" {
  expect move_deck(Deck { theme: old_theme() }, new_theme()) == Deck { theme: new_theme() }
}

fn styled(style: Style, run_style: Style) -> Shape {
  Shape { ..loose_shape(left, :text([Run { text: "Up", style: run_style }])), style }
}

test "two named colors or fonts swap, on a run, a shape and a background" {
  rules = Rules.parse(
    `{"colors": {"#c80000": "white", "white": "#c80000"}, "fonts": {"Lora": "Inter", "Inter": "Lora"}}`
  )

  first = Style { font: "Lora", color: red, bold: true }
  second = Style { font: "Inter", color: white, bold: true }
  before = Slide { layout: "Old", background: red, shapes: [styled(first, second)] }

  // The new background is white too, but the slide's stays an override.
  expect moved_slide(before, rules) == Slide {
    layout: "New",
    background: white,
    shapes: [styled(second, Style { ..first, bold: none })],
  }
}

test "a repeat of the old style is removed before it could be replaced" {
  rules = Rules.parse(`{"colors": {"black": "red", "white": "red"}, "fonts": {"Arial": "Lora"}}`)
  repeat = Style { font: "Arial", color: black }
  before = Slide { layout: "Old", background: white, shapes: [styled(repeat, repeat)] }
  expect moved_slide(before, rules) == Slide { layout: "New", shapes: [styled(Style {}, Style {})] }
}

test "a replacement stays an override, even if it equals the new style or its shape's" {
  rules =
    Rules.parse(`{"colors": {"#c80000": "black", "white": "black"}, "fonts": {"Lora": "Georgia"}}`)

  before = styled(Style { font: "Lora", color: red }, Style { color: white })
  expect moved_shape(before, rules)
    == styled(Style { font: "Georgia", color: black }, Style { color: black })
}

test "a font in other letters, a color that's a hair off, and the theme aren't replaced" {
  rules = Rules.parse(
    `{"colors": {"#c80001": "blue", "black": "blue"}, "fonts": {"lora": "Inter", "Georgia": "Inter"}}`
  )

  shape = styled(Style { font: "Lora" }, Style { color: red })
  expect moved_shape(shape, rules) == shape
  expect move_deck(Deck { theme: old_theme() }, new_theme(), rules).theme == new_theme()
}

test "a loose shape gets its role's size, however it came to be loose" {
  rules = Rules.parse(`{"loose": ["body"], "sizes": {"body": 10.5, "chart": 9}}`)
  content = each(words("Up"), words(" "), :text([]))
  sized = Shape { ..loose_shape(left, content), style: Style { size: 10.5 } }
  expect moved_shape(shape_in("text", content), rules) == sized
  expect moved_shape(loose_shape(left, content), rules) == sized
  expect moved_shape(shape_in("graph", sales_chart()), rules).style == Style { size: 9 }
}

test "a shape in a placeholder, or of a role that isn't named, gets no size" {
  rules = Rules.parse(`{"sizes": {"body": 10, "content": 10}}`)
  shape = each(shape_in("text", words("Up")), shape_in("graph", sales_chart()))
  expect moved_shape(shape, rules) == moved_shape(shape)
}

test "a size is written even if it equals the new master's" {
  expect moved_shape(loose_shape(left, words("Up")), Rules.parse(`{"sizes": {"body": 18}}`)).style
    == Style { size: 18 }
}

// Returns the sizes on a loose shape and its run, which inherited 18 points and are given 10.
fn sizes_after(shape_size: Points?, run_size: Points?) -> (Points?, Points?) {
  before = styled(Style { size: shape_size }, Style { size: run_size })
  after = moved_shape(before, Rules.parse(`{"sizes": {"body": 10}}`))
  :text([run]) = after.content else panic("the run is kept")
  (after.style.size, run.style.size)
}

test "a size takes the place of a repeat, but never of a deliberate size" {
  expect sizes_after(18, 18) == (10, none)
  expect sizes_after(14, none) == (14, none)
  expect sizes_after(14, 14) == (14, none)
  expect sizes_after(14, 18) == (14, 18)
  expect sizes_after(none, 14) == (10, 14)
  expect sizes_after(none, 10) == (10, 10)
}

// What a viewer would draw: each shape's frame and look, and the looks of its runs.
fn appearance(deck: Deck) -> List<List<(Format, List<Look>)>> {
  deck.slides.map(slide => slide.shapes.map(shape => {
    format = shape.format(slide.layout_in(deck.theme), deck.theme.master)
    (
      format,
      if shape.content is :text(runs) { runs.map(run => run.style.over(format.look)) } else { [] },
    )
  }))
}

fn backgrounds(deck: Deck) -> List<Color> {
  deck.slides.map(slide => slide.background_in(deck.theme))
}

test "a deck that's moved onto its own theme looks the same, and needs no attention" (
  drawn: DrawnDeck,
) {
  before = drawn.deck()
  after = move_deck(before, before.theme)
  expect appearance(after) == appearance(before)
  expect backgrounds(after) == backgrounds(before)
  expect after.slides.map(slide => slide.layout) == before.slides.map(slide => slide.layout)
  expect attention.review(before, after).all(concerns => concerns.is_empty())
}

test "any deck moves onto any theme, and a second move leaves it looking the same" (
  drawn: DrawnDeck,
  other: DrawnTheme,
) {
  before = drawn.deck()
  theme = other.theme()
  after = move_deck(before, theme)
  expect attention.review(before, after).size == before.slides.size

  again = move_deck(after, theme)
  expect appearance(again) == appearance(after)
  expect backgrounds(again) == backgrounds(after)
}

test "a slide moves just as it would without the others" (drawn: DrawnDeck, other: DrawnTheme) {
  before = drawn.deck()
  theme = other.theme()
  alone = before.slides.flat_map(
    slide => move_deck(Deck { theme: before.theme, slides: [slide] }, theme).slides
  )

  expect move_deck(before, theme).slides == alone
}

test "each slide gets the layout and the placeholders that the model ranks first" (
  drawn: DrawnDeck,
  other: DrawnTheme,
) {
  before = drawn.deck()
  from = before.theme
  to = other.theme()
  for at, now in move_deck(before, to).slides {
    was = before.slides[at]

    // Pairings can tie, so the model checks the program's for each layout, and then ranks those.
    var pairings = Map<Text, Map<Text, Text>>()
    for name in to.layouts.keys() {
      only = Theme { ..to, layouts: to.layouts.filter((each, _) => each == name) }
      pairings[name] =
        layout_choice.best_matching(slots.sources_of(was, from), was.layout, only).targets
      expect ranking.is_best_pairing(was, from, name, to, pairings[name])
    }

    expect now.layout == ranking.best_layout(was, from, to, pairings)
    expect ranking.uncrossings(was, from, now.layout, to, pairings[now.layout])
      .any(targets => every index in 0..was.shapes.size {
        if was.shapes[index].placeholder_name() is some(name) {
          now.shapes[index].placeholder_name() == targets.get(name)
        }
      })
  }
}

type TwoToFour<T> = List<T> where 2 <= it.size <= 4
type Nudge = Int where 0 <= it <= 40
type Name = a | b | c | d

// Returns a layout in which each column, or each row, has a heading and its text, in the order
// that they're read.
fn banded(is_columns: Bool, bands: [(Nudge, Name)]) -> Layout {
  var layout = Layout {}
  for at, (nudge, name) in bands {
    start = 240 * at + nudge
    (head, text) = if is_columns {
      (
        Frame { x: start, y: 200, width: 200, height: 70 },
        Frame { x: start, y: 280, width: 200, height: 600 },
      )
    } else {
      (
        Frame { x: 50, y: start, width: 900, height: 50 },
        Frame { x: 50, y: start + 50, width: 900, height: 150 },
      )
    }

    key = if layout.placeholders.has(name.name) { "{at}" } else { name.name }
    layout.placeholders["{key} head"] = Placeholder { role: :subtitle, frame: head }
    layout.placeholders[key] = Placeholder { role: :body, frame: text }
  }

  layout
}

test "columns become rows, and rows columns, in reading order, whatever their names and margins" (
  bands: TwoToFour<((Nudge, Name), (Nudge, Name))>,
  is_columns: Bool,
) {
  old_layout = banded(is_columns, bands.map(band => band.0))
  new_layout = banded(not is_columns, bands.map(band => band.1))
  shapes = old_layout.placeholders.map((name, _) => shape_in(name, words("Up")))
  (_, after) = move_one_slide(old_layout, shapes, new_layout)
  expect after.slides[0].shapes
    == new_layout.placeholders.map((name, _) => shape_in(name, words("Up")))
}

// Moves a slide with no rules, after taking whatever they settle out of it and of both themes.
// Returns its new layout, and the new placeholder of each shape that's left and gets one.
fn move_the_rest(slide: Slide, from: Theme, to: Theme, rules: Rules) -> (Text, Map<Text, Text>) {
  var old = copy from, new = copy to
  old.layouts[slide.layout].placeholders.retain((_, each) => not rules.loose.has(each.role))
  if rules.layouts.get(slide.layout) is some(rule) {
    old.layouts[slide.layout].placeholders.retain((name, _) => not rule.placeholders.has(name))
    new.layouts = to.layouts.filter((name, _) => name == rule.to)
    new.layouts[rule.to].placeholders.retain(
      (name, _) => not rule.placeholders.any((_, target) => target == name)
    )
  }

  shapes = slide.shapes.filter(
    shape => shape.placeholder_name() is some(name)
      and old.layouts[slide.layout].placeholders.has(name)
  )

  moved = move_deck(Deck { theme: old, slides: [Slide { ..slide, shapes }] }, new).slides[0]
  var targets = Map<Text, Text>()
  for at, shape in shapes {
    if (shape.placeholder_name(), moved.shapes[at].placeholder_name())
        is (some(name), some(target)) {
      targets[name] = target
    }
  }

  (moved.layout, targets)
}

test "whatever the rules leave open moves as if the rest weren't there" (
  drawn: DrawnDeck,
  other: DrawnTheme,
  drawn_rules: DrawnRules,
) {
  before = drawn.deck()
  to = other.theme()
  rules = drawn_rules.rules(before.theme, to)
  for at, now in move_deck(before, to, rules).slides {
    was = before.slides[at]
    (layout, targets) = move_the_rest(was, before.theme, to, rules)
    expect now.layout == layout
    for index, shape in was.shapes {
      name = shape.placeholder_name() else continue
      placed = now.shapes[index].placeholder_name()
      if rules.layouts.get(was.layout)?.placeholders.get(name) is some(some(target)) {
        is_held = can_hold(to.layouts[layout].placeholders[target].role, shape.content)
        expect if is_held { placed == target } else { placed is none }
      } else {
        expect placed == targets.get(name)
      }
    }
  }
}

test "sizes only add a size to loose shapes of their roles, and change nothing else in the deck" (
  drawn: DrawnDeck,
  other: DrawnTheme,
  drawn_rules: DrawnRules,
) {
  before = drawn.deck()
  to = other.theme()
  rules = drawn_rules.rules(before.theme, to)
  var expected = move_deck(before, to, Rules { ..rules, sizes: Map() })
  for edit slide in expected.slides {
    for edit shape in slide.shapes {
      if shape.place is :loose(loose) and shape.style.size is none {
        shape.style.size = rules.sizes.get(loose.role)
      }
    }
  }

  expect move_deck(before, to, rules) == expected
}
