import ./fixtures {
  black, layout_with, left, loose_shape, red, right, sales_chart, shape_in, theme_with, top, white,
  words,
}

fn sample_theme() -> Theme {
  layout = layout_with([("title", :title, top), ("graph", :chart, left), ("any", :content, right)])
  theme_with("Arial", [("Main", layout)])
}

fn deck_of(shapes: List<Shape>, layout: Str = "Main") -> Deck {
  Deck {
    theme: sample_theme(),
    slides: [Slide { layout: "Main", shapes: [] }, Slide { layout, shapes }],
  }
}

test "a deck passes if each shape is loose or has a suitable placeholder" {
  shapes = [
    shape_in("title", words("Sales")),
    shape_in("graph", sales_chart()),
    shape_in("any", each(words("Up"), sales_chart())),
    loose_shape(left, sales_chart()),
  ]

  expect deck_of(shapes).check() succeeds
}

test "a flaw says which slide it's on" {
  title = shape_in("title", words("Sales"))
  expect deck_of([], "Gone").check() fails Flaw {
    slide_number: 2,
    problem: :no_such_layout("Gone"),
  }

  expect deck_of([shape_in("gone", words(""))]).check() fails Flaw {
    slide_number: 2,
    problem: :no_such_placeholder("gone"),
  }

  expect deck_of([title, title]).check() fails Flaw {
    slide_number: 2,
    problem: :placeholder_used_twice("title"),
  }

  expect deck_of([shape_in("title", sales_chart())]).check() fails Flaw {
    slide_number: 2,
    problem: :wrong_content("title"),
  }

  expect deck_of([shape_in("graph", words("Up"))]).check() fails Flaw {
    slide_number: 2,
    problem: :wrong_content("graph"),
  }
}

test "a shape's overrides win over its placeholder's format" {
  theme = sample_theme()
  layout = theme.layouts["Main"]
  plain = shape_in("title", words("Sales")).format(layout, theme.master)
  expect plain.frame == top and plain.look.color == black and plain.look.size == 32

  changed = Shape {
    place: :placeholder(Binding { name: "title", frame: left }),
    style: Style { color: red },
    content: words("Sales"),
  }.format(layout, theme.master)

  expect changed.frame == left and changed.look.color == red and changed.look.size == 32
}

test "a loose shape has the master's look for its role" {
  theme = sample_theme()
  shape = Shape { place: :loose(Loose { role: :title, frame: left }), content: words("Sales") }
  format = shape.format(theme.layouts["Main"], theme.master)
  expect format.frame == left and format.look.size == 32
}

test "a slide's background is inherited unless it has its own" {
  expect Slide { layout: "Main", shapes: [] }.background_in(sample_theme()) == white
  expect Slide { layout: "Main", background: red, shapes: [] }.background_in(sample_theme()) == red
}
