import ./fixtures {
  bottom, layout_of, left, middle, right, sales_chart, shape_in, theme_of, top, words,
}
import ./move

fn concerns_of(old_layout: Layout, shapes: List<Shape>, new_layout: Layout) -> List<Concern> {
  before = Deck {
    theme: theme_of("Arial", [("Old", old_layout)]),
    slides: [Slide { layout: "Old", shapes }],
  }

  review(before, move.move_deck(before, theme_of("Georgia", [("New", new_layout)])))[0]
}

fn only_body() -> Layout { layout_of([("text", :body, middle)]) }

test "a slide that fits needs no attention" {
  new_layout = layout_of([("any", :content, middle), ("foot", :footer, bottom)])
  expect concerns_of(only_body(), [shape_in("text", words("Up"))], new_layout) == []
}

test "text and charts that get no placeholder are listed, but a blank shape isn't" {
  old_layout = layout_of([("title", :title, top), ("text", :body, left), ("graph", :chart, right)])
  shapes = [
    shape_in("title", words("Sales")),
    shape_in("text", words(" ")),
    shape_in("graph", sales_chart()),
  ]
  expect concerns_of(old_layout, shapes, Layout {}) == [:unplaced(0), :unplaced(2)]
}

test "text that takes another role is listed" {
  expect concerns_of(
    layout_of([("sub", :subtitle, middle)]),
    [shape_in("sub", words("May"))],
    only_body(),
  ) == [:role_changed(0, :subtitle, :body)]
}

test "an empty placeholder is listed unless the slide had one before" {
  columns = layout_of([("text", :body, left), ("more", :body, right)])
  shapes = [shape_in("text", words("Up"))]
  expect concerns_of(layout_of([("text", :body, left)]), shapes, columns) == [:left_empty("more")]
  expect concerns_of(columns, shapes, columns) == []
}
