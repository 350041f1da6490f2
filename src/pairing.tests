import ./deck { Content }
import ./fixtures {
  bottom, layout_with, left, match_one_slide, middle, numbered, one_column, right, sales_chart,
  shape_in, text_in, theme_with, top, two_columns, words,
}
import ./layout_choice

test "columns are matched by where they are, and not by name or order" {
  before = layout_with([("t", :title, top), ("b", :body, left), ("a", :body, right)])
  best = match_one_slide(before, text_in(["t", "a", "b"]), [
    ("One", one_column()),
    ("Two", two_columns()),
  ])
  expect best.layout == "Two"
  expect best.targets == Map.of_pairs([("t", "head"), ("b", "a"), ("a", "b")])
}

test "text follows its role to the other end of the slide" {
  before = layout_with([("sub", :subtitle, top), ("source", :caption, bottom)])
  flipped = layout_with([("a", :caption, top), ("b", :subtitle, bottom)])
  expect match_one_slide(before, text_in(["sub", "source"]), [("Flipped", flipped)]).targets
    == Map.of_pairs([("sub", "b"), ("source", "a")])
}

// Returns the roles that can take this content, when each is all that the new theme offers.
fn destinations(from: Role, content: Content) -> List<Role> {
  Role.all.filter(to => {
    offer = [("New", layout_with([("b", to, middle)]))]
    match_one_slide(layout_with([("a", from, middle)]), [shape_in("a", content)], offer).targets
      .has("a")
  })
}

test destinations {
  :title, words("Up")     => [:title]
  :footer, words("Up")    => [:footer]
  :subtitle, words("Up")  => [:subtitle, :body, :caption, :content]
  :caption, words("Up")   => [:subtitle, :body, :caption, :content]
  :body, words("Up")      => [:subtitle, :body, :caption, :content]
  :content, words("Up")   => [:subtitle, :body, :caption, :content]
  :content, sales_chart() => [:chart, :content]
  :chart, sales_chart()   => [:chart, :content]
}

test "a blank shape never takes the place of one with text" {
  before = layout_with([("blank", :body, middle), ("source", :caption, bottom)])
  shapes = [shape_in("blank", words(" \n")), shape_in("source", words("Site logs"))]
  expect match_one_slide(before, shapes, [("One", one_column())]).targets
    == Map.of_pairs([("source", "main")])
}

test "one more shape is placed, however much that costs the others" {
  near = Frame { x: 0, y: 0, width: 1, height: 1 }
  far = Frame { x: 999, y: 999, width: 1, height: 1 }
  before = layout_with([("graph", :chart, near), ("text", :body, far)])
  crossed = layout_with([("sub", :subtitle, near), ("any", :content, far)])
  shapes = [shape_in("graph", sales_chart()), shape_in("text", words("Up"))]
  expect match_one_slide(before, shapes, [("Crossed", crossed)]).targets
    == Map.of_pairs([("graph", "any"), ("text", "sub")])
}

test "an empty placeholder doesn't push text out of its role" {
  near = Frame { x: 0, y: 0, width: 1, height: 1 }
  far = Frame { x: 999, y: 999, width: 1, height: 1 }
  before = layout_with([("empty", :caption, near), ("source", :caption, far)])
  offered = layout_with([("note", :caption, near), ("main", :body, far)])
  expect match_one_slide(before, text_in(["source"]), [("New", offered)]).targets
    == Map.of_pairs([("source", "note")])
}

test "an empty placeholder doesn't push text out of the place that fits it" {
  wide = Frame { x: 50, y: 200, width: 600, height: 700 }
  narrow = Frame { x: 680, y: 200, width: 270, height: 700 }
  before = layout_with([("text", :body, wide), ("graph", :chart, narrow)])
  offered = layout_with([("main", :content, wide), ("side", :body, narrow)])
  expect match_one_slide(before, text_in(["text"]), [("New", offered)]).targets
    == Map.of_pairs([("text", "main")])
}

test "layouts that are too large for the solver are refused" {
  slot = Slot { name: "a", role: :body, frame: middle }
  source = Source { slot, has_chart: false, is_filled: true }
  expect assign(
    List.filled(100_000, source),
    List.filled(100_000, slot),
  ) fails TooManyPlaceholders {}
}

// Tries every way to place the sources, and returns the best (unplaced, cost). It shares the cost
// of one pair with the code, so it checks the search and not the weights.
fn search(sources: [Source], free: [Slot]) -> (Int, Int) {
  source = sources.first() else return (0, free.sum(slot => spare_cost(slot)))
  (unplaced, cost) = search(sources[1..], free)
  var best = if source.is_filled {
    (unplaced + 1, cost)
  } else {
    (unplaced, cost + dropped_source_cost)
  }

  for at, slot in free {
    together = pairing_cost(source, slot) else continue
    rest = search(sources[1..], free[..at] + free[at + 1..])
    if (rest.0, rest.1 + together) < best { best = (rest.0, rest.1 + together) }
  }

  best
}

fn lost_essentials(sources: [Source], targets: Map<Text, Text>) -> Int {
  sources
    .filter(source => source.is_filled and not targets.has(source.slot.name))
    .count(source => source.slot.role is :title | :subtitle | :body | :chart | :content)
}

type Few<T> = List<T> where it.size <= 5

test "the choice is as good as the best of all layouts and pairings" (
  old: Few<(Role, Frame, Bool, Bool)>,
  first: Few<(Role, Frame)>,
  second: Few<(Role, Frame)>,
) {
  names = ["a", "b", "c", "d", "e"]
  var sources = List<Source>()
  for at, (role, frame, has_chart, is_filled) in old {
    sources.push(Source {
      slot: Slot { name: names[at], role, frame },
      has_chart: role == :chart or (role == :content and has_chart),
      is_filled,
    })
  }

  var layouts = List<(Str, Layout)>(), scores = List<(Int, Int, Int)>()
  for index, drawn in [first, second] {
    slots = List.filled_by(drawn.size, at => Slot {
      name: names[at],
      role: drawn[at].0,
      frame: drawn[at].1,
    })

    layout = layout_with(slots.map(each => (each.name, each.role, each.frame)))
    layouts.push((names[index], layout))

    // The filled sources' pairings can tie, so what's left for the empty ones depends on the
    // choice.
    master = theme_with("Georgia", layouts).master
    targets = pair(sources, layout, master).targets
    filled = sources.filter(source => source.is_filled)
    free = slots.filter(each => filled.all(source => targets.get(source.slot.name) != each.name))
    (unplaced, filled_cost) = search(filled, slots)
    (_, empty_cost) = search(sources.filter(source => not source.is_filled), free)
    cost = filled_cost - free.sum(each => spare_cost(each)) + empty_cost
    scores.push((lost_essentials(sources, targets), unplaced, cost))
  }

  theme = theme_with("Georgia", layouts)
  chosen = layout_choice.best_matching(sources, "Old", theme)
  best = pair(sources, theme.layouts[chosen.layout], theme.master)
  expect chosen.targets == best.targets
  expect (lost_essentials(sources, best.targets), best.unplaced, best.cost) == scores.min()
}

test "in any layout, text and charts go where they would if no placeholder had been left empty" (
  filled: Few<(Role, Frame)>,
  empty: Few<(Role, Frame)>,
  offered: Few<(Role, Frame)>,
) {
  shapes = List.filled_by(
    filled.size,
    at => shape_in("p{at}", if filled[at].0 == :chart { sales_chart() } else { words("Up") }),
  )

  layouts = [("New", numbered(offered))]
  with_empty = match_one_slide(numbered(filled + empty), shapes, layouts).targets
  alone = match_one_slide(numbered(filled), shapes, layouts).targets
  for at in 0..filled.size { expect with_empty.get("p{at}") == alone.get("p{at}") }
}
