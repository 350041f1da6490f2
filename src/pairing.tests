import ./fixtures { layout_with, middle, theme_with }
import ./layout_choice

test "layouts that are too large for the solver are refused" {
  slot = Slot { name: "a", role: :body, frame: middle }
  source = Source { slot, has_chart: false, is_filled: true }
  expect assign(
    List.filled(100_000, source),
    List.filled(100_000, slot),
  ) fails TooManyPlaceholders {}
}

// Tries every way to place the sources, and returns the best (unplaced, cost). It shares the cost
// of one pair with the code, so it checks the search and not the weights.
fn search(sources: [Source], free: [Slot]) -> (Int, Int) {
  source = sources.first() else return (0, free.sum(slot => spare_cost(slot)))
  (unplaced, cost) = search(sources[1..], free)
  var best = if source.is_filled {
    (unplaced + 1, cost)
  } else {
    (unplaced, cost + dropped_source_cost)
  }

  for at, slot in free {
    together = pairing_cost(source, slot) else continue
    rest = search(sources[1..], free[..at] + free[at + 1..])
    if (rest.0, rest.1 + together) < best { best = (rest.0, rest.1 + together) }
  }

  best
}

fn lost_essentials(sources: [Source], targets: Map<Text, Text>) -> Int {
  sources
    .filter(source => source.is_filled and not targets.has(source.slot.name))
    .count(source => source.slot.role is :title | :subtitle | :body | :chart | :content)
}

type Few<T> = List<T> where it.size <= 5

test "the choice is as good as the best of all layouts and pairings" (
  old: Few<(Role, Frame, Bool, Bool)>,
  first: Few<(Role, Frame)>,
  second: Few<(Role, Frame)>,
) {
  names = ["a", "b", "c", "d", "e"]
  var sources = List<Source>()
  for at, (role, frame, has_chart, is_filled) in old {
    sources.push(Source {
      slot: Slot { name: names[at], role, frame },
      has_chart: role == :chart or (role == :content and has_chart),
      is_filled,
    })
  }

  var layouts = List<(Str, Layout)>(), scores = List<(Int, Int, Int)>()
  for index, drawn in [first, second] {
    slots = List.filled_by(drawn.size, at => Slot {
      name: names[at],
      role: drawn[at].0,
      frame: drawn[at].1,
    })

    layout = layout_with(slots.map(each => (each.name, each.role, each.frame)))
    layouts.push((names[index], layout))

    // The filled sources' pairings can tie, so what's left for the empty ones depends on the
    // choice.
    master = theme_with("Georgia", layouts).master
    targets = pair(sources, layout, master).targets
    filled = sources.filter(source => source.is_filled)
    free = slots.filter(each => filled.all(source => targets.get(source.slot.name) != each.name))
    (unplaced, filled_cost) = search(filled, slots)
    (_, empty_cost) = search(sources.filter(source => not source.is_filled), free)
    cost = filled_cost - free.sum(each => spare_cost(each)) + empty_cost
    scores.push((lost_essentials(sources, targets), unplaced, cost))
  }

  theme = theme_with("Georgia", layouts)
  chosen = layout_choice.best_matching(sources, "Old", theme)
  best = pair(sources, theme.layouts[chosen.layout], theme.master)
  expect chosen.targets == best.targets
  expect (lost_essentials(sources, best.targets), best.unplaced, best.cost) == scores.min()
}
