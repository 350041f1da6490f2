// A slow model of how NOTES.md ranks layouts. It calls none of the code that it checks, and has its
// own copy of the weights, so that one slip can't change both.

import ./deck { Slide }
import ./theme { Frame, Layout, Master, Role, Theme }

// A pairing's number of filled placeholders that are left out, and then its cost. Less is better.
pub type Score = (Int, Int)

data Area { name: Text, role: Role, frame: Frame }
data Usage { area: Area, has_chart: Bool, is_filled: Bool }

fn areas(layout: Layout, master: Master) -> List<Area> {
  layout.placeholders.map((name, placeholder) => {
    for_role = master.roles.first_where(each => each.role == placeholder.role)
    Area {
      name,
      role: placeholder.role,
      frame: placeholder.frame else for_role?.frame else master.frame,
    }
  })
}

fn usages(slide: Slide, theme: Theme) -> List<Usage> {
  areas(theme.layouts[slide.layout], theme.master).map(area => {
    held = slide.shapes.filter(shape => shape.place is :placeholder(it) and it.name == area.name)
    Usage {
      area,
      has_chart: area.role == :chart or held.any(shape => shape.content is :chart(_)),
      is_filled: held.any(shape => match shape.content {
        :text(runs) => runs.any(run => not run.text.trim().is_empty())
        :chart(_) => true
      }),
    }
  })
}

fn role_cost(usage: Usage, to: Role) -> Int? {
  from = usage.area.role
  if from == to { return 0 }
  if from is :title | :footer or to is :title | :footer { return none }
  if usage.has_chart {
    return if to is :chart | :content { 100 } else { none }
  }

  if to == :chart { return none }
  if from is :body | :content and to is :body | :content { 100 } else { 57_000 }
}

fn pair_cost(usage: Usage, to: Area) -> Int? {
  a = usage.area.frame
  b = to.frame
  across = (a.x - b.x).pow(2) + (a.x + a.width - b.x - b.width).pow(2)
  down = (a.y - b.y).pow(2) + (a.y + a.height - b.y - b.height).pow(2)
  renaming = if usage.area.name == to.name { 0 } else { 1 }
  (try role_cost(usage, to.role)) + (across + down + 99) / 100 + renaming
}

// Tries every way to pair them, or `only` one.
fn search(left: [Usage], free: [Area], only: Map<Text, Text>?) -> Score? {
  usage = left.first() else return (0, 15_000 * free.count(area => area.role != :footer))
  target = only?.get(usage.area.name)
  var scores = List<Score>()
  if target is none and search(left[1..], free, only) is some((unplaced, cost)) {
    scores.push(if usage.is_filled { (unplaced + 1, cost) } else { (unplaced, cost + 1000) })
  }

  for at, area in free {
    if only is not none and target != area.name { continue }
    pair = pair_cost(usage, area) else continue
    (unplaced, cost) = search(left[1..], free[..at] + free[at + 1..], only) else continue
    scores.push((unplaced, cost + pair))
  }

  scores.min()
}

// Whether these targets are a best pairing on this layout of `to`: first for the filled
// placeholders alone, and then for the empty ones among what's left. There can be several, since
// pairings tie.
pub fn is_best_pairing(
  slide: Slide,
  from: Theme,
  layout: Str,
  to: Theme,
  targets: Map<Text, Text>,
) -> Bool {
  filled = usages(slide, from).filter(usage => usage.is_filled)
  empty = usages(slide, from).filter(usage => not usage.is_filled)
  offered = areas(to.layouts[layout], to.master)
  left = offered.filter(area => filled.all(usage => targets.get(usage.area.name) != area.name))
  search(filled, offered, targets) == search(filled, offered, none)
    and search(empty, left, targets) == search(empty, left, none)
}

// Returns every way that these targets can end up, if two filled placeholders of one role trade
// theirs for as long as they're crossed.
pub fn uncrossings(
  slide: Slide,
  from: Theme,
  layout: Str,
  to: Theme,
  targets: Map<Text, Text>,
) -> List<Map<Text, Text>> {
  filled = usages(slide, from).filter(usage => usage.is_filled and targets.has(usage.area.name))
  offered = Map.of(areas(to.layouts[layout], to.master), area => (area.name, area))
  var reached: List<Map<Text, Text>> = [targets], ends = List<Map<Text, Text>>(), next = 0
  while next < reached.size {
    now = copy reached[next]
    next += 1
    var is_end = true
    for a in filled.map(usage => usage.area) {
      for b in filled.map(usage => usage.area) {
        (c, d) = (offered[now[a.name]], offered[now[b.name]])
        if a.role != b.role or c.role != d.role { continue }
        if not is_crossed(a.frame, b.frame, c.frame, d.frame) { continue }
        is_end = false
        var traded = copy now
        traded[a.name] = d.name
        traded[b.name] = c.name
        if not reached.has(traded) { reached.push(traded) }
      }
    }

    if is_end { ends.push(now) }
  }

  ends
}

// `a` went to `c`, and `b` to `d`.
fn is_crossed(a: Frame, b: Frame, c: Frame, d: Frame) -> Bool {
  ((a.y, a.height, c.x, c.width) == (b.y, b.height, d.x, d.width) and a.x < b.x and c.y > d.y)
    or ((a.x, a.width, c.y, c.height) == (b.x, b.width, d.y, d.height) and a.y < b.y and c.x > d.x)
}

// `pairings` has a best pairing for each layout of `to`. Layouts are ranked first by what those
// leave out apart from captions and footers, and then by their scores.
pub fn best_layout(
  slide: Slide,
  from: Theme,
  to: Theme,
  pairings: Map<Text, Map<Text, Text>>,
) -> Text {
  scores = to.layouts.map((name, layout) => {
    score = search(usages(slide, from), areas(layout, to.master), pairings[name])
    lost = usages(slide, from)
      .filter(usage => usage.is_filled and not pairings[name].has(usage.area.name))
      .count(usage => usage.area.role != :caption and usage.area.role != :footer)
    (name, (lost, score else panic("a best pairing isn't forbidden")))
  })

  best = scores.map(((_, score)) => score).min()
  tied = scores.filter(((_, score)) => score == best).map(((name, _)) => name)
  if tied.has(slide.layout) { slide.layout } else { tied[0] }
}
