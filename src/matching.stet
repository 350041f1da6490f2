// Chooses a slide's new layout, and a placeholder in it for each of the slide's old ones.

import graph
import ./deck { Slide }
import ./promises
import ./rules { Rules }
import ./slots { Slot, Source, slots_of, sources_of }
import ./terms
import ./theme { Frame, Layout, Master, Role, Theme, full_extent }

// A slide can better spare a caption or a footer than anything else that it holds.
fn is_essential(source: Source) -> Bool {
  source.is_filled and source.slot.role is not :caption | :footer
}

// How well a new placeholder's role suits an old one's content. The costs here and below are in the
// units of `distance`, in which moving a box by a tenth of the slide costs 200.
pub table Fit | cost: Int {
  same        | 0
  compatible  | 100
  substitute  | 57_000
}

const spare_placeholder_cost = 15_000  // A new placeholder that nothing corresponds to.
const dropped_source_cost = 1000       // An old placeholder that was empty, and has no counterpart.
const renaming_cost = 1                // This only settles ties.
const max_distance = 4 * full_extent * full_extent / 100

// Role comes before position, even in a layout that has a spare placeholder and drops an empty
// source.
claim Fit.substitute.cost
  > Fit.compatible.cost
    + max_distance
    + renaming_cost
    + dropped_source_cost
    + spare_placeholder_cost

// Returns none if the content can't go there.
pub table fit(from: Role, has_chart: Bool, to: Role) -> Fit? {
  :title                         | _     | :title            => :same
  :subtitle                      | _     | :subtitle         => :same
  :body                          | _     | :body             => :same
  :caption                       | _     | :caption          => :same
  :footer                        | _     | :footer           => :same
  :chart                         | _     | :chart            => :same
  :content                       | _     | :content          => :same
  :body or :chart                | _     | :content          => :compatible
  :content                       | true  | :chart            => :compatible
  :content                       | false | :body             => :compatible
  :subtitle or :caption          | _     | :body or :content => :substitute
  :subtitle or :body or :content | false | :caption          => :substitute
  :caption or :body or :content  | false | :subtitle         => :substitute
  _                              | _     | _                 => none
}

// Whether anything that the one role holds could go in the other.
pub fn may_pair(from: Role, to: Role) -> Bool {
  fit(from, false, to) is not none or fit(from, true, to) is not none
}

// Compares both position and proportions, by how far each edge moves. The moves are squared so that
// columns keep their order: swapping two of them always costs more than shifting both.
fn distance(from: Frame, to: Frame) -> Int {
  moves = [from.x - to.x, from.y - to.y, from.right() - to.right(), from.bottom() - to.bottom()]
  moves.sum(move => move * move).ceil_div(100)
}

// A footer with nothing in it leaves no hole in the slide.
fn spare_cost(slot: Slot) -> Int {
  if slot.role == :footer { 0 } else { spare_placeholder_cost }
}

// Returns none if the source can't go there.
fn pairing_cost(source: Source, slot: Slot) -> Int? {
  how = try fit(source.slot.role, source.has_chart, slot.role)
  renaming = if source.slot.name == slot.name { 0 } else { renaming_cost }
  how.cost + distance(source.slot.frame, slot.frame) + renaming
}

// The solver's costs have 32 bits, which is too few if an old layout and a new one both have tens
// of thousands of placeholders.
pub data TooManyPlaceholders {}

// Returns each source's slot. It places as many filled sources as possible, at the least cost. The
// empty sources then share the slots that are left, so they never displace a filled one.
fn assign(sources: [Source], slots: [Slot]) -> List<Int?> {
  // Placing one more filled source has to outweigh all that it could cost the other pairs.
  most_for_a_pair = max_distance
    + Fit.substitute.cost
    + renaming_cost
    + spare_placeholder_cost
    + dropped_source_cost
  unplaced_cost = (min(sources.size, slots.size) + 1) * most_for_a_pair

  // The solver pairs all that it can, so a pair that's forbidden or saves nothing gets the highest
  // cost, and is left out afterward.
  no_saving = u32.of(unplaced_cost + spare_placeholder_cost) else fail TooManyPlaceholders {}
  var assigned: List<Int?> = List.filled(sources.size, none)
  var is_taken = List.filled(slots.size, false)
  for (is_filled, left_out_cost) in [(true, unplaced_cost), (false, dropped_source_cost)] {
    rows = indexes_where(sources.size, at => sources[at].is_filled == is_filled)
    if rows.is_empty() { continue }
    columns = indexes_where(slots.size, at => not is_taken[at])
    var costs = List<u32>()
    for row in rows {
      for column in columns {
        apart = spare_cost(slots[column]) + left_out_cost
        together = pairing_cost(sources[row], slots[column]) else apart
        costs.push(u32(no_saving - max(apart - together, 0)))
      }
    }

    for row, column in graph.min_cost_assignment(rows.size, columns.size, costs) {
      if column is some(at) and costs[row * columns.size + at] < no_saving {
        assigned[rows[row]] = columns[at]
        is_taken[columns[at]] = true
      }
    }
  }

  assigned
}

fn indexes_where(count: Size, is_wanted: fn(Int) -> Bool) -> List<Int> {
  List.filled_by(count, at => at).filter(is_wanted)
}

// The way that a slide fits one of the new layouts.
pub data Matching {
  layout: Text,
  targets: Map<Text, Text> = Map(),  // The new placeholder for each old one that has a counterpart.
  unplaced: Int = 0,                 // How many filled sources have none.
  unplaced_essentials: Int = 0,      // How many of those aren't captions or footers.
  cost: Int = 0,
}

// Each target is one of the layout's placeholders, in a role that its source may take.
pub spec fn suits(targets: Map<Text, Text>, sources: [Source], layout: Layout) -> Bool {
  every name, target in targets {
    layout.placeholders.get(target) is some(placeholder) and any source in sources {
      source.slot.name == name and promises.may_become(source.slot.role, placeholder.role)
    }
  }
}

fn match_layout(sources: [Source], name: Str, layout: Layout, master: Master) -> Matching {
  claim if succeeds {
    result.layout == name and suits(result.targets, sources, layout)
  }

  claim if succeeds {
    result.unplaced_essentials == essentials_left_out(sources, result.targets)
  }

  slots = slots_of(layout, master)
  var matching = Matching { layout: name, cost: slots.sum(slot => spare_cost(slot)) }
  for row, column in assign(sources, slots) {
    invariant suits(matching.targets, sources, layout)

    source = sources[row]
    if column is some(at) {
      slot = slots[at]
      cost = pairing_cost(source, slot) else panic("a forbidden pair is never assigned")
      matching.targets[source.slot.name] = slot.name
      matching.cost += cost - spare_cost(slot)
    } else if source.is_filled {
      matching.unplaced += 1
    } else {
      matching.cost += dropped_source_cost
    }
  }

  matching.unplaced_essentials =
    sources.count(source => is_essential(source) and not matching.targets.has(source.slot.name))
  matching
}

// How many titles, subtitles, pieces of body text and charts get no placeholder.
spec fn essentials_left_out(sources: [Source], targets: Map<Text, Text>) -> Int {
  sources.count(
    source => source.is_filled
      and source.slot.role is :title | :subtitle | :body | :chart | :content
      and not targets.has(source.slot.name)
  )
}

// A tie goes to the layout that has the old one's name, and then to the first in the theme.
pub fn best_matching(sources: [Source], old_layout: Str, theme: Theme) -> Matching {
  claim if succeeds {
    theme.layouts.get(result.layout) is some(layout) and suits(result.targets, sources, layout)
  }

  // Whatever room the layouts have for captions and footers, no other would place more of the rest.
  claim if succeeds {
    every name, layout in theme.layouts {
      essentials_left_out(sources, result.targets)
        <= essentials_left_out(sources, match_layout(sources, name, layout, theme.master).targets)
    }
  }

  var candidates = List<Matching>()
  for name, layout in theme.layouts {
    candidates.push(match_layout(sources, name, layout, theme.master))
  }

  candidates.min_by(
    each => (each.unplaced_essentials, each.unplaced, each.cost, each.layout != old_layout)
  ) else panic("a theme has a layout")
}

// Whether they're columns with the same top and bottom edges, and `a` is the one further left.
fn is_left_column(a: Frame, b: Frame) -> Bool { a.y == b.y and a.height == b.height and a.x < b.x }

// Whether they're rows with the same left and right edges, and `a` is the higher.
fn is_higher_row(a: Frame, b: Frame) -> Bool { a.x == b.x and a.width == b.width and a.y < b.y }

spec fn are_crossed(
  first: Source,
  second: Source,
  targets: Map<Text, Text>,
  layout: Layout,
  master: Master,
) -> Bool {
  promises.are_crossed(
    (first.slot.role, first.slot.frame),
    (second.slot.role, second.slot.frame),
    terms.role_and_frame_of(targets.get(first.slot.name), layout, master),
    terms.role_and_frame_of(targets.get(second.slot.name), layout, master),
  )
}

// Whether the two have to trade targets, for `first` to be read first as it was.
fn Matching.crosses(self, first: Source, second: Source, layout: Layout, master: Master) -> Bool {
  claim result == are_crossed(first, second, @targets, layout, master)

  were_columns = is_left_column(first.slot.frame, second.slot.frame)
  were_rows = is_higher_row(first.slot.frame, second.slot.frame)
  if first.slot.role != second.slot.role or not (were_columns or were_rows) { return false }
  one = layout.placeholder(@targets.get(first.slot.name) else return false)
  other = layout.placeholder(@targets.get(second.slot.name) else return false)
  if one.role != other.role { return false }
  (a, b) = (one.format(master).frame, other.format(master).frame)
  if were_columns { is_higher_row(b, a) } else { is_left_column(b, a) }
}

// Keeps the reading order of columns that become rows, and of rows that become columns. Their edges
// move equally far in any order, so `distance` can't. The cost stays as the layout was ranked.
fn Matching.uncross(edit self, sources: [Source], layout: Layout, master: Master) {
  claim @layout == old @layout
  claim if suits(old @targets, sources, layout) { suits(@targets, sources, layout) }
  claim every first in sources, second in sources {
    if first.is_filled and second.is_filled {
      not are_crossed(first, second, @targets, layout, master)
    }
  }

  filled = sources.filter(source => source.is_filled)

  // In a grid, one trade can call for another. They come to an end, since each raises the sum over
  // all sources of old x times new y, plus old y times new x.
  loop {
    var has_traded = false
    for row, first in filled {
      for column, second in filled {
        invariant has_traded or every done in filled[..row], other in filled {
          not are_crossed(done, other, @targets, layout, master)
        }

        invariant has_traded or every other in filled[..column] {
          not are_crossed(first, other, @targets, layout, master)
        }

        if not @crosses(first, second, layout, master) { continue }
        @targets[second.slot.name] =
          replace(edit @targets[first.slot.name], @targets[second.slot.name])
        has_traded = true
      }
    }

    if not has_traded { return }
  }
}

// Follows the rules, and finds the best for whatever they leave open. The result's counts and cost
// are for that part alone.
pub fn match_slide(slide: Slide, from: Theme, to: Theme, rules: Rules) -> Matching {
  claim if succeeds {
    to.layouts.get(result.layout) is some(layout)
      and suits(result.targets, sources_of(slide, from), layout)
  }

  claim if succeeds and rules.layouts.get(slide.layout) is some(rule) { result.layout == rule.to }
  claim if succeeds
      and promises.slide_is_sound(slide, from)
      and promises.can_be_followed(rules, from, to) {
    every shape in slide.shapes {
      if terms.place_of(shape) is some(name) {
        promises.place_follows_rules(shape, slide, from, result.targets.get(name), to, rules)
      }
    }
  }

  claim if succeeds and promises.slide_is_sound(slide, from) {
    every first in slide.shapes, second in slide.shapes {
      if promises.is_left_to_pairing(first, slide, rules)
          and promises.is_left_to_pairing(second, slide, rules)
          and terms.place_of(first) is some(a)
          and terms.place_of(second) is some(b) {
        not promises.are_crossed(
          terms.role_and_frame_of(a, from.layouts[slide.layout], from.master),
          terms.role_and_frame_of(b, from.layouts[slide.layout], from.master),
          terms.role_and_frame_of(result.targets.get(a), to.layouts[result.layout], to.master),
          terms.role_and_frame_of(result.targets.get(b), to.layouts[result.layout], to.master),
        )
      }
    }
  }

  sources = sources_of(slide, from)
  free = sources.filter(
    source => rules.choice(slide.layout, source.slot.name, source.slot.role) is :free
  )
  rule = rules.layouts.get(slide.layout) else {
    var best = best_matching(free, slide.layout, to)
    best.uncross(free, to.layouts[best.layout], to.master)
    return best
  }

  layout = to.layouts.get(rule.to) else panic("a checked rule's layout exists")

  // A placeholder that's named is kept from the others, even if its own shape won't be going there.
  named = Set.of(rule.placeholders.filter_map((_, target) => target))
  rest = Layout { placeholders: layout.placeholders.filter((name, _) => not named.has(name)) }
  var matching = match_layout(free, rule.to, rest, to.master)
  matching.uncross(free, rest, to.master)
  spec paired = matching.targets
  for at, source in sources {
    invariant matching.layout == rule.to and suits(matching.targets, sources, layout)
    invariant every name: Text {
      rule.placeholders.get(name) is some(some(_)) or matching.targets.get(name) == paired.get(name)
    }

    invariant every name, target in matching.targets {
      any each in sources {
        each.slot.name == name
          and match rules.choice(slide.layout, each.slot.name, each.slot.role) {
            :free => not named.has(target)
            :loose => false
            :sent_to(sent) => sent == target
              and layout.placeholders.get(target) is some(slot)
              and fit(each.slot.role, each.has_chart, slot.role) is not none
          }
      }
    }

    invariant every done in sources[..at] {
      if rule.placeholders.get(done.slot.name) is some(some(target))
          and layout.placeholders.get(target) is some(slot)
          and fit(done.slot.role, done.has_chart, slot.role) is not none {
        matching.targets.get(done.slot.name) == target
      }
    }

    :sent_to(target) = rules.choice(slide.layout, source.slot.name, source.slot.role) else continue
    if fit(source.slot.role, source.has_chart, layout.placeholder(target).role) is not none {
      matching.targets[source.slot.name] = target
    }
  }

  // For a pair that the rules may name, `fit` allows just what the new placeholder can hold.
  spec is_valid = promises.slide_is_sound(slide, from) and promises.can_be_followed(rules, from, to)
  prove if is_valid {
    promises.pairs_are_allowed(rule, from.layouts[slide.layout], layout)
  }

  prove if is_valid {
    every source in sources {
      if rule.placeholders.get(source.slot.name) is some(some(target)) {
        layout.placeholders.get(target) is some(slot)
          and promises.roles_can_pair(source.slot.role, slot.role)
      }
    }
  }

  prove if is_valid {
    every shape in slide.shapes, source in sources {
      if terms.place_of(shape) == source.slot.name {
        terms.holds(source.slot.role, shape.content)
          and source.has_chart == (shape.content is :chart(_))
      }
    }
  }

  prove if is_valid {
    every shape in slide.shapes, source in sources {
      if terms.place_of(shape) == source.slot.name
          and rule.placeholders.get(source.slot.name) is some(some(target))
          and layout.placeholders.get(target) is some(slot)
          and terms.holds(slot.role, shape.content) {
        fit(source.slot.role, source.has_chart, slot.role) is not none
          and matching.targets.get(source.slot.name) == target
      }
    }
  }

  matching
}
