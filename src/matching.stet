// Chooses a slide's new layout, and a placeholder in it for each of the slide's old ones.

import graph
import ./deck { Content, Slide }
import ./promises
import ./rules { Rules }
import ./terms
import ./theme { Frame, Layout, Master, Role, Theme, full_extent }

// One of the old layout's placeholders, and the use that a slide makes of it.
pub data Slot { name: Text, role: Role, frame: Frame, has_chart: Bool, is_filled: Bool }

// A slide can better spare a caption or a footer than anything else that it holds.
fn Slot.is_essential(self) -> Bool { @is_filled and @role is not :caption | :footer }

// Includes the placeholders that the slide leaves empty, since they're part of its design too.
pub fn slots_of(slide: Slide, theme: Theme) -> List<Slot> {
  claim theme.layouts.get(slide.layout) is some(layout)
    and every slot in result { layout.placeholders.get(slot.name)?.role == slot.role }

  claim if promises.slide_is_sound(slide, theme) {
    every shape in slide.shapes {
      if terms.place_of(shape) is some(name) {
        (any slot in result { slot.name == name }) and every slot in result {
          if slot.name == name { slot.has_chart == (shape.content is :chart(_)) }
        }
      }
    }
  }

  claim every slot in result {
    terms.role_and_frame_of(slot.name, theme.layouts[slide.layout], theme.master)
      == (slot.role, slot.frame)
  }

  claim if promises.slide_is_sound(slide, theme) {
    every shape in slide.shapes, slot in result {
      if terms.place_of(shape) == slot.name { slot.is_filled == not terms.is_blank(shape.content) }
    }
  }

  var contents = Map<Text, read Content>()
  for at, shape in slide.shapes {
    invariant if promises.slide_is_sound(slide, theme) {
      every done in 0..at {
        if terms.place_of(slide.shapes[done]) is some(name) {
          contents.get(name) is some(held)
            and (held is :chart(_)) == (slide.shapes[done].content is :chart(_))
            and terms.is_blank(held) == terms.is_blank(slide.shapes[done].content)
        }
      }
    }

    if shape.placeholder_name() is some(name) { contents[name] = shape.content }
  }

  slide.layout_in(theme).placeholders.map((name, placeholder) => {
    content = contents.get(name)
    Slot {
      name,
      role: placeholder.role,
      frame: placeholder.format(theme.master).frame,
      has_chart: placeholder.role == :chart or content is some(:chart(_)),
      is_filled: content is some(held) and not held.is_blank(),
    }
  })
}

// How well a new placeholder's role suits an old one's content. The costs here and below are in the
// units of `distance`, in which moving a box by a tenth of the slide costs 200.
pub table Fit | cost: Int {
  same        | 0
  compatible  | 100
  substitute  | 57_000
}

const spare_placeholder_cost = 15_000  // A new placeholder that nothing corresponds to.
const dropped_slot_cost = 1000         // An old placeholder that was empty, and has no counterpart.
const renaming_cost = 1                // This only settles ties.
const max_distance = 4 * full_extent * full_extent / 100

// Role comes before position, even in a layout that has a spare placeholder and drops an empty
// slot.
claim Fit.substitute.cost
  > Fit.compatible.cost + max_distance + renaming_cost + dropped_slot_cost + spare_placeholder_cost

// Returns none if the content can't go there.
pub table fit(from: Role, has_chart: Bool, to: Role) -> Fit? {
  :title                         | _     | :title            => :same
  :subtitle                      | _     | :subtitle         => :same
  :body                          | _     | :body             => :same
  :caption                       | _     | :caption          => :same
  :footer                        | _     | :footer           => :same
  :chart                         | _     | :chart            => :same
  :content                       | _     | :content          => :same
  :body or :chart                | _     | :content          => :compatible
  :content                       | true  | :chart            => :compatible
  :content                       | false | :body             => :compatible
  :subtitle or :caption          | _     | :body or :content => :substitute
  :subtitle or :body or :content | false | :caption          => :substitute
  :caption or :body or :content  | false | :subtitle         => :substitute
  _                              | _     | _                 => none
}

// Whether anything that the one role holds could go in the other.
pub fn may_pair(from: Role, to: Role) -> Bool {
  fit(from, false, to) is not none or fit(from, true, to) is not none
}

// Compares both position and proportions, by how far each edge moves. The moves are squared so that
// columns keep their order: swapping two of them always costs more than shifting both.
fn distance(from: Frame, to: Frame) -> Int {
  moves = [from.x - to.x, from.y - to.y, from.right() - to.right(), from.bottom() - to.bottom()]
  moves.sum(move => move * move).ceil_div(100)
}

// One of a new layout's placeholders.
data Opening { name: Str, role: Role, frame: Frame }

// A footer with nothing in it leaves no hole in the slide.
fn Opening.spare_cost(self) -> Int {
  if @role == :footer { 0 } else { spare_placeholder_cost }
}

// Returns none if the slot can't go there.
fn pairing_cost(slot: Slot, opening: Opening) -> Int? {
  how = try fit(slot.role, slot.has_chart, opening.role)
  renaming = if slot.name == opening.name { 0 } else { renaming_cost }
  how.cost + distance(slot.frame, opening.frame) + renaming
}

// The solver's costs have 32 bits, which is too few if an old layout and a new one both have tens
// of thousands of placeholders.
pub data TooManyPlaceholders {}

// Returns each slot's opening. It places as many filled slots as possible, at the least cost. The
// empty slots then share the openings that are left, so they never displace a filled one.
fn assign(slots: [Slot], openings: [Opening]) -> List<Int?> {
  // Placing one more filled slot has to outweigh all that it could cost the other pairs.
  most_for_a_pair =
    max_distance + Fit.substitute.cost + renaming_cost + spare_placeholder_cost + dropped_slot_cost
  unplaced_cost = (min(slots.size, openings.size) + 1) * most_for_a_pair

  // The solver pairs all that it can, so a pair that's forbidden or saves nothing gets the highest
  // cost, and is left out afterward.
  no_saving = u32.of(unplaced_cost + spare_placeholder_cost) else fail TooManyPlaceholders {}
  var assigned: List<Int?> = List.filled(slots.size, none)
  var is_taken = List.filled(openings.size, false)
  for (is_filled, left_out_cost) in [(true, unplaced_cost), (false, dropped_slot_cost)] {
    rows = indexes_where(slots.size, at => slots[at].is_filled == is_filled)
    if rows.is_empty() { continue }
    columns = indexes_where(openings.size, at => not is_taken[at])
    var costs = List<u32>()
    for row in rows {
      for column in columns {
        apart = openings[column].spare_cost() + left_out_cost
        together = pairing_cost(slots[row], openings[column]) else apart
        costs.push(u32(no_saving - max(apart - together, 0)))
      }
    }

    for row, column in graph.min_cost_assignment(rows.size, columns.size, costs) {
      if column is some(at) and costs[row * columns.size + at] < no_saving {
        assigned[rows[row]] = columns[at]
        is_taken[columns[at]] = true
      }
    }
  }

  assigned
}

fn indexes_where(count: Size, is_wanted: fn(Int) -> Bool) -> List<Int> {
  List.filled_by(count, at => at).filter(is_wanted)
}

// The way that a slide fits one of the new layouts.
pub data Matching {
  layout: Text,
  targets: Map<Text, Text> = Map(),  // The new placeholder for each old one that has a counterpart.
  unplaced: Int = 0,                 // How many filled slots have none.
  unplaced_essentials: Int = 0,      // How many of those aren't captions or footers.
  cost: Int = 0,
}

// Each target is one of the layout's placeholders, in a role that its slot may take.
pub spec fn suits(targets: Map<Text, Text>, slots: [Slot], layout: Layout) -> Bool {
  every source, target in targets {
    layout.placeholders.get(target) is some(placeholder) and any slot in slots {
      slot.name == source and promises.may_become(slot.role, placeholder.role)
    }
  }
}

fn match_layout(slots: [Slot], name: Str, layout: Layout, master: Master) -> Matching {
  claim if succeeds {
    result.layout == name and suits(result.targets, slots, layout)
  }

  claim if succeeds {
    result.unplaced_essentials == essentials_left_out(slots, result.targets)
  }

  var openings = List<Opening>()
  for key, placeholder in layout.placeholders {
    invariant every opening in openings {
      layout.placeholders.get(opening.name)?.role == opening.role
    }

    openings.push(Opening {
      name: key,
      role: placeholder.role,
      frame: placeholder.format(master).frame,
    })
  }

  var matching = Matching { layout: name, cost: openings.sum(opening => opening.spare_cost()) }
  for row, column in assign(slots, openings) {
    invariant suits(matching.targets, slots, layout)

    slot = slots[row]
    if column is some(at) {
      opening = openings[at]
      cost = pairing_cost(slot, opening) else panic("a forbidden pair is never assigned")
      matching.targets[slot.name] = opening.name
      matching.cost += cost - opening.spare_cost()
    } else if slot.is_filled {
      matching.unplaced += 1
    } else {
      matching.cost += dropped_slot_cost
    }
  }

  matching.unplaced_essentials =
    slots.count(slot => slot.is_essential() and not matching.targets.has(slot.name))
  matching
}

// How many titles, subtitles, pieces of body text and charts get no placeholder.
spec fn essentials_left_out(slots: [Slot], targets: Map<Text, Text>) -> Int {
  slots.count(
    slot => slot.is_filled
      and slot.role is :title | :subtitle | :body | :chart | :content
      and not targets.has(slot.name)
  )
}

// A tie goes to the layout that has the old one's name, and then to the first in the theme.
pub fn best_matching(slots: [Slot], old_layout: Str, theme: Theme) -> Matching {
  claim if succeeds {
    theme.layouts.get(result.layout) is some(layout) and suits(result.targets, slots, layout)
  }

  // Whatever room the layouts have for captions and footers, no other would place more of the rest.
  claim if succeeds {
    every name, layout in theme.layouts {
      essentials_left_out(slots, result.targets)
        <= essentials_left_out(slots, match_layout(slots, name, layout, theme.master).targets)
    }
  }

  var candidates = List<Matching>()
  for name, layout in theme.layouts {
    candidates.push(match_layout(slots, name, layout, theme.master))
  }

  candidates.min_by(
    each => (each.unplaced_essentials, each.unplaced, each.cost, each.layout != old_layout)
  ) else panic("a theme has a layout")
}

// Whether they're columns with the same top and bottom edges, and `a` is the one further left.
fn is_left_column(a: Frame, b: Frame) -> Bool { a.y == b.y and a.height == b.height and a.x < b.x }

// Whether they're rows with the same left and right edges, and `a` is the higher.
fn is_higher_row(a: Frame, b: Frame) -> Bool { a.x == b.x and a.width == b.width and a.y < b.y }

spec fn are_crossed(
  first: Slot,
  second: Slot,
  targets: Map<Text, Text>,
  layout: Layout,
  master: Master,
) -> Bool {
  promises.are_crossed(
    (first.role, first.frame),
    (second.role, second.frame),
    terms.role_and_frame_of(targets.get(first.name), layout, master),
    terms.role_and_frame_of(targets.get(second.name), layout, master),
  )
}

// Whether the two have to trade targets, for `first` to be read first as it was.
fn Matching.crosses(self, first: Slot, second: Slot, layout: Layout, master: Master) -> Bool {
  claim result == are_crossed(first, second, @targets, layout, master)

  were_columns = is_left_column(first.frame, second.frame)
  were_rows = is_higher_row(first.frame, second.frame)
  if first.role != second.role or not (were_columns or were_rows) { return false }
  one = layout.placeholder(@targets.get(first.name) else return false)
  other = layout.placeholder(@targets.get(second.name) else return false)
  if one.role != other.role { return false }
  (a, b) = (one.format(master).frame, other.format(master).frame)
  if were_columns { is_higher_row(b, a) } else { is_left_column(b, a) }
}

// Keeps the reading order of columns that become rows, and of rows that become columns. Their edges
// move equally far in any order, so `distance` can't. The cost stays as the layout was ranked.
fn Matching.uncross(edit self, slots: [Slot], layout: Layout, master: Master) {
  claim @layout == old @layout
  claim if suits(old @targets, slots, layout) { suits(@targets, slots, layout) }
  claim every first in slots, second in slots {
    if first.is_filled and second.is_filled {
      not are_crossed(first, second, @targets, layout, master)
    }
  }

  filled = slots.filter(slot => slot.is_filled)

  // In a grid, one trade can call for another. They come to an end, since each raises the sum over
  // all slots of old x times new y, plus old y times new x.
  loop {
    var has_traded = false
    for row, first in filled {
      for column, second in filled {
        invariant has_traded or every done in filled[..row], other in filled {
          not are_crossed(done, other, @targets, layout, master)
        }

        invariant has_traded or every other in filled[..column] {
          not are_crossed(first, other, @targets, layout, master)
        }

        if not @crosses(first, second, layout, master) { continue }
        @targets[second.name] = replace(edit @targets[first.name], @targets[second.name])
        has_traded = true
      }
    }

    if not has_traded { return }
  }
}

// Follows the rules, and finds the best for whatever they leave open. The result's counts and cost
// are for that part alone.
pub fn match_slide(slide: Slide, from: Theme, to: Theme, rules: Rules) -> Matching {
  claim if succeeds {
    to.layouts.get(result.layout) is some(layout)
      and suits(result.targets, slots_of(slide, from), layout)
  }

  claim if succeeds and rules.layouts.get(slide.layout) is some(rule) { result.layout == rule.to }
  claim if succeeds
      and promises.slide_is_sound(slide, from)
      and promises.can_be_followed(rules, from, to) {
    every shape in slide.shapes {
      if terms.place_of(shape) is some(name) {
        promises.place_follows_rules(shape, slide, from, result.targets.get(name), to, rules)
      }
    }
  }

  claim if succeeds and promises.slide_is_sound(slide, from) {
    every first in slide.shapes, second in slide.shapes {
      if promises.is_left_to_pairing(first, slide, rules)
          and promises.is_left_to_pairing(second, slide, rules)
          and terms.place_of(first) is some(a)
          and terms.place_of(second) is some(b) {
        not promises.are_crossed(
          terms.role_and_frame_of(a, from.layouts[slide.layout], from.master),
          terms.role_and_frame_of(b, from.layouts[slide.layout], from.master),
          terms.role_and_frame_of(result.targets.get(a), to.layouts[result.layout], to.master),
          terms.role_and_frame_of(result.targets.get(b), to.layouts[result.layout], to.master),
        )
      }
    }
  }

  slots = slots_of(slide, from)
  free = slots.filter(slot => rules.choice(slide.layout, slot.name, slot.role) is :free)
  rule = rules.layouts.get(slide.layout) else {
    var best = best_matching(free, slide.layout, to)
    best.uncross(free, to.layouts[best.layout], to.master)
    return best
  }

  layout = to.layouts.get(rule.to) else panic("a checked rule's layout exists")

  // A placeholder that's named is kept from the others, even if its own shape won't be going there.
  named = Set.of(rule.placeholders.filter_map((_, target) => target))
  rest = Layout { placeholders: layout.placeholders.filter((name, _) => not named.has(name)) }
  var matching = match_layout(free, rule.to, rest, to.master)
  matching.uncross(free, rest, to.master)
  spec paired = matching.targets
  for at, slot in slots {
    invariant matching.layout == rule.to and suits(matching.targets, slots, layout)
    invariant every name: Text {
      rule.placeholders.get(name) is some(some(_)) or matching.targets.get(name) == paired.get(name)
    }

    invariant every source, target in matching.targets {
      any each in slots {
        each.name == source and match rules.choice(slide.layout, each.name, each.role) {
          :free => not named.has(target)
          :loose => false
          :sent_to(sent) => sent == target
            and layout.placeholders.get(target) is some(opening)
            and fit(each.role, each.has_chart, opening.role) is not none
        }
      }
    }

    invariant every done in slots[..at] {
      if rule.placeholders.get(done.name) is some(some(target))
          and layout.placeholders.get(target) is some(opening)
          and fit(done.role, done.has_chart, opening.role) is not none {
        matching.targets.get(done.name) == target
      }
    }

    :sent_to(target) = rules.choice(slide.layout, slot.name, slot.role) else continue
    if fit(slot.role, slot.has_chart, layout.placeholder(target).role) is not none {
      matching.targets[slot.name] = target
    }
  }

  // For a pair that the rules may name, `fit` allows just what the new placeholder can hold.
  spec is_valid = promises.slide_is_sound(slide, from) and promises.can_be_followed(rules, from, to)
  prove if is_valid {
    promises.pairs_are_allowed(rule, from.layouts[slide.layout], layout)
  }

  prove if is_valid {
    every slot in slots {
      if rule.placeholders.get(slot.name) is some(some(target)) {
        layout.placeholders.get(target) is some(opening)
          and promises.roles_can_pair(slot.role, opening.role)
      }
    }
  }

  prove if is_valid {
    every shape in slide.shapes, slot in slots {
      if terms.place_of(shape) == slot.name {
        terms.holds(slot.role, shape.content) and slot.has_chart == (shape.content is :chart(_))
      }
    }
  }

  prove if is_valid {
    every shape in slide.shapes, slot in slots {
      if terms.place_of(shape) == slot.name
          and rule.placeholders.get(slot.name) is some(some(target))
          and layout.placeholders.get(target) is some(opening)
          and terms.holds(opening.role, shape.content) {
        fit(slot.role, slot.has_chart, opening.role) is not none
          and matching.targets.get(slot.name) == target
      }
    }
  }

  matching
}
