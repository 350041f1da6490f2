// Pairs a slide's old placeholders with those of one new layout, at the least cost.

import graph
import ./promises
import ./slots { Slot, Source, slots_of }
import ./theme { Frame, Layout, Master, Role, full_extent }

// How well a new placeholder's role suits an old one's content. The costs here and below are in the
// units of `distance`, in which moving a box by a tenth of the slide costs 200.
pub table Fit | cost: Int {
  same        | 0
  compatible  | 100
  substitute  | 57_000
}

const spare_placeholder_cost = 15_000  // A new placeholder that nothing corresponds to.
const dropped_source_cost = 1000       // An old placeholder that was empty, and has no counterpart.
const renaming_cost = 1                // This only settles ties.
const max_distance = 4 * full_extent * full_extent / 100

// Role comes before position, even in a layout that has a spare placeholder and drops an empty
// source.
claim Fit.substitute.cost
  > Fit.compatible.cost
    + max_distance
    + renaming_cost
    + dropped_source_cost
    + spare_placeholder_cost

// Returns none if the content can't go there.
pub table fit(from: Role, has_chart: Bool, to: Role) -> Fit? {
  :title                         | _     | :title            => :same
  :subtitle                      | _     | :subtitle         => :same
  :body                          | _     | :body             => :same
  :caption                       | _     | :caption          => :same
  :footer                        | _     | :footer           => :same
  :chart                         | _     | :chart            => :same
  :content                       | _     | :content          => :same
  :body or :chart                | _     | :content          => :compatible
  :content                       | true  | :chart            => :compatible
  :content                       | false | :body             => :compatible
  :subtitle or :caption          | _     | :body or :content => :substitute
  :subtitle or :body or :content | false | :caption          => :substitute
  :caption or :body or :content  | false | :subtitle         => :substitute
  _                              | _     | _                 => none
}

// Whether anything that the one role holds could go in the other.
pub fn may_pair(from: Role, to: Role) -> Bool {
  fit(from, false, to) is not none or fit(from, true, to) is not none
}

// Compares both position and proportions, by how far each edge moves. The moves are squared so that
// columns that stay columns would rather shift than swap. Columns that become rows move about as
// far in any order, so reading_order.stet settles theirs.
fn distance(from: Frame, to: Frame) -> Int {
  moves = [from.x - to.x, from.y - to.y, from.right() - to.right(), from.bottom() - to.bottom()]
  moves.sum(move => move * move).ceil_div(100)
}

// A footer with nothing in it leaves no hole in the slide.
fn spare_cost(slot: Slot) -> Int {
  if slot.role == :footer { 0 } else { spare_placeholder_cost }
}

// Returns none if the source can't go there.
fn pairing_cost(source: Source, slot: Slot) -> Int? {
  how = try fit(source.slot.role, source.has_chart, slot.role)
  renaming = if source.slot.name == slot.name { 0 } else { renaming_cost }
  how.cost + distance(source.slot.frame, slot.frame) + renaming
}

// The solver's costs have 32 bits, which is too few if an old layout and a new one both have tens
// of thousands of placeholders.
pub data TooManyPlaceholders {}

// Returns each source's slot. It places as many filled sources as possible, at the least cost. The
// empty sources then share the slots that are left, so they never displace a filled one.
fn assign(sources: [Source], slots: [Slot]) -> List<Int?> {
  // Placing one more filled source has to outweigh all that it could cost the other pairs.
  most_for_a_pair = max_distance
    + Fit.substitute.cost
    + renaming_cost
    + spare_placeholder_cost
    + dropped_source_cost
  unplaced_cost = (min(sources.size, slots.size) + 1) * most_for_a_pair

  // The solver pairs all that it can, so a pair that's forbidden or saves nothing gets the highest
  // cost, and is left out afterward.
  no_saving = u32.of(unplaced_cost + spare_placeholder_cost) else fail TooManyPlaceholders {}
  var assigned: List<Int?> = List.filled(sources.size, none)
  var is_taken = List.filled(slots.size, false)
  for (is_filled, left_out_cost) in [(true, unplaced_cost), (false, dropped_source_cost)] {
    rows = indexes_where(sources.size, at => sources[at].is_filled == is_filled)
    if rows.is_empty() { continue }
    columns = indexes_where(slots.size, at => not is_taken[at])
    var costs = List<u32>()
    for row in rows {
      for column in columns {
        apart = spare_cost(slots[column]) + left_out_cost
        together = pairing_cost(sources[row], slots[column]) else apart
        costs.push(u32(no_saving - max(apart - together, 0)))
      }
    }

    for row, column in graph.min_cost_assignment(rows.size, columns.size, costs) {
      if column is some(at) and costs[row * columns.size + at] < no_saving {
        assigned[rows[row]] = columns[at]
        is_taken[columns[at]] = true
      }
    }
  }

  assigned
}

fn indexes_where(count: Size, is_wanted: fn(Int) -> Bool) -> List<Int> {
  List.filled_by(count, at => at).filter(is_wanted)
}

// The new placeholder for each old one that has a counterpart.
pub type Targets = Map<Text, Text>

// Each target is one of the layout's placeholders, in a role that its source may take.
pub spec fn suits(targets: Targets, sources: [Source], layout: Layout) -> Bool {
  every name, target in targets {
    layout.placeholders.get(target) is some(placeholder) and any source in sources {
      source.slot.name == name and promises.may_become(source.slot.role, placeholder.role)
    }
  }
}

// The targets in one layout, and how good they are, for ranking it among the others.
pub data Pairing {
  targets: Targets = Map(),
  unplaced: Int = 0,  // How many filled sources have no target.
  cost: Int,
}

pub fn pair(sources: [Source], layout: Layout, master: Master) -> Pairing {
  claim if succeeds { suits(result.targets, sources, layout) }

  slots = slots_of(layout, master)
  var pairing = Pairing { cost: slots.sum(slot => spare_cost(slot)) }
  for row, column in assign(sources, slots) {
    invariant suits(pairing.targets, sources, layout)

    source = sources[row]
    if column is some(at) {
      slot = slots[at]
      cost = pairing_cost(source, slot) else panic("a forbidden pair is never assigned")
      pairing.targets[source.slot.name] = slot.name
      pairing.cost += cost - spare_cost(slot)
    } else if source.is_filled {
      pairing.unplaced += 1
    } else {
      pairing.cost += dropped_source_cost
    }
  }

  pairing
}
