// Keeps the reading order of columns that become rows, and of rows that become columns. Their edges
// move about as far in any order, so the pairing's costs can't.

import ./pairing { Targets, suits }
import ./promises
import ./slots { Source, is_among }
import ./terms
import ./theme { Frame, Layout, Master }

// Whether they're columns with the same top and bottom edges, and `a` is the one further left.
fn is_left_column(a: Frame, b: Frame) -> Bool { a.y == b.y and a.height == b.height and a.x < b.x }

// Whether they're rows with the same left and right edges, and `a` is the higher.
fn is_higher_row(a: Frame, b: Frame) -> Bool { a.x == b.x and a.width == b.width and a.y < b.y }

spec fn are_crossed(
  first: Source,
  second: Source,
  targets: Targets,
  layout: Layout,
  master: Master,
) -> Bool {
  promises.are_crossed(
    (first.slot.role, first.slot.frame),
    (second.slot.role, second.slot.frame),
    terms.role_and_frame_of(targets.get(first.slot.name), layout, master),
    terms.role_and_frame_of(targets.get(second.slot.name), layout, master),
  )
}

// Whether the two have to trade targets, for `first` to be read first as it was.
fn crosses(
  first: Source,
  second: Source,
  targets: Targets,
  layout: Layout,
  master: Master,
) -> Bool {
  claim result == are_crossed(first, second, targets, layout, master)

  were_columns = is_left_column(first.slot.frame, second.slot.frame)
  were_rows = is_higher_row(first.slot.frame, second.slot.frame)
  if first.slot.role != second.slot.role or not (were_columns or were_rows) { return false }
  one = layout.placeholder(targets.get(first.slot.name) else return false)
  other = layout.placeholder(targets.get(second.slot.name) else return false)
  if one.role != other.role { return false }
  (a, b) = (one.format(master).frame, other.format(master).frame)
  if were_columns { is_higher_row(b, a) } else { is_left_column(b, a) }
}

pub spec fn is_in_order(
  targets: Targets,
  sources: [Source],
  layout: Layout,
  master: Master,
) -> Bool {
  every first in sources, second in sources {
    if first.is_filled and second.is_filled {
      not are_crossed(first, second, targets, layout, master)
    }
  }
}

// If a target has changed, then one of the sources has taken it from another.
pub spec fn only_trades(was: Targets, now: Targets, sources: [Source]) -> Bool {
  every name: Text {
    now.get(name) == was.get(name)
      or (was.has(name)
        and now.has(name)
        and is_among(name, sources)
        and any giver in sources { now.get(name) == was.get(giver.slot.name) })
  }
}

// Trades the targets of filled sources until no two are crossed.
pub fn uncross(edit targets: Targets, sources: [Source], layout: Layout, master: Master) {
  claim only_trades(old targets, targets, sources)
  claim every all: List<Source> {
    if suits(old targets, all, layout) { suits(targets, all, layout) }
  }

  claim is_in_order(targets, sources, layout, master)

  filled = sources.filter(source => source.is_filled)

  // In a grid, one trade can call for another. They come to an end, since each raises the sum over
  // all sources of old x times new y, plus old y times new x.
  loop {
    var has_traded = false
    for row, first in filled {
      for column, second in filled {
        invariant only_trades(old targets, targets, sources)
        invariant has_traded or every done in filled[..row], other in filled {
          not are_crossed(done, other, targets, layout, master)
        }

        invariant has_traded or every other in filled[..column] {
          not are_crossed(first, other, targets, layout, master)
        }

        if not crosses(first, second, targets, layout, master) { continue }
        targets[second.slot.name] =
          replace(edit targets[first.slot.name], targets[second.slot.name])
        has_traded = true
      }
    }

    if not has_traded { return }
  }
}
