part of harms

// Each harm would have raised a concern.
pub proof fn no_concern_no_harm(concerns: [Concern], moved: SlideMove) {
  require promises.is_comparable(moved)
  require reasons.are_concerns_of(concerns, moved) and concerns.is_empty()
  claim is_harmless(moved)

  prove keeps_hidden(moved) by {
    prove every at: Int { not reasons.looks_worse(:hidden_text_shows(at), moved) }
  }

  prove keeps_order(moved) by {
    prove every at: Int, earlier: Int {
      not reasons.looks_worse(:changed_places(at, earlier), moved)
    }

    some_change_is_first(moved)
  }

  prove keeps_labels(moved) by {
    prove every at: Int, chart: Int { not reasons.looks_worse(:left_behind(at, chart), moved) }
    some_chart_is_first(moved)
  }

  prove keeps_text_on_slide(moved) by {
    prove every at: Int { not reasons.looks_worse(:text_overflows(at), moved) }
  }

  prove every at in 0..moved.now.slide.shapes.size {
    not reasons.is_misplaced(:unplaced(at), moved)
  }
}

// If any two shapes change places, then two are listed for it.
proof fn some_change_is_first(moved: SlideMove) {
  require every at: Int, earlier: Int { not reasons.first_changed_places(moved, at, earlier) }
  claim keeps_order(moved)

  prove every at in 0..moved.now.slide.shapes.size, other in 0..at {
    not reasons.change_places(moved, at, other)
  } by {
    first = range_list(0, at).find_where(each => reasons.change_places(moved, at, each))
    if first is some(earlier) { prove reasons.first_changed_places(moved, at, earlier) }
  }
}

// If any chart leaves a label behind, then one is named for it.
proof fn some_chart_is_first(moved: SlideMove) {
  require every at: Int, chart: Int { not reasons.first_left_behind(moved, at, chart) }
  claim keeps_labels(moved)

  count = moved.now.slide.shapes.size
  prove every at in 0..count, other in 0..count { not is_left_behind(moved, at, other) } by {
    first = range_list(0, count).find_where(each => is_left_behind(moved, at, each))
    if first is some(chart) { prove reasons.first_left_behind(moved, at, chart) }
  }
}
