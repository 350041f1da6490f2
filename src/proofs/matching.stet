// The steps from what's known of a slide's sources to what match_slide claims of its shapes.

part of matching

spec fn obeys(
  targets: Targets,
  rule: LayoutRule,
  sources: [Source],
  free: [Source],
  layout: Layout,
) -> Bool {
  has_only_allowed_pairs(targets, rule, sources, free, layout)
    and has_named_pairs(targets, rule, sources, layout)
}

// Each pair is either one that the rule names, or a free source with a target that it doesn't name.
spec fn has_only_allowed_pairs(
  targets: Targets,
  rule: LayoutRule,
  sources: [Source],
  free: [Source],
  layout: Layout,
) -> Bool {
  every name, target in targets {
    (is_among(name, free) and every _, sent_to in rule.placeholders { sent_to != target })
      or any source in sources {
        source.slot.name == name and is_sent(source, target, rule, layout)
      }
  }
}

spec fn has_named_pairs(
  targets: Targets,
  rule: LayoutRule,
  sources: [Source],
  layout: Layout,
) -> Bool {
  every source in sources {
    if rule.placeholders.get(source.slot.name) is some(some(target))
        and is_sent(source, target, rule, layout) {
      targets.get(source.slot.name) == target
    }
  }
}

// The rule sends the source there, and it can go.
spec fn is_sent(source: Source, target: Text, rule: LayoutRule, layout: Layout) -> Bool {
  rule.placeholders.get(source.slot.name) is some(some(sent_to))
    and sent_to == target
    and layout.placeholders.get(target) is some(placeholder)
    and fit(source.slot.role, source.has_chart, placeholder.role) is not none
}

spec fn are_free_of(free: [Source], sources: [Source], slide: Slide, rules: Rules) -> Bool {
  (every source in free { sources.has(source) and is_free(source, slide, rules) })
    and every source in sources {
      if is_free(source, slide, rules) { free.has(source) }
    }
}

spec fn is_as_ruled(
  matching: Matching,
  sources: [Source],
  free: [Source],
  slide: Slide,
  to: Theme,
  rules: Rules,
) -> Bool {
  rule = rules.layouts.get(slide.layout)
    else return every name, _ in matching.targets { is_among(name, free) }

  matching.layout == rule.to
    and to.layouts.get(rule.to) is some(layout)
    and obeys(matching.targets, rule, sources, free, layout)
}

proof fn rules_survive_trades(
  before: Matching,
  after: Matching,
  sources: [Source],
  free: [Source],
  slide: Slide,
  to: Theme,
  rules: Rules,
) {
  require are_free_of(free, sources, slide, rules)
  require after.layout == before.layout
    and reading_order.only_trades(before.targets, after.targets, free)
  require is_as_ruled(before, sources, free, slide, to, rules)
  claim is_as_ruled(after, sources, free, slide, to, rules)
}

proof fn shapes_follow_rules(
  matching: Matching,
  sources: [Source],
  free: [Source],
  slide: Slide,
  from: Theme,
  to: Theme,
  rules: Rules,
) {
  require are_sources_of(sources, slide, from) and are_free_of(free, sources, slide, rules)
  require is_as_ruled(matching, sources, free, slide, to, rules)
  claim matching.follows_rules(slide, from, to, rules)

  if not promises.slide_is_sound(slide, from) or not promises.can_be_followed(rules, from, to) {
    return
  }

  if rules.layouts.get(slide.layout) is some(rule) {
    // For a pair that the rules may name, `fit` allows just what the new placeholder can hold.
    layout = to.layouts[rule.to]
    prove every source in sources {
      if rule.placeholders.get(source.slot.name) is some(some(target)) {
        layout.placeholders.get(target) is some(placeholder)
          and promises.roles_can_pair(source.slot.role, placeholder.role)
      }
    }

    prove every shape in slide.shapes, source in sources {
      if terms.place_of(shape) == source.slot.name
          and rule.placeholders.get(source.slot.name) is some(some(target))
          and layout.placeholders.get(target) is some(placeholder) {
        is_sent(source, target, rule, layout) == terms.holds(placeholder.role, shape.content)
      }
    }
  }
}

proof fn shapes_are_uncrossed(
  matching: Matching,
  sources: [Source],
  free: [Source],
  slide: Slide,
  from: Theme,
  to: Theme,
  rules: Rules,
) {
  require are_sources_of(sources, slide, from) and are_free_of(free, sources, slide, rules)
  require is_as_ruled(matching, sources, free, slide, to, rules)
  require to.layouts.get(matching.layout) is some(layout)
    and reading_order.is_in_order(matching.targets, free, layout, to.master)
  claim matching.is_uncrossed(slide, from, to, rules)

  if not promises.slide_is_sound(slide, from) { return }
  prove every shape in slide.shapes {
    if promises.is_left_to_pairing(shape, slide, rules)
        and terms.place_of(shape) is some(name)
        and matching.targets.has(name) {
      any source in free { source.slot.name == name and source.is_filled }
    }
  }
}
