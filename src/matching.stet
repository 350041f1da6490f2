// Finds a slide's new layout, and a placeholder in it for each of the slide's old ones. It follows
// the rules, and takes the best for whatever they leave open.

part proofs/matching

import ./deck { Slide }
import ./layout_choice
import ./pairing { Targets, fit, suits }
import ./promises
import ./reading_order
import ./rules { LayoutRule, Rules }
import ./slots { Source, are_sources_of, is_among, sources_of }
import ./terms
import ./theme { Layout, Theme }

// A slide's new layout, and where its placeholders go in it.
pub data Matching { layout: Text, targets: Targets }

pub fn match_slide(slide: Slide, from: Theme, to: Theme, rules: Rules) -> Matching {
  claim if succeeds { result.suits(sources_of(slide, from), to) }
  claim if succeeds and rules.layouts.get(slide.layout) is some(rule) { result.layout == rule.to }
  claim if succeeds { result.follows_rules(slide, from, to, rules) }
  claim if succeeds { result.is_uncrossed(slide, from, to, rules) }

  sources = sources_of(slide, from)
  free = sources.filter(source => is_free(source, slide, rules))
  var matching = match rules.layouts.get(slide.layout) {
    some(rule) => follow(rule, sources, free, to)
    none => layout_choice.best_matching(free, slide.layout, to)
  }

  spec crossed = matching
  reading_order.uncross(edit matching.targets, free, to.layouts[matching.layout], to.master)
  proof rules_survive_trades(crossed, matching, sources, free, slide, to, rules)
  proof shapes_follow_rules(matching, sources, free, slide, from, to, rules)
  proof shapes_are_uncrossed(matching, sources, free, slide, from, to, rules)
  matching
}

// Whether the rules leave it to the pairing.
fn is_free(source: Source, slide: Slide, rules: Rules) -> Bool {
  rules.choice(slide.layout, source.slot.name, source.slot.role) is :free
}

// Pairs the free sources in the rule's layout, and adds the pairs that it names.
fn follow(rule: LayoutRule, sources: [Source], free: [Source], to: Theme) -> Matching {
  proved require every source in free { sources.has(source) }
  claim if succeeds { result.layout == rule.to and result.suits(sources, to) }
  claim if succeeds {
    obeys(result.targets, rule, sources, free, to.layouts[rule.to])
  }

  layout = to.layouts.get(rule.to) else panic("a checked rule's layout exists")

  // A placeholder that's named is kept from the others, even if its own shape won't be going there.
  named = Set.of(rule.placeholders.filter_map((_, target) => target))
  rest = Layout { placeholders: layout.placeholders.filter((name, _) => not named.has(name)) }
  var targets = pairing.pair(free, rest, to.master).targets
  for at, source in sources {
    invariant suits(targets, sources, layout)
    invariant has_only_allowed_pairs(targets, rule, sources, free, layout)
    invariant has_named_pairs(targets, rule, sources[..at], layout)

    some(some(target)) = rule.placeholders.get(source.slot.name) else continue
    if fit(source.slot.role, source.has_chart, layout.placeholder(target).role) is not none {
      targets[source.slot.name] = target
    }
  }

  Matching { layout: rule.to, targets }
}

// --- What match_slide claims ---

pub spec fn Matching.suits(self, sources: [Source], to: Theme) -> Bool {
  to.layouts.get(@layout) is some(layout) and suits(@targets, sources, layout)
}

pub spec fn Matching.follows_rules(
  self,
  slide: Slide,
  from: Theme,
  to: Theme,
  rules: Rules,
) -> Bool {
  if promises.slide_is_sound(slide, from) and promises.can_be_followed(rules, from, to) {
    every shape in slide.shapes {
      if terms.place_of(shape) is some(name) {
        promises.place_follows_rules(shape, slide, from, @targets.get(name), to, rules)
      }
    }
  }
}

pub spec fn Matching.is_uncrossed(
  self,
  slide: Slide,
  from: Theme,
  to: Theme,
  rules: Rules,
) -> Bool {
  new_layout = to.layouts.get(@layout) else return false
  if promises.slide_is_sound(slide, from) {
    every first in slide.shapes, second in slide.shapes {
      if promises.is_left_to_pairing(first, slide, rules)
          and promises.is_left_to_pairing(second, slide, rules)
          and terms.place_of(first) is some(a)
          and terms.place_of(second) is some(b) {
        not promises.are_crossed(
          terms.role_and_frame_of(a, from.layouts[slide.layout], from.master),
          terms.role_and_frame_of(b, from.layouts[slide.layout], from.master),
          terms.role_and_frame_of(@targets.get(a), new_layout, to.master),
          terms.role_and_frame_of(@targets.get(b), new_layout, to.master),
        )
      }
    }
  }
}
