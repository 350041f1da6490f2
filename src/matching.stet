// Chooses a slide's new layout, and a placeholder in it for each of the slide's old ones.

import ./deck { Slide }
import ./layout_choice
import ./pairing { Targets, fit, suits }
import ./promises
import ./reading_order
import ./rules { Rules }
import ./slots { sources_of }
import ./terms
import ./theme { Layout, Theme }

// A slide's new layout, and where its placeholders go in it.
pub data Matching { layout: Text, targets: Targets }

// Follows the rules, and finds the best for whatever they leave open.
pub fn match_slide(slide: Slide, from: Theme, to: Theme, rules: Rules) -> Matching {
  claim if succeeds {
    to.layouts.get(result.layout) is some(layout)
      and suits(result.targets, sources_of(slide, from), layout)
  }

  claim if succeeds and rules.layouts.get(slide.layout) is some(rule) { result.layout == rule.to }
  claim if succeeds
      and promises.slide_is_sound(slide, from)
      and promises.can_be_followed(rules, from, to) {
    every shape in slide.shapes {
      if terms.place_of(shape) is some(name) {
        promises.place_follows_rules(shape, slide, from, result.targets.get(name), to, rules)
      }
    }
  }

  claim if succeeds and promises.slide_is_sound(slide, from) {
    every first in slide.shapes, second in slide.shapes {
      if promises.is_left_to_pairing(first, slide, rules)
          and promises.is_left_to_pairing(second, slide, rules)
          and terms.place_of(first) is some(a)
          and terms.place_of(second) is some(b) {
        not promises.are_crossed(
          terms.role_and_frame_of(a, from.layouts[slide.layout], from.master),
          terms.role_and_frame_of(b, from.layouts[slide.layout], from.master),
          terms.role_and_frame_of(result.targets.get(a), to.layouts[result.layout], to.master),
          terms.role_and_frame_of(result.targets.get(b), to.layouts[result.layout], to.master),
        )
      }
    }
  }

  sources = sources_of(slide, from)
  free = sources.filter(
    source => rules.choice(slide.layout, source.slot.name, source.slot.role) is :free
  )
  rule = rules.layouts.get(slide.layout) else {
    var best = layout_choice.best_matching(free, slide.layout, to)
    reading_order.uncross(edit best.targets, free, to.layouts[best.layout], to.master)
    return best
  }

  layout = to.layouts.get(rule.to) else panic("a checked rule's layout exists")

  // A placeholder that's named is kept from the others, even if its own shape won't be going there.
  named = Set.of(rule.placeholders.filter_map((_, target) => target))
  rest = Layout { placeholders: layout.placeholders.filter((name, _) => not named.has(name)) }
  var matching = Matching { layout: rule.to, targets: pairing.pair(free, rest, to.master).targets }
  reading_order.uncross(edit matching.targets, free, rest, to.master)
  spec paired = matching.targets
  for at, source in sources {
    invariant matching.layout == rule.to and suits(matching.targets, sources, layout)
    invariant every name: Text {
      rule.placeholders.get(name) is some(some(_)) or matching.targets.get(name) == paired.get(name)
    }

    invariant every name, target in matching.targets {
      any each in sources {
        each.slot.name == name
          and match rules.choice(slide.layout, each.slot.name, each.slot.role) {
            :free => not named.has(target)
            :loose => false
            :sent_to(sent) => sent == target
              and layout.placeholders.get(target) is some(slot)
              and fit(each.slot.role, each.has_chart, slot.role) is not none
          }
      }
    }

    invariant every done in sources[..at] {
      if rule.placeholders.get(done.slot.name) is some(some(target))
          and layout.placeholders.get(target) is some(slot)
          and fit(done.slot.role, done.has_chart, slot.role) is not none {
        matching.targets.get(done.slot.name) == target
      }
    }

    :sent_to(target) = rules.choice(slide.layout, source.slot.name, source.slot.role) else continue
    if fit(source.slot.role, source.has_chart, layout.placeholder(target).role) is not none {
      matching.targets[source.slot.name] = target
    }
  }

  // For a pair that the rules may name, `fit` allows just what the new placeholder can hold.
  spec is_valid = promises.slide_is_sound(slide, from) and promises.can_be_followed(rules, from, to)
  prove if is_valid {
    promises.pairs_are_allowed(rule, from.layouts[slide.layout], layout)
  }

  prove if is_valid {
    every source in sources {
      if rule.placeholders.get(source.slot.name) is some(some(target)) {
        layout.placeholders.get(target) is some(slot)
          and promises.roles_can_pair(source.slot.role, slot.role)
      }
    }
  }

  prove if is_valid {
    every shape in slide.shapes, source in sources {
      if terms.place_of(shape) == source.slot.name {
        terms.holds(source.slot.role, shape.content)
          and source.has_chart == (shape.content is :chart(_))
      }
    }
  }

  prove if is_valid {
    every shape in slide.shapes, source in sources {
      if terms.place_of(shape) == source.slot.name
          and rule.placeholders.get(source.slot.name) is some(some(target))
          and layout.placeholders.get(target) is some(slot)
          and terms.holds(slot.role, shape.content) {
        fit(source.slot.role, source.has_chart, slot.role) is not none
          and matching.targets.get(source.slot.name) == target
      }
    }
  }

  matching
}
