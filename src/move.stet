// Moves a deck onto another theme. Each slide and each shape keeps its index, so the two decks can
// be compared side by side.

import ./deck { Binding, Content, Deck, Loose, Place, Run, Shape, Slide }
import ./matching
import ./pairing { Targets }
import ./promises
import ./rules { Rules }
import ./style { Look, unless_repeat }
import ./theme { Layout, Master, Theme }

// A run inherits from its shape, and not straight from the placeholder. So a black word in a shape
// that was made red is deliberate, even if the placeholder is black.
fn move_content(content: Content, shape_look: Look, rules: Rules) -> Content {
  claim promises.same_content(content, result)
  claim promises.runs_moved(content, shape_look, result, rules)

  match content {
    :text(runs) => :text(runs.map(run => Run {
      ..run,
      style: rules.restyle(run.style.without_repeats(shape_look)),
    }))
    :chart(_) => content
  }
}

// A shape that gets no placeholder becomes loose, at the position that it had.
fn move_place(place: Place, layout: Layout, master: Master, targets: Targets) -> Place {
  :placeholder(binding) = place else return place
  placeholder = layout.placeholder(binding.name)
  inherited = placeholder.format(master).frame
  if targets.get(binding.name) is some(name) {
    :placeholder(Binding { name, frame: unless_repeat(binding.frame, inherited) })
  } else {
    :loose(Loose { role: placeholder.role, frame: binding.frame else inherited })
  }
}

fn move_shape(
  shape: Shape,
  layout: Layout,
  master: Master,
  targets: Targets,
  rules: Rules,
) -> Shape {
  claim promises.shape_moved(shape, layout, master, result, rules)

  inherited = shape.place.inherited(layout, master).look
  place = move_place(shape.place, layout, master, targets)
  Shape {
    place,
    style: rules.resize(rules.restyle(shape.style.without_repeats(inherited)), place),
    content: move_content(shape.content, shape.style.over(inherited), rules),
  }
}

// Wherever a shape is put, the rules' sizes change nothing else about it.
pub proof fn sizes_only_resize(
  shape: Shape,
  layout: Layout,
  master: Master,
  targets: Targets,
  rules: Rules,
  without: Rules,
) {
  require promises.has_suitable_place(shape, layout)
  require without.sizes.is_empty() and identical(without, Rules { ..rules, sizes: without.sizes })
  claim promises.is_only_resized(
    move_shape(shape, layout, master, targets, without),
    move_shape(shape, layout, master, targets, rules),
    rules,
  )
}

fn move_slide(slide: Slide, from: Theme, to: Theme, rules: Rules) -> Slide {
  claim if succeeds { promises.slide_keeps_content(slide, result) }
  claim if succeeds {
    promises.slide_keeps_only_changes(slide, from, result, rules)
  }

  claim if succeeds { promises.slide_keeps_roles(slide, from, result, to) }
  claim if succeeds { to.layouts.has(result.layout) }
  claim if succeeds
      and promises.slide_is_sound(slide, from)
      and promises.can_be_followed(rules, from, to) {
    promises.slide_follows_rules(slide, from, result, to, rules)
  }

  claim if succeeds and promises.slide_is_sound(slide, from) {
    promises.slide_is_uncrossed(slide, from, result, to, rules)
  }

  layout = slide.layout_in(from)
  matched = matching.match_slide(slide, from, to, rules)
  Slide {
    ..slide,
    layout: matched.layout,
    background: rules.recolor(unless_repeat(slide.background, layout.background_on(from.master))),
    shapes: slide.shapes.map(
      shape => move_shape(shape, layout, from.master, matched.targets, rules)
    ),
  }
}

pub fn move_deck(deck: Deck, to: Theme, rules: Rules = Rules {}) -> Deck {
  claim if succeeds { promises.keeps_content(deck, result) }
  claim if succeeds { promises.keeps_only_changes(deck, result, rules) }
  claim if succeeds { promises.keeps_roles(deck, result) }
  claim if succeeds
      and promises.is_sound(deck)
      and promises.can_be_followed(rules, deck.theme, to) {
    promises.follows_rules(deck, result, rules)
  }

  claim if succeeds and promises.is_sound(deck) { promises.is_uncrossed(deck, result, rules) }
  claim if succeeds { identical(result.theme, to) and promises.is_sound(result) }

  moved = Deck {
    theme: to,
    slides: deck.slides.map(slide => move_slide(slide, deck.theme, to, rules)),
  }

  // The solver that pairs the placeholders has no proof.
  moved.check() catch _ {
    panic("each shape gets a suitable placeholder to itself, or none")
  }

  moved
}

// A theme has to have a layout, so a deck with no slides keeps them all.
pub fn drop_unused_layouts(edit deck: Deck) {
  claim identical(deck.slides, old deck.slides) and deck.theme.master == old deck.theme.master
  claim every slide in deck.slides {
    identical(deck.theme.layouts.get(slide.layout), (old deck).theme.layouts.get(slide.layout))
  }

  claim if promises.is_sound(old deck) { promises.is_sound(deck) }
  claim if every slide in deck.slides { (old deck).theme.layouts.has(slide.layout) } {
    promises.has_theme(deck, (old deck).theme, true)
  }

  used = Set.of(deck.slides.map(slide => slide.layout))
  kept = deck.theme.layouts.filter((name, _) => used.has(name))
  if not kept.is_empty() { deck.theme.layouts = kept }
}
