// A layout's placeholders as the matching sees them, on both sides of a move.

import ./deck { Content, Slide }
import ./promises
import ./terms
import ./theme { Frame, Layout, Master, Role, Theme }

// One of a layout's placeholders, with the frame that it has or inherits.
pub data Slot { name: Str, role: Role, frame: Frame }

// One of the old layout's slots, and the use that a slide makes of it.
pub data Source { slot: Slot, has_chart: Bool, is_filled: Bool }

pub spec fn is_slot_of(slot: Slot, layout: Layout, master: Master) -> Bool {
  terms.role_and_frame_of(slot.name, layout, master) == (slot.role, slot.frame)
}

pub spec fn is_among(name: Text, sources: [Source]) -> Bool {
  any source in sources { source.slot.name == name }
}

pub fn slots_of(layout: Layout, master: Master) -> List<Slot> {
  claim every slot in result { is_slot_of(slot, layout, master) }
  claim every name, _ in layout.placeholders {
    any slot in result { slot.name == name }
  }

  layout.placeholders.map((name, placeholder) => Slot {
    name,
    role: placeholder.role,
    frame: placeholder.format(master).frame,
  })
}

// Each source is one of the slide's placeholders. Each shape that isn't loose has a source, which
// says what it holds.
pub spec fn are_sources_of(sources: [Source], slide: Slide, theme: Theme) -> Bool {
  layout = theme.layouts.get(slide.layout) else return false
  (every source in sources { is_slot_of(source.slot, layout, theme.master) })
    and if promises.slide_is_sound(slide, theme) {
      every shape in slide.shapes {
        if terms.place_of(shape) is some(name) {
          (any source in sources { source.slot.name == name }) and every source in sources {
            if source.slot.name == name { describes(source, shape.content) }
          }
        }
      }
    }
}

spec fn describes(source: Source, content: Content) -> Bool {
  source.has_chart == (content is :chart(_)) and source.is_filled == not terms.is_blank(content)
}

// Includes the placeholders that the slide leaves empty, since they're part of its design too.
pub fn sources_of(slide: Slide, theme: Theme) -> List<Source> {
  claim are_sources_of(result, slide, theme)

  var contents = Map<Text, read Content>()
  for at, shape in slide.shapes {
    invariant if promises.slide_is_sound(slide, theme) {
      every done in 0..at {
        if terms.place_of(slide.shapes[done]) is some(name) {
          contents.get(name) is some(held)
            and (held is :chart(_)) == (slide.shapes[done].content is :chart(_))
            and terms.is_blank(held) == terms.is_blank(slide.shapes[done].content)
        }
      }
    }

    if shape.placeholder_name() is some(name) { contents[name] = shape.content }
  }

  slots_of(slide.layout_in(theme), theme.master).map(slot => {
    content = contents.get(slot.name)
    Source {
      slot,
      has_chart: slot.role == :chart or content is some(:chart(_)),
      is_filled: content is some(held) and not held.is_blank(),
    }
  })
}
