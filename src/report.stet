// Words the list of slides that need attention.

import printf
import ./attention { Concern }
import ./deck { Deck, Slide }

const excerpt_bytes = 30

// A deck's text could otherwise forge a line of the report, or control the terminal.
fn quoted(text: Str) -> Text { "\"{printf.replace_control_chars(text)}\"" }

fn excerpt(text: Str) -> Text {
  line = text.words().list().join(" ")
  quoted(if line.size <= excerpt_bytes { line } else { line.first_bytes(excerpt_bytes) + "..." })
}

fn shape_label(slide: Slide, at: Int) -> Text {
  summary = match slide.shapes[at].content {
    :text(runs) => excerpt(runs.map(run => run.text).join(""))
    :chart(chart) => "{chart.kind.name} chart"
  }

  "shape {at + 1} ({summary})"
}

fn describe(concern: Concern, slide: Slide) -> Text {
  match concern {
    :unplaced(at) => "{shape_label(slide, at)} has no placeholder, and stays where it was"
    :role_changed(at, from, to) =>
      "{shape_label(slide, at)} went from a {from.name} placeholder to a {to.name} placeholder"
    :overlap(at, behind) => "{shape_label(slide, at)} now overlaps {shape_label(slide, behind)}"
    :low_contrast(at) => "{shape_label(slide, at)} is hard to read on its background"
    :text_overflows(at) => "{shape_label(slide, at)} may have more text than fits"
    :chart_shrank(at) => "{shape_label(slide, at)} has less than half the room that it had"
    :left_empty(name) => "placeholder {quoted(name)} is empty"
  }
}

pub fn report(before: Deck, after: Deck) -> Text {
  var text = "", flagged = 0
  for at, concerns in attention.review(before, after) {
    if concerns.is_empty() { continue }
    flagged += 1
    slide = after.slides[at]
    text.add("Slide {at + 1}: {quoted(before.slides[at].layout)} -> {quoted(slide.layout)}\n")
    for concern in concerns { text.add("  {describe(concern, slide)}\n") }
  }

  moved = after.slides.size.with_noun("slide", "slides")
  text + "Moved {moved}. {flagged.with_noun("needs", "need")} attention.\n"
}
