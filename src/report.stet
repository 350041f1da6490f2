// Words the list of slides that need attention.

import printf
import unicode
import ./attention { Concern }
import ./deck { Deck, Slide }
import ./promises
import ./reasons
import ./rules { Rules }

const excerpt_bytes = 30

// A deck's text could otherwise forge a line of the report, or control the terminal.
fn quoted(text: Str) -> Text { "\"{printf.replace_control_chars(text)}\"" }

fn excerpt(text: Str) -> Text {
  line = unicode.words(text).join(" ")
  quoted(if line.size <= excerpt_bytes { line } else { line.first_bytes(excerpt_bytes) + "..." })
}

fn shape_label(slide: Slide, at: Int) -> Text {
  summary = match slide.shapes[at].content {
    :text(runs) => excerpt(runs.map(run => run.text).join(""))
    :chart(chart) => "{chart.kind.name} chart"
  }

  "shape {at + 1} ({summary})"
}

fn describe(concern: Concern, slide: Slide) -> Text {
  match concern {
    :unplaced(at) => "{shape_label(slide, at)} has no placeholder, and stays where it was"
    :role_changed(at, from, to) =>
      "{shape_label(slide, at)} went from a {from.name} placeholder to a {to.name} placeholder"
    :overlap(at, behind) => "{shape_label(slide, at)} now overlaps {shape_label(slide, behind)}"
    :changed_places(at, earlier) =>
      "{shape_label(slide, at)} has changed places with {shape_label(slide, earlier)}"
    :left_behind(at, chart) =>
      "{shape_label(slide, at)} was left behind by {shape_label(slide, chart)}"
    :low_contrast(at) => "{shape_label(slide, at)} is hard to read on its background"
    :hidden_text_shows(at) => "{shape_label(slide, at)} has hidden text that now shows"
    :text_overflows(at) => "{shape_label(slide, at)} may have more text than fits"
    :chart_shrank(at) => "{shape_label(slide, at)} has less than half the room that it had"
    :left_empty(name) => "placeholder {quoted(name)} is empty"
  }
}

fn heading(at: Int, was: Slide, now: Slide) -> Text {
  "Slide {at + 1}: {quoted(was.layout)} -> {quoted(now.layout)}"
}

// A slide with concerns gets its heading, and then a line for each. Any other gets nothing.
spec fn entry(at: Int, was: Slide, now: Slide, concerns: [Concern]) -> [u8] {
  if concerns.is_empty() { return [] }
  heading(at, was, now).bytes + "\n".bytes + lines(concerns, now)
}

spec fn lines(concerns: [Concern], slide: Slide) -> [u8] {
  concerns.flat_map(concern => "  ".bytes + describe(concern, slide).bytes + "\n".bytes)
}

spec fn entries(before: Deck, after: Deck, review: [List<Concern>], count: Int) -> [u8] {
  require count <= min(review.size, min(before.slides.size, after.slides.size))

  range_list(0, count).flat_map(at => entry(at, before.slides[at], after.slides[at], review[at]))
}

spec fn last_line(moved: Int, listed: Int) -> [u8] {
  slides = if moved == 1 { " slide. " } else { " slides. " }
  need = if listed == 1 { " needs attention.\n" } else { " need attention.\n" }
  "Moved ".bytes
    + decimal_with_commas(moved)
    + slides.bytes
    + decimal_with_commas(listed)
    + need.bytes
}

spec fn lists(text: [u8], before: Deck, after: Deck, review: [List<Concern>]) -> Bool {
  listed = review.count(concerns => not concerns.is_empty())
  review.size == before.slides.size == after.slides.size
    and text == entries(before, after, review, review.size) + last_line(review.size, listed)
}

// The text has each slide's true concerns, then the right counts, and nothing else. The wording of
// a heading and of a concern is only tested. This is `opaque` because `move_file`'s proof only
// passes it on, and reaches its limit if it searches inside.
pub spec fn is_report_of(text: [u8], before: Deck, after: Deck, rules: Rules) -> Bool {
  opaque

  any review: List<List<Concern>> {
    reasons.is_review_of(review, before, after, rules) and lists(text, before, after, review)
  }
}

pub fn report(before: Deck, after: Deck, rules: Rules = Rules {}) -> Text {
  claim if promises.are_comparable(before, after) { is_report_of(result, before, after, rules) }

  var text = "", flagged = 0
  review = attention.review(before, after, rules)
  for at, concerns in review {
    invariant text == entries(before, after, review, at)
    invariant flagged == review[..at].count(each => not each.is_empty())

    if concerns.is_empty() { continue }
    flagged += 1
    slide = after.slides[at]
    text.add("{heading(at, before.slides[at], slide)}\n")
    spec start = text
    for index, concern in concerns {
      invariant text == start + lines(concerns[..index], slide)

      text.add("  {describe(concern, slide)}\n")
    }
  }

  moved = after.slides.size.with_noun("slide", "slides")
  text.add("Moved {moved}. {flagged.with_noun("needs", "need")} attention.\n")
  prove lists(text, before, after, review)
  text
}
