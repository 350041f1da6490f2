import json
import ./deck { Slide }
import ./drawn { DrawnDeck }
import ./fixtures { layout_with, left, loose_shape, sales_chart, shape_in, theme_with, top, words }

fn sample_deck() -> Deck {
  Deck {
    theme: theme_with("Arial", [("Main", layout_with([("title", :title, top)]))]),
    slides: [
      Slide {
        layout: "Main",
        shapes: [shape_in("title", words("Größe\n売上")), loose_shape(left, sales_chart())],
        notes: "Pause here",
      },
    ],
  }
}

test "a deck reads back as it was written" { expect decode(encode(sample_deck())) == sample_deck() }

test "any deck reads back, from its bytes and from its JSON" (drawn: DrawnDeck) {
  deck = drawn.deck()
  expect decode(encode(deck)) == deck
  expect encode(json.decode_strict<Deck>(json.encode(deck))) == encode(deck)
}

// The first release packed this. Don't pack it again, since a round trip can't notice a change that
// makes people's saved decks read differently.
const old_file: [u8] = embed "../golden/version-1.deck"
const old_json: [u8] = embed "../golden/version-1.json"

test "a deck that was saved earlier still means the same" {
  expect decode(old_file) == json.decode_strict<Deck>(old_json)
}

test "a file with any one byte changed is refused" {
  file = encode(sample_deck())
  for at in 0..file.size {
    var changed = copy file
    changed[at] ^= 0x10
    match at {
      0..=3 => expect decode(changed) fails Unreadable.not_a_deck
      4 => expect decode(changed) fails Unreadable.unknown_version
      else => expect decode(changed) fails Unreadable.damaged
    }
  }
}

test "a file that's cut short or has more at its end is refused" {
  file = encode(sample_deck())
  for size in 0..4 { expect decode(file[..size]) fails Unreadable.not_a_deck }
  for size in 4..file.size { expect decode(file[..size]) fails Unreadable.damaged }
  expect decode(file + [0]) fails Unreadable.damaged
}

test "a right checksum doesn't let a wrong deck through" {
  var file = concat(["DECK", [1], "nonsense"])
  file.put_le32(crc.crc32(0, file))
  expect decode(file) fails Unreadable.damaged

  var deck = sample_deck()
  deck.slides[0].layout = "Gone"
  expect decode(encode(deck)) fails Flaw { slide_number: 1, problem: :no_such_layout("Gone") }
}
