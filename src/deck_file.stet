// The binary file: a signature, a version, the deck's bytes, and a CRC-32 of all of those.

import bytes
import crc
import ./deck { Deck, Flaw }
import ./promises

const signature: [u8] = "DECK"
const version: u8 = 1
const header_size = 5
const checksum_size = 4

pub table Unreadable | message: LogLine {
  not_a_deck         | "this isn't a deck"
  unknown_version    | "this deck is in another version of the format"
  damaged            | "this deck is damaged"
}

spec fn is_intact(file: [u8]) -> Bool {
  end = file.size - checksum_size
  end >= header_size
    and file.starts_with(signature)
    and file[signature.size] == version
    and file.le32(end) == crc.crc32_of(0, file[..end])
}

pub spec fn is_file_of(file: [u8], deck: Deck) -> Bool {
  is_intact(file) and bytes.spells(file[header_size..file.size - checksum_size], deck)
}

pub fn encode(deck: Deck) -> List<u8> {
  claim is_file_of(result, deck)

  var file = copy signature
  file.push(version)
  bytes.encode_to(deck, edit file)
  file.put_le32(crc.crc32(0, file))
  file
}

// Returns a deck that has passed `Deck.check`.
pub fn decode(file: [u8]) -> Deck {
  // What `encode` wrote reads back, unless it has a flaw.
  claim every written: Deck {
    if is_file_of(file, written) {
      if promises.is_sound(written) { succeeds and identical(result, written) } else { fails Flaw }
    }
  }

  claim if succeeds { is_intact(file) and promises.is_sound(result) }

  proof maps_go_by_entries()
  if not file.starts_with(signature) { fail Unreadable.not_a_deck }
  if file.size < header_size + checksum_size { fail Unreadable.damaged }
  if file[signature.size] != version { fail Unreadable.unknown_version }

  end = file.size - checksum_size
  if file.le32(end) != crc.crc32(0, file[..end]) { fail Unreadable.damaged }
  deck = bytes.try_decode<Deck>(file[header_size..end]) else fail Unreadable.damaged
  deck.check()
  deck
}
