// The binary file: a signature, a version, the deck's bytes, and a CRC-32 of all of those.

import bytes
import crc
import ./deck { Deck }

const signature: [u8] = "DECK"
const version: u8 = 1
const header_size = 5
const checksum_size = 4

pub table Unreadable | message: LogLine {
  not_a_deck         | "this isn't a deck"
  unknown_version    | "this deck is in another version of the format"
  damaged            | "this deck is damaged"
}

pub fn encode(deck: Deck) -> List<u8> {
  var file = copy signature
  file.push(version)
  bytes.encode_to(deck, edit file)
  file.put_le32(crc.crc32(0, file))
  file
}

// Returns a deck that has passed `Deck.check`.
pub fn decode(file: [u8]) -> Deck {
  if not file.starts_with(signature) { fail Unreadable.not_a_deck }
  if file.size < header_size + checksum_size { fail Unreadable.damaged }
  if file[signature.size] != version { fail Unreadable.unknown_version }

  end = file.size - checksum_size
  if file.le32(end) != crc.crc32(0, file[..end]) { fail Unreadable.damaged }
  deck = bytes.try_decode<Deck>(file[header_size..end]) else fail Unreadable.damaged
  deck.check()
  deck
}
