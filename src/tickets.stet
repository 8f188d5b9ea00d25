// A ticket is the secret with which a caller comes back to their story. The story is filed under a
// reference, which is a hash of the ticket, so neither a clerk nor the disk can give the ticket
// away.
import codec
import sha256

pub type Reference = distinct Text

pub fn new_ticket() -> Text { codec.hex(Random.bytes(16)) }

pub fn reference_for(ticket: Str) -> Reference { Reference(codec.hex(sha256.sha256(ticket)[..16])) }

pub fn parse_reference(text: Str) -> Reference? {
  if codec.from_hex(text)?.size == 16 { Reference(text.lower_ascii()) } else { none }
}
