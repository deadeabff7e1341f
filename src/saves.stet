// What a save holds: a line that says what it is, a checksum of the rest, and the whole game.
import bytes
import crc
import ./game { Game }

const heading = "Mittens Off save\n"

// A save has a few thousand bytes, so a file that's far larger needn't be read to be refused.
pub const max_bytes = 65_536

pub table Unreadable | message: LogLine {
  not_a_save         | "this isn't a save"
  damaged            | "this save is damaged"
}

pub fn encode(game: Game) -> List<u8> {
  body = bytes.encode(game)
  concat([heading, crc.crc32(0, body).be_bytes(), body])
}

pub fn decode(saved: [u8]) -> Game {
  claim if succeeds { result.is_in_step() and not result.is_over() }

  rest = saved.strip_prefix(heading) else fail Unreadable.not_a_save
  checksum = rest.be32(0) else fail Unreadable.damaged
  body = rest[4..]
  if crc.crc32(0, body) != checksum { fail Unreadable.damaged }
  game = bytes.try_decode<Game>(body) else fail Unreadable.damaged
  if game.is_over() or not game.is_in_step() { fail Unreadable.damaged }
  game
}
