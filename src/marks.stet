// Each start of the server has its own mark. After a restore, an id may mean a different change
// than it did, so a client says which history its id is from by naming the start that showed it.
import codec

pub type Mark = Text where it.size == 16 and it.bytes.all(byte => byte is '0'..='9' | 'a'..='f')

// Counts the starts that the data descends from, the first being 1. Changes that were saved before
// there were marks belong to start 0.
pub type Start = u32

// It's random, since two starts from one backup have nothing else to tell them apart.
pub fn draw() -> Mark {
  Mark.of(codec.hex(Random.bytes(8))) else panic("8 bytes are 16 hex digits")
}
