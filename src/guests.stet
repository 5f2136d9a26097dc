// The guest book. A name belongs to whoever holds the key that was given out with it.
import codec
import sha256
import server/store

pub const max_guests = 100_000
const name_bytes = ascii_set_where(c => c is 'a'..='z' | '0'..='9' | '-' | '_')

pub type Name = Text where 1 <= it.size <= 16 and it.bytes.all(byte => name_bytes.has(byte))

pub fn new_key() -> Text { codec.hex(Random.bytes(16)) }

data Guest { key_hash: [u8; 32] }

pub type GuestBook { guests: store.Table<Text, Guest> = store.Table(max_rows: max_guests) }
pub GuestBook is store.Tables

pub fn GuestBook.new() -> GuestBook { GuestBook {} }

pub fn GuestBook.has(self, name: Name) -> Bool { @guests.has(name) }

pub fn GuestBook.is_full(self) -> Bool {
  claim result == (@guests.size() >= 100_000)

  @guests.size() >= max_guests
}

pub type Signing = signed | taken | full

pub fn GuestBook.sign(edit self, name: Name, key: Str) -> Signing {
  // Asking for help or leaving never signs a name. An older wall may have these two already.
  proved require name != "help" and name != "quit"

  // A free name is signed just when the book has fewer than 100,000, and nothing else is added.
  spec is_signed = not (old self).has(name) and old @guests.size() < 100_000
  claim @has(name) == (is_signed or (old self).has(name))
  claim @guests.size() == old @guests.size() + Int(is_signed)
  claim (result is :signed) == is_signed and (result is :taken) == (old self).has(name)

  if @has(name) { return :taken }
  if @is_full() { return :full }
  @guests.insert(name, Guest { key_hash: sha256.sha256(key) })
  :signed
}

pub fn GuestBook.admits(self, name: Name, key: Str) -> Bool {
  claim result == (@guests.row(name)?.key_hash == some(sha256.sha256(key)))

  guest = @guests.get(name) else return false
  sha256.constant_time_eq(guest.key_hash, sha256.sha256(key))
}

// `before` has to be a copy from earlier in the same change.
pub fn GuestBook.keeps_all_of(self, before: GuestBook) -> Bool {
  @guests.all_old_rows(before.guests, _ => false)
}
