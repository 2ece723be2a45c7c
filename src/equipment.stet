// What the hub tells us about a device when it registers one.

const id_characters = ascii_set_where(c => c is 'a'..='z' | '0'..='9' | '-')

pub type Id = Text where is_id(it)
pub type Kind = probe | pump
pub type Port = u16 where it >= 1

pub data Equipment { id: Id, kind: Kind, address: [u8; 4], port: Port }

fn is_id(text: Str) -> Bool {
  1 <= text.size <= 40
    and text.bytes.all(c => id_characters.has(c))
    and not text.starts_with("-")
    and not text.ends_with("-")
}
