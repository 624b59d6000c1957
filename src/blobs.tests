// Builds blobs for the tests, from README.md's description and with none of the parser's code.

// CRC-32, a bit at a time.
fn plain_crc32(bytes: [u8]) -> u32 {
  var register: u32 = 0xffff_ffff
  for byte in bytes {
    register ^= u32(byte)
    for _ in 0..8 {
      register = if (register & 1) == 1 { (register >> 1) ^ 0xedb8_8320 } else { register >> 1 }
    }
  }

  ~register
}

expect plain_crc32("123456789") == 0xcbf4_3926

pub fn header(type_byte: u8, tag: u16, length: Int, checksum: u32 = 0) -> List<u8> {
  concat([[type_byte], tag.le_bytes(), u32(length).le_bytes(), checksum.le_bytes()])
}

fn record(type_byte: u8, tag: u16, payload: [u8]) -> List<u8> {
  checksum = plain_crc32(concat([header(type_byte, tag, payload.size), payload]))
  concat([header(type_byte, tag, payload.size, checksum), payload])
}

pub fn value(tag: u16, payload: [u8]) -> List<u8> { record('V', tag, payload) }

pub fn group(tag: u16, parts: [[u8]]) -> List<u8> { record('G', tag, concat(parts)) }

pub fn padding(size: Size, byte: u8 = 0xff) -> List<u8> { List.filled(size, byte) }

// Returns a value inside groups, with `levels` records in all.
pub fn nested(levels: Int) -> List<u8> {
  var blob = value(0, "")
  for _ in 1..levels { blob = group(0, [blob]) }
  blob
}

pub fn flipped(blob: [u8], at: Int, bits: u8 = 1) -> List<u8> {
  var damaged = copy blob
  damaged[at] ^= bits
  damaged
}

// A plan for a well-formed blob, for tests to generate. There are few tags, so that they repeat.
pub type Tag = u16 where it <= 2
pub type Plan = value(Tag, List<u8>) | group(Tag, List<Plan>) | zero | erased

pub fn built(plans: [Plan]) -> List<u8> {
  var blob = List<u8>()
  for plan in plans {
    match plan {
      :value(tag, payload) => blob.extend(value(tag, payload))
      :group(tag, children) => blob.extend(group(tag, [built(children)]))
      :zero => blob.push(0x00)
      :erased => blob.push(0xff)
    }
  }

  blob
}

// A plan for a blob that may have any kind of fault, at any level.
pub type RoughPlan =
  | sound(Plan)
  | group(Tag, List<RoughPlan>)
  | stale(Tag)
  | overrun(Tag)
  | cut_header
  | junk
  | too_deep

pub fn roughly_built(plans: [RoughPlan]) -> List<u8> {
  plans.flat_map(plan => match plan {
    :sound(sound) => built([sound])
    :group(tag, children) => group(tag, [roughly_built(children)])
    :stale(tag) => flipped(value(tag, "a"), 11)
    :overrun(tag) => header('V', tag, 0xffff_ffff)
    :cut_header => concat(["V"])
    :junk => concat(["?"])
    :too_deep => nested(33)
  })
}
