// MD5 (RFC 1321), which is the checksum that dpkg records. It shows accidents, but not forgeries.

const block_size = 64

const sines: List<u32> = List.filled_by(64, step => {
  u32((F64(step + 1).sin().abs() * 4_294_967_296.0).floor().to_int() else panic("a sine is finite"))
})

// `pending` is the start of a block.
pub type Hasher {
  state: [u32; 4] = [0x6745_2301, 0xefcd_ab89, 0x98ba_dcfe, 0x1032_5476],
  pending: List<u8> = [],
  size: u64 = 0,
}

pub fn Hasher.new() -> Hasher { Hasher {} }

pub fn Hasher.add(edit self, bytes: [u8]) {
  @size += u64(bytes.size)
  @pending.extend(bytes)
  whole = @pending.size - @pending.size % block_size
  for block in @pending[..whole].chunks(block_size) { @state = compress(@state, block) }
  @pending.remove_range(0, whole)
}

pub fn Hasher.finish(take self) -> List<u8> {
  bits = @size *% 8  // The standard keeps only the low 64 bits.
  var padding: List<u8> = [0x80]
  padding.grow_by((55 - @pending.size).floor_mod(block_size), 0)
  padding.put_le64(bits)
  @add(padding)

  var digest = List<u8>()
  for word in @state { digest.put_le32(word) }
  digest
}

fn compress(state: [u32; 4], block: [u8]) -> [u32; 4] {
  var words = [u32(0); 16]
  for at in 0..16 {
    words[at] = block.le32(at * 4) else panic("a block has 64 bytes")
  }

  var a = state[0], b = state[1], c = state[2], d = state[3]
  for at in 0..16 by 4 {
    a = mix(a, b, (b & c) | (~b & d), words[at], at, 7)
    d = mix(d, a, (a & b) | (~a & c), words[at + 1], at + 1, 12)
    c = mix(c, d, (d & a) | (~d & b), words[at + 2], at + 2, 17)
    b = mix(b, c, (c & d) | (~c & a), words[at + 3], at + 3, 22)
  }

  for at in 16..32 by 4 {
    a = mix(a, b, (b & d) | (c & ~d), words[(5 * at + 1) % 16], at, 5)
    d = mix(d, a, (a & c) | (b & ~c), words[(5 * at + 6) % 16], at + 1, 9)
    c = mix(c, d, (d & b) | (a & ~b), words[(5 * at + 11) % 16], at + 2, 14)
    b = mix(b, c, (c & a) | (d & ~a), words[(5 * at) % 16], at + 3, 20)
  }

  for at in 32..48 by 4 {
    a = mix(a, b, b ^ c ^ d, words[(3 * at + 5) % 16], at, 4)
    d = mix(d, a, a ^ b ^ c, words[(3 * at + 8) % 16], at + 1, 11)
    c = mix(c, d, d ^ a ^ b, words[(3 * at + 11) % 16], at + 2, 16)
    b = mix(b, c, c ^ d ^ a, words[(3 * at + 14) % 16], at + 3, 23)
  }

  for at in 48..64 by 4 {
    a = mix(a, b, c ^ (b | ~d), words[(7 * at) % 16], at, 6)
    d = mix(d, a, b ^ (a | ~c), words[(7 * at + 7) % 16], at + 1, 10)
    c = mix(c, d, a ^ (d | ~b), words[(7 * at + 14) % 16], at + 2, 15)
    b = mix(b, c, d ^ (c | ~a), words[(7 * at + 5) % 16], at + 3, 21)
  }

  [state[0] +% a, state[1] +% b, state[2] +% c, state[3] +% d]
}

inline fn mix(target: u32, next: u32, blend: u32, word: u32, step: Int, shift: Int) -> u32 {
  next +% (target +% word +% sines[step] +% blend).rotate_left(shift)
}
