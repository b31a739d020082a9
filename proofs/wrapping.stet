// Lemmas on wrapping arithmetic, which show that the hash in chains.stet can be undone.

// Multiplying by a number that has an inverse loses none of a product's low bits.
pub proof fn hash_is_undone(n: u64, stride: u64, undo: u64, offset: u64, size: Size) {
  spec mask = u64(size - 1)

  require size.is_power_of_two(), n < size, stride *% undo == 1

  claim ((((n *% stride +% offset) & mask) -% offset) *% undo) & mask == n

  hash = (n *% stride +% offset) & mask
  prove (hash -% offset) & mask == (n *% stride) & mask by bits
  high_bits_are_ignored(hash -% offset, undo, size)
  high_bits_are_ignored(n *% stride, undo, size)
  product_regroups(n, stride, undo)
}

// Whether a guess at an odd number's inverse is right in as many bits as it should be after some
// rounds of Newton's method.
pub spec fn is_near_inverse(odd: u64, guess: u64, rounds: Int) -> Bool {
  modulus = match rounds {
    0 => 1 << 2
    1 => 1 << 4
    2 => 1 << 8
    3 => 1 << 16
    4 => 1 << 32
    else => 1 << 64
  }

  (odd *% guess) % modulus == 1
}

pub proof fn newton_doubles_the_bits(odd: u64, guess: u64, rounds: Int) {
  require 0 <= rounds < 5
  claim if is_near_inverse(odd, guess, rounds) {
    is_near_inverse(odd, guess *% (2 -% odd *% guess), rounds + 1)
  }

  product_regroups(odd, guess, 2 -% odd *% guess)
}

proof fn product_regroups(a: u64, b: u64, c: u64) { claim (a *% b) *% c == a *% (b *% c) }

proof fn high_bits_are_ignored(a: u64, b: u64, size: Size) {
  spec mask = u64(size - 1)

  require size.is_power_of_two()

  claim ((a & mask) *% b) & mask == (a *% b) & mask

  masked_product(a & mask, b, size)
  masked_product(a, b, size)
  mask_is_remainder(a, size)
  factor_reduces(Int(a), Int(b), size)
}

proof fn mask_is_remainder(n: u64, size: Size) {
  require size.is_power_of_two()
  claim n & u64(size - 1) == Int(n) % size
}

proof fn masked_product(a: u64, b: u64, size: Size) {
  require size.is_power_of_two()
  claim (a *% b) & u64(size - 1) == (Int(a) * Int(b)) % size

  mask_is_remainder(a *% b, size)
}

proof fn factor_reduces(a: Int, b: Int, size: Int) {
  require a >= 0, b >= 0, size > 0
  claim (a % size * b) % size == (a * b) % size
}
