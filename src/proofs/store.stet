// How a key's bytes make up its words.
part of store

spec fn masked(byte: u8, mask: u8) -> u8 {
  claim if mask == 0 { result == 0 }
  claim if mask == 255 { result == byte }

  mask & byte
}

proof fn fits_masks<k>(key: Key<k>, masks: Key<k>) {
  require every at in 0..8 * k { byte_of(key, at) == 0 or byte_of(masks, at) == 255 }
  claim every i in 0..k { key[i] & ~masks[i] == 0 } by {
    bytes_of_word(key, i)
    fits_mask(key[i], masks[i])
  }
}

proof fn fits_mask(word: u64, mask: u64) {
  require every j in 0..8 {
    u8.wrap(word >> (8 * j)) == 0 or u8.wrap(mask >> (8 * j)) == 255
  }

  claim word & ~mask == 0 by bits
}

proof fn bytes_of_word<k>(key: Key<k>, i: Int) {
  require 0 <= i < k
  claim every j in 0..8 { u8.wrap(key[i] >> (8 * j)) == byte_of(key, 8 * i + j) }
}
