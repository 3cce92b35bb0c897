// Lemmas about planes.
part of word_site

pub proof fn height_fits(planes: Planes, column: Int) {
  require planes.fit()
  claim every count in planes.count..9 {
    height_in(planes.words, count, column) == height_in(planes.words, planes.count, column)
  }

  claim planes.height(column) < 1 << planes.count
}

pub proof fn height_has_bits(planes: Planes, column: Int, height: u8) {
  claim (planes.height(column) == height) == every plane in 0..8 {
    has_bit(planes.words[plane], column) == has_bit(height, plane)
  }

  low_planes_have_bits(planes.words, 8, column, height)
}

proof fn low_planes_have_bits(words: [u64; 8], count: Int, column: Int, height: u8) {
  require 0 <= count <= 8
  claim (height_in(words, count, column) == height % (1 << count))
    == every plane in 0..count { has_bit(words[plane], column) == has_bit(height, plane) }

  if count > 0 {
    low_planes_have_bits(words, count - 1, column, height)
    top = 1 << (count - 1)
    prove height % (1 << count)
        == height % top + if has_bit(height, count - 1) { top } else { 0 } by {
      cases count
    }
  }
}
