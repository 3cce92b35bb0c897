// Why flipping a key's bits changes just one height.
part of keys

proof fn carries(height: u8, changed: u8, highest: Int, plane_count: PlaneCount) {
  require changed < 1 << plane_count and height < 1 << plane_count
  require (changed == height + 1 and highest == (~height).trailing_zeros())
    or (changed == height - 1 and highest == height.trailing_zeros())
  claim 0 <= highest < plane_count
  claim every plane in 0..8 {
    (has_bit(changed, plane) != has_bit(height, plane)) == (plane <= highest)
  }
}

spec fn differ_up_to(a: Planes, b: Planes, column: Int, highest: Int) -> Bool {
  every plane in 0..8 {
    every other in 0..64 {
      (has_bit(a.words[plane], other) != has_bit(b.words[plane], other))
        == (other == column and plane <= highest)
    }
  }
}

proof fn flips_planes<k>(
  packer: Packer<k>,
  key: Key<k>,
  next: Key<k>,
  flips: Key<k>,
  a: Planes,
  b: Planes,
  column: Int,
  highest: Int,
) {
  require packer.unpacks(key, a),
    packer.unpacks(next, b),
    highest < packer.target.count,
    column < packer.column_count
  require marks(flips, packer.column_count, column, highest + 1)
  require every at: Int {
    if at >= robot_bits {
      have_bit(next, at) == (have_bit(key, at) != have_bit(flips, at))
    }
  }

  claim differ_up_to(a, b, column, highest)
}

proof fn flips_height(a: Planes, b: Planes, column: Int, height: u8, changed: u8, highest: Int) {
  require differ_up_to(a, b, column, highest), 0 <= column < 64, a.height(column) == height
  require every plane in 0..8 {
    (has_bit(changed, plane) != has_bit(height, plane)) == (plane <= highest)
  }

  claim b.height(column) == changed by {
    height_has_bits(a, column, height)
    height_has_bits(b, column, changed)
  }

  claim every other in 0..64 { other == column or b.height(other) == a.height(other) }
}
