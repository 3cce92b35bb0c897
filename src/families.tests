test "each state has the parent that it was added with" (runs: List<(Bool, u8)>) {
  var families = Families.new(), parents = List<u32>()
  for (parent, length) in runs {
    for _ in 0..length % 100 {
      expect families.add(u32(Int(parent))) == (parents.last() != u32(Int(parent)))
      parents.push(u32(Int(parent)))
    }
  }

  for id, parent in parents { expect families.parent(u32(id)) == parent }
}
