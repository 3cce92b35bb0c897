// Why adding a state leaves the others in their families.
part of families

proof fn adds_state(before: Block, after: Block, place: Int, family_count: Int, is_start: Bool) {
  require before.ends_at(place, family_count), after.earlier_families == before.earlier_families
  require after.starts == if is_start { before.starts | (u64(1) <<% place) } else { before.starts }
  claim after.family(place) == family_count + Int(is_start) - 1 by { cases place }
  claim place == 63 or after.ends_at(place + 1, family_count + Int(is_start)) by {
    counts_new_bit(before.starts, place)
  }

  claim every earlier in 0..place { after.family(earlier) == before.family(earlier) } by {
    prove after.starts <<% (63 - earlier) == before.starts <<% (63 - earlier)
  }
}

proof fn counts_new_bit(word: u64, place: Int) {
  require 0 <= place < 64, word >> place == 0
  claim (word | (u64(1) <<% place)).count_ones() == word.count_ones() + 1 by bits
}
