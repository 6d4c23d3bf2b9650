// The rule that a pairing must meet. None of this runs. It's what the claims in pairing are stated
// in, so it's kept apart from the search, however much is_best_pairing looks like is_as_good.
part of pairing

// For each of the hidden room's first few echoes, `partners` has the position of one of the
// player's that sounds like it, or none. No echo is the partner of two.
spec fn is_one_to_one(hidden: [Echo], built: [Echo], partners: [Int?]) -> Bool {
  partners.size <= hidden.size and every i in 0..partners.size {
    if partners[i] is some(j) {
      0 <= j < built.size
        and sound_alike(hidden[i], built[j])
        and every earlier in 0..i { partners[earlier] != partners[i] }
    }
  }
}

pub spec fn is_pairing(hidden: [Echo], built: [Echo], partners: [Int?]) -> Bool {
  partners.size == hidden.size and is_one_to_one(hidden, built, partners)
}

pub spec fn is_largest_pairing(hidden: [Echo], built: [Echo], partners: [Int?]) -> Bool {
  is_pairing(hidden, built, partners) and every rival: List<Int?> {
    if is_pairing(hidden, built, rival) { pair_count(rival) <= pair_count(partners) }
  }
}

// Of the ways to make the most pairs, none has less miss in all.
spec fn is_best_pairing(hidden: [Echo], built: [Echo], partners: [Int?]) -> Bool {
  is_largest_pairing(hidden, built, partners) and every rival: List<Int?> {
    if is_pairing(hidden, built, rival) and pair_count(rival) == pair_count(partners) {
      total_miss(hidden, built, partners) <= total_miss(hidden, built, rival)
    }
  }
}

// Whether every echo of each room can have a partner of its own in the other.
pub spec fn can_all_pair(hidden: [Echo], built: [Echo]) -> Bool {
  hidden.size == built.size and any partners: List<Int?> {
    is_pairing(hidden, built, partners) and pair_count(partners) == hidden.size
  }
}
