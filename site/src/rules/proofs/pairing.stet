// The counting behind what a comparison shows.
part of pairing

// No echo is the partner of two, so there are as many partners as pairs.
proof fn partners_are_counted_once(hidden: [Echo], built: [Echo], partners: [Int?]) {
  require is_one_to_one(hidden, built, partners)
  claim range_list(0, built.size).count(j => partners.has(j)) == pair_count(partners)

  if partners.size > 0 {
    spec earlier = partners[..partners.size - 1]
    spec positions = range_list(0, built.size)
    partners_are_counted_once(hidden, built, earlier)
    if partners[earlier.size] is some(last) {
      count_differs_at(positions, last, j => partners.has(j), j => earlier.has(j))
    }
  }
}

// If two echoes that are left over sounded alike, pairing them would make a larger pairing.
proof fn leftovers_differ(hidden: [Echo], built: [Echo], partners: [Int?], i: Int, j: Int) {
  require is_largest_pairing(hidden, built, partners)
  require 0 <= i < hidden.size, 0 <= j < built.size, partners[i] is none, not partners.has(j)
  claim not sound_alike(hidden[i], built[j])

  spec larger = partners.with_item_at(i, some(j))
  prove pair_count(larger) == pair_count(partners) + 1
}
