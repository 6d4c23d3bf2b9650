// What follows from the rule in specs/pairing, and then the counting behind it.
part of pairing

// The strip never shows a pair that isn't one, or leaves two echoes apart that sound alike.
pub proof fn ticks_never_mislead(compared: Comparison) {
  spec hidden = compared.hidden_ticks()
  spec built = compared.built_ticks()
  claim every a in hidden {
    if a.is_paired {
      any b in built { b.is_paired and sound_alike(a.echo, b.echo) }
    }
  }

  claim every b in built {
    if b.is_paired {
      any a in hidden { a.is_paired and sound_alike(a.echo, b.echo) }
    }
  }

  claim every a in hidden {
    every b in built {
      a.is_paired or b.is_paired or not sound_alike(a.echo, b.echo)
    }
  }

  prove every i in 0..hidden.size {
    every j in 0..built.size {
      if not hidden[i].is_paired and not built[j].is_paired {
        not sound_alike(compared.hidden[i], compared.built[j])
      }
    }
  } by {
    leftovers_differ(compared.hidden, compared.built, compared.partners, i, j)
  }
}

// A stray is never closer to one of the hidden room's echoes than the echo that has paired with it.
pub proof fn the_closer_is_never_the_stray(compared: Comparison, wanted: Int, stray: Int) {
  require 0 <= wanted < compared.hidden.size, 0 <= stray < compared.built.size
  require not compared.built_ticks()[stray].is_paired
  require sound_alike(compared.hidden[wanted], compared.built[stray])
  claim compared.partners[wanted] is some(partner)
    and miss(compared.hidden[wanted], compared.built[partner])
      <= miss(compared.hidden[wanted], compared.built[stray])

  spec swapped = compared.partners.with_item_at(wanted, some(stray))
  prove is_pairing(compared.hidden, compared.built, swapped)
}

// Nobody is refused for building exactly the right thing.
pub proof fn same_echoes_pair(heard: [Echo]) {
  claim can_all_pair(heard, heard)

  spec partners = range_list(0, heard.size).map(i => some(i))
  prove is_pairing(heard, heard, partners) and pair_count(partners) == heard.size
}

// No echo is the partner of two, so there are as many partners as pairs.
proof fn partners_are_counted_once(hidden: [Echo], built: [Echo], partners: [Int?]) {
  require is_one_to_one(hidden, built, partners)
  claim range_list(0, built.size).count(j => partners.has(j)) == pair_count(partners)

  if partners.size > 0 {
    spec earlier = partners[..partners.size - 1]
    spec positions = range_list(0, built.size)
    partners_are_counted_once(hidden, built, earlier)
    if partners[earlier.size] is some(last) {
      count_differs_at(positions, last, j => partners.has(j), j => earlier.has(j))
    }
  }
}

// If two echoes that are left over sounded alike, pairing them would make a larger pairing.
proof fn leftovers_differ(hidden: [Echo], built: [Echo], partners: [Int?], i: Int, j: Int) {
  require is_largest_pairing(hidden, built, partners)
  require 0 <= i < hidden.size, 0 <= j < built.size, partners[i] is none, not partners.has(j)
  claim not sound_alike(hidden[i], built[j])

  spec larger = partners.with_item_at(i, some(j))
  prove pair_count(larger) == pair_count(partners) + 1
}
