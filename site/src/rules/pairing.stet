// Comparing what two rooms give back from one spot. This has the code that runs. The rule that it
// must meet is in specs/pairing, and what follows from that is in proofs/pairing.
import ./echoes { Echo }

part specs/pairing
part proofs/pairing

// Two echoes sound alike if they're within this many centimeters, and this many degrees.
pub const distance_tolerance = 30
pub const side_tolerance = 10

pub fn sound_alike(a: Echo, b: Echo) -> Bool {
  claim result == (-30 <= a.distance - b.distance <= 30 and -10 <= a.side - b.side <= 10)

  (Int(a.distance) - b.distance).abs() <= distance_tolerance
    and (Int(a.side) - b.side).abs() <= side_tolerance
}

// Pairs as many echoes as can be paired, as closely as they can be. Giving each its nearest partner
// wouldn't do, since that may take the only one that suits another.
fn pair_up(hidden: [Echo], built: [Echo]) -> List<Int?> {
  claim is_best_pairing(hidden, built, result)

  best_completion(hidden, built, [])
}

// A room has only a few echoes, and few of them sound alike, so this tries every choice.
fn best_completion(hidden: [Echo], built: [Echo], chosen: [Int?]) -> List<Int?> {
  proved require is_one_to_one(hidden, built, chosen)
  claim never panics except ["deep recursion"]
  claim terminates
  claim is_pairing(hidden, built, result)
  claim every rival: List<Int?> {
    if is_pairing(hidden, built, rival) and rival[..chosen.size] == chosen {
      is_as_good(hidden, built, result, rival)
    }
  }

  decreases hidden.size - chosen.size

  next = hidden.get(chosen.size) else return chosen
  var best = best_completion(hidden, built, chosen + [none])
  for j, echo in built {
    invariant is_pairing(hidden, built, best)
    invariant every rival: List<Int?> {
      if is_pairing(hidden, built, rival)
          and rival[..chosen.size] == chosen
          and (rival[chosen.size] else -1) < j {
        is_as_good(hidden, built, best, rival)
      }
    }

    if chosen.has(j) or not sound_alike(next, echo) { continue }
    tried = best_completion(hidden, built, chosen + [some(j)])
    if is_as_good(hidden, built, tried, best) { best = tried }
  }

  best
}

// More pairs come before closer ones.
fn is_as_good(hidden: [Echo], built: [Echo], partners: [Int?], rival: [Int?]) -> Bool {
  proved require is_pairing(hidden, built, partners) and is_pairing(hidden, built, rival)

  if pair_count(partners) != pair_count(rival) { return pair_count(partners) > pair_count(rival) }
  total_miss(hidden, built, partners) <= total_miss(hidden, built, rival)
}

pub fn pair_count(partners: [Int?]) -> Int { partners.count(partner => partner is not none) }

fn total_miss(hidden: [Echo], built: [Echo], partners: [Int?]) -> Int {
  proved require is_pairing(hidden, built, partners)

  List
    .filled_by(hidden.size, i => if partners[i] is some(j) { miss(hidden[i], built[j]) } else { 0 })
    .sum()
}

// How far one echo is from another, in centimeters, with each degree counted as 3.
fn miss(a: Echo, b: Echo) -> Int {
  (Int(a.distance) - b.distance).abs() + 3 * (Int(a.side) - b.side).abs()
}

// Every count, tick and hint is read from `partners`.
pub type Comparison {
  pub readonly hidden: List<Echo>,
  pub readonly built: List<Echo>,
  partners: List<Int?>,
}
  claim is_best_pairing(@hidden, @built, @partners)

pub fn compare(hidden: [Echo], built: [Echo]) -> Comparison {
  claim result.hidden == hidden and result.built == built
  claim result.is_match() == can_all_pair(hidden, built)

  Comparison { hidden, built, partners: pair_up(hidden, built) }
}

pub fn Comparison.paired(self) -> Int {
  // That many pairs can be made, and no more.
  claim any partners: List<Int?> {
    is_largest_pairing(@hidden, @built, partners) and pair_count(partners) == result
  }

  claim result == @hidden_ticks().count(tick => tick.is_paired)
  claim result == @built_ticks().count(tick => tick.is_paired)

  proof partners_are_counted_once(@hidden, @built, @partners)
  pair_count(@partners)
}

// How many of the player's echoes have no partner.
pub fn Comparison.strays(self) -> Int {
  claim result == @built_ticks().count(tick => not tick.is_paired)

  @built.size - @paired()
}

pub fn Comparison.is_match(self) -> Bool {
  claim result == can_all_pair(@hidden, @built)
  claim result
    == ((every tick in @hidden_ticks() { tick.is_paired })
      and (every tick in @built_ticks() { tick.is_paired }))

  @paired() == @hidden.size and @strays() == 0
}

// An echo as the strip shows it.
pub data Tick { echo: Echo, is_paired: Bool }

pub fn Comparison.hidden_ticks(self) -> List<Tick> {
  claim result.size == @hidden.size
  claim every i, tick in result {
    tick.echo == @hidden[i] and tick.is_paired == (@partners[i] is not none)
  }

  List.filled_by(@hidden.size, i => Tick { echo: @hidden[i], is_paired: @partners[i] is not none })
}

pub fn Comparison.built_ticks(self) -> List<Tick> {
  claim result.size == @built.size
  claim every j, tick in result {
    tick.echo == @built[j] and tick.is_paired == @partners.has(j)
  }

  List.filled_by(@built.size, j => Tick { echo: @built[j], is_paired: @partners.has(j) })
}
