// Shares out a cost in proportion, exactly to the fils.
part proofs/shares

import ./money { Aed, Amount }

// How far `share` falls short of `cost * part / whole`, in `whole`ths of a fils.
spec fn loss(share: Aed, cost: Aed, part: Int, whole: Int) -> Int {
  cost.units * part - share.units * whole
}

// Whether each share is less than a fils away from its exact part of the cost.
spec fn are_in_proportion(shares: [Aed], cost: Aed, parts: [Int]) -> Bool {
  whole = parts.sum()
  shares.size == parts.size
    and every i, part in parts { -whole < loss(shares[i], cost, part, whole) < whole }
}

// Whether no fils has gone to a share while another would lose more without it, or an earlier one
// as much.
spec fn are_rounded_fairly(shares: [Aed], cost: Aed, parts: [Int]) -> Bool {
  whole = parts.sum()
  shares.size == parts.size and every later in 0..parts.size {
    every earlier in 0..later {
      -whole
        <= loss(shares[earlier], cost, parts[earlier], whole)
          - loss(shares[later], cost, parts[later], whole)
        < whole
    }
  }
}

pub spec fn are_fair(shares: [Aed], cost: Aed, parts: [Int]) -> Bool {
  if parts.sum() == 0 {
    return cost == 0 and shares.size == parts.size and every share in shares { share == 0 }
  }

  are_in_proportion(shares, cost, parts) and are_rounded_fairly(shares, cost, parts)
}

// The fils that rounding leaves over go to the shares that lost the most by it. That's also what
// `split_by_weights` does, but its claims don't say who gets them.
pub fn spread(cost: Amount, parts: [Int]) -> List<Aed> {
  require every part in parts { part >= 0 }
  proved require cost == 0 or parts.sum() > 0
  proved require parts.sum() <= Int.max_value()
  claim result.size == parts.size and result.sum(share => share.units) == cost.units
  claim every share in result { 0 <= share <= cost }
  claim are_fair(result, cost, parts)
  claim every i, part in parts {
    if part == 0 { result[i] == 0 }
  }

  whole = parts.sum()
  if whole == 0 { return List.filled(parts.size, Aed(0)) }
  var shares = parts.map(part => Aed.units(Int(i128(cost.units) * part / whole)))
  var losses = parts.map(part => Int(i128(cost.units) * part % whole))
  spare = cost.units - shares.sum(share => share.units)
  prove losses.sum() == spare * whole by { losses_add_up(losses, shares, cost, parts, whole) }
  for given in 0..spare {
    invariant every i, part in parts { losses[i] == loss(shares[i], cost, part, whole) }
    invariant shares.sum(share => share.units) == cost.units - spare + given
    invariant losses.sum() == (spare - given) * whole
    invariant every share in shares { share >= 0 }
    invariant are_fair(shares, cost, parts)

    neediest = losses.find_max_by(lost => lost) else panic("there's a part")
    prove losses[neediest] > 0
    shares[neediest] += 0.01
    losses[neediest] -= whole
  }

  shares
}
