// Lemmas about sharing a cost.
part of shares

proof fn losses_add_up(losses: [Int], shares: [Aed], cost: Aed, parts: [Int], whole: Int) {
  require losses.size == parts.size, shares.size == parts.size
  require every i, part in parts { losses[i] == loss(shares[i], cost, part, whole) }
  claim losses.sum() == cost.units * parts.sum() - shares.sum(share => share.units) * whole

  if parts.size > 0 {
    losses_add_up(losses[1..], shares[1..], cost, parts[1..], whole)
  }
}

// There's just one fair way to share a cost.
pub proof fn fair_shares_are_unique(a: [Aed], b: [Aed], cost: Aed, parts: [Int]) {
  require are_fair(a, cost, parts), are_fair(b, cost, parts)
  require a.sum(share => share.units) == b.sum(share => share.units)
  claim a == b

  prove every i in 0..a.size {
    every j in 0..a.size { not (a[i] < b[i] and a[j] > b[j]) }
  }
}
