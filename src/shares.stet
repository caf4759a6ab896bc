// Shares an output out in proportion to shifts.
import ./records { Amount }

// Returns a share for each count of shifts. Shares are rounded down, and the spare billionths go
// one each to the first of those that were rounded. `split_by_weights` would give them to others.
pub fn by_shifts(output: Amount, shifts: [Int]) -> List<Amount> {
  require output >= 0 and shifts.sum() > 0 and every own in shifts { own >= 0 }

  // Nothing is lost or made up, and nobody is charged.
  claim result.size == shifts.size and result.sum(share => share.units) == output.units
  claim every share in result { share >= 0 }

  // This is exactly who gets what, down to the spare billionths.
  claim every at, share in result { share.units == due(output.units, shifts, at) }

  total = shifts.sum()
  parts = shifts.map(own => round_down(output, own, total))
  var spare = output.units - parts.sum(part => part.billionths), shares = List<Amount>()
  spec all_spare = spare
  prove parts.sum(part => part.billionths) == shifts.sum(own => floor_of(output.units, own, total))
  proof enough_are_rounded(output.units, shifts)
  for at, part in parts {
    invariant shares.size == at
    invariant spare
      == max(all_spare - shifts[..at].count(own => is_rounded(output.units, own, total)), 0)
    invariant shares.sum(share => share.units) + spare
      == all_spare + parts[..at].sum(done => done.billionths)
    invariant every done, share in shares { share.units == due(output.units, shifts, done) }
    invariant every share in shares { share >= 0 }

    extra = if part.was_rounded and spare > 0 { 1 } else { 0 }
    shares.push(Amount.units(part.billionths + extra))
    spare -= extra
  }

  shares
}

data Part { billionths: Int, was_rounded: Bool }

fn round_down(output: Amount, own: Int, total: Int) -> Part {
  require output >= 0 and own >= 0 and total > 0
  claim result.billionths >= 0 and result.billionths == floor_of(output.units, own, total)
  claim result.was_rounded == is_rounded(output.units, own, total)

  product = i128(output.units) * own  // A thousand papers and ten million shifts overflow an Int.
  Part { billionths: Int(product / total), was_rounded: product % total != 0 }
}

// ## What each is due, in billionths

pub spec fn due(output: Int, shifts: [Int], at: Int) -> Int {
  opaque
  own = shifts.get(at) else return 0
  total = shifts.sum()
  spare = output - shifts.sum(other => floor_of(output, other, total))
  ahead = shifts[..at].count(other => is_rounded(output, other, total))
  floor_of(output, own, total)
    + if is_rounded(output, own, total) and ahead < spare { 1 } else { 0 }
}

spec fn floor_of(output: Int, own: Int, total: Int) -> Int {
  if total > 0 { (output * own).floor_div(total) } else { 0 }
}

spec fn is_rounded(output: Int, own: Int, total: Int) -> Bool {
  total > 0 and floor_of(output, own, total) * total != output * own
}

// Whoever has the same output per shift as the whole is due exactly their own output.
pub proof fn matching_is_exact(output: Int, shifts: [Int], at: Int, own_output: Int) {
  require 0 <= at < shifts.size and shifts.sum() > 0
  require own_output * shifts.sum() == output * shifts[at]

  claim due(output, shifts, at) == own_output
}

// There are never more spare billionths than shares that were rounded.
proof fn enough_are_rounded(output: Int, shifts: [Int]) {
  require shifts.sum() > 0

  spec total = shifts.sum()
  claim 0
    <= output - shifts.sum(own => floor_of(output, own, total))
    <= shifts.count(own => is_rounded(output, own, total))

  each_loses_under_one(output, shifts, total)
}

proof fn each_loses_under_one(output: Int, shifts: [Int], total: Int) {
  require total > 0

  claim 0
    <= output * shifts.sum() - total * shifts.sum(own => floor_of(output, own, total))
    <= total * shifts.count(own => is_rounded(output, own, total))

  if shifts.size > 0 {
    each_loses_under_one(output, shifts[..shifts.size - 1], total)
  }
}
