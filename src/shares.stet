// Shares an output out in proportion to shifts.
import ./records { Amount }

// Returns a share for each count of shifts. Shares are rounded down, and the spare billionths go
// one each to the first of those that were rounded. `split_by_weights` would give them to others.
pub fn by_shifts(output: Amount, shifts: [Int]) -> List<Amount> {
  require output >= 0 and shifts.sum() > 0 and every own in shifts { own >= 0 }

  total = shifts.sum()
  parts = shifts.map(own => round_down(output, own, total))
  var spare = output.units - parts.sum(part => part.billionths), shares = List<Amount>()
  for part in parts {
    extra = if part.was_rounded and spare > 0 { 1 } else { 0 }
    shares.push(Amount.units(part.billionths + extra))
    spare -= extra
  }

  shares
}

data Part { billionths: Int, was_rounded: Bool }

fn round_down(output: Amount, own: Int, total: Int) -> Part {
  product = i128(output.units) * own  // A thousand papers and ten million shifts overflow an Int.
  Part { billionths: Int(product / total), was_rounded: product % total != 0 }
}
