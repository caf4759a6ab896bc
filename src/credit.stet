// Divides a paper among the experiments behind it.
import ./records { Amount, Experiment }

pub data Share { experiment: Experiment, credit: Amount }

// Each beamline gets an equal part of the paper, and divides that equally among its experiments.
pub fn divide(experiments: [Experiment]) -> List<Share> {
  require not experiments.is_empty()

  // The credits add up to exactly one.
  claim result.sum(share => share.credit) == 1

  // Only the paper's own experiments get any, and none is charged for it.
  claim every share in result { experiments.has(share.experiment) and share.credit >= 0 }

  groups = experiments.group_by(experiment => experiment.beamline_id).values()
  var shares = List<Share>()
  for at, group in groups {
    invariant shares.sum(share => share.credit).units == first_parts(1, groups.size, at)

    shares.append(divide_equally(part(1, groups.size, at), group))
  }

  shares
}

fn divide_equally(amount: Amount, experiments: [Experiment]) -> List<Share> {
  require amount >= 0 and not experiments.is_empty()
  claim result.sum(share => share.credit) == amount
  claim every share in result { experiments.has(share.experiment) and share.credit >= 0 }

  var shares = List<Share>()
  for at, experiment in experiments {
    invariant shares.sum(share => share.credit).units == first_parts(amount, experiments.size, at)

    shares.push(Share { experiment, credit: part(amount, experiments.size, at) })
  }

  shares
}

// One of `count` equal parts. Where they can't be equal, the first get a billionth more.
fn part(amount: Amount, count: Int, at: Int) -> Amount {
  require amount >= 0 and 0 <= at < count
  claim result >= 0
  claim result.units == first_parts(amount, count, at + 1) - first_parts(amount, count, at)

  // It's less than a billionth from the exact part.
  claim (result.units - 1) * count < amount.units < (result.units + 1) * count

  spare = if at < amount.units % count { 1 } else { 0 }
  Amount.units(amount.units / count + spare)
}

// The billionths in the first `taken` parts.
spec fn first_parts(amount: Amount, count: Int, taken: Int) -> Int {
  if count <= 0 {
    0
  } else {
    amount.units / count * taken + min(taken, amount.units % count)
  }
}
