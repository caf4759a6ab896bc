// Divides a paper among the experiments behind it.
import ./records { Amount, Experiment }

pub data Share { experiment: Experiment, credit: Amount }

// Each beamline gets an equal part of the paper, and divides that equally among its experiments.
pub fn divide(experiments: [Experiment]) -> List<Share> {
  require not experiments.is_empty()

  // The credits add up to exactly one.
  claim result.sum(share => share.credit) == 1

  // Only the paper's own experiments get any, and none is charged for it.
  claim every share in result { experiments.has(share.experiment) and share.credit >= 0 }

  // Each beamline's credit is less than a billionth from an equal part, however much it ran.
  spec count = beamlines_of(experiments).size
  claim every used in experiments {
    (billionths_for(result, used.beamline_id) * count - 1_000_000_000).abs() < count
  }

  // This is exactly who gets what, down to the spare billionths.
  claim result == due_shares(experiments)

  groups = by_beamline(experiments).values()
  var shares = List<Share>()
  for at, group in groups {
    invariant shares.sum(share => share.credit).units == first_parts(1, groups.size, at)
    invariant shares == range_list(0, at).flat_map(place => due_to_beamline(experiments, place))
    invariant every place, id in beamlines_of(experiments) {
      billionths_for(shares, id)
        == if place < at { equal_part(1_000_000_000, count, place) } else { 0 }
    }

    shares.append(divide_equally(part(1, groups.size, at), group))
  }

  shares
}

// This is `group_by` written out, since that doesn't claim the order of its groups.
fn by_beamline(experiments: [Experiment]) -> Map<Int, List<Experiment>> {
  claim result.keys() == beamlines_of(experiments)
  claim every id, group in result { group == on_beamline(experiments, id) }

  var groups = Map<Int, List<Experiment>>()
  for at, experiment in experiments {
    invariant groups.keys() == beamlines_of(experiments[..at])
    invariant every id: Int {
      (groups.get(id) else []) == on_beamline(experiments[..at], id)
    }

    groups.get_or_insert(experiment.beamline_id, []).push(experiment)
  }

  groups
}

fn divide_equally(amount: Amount, experiments: [Experiment]) -> List<Share> {
  require amount >= 0 and not experiments.is_empty()
  claim result.sum(share => share.credit) == amount
  claim every share in result { experiments.has(share.experiment) and share.credit >= 0 }
  claim result == equal_shares(amount, experiments)

  var shares = List<Share>()
  for at, experiment in experiments {
    invariant shares.sum(share => share.credit).units == first_parts(amount, experiments.size, at)

    shares.push(Share { experiment, credit: part(amount, experiments.size, at) })
  }

  shares
}

// One of `count` equal parts. Where they can't be equal, the first get a billionth more.
fn part(amount: Amount, count: Int, at: Int) -> Amount {
  require amount >= 0 and 0 <= at < count
  claim result >= 0 and result.units == equal_part(amount.units, count, at)
  claim result.units == first_parts(amount, count, at + 1) - first_parts(amount, count, at)

  // It's less than a billionth from the exact part.
  claim (result.units - 1) * count < amount.units < (result.units + 1) * count

  spare = if at < amount.units % count { 1 } else { 0 }
  Amount.units(amount.units / count + spare)
}

// The billionths in the first `taken` parts.
spec fn first_parts(amount: Amount, count: Int, taken: Int) -> Int {
  if count <= 0 {
    0
  } else {
    amount.units / count * taken + min(taken, amount.units % count)
  }
}

// ## What each experiment is due

// The beamlines take their parts in the order of their first experiments.
pub spec fn due_shares(experiments: [Experiment]) -> [Share] {
  opaque
  range_list(0, beamlines_of(experiments).size)
    .flat_map(place => due_to_beamline(experiments, place))
}

spec fn due_to_beamline(experiments: [Experiment], place: Int) -> [Share] {
  beamlines = beamlines_of(experiments)
  id = beamlines.get(place) else return []
  equal_shares(
    Amount.units(equal_part(1_000_000_000, beamlines.size, place)),
    on_beamline(experiments, id),
  )
}

spec fn equal_shares(amount: Amount, experiments: [Experiment]) -> [Share] {
  range_list(0, experiments.size).map(at => Share {
    experiment: experiments[at],
    credit: Amount.units(equal_part(amount.units, experiments.size, at)),
  })
}

// The billionths are dealt out one at a time, like cards. This is how many the player `at` gets.
spec fn equal_part(billionths: Int, count: Int, at: Int) -> Int {
  claim 0 <= result <= max(billionths, 0)

  if 0 <= at < count and billionths >= 0 { (billionths + count - 1 - at) / count } else { 0 }
}

spec fn beamlines_of(experiments: [Experiment]) -> [Int] {
  claim result.all_distinct(id => id)
  claim every id in result {
    any used in experiments { used.beamline_id == id }
  }

  claim every used in experiments { result.has(used.beamline_id) }

  last = experiments.last() else return []
  earlier = beamlines_of(experiments[..experiments.size - 1])
  if earlier.has(last.beamline_id) { earlier } else { earlier + [last.beamline_id] }
}

spec fn on_beamline(experiments: [Experiment], id: Int) -> [Experiment] {
  experiments.filter(used => used.beamline_id == id)
}

spec fn billionths_for(shares: [Share], beamline_id: Int) -> Int {
  shares.sum(share => if share.experiment.beamline_id == beamline_id {
    share.credit.units
  } else {
    0
  })
}
