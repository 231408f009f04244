// How a submission's deductions add up to its score.

pub type Amount = Decimal(2)
pub type Points = Amount where 0 <= it <= 10_000

pub type Label = Text where not it.is_blank() and it.size <= 500, "must have 1 to 500 bytes of text"

// A group's id is its position among a rubric's groups.
pub type GroupId = Size

// Its items together cost at most `cap`, if it has one.
pub data Group { name: Label, cap: Points? }

pub data Deduction { group: GroupId?, points: Points }

// The spec functions count in hundredths of a point.
spec fn total_in(group: Int?, deductions: [Deduction]) -> Int {
  deductions.sum(deduction => if deduction.group == group { deduction.points.units } else { 0 })
}

spec fn capped_total_in(id: Int, groups: [Group], deductions: [Deduction]) -> Int {
  total = total_in(id, deductions)
  if groups.get(id)?.cap is some(cap) { min(total, cap.units) } else { total }
}

pub spec fn due_score(maximum: Points, groups: [Group], deductions: [Deduction]) -> Int {
  grouped = range_list(0, groups.size).sum(id => capped_total_in(id, groups, deductions))
  max(maximum.units - total_in(none, deductions) - grouped, 0)
}

pub fn score(maximum: Points, groups: [Group], deductions: [Deduction]) -> Points {
  claim result.units == due_score(maximum, groups, deductions)
  claim 0 <= result <= maximum

  var lost: Amount = 0, totals = List.filled(groups.size, Amount.units(0))
  for at, deduction in deductions {
    invariant lost.units == total_in(none, deductions[..at])
    invariant every id in 0..groups.size { totals[id].units == total_in(id, deductions[..at]) }

    match deduction.group {
      some(id) => totals[id] += deduction.points
      none => lost += deduction.points
    }
  }

  for id, group in groups {
    invariant lost.units
      == total_in(none, deductions)
        + range_list(0, id).sum(each => capped_total_in(each, groups, deductions))

    lost += if group.cap is some(cap) and cap < totals[id] { cap } else { totals[id] }
  }

  if lost < maximum { maximum - lost } else { 0 }
}

pub proof fn order_is_ignored(maximum: Points, groups: [Group], a: [Deduction], b: [Deduction]) {
  require is_permutation(a, b)
  claim due_score(maximum, groups, a) == due_score(maximum, groups, b)
}
