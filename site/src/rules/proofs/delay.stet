part of delay

spec fn has_worsened(before: Reading, after: Reading) -> Bool {
  after.worst.spare < min(0, before.worst.spare) or after.best.spare < min(0, before.best.spare)
}

spec fn is_worsened(found: [Reading], before: [Reading], after: [Reading]) -> Bool {
  require before.size >= after.size

  has_all = every at, reading in after {
    if has_worsened(before[at], reading) { found.has(reading) }
  }

  has_all and every reading in found {
    any at, other in after { other == reading and has_worsened(before[at], reading) }
  }
}

proof fn worsened_is_hurt(
  before: Timeline,
  after: Timeline,
  was: Duty,
  now: Duty,
  limits: [Limit],
  worse: [Reading],
) {
  require is_worsened(worse, readings(before, was, limits), readings(after, now, limits))

  claim if was.report == now.report {
    every limit in limits {
      if is_hurt(before, after, now.report, limit) {
        any reading in worse { reading.limit == limit }
      }
    }
  }

  claim if was.report == now.report {
    every reading in worse {
      limits.has(reading.limit) and is_hurt(before, after, now.report, reading.limit)
    }
  }

  if was.report == now.report {
    prove every at, limit in limits {
      readings(after, now, limits)[at].limit == limit
        and has_worsened(readings(before, was, limits)[at], readings(after, now, limits)[at])
          == is_hurt(before, after, now.report, limit)
    }
  }
}
