// The steps from the clocks to the claims on `Timers.observe`.
part of grace

spec fn overdue_of(findings: [Finding], ages: [Duration], grace: Duration) -> [Finding] {
  range_list(0, min(findings.size, ages.size))
    .filter(at => ages[at] >= grace)
    .map(at => findings[at])
}

spec fn are_true(clocks: [MonotonicTime], looks: [Look], concern: Concern) -> Bool {
  clocks.size == latest_count(concern, looks)
    and every count, time in clocks { start_of(:more_than(count, concern), looks) == time }
}

proof fn counts_overdue(
  concern: Concern,
  findings: [Finding],
  concerns: [Concern],
  ages: [Duration],
  span: Duration,
  roles: [Role],
  seen: Snapshot,
) {
  require ages.size == findings.size,
    concerns == findings.map(finding => concern_for(finding, roles, seen))

  claim count_about(concern, overdue_of(findings, ages, span), roles, seen)
    == count_as_old(concern, concerns, ages, span)
  claim count_as_old(concern, concerns, ages, span) <= count_about(concern, findings, roles, seen)
}

proof fn counts_raised(
  concern: Concern,
  findings: [Finding],
  concerns: [Concern],
  concern_ages: [Duration],
  ages: [Duration],
  span: Duration,
  roles: [Role],
  seen: Snapshot,
  looks: [Look],
) {
  require ages.size == findings.size,
    concern_ages.size == findings.size,
    concerns == findings.map(finding => concern_for(finding, roles, seen)),
    every at, finding in findings {
      (ages[at] >= span) == (concern_ages[at] >= span or is_old_fault(finding, seen, looks, span))
    }

  claim count_others(concern, overdue_of(findings, ages, span), roles, seen, looks, span)
    <= count_as_old(concern, concerns, concern_ages, span)
  claim count_as_old(concern, concerns, concern_ages, span)
    <= count_as_old(concern, concerns, ages, span)
}

proof fn counts_lasting(
  concern: Concern,
  clocks: [MonotonicTime],
  looks: [Look],
  now: MonotonicTime,
  span: Duration,
) {
  require are_true(clocks, looks, concern), looks.last() is some(latest) and latest.time == now

  claim lasting_count(concern, looks, span) == clocks.count(time => now - time >= span)
}

proof fn hiccup_has_not_lasted(looks: [Look], good: Int, now: MonotonicTime, grace: Duration) {
  require is_hiccup(looks, good, now, grace), looks.last() is some(latest) and latest.time == now
  require looks[good].culprits.is_empty()

  claim not has_lasted(:unmet, looks, grace * 2) and not has_lasted(:wrong, looks, grace * 2)
  claim every concern: Concern { lasting_count(concern, looks, grace) == 0 }
  claim every process: Identity { not has_lasted(:at_fault(process), looks, grace) }
}

proof fn constant_has_lasted(
  concern: Concern,
  looks: [Look],
  first: Int,
  now: MonotonicTime,
  grace: Duration,
) {
  require is_constant(concern, looks, first, now, grace),
    looks.last() is some(latest) and latest.time == now

  claim lasting_count(concern, looks, grace) > 0

  prove has_lasted(:more_than(0, concern), looks, grace)
}

proof fn counts_unshifted(
  concern: Concern,
  findings: [Finding],
  concerns: [Concern],
  concern_ages: [Duration],
  ages: [Duration],
  span: Duration,
  roles: [Role],
  seen: Snapshot,
  looks: [Look],
) {
  require ages.size == findings.size,
    concern_ages.size == findings.size,
    concerns == findings.map(finding => concern_for(finding, roles, seen)),
    every at, finding in findings {
      ages[at] < span or concern_ages[at] >= span or has_shifted(finding, roles, seen, looks, span)
    }

  claim count_unshifted(concern, overdue_of(findings, ages, span), roles, seen, looks, span)
    <= count_as_old(concern, concerns, concern_ages, span)
}

proof fn brief_is_not_due(
  brief: Finding,
  lasting: Finding,
  calm: Int,
  due: [Finding],
  roles: [Role],
  seen: Snapshot,
  looks: [Look],
  grace: Duration,
) {
  require is_brief_beside(brief, lasting, calm, roles, seen, looks, grace), due.has(lasting)

  spec concern = concern_for(lasting, roles, seen)

  require count_unshifted(concern, due, roles, seen, looks, grace)
    <= lasting_count(concern, looks, grace)

  claim not due.has(brief)

  prove lasting_count(concern, looks, grace) <= 1
}
