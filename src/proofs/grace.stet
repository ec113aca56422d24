// The steps from the clocks to the claims on `Timers.observe`.
part of grace

spec fn overdue_of(findings: [Finding], ages: [Duration], grace: Duration) -> [Finding] {
  range_list(0, min(findings.size, ages.size))
    .filter(at => ages[at] >= grace)
    .map(at => findings[at])
}

// What `Timers.record` knows of the ages, and all that `Timers.observe` needs.
spec fn are_ages(
  ages: [Duration],
  findings: [Finding],
  roles: [Role],
  seen: Snapshot,
  looks: [Look],
  grace: Duration,
) -> Bool {
  overdue = overdue_of(findings, ages, grace)
  ages.size == findings.size
    and (every at, finding in findings {
      if is_old_fault(finding, seen, looks, grace) { ages[at] >= grace }
    })
    and (every at, finding in findings {
      if are_in_order(looks) and is_steady(finding, roles, seen, looks, grace) {
        ages[at] >= grace and lasting_count(concern_for(finding, roles, seen), looks, grace) > 0
      }
    })
    and (every concern: Concern {
      count_others(concern, overdue, roles, seen, looks, grace)
        <= lasting_count(concern, looks, grace)
        <= count_about(concern, overdue, roles, seen)
        <= count_about(concern, findings, roles, seen)
    })
    and every concern: Concern {
      if are_in_order(looks) {
        count_unshifted(concern, overdue, roles, seen, looks, grace)
          <= lasting_count(concern, looks, grace)
      }
    }
}

// `concern_ages` are the ages by the concerns' clocks alone, before they're raised.
proof fn ages_are_true(
  ages: [Duration],
  concern_ages: [Duration],
  running: Map<Concern, List<MonotonicTime>>,
  findings: [Finding],
  roles: [Role],
  seen: Snapshot,
  looks: [Look],
  now: MonotonicTime,
  grace: Duration,
) {
  spec concerns = findings.map(finding => concern_for(finding, roles, seen))

  require ages.size == findings.size, concern_ages.size == findings.size
  require looks.last() is some(latest) and latest.time == now
  require every concern: Concern { are_true(clocks_of(running, concern), looks, concern) }
  require every concern: Concern {
    count_as_old(concern, concerns, concern_ages, grace)
      == clocks_of(running, concern).count(time => now - time >= grace)
  }

  require every at, finding in findings {
    if are_in_order(looks) and is_steady(finding, roles, seen, looks, grace) {
      concern_ages[at] >= grace
    }
  }

  require every at, finding in findings {
    (ages[at] >= grace) == (concern_ages[at] >= grace or is_old_fault(finding, seen, looks, grace))
  }

  claim are_ages(ages, findings, roles, seen, looks, grace)

  prove every at in 0..findings.size {
    if concern_ages[at] >= grace { lasting_count(concerns[at], looks, grace) > 0 }
  } by {
    counts_lasting(concerns[at], clocks_of(running, concerns[at]), looks, now, grace)
    prove count_as_old(concerns[at], concerns, concern_ages, grace) > 0
  }

  spec overdue = overdue_of(findings, ages, grace)
  prove every concern: Concern {
    count_others(concern, overdue, roles, seen, looks, grace)
      <= lasting_count(concern, looks, grace)
      <= count_about(concern, overdue, roles, seen)
      <= count_about(concern, findings, roles, seen)
  } by {
    counts_overdue(concern, findings, concerns, ages, grace, roles, seen)
    counts_raised(concern, findings, concerns, concern_ages, ages, grace, roles, seen, looks)
    counts_lasting(concern, clocks_of(running, concern), looks, now, grace)
  }

  prove every concern: Concern {
    if are_in_order(looks) {
      count_unshifted(concern, overdue, roles, seen, looks, grace)
        <= lasting_count(concern, looks, grace)
    }
  } by {
    counts_unshifted(concern, findings, concerns, concern_ages, ages, grace, roles, seen, looks)
  }
}

// The rules that don't follow at once from the ages and the claims on `choose_due`.
proof fn due_keeps_rules(
  due: [Finding],
  findings: [Finding],
  ages: [Duration],
  roles: [Role],
  seen: Snapshot,
  looks: [Look],
  now: MonotonicTime,
  grace: Duration,
) {
  spec overdue = overdue_of(findings, ages, grace)

  require are_ages(ages, findings, roles, seen, looks, grace)
  require looks.last() is some(latest) and latest.time == now
  require every look in looks { look.culprits.size <= look.concerns.size }
  require due == overdue or due == findings or overdue.is_empty()
  require if overdue.any(finding => not finding.is_doubt()) { due == overdue }
  require if grace > 0s
      and not has_lasted(:unmet, looks, grace * 2)
      and not has_lasted(:wrong, looks, grace * 2) {
    due == overdue
  }

  claim has_all_that_lasted(due, roles, seen, looks, grace)
  claim has_steady_findings(due, findings, roles, seen, looks, grace)
  claim has_constant_shortages(due, looks, now, grace)
  claim adds_only_shifted_faults(due, roles, seen, looks, grace)
  claim spares_brief_beside_lasting(due, findings, roles, seen, looks, grace)
  claim every good in 0..looks.size {
    if is_hiccup(looks, good, now, grace) and grace > 0s { due.is_empty() }
  } by {
    hiccup_has_not_lasted(looks, good, now, grace)
    if due.first() is some(finding) {
      prove not is_old_fault(finding, seen, looks, grace)
      prove count_others(concern_for(finding, roles, seen), due, roles, seen, looks, grace) > 0
    }
  }

  prove every concern: Concern {
    if not concern.is_doubt and lasting_count(concern, looks, grace) > 0 { due == overdue }
  } by {
    prove count_about(concern, overdue, roles, seen) > 0
    prove overdue.any(finding => not finding.is_doubt())
  }

  prove if is_settled(looks, grace) { due == overdue }
  prove every role: Size {
    every first in 0..looks.size {
      if is_constant(shortage(role), looks, first, now, grace) {
        count_about(shortage(role), due, roles, seen) > 0
      }
    }
  } by {
    constant_has_lasted(shortage(role), looks, first, now, grace)
  }

  prove every brief in findings {
    every lasting in findings {
      every calm in 0..looks.size {
        if is_brief_beside(brief, lasting, calm, roles, seen, looks, grace) { not due.has(brief) }
      }
    }
  } by {
    brief_is_not_due(brief, lasting, calm, due, roles, seen, looks, grace)
  }
}

spec fn are_true(clocks: [MonotonicTime], looks: [Look], concern: Concern) -> Bool {
  clocks.size == latest_count(concern, looks)
    and every count, time in clocks { start_of(:more_than(count, concern), looks) == time }
}

proof fn counts_overdue(
  concern: Concern,
  findings: [Finding],
  concerns: [Concern],
  ages: [Duration],
  span: Duration,
  roles: [Role],
  seen: Snapshot,
) {
  require ages.size == findings.size,
    concerns == findings.map(finding => concern_for(finding, roles, seen))

  claim count_about(concern, overdue_of(findings, ages, span), roles, seen)
    == count_as_old(concern, concerns, ages, span)
  claim count_as_old(concern, concerns, ages, span) <= count_about(concern, findings, roles, seen)
}

proof fn counts_raised(
  concern: Concern,
  findings: [Finding],
  concerns: [Concern],
  concern_ages: [Duration],
  ages: [Duration],
  span: Duration,
  roles: [Role],
  seen: Snapshot,
  looks: [Look],
) {
  require ages.size == findings.size,
    concern_ages.size == findings.size,
    concerns == findings.map(finding => concern_for(finding, roles, seen)),
    every at, finding in findings {
      (ages[at] >= span) == (concern_ages[at] >= span or is_old_fault(finding, seen, looks, span))
    }

  claim count_others(concern, overdue_of(findings, ages, span), roles, seen, looks, span)
    <= count_as_old(concern, concerns, concern_ages, span)
  claim count_as_old(concern, concerns, concern_ages, span)
    <= count_as_old(concern, concerns, ages, span)
}

proof fn counts_lasting(
  concern: Concern,
  clocks: [MonotonicTime],
  looks: [Look],
  now: MonotonicTime,
  span: Duration,
) {
  require are_true(clocks, looks, concern), looks.last() is some(latest) and latest.time == now

  claim lasting_count(concern, looks, span) == clocks.count(time => now - time >= span)
}

proof fn hiccup_has_not_lasted(looks: [Look], good: Int, now: MonotonicTime, grace: Duration) {
  require is_hiccup(looks, good, now, grace), looks.last() is some(latest) and latest.time == now
  require looks[good].culprits.is_empty()

  claim not has_lasted(:unmet, looks, grace * 2) and not has_lasted(:wrong, looks, grace * 2)
  claim every concern: Concern { lasting_count(concern, looks, grace) == 0 }
  claim every process: Identity { not has_lasted(:at_fault(process), looks, grace) }
}

proof fn constant_has_lasted(
  concern: Concern,
  looks: [Look],
  first: Int,
  now: MonotonicTime,
  grace: Duration,
) {
  require is_constant(concern, looks, first, now, grace),
    looks.last() is some(latest) and latest.time == now

  claim lasting_count(concern, looks, grace) > 0

  prove has_lasted(:more_than(0, concern), looks, grace)
}

proof fn counts_unshifted(
  concern: Concern,
  findings: [Finding],
  concerns: [Concern],
  concern_ages: [Duration],
  ages: [Duration],
  span: Duration,
  roles: [Role],
  seen: Snapshot,
  looks: [Look],
) {
  require ages.size == findings.size,
    concern_ages.size == findings.size,
    concerns == findings.map(finding => concern_for(finding, roles, seen)),
    every at, finding in findings {
      ages[at] < span or concern_ages[at] >= span or has_shifted(finding, roles, seen, looks, span)
    }

  claim count_unshifted(concern, overdue_of(findings, ages, span), roles, seen, looks, span)
    <= count_as_old(concern, concerns, concern_ages, span)
}

proof fn brief_is_not_due(
  brief: Finding,
  lasting: Finding,
  calm: Int,
  due: [Finding],
  roles: [Role],
  seen: Snapshot,
  looks: [Look],
  grace: Duration,
) {
  require is_brief_beside(brief, lasting, calm, roles, seen, looks, grace), due.has(lasting)

  spec concern = concern_for(lasting, roles, seen)

  require count_unshifted(concern, due, roles, seen, looks, grace)
    <= lasting_count(concern, looks, grace)

  claim not due.has(brief)

  prove lasting_count(concern, looks, grace) <= 1
}
