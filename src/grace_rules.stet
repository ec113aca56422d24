// The rules that `Timers.observe` claims of what's due, in the terms of grace_terms.stet.
part of grace

// The latest of the looks is this one.
spec fn ends_with_look(
  looks: [Look],
  findings: [Finding],
  roles: [Role],
  seen: Snapshot,
  now: MonotonicTime,
) -> Bool {
  looks.last() is some(look)
    and look.time == now
    and look.concerns == findings.map(finding => concern_for(finding, roles, seen))
    and look.culprits == findings.filter_map(finding => culprit_for(finding, seen))
    and look.labels == labels_for(findings, look.concerns, seen)
}

// As many of a concern's findings are due as were there at every look of the grace period.
spec fn has_all_that_lasted(
  due: [Finding],
  roles: [Role],
  seen: Snapshot,
  looks: [Look],
  grace: Duration,
) -> Bool {
  every concern: Concern {
    count_about(concern, due, roles, seen) >= lasting_count(concern, looks, grace)
  }
}

// A process that has had the same concern all along is one of those that have lasted.
spec fn has_steady_findings(
  due: [Finding],
  findings: [Finding],
  roles: [Role],
  seen: Snapshot,
  looks: [Look],
  grace: Duration,
) -> Bool {
  every finding in findings {
    if are_in_order(looks) and is_steady(finding, roles, seen, looks, grace) {
      due.has(finding) and lasting_count(concern_for(finding, roles, seen), looks, grace) > 0
    }
  }
}

// A process that has been at fault all through the grace period is due, whatever it was at each
// look.
spec fn has_old_faults(
  due: [Finding],
  findings: [Finding],
  seen: Snapshot,
  looks: [Look],
  grace: Duration,
) -> Bool {
  every finding in findings {
    if is_old_fault(finding, seen, looks, grace) { due.has(finding) }
  }
}

// A sign that has been dark all through the grace period is never kept quiet.
spec fn has_constant_shortages(
  due: [Finding],
  looks: [Look],
  now: MonotonicTime,
  grace: Duration,
) -> Bool {
  every role: Size {
    every first in 0..looks.size {
      if is_constant(shortage(role), looks, first, now, grace) {
        due.any(finding => finding is :vacancy(short) | :unfilled(short, _, _) and short == role)
      }
    }
  }
}

// Nor is a site that has had some mismatch at every look for twice that long.
spec fn has_restless_mismatch(due: [Finding], looks: [Look], grace: Duration) -> Bool {
  not has_lasted(:wrong, looks, grace * 2) or due.any(finding => not finding.is_doubt())
}

// No more of a concern's findings are due than lasted, apart from those of a process that was at
// fault all along, until the roster has been unmet for twice the grace period.
spec fn adds_only_old_faults(
  due: [Finding],
  roles: [Role],
  seen: Snapshot,
  looks: [Look],
  grace: Duration,
) -> Bool {
  every concern: Concern {
    if grace > 0s
        and not has_lasted(:unmet, looks, grace * 2)
        and not has_lasted(:wrong, looks, grace * 2) {
      count_others(concern, due, roles, seen, looks, grace) <= lasting_count(concern, looks, grace)
    }
  }
}

// Such a process only comes on top of those that lasted if it has changed concerns. Beside a
// lasting mismatch, that holds however long it has gone on.
spec fn adds_only_shifted_faults(
  due: [Finding],
  roles: [Role],
  seen: Snapshot,
  looks: [Look],
  grace: Duration,
) -> Bool {
  every concern: Concern {
    if are_in_order(looks) and is_settled(looks, grace) {
      count_unshifted(concern, due, roles, seen, looks, grace)
        <= lasting_count(concern, looks, grace)
    }
  }
}

// Nobody is called out for a hiccup on a site that's otherwise well.
spec fn spares_hiccups(
  verdict: Verdict,
  looks: [Look],
  now: MonotonicTime,
  grace: Duration,
) -> Bool {
  every good in 0..looks.size {
    if is_hiccup(looks, good, now, grace) { verdict is not :due(_) }
  }
}

// Nor for a brief extra beside a lasting one, or a brief vacancy beside a role's lasting fault.
spec fn spares_brief_beside_lasting(
  due: [Finding],
  findings: [Finding],
  roles: [Role],
  seen: Snapshot,
  looks: [Look],
  grace: Duration,
) -> Bool {
  every brief in findings {
    every lasting in findings {
      every calm in 0..looks.size {
        if is_brief_beside(brief, lasting, calm, roles, seen, looks, grace) { not due.has(brief) }
      }
    }
  }
}
