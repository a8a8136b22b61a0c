// The terms that the claims about proposals are written in. None of this runs.
part of proposals

// The open proposal's transfers, which are none at all if no proposal is open. `district` is the
// one that these proposals were saved with.
pub spec fn Proposals.proposed(self, district: District) -> List<Transfer> {
  if @slot.kind() is :deferred { @work_out(district) } else { @slot.transfers() }
}

pub spec fn Proposals.awaits_return(self, name: BlockName) -> Bool {
  @removed.row(name) is not none
}

// Whether the only change is that a plan has replaced any open proposal, under the next number.
pub spec fn has_opened_plan(was: Proposals, now: Proposals) -> Bool {
  now.slot.kind() is :plan
    and now.slot.number == was.slot.number + 1
    and identical(now, Proposals { ..was, slot: now.slot })
}

// Whether any plan has gone, and a proposal that took its place has the next number.
pub spec fn has_withdrawn_plan(was: Proposals, now: Proposals) -> Bool {
  now.slot.kind() is not :plan
    and (if now.slot.kind() is :deferred { now.slot.number > was.slot.number })
    and if was.slot.kind() is :plan {
      now.slot.number == was.slot.number + 1
        or (now.slot.number == was.slot.number and now.slot.kind() is :empty)
    }
}

// Whether nothing has changed, except that a deferred proposal has been stored as it stood in
// `district`.
pub spec fn has_kept_proposal(was: Proposals, now: Proposals, district: District) -> Bool {
  if was.slot.kind() is not :deferred { return identical(was, now) }

  identical(now, Proposals { ..was, slot: now.slot })
    and now.slot.number == was.slot.number
    and now.slot.kind() is :own | :empty
    and now.slot.transfers() == was.work_out(district)
}

// Whether nothing has changed, except perhaps a deferred proposal's baseline.
pub spec fn differs_only_in_baseline(was: Proposals, now: Proposals) -> Bool {
  identical(now, Proposals { ..was, slot: now.slot })
    and slot.differs_only_in_baseline(was.slot, now.slot)
}

// Whether the number has gone up, or else any proposal that's open is the one that had that number
// in `district`.
pub spec fn reuses_no_number(was: Proposals, now: Proposals, district: District) -> Bool {
  if now.slot.number != was.slot.number { return now.slot.number > was.slot.number }
  if now.slot.kind() is :deferred { return differs_only_in_baseline(was, now) }

  now.slot.kind() is :empty or now.slot.transfers() == was.proposed(district)
}

// Whether accepting the proposal that was open in `was` would leave a territory of `now` in pieces.
pub spec fn Proposals.would_split(self, was: District, now: District) -> Bool {
  not @proposed(was).is_empty() and now.would_split(@proposed(was))
}

// Whether the open proposal is stored as it was, or else is deferred and would be worked out from
// the same owners, borders, work and waiting blocks.
pub spec fn has_same_basis(
  was: Proposals,
  earlier: District,
  now: Proposals,
  later: District,
) -> Bool {
  differs_only_in_baseline(was, now)
    and if was.slot.kind() is :deferred {
      survey.look_alike(was.survey(earlier), now.survey(later))
    }
}

spec fn Proposals.survey(self, district: District) -> Survey {
  Survey { district, baseline: @slot.baseline }
}

// Whether a supervisor is shown the same proposal under the same number, or none both times.
pub spec fn has_same_proposal(
  was: Proposals,
  earlier: District,
  now: Proposals,
  later: District,
) -> Bool {
  opaque
  if was.current(earlier) returns before {
    if now.current(later) returns after { before == after }
  }
}

pub proof fn same_basis_same_proposal(
  was: Proposals,
  earlier: District,
  now: Proposals,
  later: District,
) {
  claim if earlier.has_two_way_borders() and has_same_basis(was, earlier, now, later) {
    has_same_proposal(was, earlier, now, later)
  }

  if earlier.has_two_way_borders()
      and has_same_basis(was, earlier, now, later)
      and was.slot.kind() is :deferred {
    if was.current(earlier) returns _ {
      sharing.alike_surveys_share_alike(
        was.survey(earlier),
        now.survey(later),
        was.waiting.all().keys(),
      )
    }
  }
}
