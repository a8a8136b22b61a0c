// The terms that the claims about proposals are written in. None of this runs.
part of proposals

// `district` is the one that these proposals were saved with.
pub spec fn Proposals.proposed(self, district: District, number: Int) -> List<Transfer>? {
  if number != @number {
    none
  } else if @is_deferred {
    @work_out(district)
  } else {
    @open.row(number)
  }
}

pub spec fn Proposals.awaits_return(self, name: BlockName) -> Bool {
  @removed.row(name) is not none
}

// Whether the only change is that a plan has replaced any open proposal, under the next number.
pub spec fn has_opened_plan(was: Proposals, now: Proposals) -> Bool {
  now.is_plan
    and not now.is_deferred
    and now.number == was.number + 1
    and now.open.row(now.number) is not none
    and now.open.row(was.number) is none
    and identical(now.waiting, was.waiting)
    and identical(now.removed, was.removed)
}

// Whether any plan has gone, and a proposal that took its place has the next number.
pub spec fn has_withdrawn_plan(was: Proposals, now: Proposals) -> Bool {
  not now.is_plan
    and if was.is_plan {
      now.open.row(was.number) is none and was.number <= now.number <= was.number + 1
    }
}

// Whether nothing has changed, except that a deferred proposal has been stored as it stood in
// `district`.
pub spec fn has_kept_proposal(was: Proposals, now: Proposals, district: District) -> Bool {
  if not was.is_deferred { return identical(was, now) }

  identical(now, Proposals { ..was, open: now.open, is_deferred: false, baseline: now.baseline })
    and (now.open.row(now.number) else []) == was.work_out(district)
}

// Whether nothing has changed, except perhaps a deferred proposal's baseline.
pub spec fn differs_only_in_baseline(was: Proposals, now: Proposals) -> Bool {
  identical(now, if was.is_deferred { Proposals { ..was, baseline: now.baseline } } else { was })
}

// Whether the number has gone up, or else any proposal that's open is the one that had that number
// in `district`.
pub spec fn reuses_no_number(was: Proposals, now: Proposals, district: District) -> Bool {
  if now.number != was.number { return now.number > was.number }
  if now.is_deferred { return differs_only_in_baseline(was, now) }

  now.open.row(now.number) is none or now.open.row(now.number) == was.proposed(district, was.number)
}

// Whether accepting the proposal that was open in `was` would leave a territory of `now` in pieces.
pub spec fn Proposals.would_split(self, was: District, now: District) -> Bool {
  @proposed(was, @number) is some(transfers) and now.would_split(transfers)
}
