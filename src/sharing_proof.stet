// That surveys which look alike lead to the same transfers. The two runs of each loop are followed
// side by side. None of this runs.
part of sharing

pub proof fn alike_surveys_share_alike(was: Survey, now: Survey, blocks: [BlockName]) {
  require was.district.has_two_way_borders() and survey.look_alike(was, now)
  claim if share_out(was.district, blocks, was.baseline) returns earlier {
    if share_out(now.district, blocks, now.baseline) returns later { earlier == later }
  }

  survey.alike_surveys_answer_alike(was, now)
  if share_out(was.district, blocks, was.baseline) returns _
      and share_out(now.district, blocks, now.baseline) returns _ {
    spec unclaimed = Set.of(blocks)
    same_bordering(was, now, blocks, unclaimed)
    spec growths = bordering(was, blocks, unclaimed)
    same_weights(was, now, growths)
    same_transfers(was, now, Sharing(unclaimed, weighed(was, growths)))
  }
}

proof fn same_bordering(was: Survey, now: Survey, blocks: [BlockName], unclaimed: Set<BlockName>) {
  require survey.answer_alike(was, now)
  require bordering(was, blocks, unclaimed) returns _
    and bordering(now, blocks, unclaimed) returns _
  claim identical(bordering(was, blocks, unclaimed), bordering(now, blocks, unclaimed))

  prove every n in 0..blocks.size + 1 {
    identical(
      bordering.given(was, blocks, unclaimed).after(n).found,
      bordering.given(now, blocks, unclaimed).after(n).found,
    )
  }
}

proof fn same_weights(was: Survey, now: Survey, growths: List<Growth>) {
  require survey.counts_same_work(was, now)
  require weighed(was, growths) returns _ and weighed(now, growths) returns _
  claim identical(weighed(was, growths), weighed(now, growths))
}

proof fn same_transfers(was: Survey, now: Survey, start: Sharing) {
  require survey.answer_alike(was, now) and was.covers(start.unclaimed)
  require grow(was, start) returns _ and grow(now, start) returns _
  claim identical(grow(was, start), grow(now, start))

  same_turns(was, now, start, min(grow.given(was, start).passes(), grow.given(now, start).passes()))
}

proof fn same_turns(was: Survey, now: Survey, start: Sharing, turns: Int) {
  require survey.answer_alike(was, now) and was.covers(start.unclaimed)
  require turns >= 0
  require grow.given(was, start).reaches(turns) and grow.given(now, start).reaches(turns)
  claim identical(
    grow.given(was, start).after(turns).sharing,
    grow.given(now, start).after(turns).sharing,
  )

  if turns > 0 {
    same_turns(was, now, start, turns - 1)
    stays_covered(was, start, turns)
  }
}

proof fn stays_covered(was: Survey, start: Sharing, turns: Int) {
  require was.covers(start.unclaimed) and turns >= 0 and grow.given(was, start).reaches(turns)
  claim was.covers(grow.given(was, start).after(turns).sharing.unclaimed)

  if turns > 0 { stays_covered(was, start, turns - 1) }
}
