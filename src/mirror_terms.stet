// What a mirror may show, in the terms of its claims. None of this runs.
part of mirror

// This doesn't call `may_see`, or a mistake there would change the rule along with the code.
spec fn is_shown_to(state: State, viewer: Caller, name: BlockName) -> Bool {
  match viewer {
    :supervisor(_) => state.district.blocks.row(name) is not none
    :worker(worker, _) =>
      state.district.owner(name) == worker or state.district.holder(name) == worker
  }
}

spec fn may_be_sent(state: State, viewer: Caller, line: Line) -> Bool {
  match line {
    :reset | :sync | :territory(_) => true
    :block(name) => is_shown_to(state, viewer, name)
    :drop_block(_) | :proposal(_) | :drop_proposal(_) => viewer is :supervisor(_)
  }
}

// Whether two states differ only in what's hidden from a worker, which is proposals, tokens and
// everything about the blocks that aren't theirs.
spec fn look_alike(a: State, b: State, viewer: Caller) -> Bool {
  a.revision == b.revision
    and identical(a.district.workloads, b.district.workloads)
    and (every name: WorkerName {
      a.crew.workers.row(name)?.status == b.crew.workers.row(name)?.status
    })
    and (every name: BlockName {
      if is_shown_to(a, viewer, name) {
        a.district.blocks.row(name) == b.district.blocks.row(name)
          and a.district.borders.row(name) == b.district.borders.row(name)
      }
    })
}

// No line that a worker can be sent says anything about what's hidden from them.
pub proof fn lines_hide_the_rest(a: State, b: State, viewer: Caller, line: Line) {
  require viewer is :worker(_, _) and look_alike(a, b, viewer)
  require may_be_sent(a, viewer, line) or line is :drop_block(_)

  claim line.text(a) == line.text(b)
}
