// The open proposal, ready to be shown. A deferred one takes a while to work out, so that's done
// once for all the supervisors, while other requests go on. None of this is saved.
import cores
import semaphore { Semaphore }
import ./proposals { Proposal }
import ./state { State }

pub shared port LastProposal = ProposalCache { get, put }
pub shared port WorkingOut = Semaphore

// A number never stands for two proposals, so this can't go stale.
pub type ProposalCache { last: Frozen<Proposal>? = none }

pub fn ProposalCache.new() -> ProposalCache { ProposalCache {} }

fn ProposalCache.get(self, number: Int) -> Frozen<Proposal>? {
  if @last?.number == number { @last } else { none }
}

fn ProposalCache.put(edit self, take proposal: Frozen<Proposal>) { @last = proposal }

// `state` has to come from the store. This fails only if the task is canceled.
pub fn open_proposal(state: Frozen<State>) -> Frozen<Proposal>? {
  number = try state.proposals.open_number()
  LastProposal.get(number)
    else semaphore.with_permit(WorkingOut, () => { LastProposal.get(number) else work_out(state) })
}

fn work_out(state: Frozen<State>) -> Frozen<Proposal> {
  proposal = cores.compute(() => Frozen.of(state.proposals.current(state.district)))
    else fail NoAnswer {}
  LastProposal.put(proposal)
  proposal
}
