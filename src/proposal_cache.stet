// The open proposal, ready to be shown. A deferred one takes a while to work out, so that's done
// once for all the supervisors, while other requests go on. None of this is saved.
import cores
import semaphore { Semaphore }
import ./proposals { Proposal }
import ./state { State }

pub shared port LastProposal = ProposalCache { get, put }
pub shared port WorkingOut = Semaphore

// What a number stands for. A deferred proposal may turn out to be none.
data Meaning { number: Int, proposal: Frozen<Proposal>? }

// A number never stands for two proposals, so this can't go stale.
pub type ProposalCache { last: Meaning? = none }

pub fn ProposalCache.new() -> ProposalCache { ProposalCache {} }

fn ProposalCache.get(self, number: Int) -> Meaning? {
  if @last?.number == number { @last } else { none }
}

fn ProposalCache.put(edit self, take meaning: Meaning) { @last = meaning }

// `state` has to come from the store. This fails only if the task is canceled.
pub fn open_proposal(state: Frozen<State>) -> Frozen<Proposal>? {
  if state.proposals.slot.kind() is :empty { return none }

  number = state.proposals.slot.number
  meaning = LastProposal.get(number)
    else semaphore.with_permit(WorkingOut, () => { LastProposal.get(number) else work_out(state) })
  meaning.proposal
}

fn work_out(state: Frozen<State>) -> Meaning {
  meaning = cores.compute(() => meaning_in(state)) else fail NoAnswer {}
  LastProposal.put(meaning)
  meaning
}

fn meaning_in(state: State) -> Meaning {
  number = state.proposals.slot.number
  proposal = state.proposals.current(state.district) else return Meaning { number, proposal: none }
  Meaning { number, proposal: Frozen.of(proposal) }
}
