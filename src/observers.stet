// The rules that an observer follows. It judges chains as an office does, but has no batch and
// can't endorse, so it passes on what it accepts unchanged. It doesn't know who is honest.
import ./chains { Chain, Registry }
import ./ledgers { Ledger, Response }

pub type Observer {
  pub readonly ledger: Ledger,
  pub readonly to_pass_on: List<Chain>,  // These were accepted since it last passed things on.
}

pub fn Observer.new() -> Observer { Observer { ledger: Ledger.new(), to_pass_on: [] } }

// The round in which the offices would judge a chain that an observer accepted. A late one misses
// its own round, so it needs one more endorser, or the offices would refuse what the observer
// lists.
pub fn passing_round(round: Size, is_late: Bool) -> Int {
  if is_late { round + 1 } else { round }
}

pub fn Observer.receive(
  edit self,
  chain: Chain,
  round: Size,
  is_late: Bool,
  registry: Registry,
) -> Response {
  claim @ledger.has_judged(
    old @ledger,
    chain,
    chain.is_valid(passing_round(round, is_late), registry),
    result,
  )
  claim @to_pass_on == if result is :accepted { old @to_pass_on + [chain] } else { old @to_pass_on }

  response = @ledger.judge(chain, passing_round(round, is_late), registry)
  if response is :accepted { @to_pass_on.push(chain) }
  response
}

// Returns the chains to send to every office.
pub fn Observer.pass_on(edit self) -> List<Chain> {
  claim result == old @to_pass_on and @to_pass_on.is_empty() and identical(@ledger, old @ledger)

  replace(edit @to_pass_on, [])
}
