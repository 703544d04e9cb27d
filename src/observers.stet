// The rules that an observer follows. It judges chains as an office does, but has no batch and
// can't endorse, so it passes on what it accepts unchanged. It doesn't know who is honest.
import ./chains { Chain, Registry }
import ./ledgers { Ledger, Response }

pub type Observer {
  pub readonly ledger: Ledger,
  pub readonly to_pass_on: List<Chain>,  // These were accepted since it last passed things on.
}

pub fn Observer.new() -> Observer { Observer { ledger: Ledger.new(), to_pass_on: [] } }

pub fn Observer.receive(edit self, chain: Chain, round: Size, registry: Registry) -> Response {
  claim @ledger.has_judged(old @ledger, chain, chain.is_valid(round, registry), result)
  claim @to_pass_on == if result is :accepted { old @to_pass_on + [chain] } else { old @to_pass_on }

  response = @ledger.judge(chain, round, registry)
  if response is :accepted { @to_pass_on.push(chain) }
  response
}

// Returns the chains to send to every office.
pub fn Observer.pass_on(edit self) -> List<Chain> {
  claim result == old @to_pass_on and @to_pass_on.is_empty() and identical(@ledger, old @ledger)

  replace(edit @to_pass_on, [])
}
