// The rules that an observer follows. It judges chains as an office does, but has no batch and
// can't endorse, so it passes on what it accepts unchanged. It doesn't know who is honest.
import ./chains { Announcement, Chain, Registry }
import ./ledgers { Ledger, Response }

pub type Observer {
  pub readonly ledger: Ledger,
  pub readonly to_pass_on: List<Chain>,  // These were accepted since it last passed things on.
}

// Whether each batch that the observer holds has its sender's endorsement, and the offices would
// accept in this round all that it has yet to pass on.
pub spec fn Observer.is_sound(self, round: Int, registry: Registry) -> Bool {
  every announcement: Announcement {
    if @ledger.holds(announcement) { registry.has(announcement.sender, announcement) }
  } and every chain in @to_pass_on { chain.is_valid(round, registry) }
}

pub spec fn Observer.has_passed_on(self, announcement: Announcement) -> Bool {
  @ledger.holds(announcement) and every chain in @to_pass_on { chain.announcement != announcement }
}

pub spec fn Observer.still_to_pass_on(self) -> [Chain] {
  @to_pass_on.filter(chain => @ledger.holds(chain.announcement))
}

pub fn Observer.new() -> Observer {
  claim result.to_pass_on.is_empty()
  claim every announcement: Announcement { not result.ledger.is_informed(announcement) }

  Observer { ledger: Ledger.new(), to_pass_on: [] }
}

// The round in which the offices would judge a chain that an observer accepted. A late one misses
// its own round, so it needs one more endorser, or the offices would refuse what the observer
// lists.
fn passing_round(round: Size, is_late: Bool) -> Int {
  if is_late { round + 1 } else { round }
}

pub fn Observer.receive(
  edit self,
  chain: Chain,
  round: Size,
  is_late: Bool,
  registry: Registry,
) -> Response {
  claim @ledger.has_judged(
    old @ledger,
    chain,
    chain.is_valid(passing_round(round, is_late), registry),
    result,
  )
  claim @to_pass_on == if result is :accepted { old @to_pass_on + [chain] } else { old @to_pass_on }
  claim if (old self).is_sound(round, registry) { @is_sound(round, registry) }
  claim every announcement: Announcement {
    if @has_passed_on(announcement) { (old self).has_passed_on(announcement) }
  }

  response = @ledger.judge(chain, passing_round(round, is_late), registry)
  if response is :accepted { @to_pass_on.push(chain) }
  response
}

// Returns the chains to send to every office, which leave out any batch that it has dropped.
pub fn Observer.pass_on(edit self) -> List<Chain> {
  claim result == (old self).still_to_pass_on()
  claim @to_pass_on.is_empty() and identical(@ledger, old @ledger)

  replace(edit @to_pass_on, []).filter(chain => @ledger.holds(chain.announcement))
}
