// The stages of one round, and what the honest offices and observers send in them.
part of simulation

// The three stages of a round are the relays and moves, what the observers pass on, and the late
// moves. Each stage's packets all arrive before the next begins.
fn City.play_round(edit self, plan: Plan, edit network: Network) {
  proved require @is_cast_for(plan), @is_settled(), @has_played(plan)
  claim @is_cast_for(plan) and @is_settled() and @has_played(plan) and @round == old @round + 1

  round = @round + 1
  moves = plan.moves.filter(move => move.round == round)
  on_time = @collude(moves, is_late: false)
  late = @collude(moves, is_late: true)

  spec before = self
  @relay(on_time, edit network)
  spec relayed = self
  if not @observers.is_empty() { @pass_on(edit network) }
  if not late.is_empty() { @exchange(late, edit network) }

  prove @follows(relayed) and @follows(before)
  prove every packet in on_time { @has_taken_in(packet) }
  prove every move in moves { @has_informed_addressees(move, plan) } by {
    move_informs_addressees(self, plan, move, if move.is_late { late } else { on_time })
  }

  prove every announcement: Announcement {
    if @is_known(announcement) and not before.is_known(announcement) {
      is_announced(plan, announcement, @round)
    }
  } by {
    if relayed.is_known(announcement) {
      was_announced(relayed, plan, moves, on_time, announcement)
    } else {
      was_announced(self, plan, moves, late, announcement)
    }
  }
}

// Starts a round, in which the honest offices' relays travel along with the colluders' packets.
fn City.relay(edit self, from_colluders: [Packet], edit network: Network) {
  proved require @is_settled()
  claim @relays_have_arrived() and @passed_chains_have_arrived()
  claim @follows(old self) and @round == old @round + 1
  claim every packet in from_colluders { @has_taken_in(packet) }
  claim @has_learned_only_from(from_colluders, old self)
  claim @registry.includes(old @registry)

  relays = @start_round()
  packets = address(relays, 0, @office_count() + @observers.size) + from_colluders
  @exchange(packets, edit network)

  prove every from in 0..@office_count() {
    every announcement: Announcement {
      if @roles[from] is :honest(_) and @registry.has(from, announcement) {
        @all_are_informed(announcement)
      }
    }
  } by {
    relay_has_arrived(old self, self, from, relays[from], announcement)
  }
}

// Returns the chains that each office relays in the new round.
fn City.start_round(edit self) -> List<Frozen<List<Chain>>> {
  proved require @can_wait_a_round()
  claim @follows(old self) and @round == old @round + 1 and result.size == @office_count()
  claim every id in 0..@office_count() {
    has_relayed(id, result[id].value, @round, old @registry, @registry)
  }

  claim every chains in result {
    every chain in chains.value { names_honest_office(chain, @roles) }
  }

  claim @events == old @events and identical(@observers, old @observers)
  claim @registry.includes(old @registry)

  office_count = @office_count()
  @round += 1
  var relays = List<Frozen<List<Chain>>>()
  for id in 0..office_count {
    invariant are_seated(@offices, @roles) and relays.size == id

    invariant every other in 0..office_count {
      every announcement: Announcement {
        is_informed(@offices[other], announcement)
            == is_informed((old @offices)[other], announcement)
          and if other >= id {
            @registry.has(other, announcement) == (old @registry).has(other, announcement)
          }
      }
    }

    invariant every done in 0..id {
      has_relayed(done, relays[done].value, @round, old @registry, @registry)
    }

    invariant every other in 0..office_count {
      if @offices[other] is some(office) {
        office.is_sound(@registry) and office.round == if other < id { @round } else { @round - 1 }
      }
    }

    spec before = @registry
    chains = if edit @offices[id] is some(office) { office.start_round(edit @registry) } else { [] }
    prove every other in 0..office_count {
      if @offices[other] is some(office) { office.is_sound(@registry) }
    } by {
      if other != id and @offices[other] is some(office) {
        offices.stays_sound(office, before, @registry, id)
      }
    }

    relays.push(Frozen.of(chains))
  }

  relays
}

// Each observer sends every office what it has accepted.
fn City.pass_on(edit self, edit network: Network) {
  proved require @round >= 1, @passed_chains_have_arrived()
  claim @passed_chains_have_arrived()
    and every observer in @observers { observer.to_pass_on.is_empty() }
  claim @follows(old self) and @round == old @round and identical(@registry, old @registry)
  claim @has_learned_only_from([], old self)

  passed = @collect_passed()
  @exchange(address(passed, @office_count(), @office_count()), edit network)

  prove every at in 0..@observers.size {
    every to in 0..@office_count() {
      if passed[at].size > 0 { @has_taken_in(Packet { to, chains: passed[at] }) }
    }
  }

  // What an observer holds, it has passed on either just now or before.
  prove every at in 0..@observers.size {
    every chain in passed[at].value { @offices_are_informed(chain.announcement) }
  }

  prove every at in 0..@observers.size {
    every announcement: Announcement {
      if @observers[at].ledger.holds(announcement) {
        (old @observers)[at].has_passed_on(announcement)
          or any chain in passed[at].value { chain.announcement == announcement }
      }
    }
  }
}

// Returns the chains that each observer passes on.
fn City.collect_passed(edit self) -> List<Frozen<List<Chain>>> {
  claim identical(self, City { ..old self, observers: @observers })
  claim result.size == @observers.size and @observers.size == (old @observers).size
  claim every at in 0..@observers.size {
    result[at].value == (old @observers)[at].still_to_pass_on()
      and @observers[at].to_pass_on.is_empty()
      and identical(@observers[at].ledger, (old @observers)[at].ledger)
  }

  var passed = List<Frozen<List<Chain>>>()
  for edit observer in @observers { passed.push(Frozen.of(observer.pass_on())) }
  passed
}
