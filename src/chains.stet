// Chains of endorsements, and the rule that says when one is good enough to believe.

// An office's position among all of the offices.
pub type OfficeId = Size

// The comments that one office collected. Every copy of a batch shares its text. `<` puts batches
// in dictionary order, since it compares UTF-8 bytes, which sort as their code points do.
pub type Batch = Frozen<List<Text>>

// The statement "this is that sender's batch". An endorsement covers both parts. Otherwise an
// office's endorsement of someone else's batch could be passed off as a second batch of its own.
pub data Announcement { sender: OfficeId, batch: Batch }

// What offices send to each other. Anyone can write any names in a chain, so only the Registry can
// tell whether they're genuine. Every copy of a chain shares its names, since a long one can arrive
// many times at each office, and each arrival may be kept for the trace.
pub data Chain { announcement: Announcement, endorsers: Frozen<List<OfficeId>> }

// Stands in for unforgeable signatures, by remembering who really endorsed what.
pub type Registry { endorsers: Map<Announcement, Set<OfficeId>> = Map() }

pub spec fn Registry.is_empty(self) -> Bool {
  every office: OfficeId, announcement: Announcement { not @has(office, announcement) }
}

pub spec fn Registry.includes(self, earlier: Registry) -> Bool {
  every office: OfficeId, announcement: Announcement {
    if earlier.has(office, announcement) { @has(office, announcement) }
  }
}

// Whether this is `earlier` with nothing removed, and nothing added but in `endorser`'s name.
pub spec fn Registry.is_after(self, earlier: Registry, endorser: OfficeId) -> Bool {
  every office: OfficeId, announcement: Announcement {
    if earlier.has(office, announcement) {
      @has(office, announcement)
    } else {
      office == endorser or not @has(office, announcement)
    }
  }
}

pub fn Registry.new() -> Registry {
  claim result.is_empty()

  Registry {}
}

pub fn Registry.has(self, office: OfficeId, announcement: Announcement) -> Bool {
  @endorsers.get(announcement) is some(endorsers) and endorsers.has(office)
}

pub fn Registry.endorse(edit self, endorser: OfficeId, endorsed: Announcement) {
  // This one endorsement is added, and no other appears or disappears.
  claim every office: OfficeId, announcement: Announcement {
    @has(office, announcement)
      == ((old self).has(office, announcement) or (office == endorser and announcement == endorsed))
  }

  @endorsers.get_or_insert(endorsed, Set()).add(endorser)
}

fn Registry.has_all(self, offices: [OfficeId], announcement: Announcement) -> Bool {
  claim result == every office in offices { @has(office, announcement) }

  endorsers = @endorsers.get(announcement) else return offices.is_empty()
  offices.all(office => endorsers.has(office))
}

pub table Flaw      | message: Str {
  too_short         | "it has too few endorsers for this round"
  wrong_start       | "it doesn't start with its sender"
  repeated_endorser | "it names an endorser twice"
  forged            | "it has a forged endorsement"
}

// The spec's rule: a batch that first arrives in a given round needs at least that many distinct
// endorsers, starting with its sender.
pub spec fn Chain.is_valid(self, round: Int, registry: Registry) -> Bool {
  @endorsers.size >= round
    and @endorsers.size > 0
    and @endorsers[0] == @announcement.sender
    and @endorsers.all_distinct(office => office)
    and every office in @endorsers { registry.has(office, @announcement) }
}

// Returns why this chain can't be believed in this round, or none if it can.
pub fn Chain.flaw(self, round: Int, registry: Registry) -> Flaw? {
  claim (result is none) == @is_valid(round, registry)

  if @endorsers.size < round { return :too_short }
  if @endorsers.first() != @announcement.sender { return :wrong_start }
  if has_repeats(@endorsers.value) { return :repeated_endorser }
  if not registry.has_all(@endorsers.value, @announcement) { return :forged }
  none
}

fn has_repeats(offices: [OfficeId]) -> Bool {
  claim result == not offices.all_distinct(office => office)

  var seen = Set<OfficeId>()
  for office in offices {
    if not seen.add(office) { return true }
  }

  false
}
