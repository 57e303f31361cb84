// Which contradictory histories someone has looked into. A settlement is of one version of a
// history, and ends when that changes.
part of ledger

// A history never has the same version twice. Its `records` and its `revision` only rise, and while
// they stay the same, all that can happen to its `kinds` is that a pass revives a chip.
//
// It's worked out when it's needed, so an upload stores nothing for it, and the order of uploads
// doesn't show in it.
pub data Version { records: Int, revision: Int, kinds: List<Kind> }

pub fn Version.token(self) -> Text {
  "{@records}-{@revision}-{@kinds.sum(kind => 1 << Int(kind))}"
}

// `kinds` are those of the contradictions that the history has now.
pub fn Ledger.version(self, id: HistoryId, kinds: [Kind]) -> Version {
  Version { records: @count_naming(id), revision: @revisions.get(id.key()) else 0, kinds }
}

// For a chip, this reads the whole history. A unit can have only one kind, so its flag tells.
pub fn Ledger.current_version(self, id: HistoryId) -> Version {
  kinds: List<Kind> = match id.subject {
    :chip => contradictions.in_chip(id.marking, @history(id)).map(found => found.kind)
    :unit => if @flags.has(id.key()) { [:serial_on_two_chips] } else { [] }
  }

  @version(id, kinds)
}

fn Ledger.revise(edit self, id: HistoryId) {
  key = id.key()
  @revisions.put(key, (@revisions.get(key) else 0) + 1)
  @reopen(id)
}

pub type HistoryState = open | settled

// A history with no contradiction has no state.
pub fn Ledger.state_of(self, id: HistoryId) -> HistoryState? {
  key = id.key()
  if not @flags.has(key) { return none }
  if @settlements.has(key) { :settled } else { :open }
}

// `version` has to be the history's current one, and to have a contradiction.
pub fn Ledger.settle(edit self, id: HistoryId, take version: Version) {
  @settlements.put(id.key(), version)
}

pub fn Ledger.reopen(edit self, id: HistoryId) {
  key = id.key()
  if @settlements.has(key) { @settlements.remove(key) }
}

// Opens the history, unless it was settled with this kind of contradiction.
fn Ledger.reopen_for(edit self, id: HistoryId, kind: Kind) {
  if @settlements.get(id.key()) is some(settled) and not settled.kinds.has(kind) { @reopen(id) }
}
