// Which contradictory histories someone has looked into. A settlement is of one version of a
// history, and ends when that changes.
part of ledger

// A history never has the same version twice. Its `records` and its `revision` only rise, and while
// they stay the same, all that can happen to its `kinds` is that a pass revives a chip.
//
// It's worked out when it's needed, so an upload stores nothing for it, and the order of uploads
// doesn't show in it.
pub data Version { records: Int, revision: Int, kinds: List<Kind> }

pub fn Version.token(self) -> Text {
  "{@records}-{@revision}-{@kinds.sum(kind => 1 << Int(kind))}"
}

// `kinds` are those of the contradictions that the history has now.
pub fn Ledger.version(self, agreement: Str, subject: Subject, id: Str, kinds: [Kind]) -> Version {
  revision = @revisions.get((agreement, subject.name, id)) else 0
  Version { records: @count_naming(agreement, subject, id), revision, kinds }
}

// For a chip, this reads the whole history. A unit can have only one kind, so its flag tells.
pub fn Ledger.current_version(self, agreement: Str, subject: Subject, id: Str) -> Version {
  kinds: List<Kind> = match subject {
    :chip => contradictions.in_chip(id, @chip_history(agreement, id)).map(found => found.kind)
    :unit => if @flags.has((agreement, subject.name, id)) { [:serial_on_two_chips] } else { [] }
  }

  @version(agreement, subject, id, kinds)
}

fn Ledger.revise(edit self, key: HistoryKey) {
  @revisions.put(key, (@revisions.get(key) else 0) + 1)
  @reopen(key)
}

pub type HistoryState = open | settled

// A history with no contradiction has no state.
pub fn Ledger.state_of(self, key: HistoryKey) -> HistoryState? {
  if not @flags.has(key) { return none }
  if @settlements.has(key) { :settled } else { :open }
}

// `version` has to be the history's current one, and to have a contradiction.
pub fn Ledger.settle(edit self, key: HistoryKey, take version: Version) {
  @settlements.put(key, version)
}

pub fn Ledger.reopen(edit self, key: HistoryKey) {
  if @settlements.has(key) { @settlements.remove(key) }
}

// Opens the chip's history, unless it was settled with this kind of contradiction.
fn Ledger.reopen_for(edit self, agreement: Str, chip: Str, kind: Kind) {
  key: HistoryKey = (agreement, Subject.chip.name, chip)
  if @settlements.get(key) is some(settled) and not settled.kinds.has(kind) { @reopen(key) }
}

// A new release may find other contradictions in the same records.
fn Ledger.reopen_if_changed(edit self, agreement: Str, subject: Subject, id: Str) {
  key: HistoryKey = (agreement, subject.name, id)
  settled = @settlements.get(key) else return
  if settled != @current_version(agreement, subject, id) { @reopen(key) }
}
