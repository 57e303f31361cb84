// The version of each history, by which a settlement says what has been looked into.
part of ledger

// A history never has the same version twice. Its `records` and its `revision` only rise, and while
// they stay the same, all that can happen to its `kinds` is that a pass revives a chip.
//
// It's worked out when it's needed, so an upload stores nothing for it, and the order of uploads
// doesn't show in it.
pub data Version { records: Int, revision: Int, kinds: List<Kind> }

pub fn Version.token(self) -> Text {
  "{@records}-{@revision}-{@kinds.sum(kind => 1 << Int(kind))}"
}

// `kinds` are those of the contradictions that the history has now.
pub fn Ledger.version(self, agreement: Str, subject: Subject, id: Str, kinds: [Kind]) -> Version {
  revision = @revisions.get((agreement, subject.name, id)) else 0
  Version { records: @count_naming(agreement, subject, id), revision, kinds }
}

fn Ledger.revise(edit self, key: HistoryKey) {
  @revisions.put(key, (@revisions.get(key) else 0) + 1)
}
