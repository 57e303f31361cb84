// Takes a ledger through uploads and rulings, and keeps a plain account of what it should have.
import ./history { Record }
import ./ledger { Ledger }
import ./terms { Prices }

pub type Step = upload | set_aside | restore

// One agreement's walk. `stored` includes the records that are `aside`.
pub data Walk {
  agreement: Text,
  prices: Prices,
  stored: List<Record> = [],
  aside: List<Record> = [],
  rulings: Int = 0,
}

// The records may be any at all. The ledger has to ignore those that the step doesn't apply to.
pub fn Walk.step(edit self, edit ledger: Ledger, step: Step, records: [Record]) {
  match step {
    :upload => {
      known = @stored.size
      for record in records { @stored.push_unique(record) }
      expect ledger.add(@agreement, @prices, records) == @stored.size - known
    }
    :set_aside => {
      @rulings += 1
      ledger.set_aside(@agreement, @prices, records, @rulings)
      for record in records.filter(it => @stored.has(it)) { @aside.push_unique(record) }
    }
    :restore => {
      ledger.restore(@agreement, @prices, records)
      @aside.retain(record => not records.has(record))
    }
  }
}

pub fn Walk.counted(self) -> List<Record> { @stored.filter(record => not @aside.has(record)) }
