// What an audit or a comparison finds.
import ./best_splits { BestParts }
import ./problems { Problem, Splitter }
import ./ranges { Range }
import ./schedule { Party }

// Where a split gains, and what it takes to show an example.
pub data Splits { ranges: List<Range>, parts: BestParts }

// The ranges that have each problem, which are ranked by their peaks.
pub data Findings {
  company_losses: List<Range>,
  agent_losses: List<Range>,
  supervisor_losses: List<Range>,
  jumps: List<Range>,
  customer_splits: Splits,
  agent_splits: Splits,
}

pub fn Findings.losses(self, party: Party) -> [Range] {
  match party {
    :company => @company_losses
    :agent => @agent_losses
    :supervisor => @supervisor_losses
  }
}

pub fn Findings.splits(self, splitter: Splitter) -> read Splits {
  match splitter {
    :customer => @customer_splits
    :agent => @agent_splits
  }
}

pub spec fn Findings.of(self, problem: Problem) -> [Range] {
  match problem {
    :loss(party) => @losses(party)
    :jump => @jumps
    :split(splitter) => @splits(splitter).ranges
  }
}

pub fn Findings.is_empty(self) -> Bool {
  claim result == every problem: Problem { @of(problem).is_empty() }

  prove @of(:jump) == @jumps
  prove every party: Party { @of(:loss(party)) == @losses(party) }
  prove every splitter: Splitter { @of(:split(splitter)) == @splits(splitter).ranges }
  Party.all.all(party => @losses(party).is_empty())
    and @jumps.is_empty()
    and Splitter.all.all(splitter => @splits(splitter).ranges.is_empty())
}
