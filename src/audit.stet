// The checks that the audit makes of every amount.
import ./ranges { Range, is_reported }
import ./schedule { Party, Schedule }

pub data Findings {
  company_losses: List<Range>,
  agent_losses: List<Range>,
  supervisor_losses: List<Range>,
}

pub fn Findings.losses(self, party: Party) -> [Range] {
  match party {
    :company => @company_losses
    :agent => @agent_losses
    :supervisor => @supervisor_losses
  }
}

pub fn Findings.is_empty(self) -> Bool { Party.all.all(party => @losses(party).is_empty()) }

pub fn examine(prices: Schedule) -> Findings {
  Findings {
    company_losses: find_losses(prices, :company),
    agent_losses: find_losses(prices, :agent),
    supervisor_losses: find_losses(prices, :supervisor),
  }
}

fn find_losses(prices: Schedule, party: Party) -> List<Range> {
  claim every amount in prices.minimum..=prices.limit {
    is_reported(result, amount) == (prices.price(amount).kept_by(party) < 0)
  }

  claim every range in result {
    prices.minimum <= range.first <= range.worst <= range.last <= prices.limit
      and range.harm > 0
      and prices.price(range.worst).kept_by(party) == -range.harm
  }

  ranges.find(prices.minimum, prices.limit, 0, amount => -prices.price(amount).kept_by(party))
}
