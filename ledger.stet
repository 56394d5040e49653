// Keeps account of whose turn it is, so that each part has its share of a set of cells as members
// join it or leave. The rest of the usable cells, which are in no part, take turns too.

import ./parts { Part, are_parts_of }
import ./path_crowd { PathCrowd }

// What a member does in each turn.
pub type Change = joins | leaves

pub type Ledger { accounts: List<Account> }

// `share` is a part's share of the usable cells, and `turns_due` is how many turns would bring it
// to that share of the members.
type Account { share: F64, turns_due: F64 }

pub spec fn Ledger.size(self) -> Int { @accounts.size }

pub fn Ledger.new(parts: [Part], members: PathCrowd, change: Change) -> Ledger {
  proved require are_parts_of(parts, members.paths.cells)
  claim never panics
  claim result.size() == parts.size

  in_all = F64(members.count())
  accounts = parts.map(part => {
    share = F64(part.cells.size) / F64(members.paths.length)
    surplus = F64(part.cells.count(cell => members.has(cell))) - share * in_all
    Account { share, turns_due: if change is :leaves { surplus } else { -surplus } }
  })

  Ledger { accounts }
}

// Gives a turn to whoever is due the most. Returns that part's position, or none for the rest, who
// win a tie.
pub fn Ledger.take_turn(edit self) -> Size? {
  claim never panics
  claim @size() == (old self).size()
  claim if result is some(at) { at < @size() }

  // With this turn, all that's due adds up to 1.
  var due_to_the_rest = 1.0
  for edit account in @accounts {
    account.turns_due += account.share
    due_to_the_rest -= account.turns_due
  }

  at = try @accounts.find_max_by(account => account.turns_due)
  if @accounts[at].turns_due <= due_to_the_rest { return none }
  @accounts[at].turns_due -= 1.0
  at
}
