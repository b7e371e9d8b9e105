// What editors have decided about addresses. A decision is kept beside the address's proven move,
// which goes on being followed, so that an undo can bring that back.
part of site

pub type Outcome =
  | dismissed
  | sent(to: Address)
  | gone(Sighting)  // The page that its readers were sent to.

pub data Decision {
  outcome: Outcome,
  past: Past = Past {},
  // For a decision on /news/index.html, whether /news has since been a file, with a fate of its
  // own.
  has_met_file: Bool = false,
}

// The decision that covers an address: its own, or else its index page's.
pub fn Site.decision_for(self, address: Str) -> read Decision? {
  claim if @decisions.has(address) {
    result == @decisions.get(address)
  } else if @decisions.get(addresses.index_of(address)) is some(decision)
      and (address.ends_with("/") or not decision.has_met_file) {
    result == decision
  } else {
    result is none
  }

  if @decisions.is_empty() { return none }
  if @decisions.get(address) is some(own) { return own }
  decision = try @decisions.get(addresses.index_of(address))
  if decision.has_met_file and not address.ends_with("/") { return none }
  decision
}

pub fn Site.is_dismissed(self, address: Str) -> Bool {
  @decision_for(address) is some(decision) and decision.outcome is :dismissed
}

pub fn Site.dismiss(edit self, address: Str) { @decide(address, :dismissed, Past {}) }

// Sends an address's readers to `page`, which the editor knows by the address `named`. If that's an
// old address, the page may be in the middle of a save, so its past comes along.
pub fn Site.send(edit self, address: Str, page: Str, named: Str) {
  proved require @tree.pages.has(page)

  @decide(address, :sent(page), if @tree.has_page(named) { Past {} } else { @past_behind(named) })
}

fn Site.past_behind(self, address: Str) -> Past {
  if @decision_for(address) is some(decision) { return decision.past }
  @past(if @knows(address) { address } else { addresses.index_of(address) })
}

fn Site.decide(edit self, address: Str, take outcome: Outcome, take past: Past) {
  proved require if outcome is :sent(page) { @tree.pages.has(page) }

  has_met_file = @tree.pages.has(folder_of_index(address))
  @decisions[address] = Decision { outcome, past, has_met_file }
}

pub fn Site.undo(edit self, address: Str) { _ = @decisions.swap_remove(address) }

// This is /news for /news/index.html, and any other address as it is.
fn folder_of_index(address: Str) -> Str { address.trim_suffix("/index.html") }

// The decisions after this round, in which pages were renamed by way of the addresses in `passed`.
fn Evidence.decisions(self, tree: Tree, passed: Set<Address>) -> Map<Address, Decision> {
  proved require identical(tree, @round.tree)
  proved require every address in passed { @round.had_passer(address) }
  claim @round.keeps_decisions(result)
  claim every address, decision in result {
    not tree.has_page(address) and if decision.outcome is :sent(page) { tree.pages.has(page) }
  }

  var kept = Map<Address, Decision>()
  for address, decision in @before.decisions {
    invariant every each, after in kept {
      @before.decisions.get(each) is some(before) and @round.continues(before, after)
    }

    is_passed = passed.has(address) or passed.has(addresses.index_of(address))
    if tree.has_page(address) or is_passed { continue }

    var next = @follow_decision(decision, tree)
    folder = folder_of_index(address)
    if tree.pages.has(folder) or passed.has(folder) { next.has_met_file = true }
    kept[address] = next
  }

  kept
}

fn Evidence.follow_decision(self, decision: Decision, tree: Tree) -> Decision {
  proved require identical(tree, @round.tree)
  proved require if decision.outcome is :sent(page) { @before.tree.pages.has(page) }
  claim @round.continues(decision, result)
  claim if result.outcome is :sent(page) { tree.pages.has(page) }

  last = match decision.outcome {
    :dismissed => return decision
    :sent(page) => @before.sighting(page, @now)
    :gone(sighting) => sighting
  }

  Followed { page, past } = @follow(last, decision.past, tree)
  outcome: Outcome = if page is some(target) { :sent(target) } else { :gone(last) }
  Decision { outcome, past, has_met_file: decision.has_met_file }
}
