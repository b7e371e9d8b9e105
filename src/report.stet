// The failures that no redirect mends and no editor has dismissed, ranked, each with its likely
// cause.
import unicode
import zone
import ./addresses { Address }
import ./guesses { Guesser }
import ./redirects
import ./site { Sighting, Site }
import ./traffic { Miss, Traffic }

pub data Failure { address: Address, miss: Miss }

pub fn ranked(site: Site, traffic: Traffic) -> List<Failure> {
  // The most hit come first, and ties are in order of address.
  claim every at in 1..result.size { result[at - 1].miss.hits >= result[at].miss.hits }
  claim every at in 1..result.size {
    if result[at - 1].miss.hits == result[at].miss.hits {
      result[at - 1].address < result[at].address
    }
  }

  // Each row is an address that failed, with its own count, and no address has two rows.
  claim every failure in result {
    traffic.misses.get(failure.address) == failure.miss and not is_dealt_with(site, failure.address)
  }

  claim result.all_distinct(failure => failure.address)
  claim every address, miss in traffic.misses {
    is_dealt_with(site, address) or result.has(Failure { address, miss })
  }

  var failures = List<Failure>()
  for address, miss in traffic.misses {
    invariant every failure in failures {
      traffic.misses.get(failure.address) == failure.miss
        and not _rest.has(failure.address)
        and not is_dealt_with(site, failure.address)
    }

    invariant every done, counted in traffic.misses {
      _rest.has(done)
        or is_dealt_with(site, done)
        or failures.has(Failure { address: done, miss: counted })
    }

    if not is_dealt_with(site, address) { failures.push(Failure { address, miss }) }
  }

  // The second sort is stable, so ties stay in the order of their addresses.
  failures.sort_by(failure => failure.address[..])
  prove failures.all_distinct(failure => failure.address)
  failures.sort_by(failure => -failure.miss.hits)
  failures
}

fn is_dealt_with(site: Site, address: Str) -> Bool {
  redirects.moved_to(site, address) is not none or site.is_dismissed(address)
}

// Each failed address is in the redirect table, in the ranking or dismissed, and only one of those.
pub proof fn each_failure_is_listed_once(site: Site, traffic: Traffic, address: Str) {
  claim if redirects.table(site, traffic) returns rows and ranked(site, traffic) returns failures {
    is_ranked = failures.any(failure => failure.address == address)
    is_dismissed = site.is_dismissed(address)
    (if traffic.misses.has(address) {
      rows.has(address) or is_ranked or is_dismissed
    } else {
      not is_ranked and (site.decisions.has(address) or not rows.has(address))
    })
      and not (rows.has(address) and is_ranked)
      and not (is_dismissed and (rows.has(address) or is_ranked))
  }
}

table Cause | label: Str {
  deleted   | "deleted"
  saving    | "saving"
  typo      | "typo"
  published | "exists"
  linked    | "link"
  unknown   | "unknown"
}

data Diagnosis { cause: Cause, note: Text, guess: Address? = none }

fn Diagnosis.explanation(self) -> Text {
  if @guess is some(page) { "{@note}; perhaps {redirects.public_address(page)}" } else { @note }
}

fn diagnose(site: Site, guesser: Guesser, failure: Failure) -> Diagnosis {
  match redirects.fate(site, failure.address) {
    :moved(_) | :dismissed => panic("a redirected or dismissed address isn't ranked")
    :deleted(last) => {
      has_moved =
        last.address != failure.address and last.address != addresses.index_of(failure.address)
      diagnose_deletion(site, guesser, last, if has_moved { "moved" } else { none })
    }
    :sent_and_gone(last) => diagnose_deletion(site, guesser, last, "sent")
    :page(_) if failure.miss.met_gap => {
      Diagnosis { cause: :saving, note: "missing for a moment while it was saved" }
    }
    :page(_) => Diagnosis { cause: :published, note: "the page is there now" }
    :behind_link => Diagnosis { cause: :linked, note: "symbolic links aren't followed" }
    :unknown => if guesser.respell(failure.address) is some(page) {
      Diagnosis { cause: :typo, note: "probably misspelled", guess: page }
    } else {
      guess = guesser.namesake(failure.address)
      Diagnosis { cause: :unknown, note: "no page was ever seen there", guess }
    }
  }
}

// `verb` says how the address came to lead to the page, unless that was its own.
fn diagnose_deletion(site: Site, guesser: Guesser, last: Sighting, verb: Str?) -> Diagnosis {
  page = redirects.public_address(last.address)
  route = if verb is some(how) { "{how} to {page}, and " } else { "" }
  has_successor = site.tree.pages.has(last.address)
  guess = if has_successor { some(last.address) } else { guesser.namesake(last.address) }
  Diagnosis { cause: :deleted, note: "{route}gone since {minute(last.at)}", guess }
}

fn minute(at: Moment) -> Text { zone.format("%Y-%m-%d %H:%M", at) }

pub fn render(site: Site, traffic: Traffic, max_rows: Size) -> Text {
  var text = render_ranking(site, traffic, max_rows)
  if traffic.forgotten_hits > 0 {
    text.add("Requests for forgotten addresses: {traffic.forgotten_hits}\n")
  }

  text
}

fn render_ranking(site: Site, traffic: Traffic, max_rows: Size) -> Text {
  failures = ranked(site, traffic)
  shown = failures.first_items(max_rows)
  dismissed = traffic.misses.count((address, _) => site.is_dismissed(address))
  var summary = "Failed addresses: {traffic.misses.size - failures.size - dismissed} redirected, "
  if dismissed > 0 { summary.add("{dismissed} dismissed, ") }
  summary.add("{failures.size} remaining")
  if shown.is_empty() { return "{summary}\n" }

  guesser = Guesser.new(site)
  var rows: List<List<Text>> = [["HITS", "LAST (UTC)", "CAUSE", "ADDRESS"]]
  for failure in shown {
    diagnosis = diagnose(site, guesser, failure)

    // The note shares the last column, so that one very long address doesn't widen every row.
    rows.push([
      "{failure.miss.hits}",
      minute(failure.miss.last),
      diagnosis.cause.label,
      "{failure.address}  ({diagnosis.explanation()})",
    ])
  }

  cut = if shown.size < failures.size { ", {shown.size} shown" } else { "" }
  "{unicode.format_table(rows, [:right])}\n{summary}{cut}\n"
}
