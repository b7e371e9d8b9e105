// Guesses at the page that a reader wanted. They're for the report alone, and the limits in
// package.stet keep them from every other module.
import unicode
import ./addresses { Address, index_name }
import ./site { Site }

// How many slips of the keyboard a guess may assume.
type Slips = Int where 0 <= it <= 2

// Mail programs take the punctuation after a link for part of it.
const trailing_punctuation = ascii_set(".,;:!'\")]> /")
const optional_endings: List<Text> = ["/index.html", ".html", ".htm"]

pub type Guesser {
  candidates: List<Candidate>,
  // The page that has each name, or none if several do.
  by_name: Map<Text, Address?>,
}

// An address that works, or once did, and the page that it leads to.
type Candidate { letters: List<Char>, stem_size: Size, page: Address }

pub fn Guesser.new(site: Site) -> Guesser {
  var candidates = List<Candidate>(), by_name = Map<Text, Address?>()
  for page, _ in site.tree.pages {
    candidates.push(candidate(page, page))
    name = name_of(page)
    by_name[name] = if by_name.has(name) { none } else { some(page) }
  }

  for address, moved_to in site.moved {
    page = if site.decision_for(address)?.outcome is some(:sent(chosen)) {
      chosen
    } else {
      moved_to
    }

    candidates.push(candidate(address, page))
  }

  Guesser { candidates, by_name }
}

fn candidate(address: Str, page: Str) -> Candidate {
  folded = fold(address)
  Candidate { letters: folded.char_list(), stem_size: stem(folded).char_count(), page }
}

fn fold(address: Str) -> Text { unicode.lower(addresses.decode(address).utf8_lossy()) }

fn stem(address: Str) -> Str {
  for ending in optional_endings {
    if address.strip_suffix(ending) is some(rest) { return rest }
  }

  address
}

// An index page goes by its folder's name.
fn name_of(page: Str) -> Str {
  path = page.trim_suffix("/" + index_name).trim_suffix("/")
  path.cut_last('/').1 else path
}

// The one page that has this name, in whatever folder.
pub fn Guesser.namesake(self, address: Str) -> Address? { try try @by_name.get(name_of(address)) }

// The page whose address, or old address, is spelled most like this one, if any is close.
pub fn Guesser.respell(self, address: Str) -> Address? {
  folded = fold(address)
  trimmed = folded.trim_end_chars(trailing_punctuation)
  letters = trimmed.char_list()
  limit = allowed_slips(stem(trimmed).char_count())
  close = @candidates.filter_map(each => {
    spellings = [each.letters[..], each.letters[..each.stem_size]]
    slips = try spellings.filter_map(spelling => distance(letters, spelling, limit)).min()
    (slips, each.page[..])
  })

  (try close.min()).1
}

// One slip turns a very short address into almost any other.
table allowed_slips(stem_size: Int) -> Slips {
  0..=3 => 0
  4..=9 => 1
  else  => 2
}

// How many letters have to be added, dropped, changed or swapped with their neighbor to turn one
// text into the other, or none if that's over the limit.
fn distance(first: [Char], second: [Char], limit: Slips) -> Int? {
  if (first.size - second.size).abs() > limit { return none }
  var same = 0
  while same < min(first.size, second.size) and first[same] == second[same] { same += 1 }
  (a, b) = (first[same..], second[same..])
  if a.is_empty() or b.is_empty() { return a.size + b.size }
  if limit == 0 { return none }

  is_swap = a.size > 1 and b.size > 1 and a[0] == b[1] and a[1] == b[0]
  var best: Int? = if is_swap { distance(a[2..], b[2..], limit - 1) } else { none }
  for (from_a, from_b) in [(1, 1), (1, 0), (0, 1)] {
    rest = distance(a[from_a..], b[from_b..], limit - 1) else continue
    best = min(rest, best else rest)
  }

  1 + try best
}
