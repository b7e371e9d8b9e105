import ./sites { site_after }

fn guesser() -> Guesser {
  pages = "/news/merger.html=1 /a.html=2 /caf%C3%A9.html=3 /jobs/index.html=4 /en/a.html=5"
  Guesser.new(site_after(["{pages} /press/results.html=6", "{pages} /2026/q4.html=6"]))
}

test "a slip, a change of case, a lost ending or stray punctuation is seen through" {
  typo = each(
    "/news/mreger.html",
    "/new/mergr.html",
    "/NEWS/Merger.html",
    "/news/merger",
    "/news/merger.htm",
    "/news/merger.html).%20",
  )
  expect guesser().respell(typo) == "/news/merger.html"
  expect guesser().respell("/cafe.html") == "/caf%C3%A9.html"
  expect guesser().respell("/job/") == "/jobs/index.html"
}

test "a typo in an old address leads to where that page is now" {
  expect guesser().respell("/press/resutls.html") == "/2026/q4.html"
}

test "nothing is guessed for an address that's far off, or too short to tell" {
  expect guesser().respell(each("/wp-admin", "/news/manager.html", "/b.html", "/")) is none
}

test "a namesake is suggested only if there's just one" {
  expect guesser().namesake("/old/merger.html") == "/news/merger.html"
  expect guesser().namesake(each("/old/jobs/", "/old/jobs/index.html")) == "/jobs/index.html"
  expect guesser().namesake(each("/old/a.html", "/old/other.html")) is none
}

// The textbook table for the optimal string alignment distance.
fn plain_distance(a: [Char], b: [Char]) -> Int {
  var costs = List.filled_by(a.size + 1, i => List.filled_by(b.size + 1, j => i + j))
  for i in 1..=a.size {
    for j in 1..=b.size {
      change = costs[i - 1][j - 1] + if a[i - 1] == b[j - 1] { 0 } else { 1 }
      costs[i][j] = min(change, min(costs[i - 1][j], costs[i][j - 1]) + 1)
      if i > 1 and j > 1 and a[i - 1] == b[j - 2] and a[i - 2] == b[j - 1] {
        costs[i][j] = min(costs[i][j], costs[i - 2][j - 2] + 1)
      }
    }
  }

  costs[a.size][b.size]
}

type Letter = x | y | z

test "the distance agrees with the textbook's" (
  first: List<Letter>,
  second: List<Letter>,
  limit: Slips,
) {
  (a, b) = (
    first.map(each => each.name).join("").char_list(),
    second.map(each => each.name).join("").char_list(),
  )
  expected = plain_distance(a, b)
  expect distance(a, b, limit) == if expected <= limit { some(expected) } else { none }
}
