// Replays the kernel's events, to tell when a name passes from one page to another, and when two
// are exchanged.
//
// A file that takes a page's name is usually a save of that page. But a script may set each page
// aside under one working name while it writes the page's replacement. So once a page has a
// replacement, only a newly written file can be its save.
import sorted { SortedMap }
import ./addresses { Address }
import ./exchanges
import ./history { Reuse, Stop }
import ./site { Tree }

// What happened to a file or a folder.
pub data Step { stop: Stop, action: Action, is_folder: Bool = false }

pub type Action =
  | created
  | arrived  // From out of sight.
  | renamed(from: Address)
  | removed
  | departed  // Out of sight.
  | edited    // In place.
  | unknown   // Events were lost.

pub type Names {
  // What each name that has lately been used has, or had last.
  uses: SortedMap<Address, Use> = SortedMap.new(),
  // By page, for those that have lately been replaced or removed.
  fates: Map<Int, Fate> = Map(),
  round_start: Int = 0,
  last_departure: Int = 0,
}

// `origin` is where a renamed folder was when the round of `event` began.
data Use { file: File, state: State, event: Int, origin: Address? = none }
type State = there | renamed_away | removed

data File {
  page: Int,              // A number that the page's saves share.
  came_at: Int = 0,       // The event that renamed the page to this name.
  made_at: Int? = none,   // The event that created the file, while it may only be a temporary one.
  replaces: Int? = none,  // The page that had this name until it was renamed.
  passer: Passer? = none,
  has_taken_over: Bool = false,  // The name was another page's, so it's no working name.
}

// A page that had been renamed to a name and away, when another came there.
data Passer { page: Int, successor: Stop }

// A page's replacement is the next file to have a name that the page was renamed from. It's new
// unless it was a page already.
data Fate { event: Int, is_replaced: Bool = false, new_replacement: Address? = none }

pub fn Names.new() -> Names { Names {} }

pub data Findings {
  reuses: List<(Address, Reuse)> = [],
  // The kernel reports an exchange as a rename to this stop, and one back at this event.
  exchanges: Map<Stop, Int> = Map(),
}

// Takes note that the page which came to this stop has the name from then on.
fn Findings.note_arrival(edit self, stop: Stop) {
  @reuses.push((stop.address, :by_arrival(stop.event)))
}

// Takes the steps of the round that changed the tree from `before` to `after`, in order. Events up
// to `horizon` are no longer within the gap.
pub fn Names.replay(edit self, steps: [Step], before: Tree, after: Tree, horizon: Int) -> Findings {
  @uses.retain((_, use) => use.event > horizon)
  @fates.retain((_, fate) => fate.event > horizon)

  returns = exchanges.find_returns(steps)
  has_returning_folder = returns.any((at, _) => steps[at].is_folder)
  folders = if has_returning_folder { folders_of(before) } else { Set() }
  var findings = Findings {}, done = Set<Int>(), is_whole = true
  for at, Step { stop, action, is_folder } in steps {
    match action {
      :created => @write(stop, File { page: stop.event, made_at: stop.event }, is_new: true)
      // It may be a page that has been out of sight.
      :arrived => @write(stop, File { page: stop.event }, is_new: @last_departure <= horizon)
      :renamed(source) => if not done.has(at) {
        is_over = @is_taken(stop.address, place => {
          is_whole and (before.pages.has(place) or folders.has(place))
        })

        may_be_temporary = @uses.get(source)?.file.made_at is not none
        if is_over
            and returns.get(at) is some(back)
            and back.is_exchange(
              may_be_temporary,
              is_left_occupied: after.pages.has(stop.address),
            ) {
          @exchange(stop, steps[back.at].stop, is_folder, edit findings)
          done.add(back.at)
        } else {
          @rename(source, stop, is_over, is_folder, edit findings)
        }
      }
      :removed => @remove(stop)
      :departed => {
        @remove(stop)
        @last_departure = stop.event
      }
      :edited => {}
      :unknown => (@uses, @fates, is_whole) = (SortedMap.new(), Map(), false)
    }
  }

  @round_start = steps.last()?.stop.event else @round_start
  findings
}

fn folders_of(tree: Tree) -> Set<Str> {
  var folders = Set<Str>()
  for address, _ in tree.pages { folders.extend(addresses.with_folders(address)[1..]) }
  folders
}

fn Names.rename(
  edit self,
  source: Str,
  target: Stop,
  is_over: Bool,
  is_folder: Bool,
  edit findings: Findings,
) {
  origin = if is_folder { @origin(source) } else { none }
  file = @take(source, target, is_over, edit findings)
  @put(file, target, is_over, edit findings)
  if is_folder { @attach(target.address, origin, @detach(source)) }
}

fn Names.exchange(edit self, there: Stop, back: Stop, is_folder: Bool, edit findings: Findings) {
  findings.exchanges[there] = back.event
  origins = (@origin(back.address), @origin(there.address))
  one = @take(back.address, there, is_over: true, edit findings)
  other = @take(there.address, back, is_over: false, edit findings)
  @put(one, Stop { ..there, event: back.event }, is_over: false, edit findings)
  @put(other, back, is_over: false, edit findings)
  if is_folder {
    contents = (@detach(back.address), @detach(there.address))
    @attach(there.address, origins.0, contents.0)
    @attach(back.address, origins.1, contents.1)
  }
}

// Takes note of a new file, which is the next save of any page that was removed from this name.
fn Names.write(edit self, stop: Stop, take file: File, is_new: Bool) {
  if @uses.get(stop.address) is some(former) {
    if former.state is :renamed_away {
      if former.file.made_at is none { file.replaces = former.file.page }
      @note_replacement(stop.address, former, is_new)
    } else {
      may_be_temporary =
        former.file.made_at is not none or @new_replacement(former.file) is not none
      file = File { ..former.file, made_at: if may_be_temporary { file.made_at } else { none } }
    }
  }

  _ = @uses.put(stop.address, Use { file, state: :there, event: stop.event })
}

// Returns the file that's renamed from `source`, over another file or not.
fn Names.take(
  edit self,
  source: Str,
  target: Stop,
  is_over: Bool,
  edit findings: Findings,
) -> File {
  var file = @uses.get(source)?.file else File { page: target.event }

  if file.replaces is some(page) and @fates.get(page)?.new_replacement != source {
    file.replaces = none
  }

  overwritten = if is_over { @uses.get(target.address)?.file.page } else { none }

  // Doing away with its own original makes a replacement the page.
  if overwritten is not none and overwritten == file.replaces { file.made_at = none }

  // Two pages have passed through this name, and the first wasn't removed in favor of the second.
  if file.passer is some(Passer { page, successor }) and overwritten != page {
    was_removed = @fates.get(page) is some(fate) and fate.event > successor.event
    if not was_removed { findings.note_arrival(successor) }
  }

  // It was only a temporary file, and so it neither saved nor replaced the name's last page.
  if is_over and file.made_at is some(made_at) {
    if @new_replacement(file) is not none {
      findings.reuses.push((source, :by_temporary_file(target.event)))
      file.page = made_at
    }

    if file.replaces.take() is some(page) and edit @fates.get(page) is some(fate) {
      fate.new_replacement = none
    }
  }

  _ = @uses.put(source, Use { file, state: :renamed_away, event: target.event })
  file
}

fn Names.put(edit self, file: File, stop: Stop, is_over: Bool, edit findings: Findings) {
  is_save = is_over and file.made_at is not none
  var next = if is_save {
    File { page: stop.event }
  } else {
    File { page: file.page, came_at: stop.event }
  }

  if @uses.get(stop.address) is some(former)
      and former.file.page != file.page
      and former.file.page != file.replaces {
    is_written_since = file.made_at is some(made_at) and made_at > former.file.came_at
    next.has_taken_over = true
    if former.state is :renamed_away {
      is_new = is_written_since and file.replaces is none
      if not is_written_since and former.file.came_at > 0 {
        next.passer = Passer { page: former.file.page, successor: stop }
      }

      @note_replacement(stop.address, former, is_new)
    } else if is_written_since {
      next = File { ..former.file, made_at: none }
    } else if @fates.get(former.file.page) is some(fate) {
      // A page that has moved, and whose old name has gone to another page, may well be saved over.
      was_set_aside =
        fate.is_replaced and former.state is :removed and not former.file.has_taken_over
      if fate.new_replacement is not none or was_set_aside {
        findings.note_arrival(stop)
        next.has_taken_over = false
      }

      @confirm_replacement(former.file)
    }
  }

  _ = @uses.put(stop.address, Use { file: next, state: :there, event: stop.event })
}

fn Names.remove(edit self, stop: Stop) {
  file = @uses.get(stop.address)?.file else File { page: stop.event }
  _ = @uses.put(stop.address, Use { file, state: :removed, event: stop.event })
  @fates.get_or_insert(file.page, Fate { event: stop.event }).event = stop.event
  @confirm_replacement(file)
}

fn Names.note_replacement(edit self, address: Str, original: Use, is_new: Bool) {
  edit fate = @fates.get_or_insert(original.file.page, Fate { event: original.event })
  (fate.event, fate.is_replaced) = (max(fate.event, original.event), true)
  if is_new { fate.new_replacement = address }
}

fn Names.new_replacement(self, file: File) -> Address? { @fates.get(file.page)?.new_replacement }

// Once its original is gone, a replacement is the page, and no temporary file.
fn Names.confirm_replacement(edit self, original: File) {
  edit use = @uses.get(@new_replacement(original) else return) else return
  if use.file.replaces == original.page { use.file.made_at = none }
}

// Takes out the names that are inside a folder, each with its path from there.
fn Names.detach(edit self, folder: Str) -> List<(Text, Use)> {
  inside = sorted.with_prefix(@uses.iter(), folder + "/").map((address, _) => copy address)
  inside.filter_map(address => (copy address[folder.size..], try @uses.remove(address)))
}

fn Names.attach(edit self, folder: Str, take origin: Address?, take contents: List<(Text, Use)>) {
  if edit @uses.get(folder) is some(use) { use.origin = origin }
  for (rest, use) in take contents { _ = @uses.put(folder + rest, use) }
}

// Whether a name has a file or a folder, given which had one when the round began.
fn Names.is_taken(self, address: Str, was_taken: fn(Str) -> Bool) -> Bool {
  if @uses.get(address) is some(use) and use.event > @round_start { return use.state is :there }
  @origin(address) is some(origin) and was_taken(origin)
}

// Where whatever is at this address was when the round began, if it was in the site.
fn Names.origin(self, address: Str) -> Address? {
  for place in addresses.with_folders(address) {
    if @uses.get(place) is some(use) and use.event > @round_start {
      return (try use.origin) + address[place.size..]
    }
  }

  address
}
