// Recognizes working names. It replays the kernel's events, to tell when a name passes from one
// page to another, and when two are exchanged.
//
// A file that takes a page's name is usually a save of that page. But a script may set each page
// aside under one working name while it writes the page's replacement. So once a page has a
// replacement, only a newly written file can be its save.
//
// The comments give each branch's edits as shell commands, in which `write a` makes a new file.
import sorted { SortedMap }
import ./addresses { Address }
import ./exchanges
import ./history { Reuse, Stop }
import ./site { Tree }

// What happened to a file or a folder.
pub data Step { stop: Stop, action: Action, is_folder: Bool = false }

pub type Action =
  | created
  | arrived  // From out of sight.
  | renamed(from: Address)
  | removed
  | departed  // Out of sight.
  | edited    // In place.
  | unknown   // Events were lost.

pub type Names {
  // What each name that has lately been used has, or had last.
  uses: SortedMap<Address, Use> = SortedMap.new(),
  // By page, for those that have lately been replaced or removed.
  successions: Map<Page, Succession> = Map(),
  round_start: Int = 0,
  last_departure: Int = 0,
}

// `origin` is where a renamed folder was when the round of `event` began.
data Use { file: File, state: State, event: Int, origin: Address? = none }
type State = there | renamed_away | removed

// A page is known by the event at which it was first seen, and its saves share that number.
type Page = Int

data File {
  page: Page,
  came_at: Int? = none,    // The event that renamed the page to this name.
  made_at: Int? = none,    // The event that created the file, while it may only be a temporary one.
  replaces: Page? = none,  // The page that had this name until it was renamed.
  passer: Passer? = none,
  has_taken_over: Bool = false,  // The name was another page's, so it's no working name.
}

// Whether this file is newer than the other's coming to its name, and so may be a save of it.
fn File.is_written_since(self, other: File) -> Bool {
  made_at = @made_at else return false
  made_at > (other.came_at else return true)
}

// A page that had been renamed to a name and away, when another came there.
data Passer { page: Page, successor: Stop }

// What has followed a page. Its replacement is the next file to have a name that the page was
// renamed from. It's new unless it was a page already.
data Succession { event: Int, is_replaced: Bool = false, new_replacement: Address? = none }

pub fn Names.new() -> Names { Names {} }

pub data Findings {
  reuses: List<(Address, Reuse)> = [],
  // The kernel reports an exchange as a rename to this stop, and one back at this event.
  exchanges: Map<Stop, Int> = Map(),
}

// Takes note that the page which came to this stop has the name from then on.
fn Findings.note_arrival(edit self, stop: Stop) {
  @reuses.push((stop.address, :by_arrival(stop.event)))
}

// Takes the steps of the round that changed the tree from `before` to `after`, in order. Events up
// to `horizon` are no longer within the gap.
pub fn Names.replay(edit self, steps: [Step], before: Tree, after: Tree, horizon: Int) -> Findings {
  @uses.retain((_, use) => use.event > horizon)
  @successions.retain((_, succession) => succession.event > horizon)

  returns = exchanges.find_returns(steps)
  has_returning_folder = returns.any((at, _) => steps[at].is_folder)
  folders = if has_returning_folder { folders_of(before) } else { Set() }
  var findings = Findings {}, done = Set<Int>(), is_whole = true
  for at, Step { stop, action, is_folder } in steps {
    match action {
      :created => @write(stop, File { page: stop.event, made_at: stop.event }, is_new: true)
      // It may be a page that has been out of sight.
      :arrived => @write(stop, File { page: stop.event }, is_new: @last_departure <= horizon)
      :renamed(source) => if not done.has(at) {
        is_over = @is_taken(stop.address, place => {
          is_whole and (before.pages.has(place) or folders.has(place))
        })

        may_be_temporary = @uses.get(source)?.file.made_at is not none
        if is_over
            and returns.get(at) is some(back)
            and back.is_exchange(may_be_temporary, after.pages.has(stop.address)) {
          @exchange(stop, steps[back.at].stop, is_folder, edit findings)
          done.add(back.at)
        } else {
          @rename(source, stop, is_over, is_folder, edit findings)
        }
      }
      :removed => @remove(stop)
      :departed => {
        @remove(stop)
        @last_departure = stop.event
      }
      :edited => {}
      :unknown => (@uses, @successions, is_whole) = (SortedMap.new(), Map(), false)
    }
  }

  @round_start = steps.last()?.stop.event else @round_start
  findings
}

fn folders_of(tree: Tree) -> Set<Str> {
  var folders = Set<Str>()
  for address, _ in tree.pages { folders.extend(addresses.with_folders(address)[1..]) }
  folders
}

fn Names.rename(
  edit self,
  source: Str,
  target: Stop,
  is_over: Bool,
  is_folder: Bool,
  edit findings: Findings,
) {
  origin = if is_folder { @origin(source) } else { none }
  file = @take(source, target, is_over, edit findings)
  @put(file, target, is_over, edit findings)
  if is_folder { @attach(target.address, origin, @detach(source)) }
}

fn Names.exchange(edit self, there: Stop, back: Stop, is_folder: Bool, edit findings: Findings) {
  findings.exchanges[there] = back.event
  origins = (@origin(back.address), @origin(there.address))
  one = @take(back.address, there, is_over: true, edit findings)
  other = @take(there.address, back, is_over: false, edit findings)
  @put(one, Stop { ..there, event: back.event }, is_over: false, edit findings)
  @put(other, back, is_over: false, edit findings)
  if is_folder {
    contents = (@detach(back.address), @detach(there.address))
    @attach(there.address, origins.0, contents.0)
    @attach(back.address, origins.1, contents.1)
  }
}

// Takes note of a file that's newly written, or that has come from out of sight.
fn Names.write(edit self, stop: Stop, take file: File, is_new: Bool) {
  if @uses.get(stop.address) is some(former) {
    if former.state is :renamed_away {
      // It's the replacement of the page that has left: `mv a work; write a`.
      if former.file.made_at is none { file.replaces = former.file.page }
      @note_replacement(stop.address, former, is_new)
    } else {
      // It's the next save of the name's page: `rm a; write a`. But at a working name, it may yet
      // turn out to be another page's temporary file: `mv a work; write a; rm work; write work`.
      may_be_temporary =
        former.file.made_at is not none or @new_replacement(former.file.page) is not none
      file = File { ..former.file, made_at: if may_be_temporary { file.made_at } else { none } }
    }
  }

  _ = @uses.put(stop.address, Use { file, state: :there, event: stop.event })
}

// The first half of a rename. Returns the file that leaves `source`, to go over another file or
// not.
fn Names.take(
  edit self,
  source: Str,
  target: Stop,
  is_over: Bool,
  edit findings: Findings,
) -> File {
  var file = @uses.get(source)?.file else File { page: target.event }

  // The original has a later replacement: `mv a b; write a; mv b c; write b`, and now `mv a d`.
  if file.replaces is some(page) and @new_replacement(page) != source { file.replaces = none }

  // Doing away with its own original makes a replacement the page: `mv a b; write a; mv a b`.
  overwritten = if is_over { @uses.get(target.address)?.file.page } else { none }
  if overwritten is not none and overwritten == file.replaces { file.made_at = none }

  // Two pages have passed through this name: `mv a work; mv work c; mv b work; mv work d`.
  if file.passer is some(passer) and not @has_given_way(passer, overwritten) {
    findings.note_arrival(passer.successor)
  }

  // A new file that goes over a page was only a temporary one: `write work; mv work a`.
  if is_over and file.made_at is some(made_at) {
    // So it didn't save the name's last page: `mv b work; write b; rm work; write work; mv work a`.
    if @new_replacement(file.page) is not none {
      findings.reuses.push((source, :by_temporary_file(target.event)))
      file.page = made_at
    }

    // Nor did it replace that page: `mv work b; write work; mv work a`.
    if file.replaces.take() is some(page) and edit @successions.get(page) is some(succession) {
      succession.new_replacement = none
    }
  }

  _ = @uses.put(source, Use { file, state: :renamed_away, event: target.event })
  file
}

// Whether the first of two pages that had a name has been overwritten by the second, or removed
// since that came. The second was then its save.
fn Names.has_given_way(self, passer: Passer, overwritten: Page?) -> Bool {
  overwritten == passer.page
    or (@successions.get(passer.page) is some(succession)
      and succession.event > passer.successor.event)
}

// The second half of a rename.
fn Names.put(edit self, file: File, stop: Stop, is_over: Bool, edit findings: Findings) {
  // A temporary file is no page of its own, so the page that it saves hasn't moved.
  var next = if is_over and file.made_at is not none {
    File { page: stop.event }
  } else {
    File { page: file.page, came_at: stop.event }
  }

  if @uses.get(stop.address) is some(former) {
    match @arrival(file, former) {
      :at_own_name => {}
      :after_move => {
        // If this page leaves too, both may only have passed through, which `take` decides.
        is_newer = file.is_written_since(former.file)
        if not is_newer and former.file.came_at is not none {
          next.passer = Passer { page: former.file.page, successor: stop }
        }

        next.has_taken_over = true
        @note_replacement(stop.address, former, is_new: is_newer and file.replaces is none)
      }
      :as_save => next = File { ..former.file, made_at: none }
      :at_working_name => {
        findings.note_arrival(stop)
        @confirm_replacement(former.file)
      }
      :over_page => next.has_taken_over = true
    }
  }

  _ = @uses.put(stop.address, Use { file: next, state: :there, event: stop.event })
}

// How a renamed file stands to the page that last had its new name. Each example ends with that
// rename.
type Arrival =
  | at_own_name      // `mv a work; mv work a`, or over its original in `mv a b; write a; mv a b`
  | after_move       // `mv a c; mv b a`
  | as_save          // `write work; mv work a`
  | at_working_name  // `mv a work; write a; rm work; mv b work`
  | over_page        // `mv b a`

fn Names.arrival(self, file: File, former: Use) -> Arrival {
  if former.file.page == file.page or former.file.page == file.replaces { return :at_own_name }
  if former.state is :renamed_away { return :after_move }
  if file.is_written_since(former.file) { return :as_save }
  if @was_set_aside(former) { :at_working_name } else { :over_page }
}

// Whether a page was only at this name while it was being replaced at its own.
fn Names.was_set_aside(self, use: Use) -> Bool {
  succession = @successions.get(use.file.page) else return false
  if succession.new_replacement is not none { return true }

  // A page whose old name has gone to another page may just have moved, unless it's been removed:
  // `mv a work; mv draft a; rm work`. Even then, it may have been swapped to this name.
  succession.is_replaced and use.state is :removed and not use.file.has_taken_over
}

fn Names.remove(edit self, stop: Stop) {
  file = @uses.get(stop.address)?.file else File { page: stop.event }
  _ = @uses.put(stop.address, Use { file, state: :removed, event: stop.event })
  @successions.get_or_insert(file.page, Succession { event: stop.event }).event = stop.event
  @confirm_replacement(file)
}

fn Names.note_replacement(edit self, address: Str, original: Use, is_new: Bool) {
  edit succession =
    @successions.get_or_insert(original.file.page, Succession { event: original.event })
  (succession.event, succession.is_replaced) = (max(succession.event, original.event), true)
  if is_new { succession.new_replacement = address }
}

fn Names.new_replacement(self, page: Page) -> Address? { @successions.get(page)?.new_replacement }

// Once its original is gone, a replacement is the page, and no temporary file.
fn Names.confirm_replacement(edit self, original: File) {
  edit use = @uses.get(@new_replacement(original.page) else return) else return
  if use.file.replaces == original.page { use.file.made_at = none }
}

// Takes out the names that are inside a folder, each with its path from there.
fn Names.detach(edit self, folder: Str) -> List<(Text, Use)> {
  inside = sorted.with_prefix(@uses.iter(), folder + "/").map((address, _) => copy address)
  inside.filter_map(address => (copy address[folder.size..], try @uses.remove(address)))
}

fn Names.attach(edit self, folder: Str, take origin: Address?, take contents: List<(Text, Use)>) {
  if edit @uses.get(folder) is some(use) { use.origin = origin }
  for (rest, use) in take contents { _ = @uses.put(folder + rest, use) }
}

// Whether a name has a file or a folder, given which had one when the round began.
fn Names.is_taken(self, address: Str, was_taken: fn(Str) -> Bool) -> Bool {
  if @uses.get(address) is some(use) and use.event > @round_start { return use.state is :there }
  @origin(address) is some(origin) and was_taken(origin)
}

// Where whatever is at this address was when the round began, if it was in the site.
fn Names.origin(self, address: Str) -> Address? {
  for place in addresses.with_folders(address) {
    if @uses.get(place) is some(use) and use.event > @round_start {
      return (try use.origin) + address[place.size..]
    }
  }

  address
}
