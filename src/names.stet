// Replays the kernel's events, to tell when a name passes from one page to another.
//
// A file that takes a page's name is usually a save of that page. But a script may set each page
// aside under one working name while it writes the page's replacement. So once a page has a
// replacement, only a newly written file can be its save.
import sorted { SortedMap }
import ./addresses { Address }
import ./journal { Stop }
import ./site { Tree }

// What happened to a file or a folder.
pub data Step { stop: Stop, action: Action, is_folder: Bool = false }

pub type Action =
  | created
  | arrived  // From out of sight.
  | renamed(from: Address)
  | removed  // Or moved out of sight.
  | unknown  // Events were lost.

pub type Names {
  // What each name that has lately been used has, or had last.
  uses: SortedMap<Address, Use> = SortedMap.new(),
  // By page, for those that have lately been replaced or removed.
  fates: Map<Int, Fate> = Map(),
  round_start: Int = 0,
}

// `origin` is where a renamed folder was when the round of `event` began.
data Use { file: File, state: State, event: Int, origin: Address? = none }
type State = there | renamed_away | removed

data File {
  page: Int,              // A number that the page's saves share.
  came_at: Int = 0,       // The event that renamed the page to this name.
  made_at: Int? = none,   // The event that created the file, while it may only be a temporary one.
  replaces: Int? = none,  // The page that had this name until it was renamed.
  passer: Int? = none,    // The page that was renamed to this name and away, just before this one.
}

// A page's replacement is the next file to have a name that the page was renamed from. It's new
// unless it was a page already.
data Fate { event: Int, is_replaced: Bool = false, new_replacement: Address? = none }

pub fn Names.new() -> Names { Names {} }

// Takes the steps of the round that began with the tree `before`, in order. Returns each time that
// a name began to stand for another page. Events up to `horizon` are no longer within the gap.
pub fn Names.replay(edit self, steps: [Step], before: Tree, horizon: Int) -> List<Stop> {
  @uses.retain((_, use) => use.event > horizon)
  @fates.retain((_, fate) => fate.event > horizon)

  var reuses = List<Stop>()
  for Step { stop, action, is_folder } in steps {
    match action {
      :created => @write(stop, File { page: stop.event, made_at: stop.event })
      :arrived => @write(stop, File { page: stop.event })
      :renamed(source) => {
        origin = if is_folder { @origin(source) } else { none }
        is_over = @has_file(stop.address, before)
        file = @take(source, stop, is_over, edit reuses)
        @put(file, stop, is_over, edit reuses)
        if is_folder { @move_folder(source, stop.address, origin) }
      }
      :removed => @remove(stop)
      :unknown => (@uses, @fates) = (SortedMap.new(), Map())
    }
  }

  @round_start = steps.last()?.stop.event else @round_start
  reuses
}

// Takes note of a new file, which is the next save of any page that was removed from this name.
fn Names.write(edit self, stop: Stop, take file: File) {
  if @uses.get(stop.address) is some(former) {
    if former.state is :renamed_away {
      if former.file.made_at is none { file.replaces = former.file.page }
      @note_replacement(stop.address, former, is_new: true)
    } else {
      may_be_temporary =
        former.file.made_at is not none or @new_replacement(former.file) is not none
      file = File { ..former.file, made_at: if may_be_temporary { file.made_at } else { none } }
    }
  }

  _ = @uses.put(stop.address, Use { file, state: :there, event: stop.event })
}

// Returns the file that's renamed from `source`, over another file or not.
fn Names.take(
  edit self,
  source: Str,
  target: Stop,
  is_over: Bool,
  edit reuses: List<Stop>,
) -> File {
  var file = @uses.get(source)?.file else File { page: target.event }

  overwritten = if is_over { @uses.get(target.address)?.file.page } else { none }

  // Doing away with its own original makes a replacement the page.
  if overwritten is not none and overwritten == file.replaces { file.made_at = none }

  // Two pages have passed through this name, and the first wasn't removed in favor of the second.
  if file.passer is some(page) and overwritten != page {
    was_removed = @fates.get(page) is some(fate) and fate.event > file.came_at
    if not was_removed { reuses.push(Stop { address: source, event: file.came_at }) }
  }

  // It was only a temporary file, and so it neither saved nor replaced the name's last page.
  if is_over and file.made_at is some(made_at) {
    if @new_replacement(file) is not none {
      reuses.push(Stop { address: source, event: target.event - 1 })
      file.page = made_at
    }

    if file.replaces is some(page) and edit @fates.get(page) is some(fate) {
      if fate.new_replacement == source { fate.new_replacement = none }
    }
  }

  _ = @uses.put(source, Use { file, state: :renamed_away, event: target.event })
  file
}

fn Names.put(edit self, file: File, stop: Stop, is_over: Bool, edit reuses: List<Stop>) {
  is_save = is_over and file.made_at is not none
  var next = if is_save {
    File { page: stop.event }
  } else {
    File { page: file.page, came_at: stop.event }
  }

  if @uses.get(stop.address) is some(former)
      and former.file.page != file.page
      and former.file.page != file.replaces {
    is_written_since = file.made_at is some(made_at) and made_at > former.file.came_at
    if former.state is :renamed_away {
      is_new = is_written_since and file.replaces is none
      if not is_written_since and former.file.came_at > 0 { next.passer = former.file.page }
      @note_replacement(stop.address, former, is_new)
    } else if is_written_since {
      next = File { ..former.file, made_at: none }
    } else if @fates.get(former.file.page) is some(fate) {
      // A page that has moved, and whose old name has gone to another page, may well be saved over.
      if fate.new_replacement is not none or (fate.is_replaced and former.state is :removed) {
        reuses.push(stop)
      }

      @confirm_replacement(former.file)
    }
  }

  _ = @uses.put(stop.address, Use { file: next, state: :there, event: stop.event })
}

fn Names.remove(edit self, stop: Stop) {
  file = @uses.get(stop.address)?.file else File { page: stop.event }
  _ = @uses.put(stop.address, Use { file, state: :removed, event: stop.event })
  @fates.get_or_insert(file.page, Fate { event: stop.event }).event = stop.event
  @confirm_replacement(file)
}

fn Names.note_replacement(edit self, address: Str, original: Use, is_new: Bool) {
  edit fate = @fates.get_or_insert(original.file.page, Fate { event: original.event })
  (fate.event, fate.is_replaced) = (max(fate.event, original.event), true)
  if is_new { fate.new_replacement = address }
}

fn Names.new_replacement(self, file: File) -> Address? { @fates.get(file.page)?.new_replacement }

// Once its original is gone, a replacement is the page, and no temporary file.
fn Names.confirm_replacement(edit self, original: File) {
  edit use = @uses.get(@new_replacement(original) else return) else return
  if use.file.replaces == original.page { use.file.made_at = none }
}

fn Names.move_folder(edit self, source: Str, target: Str, take origin: Address?) {
  if edit @uses.get(target) is some(use) { use.origin = origin }
  for address in sorted.with_prefix(@uses.iter(), source + "/").map((inside, _) => copy inside) {
    if @uses.remove(address) is some(use) { _ = @uses.put(target + address[source.size..], use) }
  }
}

fn Names.has_file(self, address: Str, before: Tree) -> Bool {
  if @uses.get(address) is some(use) and use.event > @round_start { return use.state is :there }
  @origin(address) is some(origin) and before.pages.has(origin)
}

// Where whatever is at this address was when the round began, if it was in the site.
fn Names.origin(self, address: Str) -> Address? {
  for place in addresses.with_folders(address) {
    if @uses.get(place) is some(use) and use.event > @round_start {
      return (try use.origin) + address[place.size..]
    }
  }

  address
}
