// missing-pages watch --site FOLDER --log FILE --state FOLDER [--settle DURATION] [--gap DURATION]
// missing-pages report --state FOLDER [--top N]
// missing-pages redirect --state FOLDER [--folder] OLD NEW
// missing-pages dismiss --state FOLDER ADDRESS...
// missing-pages undo --state FOLDER ADDRESS...
// missing-pages decisions --state FOLDER
import cli
import io
import sockets
import system
import ./addresses { Address }
import ./inbox
import ./log_files { Follower }
import ./orders { Order }
import ./report
import ./store { Store }
import ./watcher

// Finds out why a site's pages are missing, and redirects the ones that moved.
type Command =
  | watch(Watch)  // follow the site and its log, and keep redirects.txt up to date
  | report(Report)  // rank the failures that no redirect mends
  | redirect(old_address: Link, new_path: Local, Redirect)  // send an address's readers to a page
  | dismiss(addresses: Links, Editing)  // keep addresses out of the table and the report
  | undo(addresses: Links, Editing)  // remove the decisions on addresses
  | decisions(Editing)  // list the redirects and dismissals that editors have made

data Watch {
  site: cli.File,       // the folder that the server sends pages from
  log: cli.File,        // the server's request log, in the Common or Combined format
  state: cli.File,      // the folder for redirects.txt and the watcher's own files
  settle: Settle = 2s,  // how long the site has to be quiet before its changes count
  gap: Duration = 1m,   // a page that's back within this time was only being saved
}

data Report {
  state: cli.File,  // the watcher's folder
  top: Size = 50,   // how many addresses to list
}

data Redirect {
  state: cli.File,  // the watcher's folder
  folder: Bool,     // redirect every page that's gone from one folder to the same path in another
}

data Editing {
  state: cli.File,  // the watcher's folder
}

// An address as an editor gives it.
type Link = Text where read_address(it) is not none, "has to be a path, such as /news/, or a URL"
type Links = List<Link> where it.size > 0

// Where readers are to be sent. The site's host isn't known, so a URL may be another site's.
type Local = Text where it.starts_with("/"), "has to be a path on this site, such as /news/"

type Settle = Duration where it > 0s, "has to be above 0"

Command is cli.Cli
Report is cli.Cli { state as "--state FOLDER" }
Redirect is cli.Cli { state as "--state FOLDER" }
Editing is cli.Cli { state as "--state FOLDER" }

Watch is cli.Cli {
  site as "--site FOLDER"
  log as "--log FILE"
  state as "--state FOLDER"
  settle as "--settle DURATION"
  gap as "--gap DURATION"
}

fn watch(arguments: Watch) -> u8 {
  site = arguments.site.path()
  if io.stat(site)?.kind != :folder { return complain(2, "--site isn't a folder") }
  log_folder: Path = "{arguments.log.setting().parent_folder()}"
  log_name = arguments.log.text().cut_last('/').1 else arguments.log.text()
  match io.stat(arguments.log.path())?.kind {
    some(:file) => {}
    // The server may start after the watcher.
    none if io.exists(log_folder) => Log.line("waiting for {arguments.log} to be created")
    else => return complain(2, "--log isn't a file")
  }

  // The server would hand out the watcher's files, and each save would count as a change.
  if io.is_within(arguments.state.path(), site) { return complain(2, "--state is inside --site") }

  state = Store.at(arguments.state.path())
  _lock = state.lock() catch io.Error { reason: :busy, .. } {
    return complain(1, "another watcher is using {arguments.state}")
  }

  options = watcher.Options { site, settle: arguments.settle, max_gap: arguments.gap }
  is_saved = sockets.receive_signals([:int, :term, :hup], signals => {
    watcher.run(options, state, Follower.new(log_folder, log_name), signals)
  })

  if is_saved { 0 } else { complain(1, "stopped before the latest changes were saved") }
}

fn print_report(arguments: Report) -> u8 {
  state = Store.at(arguments.state.path())
  site = state.load_site() else return complain(1, "no watcher has used {arguments.state} yet")
  text = report.render(site, state.load_reading().traffic, arguments.top)
  io.with_stdout(print => print(text))
  0
}

fn read_address(text: Str) -> Address? { addresses.of_request(system.raw_name_bytes(text)) }

fn address_of(link: Link) -> Address { read_address(link) else panic("a link has an address") }

fn redirect(old_link: Link, new_path: Local, arguments: Redirect) -> u8 {
  (from, to) = (address_of(old_link), address_of(new_path))
  order: Order = if arguments.folder { :redirect_folder(from, to) } else { :redirect(from, to) }
  submit(arguments.state.path(), order)
}

fn submit(state: Path, order: Order) -> u8 {
  match inbox.submit(state, order) {
    :done(output) => io.with_stdout(print => print(output))
    :failed(reason) => return complain(1, system.unquoted_line(reason))
  }

  0
}

fn print_decisions(arguments: Editing) -> u8 {
  state = Store.at(arguments.state.path())
  site = state.load_site() else return complain(0, "no watcher has used {arguments.state} yet")
  io.with_stdout(print => print(orders.render(site, site.decisions.keys())))
  0
}

fn complain(exit_code: u8, message: LogLine) -> u8 {
  io.report(exit_code, "missing-pages: {message}")
}

fn main() -> u8 {
  command = cli.read<Command>("missing-pages") catch e { return cli.report(e) }
  match command {
    :watch(arguments) => watch(arguments)
    :report(arguments) => print_report(arguments)
    :redirect(from, to, arguments) => redirect(from, to, arguments)
    :dismiss(links, arguments) => submit(arguments.state.path(), :dismiss(links.map(address_of)))
    :undo(links, arguments) => submit(arguments.state.path(), :undo(links.map(address_of)))
    :decisions(arguments) => print_decisions(arguments)
  } catch e {
    complain(1, "{e}")
  }
}
