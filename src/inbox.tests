import system { FakeDisk, FakeLog }

with Fs, Disk, FileInfo, FileControl = FakeDisk.new(), Log = FakeLog.new()

const order = Order.redirect("/x", "/a")

fn open_inbox() -> Inbox {
  io.make_folders("state")
  Inbox.new("state")
}

test "an order is taken once, and its command gets the answer" {
  var inbox = open_inbox()
  (_, answer) = tasks.all(
    () => {
      _ = tasks.sleep(1s)
      expect inbox.collect() and not inbox.collect()
      taken = inbox.take_waiting()
      expect taken.values() == [order]
      expect not inbox.collect() and inbox.take_waiting().is_empty()
      inbox.answer(taken.keys()[0], :done("/x /a\n"))

      // The answer counts, though the watcher stops at once.
      inbox.close()
    },
    () => submit("state", order),
  )

  expect answer == :done("/x /a\n") and io.list_names("state").is_empty()
}

test "an order is refused if no watcher is running" {
  if each(true, false) { _ = open_inbox() }
  expect submit("state", order) == :failed("no watcher is running")
}

type Ending = stopped | restarted | broken_disk

test "a command doesn't wait on a watcher that has stopped, restarted or can't answer" {
  var inbox = open_inbox()
  ending = each(Ending.all)
  (_, answer) = tasks.all(
    () => {
      _ = tasks.sleep(1s)
      expect inbox.collect()
      name = inbox.take_waiting().keys()[0]
      if ending is :broken_disk {
        Fs.denied = ["state/{name}.answer.draft"]
        expect inbox.answer(name, :done("")) fails io.Error { .. }
      } else {
        inbox.close()
      }

      if ending is :restarted { inbox = Inbox.new("state") }
    },
    () => submit("state", order),
  )

  expect answer is :failed(reason) and reason.starts_with("the watcher stopped")
  expect not inbox.collect() and is_open("state") and io.list_names("state").is_empty()
}

test "the order of a command that has ended is dropped" {
  var inbox = open_inbox()
  held = post(io.Folder.open_to_edit("state"), ".order-1", bytes.encode(order))
  if each(true, false) { expect inbox.collect() }
  _ = take held
  expect not inbox.collect() and inbox.take_waiting().is_empty()
  expect io.list_names("state").is_empty()
}

test "an answer that was left behind is removed" {
  var inbox = open_inbox()
  inbox.answer(".order-1", :done(""))
  expect not inbox.collect() and io.list_names("state").is_empty()
}

test "an order that makes no sense is answered, and holds up no other" {
  var inbox = open_inbox()
  folder = io.Folder.open_to_edit("state")
  _held = (post(folder, ".order-1", "nonsense"), post(folder, ".order-2", bytes.encode(order)))
  expect inbox.collect() and inbox.take_waiting().keys() == [".order-2"]
  expect wait_for_answer("state", folder, ".order-1") is some(:failed(_))
}
