import sim
import system { FakeDisk, FakeLog }
import tasks
import ./players { logbook_with }

with Fs, Disk, FileInfo, FileControl = FakeDisk.new(), Log = FakeLog.new()

test "a missing logbook is an empty one, and reading it makes no file" {
  expect load("book") == Logbook.new() and Fs.files.is_empty()
}

test "any logbook reads back as it was saved" (logbook: Logbook) {
  run_as_written()
  expect save("book", logbook) == Logbook.new() and load("book") == logbook
}

test "a save keeps the higher best on each rope, and says what it found" {
  _ = save("book", logbook_with([480, 650]))
  expect save("book", logbook_with([550])) == logbook_with([480, 650])
  _ = save("book", logbook_with([500, 600]))
  expect io.read_text("book") == `{"bests":[550,650,null,null,null,null,null,null]}`
}

test "a damaged logbook is neither read nor saved over" {
  damaged = each(
    "hello",
    "",
    `{}`,
    `{"bests":[550,650,null,nu`,
    `{"bests":[550]}`,
    `{"bests":[-1,null,null,null,null,null,null,null]}`,
    `{"bests":[550,null,null,null,null,null,null,null,null]}`,
    `{"bests":[550,null,null,null,null,null,null,null],"more":1}`,
  )
  io.save("book", damaged)
  expect load("book") fails json.Error { .. }
  expect save("book", logbook_with([560])) is none and io.read_text("book") == damaged
}

test "games that save at the same time keep each other's bests" {
  books = [logbook_with([550]), logbook_with([480, 650]), logbook_with([490, 600, 700])]
  saves = simulate(only: [], () => tasks.map(books, book => save("book", book)))
  expect saves.all(found => found is not none)
  expect load("book") == logbook_with([550, 650, 700])
}

test "whatever fails in a save, the file has the old bests or the new, and the new if it says so" {
  (before, after) = (logbook_with([480, 650]), logbook_with([550, 650]))
  expect save("book", before) is not none
  is_saved = simulate(() => sim.with_crashes(() => save("book", logbook_with([550])) is not none))
  Disk.restart(Sim.below(9))
  expect load("book") == after or (load("book") == before and not is_saved)
}

test "a power cut at any point of a save loses no saved best" {
  (before, after) = (logbook_with([480, 650]), logbook_with([550, 650]))
  expect save("book", before) is not none
  Disk.power_loss_after = each(0..12)
  is_saved = save("book", logbook_with([550])) is not none
  Disk.restart(each(0..10))
  expect load("book") == after or (load("book") == before and not is_saved)
}
