// What the page does with a saved game that's damaged, or when it can't save.
import test_tabs { wait }
import ./helpers/page {
  awards, heading, open_game, open_sheet, report, solve_first_sheet, tags, throw_die, warnings,
}

with test_tabs

test "damaged progress opens the first sheet" {
  tab = open_game()
  tab.store(:local, "progress", each("junk", `{"number": 0}`))
  tab.reload()
  expect heading(tab) == ["1. First impression", "0 throws · par 1"]
}

test "a throw that no player could make costs its sheet's attempt, and no stars" {
  tab = open_game()
  throw = each(`{"speed": 41}`, `{"grip": {"top": 6, "near": 6, "right": 6}}`)
  damaged = `{"number": 2, "records": [[1, {"throws": [{}], "best": 3}], [2, {"throws": [`
    + throw
    + `], "best": 1}]]}`
  tab.store(:local, "progress", damaged)
  tab.reload()
  expect heading(tab) == ["2. Two in a row", "0 throws · par 1"]

  // The next save mustn't write over what was rescued.
  throw_die(tab)
  tab.reload()
  tab.click("Go back a sheet")
  expect tags(tab) == ["A 5/4"]
  tab.click("Sheets")
  expect tab.is_visible("4 of 36 stars")
}

test "progress that isn't JSON is set aside, and not written over" {
  tab = open_game()
  tab.store(:local, "progress", `{"records": [[1, {"best": 3`)
  tab.reload()
  throw_die(tab)
  expect tab.stored(:local, "progress.unread") == `{"records": [[1, {"best": 3`
}

test "progress that isn't JSON starts the game afresh, and the page says so until the next save" {
  tab = open_game()
  expect warnings(tab) == ""
  solve_first_sheet(tab)
  tab.store(:local, "progress", each("oops", "", `{"records": [[1, {"best": 3`))
  expect warnings(tab) == "" and awards(tab).size == 3  // An open page still has it all.
  tab.reload()
  wait(1m)
  expect warnings(tab) == "Your saved progress couldn’t be read, so the game has started afresh."
  tab.click("Sheets")
  expect tab.is_visible("0 of 36 stars")
  tab.press("escape")
  throw_die(tab)
  tab.reload()
  expect warnings(tab) == "" and heading(tab)[1] == "1 throw · par 1"
}

test "the page says that another sheet's throws or stars were damaged, before it saves over them" {
  tab = open_game()
  damaged = `{"records": [[2, ` + each(`{"throws": [{"speed": 41}]}`, `{"best": 4}`) + `]]}`
  tab.store(:local, "progress", damaged, is_heard: false)
  match each("reload", "throw", "go on") {
    "reload" => tab.reload()
    "throw" => throw_die(tab)
    else => tab.click("Go on a sheet")
  }

  expect warnings(tab)
    == "Some of your saved throws or stars couldn’t be read, and have been left out."
  tab.press("t")
  tab.reload()
  expect warnings(tab) == ""
}

test "saved throws that follow a spoiled sheet are reported as that sheet opens" {
  tab = open_sheet(2)
  tab.store(:local, "progress", `{"number": 2, "records": [[1, {"throws": [{}, {}]}]]}`)
  tab.reload()
  expect warnings(tab) == ""
  tab.click("Go back a sheet")
  expect heading(tab)[1] == "1 throw · par 1"
  expect warnings(tab)
    == "Some of this sheet’s saved throws couldn’t be read, and have been left out."
}

test "a sheet can still be played when nothing can be saved" {
  tab = open_game()
  tab.set_storage_full(true)
  solve_first_sheet(tab)
  expect awards(tab).size == 3
}

test "a hint is given even if its lost star can't be saved, and a reload gives the star back" {
  tab = open_game()
  tab.set_storage_full(true)
  tab.click("Hint")
  expect report(tab).starts_with("Add 4 to A.")
  expect tab.is_visible("Your changes couldn't be saved on this device.")
  tab.set_storage_full(false)
  tab.reload()
  solve_first_sheet(tab)
  expect awards(tab).size == 3
}
