import test_tabs { BrowserTab, css }
import ./helpers/page { heading, open_game, open_sheet, solve_first_sheet, tags, throw_die }

with test_tabs

fn stars_on(tab: BrowserTab, number: Int) -> Int {
  tab.count(css(".shelf li:nth-child({number}) .won"))
}

test "the shelf shows the best result on each sheet, which a worse one doesn't replace" {
  tab = open_game()
  solve_first_sheet(tab)
  tab.click("Take back")
  throw_die(tab)
  expect tab.count(css(".earned")) == 2
  tab.reload()
  tab.click("Sheets")
  expect stars_on(tab, 1) == 3 and stars_on(tab, 2) == 0
  expect tab.is_visible("3 of 36 stars")
}

test "each sheet shows as many stars as it has won" {
  tab = open_game()
  tab.store(
    :local,
    "progress",
    `{"records": [[1, {"best": 2}], [3, {"best": 1}], [4, {"best": 3}]]}`,
  )
  tab.click("Sheets")
  expect [1, 2, 3, 4].map(number => stars_on(tab, number)) == [2, 0, 1, 3]
}

test "a thumbnail shows its sheet's totals, and opens it" {
  tab = open_game()
  tab.click("Sheets")
  expect tab.texts(css(".shelf li:nth-child(9) text")) == ["6", "4", "7"]
  tab.click(css(".shelf li:nth-child(9) button"))
  expect heading(tab) == ["9. The staircase", "0 throws · par 3"]
  expect tags(tab) == ["A 0/6", "B 0/4", "C 0/7"] and tab.count(css(".shelf")) == 0
}

test "choosing the sheet that's out keeps its prints" {
  tab = open_game()
  throw_die(tab)
  tab.click("Sheets")
  tab.click(css(".shelf li:nth-child(1) button"))
  expect tags(tab) == ["A 5/4"]
}

test "the endless sheets go on from the last one that was solved" {
  tab = open_game()
  tab.click("Sheets")
  expect tab.is_visible("Play sheet 13")
  tab.store(:local, "progress", `{"records": [[2, {"best": 2}], [20, {"best": 3}], [30, {}]]}`)
  expect tab.is_visible("2 of 36 stars")
  tab.click("Play sheet 21")
  expect heading(tab)[0] == "21. Quiet attic"
}

test "two tabs keep each other's stars" {
  first = open_game()
  second = open_sheet(2)
  solve_first_sheet(first)
  second.click("Turn clockwise")
  second.type("Place", "24")
  second.type("Speed", "20")
  second.type("Tumble", "8")
  throw_die(second)
  first.click("Sheets")
  expect first.is_visible("6 of 36 stars")
}
