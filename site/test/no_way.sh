#!/bin/sh
# The search finds a way on every sheet. So to see what the page does when it finds none, this tests
# a copy of the game whose table of rolls is empty.
set -e
cd "$(dirname "$0")/../.."
copy=$(mktemp -d)
trap 'rm -rf "$copy"' EXIT
mkdir "$copy/site"
cp -R package.stet saved "$copy"
cp -R site/src site/public site/index.html site/style.css "$copy/site"
cd "$copy"
: > site/src/rolls.txt

cat > site/src/no_way.tests <<'TESTS'
import test_tabs
import ./helpers/page { ask_for_hint, open_sheet, readings, report, set_up_opening, throw_die }

test "a hint that can't be given says so, and changes nothing" with test_tabs {
  tab = open_sheet(4)
  set_up_opening(tab, :like_hint)
  tab.click("Tip back")
  throw_die(tab)
  tab.type("Speed", "3")
  ask_for_hint(tab)
  expect report(tab).starts_with("There’s no hint from here") and readings(tab)[2] == "3"

  // It has cost no star, even once the next move has saved the attempt.
  tab.type("Place", "50")
  throw_die(tab)
  expect (tab.stored(:local, "progress") else "").contains(`"is_unaided":true`)
}
TESTS

stet test site/src/no_way.tests
