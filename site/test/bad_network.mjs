#!/usr/bin/env node
// Page tests have no real worker, so they can't hold up its script. This plays the built site in
// Chromium, from a server that goes bad once the page has loaded.
import assert from "node:assert/strict"
import { setTimeout as sleep } from "node:timers/promises"
import { openSheet, runTests, until } from "./support/chromium.mjs"

// Each way for the server to answer, given the response, the file and how many scripts it has sent.
const networks = {
  good: (response, file) => response.end(file),
  silent: () => {},
  late: (response, file) => setTimeout(() => response.end(file), 10_000),
  slow: (response, file) => setTimeout(() => response.end(file), 350),
  stalling: (response, file) => response.write(file.subarray(0, file.length / 2)),
  fading: (response, file, scripts) => scripts < 2 && response.end(file),
  dropping: response => response.destroy(),
  failing: response => response.writeHead(503).end(),
  intercepted: response => response.end("<h1>Sign in to this network</h1>"),
}

async function askForHint(tab) {
  const start = performance.now()
  await tab.click("Hint")
  await until(async () => (await tab.report()) !== "Thinking…")
  const ms = Math.round(performance.now() - start)
  assert(ms < 2000, `a hint took ${ms} ms, when the server did this: ${tab.site.answer}`)
  return tab.report()
}

// Leaves sheet 4 where only a search can give a hint, and follows that. A worker that loads late
// mustn't change anything once the page has searched by itself.
async function finishFourthSheet(network) {
  const tab = await openSheet(4)
  tab.site.answer = networks[network]
  await tab.set("place", -21)
  await tab.set("tumble", 8)
  await tab.click("Turn clockwise")
  await tab.throwDie()
  assert.deepEqual(await tab.texts(".tag"), ["A 10/17"])
  const said = await askForHint(tab)
  assert.equal(said, "Add 7 to A. It takes 1 throw from here, which is within par.")
  if (network === "late") {
    const before = await tab.everything()
    await sleep(11_000)
    assert.deepEqual(await tab.everything(), before)
  }

  for (let press = 0; press < 2; press++) await askForHint(tab)
  await tab.throwDie()
  assert.deepEqual(await tab.texts(".tag"), ["A 17/17"])
  assert.equal((await tab.texts(".earned")).length, 2)
  await tab.close()
}

// Follows the hints on the sheet with the longest search, and returns all that the page said. The
// network goes bad before this turn. Dropping a hint ends its worker, so the next needs a new one.
async function finishTwelfthSheet(network, badTurn) {
  const tab = await openSheet(12)
  const said = []
  await tab.set("place", -20)
  await tab.throwDie()
  for (let turn = 0; turn < 4; turn++) {
    if (turn === badTurn) tab.site.answer = networks[network]
    if (turn === 1) {
      for (const label of ["Hint", "Go back a sheet", "Go on a sheet"]) await tab.click(label)
    }

    for (let press = 0; press < 3; press++) said.push(await askForHint(tab))
    said.push(await tab.texts(".reading"))
    await tab.throwDie()
  }

  assert.deepEqual(await tab.texts(".outcome h2"), ["Solved in 5 throws"])
  said.push(await tab.everything())
  await tab.close()
  return said
}

await runTests(async () => {
  const expected = await finishTwelfthSheet("good", 0)
  for (const network of Object.keys(networks)) {
    if (network !== "good") assert.deepEqual(await finishTwelfthSheet(network, 0), expected)
  }

  assert.deepEqual(await finishTwelfthSheet("silent", 1), expected)
  for (const network of ["good", "late", "silent"]) await finishFourthSheet(network)
})
