#!/usr/bin/env node
// Page tests can't see the page's colors. This checks them in the built site.
import assert from "node:assert/strict"
import { openSheet, runTests, until } from "./support/chromium.mjs"

function fillStorage() {
  let filler = "x".repeat(2 ** 20)
  while (filler) {
    try {
      localStorage.setItem(`filler ${localStorage.length}`, filler)
    } catch {
      filler = filler.slice(0, filler.length / 2)
    }
  }
}

// Runs in the page. It gives each element's label, and its contrast as WCAG measures that.
function contrasts(css) {
  const pen = new OffscreenCanvas(1, 1).getContext("2d")
  const luminance = layers => {
    for (const color of ["white", ...layers]) {
      pen.fillStyle = color
      pen.fillRect(0, 0, 1, 1)
    }

    const [r, g, b] = [...pen.getImageData(0, 0, 1, 1).data]
      .map(level => level / 255)
      .map(level => (level <= 0.04045 ? level / 12.92 : ((level + 0.055) / 1.055) ** 2.4))
    return 0.2126 * r + 0.7152 * g + 0.0722 * b + 0.05
  }

  const behind = it =>
    it ? [...behind(it.parentElement), getComputedStyle(it).backgroundColor] : []
  return [...document.querySelectorAll(css)].map(it => {
    const ratio = luminance(behind(it)) / luminance([...behind(it), getComputedStyle(it).color])
    return [it.ariaLabel ?? it.textContent, Math.max(ratio, 1 / ratio)]
  })
}

async function expectLegible(tab, css) {
  await tab.run(() => document.getAnimations().forEach(animation => animation.finish()))
  for (const [label, ratio] of await tab.run(contrasts, css)) {
    assert(ratio >= 4.5, `"${label}" has a contrast of only ${ratio.toFixed(1)} to 1`)
  }
}

const everyButtonAndMessage = "button:not([aria-disabled=true]), #notices span, .toast, .report"

await runTests(async () => {
  for (const value of ["light", "dark"]) {
    const tab = await openSheet(1)
    const features = [{ name: "prefers-color-scheme", value }]
    await tab.send("Emulation.setEmulatedMedia", { features })

    // The next move finds this damage, and warns of it.
    await tab.run(() => localStorage.setItem("progress", `{"records": [[2, {"best": 4}]]}`))
    await tab.run(fillStorage)
    for (const [label, shown] of [
      ["Turn clockwise", "#notices button"],
      ["Hint", ".toast button"],
      ["Throw", ".outcome"],
      ["Sheets", "dialog button"],
      ["Close", "main:not(:has(dialog))"],
      ["How to play", "dialog button"],
    ]) {
      await tab.click(label)
      await until(async () => (await tab.texts(shown)).length > 0)
      await expectLegible(tab, everyButtonAndMessage)
    }

    await tab.close()
  }
})
