#!/usr/bin/env node
// A keeper who has zoomed in until the tray fills the screen can zoom out again. In a page test, a
// zoom ends with its pinch.
import assert from "node:assert/strict"
import { setTimeout as sleep } from "node:timers/promises"
import { withTab } from "./support/chromium.mjs"

// Puts two fingers above and below a point of the screen, and slides each from one distance to
// another.
async function pinch(tab, x, y, from, to) {
  for (let step = 0; step <= 12; step++) {
    const distance = from + (to - from) * step / 12
    const scale = await tab.run(() => visualViewport.scale)
    const touchPoints = [y - distance, y + distance]
      .map((at, id) => ({ id, x: x / scale, y: at / scale }))
    await tab.send("Input.dispatchTouchEvent", {
      type: step === 0 ? "touchStart" : "touchMove",
      touchPoints,
    })
    await sleep(25)
  }

  await tab.send("Input.dispatchTouchEvent", { type: "touchEnd", touchPoints: [] })
  await tab.run(async () => {
    for (let frame = 0; frame < 10; frame++) await new Promise(requestAnimationFrame)
  })
}

await withTab(async tab => {
  const zoom = () => tab.run(() => visualViewport.scale)
  const centerTray = () => tab.run(() =>
    document.querySelector("#tray").scrollIntoView({ block: "center", inline: "center" }))

  await tab.send("Emulation.setDeviceMetricsOverride",
    { width: 844, height: 390, deviceScaleFactor: 1, mobile: true })
  await tab.send("Emulation.setTouchEmulationEnabled", { enabled: true, maxTouchPoints: 2 })
  await tab.visit("/")
  await tab.until(() => document.querySelector("#tray") !== null)
  await centerTray()
  await pinch(tab, 422, 195, 30, 150)
  assert.equal(await zoom(), 1, "fingers on the tray use the tool, and don't zoom in")

  await pinch(tab, 40, 195, 30, 150)
  assert.ok(await zoom() > 1.5, "fingers beside the tray zoom in")

  await centerTray()
  for (let tries = 0; tries < 3; tries++) await pinch(tab, 422, 195, 180, 10)
  assert.equal(await zoom(), 1, "fingers on the tray zoom out again")
})
