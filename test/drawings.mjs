#!/usr/bin/env node
// Larvae that fly while the page is still reading its drawings. A page test can't stage that, since
// its clock stands still until they've been read.
import assert from "node:assert/strict"
import { withTab } from "./support/chromium.mjs"

// This runs before the page does, and keeps the browser's files busy until `release` is called.
function holdFiles(databases) {
  let isHeld = true
  window.release = () => { isHeld = false }
  for (const name of databases) {
    indexedDB.open(name).onsuccess = ({ target: { result: database } }) => {
      const [first, ...rest] = database.objectStoreNames
      const store = database.transaction([first, ...rest], "readwrite").objectStore(first)
      const spin = () => { if (isHeld) store.count().onsuccess = spin }
      spin()
    }
  }
}

// This runs before the page does, and makes every use of its files fail until `release` is called.
function refuseFiles() {
  const { transaction } = IDBDatabase.prototype
  IDBDatabase.prototype.transaction = () => { throw new DOMException("refused", "UnknownError") }
  window.release = () => { IDBDatabase.prototype.transaction = transaction }
}

// The text of each drawing that's on disk.
async function savedDrawings() {
  const answer = request =>
    new Promise(resolve => { request.onsuccess = () => resolve(request.result) })
  const drawings = []
  for (const { name } of await indexedDB.databases()) {
    const database = await answer(indexedDB.open(name))
    for (const file of await answer(database.transaction("files").objectStore("files").getAll())) {
      if (file.key.startsWith("keepsakes/")) drawings.push(await new Response(file.body).text())
    }

    database.close()
  }

  return drawings
}

const album = tab => tab.run(() =>
  [...document.querySelectorAll(".album li button")].map(it => it.ariaLabel.split(" of ")[1]))

const shows = text => document.body.textContent.includes(text)

// Leaves the page, and stores a tray of just these larvae, with so long left in their cocoons.
async function stage(tab, tray, ticksLeft) {
  await tab.visit("/licenses.txt")
  const larvae = tray.larvae
    .filter(larva => larva.name in ticksLeft)
    .map(larva => ({ ...larva, stage: { cocooned: 450 - ticksLeft[larva.name] } }))

  // One more change makes it outweigh the spare.
  await tab.run(saved => {
    localStorage.tray = JSON.stringify({ ...saved, edits: JSON.parse(localStorage.tray).edits + 1 })
    localStorage.clock = JSON.stringify({ speed: "racing" })
  }, { ...tray, larvae })
}

// Opens the page, and lets a larva fly before the drawings can be read.
async function flyEarly(tab, name, obstacle = holdFiles) {
  const databases = await tab.run(async () => (await indexedDB.databases()).map(it => it.name))
  const { identifier } = await tab.send("Page.addScriptToEvaluateOnNewDocument",
    { source: `(${obstacle})(${JSON.stringify(databases)})` })
  await tab.visit("/")
  await tab.send("Page.removeScriptToEvaluateOnNewDocument", { identifier })
  await tab.until(shows, `${name} has flown.`)
}

// Waits until the album shows this drawing, and it's on disk.
async function awaitDrawing(tab, name) {
  await tab.until(label => document.querySelector(`[aria-label="${label}"]`) !== null,
    `The travels of ${name}`)
  await tab.until(
    `async name => (await (${savedDrawings})()).some(text => JSON.parse(text).name === name)`, name)
}

await withTab(async tab => {
  await tab.send("Page.enable")
  await tab.visit("/")
  await tab.until(() => "tray" in localStorage)
  const tray = await tab.run(() => JSON.parse(localStorage.tray))

  await stage(tab, tray, { Doodle: 4, Pumice: 200 })
  await flyEarly(tab, "Doodle")
  await tab.run(() => release())
  await awaitDrawing(tab, "Pumice")
  assert.deepEqual(await album(tab), ["Pumice", "Doodle"])
  const first = await tab.run(savedDrawings)
  const areFirstKept = async () => {
    const saved = await tab.run(savedDrawings)
    return first.every(text => saved.includes(text))
  }

  // A crash has put the tray back. Sienna flies for the first time, in the same tick as Doodle.
  await stage(tab, tray, { Doodle: 4, Sienna: 4, Pumice: 200 })
  await flyEarly(tab, "Doodle")
  await tab.run(() => release())
  await awaitDrawing(tab, "Sienna")
  await tab.until(shows, "Pumice has flown.")
  assert.deepEqual(await album(tab), ["Sienna", "Pumice", "Doodle"])
  assert.ok(await areFirstKept())

  // The page is left before it has read its drawings.
  await stage(tab, tray, { Grit: 4 })
  await flyEarly(tab, "Grit")
  await tab.visit("/licenses.txt")
  await tab.visit("/")
  await awaitDrawing(tab, "Grit")

  // The drawings can't be read at all, and the browser later lets them be written.
  await stage(tab, tray, { Doodle: 4, Loess: 4 })
  await flyEarly(tab, "Doodle", refuseFiles)
  await tab.until(() => document.querySelector(".album li") !== null)
  await tab.run(() => release())
  await awaitDrawing(tab, "Loess")
  assert.ok(await areFirstKept(), "a drawing that couldn't be read was replaced")
})
