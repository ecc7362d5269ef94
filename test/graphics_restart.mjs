#!/usr/bin/env node
// Restarts the browser's graphics under the built page, which a page test can't do to a 2D canvas.
import assert from "node:assert/strict"
import fs from "node:fs"
import { chromium, until, with_tab } from "./support/chromium.mjs"

if (!chromium) {
  fs.writeFileSync(process.env.SKIP_FILE, "It needs Chromium.")
  process.exit(0)
}

const laid_bridge = fs.readFileSync("site/src/samples/year_fifty.json", "utf8")

const season_bar = tab => tab.evaluate(`document.querySelector(".season-bar")?.innerText ?? ""`)
const next_frames = tab =>
  tab.evaluate("new Promise(done => requestAnimationFrame(() => requestAnimationFrame(done)))")

// With reduced motion, every frame of the picture is the same.
async function open_laid_bridge(tab, pixel_ratio) {
  await tab.send("Emulation.setDeviceMetricsOverride", {
    width: 1280, height: 800, deviceScaleFactor: pixel_ratio, mobile: false,
  })
  await tab.send("Emulation.setEmulatedMedia", {
    features: [{ name: "prefers-reduced-motion", value: "reduce" }],
  })
  await tab.send("Page.addScriptToEvaluateOnNewDocument", {
    source: `localStorage.game = ${JSON.stringify(laid_bridge)}
      window.restored = new Set()
      addEventListener("contextrestored", event => restored.add(event.target), true)`,
  })
  await tab.send("Page.navigate", { url: tab.address })
  await until("the game opens", async () => (await season_bar(tab)).includes("Year 50"))
}

// Each canvas, shrunk to 60 by 38 pixels, as their red, green, blue and opacity.
async function thumbnails(tab) {
  await next_frames(tab)
  return tab.evaluate(`[...document.querySelectorAll("canvas")].flatMap(canvas => {
    const pen = new OffscreenCanvas(60, 38).getContext("2d", { willReadFrequently: true })
    pen.drawImage(canvas, 0, 0, 60, 38)
    return [...pen.getImageData(0, 0, 60, 38).data]
  })`)
}

async function expect_same_after_restart(tab, where) {
  const [picture, bar] = [await thumbnails(tab), await season_bar(tab)]
  assert(picture.some(value => value > 0), `${where}: nothing is drawn`)
  await tab.evaluate("restored.clear()")
  await tab.send_to_browser("Browser.crashGpuProcess")
  await until("the graphics are back", () =>
    tab.evaluate(`[...document.querySelectorAll("canvas")].every(canvas => restored.has(canvas))`))
  const changes = (await thumbnails(tab)).filter((value, i) => value !== picture[i]).length
  assert.equal(changes, 0, `${where}: ${changes} of the picture's ${picture.length} values changed`)
  assert.equal(await season_bar(tab), bar)
}

// Places are in the picture's own units.
async function mouse(tab, type, x, y) {
  const box = await tab.evaluate(`document.querySelector("canvas").getBoundingClientRect().toJSON()`)
  const scale = box.width / 1200
  await tab.send("Input.dispatchMouseEvent", {
    type, x: box.x + x * scale, y: box.y + y * scale, button: "left", clickCount: 1,
  })
}

async function press_key(tab, key) {
  for (const type of ["keyDown", "keyUp"]) await tab.send("Input.dispatchKeyEvent", { type, key })
}

const click = (tab, label) => tab.evaluate(`[...document.querySelectorAll("button")]
  .find(button => button.innerText.startsWith(${JSON.stringify(label)})).click()`)

// Each of these follows on from the one before. Chromium quits at its sixth restart.
const scenes = {
  "as the page opens": async () => {},
  "after an earlier restart": async () => {},
  "in the finale": async tab => {
    await press_key(tab, "e")
    await press_key(tab, "s")
    await until("the finale begins", async () => (await season_bar(tab)).includes("whole village"))
  },
  "at another gorge": async tab => {
    await click(tab, "Try another gorge")
    await click(tab, "Cloud Falls")
    await until("it starts", async () => (await season_bar(tab)).includes("Year 1"))
  },
}

// After a restart, a press still grows a root from the bud that's drawn under it.
await with_tab(process.env.SITE, async tab => {
  await open_laid_bridge(tab, 2)
  await expect_same_after_restart(tab, "at a pixel ratio of 2")
  assert.match(await season_bar(tab), /Year 50.*18\.0 m left/s)
  await mouse(tab, "mousePressed", 860, 360)
  await mouse(tab, "mouseMoved", 760, 360)
  await until("a root sprouts", async () => (await season_bar(tab)).includes("End the season"))
  await mouse(tab, "mouseReleased", 760, 360)
  await until("it's saved", () => tab.evaluate("JSON.parse(localStorage.game).tip != null"))
  assert.equal(await tab.evaluate("JSON.parse(localStorage.game).bridge.strands.at(-1).bud"), "east_foot")
})

// No restart changes either canvas, in any scene.
for (const pixel_ratio of [1, 2]) {
  await with_tab(process.env.SITE, async tab => {
    await open_laid_bridge(tab, pixel_ratio)
    for (const [name, go_there] of Object.entries(scenes)) {
      await go_there(tab)
      await expect_same_after_restart(tab, `${name}, at a pixel ratio of ${pixel_ratio}`)
    }
  })
}
