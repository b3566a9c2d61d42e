#!/usr/bin/env node
// The browser's graphics are reset, as when a driver restarts.
import assert from "node:assert/strict"
import { createHash } from "node:crypto"
import { laptop, test } from "./support/page.mjs"

// Only a canvas that's on the GPU can be lost, so this gives Chromium one that's made of software.
const flags = [
  "--use-angle=swiftshader", "--enable-unsafe-swiftshader", "--ignore-gpu-blocklist",
  "--enable-gpu-rasterization", "--disable-gpu-process-crash-limit",
]

// A fingerprint of each picture on the page.
async function pictures(page) {
  const all = await page.run(() => {
    return [...document.querySelectorAll("canvas")].map(it => [it.id || it.ariaLabel, it.toDataURL()])
  })

  return all.map(([name, png]) => `${name} ${createHash("sha1").update(png).digest("hex")}`)
}

// `meanwhile` runs in the page, as soon as the graphics have gone.
async function resetGraphics(page, meanwhile = () => {}) {
  await page.run(`() => {
    const next = (canvas, name) => new Promise(resolve => canvas.addEventListener(name, resolve))
    const restored = [...document.querySelectorAll("canvas")].map(it => next(it, "contextrestored"))
    const result = next(document.querySelector("#stage"), "contextlost").then(${meanwhile})
    window.reset = Promise.all([result, ...restored])
  }`)

  await page.browser.send("Browser.crashGpuProcess")
  const result = await page.run(async () => (await reset)[0])
  await page.settle()
  return result
}

async function expectSamePicturesAfterReset(page) {
  const before = await pictures(page)
  await resetGraphics(page)
  assert.deepEqual(await pictures(page), before)
}

await test("a reset leaves a paused day as it was", { ...laptop, flags }, async page => {
  await page.choose("New season")
  await page.choose("Pause")
  await expectSamePicturesAfterReset(page)
})
