#!/usr/bin/env node
// The browser's graphics are reset, as when a driver restarts.
import assert from "node:assert/strict"
import { createHash } from "node:crypto"
import { laptop, phone, test } from "./support/page.mjs"

// Only a canvas that's on the GPU can be lost, so this gives Chromium one that's made of software.
const flags = [
  "--use-angle=swiftshader", "--enable-unsafe-swiftshader", "--ignore-gpu-blocklist",
  "--enable-gpu-rasterization", "--disable-gpu-process-crash-limit",
]

// A fingerprint of each picture on the page.
async function pictures(page) {
  const all = await page.run(() => {
    return [...document.querySelectorAll("canvas")].map(it => [it.id || it.ariaLabel, it.toDataURL()])
  })

  return all.map(([name, png]) => `${name} ${createHash("sha1").update(png).digest("hex")}`)
}

// `meanwhile` runs in the page, as soon as the graphics have gone.
async function resetGraphics(page, meanwhile = () => {}) {
  await page.run(`() => {
    const stage = document.querySelector("#stage")
    const lost = new Promise(resolve => stage.addEventListener("contextlost", resolve))
    window.meanwhile = lost.then(${meanwhile})
  }`)

  await page.browser.send("Browser.crashGpuProcess")
  const result = await page.run(() => meanwhile)
  await page.until(() => {
    return [...document.querySelectorAll("canvas")].every(it => !it.getContext("2d").isContextLost())
  })

  await page.settle()
  return result
}

async function expectSamePicturesAfterReset(page) {
  const before = await pictures(page)
  await resetGraphics(page)
  assert.deepEqual(await pictures(page), before)
}

await test("a reset leaves a paused day as it was", { ...laptop, flags }, async page => {
  await page.choose("New season")
  await page.choose("Pause")
  await expectSamePicturesAfterReset(page)
})

async function finishDay(page, start) {
  await page.choose(start)
  await page.choose("Call home")
  await page.play(2)
}

await test("a reset leaves every other screen as it was", { ...phone, flags }, async page => {
  await expectSamePicturesAfterReset(page)
  await finishDay(page, "Open the gate")
  await expectSamePicturesAfterReset(page)
  await page.choose("Menu")
  await finishDay(page, "New season")
  await expectSamePicturesAfterReset(page)
  for (let day = 2; day <= 5; day++) await finishDay(page, "Next day")
  await page.choose("See the harvest")
  await expectSamePicturesAfterReset(page)
})

await test("a day waits out a reset, and then looks as it would have", { ...phone, flags }, async page => {
  await page.choose("Open the gate")
  await page.play(2)
  const undisturbed = await pictures(page)
  await page.choose("Pause")
  await page.choose("Start over")
  await page.play(0.75)

  const [framesMissed, clock] = await resetGraphics(page, async () => {
    const pen = document.querySelector("#stage").getContext("2d")
    let frames = 0
    for (; pen.isContextLost() && frames < 8; frames++) await giveFrame(250)
    return [frames, document.querySelector("#clock dd").textContent]
  })

  assert.ok(framesMissed > 0)
  assert.equal(clock, "1:30")
  await page.play(1.25)
  assert.deepEqual(await pictures(page), undisturbed)
})

await test("pictures that are first asked for during a reset come out", { ...phone, flags }, async page => {
  await page.choose("Open the gate")
  await page.choose("Pause")
  const undisturbed = await pictures(page)
  await page.choose("Carry on")
  await resetGraphics(page, () => document.querySelector("[aria-label=Pause]").click())
  assert.deepEqual(await pictures(page), undisturbed)

  // The menu has the whole hillside, and so a new backdrop.
  await page.choose("Menu")
  const menu = await pictures(page)
  await page.choose("Open the gate")
  await page.choose("Pause")
  await resetGraphics(page, () => document.querySelector("dialog .ghost").click())
  assert.deepEqual(await pictures(page), menu)
})
