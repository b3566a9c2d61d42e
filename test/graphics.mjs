#!/usr/bin/env node
// The browser's graphics are reset during a day.
import assert from "node:assert/strict"
import { test } from "./support/page.mjs"
import {
  expectPictures, expectSamePicturesAfterReset, keepPictures, resetGraphics, upright, wide,
} from "./support/resets.mjs"

await test("a reset leaves a paused day as it was", wide, async page => {
  await page.choose("New season")
  await page.choose("Pause")
  await expectSamePicturesAfterReset(page)
})

await test("a day waits out a reset, and goes on as it would have", upright, async page => {
  await page.choose("Open the gate")
  await page.play(2)
  const undisturbed = await keepPictures(page)
  await page.choose("Pause")
  await page.choose("Start over")
  await page.play(0.75)

  const [clock, words] = await resetGraphics(page, async () => {
    const pen = document.querySelector("#playfield").getContext("2d")
    const text = selector => document.querySelector(selector)?.textContent
    await giveFrame(250)
    const words = text(".waiting")
    for (let frame = 0; frame < 8 && pen.isContextLost(); frame++) await giveFrame(250)
    return [text("#clock dd"), words]
  })

  assert.equal(clock, "1:30")
  assert.match(words, /waiting for the browser’s graphics/)
  assert.equal(await page.text(".waiting"), undefined)
  await page.play(1.25)
  await expectPictures(page, undisturbed)
})

await test("pictures that are first wanted during a reset come out", upright, async page => {
  await page.choose("Open the gate")
  await page.choose("Pause")
  const undisturbed = await keepPictures(page)
  await page.choose("Carry on")
  await resetGraphics(page, () => document.querySelector("[aria-label=Pause]").click())
  await expectPictures(page, undisturbed)

  // The menu has the whole hillside, and so a new backdrop.
  await page.choose("Menu")
  const menu = await keepPictures(page)
  await page.choose("Open the gate")
  await page.choose("Pause")
  await resetGraphics(page, () => document.querySelector("dialog .ghost").click())
  await expectPictures(page, menu)
})
