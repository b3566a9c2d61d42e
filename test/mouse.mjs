#!/usr/bin/env node
// A mouse that leaves the window.
import assert from "node:assert/strict"
import { laptop, test } from "./support/page.mjs"

await test("a mouse that leaves in a pause doesn't take up the aim", laptop, async page => {
  await page.choose("Open the gate")
  await page.pointAt(400, 640)
  await page.play(1)
  await page.press("KeyP", "p")
  await page.pointAt(600, 660)
  await page.pointAt(600, 900)
  await page.press("KeyP", "p")
  await page.press("KeyD", "d", 1)
  assert.equal(await page.flagIsOver(), "the pond")
})
