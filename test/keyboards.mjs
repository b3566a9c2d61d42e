#!/usr/bin/env node
// Keys that type other letters than they do on QWERTY.
import assert from "node:assert/strict"
import { laptop, test } from "./support/page.mjs"

await test("on Workman, the key that walks right doesn't call home", laptop, async page => {
  await page.choose("New season")
  await page.press("KeyD", "h", 0.5)
  assert.equal(await page.text("#clock dt"), "Sunset in")
  assert.equal(await page.flagIsOver(), "Long Terrace")
  await page.play(3)
  assert.equal(await page.clock(), "1:27")
  assert.doesNotMatch(await page.run(() => JSON.stringify(localStorage)), /flock/)
})

await test("H calls home on Dvorak and on QWERTY", laptop, async page => {
  await page.choose("Open the gate")
  for (const code of ["KeyJ", "KeyH"]) {
    await page.press(code, "h")
    assert.equal(await page.text("#clock dt"), "Dark in")
    await page.choose("Pause")
    await page.choose("Start over")
  }
})
