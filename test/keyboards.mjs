#!/usr/bin/env node
// Keys that type other letters than they do on QWERTY.
import assert from "node:assert/strict"
import { laptop, test } from "./support/page.mjs"

await test("on Workman, the key that walks right doesn't call home", laptop, async page => {
  await page.choose("New season")
  await page.press("KeyD", "h", 0.5)
  assert.equal(await page.text("#clock dt"), "Sunset in")

  // It takes as long again to carry the flag out of the pond.
  await page.press("KeyD", "h", 0.5)
  assert.equal(await page.flagIsOver(), "Long Terrace")
  await page.play(3)
  assert.equal(await page.clock(), "1:26")
  assert.doesNotMatch(await page.run(() => JSON.stringify(localStorage)), /flock/)
})

await test("H calls home on Dvorak and on QWERTY", laptop, async page => {
  await page.choose("Open the gate")
  for (const code of ["KeyJ", "KeyH"]) {
    await page.press(code, "h")
    assert.equal(await page.text("#clock dt"), "Dark in")
    await page.choose("Pause")
    await page.choose("Start over")
  }
})

const heldKeys =
  ["KeyW", "KeyA", "KeyS", "KeyD", "ArrowUp", "ArrowLeft", "ArrowDown", "ArrowRight", "Space"]

// What the keys that go by their letters have done.
async function ordersGiven(page) {
  return {
    h: await page.text("#clock dt") === "Dark in",
    m: await page.run(() => document.querySelector("[aria-label=Mute]").ariaPressed === "true"),
    p: await page.isPaused(),
  }
}

await test("no key that walks or flaps gives an order, whatever it types", laptop, async page => {
  await page.choose("Open the gate")
  for (const code of heldKeys) {
    for (const key of ["h", "m", "p", "H", "M", "P"]) {
      await page.press(code, key)
      const expected = { code, key, h: false, m: false, p: false }
      assert.deepEqual({ code, key, ...await ordersGiven(page) }, expected)
    }
  }

  await page.choose("Pause")
  for (const code of heldKeys) {
    await page.press(code, "p")
    assert.ok(await page.isPaused(), code)
  }
})

await test("any other key gives the order of the letter that it types", laptop, async page => {
  await page.choose("Open the gate")
  await page.press("KeyC", "m")
  assert.deepEqual(await ordersGiven(page), { h: false, m: true, p: false })
  await page.press("KeyO", "p")
  assert.deepEqual(await ordersGiven(page), { h: false, m: true, p: true })
  await page.press("KeyR", "p")
  await page.press("KeyH", "d")
  assert.deepEqual(await ordersGiven(page), { h: false, m: true, p: false })
})
