#!/usr/bin/env node
// The odds and the advice come however the request for a worker goes. Page tests have no real workers.
import assert from "node:assert/strict"
import { setTimeout as sleep } from "node:timers/promises"
import { withPage } from "./browser.mjs"

const texts = (page, selector) =>
  page(`[...document.querySelectorAll("${selector}")].map(it => it.textContent)`)

const turn = (page, dial, number) => page(`{
  const slider = document.querySelector('input[aria-label="${dial}"]')
  slider.value = ${number}
  slider.dispatchEvent(new Event("input", { bubbles: true }))
}`)

const editPlanB = page => page(`document.querySelectorAll("[role=tab]")[1].click()`)

// Within 15 seconds, each plan has these good years and this answer, and nothing is left to work out.
async function expectOdds(page, goodYears, answers) {
  const began = Date.now()
  while ((await texts(page, ".working")).length > 0 && Date.now() - began < 15_000) await sleep(100)
  assert.deepEqual(await texts(page, ".working, .outdated"), [])
  assert.ok(Date.now() - began < 15_000, "the odds took over 15 seconds")
  assert.deepEqual(await texts(page, ".kinds li:last-child b"), goodYears.map(it => `${it} good`))
  assert.deepEqual(await texts(page, ".answer"), answers)
}

const expectOpeningOdds = page => expectOdds(page, [19, 33], ["Not like this.", "It's a gamble."])
const expect36Covers = page => expectOdds(page, [19, 60], ["Not like this.", "Take it on."])

console.log("No request is answered until the odds have come twice.")
{
  const held = []
  await withPage((_, answer) => held.push(answer), async page => {
    await expectOpeningOdds(page)
    await editPlanB(page)
    await turn(page, "Frost covers", 36)
    await expect36Covers(page)

    assert.ok(held.length > 0, "no request was left hanging")
    for (let i = 0; i < 20; i++) {
      for (const answer of held.splice(0)) answer()
      await sleep(100)
      assert.deepEqual(await texts(page, ".working"), [])
      await expect36Covers(page)
    }
  })
}

const faults = {
  "is cut off": response => response.destroy(),
  "stops part-way": response => response.write("// "),
  "comes in 2 seconds": (_, answer) => setTimeout(answer, 2000),
  "comes in 5 seconds": (_, answer) => setTimeout(answer, 5000),
}

for (const [name, fault] of Object.entries(faults)) {
  console.log(`Every reply ${name}, and a change overtakes the first.`)
  await withPage(fault, async page => {
    await editPlanB(page)
    await sleep(1000)
    await turn(page, "Frost covers", 36)
    await expect36Covers(page)
  })
}

console.log("The signal goes once the odds have come, and she goes on turning a dial.")
{
  let hasSignal = true
  await withPage((_, answer) => hasSignal && answer(), async page => {
    await expectOpeningOdds(page)
    hasSignal = false
    await editPlanB(page)

    // Each turn stops the last one's job, which uses up any worker that was already loaded.
    for (const covers of [20, 24, 28, 32, 36]) {
      await sleep(250)
      await turn(page, "Frost covers", covers)
    }

    await expect36Covers(page)
  })
}
