#!/usr/bin/env node
// The odds and the advice come though requests for workers hang. Page tests have no real workers.
import assert from "node:assert/strict"
import { setTimeout as sleep } from "node:timers/promises"
import { withPage } from "./browser.mjs"
import { editPlanB, expect36Covers, expectOpeningOdds, texts, turn } from "./steps.mjs"

console.log("No request is answered until the odds have come twice.")
{
  const held = []
  await withPage((_, answer) => held.push(answer), async page => {
    await expectOpeningOdds(page)
    await editPlanB(page)
    await turn(page, "Frost covers", 36)
    await expect36Covers(page)

    assert.ok(held.length > 0, "no request was left hanging")
    for (let i = 0; i < 20; i++) {
      for (const answer of held.splice(0)) answer()
      await sleep(100)
      assert.deepEqual(await texts(page, ".working"), [])
      await expect36Covers(page)
    }
  })
}

console.log("The signal goes once the odds have come, and she goes on turning a dial.")
{
  let hasSignal = true
  await withPage((_, answer) => hasSignal && answer(), async page => {
    await expectOpeningOdds(page)
    hasSignal = false
    await editPlanB(page)

    // Each turn stops the last one's job, which uses up any worker that was already loaded.
    for (const covers of [20, 24, 28, 32, 36]) {
      await sleep(250)
      await turn(page, "Frost covers", covers)
    }

    await expect36Covers(page)
  })
}
