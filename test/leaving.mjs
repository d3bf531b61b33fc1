#!/usr/bin/env node
// Checks that the page has the browser ask before a reload loses what's been entered in a form.
import assert from "node:assert/strict";
import { withPage } from "./helpers/browser.mjs";

await withPage(async (tab) => {
  async function asksFirst() {
    const expression = `!dispatchEvent(new Event("beforeunload", { cancelable: true }))`;
    return (await tab.send("Runtime.evaluate", { expression })).result.value;
  }

  await tab.click("#inspector .primary");
  assert.equal(await asksFirst(), false, "An untouched form has nothing to lose.");
  await tab.click("dialog input[type=checkbox]");
  assert.equal(await asksFirst(), true, "A form with an entry should be asked about.");
  await tab.click("dialog footer button[type=button]");
  assert.equal(await asksFirst(), false, "A form that was canceled has nothing to lose.");
});
