#!/usr/bin/env node
// Prints the built page to PDF, to check that nothing shares a sheet with the signed declaration.
// The paper is so long that only a forced break starts a new sheet, so it's enough to count them.
import assert from "node:assert/strict";
import { withPage } from "./helpers/browser.mjs";

await withPage(async (tab) => {
  async function countSheets(inchesWide) {
    const { data } = await tab.send("Page.printToPDF", { paperWidth: inchesWide, paperHeight: 100 });
    return atob(data).match(/\/Type \/Page\b/g).length;
  }

  // A screen as wide as the second would have the list beside the declaration.
  const counts = async () => [await countSheets(8.3), await countSheets(16.5)];

  await tab.click("[role=tab]:last-of-type");
  assert.deepEqual(await counts(), [2, 2], "The annex should start a sheet of its own.");
  await tab.click("aside input[type=checkbox]");
  assert.deepEqual(await counts(), [3, 3], "The models left out should start a sheet of their own.");
});
