#!/usr/bin/env node
// Draws cutting lists, windows and places to scroll to, and expects every row on the paper each time.
// To draw others, set SEED.
import { atAStall, expectRows } from "./support/paper.mjs";
import { until } from "./support/stall.mjs";

let seed = Number(process.env.SEED ?? 1);
const below = (count) => (seed = (seed * 48271) % 2147483647) % count;

await atAStall(async (stall, browser) => {
  const [customers, rows] = [await stall.customers(150), []];
  for (const [round, width] of [1280, 390, 844, 1920].entries()) {
    const buyers = customers.slice(below(100));
    rows.push(...(await stall.sell(`Fish ${round}`, buyers.map((customer) => [customer, 1 + below(100)]))));
    await browser.resize(width, 400 + below(800));
    await browser.visit("/cutting");

    await browser.scrollTo(below(50 * rows.length));
    expectRows(await browser.printFromBrowser(), rows, `The browser's own print, at ${width} px,`);

    await browser.scrollTo(0);
    expectRows(await browser.pressPrint(), rows, `The button's print, at ${width} px,`);
    await until("the paper's rows to go", () => browser.run(`!document.querySelector(".paper-only")`));
  }
});
