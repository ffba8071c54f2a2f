#!/usr/bin/env node
// Prints the built page to PDF, and reads back what a page test can't see: the sheets and the ink.
import assert from "node:assert/strict";
import { isDeepStrictEqual } from "node:util";
import { close, inPage, send, visit } from "./chromium.mjs";
import { sheetsOf } from "./pdf.mjs";

const letter = { paperWidth: 8.5, paperHeight: 11 };
const a4 = { paperWidth: 8.27, paperHeight: 11.69 };

async function print(paper, scheme = "light") {
  const features = [{ name: "prefers-color-scheme", value: scheme }];
  await send("Emulation.setEmulatedMedia", { features });
  await inPage(() => document.getAnimations().forEach((animation) => animation.finish()));
  const { data } = await send("Page.printToPDF", paper);
  return sheetsOf(Buffer.from(data, "base64"));
}

// Chromium turns dark mode off as it prints. This is what a browser that didn't would print in.
async function inksOf(screen, scheme) {
  const features = [{ name: "prefers-color-scheme", value: scheme }];
  await inPage((name) => document.querySelector(`[data-screen=${name}]`).click(), screen);
  await send("Emulation.setEmulatedMedia", { media: "print", features });
  await inPage(() => document.getAnimations().forEach((animation) => animation.finish()));
  return inPage(() => [
    ...new Set([...document.querySelectorAll("main *")].map((part) => getComputedStyle(part).color)),
  ]);
}

async function windTo(round) {
  await inPage((round) => {
    const slider = document.querySelector("[aria-label=Round]");
    slider.value = round;
    slider.dispatchEvent(new Event("input", { bubbles: true }));
    return new Promise((drawn) => requestAnimationFrame(() => setTimeout(drawn)));
  }, round);
}

// Each card is on one sheet and no other, and the cards begin on the first sheet.
function expectCards(sheets, cards) {
  const places = cards.map((card) => {
    const found = sheets.filter((sheet) => sheet.text.includes(card.replace(/\s/g, "")));
    assert.equal(found.length, 1, `"${card}" should be whole, on one sheet`);
    return sheets.indexOf(found[0]);
  });

  assert.equal(places[0], 0, "the first sheet should have winners on it");
  assert.equal(places.at(-1), sheets.length - 1, "the last sheet should have winners on it");
}

// Each title has a winner of its own, and every third has a name that takes several lines.
function yearGroup(size) {
  const numbers = Array.from({ length: size }, (_, at) => at + 1);
  const students = numbers.map((id) => ({ id, name: `Student ${id}` }));
  const titles = numbers.map((id) => ({
    id: size + id,
    name: id % 3 === 0 ? `Most Likely to Sail Round the World ${id} Times` : `Title ${id}`,
    tally: [[id, 7]],
  }));

  return { vote: { students, titles }, next_id: 2 * size + 1 };
}

try {
  // Sheets break worst where the cards only just fit, and the fonts decide which length that is.
  const lengths = Array.from({ length: 16 }, (_, step) => 10 + step / 8);
  await visit();
  for (const paper of [a4, ...lengths.map((paperHeight) => ({ ...letter, paperHeight }))]) {
    const sheets = await print(paper);
    expectCards(sheets, [
      "Funniest Maya Okafor 48 votes",
      "Best Dressed Theo Lindqvist 33 votes, passed on by Maya Okafor",
      "Most Likely to Travel the World Omar Haddad 15 votes",
      "Best Smile Sofia Marquez 26 votes",
      "Most Artistic Hana Sato 19 votes",
      "Future President Priya Raman 44 votes",
      "Most Athletic Lucy Tran and Marcus Bell 35 votes each",
      "Best Singer Marcus Bell 27 votes",
      "Biggest Bookworm Jonah Weiss 30 votes",
      "Always Late Left empty Nobody else qualifies",
    ]);

    for (const warning of ["WhogetsMostAthletic?", "TIED", "COULDCHANGE"]) {
      assert(sheets[0].text.includes(warning), `the first sheet should say ${warning}`);
    }
  }

  assert.deepEqual(await print(a4, "dark"), await print(a4), "dark mode should print the same");

  for (const screen of ["winners", "rulebook", "handovers", "tallies", "roster"]) {
    const [dark, light] = [await inksOf(screen, "dark"), await inksOf(screen, "light")];
    assert.deepEqual(dark, light, `${screen} should print in the same ink in dark mode`);
  }

  // Every stroke is compared, since a line that's faint or half drawn leaves the text as it was.
  await visit();
  await inPage(() => document.querySelector("[data-screen=handovers]").click());
  const whole = await print(a4);
  for (const [round, caption] of [[0, /^The count/], [2, /^Round 2/]]) {
    await windTo(round);
    assert(isDeepStrictEqual(await print(a4), whole), `round ${round} should print the whole map`);
    assert.match(await inPage(() => document.querySelector(".controls p").textContent), caption);
  }

  const large = yearGroup(40);
  const cards = large.vote.titles.map((title, at) => `${title.name} Student ${at + 1} 7 votes`);
  await visit(large);
  for (const paper of [letter, a4]) expectCards(await print(paper), cards);

  large.vote.titles.at(-1).is_made_up = true;
  await visit(large);
  for (const screen of ["winners", "handovers"]) {
    await inPage((name) => document.querySelector(`[data-screen=${name}]`).click(), screen);
    const [first] = await print(a4);
    assert.match(first.text, /^1of40titleshasmade-upvotes/, `${screen} should begin with the notice`);
  }
} finally {
  await close();
}
