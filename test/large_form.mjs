#!/usr/bin/env node
// Pastes a class of 400 and its 400 ballots, with 30 titles and 500 stray spellings, into the built
// page, and times the choices.
import assert from "node:assert/strict";
import { close, inPage, send, visit } from "./chromium.mjs";

// The rulebook is only drawn beside the tallies in a wide window.
const wide = { width: 1280, height: 900, deviceScaleFactor: 1, mobile: false };

const numbers = (size) => Array.from({ length: size }, (_, at) => at);
const nameOf = (student) => `First${student % 57} Lastname${student}`;

let seed = 1;
const random = () => (seed = (seed * 48271) % 2147483647) / 2147483647;

// Whom a ballot names for a title. These make long lines, a long chain, vast ties, and both of those.
const shapes = {
  scattered: () => Math.floor(random() * 400),
  popular: () => Math.floor(random() ** 4 * 400),
  level: (ballot, title) => (ballot + 13 * title) % 400,
  mixed: (ballot, title) => (title % 2 ? (ballot + 13 * title) % 400 : shapes.popular()),
};

const rulebooks = {
  "no clauses": {},
  "one clause": { keeps: ["most_votes"] },
  "every clause": {
    eligibility: [{ scope: "every_title", access: "only", who: { group: "Seniors" } }],
    minimums: [{ scope: "every_title", amount: 0, unit: "percent" }],
    keeps: ["own_wish", "last_in_line", "biggest_lead", "biggest_share", "most_votes"],
    tiebreaks: ["fewest_chances", "most_votes_overall"],
  },
};

const trials = [
  { shape: "scattered", rules: "no clauses", is_ruled: true },
  { shape: "popular", rules: "every clause" },
  { shape: "level", rules: "every clause" },
  { shape: "mixed", rules: "one clause" },
];

// Every twelfth cell is misspelled, and each such spelling comes twice.
function sheetOf(shape) {
  const rows = numbers(400).map((ballot) => [
    `voter${ballot}@example.com`,
    ...numbers(30).map((title) => {
      const cell = title * 400 + ballot, stray = (cell / 12) % 500;
      return cell % 12 === 0 ? `${nameOf(stray)}x` : nameOf(shape(ballot, title));
    }),
  ]);

  const headings = ["Email", ...numbers(30).map((title) => `Title ${title}`)];
  return [headings, ...rows].map((row) => row.join("\t")).join("\n");
}

// Presses what matches, or fills it in, and gives the milliseconds until that has been drawn.
async function step(selector, { label = "", text = null } = {}) {
  const start = performance.now();
  await inPage(([selector, label, text]) => {
    const part = [...document.querySelectorAll(selector)].find((it) => it.textContent.includes(label));
    part.focus();
    if (text === null) {
      part.click();
    } else {
      part.value = text;
      part.dispatchEvent(new Event("input", { bubbles: true }));
    }

    return new Promise((drawn) => requestAnimationFrame(() => setTimeout(drawn)));
  }, [selector, label, text]);
  return Math.round(performance.now() - start);
}

const textOf = (selector) => inPage((it) => document.querySelector(it)?.textContent, selector);

async function paste(screen, button, text) {
  await step(`[data-screen=${screen}]`);
  await step("button", { label: button });
  await step("textarea", { text });
  await step("dialog .primary");
}

async function choose(table, label) {
  await step(`${table} [role=combobox]`);
  return step("[role=option]", { label });
}

async function breakEveryTie() {
  await step("[data-screen=winners]");
  while (await textOf(".choice")) await step(".choice");
  await step("[data-screen=tallies]");
}

async function timeChoices() {
  const times = [];
  assert.match(await textOf(".notice"), /^1,000 votes have names to check/);
  for (const label of ["Lastname", "New student", "Nobody"]) {
    times.push(await choose(".unchecked", label));
  }

  assert.match(await textOf(".notice"), /^994 votes/);
  times.push(await step("button", { label: "Count the rest as nobody" }));
  assert.equal(await textOf(".notice"), undefined);
  await step("button", { label: "Show your choices" });
  times.push(await choose(".chosen", "Lastname399"));
  times.push(await step(".chosen button", { label: "Withdraw" }));
  assert.match(await textOf(".notice"), /^2 votes/);
  assert.match(await textOf(".facts"), /^400 votes cast/);
  return times;
}

try {
  const classList = numbers(400).map((student) => `${nameOf(student)}, Seniors`).join("\n");
  for (const { shape, rules, is_ruled } of trials) {
    const titles = [{ id: 1, name: "Title 0" }];
    await visit({ vote: { titles }, rules: rulebooks[rules], next_id: 2 });
    await send("Emulation.setDeviceMetricsOverride", wide);
    await paste("roster", "Paste a class list", classList);
    await paste("tallies", "Paste ballots", sheetOf(shapes[shape]));
    if (is_ruled) await breakEveryTie();

    // Other tests share the machine, so one slow choice may not be the page's fault.
    const times = (await timeChoices()).sort((one, other) => one - other);
    console.log(`${shape} votes, ${rules}: ${times.join(", ")} ms`);
    assert(times.at(-2) < 1000, "a choice should take under a second");
  }
} finally {
  await close();
}
