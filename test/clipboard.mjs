#!/usr/bin/env node
// Copies a year group's winners for layout with Chromium's own clipboard, which can also refuse.
import assert from "node:assert/strict";
import { setTimeout as sleep } from "node:timers/promises";
import { close, inPage, send, visit } from "./chromium.mjs";

const numbers = (size) => Array.from({ length: size }, (_, at) => at + 1);

// Everyone has a vote in every title, and each title has a winner of its own.
const students = numbers(400).map((id) => ({ id, name: `Zoë\t"No.\r\n${id}"` }));
const titles = numbers(40).map((number) => ({
  id: 400 + number,
  name: `Title,  ${number}`,
  tally: students.map(({ id }) => [id, id === number ? 99_999 : 1]),
}));

async function setPermission(name, setting) {
  const { targetInfo: { browserContextId } } = await send("Target.getTargetInfo");
  const params = { permission: { name }, setting, browserContextId };
  await send("Browser.setPermission", params, { toBrowser: true });
}

// Returns what the page says.
async function pressCopy() {
  await inPage(() => {
    [...document.querySelectorAll("button")].find((it) => it.textContent === "Copy for layout").click();
  });

  const said = () => inPage(() => document.querySelector("[data-kind]")?.textContent);
  while (!(await said())) await sleep(50);
  return said();
}

try {
  await visit({ vote: { students, titles }, next_id: 441 });
  await setPermission("clipboard-write", "granted");
  await setPermission("clipboard-read", "granted");
  assert.match(await pressCopy(), /^Copied 40 titles\./);
  const rows = numbers(40).map((number) => `Title, ${number}\t"Zoë ""No. ${number}"""\n`);
  assert.equal(await inPage(() => navigator.clipboard.readText()), `Title\tWinner\n${rows.join("")}`);

  await visit();
  await setPermission("clipboard-write", "denied");
  assert.match(await pressCopy(), /^This browser wouldn’t copy the winners\./);
} finally {
  await close();
}
