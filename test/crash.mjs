#!/usr/bin/env node
// Works on the built page in Chromium, kills the browser, and opens the page again. A page test
// can close a tab, but only a real browser shows what had reached the disk.
import assert from "node:assert/strict";
import { spawn } from "node:child_process";
import { once } from "node:events";
import { mkdtempSync, readFile, rmSync } from "node:fs";
import { createServer } from "node:http";
import { tmpdir } from "node:os";
import { join } from "node:path";
import { setTimeout as sleep } from "node:timers/promises";

const { SITE, CHROME, CHROME_PATH } = process.env;
const types = { html: "text/html", js: "text/javascript", css: "text/css", svg: "image/svg+xml" };
const profile = mkdtempSync(join(tmpdir(), "crash-"));
const forgetProfile = () => rmSync(profile, { recursive: true, force: true, maxRetries: 5 });

const server = createServer((request, response) => {
  const file = request.url === "/" ? "index.html" : request.url;
  readFile(join(SITE, file), (error, body) => {
    response.writeHead(error ? 404 : 200, { "content-type": types[file.split(".").pop()] ?? "" });
    response.end(body);
  });
}).listen(0, "127.0.0.1");
await once(server, "listening");
const url = `http://127.0.0.1:${server.address().port}/`;

// Opens the page, takes some steps, and kills all of the browser's processes at once.
async function untilKilled(steps) {
  const flags = ["--headless", "--no-sandbox", "--remote-debugging-pipe", "--window-size=1400,1000"];
  const browser = spawn(CHROME ?? CHROME_PATH ?? "chromium", [...flags, `--user-data-dir=${profile}`], {
    stdio: ["ignore", "ignore", "pipe", "pipe", "pipe"],
    detached: true,
  });
  let log = "";
  browser.stderr.on("data", (data) => (log += data));
  const endedEarly = () => assert.fail(`Chromium ended by itself:\n${log}`);
  browser.on("exit", endedEarly);
  try {
    const send = connect(browser.stdio[3], browser.stdio[4]);
    const { targetId } = await send("Target.createTarget", { url });
    const { sessionId } = await send("Target.attachToTarget", { targetId, flatten: true });
    return await steps(controls((method, params) => send(method, params, sessionId)));
  } finally {
    browser.off("exit", endedEarly);
    process.kill(-browser.pid, "SIGKILL");
    await once(browser, "exit");
  }
}

// The DevTools protocol, whose messages each end with a zero.
function connect(input, output) {
  // Killing the browser may reset the pipes.
  for (const pipe of [input, output]) pipe.on("error", (error) => assert.equal(error.code, "ECONNRESET"));

  const waiting = new Map();
  let unread = "";
  output.setEncoding("utf8").on("data", (data) => {
    const messages = (unread + data).split("\0");
    unread = messages.pop();
    for (const message of messages.map((text) => JSON.parse(text))) waiting.get(message.id)?.(message);
  });
  return (method, params, sessionId) => new Promise((resolve, reject) => {
    setTimeout(() => reject(new Error(`Chromium didn't answer ${method}`)), 60_000).unref();
    const id = waiting.size + 1;
    waiting.set(id, (message) => resolve(message.result));
    input.write(`${JSON.stringify({ id, method, params, sessionId })}\0`);
  });
}

function controls(send) {
  // Runs a function in the page until it gives an answer, since what it needs may not be drawn yet.
  async function run(step, ...values) {
    const expression = `(${step})(...${JSON.stringify(values)})`;
    for (let tries = 0; tries < 600; tries++) {
      const answer = await send("Runtime.evaluate", { expression, returnByValue: true });
      if (!answer?.exceptionDetails && answer?.result.value) return answer.result.value;
      await sleep(50);
    }
    throw new Error(`The page never answered ${expression}`);
  }

  const click = (label) => run((label) => {
    const all = [...document.querySelectorAll("button, [role^=menuitem]")];
    all.find((it) => (it.ariaLabel ?? it.textContent.trim()) === label).click();
    return true;
  }, label);

  async function writeNote(scan, text) {
    await click(`Open scan ${scan}`);
    await run((scan) => {
      document.querySelector("textarea").focus();
      return document.querySelector("#position").textContent.startsWith(`Scan ${scan} `);
    }, scan);
    await send("Input.insertText", { text });
  }

  async function list() {
    await click("Contents");
    return run(() => document.querySelector("tbody").innerText);
  }

  // What a crash took is put back a moment after the page opens.
  async function expectList(listed) {
    for (let tries = 0; tries < 50 && (await list()) !== listed; tries++) await sleep(100);
    assert.equal(await list(), listed);
  }

  async function bringIn(name, text) {
    await run((name, text) => {
      const chosen = new DataTransfer();
      chosen.items.add(new File([text], `${name}.txt`));
      const field = document.querySelector("input[type=file]");
      field.files = chosen.files;
      return field.dispatchEvent(new Event("change", { bubbles: true }));
    }, name, text);
    await run((name) => document.querySelector("#box").innerText.trim() === name, name);
  }

  async function openBox(title) {
    await run(() => document.querySelector("#box").click() ?? true);
    await click(title);
    await run((title) => title.startsWith(document.querySelector("#box").innerText.trim()), title);
  }

  return { click, writeNote, list, expectList, bringIn, openBox };
}

async function notesOutlastCrash() {
  const listed = await untilKilled(async (page) => {
    for (let scan = 1; scan <= 10; scan++) {
      await page.writeNote(scan, `Note ${scan}`);
      await sleep(3000);
    }
    return page.list();
  });

  assert.equal(listed.match(/Scan (\d+): Note \1\b/g).length, 10);
  await untilKilled((page) => page.expectList(listed));
}

// Marks, a ruling, a move, a note and an Undo, with the crash two seconds after the last of them.
async function allWorkOutlastsCrash() {
  const boxes = ["slips", "Box 9: The Orlec pipeline, 1979", "Box 14: The flood at Pump House 3, 1987"];
  const lists = new Map();
  await untilKilled(async (page) => {
    await page.bringIn("slips", [..."ABCDEFGHIJKL"].map((file) => `SLIP\nRef: ${file}/91`).join("\f"));
    for (const box of boxes) {
      await page.openBox(box);
      const steps = ["Divide", "Find typed marks on every scan", "Confirm document 1", "Open scan 11"];
      for (const label of [...steps, "Set aside"]) await page.click(label);
      await page.writeNote(12, "Kept");
      await page.writeNote(11, "Undone");
      await page.click("Undo");
      lists.set(box, await page.list());
      assert.match(lists.get(box), /Confirmed.*Scan 12: Kept.*Unplaced\s*$/s);
    }
    await sleep(2000);
  });

  await untilKilled(async (page) => {
    for (const [box, listed] of lists) {
      await page.openBox(box);
      await page.expectList(listed);
    }
  });
}

try {
  for (const test of [allWorkOutlastsCrash, notesOutlastCrash]) {
    await test();
    forgetProfile();
  }
} finally {
  server.close();
  forgetProfile();
}
