#!/usr/bin/env node
// Presses keys in the lookup faster than its replies come. A scene can't do that, since each of its
// steps waits half a second for a reply, so this drives Chromium and the built server in real time.
import assert from "node:assert/strict";
import { spawn } from "node:child_process";
import { once } from "node:events";
import { writeFileSync } from "node:fs";
import { setTimeout as sleep } from "node:timers/promises";

const { PROGRAM, URL: site, SKIP_FILE, CHROME_PATH, STET_NO_BROWSER_SANDBOX } = process.env;
const [email, password] = ["secretary@example.com", "a-long-password"];

// Each try starts from Ashby and Brill, with the focus in the first box.
const tries = [
  { keys: ["C", "Tab", "D"], first: "Corfe", second: "Dunmow" },
  { keys: ["C", "Tab", "Tab", ..."04152030"], first: "Corfe", second: "Brill", date: "2030-04-15" },
  { keys: ["ArrowDown", "ArrowDown", "ArrowDown"], first: "Dunmow", second: "Ashby" },
];

// ## The browser, by its DevTools protocol

const flags = ["--headless", "--lang=en-US", "--remote-debugging-pipe", "--user-data-dir=profile"];
if (STET_NO_BROWSER_SANDBOX === "1") flags.push("--no-sandbox");
const browser = spawn(CHROME_PATH ?? "chromium", flags, {
  stdio: ["ignore", "ignore", "ignore", "pipe", "pipe"],
});

const waiting = new Map();
let sessionId, unread = "", lastId = 0;
browser.stdio[4].setEncoding("utf8").on("data", chunk => {
  const messages = (unread + chunk).split("\0");
  unread = messages.pop();
  for (const message of messages.map(it => JSON.parse(it))) waiting.get(message.id)?.(message);
});

async function send(method, params = {}) {
  const id = ++lastId;
  browser.stdio[3].write(JSON.stringify({ id, sessionId, method, params }) + "\0");
  const { result, error } = await new Promise(resolve => waiting.set(id, resolve));
  if (error) throw new Error(`${method}: ${error.message}`);
  return result;
}

// Like test/play.sh, this is skipped where Chromium doesn't start.
for (const pipe of browser.stdio.slice(3)) pipe.on("error", () => {});
const hasEnded = once(browser, "exit").then(() => null, () => null);
if (!(await Promise.race([send("Browser.getVersion"), hasEnded]))) {
  writeFileSync(SKIP_FILE, "Chromium didn't start.");
  process.exit(0);
}

async function inPage(code, argument) {
  const expression = `(${code})(${JSON.stringify(argument)})`;
  const { result, exceptionDetails } =
    await send("Runtime.evaluate", { expression, returnByValue: true });
  if (exceptionDetails) throw new Error(result.description);
  return result.value;
}

async function press(key) {
  const named = { Tab: 9, Enter: 13, ArrowDown: 40 }[key];
  const event = { key, windowsVirtualKeyCode: named ?? key.charCodeAt(0) };
  const text = key === "Enter" ? "\r" : named ? undefined : key;
  await send("Input.dispatchKeyEvent", { ...event, type: "keyDown", text });
  await send("Input.dispatchKeyEvent", { ...event, type: "keyUp" });
}

// Tries until `attempt` doesn't throw. The limit is long, since the machine may be busy.
async function eventually(attempt) {
  for (const limit = Date.now() + 30_000; ; await sleep(100)) {
    try {
      return await attempt();
    } catch (error) {
      if (Date.now() > limit) throw error;
    }
  }
}

const focus = selector => inPage(it => document.querySelector(it).focus(), selector);
const shows = text =>
  eventually(async () => assert.ok((await inPage(() => document.body.innerText)).includes(text), text));

// The server draws the first screen, which can't be used until the page's scripts have come.
async function visit(path) {
  await inPage(() => { window.isLeft = true; });
  await send("Page.navigate", { url: site + path });
  await eventually(async () =>
    assert.ok(await inPage(() => !window.isLeft && document.readyState === "complete"))
  );
  await sleep(1000);
}

async function submit(fields) {
  for (const [name, text] of Object.entries(fields)) {
    await eventually(() => focus(`[name=${name}]`));
    await send("Input.insertText", { text });
  }

  await press("Enter");
}

const setLatency = latency =>
  send("Network.emulateNetworkConditions", {
    offline: false, latency, downloadThroughput: -1, uploadThroughput: -1,
  });

// ## The test

function readLookup() {
  const query = new URLSearchParams(location.search);
  const nameOf = id => document.querySelector(`option[value="${id}"]`)?.text;
  return {
    boxes: [...document.querySelectorAll("select")].map(it => it.selectedOptions[0].text),
    dateBox: document.querySelector("[type=date]").value,
    answer: document.querySelector(".verdict p").innerText,
    address: [nameOf(query.get("first")), nameOf(query.get("second")), query.get("date")],
  };
}

async function check({ keys, first, second, date }, latency) {
  await setLatency(0);
  await visit("/");
  await shows("No term binds Ashby and Brill today");
  await focus("select");
  await setLatency(latency);
  for (const key of keys) {
    await press(key);
    await sleep(100);
  }

  // Long enough for a reply that comes late to undo a right answer.
  await sleep(3 * latency);
  await eventually(async () => {
    const { boxes, dateBox, answer, address } = await inPage(readLookup);
    assert.deepEqual(boxes, [first, second]);
    assert.deepEqual(address, [first, second, date ?? null]);

    const day = new Date(dateBox).toLocaleDateString("en-US", { dateStyle: "long", timeZone: "UTC" });
    if (date) assert.equal(dateBox, date);
    assert.equal(
      answer,
      date
        ? `No term will bind ${first} and ${second} on ${day}.`
        : `No term binds ${first} and ${second} today, ${day}.`,
    );
  });
}

const server = spawn(PROGRAM, {
  env: { ...process.env, ADMIN_EMAIL: email, ADMIN_PASSWORD: password },
  stdio: "ignore",
});

try {
  await eventually(() => fetch(`${site}/healthz`));
  const { targetId } = await send("Target.createTarget", { url: "about:blank" });
  ({ sessionId } = await send("Target.attachToTarget", { targetId, flatten: true }));
  await send("Network.enable");

  await visit("/");
  await submit({ email, password });
  await shows("Set up the consortium");
  for (const name of ["Ashby", "Brill", "Corfe", "Dunmow", "Ely"]) {
    await visit("/libraries");
    await submit({ name });
    await shows(name);
  }

  for (const latency of [300, 1500]) {
    for (const it of tries) {
      console.log(`${it.keys.join(" ")}, with replies taking ${latency} ms`);
      await check(it, latency);
    }
  }
} finally {
  server.kill();
  browser.kill();
}
