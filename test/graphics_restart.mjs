#!/usr/bin/env node
// Every screen looks as it did after the browser's graphics restart. A page test can't cause that,
// so this drives Chromium itself, over its DevTools pipe.
import { spawn } from "node:child_process";
import { once } from "node:events";
import { mkdtempSync, writeFileSync } from "node:fs";
import { readFile, rm } from "node:fs/promises";
import { createServer } from "node:http";
import { tmpdir } from "node:os";
import { extname, join } from "node:path";
import { setTimeout as sleep } from "node:timers/promises";

const types = { ".html": "text/html", ".js": "text/javascript", ".svg": "image/svg+xml" };
const server = createServer(async (request, response) => {
  const path = new URL(request.url, "http://site").pathname.replace(/\/$/, "/index.html");
  const body = await readFile(join(process.env.SITE, path)).catch(() => null);
  response.writeHead(body ? 200 : 404, { "content-type": types[extname(path)] ?? "text/plain" });
  response.end(body);
}).listen(0, "127.0.0.1");
await once(server, "listening");

// The graphics are drawn in software, but in a process of their own, as a real GPU's are. Reduced
// motion holds the intro still.
const profile = mkdtempSync(join(tmpdir(), "pendulum-"));
const flags = `--headless --no-sandbox --remote-debugging-pipe --window-size=1280,800
  --use-gl=angle --use-angle=swiftshader --enable-unsafe-swiftshader --ignore-gpu-blocklist
  --enable-gpu-rasterization --force-prefers-reduced-motion`.split(/\s+/);
const browser = spawn(
  process.env.CHROME_PATH || process.env.CHROME || "chromium",
  [...flags, `--user-data-dir=${profile}`],
  { stdio: ["ignore", "ignore", "ignore", "pipe", "pipe"], timeout: 180_000 },
);

const waiting = new Map();
let lastId = 0, unread = "";
browser.stdio[4].on("data", (chunk) => {
  const messages = (unread + chunk).split("\0");
  unread = messages.pop();
  for (const message of messages.map((text) => JSON.parse(text))) waiting.get(message.id)?.(message);
});
browser.on("exit", () => waiting.forEach((answer) => answer({ error: "Chromium has ended" })));

async function send(method, params = {}, sessionId) {
  browser.stdio[3].write(JSON.stringify({ id: ++lastId, method, params, sessionId }) + "\0");
  const { result, error } = await new Promise((answer) => waiting.set(lastId, answer));
  if (error) throw new Error(`${method}: ${JSON.stringify(error)}`);
  return result;
}

async function until(what, isTrue, seconds = 60) {
  const end = Date.now() + 1000 * seconds;
  while (!(await isTrue())) {
    if (Date.now() > end) throw new Error(`It isn't true within ${seconds} seconds that ${what}.`);
    await sleep(100);
  }
}

async function openWindow(address) {
  const url = `http://127.0.0.1:${server.address().port}${address}`;
  const { targetId } = await send("Target.createTarget", { url, newWindow: true });
  const { sessionId } = await send("Target.attachToTarget", { targetId, flatten: true });
  const run = async (expression) =>
    (await send("Runtime.evaluate", { expression, returnByValue: true }, sessionId)).result.value;
  const click = (label) => until(`${label} can be pressed`, () => run(`{
    const button = [...document.querySelectorAll("button, [role=tab]")]
      .find((it) => (it.ariaLabel ?? it.textContent.trim()) == ${JSON.stringify(label)});
    button?.click();
    Boolean(button);
  }`));

  // Reading a canvas's own pixels could take it off the GPU.
  const picture = async () => (await send("Page.captureScreenshot", {}, sessionId)).data;
  const settledPicture = async () => {
    let last;
    await until("the window is still", async () => {
      await sleep(1500);
      return last === (last = await picture());
    });
    return last;
  };

  return { run, click, picture, settledPicture };
}

async function openGallery(writer) {
  const gallery = await openWindow("/");
  await gallery.click("Gallery");
  const drawings = ["rose", "moon", "amber"].map((lamp, i) => {
    const release = { knot: 60 * i, pull_x: 300, pull_y: 100, flick_x: 0, flick_y: 200 };
    return { swings: [{ release, ticks: 2000 }], lamp };
  });
  await writer.run(`localStorage.setItem("gallery", '${JSON.stringify({ drawings })}')`);
  await until("there are three cards", () =>
    gallery.run(`document.querySelectorAll("canvas").length == 3`));
  return gallery;
}

async function expectToOutlastRestart(windows) {
  const before = new Map();
  await Promise.all(Object.entries(windows).map(async ([name, window]) => {
    before.set(name, await window.settledPicture());
    await window.run(`isLost = false; addEventListener("contextlost", () => isLost = true, true)`);
  }));

  await send("Browser.crashGpuProcess");
  await Promise.all(Object.entries(windows).map(async ([name, window]) => {
    await until(`the ${name} has lost its graphics`, () => window.run("isLost"));
    const isAsBefore = async () => (await window.picture()) == before.get(name);
    await until(`the ${name} looks as it did`, isAsBefore, 10);
  }));
}

try {
  await once(browser, "spawn");
  const table = await openWindow("/?drawing=jade_60.310.0.0.240.2000");
  await table.click("Skip to the end");
  const gallery = await openGallery(table);
  await table.click("Mirror");
  const mirrored = await table.settledPicture();
  await table.click("Mirror");
  const [intro, puzzle] = [await openWindow("/"), await openWindow("/")];
  for (const label of ["Puzzles", "Release", "Skip to the end"]) await puzzle.click(label);

  // Chromium rounds a canvas's first painting a shade differently from any later one.
  for (const label of ["Free drawing", "Intro"]) {
    await intro.settledPicture();
    await intro.click(label);
  }

  // Chromium gives up on the GPU after a third crash.
  for (const _ of [1, 2]) await expectToOutlastRestart({ table, gallery, intro, puzzle });
  await until("the grains are counted as before", () =>
    table.run(`[...document.querySelectorAll(".tally dd")].map((it) => it.textContent).join(" ")
      == "400,000 200,000 0"`));
  await table.click("Mirror");
  await until("the sand outlasts Mirror", async () => (await table.picture()) == mirrored);
} catch (error) {
  if (error.code != "ENOENT") throw error;
  writeFileSync(process.env.SKIP_FILE, "It needs Chromium.");
} finally {
  if (browser.pid && browser.kill()) await once(browser, "exit");
  server.close();
  server.closeAllConnections();

  // Its other processes may write for a moment longer.
  await rm(profile, { recursive: true, force: true, maxRetries: 10 });
}
