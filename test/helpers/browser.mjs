// Opens the built page in a real Chromium, for what a page test can't see.
import assert from "node:assert/strict";
import { spawn } from "node:child_process";
import { once } from "node:events";
import { mkdtemp, readFile, rm } from "node:fs/promises";
import { createServer } from "node:http";
import { tmpdir } from "node:os";
import { extname, join } from "node:path";
import { setTimeout as sleep } from "node:timers/promises";

const mediaTypes = { ".html": "text/html", ".css": "text/css", ".js": "text/javascript" };

async function serve(folder) {
  const server = createServer(async (request, response) => {
    const path = request.url === "/" ? "index.html" : request.url;
    const body = await readFile(join(folder, path)).catch(() => null);
    response.writeHead(body ? 200 : 404, { "content-type": mediaTypes[extname(path)] ?? "" });
    response.end(body);
  });
  await once(server.listen(0, "127.0.0.1").unref(), "listening");
  return `http://127.0.0.1:${server.address().port}/`;
}

// Chromium takes commands on one pipe and answers on another, each as JSON with a zero byte after it.
function startChromium(profile) {
  const child = spawn(
    process.env.CHROME_PATH || process.env.CHROME || "chromium",
    ["--headless", "--no-sandbox", "--remote-debugging-pipe", `--user-data-dir=${profile}`],
    { stdio: ["ignore", "ignore", "ignore", "pipe", "pipe"], timeout: 120_000 },
  );
  const exited = once(child, "exit");
  const lost = exited.then(() => ({ error: "Chromium has stopped" }));
  const waiting = [];
  let unread = "";
  child.stdio[4].setEncoding("utf8").on("data", (text) => {
    const replies = (unread + text).split("\0");
    unread = replies.pop();
    for (const reply of replies.map((json) => JSON.parse(json))) waiting[reply.id]?.(reply);
  });

  async function send(method, params, sessionId) {
    child.stdio[3].write(`${JSON.stringify({ id: waiting.length, method, params, sessionId })}\0`);
    const reply = await Promise.race([new Promise((resolve) => waiting.push(resolve)), lost]);
    assert.ifError(reply.error);
    return reply.result;
  }

  async function stop() {
    child.kill();
    await exited;
  }

  return { send, stop };
}

async function openTab(chromium, url) {
  const { targetId } = await chromium.send("Target.createTarget", { url: "about:blank" });
  const { sessionId } = await chromium.send("Target.attachToTarget", { targetId, flatten: true });
  const send = (method, params) => chromium.send(method, params, sessionId);
  await send("Page.navigate", { url });

  // Waits for the element to be drawn, and afterward for the next frame.
  async function click(selector) {
    const expression = `document.querySelector(${JSON.stringify(selector)}).click();
      new Promise(requestAnimationFrame)`;
    for (let tries = 0; tries < 300; tries++) {
      await sleep(100);
      const outcome = await send("Runtime.evaluate", { expression, awaitPromise: true });
      if (!outcome.exceptionDetails) return;
    }
    assert.fail(`Nothing matches ${selector}.`);
  }

  return { click, send };
}

export async function withPage(steps) {
  const profile = await mkdtemp(join(tmpdir(), "conformity-"));
  const chromium = startChromium(profile);
  try {
    await steps(await openTab(chromium, await serve(process.env.SITE)));
  } finally {
    await chromium.stop();
    await rm(profile, { recursive: true, force: true, maxRetries: 10 });
  }
}
