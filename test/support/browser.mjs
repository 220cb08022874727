// Opens the built page in a real Chromium, for what a page test can't see.
import { spawn } from "node:child_process";
import { once } from "node:events";
import { mkdtempSync, readFileSync, rmSync } from "node:fs";
import { createServer } from "node:http";
import { tmpdir } from "node:os";
import { join } from "node:path";

function siteFile(path, spy, setup) {
  if (path === "/spy.js") return ["text/javascript", `(${spy})(${JSON.stringify(setup)})`];
  if (/^\/assets\/[\w-]+\.js$/.test(path)) {
    return ["text/javascript", readFileSync(join(process.env.SITE, path))];
  }

  const page = readFileSync(join(process.env.SITE, "index.html"), "utf8");
  return ["text/html", page.replace("</title>", `</title><script src="/spy.js"></script>`)];
}

async function withBrowser(address, spy, setup, flags, use) {
  const server = createServer({ maxHeaderSize: 1 << 20 }, (request, response) => {
    const [path, query] = request.url.split("?");
    if (path === "/report") {
      server.emit("report", JSON.parse(decodeURIComponent(query)));
      return response.end();
    }

    const [type, body] = siteFile(path, spy, setup);
    response.writeHead(200, { "content-type": type }).end(body);
  });

  await once(server.listen(0, "127.0.0.1"), "listening");
  const profile = mkdtempSync(join(tmpdir(), "ripples-"));

  // Chromium's sandbox doesn't start in many containers, and it loads nothing but this page.
  const browser = spawn(process.env.CHROME_PATH ?? "chromium", [
    "--headless", "--no-sandbox", "--disable-background-networking", `--user-data-dir=${profile}`,
    "--window-size=1280,900", "--force-device-scale-factor=3", ...flags,
    `http://127.0.0.1:${server.address().port}/?${address}`,
  ], { stdio: ["ignore", "ignore", "pipe", "pipe", "pipe"] });

  // Its helpers outlive it and write to the profile, but they hold this pipe open until they end.
  browser.stderr.resume();
  const closed = once(browser, "close");
  try {
    return await use(server, browser);
  } finally {
    browser.kill();
    await closed;
    server.close().closeAllConnections();
    rmSync(profile, { recursive: true, force: true });
  }
}

const next = async (emitter, name) => (await once(emitter, name, { signal: AbortSignal.timeout(60_000) }))[0];

// `spy` runs in the browser with `setup`, before the page does. It reports by going to
// "/report?" and some JSON, which is what this returns.
export function reportFrom(address, spy, setup, flags = []) {
  return withBrowser(address, spy, setup, flags, (server) => next(server, "report"));
}

// Gives `use` a function that sends a DevTools command to the page, once that has been drawn.
export function withDevTools(address, use) {
  async function spy() {
    while (!document.querySelector("#plan")) await new Promise(requestAnimationFrame);
    new Image().src = "/report?true";
  }

  return withBrowser(address, spy, null, ["--remote-debugging-pipe"], async (server, browser) => {
    await next(server, "report");
    const [, , , commands, replies] = browser.stdio;
    let id = 0, unread = "";
    replies.setEncoding("utf8").on("data", (text) => {
      const whole = (unread + text).split("\0");
      unread = whole.pop();
      for (const reply of whole.map((it) => JSON.parse(it))) replies.emit(`reply ${reply.id}`, reply);
    });

    async function send(method, params, sessionId) {
      commands.write(`${JSON.stringify({ id: ++id, method, params, sessionId })}\0`);
      const { error, result } = await next(replies, `reply ${id}`);
      if (error || result.exceptionDetails) throw new Error(JSON.stringify(error ?? result));
      return result;
    }

    const { targetId } = (await send("Target.getTargets")).targetInfos.find((it) => it.url.includes(address));
    const { sessionId } = await send("Target.attachToTarget", { targetId, flatten: true });
    return use((method, params) => send(method, params, sessionId));
  });
}
