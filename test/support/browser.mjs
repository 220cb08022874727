// Opens the built page in a real Chromium, for what a page test can't see.
import { spawn } from "node:child_process";
import { once } from "node:events";
import { mkdtempSync, readFileSync, rmSync } from "node:fs";
import { createServer } from "node:http";
import { tmpdir } from "node:os";
import { join } from "node:path";

function siteFile(path, spy, setup) {
  if (path === "/spy.js") return ["text/javascript", `(${spy})(${JSON.stringify(setup)})`];
  if (/^\/assets\/[\w-]+\.js$/.test(path)) {
    return ["text/javascript", readFileSync(join(process.env.SITE, path))];
  }

  const page = readFileSync(join(process.env.SITE, "index.html"), "utf8");
  return ["text/html", page.replace("</title>", `</title><script src="/spy.js"></script>`)];
}

// `spy` runs in the browser with `setup`, before the page does. It reports by going to
// "/report?" and some JSON, which is what this returns.
export async function reportFrom(address, spy, setup, flags = []) {
  const server = createServer({ maxHeaderSize: 1 << 20 }, (request, response) => {
    const [path, query] = request.url.split("?");
    if (path === "/report") {
      server.emit("report", JSON.parse(decodeURIComponent(query)));
      return response.end();
    }

    const [type, body] = siteFile(path, spy, setup);
    response.writeHead(200, { "content-type": type }).end(body);
  });

  await once(server.listen(0, "127.0.0.1"), "listening");
  const profile = mkdtempSync(join(tmpdir(), "ripples-"));

  // Chromium's sandbox doesn't start in many containers, and it loads nothing but this page.
  const browser = spawn(process.env.CHROME_PATH ?? "chromium", [
    "--headless", "--no-sandbox", "--disable-background-networking", `--user-data-dir=${profile}`,
    "--window-size=1280,900", "--force-device-scale-factor=3", ...flags,
    `http://127.0.0.1:${server.address().port}/?${address}`,
  ], { stdio: ["ignore", "ignore", "pipe"] });

  // Its helpers outlive it and write to the profile, but they hold this pipe open until they end.
  browser.stderr.resume();
  const closed = once(browser, "close");
  try {
    return (await once(server, "report", { signal: AbortSignal.timeout(60_000) }))[0];
  } finally {
    browser.kill();
    await closed;
    server.close().closeAllConnections();
    rmSync(profile, { recursive: true, force: true });
  }
}
