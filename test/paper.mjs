#!/usr/bin/env node
// Prints the built page to PDFs in Chromium, for the two things that a page test can't see: where
// the sheets end, and what's lost without background graphics.
import assert from "node:assert/strict";
import { spawn } from "node:child_process";
import { once } from "node:events";
import fs from "node:fs";
import http from "node:http";
import os from "node:os";
import path from "node:path";
import { inflateSync } from "node:zlib";

const example = {
  floors: 40, floor_height: 2.75, usual_residents: 32, exceptions: [[25, 0]], peak_percent: 35,
  peak_minutes: 30, cars: 5, capacity: 15, speed: 2.5, acceleration: 0.8, door_opening: 2.5,
  door_closing: 5, step_time: 1.2,
};

// The largest block, with the longest rows in the table of the whole job.
const largest = {
  ...example, floors: 80, cars: 10, usual_residents: 200, peak_percent: 100,
  exceptions: [[80, 0]], common_floor: 80,
  landings: Array.from({ length: 10 }, (_, car) =>
    [car, car < 4 ? { parity: car < 2 ? "odd" : "even", highest: 79 } : { highest: 1 }]),
};

// Each of these has to be whole on one sheet.
const parts = "#entries, #verdict, #job tr, article, .panel:not(#job)";

async function check(tab, block) {
  await tab.open(block);
  const texts = await tab.run(`[...document.querySelectorAll("${parts}")].map(it => it.innerText)`);
  for (const landscape of [false, true]) {
    const [plain, full] = [await tab.print(landscape, false), await tab.print(landscape, true)];
    const where = `with ${block.floors} floors, ${landscape ? "sideways" : "upright"}`;
    const is_same = plain.every((sheet, i) => sheet.drawing == full[i].drawing);
    assert(is_same, `${where}, something is only printed with background graphics`);
    for (const text of texts) {
      const lines = text.split(/[\n\t]/).map(squeezed);
      const is_whole = plain.some(sheet => lines.every(line => sheet.text.includes(line)));
      assert(is_whole, `${where}, no sheet has all of "${text.slice(0, 30)}…"`);
    }
  }

  const buttons = `[...document.querySelectorAll("article footer > button, #job header button")]`;
  for (let i = 0; i < await tab.run(`${buttons}.length`); i++) {
    await tab.run(`${buttons}[${i}].click(), until("dialog")`);
    for (const landscape of [false, true]) {
      assert.equal((await tab.print(landscape, false)).length, 1, "a dialog takes several sheets");
    }

    await tab.run(`document.querySelector("dialog footer button").click()`);
  }
}

const squeezed = text => text.replace(/\s/g, "").normalize("NFKC");

// Each sheet's drawing commands and its text. This reads only the PDFs that Chromium writes.
function sheets_of(pdf) {
  const found = pdf.matchAll(/(\d+) 0 obj\n(.*?)(?: stream\n(.*?)\nendstream)?\nendobj/gs);
  const objects = new Map([...found].map(([, id, head, stream]) => [id, { head, stream }]));
  const linked = (object, name) => objects.get(object.head.match(`/${name} (\\d+) 0 R`)[1]);
  const content = ({ head, stream }) =>
    head.includes("/FlateDecode") ? inflateSync(Buffer.from(stream, "latin1")).toString() : stream;

  return [...objects.values()].filter(it => /\/Type \/Page\b/.test(it.head)).map(sheet => {
    const drawing = content(linked(sheet, "Contents"));
    let letters, text = "";
    for (const [, font, codes] of drawing.matchAll(/\/(F\d+) [\d.]+ Tf|<(\w+)> Tj/g)) {
      if (font) letters = letters_of(content(linked(linked(sheet, font), "ToUnicode")));
      else text += codes.replace(/..../g, code => letters.get(parseInt(code, 16)) ?? "");
    }

    return { drawing, text: squeezed(text) };
  });
}

// A font's table has a line for each code, or for each range of codes.
function letters_of(table) {
  const letters = new Map();
  for (const [, ...line] of table.matchAll(/^<(\w{4})>(?: <(\w{4})>)? <(\w{4})>$/gm)) {
    const [first, last, letter] = line.map(hex => parseInt(hex ?? line[0], 16));
    for (let code = first; code <= last; code++) {
      letters.set(code, String.fromCharCode(letter + code - first));
    }
  }

  return letters;
}

// A tab with its print styles on, which is driven through Chromium's debugging pipe.
async function open_tab(chromium) {
  const waiting = new Map();
  let last_id = 0, unread = "", sessionId;
  chromium.stdio[4].setEncoding("utf8").on("data", data => {
    const messages = (unread + data).split("\0");
    unread = messages.pop();
    for (const message of messages.map(it => JSON.parse(it))) {
      waiting.get(message.id ?? message.method)?.(message);
    }
  });

  const next = key => new Promise(resolve => waiting.set(key, resolve));
  async function send(method, params) {
    chromium.stdio[3].write(JSON.stringify({ id: ++last_id, method, params, sessionId }) + "\0");
    const { result, error } = await next(last_id);
    assert.ifError(error ?? result.exceptionDetails);
    return result;
  }

  const run = async expression =>
    (await send("Runtime.evaluate", { expression, returnByValue: true, awaitPromise: true }))
      .result.value;

  const { targetId } = await send("Target.createTarget", { url: "about:blank" });
  ({ sessionId } = await send("Target.attachToTarget", { targetId, flatten: true }));
  await send("Page.enable");
  await send("Emulation.setEmulatedMedia", { media: "print" });
  return {
    run,
    async open(block) {
      const source = `
        localStorage.block = '${JSON.stringify(block)}';
        window.until = async target => {
          while (!document.querySelector(target)) await new Promise(it => setTimeout(it, 20));
        }`;
      const url = `http://127.0.0.1:${server.address().port}`;
      await send("Page.addScriptToEvaluateOnNewDocument", { source });
      await Promise.all([next("Page.loadEventFired"), send("Page.navigate", { url })]);
      await run(`until("#figures td")`);
      assert(await run(`!document.querySelector(".unreadable")`), "the block couldn't be read");
    },
    async print(landscape, printBackground) {
      const a4 = { paperWidth: 8.27, paperHeight: 11.69 };
      const { data } = await send("Page.printToPDF", { ...a4, landscape, printBackground });
      return sheets_of(atob(data));
    },
    quit: () => send("Browser.close"),
  };
}

const server = http.createServer(({ url }, response) => {
  fs.readFile(path.join(process.env.SITE, url == "/" ? "index.html" : url), (error, body) => {
    const type = url.endsWith(".js") ? "text/javascript" : "text/html";
    response.writeHead(error ? 404 : 200, { "content-type": type }).end(body);
  });
}).listen(0, "127.0.0.1").unref();

// Chromium won't start its own sandbox as root.
const profile = fs.mkdtempSync(path.join(os.tmpdir(), "paper-"));
const flags = ["--headless", "--remote-debugging-pipe", `--user-data-dir=${profile}`];
if (process.getuid() == 0) flags.push("--no-sandbox");
const chromium = spawn(process.env.CHROME_PATH ?? "chromium", flags, {
  stdio: ["ignore", "ignore", "ignore", "pipe", "pipe"],
  timeout: 240_000,
});

const tab = await open_tab(chromium);
try {
  for (const block of [example, largest]) await check(tab, block);
} finally {
  tab.quit();
  await once(chromium, "exit");
  server.close();
  fs.rmSync(profile, { recursive: true, force: true, maxRetries: 5 });
}
