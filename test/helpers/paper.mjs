// Prints screens with and without "Background graphics", which a browser leaves off by default.
import assert from "node:assert/strict";
import { inflateSync } from "node:zlib";
import { smallHearing } from "./cast.mjs";
import { browsing } from "./chromium.mjs";
import { serving } from "./server.mjs";

// The PDF's commands that put ink on the paper, as a shape or as text, each with its color.
async function printed(tab, printBackground) {
  const { data } = await tab.send("Page.printToPDF", { printBackground });
  const pdf = Buffer.from(data, "base64").toString("latin1");
  const streams = [...pdf.matchAll(/FlateDecode[^>]*>> stream\n(.*?)\nendstream/gs)]
    .map(([, bytes]) => inflateSync(Buffer.from(bytes, "latin1")).toString("latin1"));

  let color;
  return streams.filter((it) => / cm\n/.test(it)).join("\n").split("\n").flatMap((line) => {
    if (line.endsWith(" rg")) color = line;
    const isWhite = color === "1 1 1 RG 1 1 1 rg";
    return /^(f\*?|S|BT)$/.test(line) && !isWhite ? [`${line} ${color}`] : [];
  });
}

// This runs in the page.
function showOnlyMarks() {
  const marks = document.querySelectorAll(".day-strip > *, .key i");
  for (const sheet of [document.documentElement, document.body]) {
    Object.assign(sheet.style, { visibility: "hidden", background: "none" });
  }

  for (const mark of marks) mark.style.visibility = "visible";
  return marks.length;
}

await serving(() => browsing(async (tab) => {
  const details = { claimant: "Meridian", respondent: "Halden", reference: "", venue: "" };
  const { id, ana, clara } = await smallHearing(details, { name: "Ana", description: "" }, "");
  await tab.send("Emulation.setEmulatedMedia", { media: "print" });
  for (const [person, path] of [[ana, "/"], [clara, `/hearings/${id}/availability`]]) {
    await tab.open(person, path);
    assert.equal(await tab.evaluate(showOnlyMarks), 2 + 5);
    const inFull = await printed(tab, true);
    assert.ok(inFull.length >= 2 + 5);
    assert.deepEqual(await printed(tab, false), inFull);
  }
}));
