// Prints screens with and without "Background graphics", which a browser leaves off by default.
import assert from "node:assert/strict";
import { inflateSync } from "node:zlib";
import { march, opened, people, sections } from "./cast.mjs";
import { browsing } from "./chromium.mjs";
import { serving } from "./server.mjs";

// The PDF's commands that put ink on the paper, as a shape or as text, each with its color.
async function printed(tab, printBackground) {
  const { data } = await tab.send("Page.printToPDF", { printBackground });
  const pdf = Buffer.from(data, "base64").toString("latin1");
  const streams = [...pdf.matchAll(/FlateDecode[^>]*>> stream\n(.*?)\nendstream/gs)]
    .map(([, bytes]) => inflateSync(Buffer.from(bytes, "latin1")).toString("latin1"));

  let color;
  return streams.filter((it) => / cm\n/.test(it)).join("\n").split("\n").flatMap((line) => {
    if (line.endsWith(" rg")) color = line;
    const isWhite = color === "1 1 1 RG 1 1 1 rg";
    return /^(f\*?|S|BT)$/.test(line) && !isWhite ? [`${line} ${color}`] : [];
  });
}

// This runs in the page, and returns how many marks it has. A mark is any picture but an avatar,
// or whatever has a background and no words to say what that means.
function showOnlyMarks() {
  const marks = [...document.querySelectorAll("main *")].filter((it) => {
    const { backgroundColor, backgroundImage } = getComputedStyle(it);
    const isPainted = backgroundColor !== "rgba(0, 0, 0, 0)" || backgroundImage !== "none";
    const isWordless = !it.textContent && !it.matches("input, select, button");
    return it.checkVisibility() && (it.matches("[role=img]:not(.avatar), .key i") || (isPainted && isWordless));
  });

  for (const root of [document.documentElement, document.body]) {
    Object.assign(root.style, { visibility: "hidden", background: "none" });
  }

  for (const mark of marks) mark.style.visibility = "visible";
  return marks.length;
}

// It sits on two days. Its one witness is available on both and needed on the first, and her window
// is shared with her.
const days = [march(8), march(9)];
const small = {
  days,
  sessions: [{ starts: "10:00", ends: "13:00" }],
  hours: [5, 5],
  witnesses: [
    { name: "Ana", side: "claimant", claimant: [10, 30], stay: { days }, address: "ana@example.com" },
  ],
};

await serving(() => browsing(async (tab) => {
  const cast = await people();
  const hearing = await opened(cast, small);
  const ofHearing = sections.map((section) => [cast.clara, hearing.path(section)]);
  const marked = [];
  for (const [person, path] of [[cast.ana, "/"], [cast.clara, "/"], ...ofHearing]) {
    await tab.open(person, path);
    await tab.send("Emulation.setEmulatedMedia", { media: "print" });
    const count = await tab.evaluate(showOnlyMarks);
    const inFull = await printed(tab, true);
    assert.deepEqual(await printed(tab, false), inFull, `${path} loses its marks on paper`);
    if (inFull.length > 0) marked.push([path.split("/").pop(), count]);
  }

  // Ana's window and Availability each have two days, and the key's five marks.
  assert.deepEqual(marked, [["", 7], ["timetable", 6], ["estimates", 4], ["availability", 7]]);
}));
