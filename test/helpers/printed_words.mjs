// Prints every screen of hearings that are drawn at random, with the same draws on each run. No word
// may be cut off or printed on another, and only a typed one that's too long for a column is split.
import assert from "node:assert/strict";
import { onPaper } from "./a4_layout.mjs";
import { march, opened, people, sections } from "./cast.mjs";
import { browsing } from "./chromium.mjs";
import { serving } from "./server.mjs";

let seed = 1;
const below = (n) => (seed = (seed * 48_271) % 2_147_483_647) % n;
const pick = (...choices) => choices[below(choices.length)];

// The app has no word as long as this, and the shorter ones that are typed fit any column.
const tooLong = 30;

function typed(limit) {
  const run = () =>
    pick("W", "i", "7", "https://a.example/%3a_").repeat(limit).slice(0, tooLong + below(limit));
  const ordinary = () => pick("Li", "on", "disruption,", "Ramachandran", "quantification", "10:45");
  const word = pick(ordinary, ordinary, run, () => pick(ordinary, run)());
  const words = Array.from({ length: pick(1, 2, 50) }, word);
  while (words.length > 1 && words.join(" ").length > limit) words.pop();
  return words.join(" ").slice(0, limit);
}

// The first `heardCount` witnesses have recorded time, and the one at `unestimated` lacks an estimate.
async function drawn(cast, { dayCount, witnessCount, minutes, heardCount = 0, unestimated }) {
  const days = Array.from({ length: dayCount }, (_, n) => march(22 + n));
  const estimate = () => [pick(below(minutes), minutes - 1, minutes), minutes];
  const stay = () => ({
    days: days.filter((_, n) => n === 0 || below(3) > 0),
    leaves_at: pick(undefined, "11:00", "16:30"),
    note: typed(200),
  });

  const witnesses = Array.from({ length: witnessCount }, (_, n) => ({
    name: typed(100),
    description: pick("", typed(200), typed(200)),
    side: pick("claimant", "respondent"),
    claimant: n === unestimated ? undefined : estimate(),
    respondent: estimate(),
    stay: dayCount > 0 ? pick(undefined, { days }, stay(), stay(), stay()) : undefined,
    address: n === witnessCount - 1 ? "ana@example.com" : undefined,
  }));

  const details = { claimant: typed(100), respondent: typed(100), reference: typed(200), venue: typed(200) };
  const sessions = [{ starts: "08:00", ends: "12:00" }, { starts: "13:00", ends: "20:00" }];
  const hearing = await opened(cast, { details, days, sessions, hours: [2_400, 2_400], witnesses });
  await hearing.seat(typed(100), "arbitrator", `${"w".repeat(64)}@example.com`);
  for (let n = 0; n < heardCount; n++) {
    const outcome = n === heardCount - 1 ? "part_heard" : "released";
    await hearing.record(n, outcome, days[n], "12:00", [below(120), below(120)]);
  }

  return hearing;
}

// These are listed, so that the smallest and the largest are among them.
const sizes = [
  { dayCount: 0, witnessCount: 2, minutes: 30, unestimated: 1 },
  { dayCount: 3, witnessCount: 12, minutes: 150 },
  { dayCount: 5, witnessCount: 12, minutes: 200, heardCount: 2, unestimated: 2 },
  { dayCount: 9, witnessCount: 1, minutes: 144_000, heardCount: 1 },
  { dayCount: 100, witnessCount: 100, minutes: 400, heardCount: 3 },
];

await serving(() => browsing(async (tab) => {
  const cast = await people();
  const { mei, clara, ana } = cast;
  const faults = [];
  let statuses = "";

  async function print(person, path) {
    await tab.open(person, path);
    const { tables, split, cutOff, overlapping } = await onPaper(tab);
    const found = { split: split.filter((word) => word.length < tooLong), cutOff, overlapping };
    for (const [fault, words] of Object.entries(found)) {
      const first = [...new Set(words.flat())].slice(0, 8).join(" ");
      if (first) faults.push(`${path.split("/").pop()}, ${fault}: ${first}`);
    }

    // No column is lost. The secretary's buttons are the only one that's blank on paper.
    for (const [headings, ...rows] of Object.values(tables)) {
      const isFull = (cells) => cells.every((text, n) => text || headings[n] === "Changes");
      assert.ok(headings.length === 6 && rows.every(isFull), path);
    }

    statuses += tables.Estimates?.map((cells) => `${cells[5]}\n`).join("") ?? "";
  }

  for (const size of sizes) {
    const { path } = await drawn(cast, size);
    for (const section of sections) await print(mei, path(section));

    // A team has fields and buttons of its own on these.
    for (const section of ["estimates", "availability"]) await print(clara, path(section));
  }

  for (const person of [mei, ana]) await print(person, "/");
  assert.deepEqual(faults, []);

  // The draws reach every status, so the widest is among them.
  const unseen = [
    "Clear", "Provisional", "Part-heard", "Released", "Awaiting sitting days", "Awaiting available days",
    "Called after flying home", "May be called after flying home", "May have to leave part-heard",
    "May be needed while away", "May not be reached", "May not finish",
  ].filter((status) => !statuses.includes(`${status}\n`));
  assert.deepEqual(unseen, []);
}));
