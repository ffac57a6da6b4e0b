// Fills a hearing with 100 days of 8 sessions and 100 witnesses, and checks the last one's window.
// It puts in a substitute for that one, and then goes on saving until the day's limit is reached.
// Last, it records every witness's time, and has a team say how much longer it needs with the last.
import assert from "node:assert/strict";
import { march, opened, people } from "./cast.mjs";
import { joined, serving } from "./server.mjs";

const days = Array.from({ length: 100 }, (_, n) => march(8 + n));
const largest = {
  days,
  sessions: [10, 11, 12, 13, 14, 15, 16, 17].map((hour) => ({ starts: `${hour}:00`, ends: `${hour}:45` })),
  hours: [600, 0],

  // Each witness takes from a minute to a whole day, so the windows are as wide as they can be.
  witnesses: Array.from({ length: 100 }, (_, n) => ({
    name: `Witness ${n + 1}`,
    side: "claimant",
    claimant: [1, 360],
    stay: { days: days.slice(0, 50) },
    address: n === 99 ? "ana@example.com" : undefined,
  })),
};

async function run() {
  const cast = await people();
  const { mei, clara, ana } = cast;
  const hearing = await opened(cast, largest);
  const { id } = hearing;
  await assert.rejects(hearing.list({ name: "One too many", side: "claimant" }), /up to 100 witnesses/);

  const [notice] = (await ana("contacts/my_notices", { page: 1 })).items;
  assert.deepEqual(notice.earliest, { date: days[0], minute: 12 * 60 + 9 });
  assert.deepEqual(notice.latest, { date: days[99], minute: 10 * 60 });
  assert.equal(notice.sender, "clara@example.com");

  console.time("the whole timetable");
  const [listing] = (await mei("hearings/mine", { page: 1 })).items;
  console.timeEnd("the whole timetable");
  assert.deepEqual([listing.flagged, listing.opener], [50, "mei@example.com"]);

  console.time("a substitute");
  await hearing.setProfile(99, { name: "Dev" }, "substitute");
  console.timeEnd("a substitute");
  assert.deepEqual((await ana("contacts/my_notices", { page: 1 })).items, []);
  const before = await clara("estimates/my_sheet", { id });
  assert.deepEqual([before.length, before.filter((line) => line.longest).length], [100, 99]);

  // After all that, a team can change every estimate hundreds of times in a day, but not for ever.
  let [sheet, saves] = [before, 0];
  await assert.rejects(async () => {
    for (; saves < 2_000; saves++) {
      const now = sheet.map((line) => ({ ...line, shortest: saves % 2, longest: 360 }));
      sheet = await clara("estimates/save", { id, side: "claimant", change: { was: sheet, now } });
    }
  }, /too many changes/);
  assert.ok(saves >= 500, `only ${saves} saves were allowed`);

  console.time("a page of the record");
  const { lines } = await mei("record/newest", { id });
  console.timeEnd("a page of the record");
  assert.deepEqual(lines.map((line) => line.address), Array(50).fill("clara@example.com"));

  // Each witness is released as a day ends, and the respondent overruns its allowance of nothing.
  const record = (n, outcome, claimant) => hearing.record(n, outcome, days[n], "17:45", [claimant, 50]);
  const order = async () => (await hearing.saved()).witnesses;
  console.time("recording 100 witnesses");
  for (let n = 0; n < 100; n++) await record(n, "released", 300);
  console.timeEnd("recording 100 witnesses");
  await assert.rejects(record(98, "released", 311), /Witness 99's 361 min/);
  await record(0, "released", 310);
  await mei("timings/take_back", { id, seen: (await order())[99] });

  console.time("the timetable with recorded time");
  const [underWay] = (await mei("hearings/mine", { page: 1 })).items;
  console.timeEnd("the timetable with recorded time");
  assert.equal(underWay.flagged, 0);
  assert.equal((await order()).filter((witness) => witness.timing).length, 99);

  // Clara has used up her day's saves, so a colleague answers, with all the time that's left.
  const colin = await joined("colin");
  await hearing.seat("Colin", "claimant_team");
  await record(99, "part_heard", 300);
  const { id: witness_id, timing: seen } = (await order())[99];
  const left = 600 * 60 - 100 * 300 - 10;
  const answer = (most) => {
    const change = { was: { fewest: 0, most: 60 }, now: { fewest: 20, most } };
    return colin("estimates/answer", { id, side: "claimant", witness_id, seen, change });
  };
  await assert.rejects(answer(left + 1), /1m over its allowance/);
  console.time("an answer");
  await answer(left);
  console.timeEnd("an answer");
  const answered = sheet.with(99, { witness_id, shortest: 320, longest: 300 + left });
  assert.deepEqual(await colin("estimates/my_sheet", { id }), answered);
}

await serving(run);
