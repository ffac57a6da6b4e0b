// Fills a hearing with 100 days of 8 sessions and 100 witnesses, and checks the last one's window.
// It puts in a substitute for that one, and then goes on saving until the day's limit is reached.
// Last, it records every witness's time, and has a team say how much longer it needs with the last.
import assert from "node:assert/strict";
import { joined, serving } from "./server.mjs";

async function run() {
  const [mei, clara] = [await joined("mei"), await joined("clara")];
  const details = { claimant: "Meridian", respondent: "Halden", reference: "", venue: "" };
  const id = await mei("hearings/open", { details });
  const address = "clara@example.com";
  await mei("participants/add", { id, name: "Clara", address, capacity: "claimant_team" });

  const day = (n) => new Date(Date.now() + (n + 7) * 86_400_000).toISOString().slice(0, 10);
  const days = Array.from({ length: 100 }, (_, n) => day(n));
  const hours = [10, 11, 12, 13, 14, 15, 16, 17];
  const sessions = hours.map((hour) => ({ starts: `${hour}:00`, ends: `${hour}:45` }));
  const wanted = { first: days[0], last: days[99], sits_at_weekends: true, sessions };
  await mei("days/add", { id, wanted });

  const list = (name) =>
    mei("witnesses/add", { id, profile: { name, description: "" }, side: "claimant" });
  for (let n = 1; n <= 100; n++) await list(`Witness ${n}`);
  await assert.rejects(list("One too many"), /up to 100 witnesses/);

  const was = (await mei("plans/get", { id })).hearing.allowances;
  const now = { ...was, claimant: { hours: 600, minutes: 0 } };
  await mei("estimates/set_allowances", { id, change: { was, now } });

  // Each witness takes from a minute to a whole day, so the windows are as wide as they can be.
  const blank = await clara("estimates/my_sheet", { id });
  const filled = blank.map((line) => ({ ...line, shortest: 1, longest: 360 }));
  await clara("estimates/save", { id, side: "claimant", change: { was: blank, now: filled } });
  for (const { witness_id } of blank) {
    const change = { was: { days: [], note: "" }, now: { days: days.slice(0, 50), note: "" } };
    await clara("stays/save", { id, witness_id, change });
  }

  const { witness_id } = blank[99];
  await clara("contacts/save", { id, witness_id, change: { was: {}, now: { address } } });
  const [notice] = (await clara("contacts/my_notices", { page: 1 })).items;
  assert.deepEqual(notice.earliest, { date: days[0], minute: 12 * 60 + 9 });
  assert.deepEqual(notice.latest, { date: days[99], minute: 10 * 60 });
  assert.equal(notice.sender, address);

  console.time("the whole timetable");
  const [listing] = (await mei("hearings/mine", { page: 1 })).items;
  console.timeEnd("the whole timetable");
  assert.deepEqual([listing.flagged, listing.opener], [50, "mei@example.com"]);

  const profile = (name) => ({ name, description: "" });
  const change = { was: profile("Witness 100"), now: profile("Dev") };
  console.time("a substitute");
  await mei("witnesses/set_profile", { id, witness_id, renaming: "substitute", change });
  console.timeEnd("a substitute");
  assert.deepEqual((await clara("contacts/my_notices", { page: 1 })).items, []);
  const before = await clara("estimates/my_sheet", { id });
  assert.deepEqual([before.length, before.filter((line) => line.longest).length], [100, 99]);

  // After all that, a team can change every estimate hundreds of times in a day, but not for ever.
  let [sheet, saves] = [before, 0];
  await assert.rejects(async () => {
    for (; saves < 2_000; saves++) {
      const now = sheet.map((line) => ({ ...line, shortest: saves % 2, longest: 360 }));
      sheet = await clara("estimates/save", { id, side: "claimant", change: { was: sheet, now } });
    }
  }, /too many changes/);
  assert.ok(saves >= 500, `only ${saves} saves were allowed`);

  console.time("a page of the record");
  const { lines } = await mei("record/newest", { id });
  console.timeEnd("a page of the record");
  assert.deepEqual(lines.map((line) => line.address), Array(50).fill(address));

  // Each witness is released as a day ends, and the respondent overruns its allowance of nothing.
  const heard = (n, claimant) => ({
    date: days[n], clock: "17:45", used: { claimant, respondent: 50 }, outcome: "released",
  });
  const record = (witness, was, now) =>
    mei("timings/save", { id, witness_id: witness.id, change: { was, now } });
  const order = async () => (await mei("plans/get", { id })).hearing.witnesses;
  const listed = await order();
  console.time("recording 100 witnesses");
  for (const [n, witness] of listed.entries()) await record(witness, null, heard(n, 300));
  console.timeEnd("recording 100 witnesses");
  await assert.rejects(record(listed[98], heard(98, 300), heard(98, 311)), /Witness 99's 361 min/);
  await record(listed[0], heard(0, 300), heard(0, 310));
  await mei("timings/take_back", { id, seen: (await order())[99] });

  console.time("the timetable with recorded time");
  const [underWay] = (await mei("hearings/mine", { page: 1 })).items;
  console.timeEnd("the timetable with recorded time");
  assert.equal(underWay.flagged, 0);
  assert.equal((await order()).filter((witness) => witness.timing).length, 99);

  // Clara has used up her day's saves, so a colleague answers, with all the time that's left.
  const colin = await joined("colin");
  const seat = { id, name: "Colin", address: "colin@example.com", capacity: "claimant_team" };
  await mei("participants/add", seat);
  const seen = { ...heard(99, 300), outcome: "part_heard" };
  await record(listed[99], null, seen);
  const left = 600 * 60 - 100 * 300 - 10;
  const answer = (most) => {
    const change = { was: { fewest: 0, most: 60 }, now: { fewest: 20, most } };
    return colin("estimates/answer", { id, side: "claimant", witness_id: listed[99].id, seen, change });
  };
  await assert.rejects(answer(left + 1), /1m over its allowance/);
  console.time("an answer");
  await answer(left);
  console.timeEnd("an answer");
  const answered = sheet.with(99, { witness_id: listed[99].id, shortest: 320, longest: 300 + left });
  assert.deepEqual(await colin("estimates/my_sheet", { id }), answered);
}

await serving(run);
