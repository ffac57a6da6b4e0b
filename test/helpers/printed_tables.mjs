// Prints one hearing's tables, as its text gets longer and its time is recorded.
import assert from "node:assert/strict";
import { onPaper } from "./a4_layout.mjs";
import { march, opened, people } from "./cast.mjs";
import { browsing } from "./chromium.mjs";
import { serving } from "./server.mjs";

const expert = "Expert on delay and disruption, by video link from London";
const link = "https://meet.example.com/l/meetup-join/19%3ameeting_NjQ4ZWQ3MTAtYzE2Ny00ZDQ5LWI4ZTMtZDk1YjE0ZTc3OWQx%40thread.v2/0";
const [monday, both] = [{ days: [march(8)] }, { days: [march(8), march(9)] }];
const estimated = {
  days: both.days,
  sessions: [{ starts: "10:00", ends: "13:00" }, { starts: "14:00", ends: "16:00" }],
  hours: [5, 5],
  witnesses: [
    { name: "Ana", side: "claimant", claimant: [10, 30], respondent: [60, 120], stay: both, description: expert },
    { name: "Ben", side: "claimant", claimant: [15, 60], respondent: [30, 30], stay: monday },
    { name: "Cho", side: "respondent", claimant: [80, 140], respondent: [20, 60], stay: monday },
  ],
};

const mon = (clock) => `Mon 8 Mar, ${clock}`;
const flag = "May have to leave part-heard";
const [ana, ben, cho] = [`1 Ana Claimant · ${expert}`, "2 Ben Claimant", "3 Cho Respondent"];
const headings = ["Witness", "Questioning", "Earliest call", "Latest call", "Released by", "Status"];

const windows = (ben) => ({
  Windows: [
    headings,
    [ana, "1h 10m to 2h 30m", mon("10:00"), mon("10:00"), mon("12:30"), "Clear"],
    [ben, "45m to 1h 30m", mon("11:10"), mon("12:30"), mon("15:00"), "Clear"],
    [cho, "1h 40m to 3h 20m", mon("11:55"), mon("15:00"), "Tue 9 Mar, 12:20", flag],
  ],
});

const estimates = (ben) => ({
  Estimates: [
    ["Witness", "Claimant's estimate", "Respondent's estimate", "Earliest call", "Latest call", "Status"],
    [ana, "10–30 min", "60–120 min", mon("10:00"), mon("10:00"), "Clear"],
    [ben, "15–60 min", "30 min", mon("11:10"), mon("12:30"), "Clear"],
    [cho, "80–140 min", "20–60 min", mon("11:55"), mon("15:00"), flag],
  ],
});

const underWay = (ana) => ({
  "Windows": [
    headings,
    [ana, "Took 1h 25m", "–", "–", mon("11:45"), `Released ${mon("11:45")} Released`],
    [ben, "10m to 50m more", mon("12:30"), mon("12:30"), mon("14:20"), `Resumes ${mon("12:30")} Part-heard`],
    [cho, "1h 40m to 3h 20m", mon("12:40"), mon("14:20"), "Tue 9 Mar, 11:40", flag],
  ],
  "Time on each witness": [
    ["Witness", "Recorded as", "Claimant", "Respondent", "Tribunal", "Changes"],
    [ana, `Released at ${mon("11:45")}`, "15 min", "70 min", "20 min", ""],
    [ben, `Part-heard at ${mon("12:30")}`, "20 min", "20 min", "5 min", ""],
  ],
});

await serving(() => browsing(async (tab) => {
  const cast = await people();
  const { mei, clara, ravi } = cast;
  const table = "timetable?display=list";
  let hearing = await opened(cast, estimated);

  // Returns a screen's tables, once it has seen that just the `tooLong` words are split.
  async function printed(person, section, tooLong = []) {
    await tab.open(person, hearing.path(section));
    const { tables, split, ...others } = await onPaper(tab);
    const faults = { section, split: [...new Set(split)], ...others };
    assert.deepEqual(faults, { section, split: tooLong, cutOff: [], overlapping: [] });
    return tables;
  }

  assert.deepEqual(await printed(mei, table), windows(ben));
  for (const person of [clara, ravi, mei]) {
    assert.deepEqual(await printed(person, "estimates"), estimates(ben));
  }

  await hearing.setProfile(1, { description: link });
  const pieces = link.split(/(?<=-)/);
  assert.deepEqual(await printed(mei, table, pieces), windows(`${ben} · ${link}`));
  assert.deepEqual(await printed(clara, "estimates", pieces), estimates(`${ben} · ${link}`));

  hearing = await opened(cast, estimated);
  await hearing.record(0, "released", march(8), "11:45", [15, 70]);
  await hearing.record(1, "part_heard", march(8), "12:30", [20, 20]);
  assert.deepEqual(await printed(mei, table), underWay(ana));

  const [name, description] = ["W".repeat(100), "W".repeat(200)];
  await hearing.setProfile(0, { name, description });
  const filled = underWay(`1 ${name} Claimant · ${description}`);
  assert.deepEqual(await printed(mei, table, [name, description]), filled);
  for (const person of [mei, clara]) {
    for (const section of ["timetable", table, "estimates", "availability"]) {
      await printed(person, section, [name, description]);

      const phone = { width: 390, height: 800, deviceScaleFactor: 1, mobile: true };
      await tab.send("Emulation.setEmulatedMedia", { media: "screen" });
      await tab.send("Emulation.setDeviceMetricsOverride", phone);
      assert.equal(await tab.evaluate(() => document.documentElement.scrollWidth), 390, section);
    }
  }
}));
