// The people and the hearings that scripts set up on the built server.
import { joined } from "./server.mjs";

// Mei is the secretary, Clara acts for the claimant and Ravi for the respondent. Ana is a witness.
export async function people() {
  const cast = {};
  for (const name of ["mei", "clara", "ravi", "ana"]) cast[name] = await joined(name);
  return cast;
}

// The server refuses a day that has passed, so this is in the next year whose 8 March is a Monday.
export function march(day) {
  let year = new Date().getUTCFullYear() + 1;
  while (new Date(Date.UTC(year, 2, 8)).getUTCDay() !== 1) year++;
  return new Date(Date.UTC(year, 2, day)).toISOString().slice(0, 10);
}

// The last part of the address of each of a hearing's screens.
export const sections = [
  "timetable", "timetable?display=list", "estimates", "availability", "witnesses", "days",
  "participants", "record",
];

// Opens a hearing. `hours` has the claimant's allowance and then the respondent's. A witness has a
// `name` and a `side`, and may have a `description`, a `stay`, an `address`, and each side's
// `[shortest, longest]`.
export async function opened({ mei, clara, ravi }, { details, days, sessions, hours, witnesses }) {
  details = { claimant: "Meridian", respondent: "Halden", reference: "", venue: "", ...details };
  const id = await mei("hearings/open", { details });
  const saved = async () => (await mei("plans/get", { id })).hearing;
  const seat = (name, capacity, address = `${name.toLowerCase()}@example.com`) =>
    mei("participants/add", { id, name, address, capacity });
  const list = ({ name, description = "", side }) =>
    mei("witnesses/add", { id, profile: { name, description }, side });

  await seat("Clara", "claimant_team");
  await seat("Ravi", "respondent_team");

  const wanted = { first: days[0], last: days.at(-1), sits_at_weekends: true, sessions };
  if (days.length > 0) await mei("days/add", { id, wanted });
  for (const witness of witnesses) await list(witness);

  const { allowances, witnesses: listed } = await saved();
  const allowed = { claimant: { hours: hours[0], minutes: 0 }, respondent: { hours: hours[1], minutes: 0 } };
  await mei("estimates/set_allowances", { id, change: { was: allowances, now: allowed } });

  const teams = { claimant: clara, respondent: ravi };
  for (const [side, team] of Object.entries(teams)) {
    const was = await team("estimates/my_sheet", { id });
    const now = was.map(({ witness_id }, n) => {
      const [shortest, longest] = witnesses[n][side] ?? [];
      return { witness_id, shortest, longest };
    });
    await team("estimates/save", { id, side, change: { was, now } });
  }

  for (const [n, { side, stay, address }] of witnesses.entries()) {
    const save = (path, was, now) =>
      teams[side](path, { id, witness_id: listed[n].id, change: { was, now: { ...was, ...now } } });
    if (stay) await save("stays/save", { days: [], note: "" }, stay);
    if (address) await save("contacts/save", {}, { address });
  }

  // These two take a witness's place in the order, from 0.
  async function setProfile(n, typed, renaming = "same_person") {
    const { id: witness_id, profile } = (await saved()).witnesses[n];
    const change = { was: profile, now: { ...profile, ...typed } };
    await mei("witnesses/set_profile", { id, witness_id, renaming, change });
  }

  async function record(n, outcome, date, clock, [claimant, respondent]) {
    const { id: witness_id, timing: was = null } = (await saved()).witnesses[n];
    const now = { outcome, date, clock, used: { claimant, respondent } };
    return mei("timings/save", { id, witness_id, change: { was, now } });
  }

  return { id, path: (section) => `/hearings/${id}/${section}`, saved, seat, list, setProfile, record };
}
