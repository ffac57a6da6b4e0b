// Sets up a small hearing on the built server. Mei is its secretary, and Clara acts for the
// claimant. It sits on two days. Its one witness is available on both and needed on the first, and
// her window is shared with her. This returns each screen, with someone who can see it.
import { joined } from "./server.mjs";

export async function smallHearing() {
  const [mei, clara, ana] = [await joined("mei"), await joined("clara"), await joined("ana")];
  const details = { claimant: "Meridian", respondent: "Halden", reference: "", venue: "" };
  const id = await mei("hearings/open", { details });
  const seat = { id, name: "Clara", address: "clara@example.com", capacity: "claimant_team" };
  await mei("participants/add", seat);

  const days = [7, 8].map((n) => new Date(Date.now() + n * 86_400_000).toISOString().slice(0, 10));
  const sessions = [{ starts: "10:00", ends: "13:00" }];
  const wanted = { first: days[0], last: days[1], sits_at_weekends: true, sessions };
  await mei("days/add", { id, wanted });
  await mei("witnesses/add", { id, profile: { name: "Ana", description: "" }, side: "claimant" });

  const was = (await mei("plans/get", { id })).hearing.allowances;
  const now = { ...was, claimant: { hours: 5, minutes: 0 } };
  await mei("estimates/set_allowances", { id, change: { was, now } });

  const blank = await clara("estimates/my_sheet", { id });
  const [{ witness_id }] = blank;
  const change = { was: blank, now: [{ witness_id, shortest: 10, longest: 30 }] };
  await clara("estimates/save", { id, side: "claimant", change });

  const stay = { was: { days: [], note: "" }, now: { days, note: "" } };
  await clara("stays/save", { id, witness_id, change: stay });
  const contact = { was: {}, now: { address: "ana@example.com" } };
  await clara("contacts/save", { id, witness_id, change: contact });

  const sections =
    ["timetable", "estimates", "availability", "witnesses", "days", "participants", "record"];
  const screens = sections.map((section) => [clara, `/hearings/${id}/${section}`]);
  return [[ana, "/"], [clara, "/"], ...screens];
}
