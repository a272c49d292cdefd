#!/usr/bin/env node
// Walks every square of the largest field on the built server, with the longest notes and as many
// corrections as are allowed, and checks the map, the earlier reports and the second looks against
// answers that are worked out here. It then sorts every search twice, and does the same for Roman
// finds. Last, it claims every line of a second such field, naming all of the squares each time.
import assert from "node:assert/strict";
import { spawn } from "node:child_process";
import { randomUUID } from "node:crypto";
import { setTimeout as sleep } from "node:timers/promises";

const [columns, rows] = [26, 30];
const login = { email: "organizer@example.com", password: "a-long-password" };
let cookie = "";

async function call(name, args) {
  const reply = await fetch(`${process.env.URL}/_calls/${name}`, {
    method: "POST",
    headers: { "content-type": "application/json", "idempotency-key": randomUUID(), cookie },
    body: JSON.stringify(args),
  });
  const body = await reply.text();
  assert.equal(reply.status, 200, `${name}: ${body}`);
  cookie = reply.headers.get("set-cookie")?.split(";")[0] ?? cookie;
  return JSON.parse(body);
}

async function waitForServer() {
  for (let tries = 0; tries < 300; tries++) {
    const reply = await fetch(`${process.env.URL}/healthz`).catch(() => null);
    if (reply?.ok) return;
    await sleep(100);
  }
  assert.fail("the server didn't start");
}

const spots = Array.from({ length: rows * columns }, (_, at) => ({
  row: Math.floor(at / columns),
  column: at % columns,
}));

function findsAt({ row, column }) {
  const isInside = row >= 0 && row < rows && column >= 0 && column < columns;
  return isInside && (row * 7 + column * 3) % 5 === 0 ? (row * column) % 11 : 0;
}

// The finds of every third row are all Later, and the next row has one left unsorted.
function countsAt(spot) {
  const finds = findsAt(spot);
  const [roman, later] = [[0, finds], [0, Math.max(finds - 1, 0)], [finds, 0]][spot.row % 3] ?? [0, 0];
  return { prehistoric: 0, roman, medieval: 0, later, undatable: 0 };
}

function romanStatusAt(spot) {
  const { roman, later } = countsAt(spot);
  return roman > 0 ? "productive" : later < findsAt(spot) ? "not_sorted" : "poorly_seen";
}

function findsAround({ row, column }, count = findsAt) {
  const block = [-1, 0, 1].flatMap((down) =>
    [-1, 0, 1].map((across) => count({ row: row + down, column: column + across })),
  );
  return block.reduce((sum, finds) => sum + finds) - count({ row, column });
}

// A square's first report and its 20 corrections. Only the last has the true count.
function reportsAt(spot) {
  return Array.from({ length: 21 }, (_, at) => ({
    finds: findsAt(spot) + 20 - at,
    visibility: "good",
    note: "n".repeat(500),
  }));
}

async function survey() {
  await call("account/sign_in", login);
  const details = { name: "Hundred Acre", directions: "" };
  const field_id = await call("fields/add", { plan: { details, grid: { columns, rows, meters: 10 } } });
  await Promise.all(
    Array.from({ length: 10 }, async (_, lane) => {
      for (const spot of spots.filter((_, at) => at % 10 === lane)) {
        const reports = reportsAt(spot);
        await call("walking/claim_square", { field_id, spot });
        await call("walking/check_off", { field_id, spot, report: reports[0] });
        for (let at = 1; at < reports.length; at++) {
          const change = { was: reports[at - 1], now: reports[at] };
          await call("corrections/correct", { field_id, spot, change });
        }
      }
    }),
  );

  const board = await call("board/of_field", { field_id });
  assert.deepEqual(
    board.tiles.map((tile) => [tile.spot, tile.ground.status, tile.ground.finds]),
    spots.map((spot) => [spot, findsAt(spot) > 0 ? "productive" : "poorly_seen", findsAt(spot)]),
  );

  const { spot, entries } = board.tiles.at(-1);
  const earlier = await call("board/earlier_reports", { field_id, spot, walker_id: entries[0].walker_id });
  assert.deepEqual(earlier.map((saved) => saved.report), reportsAt(spot).slice(0, 20));

  const doubtful = spots
    .filter((spot) => findsAt(spot) === 0)
    .map((spot) => ({ spot, finds_around: findsAround(spot) }))
    .sort((a, b) => b.finds_around - a.finds_around);
  assert.deepEqual(await call("second_looks/list", { field_id }), doubtful);
  assert.deepEqual(await call("offers/list", { field_id }), []);
  return field_id;
}

async function sortEverySearch(field_id, countsFor) {
  const { tiles } = await call("board/of_field", { field_id });
  await Promise.all(
    Array.from({ length: 10 }, async (_, lane) => {
      for (const { spot, entries } of tiles.filter((_, at) => at % 10 === lane)) {
        const [{ walker_id, report, sorting }] = entries;
        const seen = { finds: report.finds, sorting };
        await call("sorting/sort", { field_id, spot, walker_id, seen, counts: countsFor(spot) });
      }
    }),
  );
}

async function lookForRoman(field_id) {
  await sortEverySearch(field_id, (spot) => ({ undatable: findsAt(spot) }));
  await sortEverySearch(field_id, countsAt);
  await call("fields/set_looking_for", { id: field_id, looking_for: "roman" });

  const board = await call("board/of_field", { field_id });
  assert.deepEqual(
    board.tiles.map((tile) => [tile.in_period.status, tile.in_period.finds, tile.ground.finds]),
    spots.map((spot) => [romanStatusAt(spot), countsAt(spot).roman, findsAt(spot)]),
  );

  const doubtful = spots
    .filter((spot) => romanStatusAt(spot) === "poorly_seen")
    .map((spot) => ({ spot, finds_around: findsAround(spot, (other) => countsAt(other).roman) }))
    .sort((a, b) => b.finds_around - a.finds_around);
  assert.deepEqual(await call("second_looks/list", { field_id }), doubtful);
  assert.deepEqual(await call("offers/list", { field_id }), []);
}

async function claimEveryLine(walked_id) {
  const details = { name: "Far Acre", directions: "" };
  const field_id = await call("fields/add", { plan: { details, grid: { columns, rows, meters: 10 } } });
  const claimLine = (field_id, line) => call("walking/claim_line", { field_id, line, named: spots });
  const last = { column: columns - 1 };
  assert.deepEqual(await claimLine(walked_id, last), { got: [], already_had: [] });
  assert.deepEqual((await claimLine(field_id, last)).got, spots.filter((spot) => spot.column === last.column));

  for (let row = 0; row < rows; row++) {
    const line = spots.filter((spot) => spot.row === row);
    assert.deepEqual(await claimLine(field_id, { row }), { got: line.slice(0, -1), already_had: line.slice(-1) });
  }

  const { tiles } = await call("board/of_field", { field_id });
  assert.deepEqual(
    tiles.map((tile) => [tile.held.is_mine, tile.may_claim_in_line, tile.ground.status]),
    spots.map(() => [true, false, "unwalked"]),
  );

  const listed = (await call("fields/list", {})).find((field) => field.id === field_id);
  assert.deepEqual([listed.my_spots, listed.run_out_spots], [spots, []]);
}

const server = spawn(process.env.PROGRAM, {
  env: { ...process.env, ADMIN_EMAIL: login.email, ADMIN_PASSWORD: login.password },
  stdio: "ignore",
  timeout: 120_000,
});
try {
  await waitForServer();
  const field_id = await survey();
  await lookForRoman(field_id);
  await claimEveryLine(field_id);
} finally {
  server.kill();
}
