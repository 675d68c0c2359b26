// Made-up links, in the format of site/src/rules/link.stet. The hex is Stet's names for its fields.
import { crc32 } from "node:zlib";

const missionNames = { first_tracks: "cd51", wall: "338a", blind_side: "6ff7", sand_sea: "72c4" };

const hex = digits => Buffer.from(digits, "hex");

function number(kind, value) {
  if (value < 24) return Buffer.of(kind + value);
  const size = Math.ceil(value.toString(16).length / 2), bytes = Buffer.alloc(1 + size, kind + 23 + size);
  bytes.writeUIntLE(value, 1, size);
  return bytes;
}

const place = xy => xy.flatMap(meters => [hex("e2"), Buffer.from(Float64Array.of(meters).buffer)]);
const rows = (items, names, row) => items.length ? [number(0xa0, items.length), hex(names), ...items.flatMap(row)] : [hex("60")];

// A leg is its bend, as [x, y], and then any waypoints of its curve.
export function linkTo(legs, mission = "first_tracks", seed = 77) {
  const contents = Buffer.concat([
    hex(`838410412fe9ecc0${missionNames[mission]}`),
    ...rows(legs, "0238282c9f", ([bend, ...curve]) => [hex("828badf8b2"), ...place(bend), ...rows(curve, "028badf8b2", place)]),
    number(0, seed),
  ]);

  const code = Buffer.concat([hex("82ed8287ab"), number(0x40, contents.length), contents, number(0, crc32(contents))]);
  return `/?mission=${mission}&seed=${seed}#line=${code.toString("base64url")}`;
}

export const toAndFro = (count, ...places) => Array.from({ length: count }, (_, index) => places[index % 2]);
export const across = count => toAndFro(count, [950, 590], [10, 10]);
export const straight = bends => bends.map(bend => [bend]);
