# The format of a save
A save is an envelope around the history's contents.

| Bytes | What they hold |
|-|-|
| 8 | `HISTORY` and a line feed |
| 4 | The version, which is 1 |
| 8 | The size of the contents |
| That many | The contents |
| 4 | The CRC-32, as in zlib, of all that comes before it |

Those numbers are unsigned and big-endian. Later versions will keep this layout, and only change the contents.

In version 1 the contents are one record in Stet's binary format (`stet doc BYTES.binary`), written with the versions of your records:

| Field | What it holds |
|-|-|
| `timelines` | A map from each key that was listed, or was in a set of keys, to its periods, in the history's order. A period is `{ item, first_seen, last_seen }`, whose `item` is none for an absence. |
| `coverage` | A list of `{ time, name }` for each full or named snapshot, oldest first. `name` is none for a full one. |
| `latest` | The newest snapshot's time, or none. |
