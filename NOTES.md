# Notes

## Open questions
- **What does the shop's sheet look like?** The spec gives no format, so this program has a plain
  text one of its own, which README.md describes.
- **Does the shop miter tenons that meet inside a leg?** The spec flags sockets "whenever they
  intersect", so there is no way to mark a pair as meant to meet.
- **How wide is a "wide" board?** The spec doesn't say, so each sheet gives the shop's figure.

## Rules that must always hold
1. No measurement is ever rounded: every dimension is an exact fraction of an inch.
2. A part that passes is long enough to reach between its shoulders with the tenons at both ends.
3. Two sockets in one leg are flagged whenever they intersect or leave less wood between them than
   the shop's minimum, and not otherwise.
4. A socket that passes is deep enough for its tenon, and has the minimum of wood around it.
5. A wide board that passes can swell and shrink without straining any of its fastenings.
6. Making a correction as the page words it cures the fault that it names.
7. A sheet that can't be understood is refused with its line number, and never passes.
