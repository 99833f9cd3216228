# gridnorm

Adds points at the extrema of font outlines and rounds them to whole units.

## The format
One command to a line. Coordinates are absolute, with y pointing up.

| Line | Meaning |
|-|-|
| `glyph NAME` | begins a glyph |
| `move X Y` | begins a contour |
| `line X Y` | a straight line |
| `quad CX CY X Y` | a quadratic curve |
| `cubic C1X C1Y C2X C2Y X Y` | a cubic curve |
| `close` | ends the contour, with a line back to its start if it needs one |
| `# …` | a comment |

Numbers run from -1000000 to 1000000, and are read to the nearest millionth.
