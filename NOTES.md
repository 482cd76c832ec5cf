# Notes

## Open questions
None.

## Rules that must always hold
1. The land is pi: the height at pace n is the nth hexadecimal digit after the point, and the opening stretch matches the known digits.
2. A place has the same height however I reach it.
3. I'm never shown a height that rounding leaves in doubt.
4. Ground that I've seen in a hike is remembered after I quit, and I never wait for it twice, except where a survey crosses a short stretch of it on the way to fog.
5. A jump of ten million paces takes seconds at most, and hardly any memory, which is 5.5 MB on four cores in a terminal of 80 by 24, even in a hike of 100,000 heights.
6. I arrive exactly where I asked to go, or I'm told why not and stay where I am.
7. In 40 columns by 12 rows or more, I can always read my whole pace and height.
8. `digits` exits with 0 only if it wrote every height that I asked for.
9. A damaged file never shows me a wrong height, and is never written over.
10. However the program stops, my hike opens again, as it really was at some moment. If the game exits with 0, that's as I left it.
11. A peek with `--known` surveys nothing, creates and changes no file, and never gets in the way of a game or a command that's using the hike.
12. Ending the game, suspended or not, by any signal that it catches leaves my terminal as it found it.

## Other rules that a player would notice

### Places and surveys
- The trail ends at pace 10^13. A place beyond it is refused, though the land there is still drawn.
- A place has to be a whole pace.
- In a number with commas, the first group has one to three digits and doesn't begin with 0, and each later group has three. Any other comma means that it "isn't a place", even if it would also be off the trail or between two paces.
- A survey is dropped, with its progress, when the hiker leaves its neighborhood or the game ends.
- A survey for `look` or `digits` may cross up to 500 known paces in a row, where that saves a second survey, but never more.
- From known ground with fog on just one side, `look` clears about 50 paces that way, as the game would.
- A pace whose own survey leaves it in doubt stays in fog, and can be passed only by teleporting. With `--known` it's a `?` like any other fog. That would take a run of about fifty 0s or Fs.

### The game
- A step into fog is refused, and isn't saved up for when the fog lifts.
- `b` works even before a teleport's fog has lifted. Teleporting to where you stand isn't a teleport that it undoes.
- A sight counts once all of its paces are out of the fog, and the journal keeps the first place where it was found.
- A heading that doesn't fit, with three spaces between its parts, loses its title, and then its count of sights. Each is shown whole or not at all.
- In 40 columns by 12 rows or more, no dialog covers the heading, and the hiker is in view unless one is open. A smaller terminal may cut things short, but the keys still work.
- A game with no terminal creates no file.

### The commands
- `--known` comes after `look` or `digits`, as `-n` comes after `digits`. Anywhere else it's an unknown option.
- A place with a sign counts from the saved pace, or from 0 with no hike. So the file is opened first, and a bad place exits with 3, and not 2, if the file is refused too.
- A refused command line creates and changes no file.
- `look` and `digits` find a sight only by lifting the fog from one that's underfoot.
- Ctrl-C or SIGTERM ends `look` or `digits` at once, even with something unsaved.

### The file
- A hike doesn't keep which rumor is showing, or an open dialog.
- A hike stays in use while its game is suspended.
- A file that's removed, damaged or replaced during a run is noticed at the next save, on Ctrl-Z, or as the run ends, unless its command line was refused. A resting game doesn't check, and a sound file isn't written again. Saves over a damaged or replaced file fail until it's removed or put back.
- Trouble with a file is reported with the file's name, and so is a run that ends with something unsaved, whatever its exit code.
- A forged file can show wrong heights, and stops the program if a survey disagrees with it.
- A read-only hike opens, and its saves fail.
- `HOME` is used as it's given, even if it isn't an absolute path.
- If `--hike` names a symbolic link, the hike is saved where that leads, and is in use under both names. The usual file can't be a link out of its folder, though the folder can be one.
- A hard link to a hike becomes a separate hike at the next save.
