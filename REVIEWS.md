# Reviews

## 2027-01-07, at 527ce4e
I found no wrong height, no panic and no hike that the program itself damaged. There are two bugs, and both are long waits in `digits --hike`. Its output was right each time. The times are from single runs of `stet build`'s program on four cores.

### Bugs
**1. `digits` surveys known ground again when there's fog on both sides of it.**

    pi-hike digits 10,000,000,020 -n 3900 --hike a.hike
    pi-hike digits 10b -n 3960 --hike a.hike

- **Right answer:** the second command waits only for the 49 paces that are in fog, 20 at its start and 29 at its end. README.md says that the commands "survey only where its ground doesn't reach", and rule 4 that I never wait for ground twice. On a copy of the hike, `digits 10b -n 20` and then that same second command took 14 s together.
- **What it did:** it took 39 s. With no hike at all it takes 43 s, so having 99% of the ground saved next to nothing. A survey's time grows with its distance, so at `100b` this would be minutes.

**2. A walk that ends on a long stretch of known ground takes minutes to clear the fog before it.**

    pi-hike digits 1m -n 9000000 --hike b.hike
    pi-hike digits 0 -n 10000000 --hike b.hike

- **Right answer:** the second command takes about 20 s. On a copy of the hike, `digits 0 -n 1000000` cleared all of that fog in 20 s, saves included, and the whole line then printed in 0.07 s.
- **What it did:** it took 138 s, with about one core busy. That's longer than the 109 s that the same walk takes with no hike. With 3 million known heights in place of 9 million, it took 59 s against 11 s.

### For the owner to decide
- **Should `q` notice that the file has gone or been damaged?** Teleport, wait for the save, cut the file short from another terminal, and press `q`. The game never shows `Not saved`, says nothing and exits with 0, and the next run says "damaged". If the file is removed instead, `q` doesn't create it again, so the whole hike is gone though the game still had it. The game notices only once the hike has changed. README.md says that it saves on `q`, but also that deleting the file is how to start afresh.
- **Should a hard link stay the same hike?** The second name is "in use" only until the game's next save. From then on it's a separate, older hike, with no warning. Symbolic links work as NOTES.md says.
- **Should a relative `XDG_STATE_HOME` be ignored,** as the XDG rules ask? Today it's used, so each working folder has a hike of its own.
- **Should far heights be checked more?** As README.md says, no whole survey has been run beyond pace 1.25 × 10^12, and the far digits in slow/far.sh were written from memory. I couldn't check those either. A wrong sum there would show wrong heights with no warning.

### What I tried
- **Heights:** every start up to pace 20,000, and 5,000 random walks below 400,000, against Chudnovsky's formula. 56 paces up to 47 million against a separate BBP program. 508 pairs of overlapping surveys of different widths, at paces drawn up to 5 billion. A walk of 10 million heights, with a hike and without. Each rumor is within 50 paces of its sight.
- **Command lines:** about 60 odd places, counts and orders of options, mostly with `--known`.
- **Files:** a folder, a pipe, devices, an empty file, chains and loops of links, dangling links, odd and very long names, and a file's mode after a save. A file cut short, put back and removed during a game. Closed and full output, and the program piped into itself.
- **Several runs:** six commands racing to create one hike, 40 times, and 60 long walks that were peeked at and then killed.
- **The game:** pasted text, keys in dialogs, a held key, sizes from 1 by 1 to 500 by 150, Ctrl-Z in a dialog, saves with a dialog open, four signals during a far survey, and a terminal that stops taking output.
- **Memory:** a jump of ten million took at most 5.1 MB in hikes of about 100,000 heights, in 3,400 and in 8,000 stretches.
- **Not tried:** a read-only or unreadable hike, since I ran as root, a forged file, and a really full disk under the hike.
