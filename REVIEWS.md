# Reviews

## 2027-01-07, at 527ce4e
I found no wrong height, no panic and no hike that the program itself damaged. There are two bugs, and both are long waits in `digits --hike`. Its output was right each time. The times are from single runs of `stet build`'s program on four cores.

### Bugs
**1. `digits` surveys known ground again when there's fog on both sides of it.**

    pi-hike digits 10,000,000,020 -n 3900 --hike a.hike
    pi-hike digits 10b -n 3960 --hike a.hike

- **Right answer:** the second command waits only for the 49 paces that are in fog, 20 at its start and 29 at its end. README.md says that the commands "survey only where its ground doesn't reach", and rule 4 that I never wait for ground twice. On a copy of the hike, `digits 10b -n 20` and then that same second command took 14 s together.
- **What it did:** it took 39 s. With no hike at all it takes 43 s, so having 99% of the ground saved next to nothing. A survey's time grows with its distance, so at `100b` this would be minutes.

**2. A walk that ends on a long stretch of known ground takes minutes to clear the fog before it.**

    pi-hike digits 1m -n 9000000 --hike b.hike
    pi-hike digits 0 -n 10000000 --hike b.hike

- **Right answer:** the second command takes about 20 s. On a copy of the hike, `digits 0 -n 1000000` cleared all of that fog in 20 s, saves included, and the whole line then printed in 0.07 s.
- **What it did:** it took 138 s, with about one core busy. That's longer than the 109 s that the same walk takes with no hike. With 3 million known heights in place of 9 million, it took 59 s against 11 s.

### For the owner to decide
- **Should `q` notice that the file has gone or been damaged?** Teleport, wait for the save, cut the file short from another terminal, and press `q`. The game never shows `Not saved`, says nothing and exits with 0, and the next run says "damaged". If the file is removed instead, `q` doesn't create it again, so the whole hike is gone though the game still had it. The game notices only once the hike has changed. README.md says that it saves on `q`, but also that deleting the file is how to start afresh.
- **Should a hard link stay the same hike?** The second name is "in use" only until the game's next save. From then on it's a separate, older hike, with no warning. Symbolic links work as NOTES.md says.
- **Should a relative `XDG_STATE_HOME` be ignored,** as the XDG rules ask? Today it's used, so each working folder has a hike of its own.
- **Should far heights be checked more?** As README.md says, no whole survey has been run beyond pace 1.25 × 10^12, and the far digits in slow/far.sh were written from memory. I couldn't check those either. A wrong sum there would show wrong heights with no warning.

### What I tried
- **Heights:** every start up to pace 20,000, and 5,000 random walks below 400,000, against Chudnovsky's formula. 56 paces up to 47 million against a separate BBP program. 508 pairs of overlapping surveys of different widths, at paces drawn up to 5 billion. A walk of 10 million heights, with a hike and without. Each rumor is within 50 paces of its sight.
- **Command lines:** about 60 odd places, counts and orders of options, mostly with `--known`.
- **Files:** a folder, a pipe, devices, an empty file, chains and loops of links, dangling links, odd and very long names, and a file's mode after a save. A file cut short, put back and removed during a game. Closed and full output, and the program piped into itself.
- **Several runs:** six commands racing to create one hike, 40 times, and 60 long walks that were peeked at and then killed.
- **The game:** pasted text, keys in dialogs, a held key, sizes from 1 by 1 to 500 by 150, Ctrl-Z in a dialog, saves with a dialog open, four signals during a far survey, and a terminal that stops taking output.
- **Memory:** a jump of ten million took at most 5.1 MB in hikes of about 100,000 heights, in 3,400 and in 8,000 stretches.
- **Not tried:** a read-only or unreadable hike, since I ran as root, a forged file, and a really full disk under the hike.

## 2027-01-07, a second review, at 7629012
The code is the same as in the review above, so its two bugs still stand, and this one looked elsewhere. I found no wrong height, no panic and no lost hike. There are two small bugs, both in the game.

### Bugs
**1. Ending a suspended game leaves the shell with no cursor, and with the game drawn over its screen.** In bash under tmux, start `pi-hike --hike a.hike`, press Ctrl-Z, and type `kill %1`.

- **Right answer:** the game ends and leaves the terminal as it found it, as it does for SIGTERM in the foreground. README.md and NOTES.md offer both Ctrl-Z and SIGTERM.
- **What it did:** it cleared the shell's own screen, drew the mountains there, hid the cursor and ended. The cursor was still hidden after the next command. That happened every time, in six tries. `kill -HUP %1` does it too, and so does leaving an inner shell that has the stopped game. The hike was saved.

**2. In a large terminal, a jump of ten million takes more than rule 5's 5.5 MB.** Start a new hike in 240 columns by 60 rows, which is a full-screen window, teleport to `10m`, and read the process's VmHWM.

- **Right answer:** at most 5.5 MB on four cores. Neither rule 5 nor README.md limits that to a size of terminal. It hurts nobody, so the owner may prefer to name a size in the rule.
- **What it did:** it took 6.0 to 6.5 MB, of which 5.0 MB came before the jump. In 80 by 24 it took 4.5 MB, in 280 by 70 it took 6.8 MB, and in 380 by 100 it took 8.6 to 9.2 MB.

### For the owner to decide
- **May a little known ground make `look` slower than none?** After `digits 10b -n 1 --hike a.hike`, `look 10b --hike a.hike` takes 20 s, and with no hike it takes 9 s. It does keep to "survey only where its ground doesn't reach", on each side in turn. Whoever mends the first review's bug 1 should weigh this case too, since it pulls the other way.
- **Should `look` wait for fog that can't change its picture?** After `look 10b --hike a.hike`, `look 9,999,999,999 --hike a.hike` takes another 9 s. With `--known` it prints the very same picture at once. The only fog is 12 paces away, and the picture depends on 11 to each side.

### What I tried
- **Heights:** 746 walks below pace 140 million against Chudnovsky's formula, in the usual build and in one with `--no-avx512`. 146 of them start where the plan changes its zones or its sieve, or gains a prime power. Each rumor points the right way.
- **Far sums:** 4,475 jobs, one drawn from each zone of 120 plans between pace 2^30 and the last, at widths from 2 to 512 words. None panicked, and one end of each matched the tests' plain model to the last bit. That's still no whole survey there.
- **Playing and resuming:** 22,000 random steps, teleports and `b`s, in 1,476 games that ended by `q`, Ctrl-C or SIGTERM, with `look`, `digits`, `--known` and `journal` between them. The heading, the digits on screen, the journal and the remembered ground all matched a separate model. Hikes pass both ways between this program and that of 617d2fc.
- **Disks:** each of `q`, Ctrl-C, SIGTERM and a closed terminal, with syncs that take 0.6 to 3 s, and with failing writes, syncs, renames and locks, all injected by strace. The last move was saved, or else the game said that it wasn't. At the trail's end, a teleport was saved within 1.4 s on one core.
- **Files:** read-only and unreadable hikes and folders, as root without its override of file modes. Twelve odd settings of `HOME` and `XDG_STATE_HOME`, a limit on file size, and closed standard streams.
- **The terminal:** `bg`, `fg`, `&`, SIGTSTP and SIGSTOP, `nohup`, signals to a far `look`, and the dialogs and `Not saved` in 40 by 12.
- **Not tried:** a forged file, and a disk that's really full.
