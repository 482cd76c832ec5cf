# Hiking Across Pi

This is a terminal game for mathematical sightseeing, in which each hexadecimal digit of pi is a mountain's height. Pace 0 is the 3, and pace n is the nth digit after the point. You can walk along the ridge, or teleport millions of paces without computing the ground between.

```
                                              *<:) elf

                                             ▂         ██████▂
                                            ▃█         ███████▄
           ▁▂▄▅▆▄▂                ▂▆▂      ▄██▃       █████████▆               ▃
     █████████████▆▄▂            ▅███▅    ▄████       ███████████▂            ▁█
    ▃████████████████▄         ▂▇█████▇▂@▅█████▃     ▇████████████▂           ██
    ██████████████████▆      ▃▆█████████▆███████     ██████████████▂         ▇██
   ▆████████████████████▂  ▃▇███████████████████▃   ▅███████████████        ▅███
   ██████████████████████▄▇██████████████████████   █████████████████     ▂▄████
  ███████████████████████████████████████████████▃ ▄██████████████████ ▂▄███████
 ▃████████████████████████████████████████████████ █████████████████████████████
 █████████████████████████████████████████████████▄█████████████████████████████
▆███████████████████████████████████████████████████████████████████████████████
0    B    B    C    A    5    8    C   [8]   E    1    F    F    A    3    5
               └1,435                   └1,440                   └1,445
```

New ground is fog until it has been *surveyed*, which means working out its digits by the Bailey-Borwein-Plouffe formula. On four cores with AVX-512, a jump of ten million paces takes about 0.02 s, one of a billion takes 1 s, and one of 100 billion takes 2 minutes. Each needs about 5 MB.

## Playing

Build the program, and start it in a terminal of at least 40 columns by 12 rows.

    stet build -o tmp/pi-hike
    tmp/pi-hike

Here and there the heights spell something, such as an E1F, a 5EA or a CAFE. There are eleven such sights, and each has a rumor, which is a riddle whose answer is within 50 paces of one. Stand on a sight, wherever you find it, to put it in your journal.

| Key | What it does |
|-|-|
| Left and Right, or `h` and `l` | Step west or east. |
| `t` | Teleport to a place. |
| `b` | Go back from the last teleport. |
| `r` | Hear another rumor. |
| `j` | Open the journal, which Page Up and Page Down scroll. |
| `q` | Save and quit. |

You can write a place as `1,000,000`, `2.5m` (also `k`, `b` and `t`), `2^20`, `10!` or `0xCAFE`. With a sign, as in `+500` or `-500`, it counts from where you stand. A comma only ever marks thousands.

## Commands

`look PLACE` draws the mountains there, so `tmp/pi-hike look 1440` prints the picture above. `digits PLACE` prints 32 heights from there onward, or as many as `-n` says. `journal` prints your saved pace and the sights that you've found.

    $ tmp/pi-hike digits 10m -n 14
    17AF5863EFED8D
    $ tmp/pi-hike digits 1441 -n 3 --hike tmp/demo.hike
    E1F
    $ tmp/pi-hike digits 1440 -n 4 --known --hike tmp/demo.hike
    ?E1F
    pi-hike: the paces marked ? are still in fog
    $ tmp/pi-hike journal --hike tmp/demo.hike
    pace 0
    sights 0/11

By themselves, `look` and `digits` touch no file. With `--hike FILE` they use that hike's ground, survey the fog that's left and save each survey, so that a later teleport there needn't wait. They never move the hiker.

With `--known` they *peek*, which shows only the ground that the hike already has. Then `look` draws fog elsewhere, and `digits` prints a `?`. A peek and `journal` read the last save of the game's usual hike, or of `--hike FILE`. They change nothing, and they work while the hike is in use.

## How a hike is kept

A hike is your pace, your journal, the teleports that `b` undoes and every height surveyed. The game keeps it in `pi-hike/hike`, under `XDG_STATE_HOME` if that's an absolute path, or else under `~/.local/state`. `--hike FILE` names another file, whose folder must exist. A missing file starts a new hike, so to start afresh, quit and then move or delete the file.

The game saves within two seconds of any change, and on `q`, Ctrl-C, Ctrl-Z, SIGTERM or a closed terminal. A save replaces the file whole, so a kill or a power cut leaves the last one. If a save fails, the game shows `Not saved` and keeps trying, and a command still finishes its output.

A file that's removed during a run is put back. One that's damaged, or has become another hike, is never written over. Damage is found by a checksum, which doesn't catch a deliberate forgery.

Only one run at a time can use a hike. When two commands start at the same moment on a missing `--hike` file, now and then both exit with 3 and say "in use", one of them after printing its heights. That happened in 8 of 2,500 tries, and the remedy is to run the command again.

| Exit code | What it means |
|-|-|
| 0 | All went well. |
| 1 | `digits` stopped at a height that rounding leaves in doubt, or the game has no terminal. |
| 2 | The command line was refused. |
| 3 | The hike's file is damaged or in use, can't be read or created, or is missing for `journal` or a peek. A run that ends with something unsaved also exits with 3 in place of 0. |
| 4 | `digits --known` printed a `?`. |
| 101 | The output couldn't be written, as on a full disk. |
| 130 | Ctrl-C ended the game. |
| 141 | The output's reader has gone, as after `head`, so the command ended quietly by SIGPIPE. |

## What's proved, and what's only tested

The proofs are about calls that return, so they don't rule out a crash or a long wait. `stet prove --list-claims` gives their exact words.

These things are proved:
- **The plain sum.** Adding one term at a time gives the formula's series, within a known error bound. That the series comes to pi is taken from the paper.
- **Surveys.** A survey adds each of its jobs exactly once, on any number of cores. It gives only the digits that its error bound leaves in no doubt.
- **The hike.** A known height is never changed or forgotten. Steps, teleports and going back land where they should, and each sight in the journal is one that you stood on.
- **The commands.** `digits` prints the heights that it's given in order, and exits with 0 only once it has written them all. A peek surveys, saves and locks nothing, and a refused command line saves nothing.
- **The file.** A hike's bytes read back as the same hike, and as no hike if one byte is altered or they're cut short. A run that holds a hike's file exits with 0 only if it ends by saving or checking that file.

A few things are checked as the program runs: that overlapping surveys agree, that a hike from a file is consistent, and that a survey's plan is in order.

These things are only tested:
- **That the heights are pi's past pace 512.** There, most of the sum is worked out with floats in vector lanes, which the prover can't follow. The tests compare it with plain models, with Machin's formula for 10,000 digits, and with published digits at 10^6 and 10^7. slow/far.sh goes on to 10^11, with digits that were written from memory. No whole survey has been checked beyond 1.25 × 10^12.
- **The controls and the screen.** That covers the keys, the heading, the slopes, and what commas, points and suffixes mean in a place. It also covers that the game and the commands run the surveys that they choose, and that the game draws and saves the hike that you're playing.
- **Saving in practice.** That covers when the game saves, and that the checks, locks and syncs hold up against signals, kills, power cuts, failing disks and rival runs.
- **Speed and memory,** and that the terminal is left as it was found.

## The source

| To see | Read these in src/ |
|-|-|
| How a run begins and ends | main.stet, options.stet and outcome.stet |
| The commands | look.stet, digits.stet and journal.stet, with ground.stet and keeper.stet |
| The game | game.stet, view.stet, landscape.stet and scout.stet |
| A hike's rules | hike.stet, trail.stet, sights.stet and place.stet |
| Saving | hike_file.stet, hike_format.stet and autosave.stet |
| Choosing and running a survey | next_survey.stet, survey.stet and plan.stet |
| The arithmetic | bbp.stet for the plain sum, and shares.stet for how the fast one regroups it by primes |

The tests are the .tests files there, and the scripts in test/ run the built program. NOTES.md has the rules that must always hold, and the finer ones. To run all of the checks, which takes about five minutes:

    stet prove --thorough
    stet test --thorough --scripts

The scripts need `--thorough`, since without it they get an unoptimized build that's too slow for them. Between edits, `stet test` runs the other tests. slow/far.sh takes about twelve minutes more, and is run by hand with `PROGRAM` set to the built program.
