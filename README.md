# Hiking Across Pi

A terminal hiking game in which each hexadecimal digit of pi is a mountain's height. Pace 0 is the 3, and pace n is the nth digit after the point. You can teleport millions of paces, and the ground between is never computed.

```
                                              *<:) elf

                                             ▂         ██████▂
                                            ▃█         ███████▄
           ▁▂▄▅▆▄▂                ▂▆▂      ▄██▃       █████████▆               ▃
     █████████████▆▄▂            ▅███▅    ▄████       ███████████▂            ▁█
    ▃████████████████▄         ▂▇█████▇▂@▅█████▃     ▇████████████▂           ██
    ██████████████████▆      ▃▆█████████▆███████     ██████████████▂         ▇██
   ▆████████████████████▂  ▃▇███████████████████▃   ▅███████████████        ▅███
   ██████████████████████▄▇██████████████████████   █████████████████     ▂▄████
  ███████████████████████████████████████████████▃ ▄██████████████████ ▂▄███████
 ▃████████████████████████████████████████████████ █████████████████████████████
 █████████████████████████████████████████████████▄█████████████████████████████
▆███████████████████████████████████████████████████████████████████████████████
0    B    B    C    A    5    8    C   [8]   E    1    F    F    A    3    5
               └1,435                   └1,440                   └1,445
```

## Playing

    stet build -o tmp/pi-hike
    tmp/pi-hike                      # play
    tmp/pi-hike look 1440            # print the picture above
    tmp/pi-hike digits 10m -n 14     # print 17AF5863EFED8D
    tmp/pi-hike journal              # print your pace, and the sights you've found

The game needs a terminal of at least 40 columns by 12 rows. A smaller one may cut things short, but the keys still work.

Here and there the heights spell something: an E1F, a 5EA, a CAFE. There are eleven such sights, and each has a rumor, which is a small riddle whose answer is within 50 paces of one. Stand on a sight, wherever you find it, to put it in your journal.

| Key | What it does |
|-|-|
| Left and Right, or `h` and `l` | Step west or east |
| `t` | Teleport to a place: `1,000,000`, `2.5m` (also `k`, `b` and `t`), `2^20`, `10!`, `0xCAFE`, or `+500` and `-500` from here |
| `b` | Go back from the last teleport, even before its fog has lifted |
| `r` | Hear another rumor |
| `j` | Open the journal. In a short terminal, Page Up and Page Down scroll it |
| `q` | Save and quit |

A comma only ever marks thousands, so `1,500k` is 1,500,000, and `0,500k` and `1234,567k` are refused. For a fraction, use a point: `1.5k`.

`digits` exits with 0 only if it wrote every height, and with 1 only for a height in doubt. When the reader of its pipe has gone, as after `| head`, it ends quietly by SIGPIPE, which a shell reports as 141. When its output can't be written for another reason, such as a full disk, it says so and exits with 101. `look` and `journal` end in those two ways too.

## Keeping your hike

The game keeps your hike in a file, and resumes it: your pace, your journal, the teleports that `b` undoes, and every height surveyed. An unfinished survey starts over. The file is `pi-hike/hike` under `XDG_STATE_HOME` if that's an absolute path, or else under `~/.local/state`. `--hike FILE` names another, whose folder must exist. A missing file starts a new hike.

It saves within two seconds of any change, and on `q`, Ctrl-C, Ctrl-Z, SIGTERM or a closed terminal. A save replaces the file whole, so a kill or a power cut leaves the last one.

Each of those ways of stopping checks the file, even if the hike hasn't changed, and so does the end of a `look` or `digits` that's using it. A missing file is created again, with the whole hike. One that's damaged, or has become another hike, is left alone, and that counts as a failed save.

    tmp/pi-hike --hike far.hike              # play another hike
    tmp/pi-hike look 10b --hike far.hike     # survey there now, so that a teleport needn't wait
    tmp/pi-hike look +0 --hike far.hike      # show where you stand
    tmp/pi-hike journal --hike far.hike

Without `--hike` or `--known`, `look` and `digits` touch no file. With just `--hike` they create a missing file, survey the fog that it still has there, and save each survey as it finishes. A place with `+` or `-` counts from the saved pace. They never move the hiker, and find a sight only by lifting the fog from one underfoot.

Both go by one rule: **a survey may cross up to 500 known paces in a row,** where that saves a second survey, but never more.

`journal` reads the game's usual file, or `--hike FILE`, and changes nothing:

    pace 10,000,000
    sights 2/11
    elf at pace 1,441
    mesa at pace 15,631

### Peeking
With `--known`, `look` and `digits` show only the ground that the hike already has, so they never wait for a survey. They read the hike as `journal` does: the game's usual file, or `--hike FILE`. That works while the hike is in use, shows its last save, and creates and changes nothing. A place with `+` or `-` counts from the saved pace.

    tmp/pi-hike look +0 --known                           # a postcard of where you stand, in mid-game
    tmp/pi-hike digits 10b -n 8 --known --hike far.hike   # ???????? unless it's been surveyed

`look` draws fog as the game does, and exits with 0. `digits` prints one character for each pace, with a `?` for each that's in fog. A `?` isn't a height, so after a line that has one it says so on standard error, and **exits with 4.** A script can use that to ask whether a hike has some ground.

### Trouble
In these cases the program says why, names the file, leaves it as it was, and exits with 3.

| It says | Because |
|-|-|
| damaged | The file isn't a hike, or is empty, cut short or altered |
| in use | Another game, `look` or `digits` has it. `journal` and `--known` work all the same |
| can't read, or can't write | It can't be read or created |
| missing | `journal` or `--known` found no file |

**To start afresh,** quit first, since a running game puts its file back. Then move or delete the file, as with `rm ~/.local/state/pi-hike/hike`. Or name a new one with `--hike`.

Damage is caught by a checksum, so **a deliberate forgery isn't caught.** A forged file can show wrong heights, and stops the program if a survey disagrees with it.

If a later save fails, as on a full disk, the last good save stays. The game goes on and keeps trying, and its status line begins with `Not saved` until it succeeds. A command still finishes its output. A run that ends with something unsaved says so, and exits with 3 in place of 0.

## How it works

New ground is fog until it's surveyed. A survey sums the Bailey-Borwein-Plouffe series in fixed-point fractions whose whole parts wrap away. They have 256 bits in the game, which gives about 55 heights. `look` and `digits` choose a width to suit what they print, so a long walk can take about 4,000 heights from one survey.

The series' fractions are regrouped by the primes in their denominators, so that one modular power serves all the fractions that a prime is in. A sieve finds the primes a segment at a time, and the powers run in vector lanes on all cores. src/shares.stet explains the regrouping, and src/plan.stet divides it into jobs.

Each fraction that's added is rounded by at most one last bit, and the survey counts them, which bounds the error. It keeps the digits that every number within that bound shares.

| Load | Time on four cores with AVX-512 | Memory |
|-|-|-|
| A jump of 10 million paces | 0.015 s (0.04 s on one core) | 4 MB |
| Twenty `look`s between 1 and 100 million | 1.1 s | 4 MB |
| `digits 10m -n 2000` | 0.05 s | 4 MB |
| A jump of 1 billion | 1 s | 4 MB |
| 10 billion | 10 s | 4 MB |
| 100 billion | 2 minutes | 4.5 MB |
| Opening a hike of 100,000 heights in 2,000 stretches, and jumping 10 million in the game | 0.03 s | 5 MB |

With only AVX2 it takes about 1.4 times as long. Beyond pace 2^37, about 137 billion, the primes outgrow the fastest loop, and a jump takes over twice as long for its distance. The last pace needs about 12 MB.

The game's memory is for a terminal of 80 by 24, where a jump of ten million keeps to 5.5 MB. A larger terminal takes more: about 6.5 MB in 240 by 60.

A hike takes half a byte for each height, and a little for each stretch. Each save rewrites all of it, so a walk of three million heights takes 29 s with `--hike`, and 18 s without.

## What's proved, and what isn't

Three gaps apply to all of the proofs:
- **That the heights are pi's is only partly proved.** Past pace 512, most of a survey's sum is worked out with floats, in vector lanes, which the prover can't follow. That this part is right, and within its error bound, is only tested.
- **The game's rules are proved, but its controls aren't.** It's only tested that each key does what it should, and that the game runs the surveys that it chooses, and draws and saves the hike that you're playing.
- **The proofs are about calls that return.** They don't rule out a crash or a long wait.

### Proved

The sum and its error bound. A survey is divided into *jobs*. Some add up the *plain sum*, one term at a time. Past pace 512 that's just the last terms, and the other jobs add up *shares*: a share is all that one prime, or one power of a prime, adds to the earlier terms.
- The plain sum is the Bailey-Borwein-Plouffe series, and no number of extra bits or terms could move it by more than its bound. That the series comes to pi is taken from the paper.
- Each term of the plain sum, and each part of each share, is given to exactly one job. A job of large primes sieves just its own numbers. It's only tested that a job picks out its small primes and powers, and that the shares add up to the earlier terms.
- A job's bound allows one last bit for each fraction that the lanes add.
- A survey adds each job's sum and bound exactly once, on any number of cores, and gives no heights until it has them all.
- It gives just the digits that every number within that bound shares, and stops only at one that's in doubt. If `look` or `digits` tries a survey of under 256 bits and finds no height, it tries again with 256.
- The whole-number powers, inverses and geometric sums that set up the lanes are right, and so is the list of which multiples of a prime are among the series' denominators.
- In a whole-number model of how floats round, the lanes' multiplying and squaring are exact, up to the limits that the code declares. That real floats follow the model is only tested.

The hike:
- A survey's heights are remembered at their own paces, and nothing else is added. A known height is never changed or forgotten.
- The game chooses a new survey only for nearby fog, and never one that it has already finished. Your own pace comes first, and it keeps that survey while you wait. It goes on choosing until each nearby pace is known, or has had a survey of its own. So does `look`, without `--known`.
- A step moves exactly one pace, and is refused just when that's fog or off the trail. A teleport lands on the pace that it's given, and records where it left from unless that's the same pace. Going back undoes just the latest one.
- Each sight in the journal is where it says, and you stood on it. None that's underfoot is missing, and no entry changes.
- The digit under each pace, and each block of its mountain's middle column, comes from that pace's height. Fog is drawn only as `?` and `~`, and no pace in view is skipped. It's only tested that no block is left out or drawn over, and so are the slopes and the heading.
- A place with `+` or `-` is that far from you, and is refused just when the distance is refused or leaves the trail. A refusal never names the wrong end of the trail. A run of digits, a power and a factorial have their exact values. What commas, points and suffixes mean is only tested, as is splitting a place into its parts.

The commands:
- `look` and `digits` go to the pace that their PLACE is read as. With a hike, `+` and `-` count from its saved pace. That `look` prints the picture that it draws is only tested.
- `digits` refuses a walk just when it would leave the trail.
- Without `--known`, `digits` prints heights in order from its pace, and exits with 0 only once it has written them all. Apart from trouble with its file or its output, it stops short only where it can't get the next height. It exits with 1 then, and only then.
- With `--hike`, those are the hike's heights, and it starts a survey just when its next pace is in fog. That the survey begins at that pace is only tested.
- The paces that are chosen for a survey of a walk end in fog, and cross at most 500 known paces in a row. They stop short of other fog only at a longer known stretch, or where one survey can reach no farther. Choosing them looks at most 4,096 paces ahead. How far a survey can reach is only tested. So is that the commands run the survey that's chosen, and that `look` needs just one.
- With `--known`, `look` draws from the hike's ground. `digits` prints one character for each pace: the hike's height, or `?` just where it has none. If its line is all written, it exits with 0 for no fog and 4 for any. That they read the right file is only tested.
- After a write fails, `digits` starts no further survey, and exits with 141 for a closed pipe and 101 for anything else. What it says then, and that the 141 comes by SIGPIPE, are only tested.

The file:
- A hike's bytes read back as that same hike. They don't read as any hike if one byte is altered, or if they're cut short or added to. It's only tested that a save puts the current hike's bytes in the file, and that opening it checks every byte.
- Before a save replaces a file, it checks that no other program has changed it. The new file is locked, written and synced before it takes the old one's name. That the check, the lock and the sync do their jobs is only tested.
- A refused command line saves nothing, and nor does `journal`. Without `--hike` or `--known`, `look` and `digits` touch no file.
- With `--known`, no survey is started, no hike is saved or locked, and files are only read.
- When a command adds a survey to a hike, it tries to save at once, and it doesn't move you or change your teleports. That `look` adds each of its surveys is only tested.
- Every change marks the hike as unsaved. A run that ends with it still unsaved says so, and doesn't exit with 0.
- A run that holds a hike's file exits with 0 only if it ends by saving it, or by checking that no other program has removed or changed it. The check on Ctrl-Z is only tested.

### Checked at run time
- A hike that's read from a file has its runs of heights in order, and each sight in its journal on its ground.
- Where two remembered stretches overlap, they agree.
- The edges of a plan's zones are in order, and no far prime is small enough to be its own cofactor. The proof that the jobs cover the series rests on those checks.
- A lane's total takes no more additions than it's been tested to hold.

### Only tested
- Six claims about floats: the lanes' remainders, products, inverses and modular powers are exact, each prime's first multiple is found, and a segment is crossed off as by a plain sieve. The plain sieve is proved to mark just the multiples of its primes. The tests' own calls try these claims, though a busy test tries only a sample, and skips its largest segments. Whole segments are compared at four sizes, up to the last pace's.
- A job's sum is, to the last bit, that of a plain model that rounds each share to the nearest. That's every job of shares at three paces up to 40,021, and both ends of every zone at 10^7, on each side of 2^37 and at the last pace. Elsewhere a share that's within a millionth of a last bit of a tie may round the other way, which the bound allows for. Such ties are tested at all sizes.
- With two more words to hold the rounding, a whole survey has every bit of the plain sum, at paces up to 10^7. slow/far.sh does 2^27 + 1.
- The first 10,000 digits are those of Machin's formula, and those at 10^6 and 10^7 are the published ones. slow/far.sh does each power of ten from 10^8 to 10^11, and 10^12 and 1.25 × 10^12 if it's asked to. Its digits were written from memory. No whole survey has been run beyond those.
- What happens at a height that's in doubt, with made-up surveys, since no such pace is known.
- That the heading shows the whole pace and height, and that the hiker is in view. Both are tested at each width from 40 to 80 columns, and after drawn keys and resizes up to 100 by 30.
- That the fog does clear, the keys, and the time of a jump of ten million. The table's times were measured by hand.
- That the game saves within two seconds and however it's stopped, that a hike is in use for just as long as its run, and `journal`'s lines. Each way of stopping the game, and Ctrl-Z, is tried with a file that's been removed, damaged or replaced. Kills, power cuts and failing disks are simulated at each file operation of a command and of a short game. Signals, a closed terminal, kills and rival runs are tried on the real program.
- That SIGTERM, SIGHUP, SIGINT and SIGQUIT save the hike and leave the shell's screen, cursor and settings alone, whether the game is running or suspended. That's tried on the real program, in bash.
- That a peek and a run that's using the hike don't disturb each other. A peek and a `digits` that saves are each paused at every file operation while the other runs, and the real program is peeked at during a game and a long walk.
- Memory, on four cores and in a terminal of 80 by 24: at most 4.5 MB for a `look` or a peek at 20 million paces, 5.5 MB for a long walk or a jump in the game, 6.5 MB after 400 teleports, and 15 MB on setting out for the last pace.
- That a hike of 100,000 heights, in one stretch or in 2,000, opens in under half a second, and that a jump of ten million in it keeps to 5.5 MB.
