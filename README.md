# Hiking Across Pi

A terminal hiking game in which each hexadecimal digit of pi is a mountain's height. Pace 0 is the 3, and pace n is the nth digit after the point. You can teleport millions of paces, and the ground between is never computed.

```
                                              *<:) elf

                                             ▂         ██████▂
                                            ▃█         ███████▄
           ▁▂▄▅▆▄▂                ▂▆▂      ▄██▃       █████████▆               ▃
     █████████████▆▄▂            ▅███▅    ▄████       ███████████▂            ▁█
    ▃████████████████▄         ▂▇█████▇▂@▅█████▃     ▇████████████▂           ██
    ██████████████████▆      ▃▆█████████▆███████     ██████████████▂         ▇██
   ▆████████████████████▂  ▃▇███████████████████▃   ▅███████████████        ▅███
   ██████████████████████▄▇██████████████████████   █████████████████     ▂▄████
  ███████████████████████████████████████████████▃ ▄██████████████████ ▂▄███████
 ▃████████████████████████████████████████████████ █████████████████████████████
 █████████████████████████████████████████████████▄█████████████████████████████
▆███████████████████████████████████████████████████████████████████████████████
0    B    B    C    A    5    8    C   [8]   E    1    F    F    A    3    5
               └1,435                   └1,440                   └1,445
```

## Playing

    stet build -o tmp/pi-hike
    tmp/pi-hike                      # play
    tmp/pi-hike look 1440            # print the picture above
    tmp/pi-hike digits 10m -n 14     # print 17AF5863EFED8D

Here and there the heights spell something: an E1F, a 5EA, a CAFE. There are eleven such sights, and each has a rumor, which is a small riddle whose answer is within 50 paces of one. Stand on a sight, wherever you find it, to put it in your journal.

| Key | What it does |
|-|-|
| Left and Right, or `h` and `l` | Step west or east |
| `t` | Teleport to a place: `1,000,000`, `2.5m` (also `k`, `b` and `t`), `2^20`, `10!`, `0xCAFE`, or `+500` and `-500` from here |
| `b` | Go back from the last teleport, even before its fog has lifted |
| `r` | Hear another rumor |
| `j` | Open the journal |
| `q` | Quit |

## How it works

New ground is fog until it's surveyed. A survey sums the Bailey-Borwein-Plouffe series in fixed-point fractions whose whole parts wrap away. They have 256 bits in the game, which gives about 55 heights. `look` and `digits` choose a width to suit what they print, so a long walk can take about 4,000 heights from one survey.

The series' fractions are regrouped by the primes in their denominators, so that one modular power serves all the fractions that a prime is in. A sieve finds the primes a segment at a time, and the powers run in vector lanes on all cores. src/shares.stet explains the regrouping, and src/plan.stet divides it into jobs.

Each fraction that's added is rounded by at most one last bit, and the survey counts them, which bounds the error. It keeps the digits that every number within that bound shares.

| Load | Time on four cores with AVX-512 | Memory |
|-|-|-|
| A jump of 10 million paces | 0.015 s (0.04 s on one core) | 3 MB |
| Twenty `look`s between 1 and 100 million | 1.1 s | 3 MB |
| `digits 10m -n 2000` | 0.05 s | 3 MB |
| A jump of 1 billion | 1 s | 3 MB |
| 10 billion | 10 s | 3 MB |
| 100 billion | 2 minutes | 4 MB |

With only AVX2 it takes about 1.4 times as long. Beyond pace 2^37, about 137 billion, the primes outgrow the fastest loop, and a jump takes over twice as long for its distance. The last pace needs about 10 MB.

## What's proved, and what isn't

Proved:
- Adding two fractions is exact at every width, apart from the whole part, and adding two sums adds their error bounds.
- The digits that are read from a sum are those of every number within the error bound, and reading stops only at a digit that's in doubt. A survey gives no digits until it has counted off all of its jobs. That those jobs make up the whole series is only tested.
- Remembering a stretch never changes or forgets a known height, and adds only that stretch. The game chooses no new survey where the ground is all known, or from a start that's been surveyed.
- A step moves exactly one pace, and is refused just when that's fog or off the trail. A teleport lands on the pace that it's given.

Checked at run time: where two remembered stretches overlap, they agree.

Only tested:
- That the sum is within its bound of pi. The bound is argued in src/bbp.stet and src/ratios.stet, and tested against Machin's formula. The first 10,000 digits are compared with that formula too, and those at 10^6 and 10^7 with published ones. slow/far.sh does each power of ten from 10^8 to 10^11.
- That the regrouped sum is the plain one, within their two error bounds, at paces up to about 40,000. Each kind of share is compared with a plain model, on samples up to the last pace that uses it. No whole survey has been run much beyond pace 2^37.
- That the sieve finds just the primes, that the vector lanes' arithmetic is exact, and that each job is added once on any number of cores.
- That the fog does clear, reading a typed place, the drawing, the sights and the keys, and the time of a jump of ten million. The table's times and memory were measured by hand.
