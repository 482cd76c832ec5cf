# Hiking Across Pi

A terminal hiking game in which each hexadecimal digit of pi is a mountain's height. Pace 0 is the 3, and pace n is the nth digit after the point. You can teleport millions of paces, and the ground between is never computed.

```
                                              *<:) elf

                                             ▂         ██████▂
                                            ▃█         ███████▄
           ▁▂▄▅▆▄▂                ▂▆▂      ▄██▃       █████████▆               ▃
     █████████████▆▄▂            ▅███▅    ▄████       ███████████▂            ▁█
    ▃████████████████▄         ▂▇█████▇▂@▅█████▃     ▇████████████▂           ██
    ██████████████████▆      ▃▆█████████▆███████     ██████████████▂         ▇██
   ▆████████████████████▂  ▃▇███████████████████▃   ▅███████████████        ▅███
   ██████████████████████▄▇██████████████████████   █████████████████     ▂▄████
  ███████████████████████████████████████████████▃ ▄██████████████████ ▂▄███████
 ▃████████████████████████████████████████████████ █████████████████████████████
 █████████████████████████████████████████████████▄█████████████████████████████
▆███████████████████████████████████████████████████████████████████████████████
0    B    B    C    A    5    8    C   [8]   E    1    F    F    A    3    5
               └1,435                   └1,440                   └1,445
```

## Playing

    stet build -o tmp/pi-hike
    tmp/pi-hike                      # play
    tmp/pi-hike look 1440            # print the picture above
    tmp/pi-hike digits 10m -n 14     # print 17AF5863EFED8D

Here and there the heights spell something: an E1F, a 5EA, a CAFE. There are eleven such sights, and each has a rumor, which is a small riddle whose answer is within 50 paces of one. Stand on a sight, wherever you find it, to put it in your journal.

| Key | What it does |
|-|-|
| Left and Right, or `h` and `l` | Step west or east |
| `t` | Teleport to a place: `1,000,000`, `2.5m` (also `k`, `b` and `t`), `2^20`, `10!`, `0xCAFE`, or `+500` and `-500` from here |
| `b` | Go back from the last teleport, even before its fog has lifted |
| `r` | Hear another rumor |
| `j` | Open the journal |
| `q` | Quit |

## How it works

New ground is fog until it's surveyed. A survey sums the Bailey-Borwein-Plouffe series in 256-bit fractions whose whole parts wrap away, with the modular powers in vector lanes on all cores. Each term's four fractions are rounded down by less than one last bit each, which bounds the error. The survey keeps the digits that every number within that bound shares, usually 55 to 60 of them.

| Jump | Time on four 2 GHz cores with AVX-512 | Memory |
|-|-|-|
| 10 million paces | 0.14 s (0.4 s on one core) | 2 MB |
| 1 billion | 16 s | 2 MB |
| 10 billion | 3 minutes | 2 MB |

## What's proved, and what isn't

Proved:
- Adding two fractions is exact, apart from the whole part.
- The digits that are read from a sum are those of every number within the error bound, and reading stops only at a digit that's in doubt. A survey gives no digits until it has reached its last term.
- Remembering a stretch never changes or forgets a known height, and adds only that stretch. No new survey is chosen where the ground is all known, or from a start that's been surveyed.
- A step moves exactly one pace, and is refused just when that's fog or off the trail. A teleport lands on the pace that it's given.

Checked at run time: where two stretches overlap, they agree.

Only tested:
- That the sum is within its bound of pi. The bound is argued in src/bbp.stet, and tested against Machin's formula. The first 10,000 digits are compared with that formula too, and those at 10^6 and 10^7 with published ones. slow/far.sh does 10^8, 10^9 and 10^10.
- That the vector code gives the plain sum to the last bit, on samples up to the last pace, and that each term is added once on any number of cores.
- That the fog does clear, reading a typed place, the drawing, the sights and the keys, and the time of a long jump. Memory was measured by hand.
