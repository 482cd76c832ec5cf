# Notes

## Open questions
None so far.

## Rules that must always hold
1. The land is pi: the height at pace n is the nth hexadecimal digit after the point, and the opening stretch matches the known digits.
2. A place has the same height however I reach it.
3. I'm never shown a height that rounding leaves in doubt.
4. Ground that I've seen is remembered, so I never wait for it twice.
5. A jump of ten million paces takes seconds at most, and hardly any memory.
6. I arrive exactly where I asked to go, or I'm told why not and stay where I am.
