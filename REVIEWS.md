# Reviews

## 2027-01-07, of 970c10e: no bug found
**Tried,** all through the built C library:
- About 27,000 random flasks, from classroom ones to those at the limits, with either liquid, against
  a separate model at 70 digits. That compared 340,000 pHs with their shares, 73,000 picked dyes, the
  stretches and the endpoints, and also 4,000 refusals as `runs_backward`. None disagreed.
- About 30 flasks that were read by hand, tied dyes, dyes at the edge of the 5%, reversed volumes, a
  salt given both ways, and README.md's examples.
- Empty and null arrays, NaN, -0, the largest and smallest index, eight threads at once, other rounding
  modes, and 3,000 experiments made and freed, with no growth in memory.
- Size: `new` took 6 s for 1,000 acids, and 3 s for one acid with 3,000 pKas. `fill` took 9 µs a volume
  for 2 million volumes, where README.md says about 4.

**For the owner to decide.** README.md or NOTES.md allows each of these, but they could hurt in a
lecture. Unless it says otherwise, the sample is 25 mL, the burette is 0.1 M, the slope is 0.5, and the
shelf is methyl orange, bromocresol green, methyl red, bromothymol blue, phenolphthalein and
thymolphthalein.
1. **A trace of carbonate hides the main endpoint.** Titrate 0.1 M `flask_base` and 1e-5 M sodium
   carbonate with acid. Endpoint 0, at 25.000 mL, "can't be seen" and gets no dye, though it's in the
   middle of a jump from pH 11.3 to 2.8, and `judge` recommends all six dyes. The jump is credited to
   the trace's endpoints, and endpoint 1, at 25.0025 mL, gets bromothymol blue. It's the same for 0.1 M
   acetic acid with 1e-4 M carbonic acid, against base. Should endpoints that close count as one?
2. **The textbook's dye can get none.** For 0.05 M sodium carbonate with acid, endpoint 0 is seen and
   gets no dye, since phenolphthalein (8.2 to 10.0) fades from 8.49 to 12.58 mL, for an endpoint at
   12.5. For 0.1 M acetic acid with 0.01 M base, it changes within 1.2% of the endpoint, but gets none
   until the slope is lowered, as to 0.05. This is the open question in NOTES.md.
3. **A Ka of 0.01 or more is taken for a pKa, with no warning.** 0.1 M chlorous acid given as 0.011
   begins at pH 1.04, and not 1.55. HCl given as 1e7 begins at pH 7.00. Should a pKa that high be refused?
4. **A wrong count of dyes isn't caught.** With `sizeof shelf` as the count of three dyes, `recommend`
   read past the array. One run refused `shelf[4]`, and another recommended dye 3. A count of -1 aborts
   the program, and so does passing one array to `titration_fill` as both the volumes and the pHs.
5. **An endpoint can be seen at far less than a drop.** 0.1 M boric acid with 1e-9 M HCl shows one at
   2.5e-7 mL, and a dye at just that pH is recommended for it.
6. **A dye with a larger error can win.** For 0.1 M acetic acid, a dye of 6.19 to 7.0, with an error of
   0.896 mL, beats one of 9.0 to 11.23, with 0.864 mL, which overhangs the stretch by 0.005 pH.
7. **A flat part that's under 0.001 pH wide can be marked steep.** With 1e-5 M of an acid that has 10,000
   pKas of 4.76, and a slope of 5e-5, 12.5 mL is marked, though the slope there is 2.1e-5.

## 2027-01-07, of 5d6206d: no bug found
The code is the same as in the review above, so this looked elsewhere. **Tried,** all through the built C
library:
- About 7,900 random flasks, each against eight others that must agree with it: its acids reordered, or
  each split in two, an acid added at 0 M, an inert salt added, the sample scaled by up to 1e90 either
  way, its salts given as strong base, its mirror image with the other liquid, and the same flask begun
  partway through. None disagreed.
- 32,000 volumes that were worked out from a chosen pH at 60 digits, and 43,000 shelves of two tied dyes,
  at an endpoint's pH or at the very edge of what suits it. Each gave its pHs back, within the tolerance.
- About 3,000 mixtures of two real reagents, looking for a jump that shows no endpoint, and about 45
  flasks that were read by hand, such as EDTA, seawater, sulfide and back-titrations.
- The demo under 11 sets of compiler flags, including `-Ofast`, `-static` and sanitizers, and in 16 MB of
  address space. A small caller under valgrind, with floating-point traps, after a fork, on 16 KB stacks,
  and with 5,000 experiments that were each made, used and freed on different threads. The header in C++.
- Size: a million tied dyes took 0.8 s, and a protein with 217 pKas took 86 µs a volume.

**For the owner to decide,** numbered on from the list above, and with the same defaults. Nothing in
SPEC.md, README.md or NOTES.md rules these out.

8. **A refusal's text has no zero byte after it, and neither README.md nor titration.h says so.** With
   `puts(message.data)`, "endpoint must be from 0 to 2" came out as "endpoint must be from 0 to 2000",
   and "ph must have a size of 65" as "…6500" and some stray bytes. `%.*s` with `message.size`, as in the
   demo, is right. Should README.md show that?
9. **A dye can be recommended for one endpoint though it marks the next.** Titrate 0.1 M `flask_base` and
   0.002 M sodium carbonate with acid, which has endpoints at 25.0, 25.5 and 26.0 mL in one stretch.
   Methyl orange alone is recommended for endpoint 1, though it only begins to turn at 26.01 mL, after
   endpoint 2. Phenolphthalein alone is recommended for endpoint 2, though it has faded by 25.503 mL.
   Both are within 5%, but the class finds the carbonate from the 0.5 mL between those two endpoints.
   Should a dye that's nearer another endpoint be passed over?
10. **An endpoint can be seen where there's no jump.** For 0.1 M HCl with 0.002 M each of acetic (4.76)
    and propionic (4.87) acid, endpoint 1, at 25.5 mL, is seen and gets methyl red. It's in the middle of
    their shared buffer region, where the curve is at its flattest between the other two endpoints.
    Should two acids with pKas that close share an endpoint?
11. **A `float` can add an endpoint, and shift the others' indexes.** 0.1 M phosphoric acid with 0.1 M
    `flask_base`, against base, has endpoint 0 at 25 mL, which gets thymolphthalein. With the acid's
    concentration as `0.1f`, endpoint 0 is at 3.7e-7 mL, is seen, and gets no dye. Only 1e-12 is allowed
    for rounding. A smallest drop would settle this and item 5.
12. **Too large a count of pKas can give a wrong curve, with no warning.** HCl kept as `{-7}` in a row of
    three doubles, and passed with a count of 3, is read as -7, 0 and 0, so its jump is at 75 mL and not
    25. The same slip with acetic acid is refused, since its pKas then fall.
