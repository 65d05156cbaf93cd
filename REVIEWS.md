# Reviews

## 2027-01-07, of 970c10e: no bug found
**Tried,** all through the built C library:
- About 27,000 random flasks, from classroom ones to those at the limits, with either liquid, against
  a separate model at 70 digits. That compared 340,000 pHs with their shares, 73,000 picked dyes, the
  stretches and the endpoints, and also 4,000 refusals as `runs_backward`. None disagreed.
- About 30 flasks that were read by hand, tied dyes, dyes at the edge of the 5%, reversed volumes, a
  salt given both ways, and README.md's examples.
- Empty and null arrays, NaN, -0, the largest and smallest index, eight threads at once, other rounding
  modes, and 3,000 experiments made and freed, with no growth in memory.
- Size: `new` took 6 s for 1,000 acids, and 3 s for one acid with 3,000 pKas. `fill` took 9 µs a volume
  for 2 million volumes, where README.md says about 4.

**For the owner to decide.** README.md or NOTES.md allows each of these, but they could hurt in a
lecture. Unless it says otherwise, the sample is 25 mL, the burette is 0.1 M, the slope is 0.5, and the
shelf is methyl orange, bromocresol green, methyl red, bromothymol blue, phenolphthalein and
thymolphthalein.
1. **A trace of carbonate hides the main endpoint.** Titrate 0.1 M `flask_base` and 1e-5 M sodium
   carbonate with acid. Endpoint 0, at 25.000 mL, "can't be seen" and gets no dye, though it's in the
   middle of a jump from pH 11.3 to 2.8, and `judge` recommends all six dyes. The jump is credited to
   the trace's endpoints, and endpoint 1, at 25.0025 mL, gets bromothymol blue. It's the same for 0.1 M
   acetic acid with 1e-4 M carbonic acid, against base. Should endpoints that close count as one?
2. **The textbook's dye can get none.** For 0.05 M sodium carbonate with acid, endpoint 0 is seen and
   gets no dye, since phenolphthalein (8.2 to 10.0) fades from 8.49 to 12.58 mL, for an endpoint at
   12.5. For 0.1 M acetic acid with 0.01 M base, it changes within 1.2% of the endpoint, but gets none
   until the slope is lowered, as to 0.05. This is the open question in NOTES.md.
3. **A Ka of 0.01 or more is taken for a pKa, with no warning.** 0.1 M chlorous acid given as 0.011
   begins at pH 1.04, and not 1.55. HCl given as 1e7 begins at pH 7.00. Should a pKa that high be refused?
4. **A wrong count of dyes isn't caught.** With `sizeof shelf` as the count of three dyes, `recommend`
   read past the array. One run refused `shelf[4]`, and another recommended dye 3. A count of -1 aborts
   the program, and so does passing one array to `titration_fill` as both the volumes and the pHs.
5. **An endpoint can be seen at far less than a drop.** 0.1 M boric acid with 1e-9 M HCl shows one at
   2.5e-7 mL, and a dye at just that pH is recommended for it.
6. **A dye with a larger error can win.** For 0.1 M acetic acid, a dye of 6.19 to 7.0, with an error of
   0.896 mL, beats one of 9.0 to 11.23, with 0.864 mL, which overhangs the stretch by 0.005 pH.
7. **A flat part that's under 0.001 pH wide can be marked steep.** With 1e-5 M of an acid that has 10,000
   pKas of 4.76, and a slope of 5e-5, 12.5 mL is marked, though the slope there is 2.1e-5.
