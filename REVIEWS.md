# Reviews

## 2027-01-06, at cdb5b0d (after `--sun`)
No bug was found. The sound was measured, and not listened to.

### What was tried
- 400 random dens of up to 21 snakes, with leaps, rests and late wakers, against a separate model.
  Each ran with no `--sun`, the earliest or a later one. The story's times, the refusal a second too
  early, the WAV's length, the swell, and each stitch before the chord all agreed. Every head was in
  the sun and clear of the cliff. Four samplers were looked at in a browser.
- Over thirty ways to write `--sun`, such as leading zeros, huge minutes, signs, blanks, other
  digits and bytes that aren't UTF-8. Dens with odd blanks, line endings and byte-order marks.
- Outputs that are the den, by a link or by `>>`, and ones that are pipes, devices or bad names. The
  program piped into itself, two runs at once, and a run that was interrupted.
- The example with `--sun 405:39` made a whole WAV and a 367 MB SVG, in 11 minutes and 1.4 GB. The
  time grows about in step with the length: 6 s for 5:00, 23 s for 20:00 and 80 s for 80:00.

### For the owner to decide
These are gaps that README.md or NOTES.md names or implies, with the likeliest to hurt first.
1. **A draft with a mistake on every line can be overwritten.** With `E D C D | E E F-` in
   draft.den, the slip `--svg draft.den` replaces it with the example's sampler, and exits with 0.
   A den saved as UTF-16, which can't be played, is lost in the same way. So is a playable one with
   a zero byte in a comment before its first snake. Should these be kept too?
2. **A note can be thinned for far longer than "a beat".** Take three lines of `C`, one of `c'` and
   three more of `C`, with `--sun 0:30`. The fundamental of `c'` stays at 0.25 to 0.34 of an even
   share of the level for all of the 23 seconds before the chord. The tests ask for an average of
   0.7 in their own dens. The note is still in the sound. Is it heard enough for rule 4?
3. **A late `--sun` is costly for a modest crowd.** Seven copies of the example, which is 42 snakes,
   with `--sun 60:00` took 8 minutes and 1.5 GB, and made a 394 MB SVG. At that rate 405:39 would
   take about 10 GB, though that wasn't run. Should the command warn first?
4. **A crowd's first groan is very faint.** `c` over 300 lines of `g`, each indented by four, opens
   at 65 dB below full scale, and 52 dB below its chord. Should an opening have a least level?
5. **The earliest time that's told may be refused too.** For `c` and 4,000 `=`, both `--sun 3:30`
   and `--sun 410:00` say "426:47 or later", and `--sun 426:47` is too long for a WAV. Each exits
   with 1 and writes nothing. Should such a den be called too long at once?
6. **Only the last `--sun` is read.** `--sun bad --sun 4:00` plays at 4:00, and exits with 0. Should
   the first be a wrong option?
