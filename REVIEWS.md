# Reviews

## 2027-01-06, at cdb5b0d (after `--sun`)
No bug was found. The sound was measured, and not listened to.

### What was tried
- 400 random dens of up to 21 snakes, with leaps, rests and late wakers, against a separate model.
  Each ran with no `--sun`, the earliest or a later one. The story's times, the refusal a second too
  early, the WAV's length, the swell, and each stitch before the chord all agreed. Every head was in
  the sun and clear of the cliff. Four samplers were looked at in a browser.
- Over thirty ways to write `--sun`, such as leading zeros, huge minutes, signs, blanks, other
  digits and bytes that aren't UTF-8. Dens with odd blanks, line endings and byte-order marks.
- Outputs that are the den, by a link or by `>>`, and ones that are pipes, devices or bad names. The
  program piped into itself, two runs at once, and a run that was interrupted.
- The example with `--sun 405:39` made a whole WAV and a 367 MB SVG, in 11 minutes and 1.4 GB. The
  time grows about in step with the length: 6 s for 5:00, 23 s for 20:00 and 80 s for 80:00.

### For the owner to decide
These are gaps that README.md or NOTES.md names or implies, with the likeliest to hurt first.
1. **A draft with a mistake on every line can be overwritten.** With `E D C D | E E F-` in
   draft.den, the slip `--svg draft.den` replaces it with the example's sampler, and exits with 0.
   A den saved as UTF-16, which can't be played, is lost in the same way. So is a playable one with
   a zero byte in a comment before its first snake. Should these be kept too?
2. **A note can be thinned for far longer than "a beat".** Take three lines of `C`, one of `c'` and
   three more of `C`, with `--sun 0:30`. The fundamental of `c'` stays at 0.25 to 0.34 of an even
   share of the level for all of the 23 seconds before the chord. The tests ask for an average of
   0.7 in their own dens. The note is still in the sound. Is it heard enough for rule 4?
3. **A late `--sun` is costly for a modest crowd.** Seven copies of the example, which is 42 snakes,
   with `--sun 60:00` took 8 minutes and 1.5 GB, and made a 394 MB SVG. At that rate 405:39 would
   take about 10 GB, though that wasn't run. Should the command warn first?
4. **A crowd's first groan is very faint.** `c` over 300 lines of `g`, each indented by four, opens
   at 65 dB below full scale, and 52 dB below its chord. Should an opening have a least level?
5. **The earliest time that's told may be refused too.** For `c` and 4,000 `=`, both `--sun 3:30`
   and `--sun 410:00` say "426:47 or later", and `--sun 426:47` is too long for a WAV. Each exits
   with 1 and writes nothing. Should such a den be called too long at once?
6. **Only the last `--sun` is read.** `--sun bad --sun 4:00` plays at 4:00, and exits with 0. Should
   the first be a wrong option?

## 2027-01-07, at 96c5e2e (where the last review didn't look)
No bug was found. The sound was measured, and not listened to. The six questions above still stand.

### What was tried
- 210 random dens, played by this program and by a build from before `--sun` (9825051). The story,
  the WAV and the SVG were the same, byte for byte.
- 450 dens with the widest leaps, long holds and rests, half of them with the earliest `--sun`. Each
  of their 242,000 notes had a stitch with its middle uncovered. Every rest was at least 2.8 times
  as long as any needle hole, and every red thread showed in part. Six samplers were looked at in a
  browser, three of them with a late waker in a high lane, and every head was clear of the cliff.
- All 26 heads as a lone basking snake. A one-beat rest was 5 to 18 dB softer than the notes beside
  it, and no pitch lost as much as 1 dB in mono.
- Every length that a WAV can have, by calculation. No header spells a snake, so an old WAV is never
  taken for a den.
- 21 odd names for each output, such as `my.den/`, `nodir/../my.den` and ways through /proc and
  /dev. The den was always kept. Names that are very long or not UTF-8, default outputs that are
  links, a deleted working folder, and a terminal, a socket and non-blocking pipes as its streams.
- A den that's cut short, edited during the run, or joined to others. A WAV and an SVG given as dens.
- The largest pieces: 1,002 snakes, a tune of 3,455 beats, and the longest wait for one snake and
  for 120. Each finished within four minutes, with the sound thrown away.

### For the owner to decide
1. **A waiting crowd costs about six times as much, where README.md says four.** `c` over 120 lines
   of `d`, each indented by 9,490, made a 3.6 GB SVG and took 12 GB of memory. With one `d` it was
   623 MB and 2 GB, as README.md says. Someone who allows 8 GB would run out. Should the figure be
   raised, or the cost cut?
2. **A long piece's sampler can't be read as a browser opens it.** All of it is fitted to the window.
   At 1,600 pixels wide, each of Mary's basking stitches is one pixel, and with `--sun 60:00` the
   whole cloth is 21 pixels high. Chromium hadn't drawn the 1,002 snakes after 110 seconds. Should a
   long sampler open at a readable size, and scroll?
3. **One snake ahead of a unison gets round the softened opening.** Take `c`, and then `CD`, `CE.`,
   `CG..`, `CA...` and `Cc....`, each indented by one. The second slow beat is as loud as the last
   before the chord, and the music then falls by 11 dB. Also, twelve lines of `G,` with `--sun 0:30`
   bask 3 dB louder than their chord. NOTES.md allows both. Do they swell enough for rule 5?
4. **A den that takes an output's name during the run is overwritten.** Start
   `tmp/main my.den --svg out.svg` with Mary in my.den, and a second later run `mv my.den out.svg`.
   The sampler replaces the den, and the command exits with 0. It's an unlikely slip, but rule 6
   says "never", and a run can take minutes. Should that den be kept too?
5. **The red thread from a held note can be mostly hidden.** For `c-------` over `c` indented by
   four, 17 of its 25 stitches lie under the bodies, so it seems to run from the woken snake's own
   side to its tail. Should it show which note did the waking?
