# Reviews

## 2027-01-08, at 1f6a91f

Two bugs were found, both small. No panic, lost data or access to another member's files was seen.

Unless it's said otherwise, the style has 17 characters a second, two lines of 42, a least gap of 2, a cut margin of 12, a distance of 12, the listed words "the" and "to", and `snap_frames` 3. Files have 25 frames a second and no cuts. A text without times is a file's only subtitle, at 100–300, and `\n` is a line break.

### Bug 1: A rebreak parts a song's ♪ from its word

- **Input:** `♪ We walked all the way back to our houses ♪\n♪ And the very last train had gone by ♪`
- **Right answer:** the text stays, and goes to a person with `line_too_long`. NOTES.md says that a mark that's set off by a space stays with its word, and no such layout fits. The same text with `«` and `»` does go to a person.
- **What it did:** `repaired`, as `♪ We walked all the way back to our houses\n♪ ♪ And the very last train had gone by ♪`. It does the same with `#`, which marks songs too.

An opening note is parted as well. `♪ We walked all the way ♪\n♪ Back to the old\nstation house ♪` becomes `♪ We walked all the way ♪ ♪\nBack to the old station house ♪`, though a break between the two notes fits.

### Bug 2: A snap narrows a gap that the repair opened, and widens an overlap that it reduced

README.md says that a snap is left out if it would "make or widen an overlap, narrow a gap to less than the least gap", or "bring back an overlap or a small gap that the repair removed". So in each case the right answer is the times that `snap_frames` 0 gives.

| Input | Right answer | What it did |
|-|-|-|
| 0–200 `A sign`, 150–200 `Hi.` and 200–300 `Yes.`, with a cut at 202 | 0–200, 150–200 and 202–300 | Ended the sign at 202, so its gap before `Yes.` went from 2 back to 0 |
| 0–36 `Much too fast to be read` and 25–100 `Yes.`, with a cut at 37 | 0–36 and 37–100 | Ended the first at 37, so the gap went from 1 to 0 |
| 100–240 `Hi.` and 200–300 `Yes.`, with cuts at 205 and 243 | 100–240 and 205–300 | Ended the first at 243, so the overlap went from 35 frames to 38 |

None is worse than what was submitted, so the proved rules hold, and each file goes to a person either way. If the owner wants snaps judged only against the submitted times, it's README.md's rule that is wrong.

### For the owner to decide

Each of these was seen, and follows README.md or NOTES.md, but could hurt a user.

1. **Speakers that aren't recognized are run together, and the file is called `repaired`.** `>> Are you\ncoming tonight?\n>> No.` becomes one line, and so does the same text with `John:` and `Mary:`, or `[Ann]` and `[Bob]`. The second speaker is also left in the middle of a rebroken line in each of these:
   - `Are you coming tonight? -No, I'm staying at home.`, or a text with a no-break space after that dash
   - `- [door slams] - Who is there at this time of night?`
   - WebVTT's `<v Ann>Are you coming with us tonight?</v><v Bob>No, I am not coming.</v>`
2. **A download's starts can go out of order by milliseconds, which WebVTT forbids.** Send `WEBVTT\n\n00:04.015 --> 00:12.000\nA sign\n\n00:04.080 --> 00:06.080\nMuch too fast to be read in time!!\n` with a cut at 150. The second start becomes `00:00:04.000`, before the first's `00:04.015`.
3. **A repair can make the flicker that snapping is meant to remove.** Subtitles at 100–200 and 200–300, with a cut at 200, are `repaired` by starting the second two frames after the cut. A near miss also stays, unreported, in a file that otherwise passes, and at the second start of 100–198 and 202–300.
4. **A file can pass with an overlap of less than a frame.** With a least gap of 0, an SRT subtitle that ends at `00:00:02,019` and one that starts at `00:00:01,980` get `passed`.
5. **A report doesn't say that the search reached its limit.** At a distance of 60, take 100–400 `A sign`, 200–240 `Hi.` and 300–500 `Yes.`, repeated every 1,000 frames, 60 times. `Yes.` is moved out from under the sign 34 times, and left there the last 26.
6. **A retry gets 201 and the whole report after the file has been deleted,** under the same `idempotency-key`. Its id then gets 404.
7. **Some scripts are served poorly.** Two runs of 22 Japanese characters with a full-width space between go to a person, to lose a character, though a break would do. A Hebrew line that's wrapped in U+202B and U+202C is `repaired` with no opening mark on its second line.
8. **Anyone can join, and use up the memory.** Eight files of 4 MB at once took the server to about 500 MB, and none was held off.

### What else was tried, and was right

- **Times:** 6,225 drawn SRT scenes at 1 to 999.999 frames a second, with and without snaps, against a separately written model of the faults, the repairs and the download's bytes. A bounded search found no better times at distances up to 4. In 245 crowded files of 300 subtitles, at distances up to 60, none gained a fault or lost time that it needed.
- **Texts:** about 2 million drawn from tags, unclosed tags, escapes, marks and control characters. No tag was broken or made, passages were grouped rightly, and every download read back as its report.
- **Files:** empty, cut short, doubled, joined, one format inside the other, odd line endings, and times and numbers at and past their limits.
- **Size:** 26 large or crowded files, with up to 10,000 subtitles, 4 MiB or 2 million cuts. The slowest took 4.1 s, and memory peaked at about 220 MB.
- **The service:** strangers, another member, an admin, a lead's name taken again, eight retries at once, a race for the last of the 1,000 files, paging, a kill while busy, and getting an admin back. Its data can be reached through a link. It refuses to start on a table that's cut short, or on data that's in use.

## 2027-01-08, second review, at 6f6fc35

This one looked where the first didn't, with the same style and conventions. It found one bug in README.md's commands and three small ones in the server. No panic, loss of stored data or leak was seen.

### Bug 3: README.md's commands garble an SRT that isn't UTF-8, and it's called `passed`

- **Input:** `1\n00:00:04,000 --> 00:00:08,000\nDéjà vu, garçon.\n`, saved as reel1.srt in Windows-1252, as many SRT files are. Run README.md's commands that take a file "from disk to the service and back".
- **Right answer:** a refusal, or the same words. NOTES.md's rule 12 says that a passing file comes back byte for byte, and README.md never says that the file on disk has to be UTF-8.
- **What it did:** printed `[]`, and wrote a download with U+FFFD in place of é, à and ç. `Привет, как дела?` in Windows-1251 lost every letter.

The letters are lost in the `jq` command, before the request is sent. The server does refuse a body that isn't UTF-8, and reel1.srt is untouched.

### Bug 4: After a speaker who is cut off, the next one's dash can be left behind

- **Input:** `- I was only going to say– - No, you were not going.`, with an en dash after "say".
- **Right answer:** a break before `- No`, as there is after `say—` or `say--`. README.md says that a sentence may end by being cut off, and that each new speaker starts a line.
- **What it did:** `repaired`, as `- I was only going to say– -\nNo, you were not going.` It does the same after `say-`, `say―` (U+2015), `say —` and `say --`.

### Bug 5: A listed word is missed after an opening mark that has no space before it

- **Input:** `Il parle d'«un\nami».`, with "un" listed. Or `He told us:"The\ntrain is here."`
- **Right answer:** `repaired`, as one line. NOTES.md says that a listed word "matches after an opening mark", and `He told us: "The\ntrain is here."` is repaired.
- **What it did:** `passed`.

It's also missed after some long dashes. `Wait―the\ntrain is here.` (U+2015) passes, and so does that text with an en dash, though with an em dash it's repaired.

### Bug 6: An invisible mark on a line of its own sends dialogue to be shortened

- **Input:** `\u202b\n- Yes.\n- No.`, where `\u202b` is a mark of direction. U+200B and WebVTT's `&lrm;` do the same.
- **Right answer:** `repaired`, in two lines, as it is without the mark or with `<i>` in its place. NOTES.md says that no rule takes any notice of a character that can't be seen.
- **What it did:** `needs_a_person`, with `too_many_lines` and one character to lose.

### More inputs like bug 1's

`Il nous a demandé plus de 500 € pour réparer notre voiture.` is `repaired` with a break between `500` and `€`, though `500 %` stays together. `Nach dem alten Gesetz gilt § 218 auch in diesem Fall hier.` is broken after `§`.

### For the owner to decide

Each of these was seen, and follows README.md or NOTES.md, but could hurt a user.

9. **A short line can be squeezed to a flash, since `min_duration_frames` is 0 by default.** Take 0–25 `Much too fast to be read!`, 27–55 `No.` and 57–70 `Much too fast to be read`. It's `repaired` with `No.` at 39–44, a fifth of a second.
10. **An awkward start can be made more awkward.** Take 0–26 `Much too fast to be read` and 28–100 `Yes.`, with cuts at 39 and 41. `Yes.` goes from 11 frames before the cut to 1. It's still reported.
11. **A WebVTT subtitle's inner times can end up outside it, which WebVTT forbids.** Send `WEBVTT\n\n00:01.000 --> 00:04.400\nHi.\n\n00:04.000 --> 00:08.000\nWe <00:04.200>walked <00:07.900>home.\n` with a cut at 195. It's `repaired`, with the second subtitle from 4.480 to 7.800.
12. **WebVTT's ruby readings count as part of the line.** With lines of 13, `東京の大学に行きます` passes, but with readings in `<rt>` it goes to a person to be shortened. A line can also be broken inside a reading that has spaces.
13. **More speakers are run together, as in item 1.** `JOHN: Are you\ncoming?\nMARY (sighs): No.` becomes one line. So it does with `McCOY:`, or a no-break space after `MARY:`, and so does `♪ - Are you\ncoming? ♪\n♪ - No. ♪`.
14. **A retry can show a style with no `snap_frames`.** A file that was submitted before that field was added, and is retried afterward under the same `idempotency-key`, gets its first reply.

### What else was tried, and was right

- **Upgrades:** data that was written by the builds at 7d43550 and 0404632, alone and in turn, with 4 MB files, and with six kills in the new build's first half second. Reports, downloads, leads, sessions and the list's order were kept, and stored styles showed `snap_frames` 0. The build at 0404632 then refuses to start, and loses nothing.
- **Requests:** misspelled, repeated and null fields, odd numbers, half a surrogate pair, a list of 2,000 words, leads with odd names, another member's `next`, a token after logging out, and one `idempotency-key` with another body, route or member.
- **Excess:** in 874 drawn scenes that were too fast, cutting `excess_characters` always left nothing to shorten, and cutting one fewer from each always left a problem.
- **Size:** 15 files of 4 MB, made of tiny words, unclosed tags, accents or flags. The slowest took 6.4 s, and memory peaked at about 250 MB. Reports of 17 MB came back whole, and could be fetched after a kill.
- **Things at once:** a style changed during a repair, a file deleted while it's fetched, and an account with 994 files closed during a submission and just before a kill. Its texts were gone from the disk within a minute of the restart.
