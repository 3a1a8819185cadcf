# Subtitle Style Repair

This HTTP service checks subtitles against each language's rules for reading speed, line length and timing. A translator sends it an SRT or WebVTT file. It repairs what it can with new line breaks and small shifts in time, and never changes a word. It then lists what's left for a person, and gives the file back repaired.

**Run it only on a trusted network.** Anyone who can reach it may join as a translator, store over 10 GB, and submit enough large files at once to use up its memory.

## Repairing an SRT file

You need `stet`, `curl` 7.82 or later, `jq`, and a shell such as bash.

**1. Start the service** from the top of the checkout.

```sh
stet build
ADMIN_NAME=boss ADMIN_PASSWORD='a long password' tmp/main
```

It listens on 127.0.0.1:8080 and keeps its data in data/. Set `HOST`, `PORT` or `DATA` to change those. It runs until you press Ctrl-C, so take the other steps in a second terminal. They write three small files in its folder.

**2. Store a style,** which is a language's rules. Here the admin stores one for English.

```sh
api=127.0.0.1:8080
boss=$(curl -s $api/login --json '{"name": "boss", "password": "a long password"}' | jq -r .token)
curl -s -X PUT $api/languages/en --oauth2-bearer $boss --json '{
  "max_characters_per_second": 17, "max_line_length": 32, "min_duration_frames": 20,
  "min_gap_frames": 2, "cut_margin_frames": 12, "max_shift_frames": 6,
  "no_break_after": ["a", "the", "to"]}' | jq .
```

The reply is the stored style. Do set `min_duration_frames`, which is the least time that a subtitle stays up. It's 0 if you leave it out, and then a short line such as "No." can be squeezed to a flash, to give its neighbors more time.

**3. Join as a translator, and send a file.** `cuts` lists the frames where the picture cuts, and may be empty.

```sh
cat > reel1.srt <<'EOF'
1
00:00:04,000 --> 00:00:07,000
We walked all the way to the
old station.

2
00:00:07,000 --> 00:00:08,000
And the very last train had gone.
EOF

ann=$(curl -s $api/join --json '{"name": "ann", "password": "another long one"}' | jq -r .token)
jq -n --rawfile srt reel1.srt \
  '{title: "Reel 1", language: "en", frame_rate: 25, cuts: [], srt: $srt}' |
  curl -s $api/files --oauth2-bearer $ann --json @- > reply.json
```

**4. See what's left for a person.**

```sh
jq -c '.message // (.report | .outcome, .problems[], .passages_to_shorten[].subtitles[])' reply.json
```

```text
"needs_a_person"
{"index":1,"faults":["too_fast"],"time":"00:00:06,840"}
{"index":1,"text":"And the very last\ntrain had gone.","excess_characters":10}
```

The second subtitle, whose index is 1, is still too fast to read. Someone has to shorten it by at least ten characters. If the file had been refused, you would see the reason here instead.

**5. Download the repaired file.**

```sh
curl -sf $api/files/$(jq -r .id reply.json)/download --oauth2-bearer $ann -o reel1.repaired.srt
cat reel1.repaired.srt
```

```text
1
00:00:04,000 --> 00:00:06,760
We walked all the way
to the old station.

2
00:00:06,840 --> 00:00:08,240
And the very last
train had gone.
```

No line ends with "the" any more, and every line fits. The first subtitle ends earlier, which leaves a gap and lets the second stay up as long as the style allows.

### Sending your own file

Give your film's `frame_rate`. For WebVTT, write `vtt` in place of `srt`.

Save the file as UTF-8 first. If it's in another encoding, `jq` puts U+FFFD in place of each letter that it can't read, and the service refuses the file. This converts one from Windows-1252. Name the encoding that yours really has, such as `WINDOWS-1251` or `UTF-16`, since a wrong one gives wrong letters that the service can't notice.

```sh
iconv -f WINDOWS-1252 -t UTF-8 original.srt > reel1.srt
```

## What you can rely on

These are proved, whatever the file and the style:

- A repair keeps every word, in order. It moves no time further than the style allows, and never makes or widens an overlap.
- A file that passes is stored for download byte for byte as it was sent.
- The report lists every subtitle that was changed, and every fault that's left. That relies on code that finds tags, counts characters and recognizes the words that shouldn't end a line, which is only tested.
- Only you can fetch or delete your files, and only a language's leads or an admin can change its style. That trusts the library's sign-in and store.

These are only tested:

- The new times and line breaks are the best that the rules allow, except in a very crowded file.
- When a subtitle's lines are broken anew, each speaker starts a line, and a song's notes stay with their words. Some ways of marking a speaker [aren't recognized](#speakers), so look over any dialogue that was changed.
- Requests and files are read correctly, and replies are sent as they were made.
- Stored reports survive crashes and disk faults.

Every download is also read back before it's saved, to check that it has just the report's subtitles. [The last section](#whats-proved-and-whats-tested) gives all of this in full. To run the checks, use `stet prove --thorough` and `stet test --thorough --scripts`.

## Other jobs

These go on from the example above.

### Sending a list in frames

In place of a file, you can send subtitles that are timed in frames. The report then has the repaired list, and there's no download.

```sh
curl -s $api/files --oauth2-bearer $ann --json '{
  "title": "Reel 1", "language": "en", "frame_rate": 23.976, "cuts": [102],
  "subtitles": [
    {"start": 100, "end": 160, "text": "We walked all the way to the\nold station."},
    {"start": 160, "end": 190, "text": "And the very last train had gone."}]}' | jq .report
```

The first subtitle now starts on the cut and breaks after "way". The second moves along to leave a gap, and stays up as long as it may, but still has to lose nine characters.

### Appointing a lead

A lead can store their own language's style. Here Lea joins, and the admin makes her a lead for English.

```sh
lea=$(curl -s $api/join --json '{"name": "lea", "password": "a third long one"}' | jq -r .token)
curl -s -X PUT $api/leads/en/lea --oauth2-bearer $boss
```

### Getting an admin back

The last admin can close their own account. To get an admin back, restart the service on the same data with `ADMIN_PASSWORD` and a new `ADMIN_NAME`. It has to be a name that no member has, and that has never been given as `ADMIN_NAME`, since each works only once.

## Requests and replies

| Route | Who | What it does |
|-|-|-|
| `POST /join`, `POST /login` | Anyone | Returns a bearer token |
| `POST /logout`, `DELETE /me` | A member | Ends the session, or closes the account |
| `GET /leads` | An admin | Lists the language leads |
| `PUT`, `DELETE /leads/:language/:name` | An admin | Appoints or dismisses one |
| `GET /languages`, `GET /languages/:language` | A member | Lists the languages, or shows a style |
| `PUT /languages/:language` | Its leads, or an admin | Stores its style |
| `POST /files` | A member | Checks and repairs a file, and stores the report |
| `GET /files?from=&limit=` | A member | Lists their files, newest first. Pass `next` as `from` for more |
| `GET`, `DELETE /files/:id` | Its translator | Shows the report, or deletes it and the download |
| `GET /files/:id/download` | Its translator | Returns the repaired SRT or WebVTT file |
| `GET /healthz` | Anyone | Says that the service is up |

### A style

| Field | Meaning | Fault |
|-|-|-|
| `max_characters_per_second` | Reading speed, 1 to 100 | `too_fast` |
| `min_duration_frames` | The least time on screen, 0 by default | `too_brief` |
| `max_line_length` | Characters in a line, up to 200 | `line_too_long` |
| `max_lines` | Up to 4, and 2 by default | `too_many_lines` |
| `no_break_after` | Up to 2,000 words that shouldn't end a line | `bad_line_ending` |
| `min_gap_frames` | The least gap, in blank frames, before the next subtitle | `gap_too_small`, `overlaps_next` |
| `cut_margin_frames` | Frames needed on each side of a cut that a subtitle runs across. Starting or ending on the cut is fine | `starts_just_before_cut`, `ends_just_after_cut` |
| `max_shift_frames` | The allowed distance that a start or an end may move, up to 60 | |
| `snap_frames` | A time that misses a cut by this many frames or fewer is put on it. Up to 12, and 0 by default | |

### A file

A file has exactly one of `subtitles`, `srt` and `vtt`. Subtitles are listed in the order that they start. Each is shown from frame `start` up to, but not including, frame `end`. A cut is the first frame of the new shot. A file may have its own `max_shift_frames`, up to the style's, and 0 leaves every time alone.

A file can have 10,000 subtitles of up to 2,000 bytes, and 4 MiB in all. A member can keep 1,000 files. A feature film takes well under a second, and the largest file with the largest distance takes a few seconds and 200 to 250 MB.

### A report

| Field | Meaning |
|-|-|
| `outcome` | `passed` (nothing was wrong), `repaired` (nothing is now) or `needs_a_person` |
| `subtitles` | The whole file with the repairs made, ready to submit again |
| `repairs` | Each changed subtitle's `index` (from 0), `before`, `after` and the faults that were `fixed` |
| `problems` | The `index` and `faults` of each subtitle that still breaks a rule. For SRT and WebVTT, also its `time`, which is its start as the download writes it |
| `passages_to_shorten` | Runs of subtitles that are still too fast or don't fit. Each has to lose at least its `excess_characters` |

### SRT and WebVTT

`srt` or `vtt` holds a file's whole text. It may start with a byte-order mark, and its lines end in LF or CR LF. Blank lines part its blocks. A line of only spaces or tabs is blank, except within a WebVTT subtitle, where it's text.

A subtitle's block has an optional line for its number or name, a time line, and any lines of text, which the report joins by LF. A time line is two times with ` --> ` between, perhaps followed by a space or tab and any settings. A time is like `01:02:03,456` or `01:02:03.456`, with hours of any length or none. WebVTT begins with a block whose first word is `WEBVTT`, and may have others without times whose first word is `NOTE`, `STYLE` or `REGION`.

Anything else gets 400 `bad_file`, including `-->` outside a time line, and a subtitle that's out of order, beyond a limit, or lasts no frames. The message begins like `line 7:`. It points into the first bad block, at the time line or stray `-->` that's at fault, or else at its first line.

A file that has U+FFFD anywhere, even in a `NOTE`, has lost a character, and gets `bad_file` ahead of any of those. The message points at the first such line, and says to save the file as UTF-8. If the U+FFFD is in the file on disk, type the letter again. A list of `subtitles` may have U+FFFD.

A time becomes the nearest frame, a half going up, at `frame_rate` exactly as given. Every rule judges frames.

### A download

The download is the repaired file, whatever the outcome, as UTF-8 `application/x-subrip` or `text/vtt`. A file that was sent as `subtitles` gets 409 `no_source`.

Only moved times and rebroken texts are rewritten, and all else stays byte for byte. A rebroken text's breaks copy its time line's line ending. A moved time keeps its comma or full stop, and gets hours of at least two digits. It's the millisecond nearest its frame, a half going up. But a moved start is never before an unmoved end on the same frame, nor a moved end after an unmoved start on the same frame.

## How times and lines are repaired

NOTES.md has the finer rules and their limits.

### Snapping to a cut

Once a repair's times have been chosen, a start that's 1 to `snap_frames` frames after a cut goes back to it, and an end that's that close before a cut goes on to it. The nearest cut is taken, a time that's on a cut stays, and nothing else moves. So with `snap_frames` at 3 and cuts at 100 and 203, a subtitle at 102–200 becomes 100–203.

Just missing a cut isn't a fault, so it's never in `problems` or `fixed`, and a file that passes isn't snapped. In any other file, every subtitle may be. A snapped one is listed in `repairs`, and the rest of the report and the download go by its snapped times.

A snap is left out if it would:

- Take a time further than the allowed distance from where it was submitted.
- Put subtitles out of order.
- Make any two subtitles, neighbors or not, share more frames, or narrow their gap to less than the least gap. That's judged against the repair's chosen times as well as the submitted ones.

All starts are snapped before any end, each in the file's order. So if an end and the next start both just miss one cut, and there's room for only one, the start gets the cut.

Whatever `snap_frames` is, a repair leaves a start on its cut if that's just as good in every other way. With a cut at 200 and a least gap of 2, subtitles at 100–200 and 200–300 become 100–198 and 200–300. If the first has no frame to spare, the second still moves to 202, since that moves least.

### Tags

A tag is `<i>`, `<b>`, `<u>`, `<font>`, `<font …>`, `</i>`, `</b>`, `</u>` or `</font>`, in any case, or `{\…}`, such as `{\an8}`. It ends at its first `>` or `}` respectively, which must be on the same line. Anything else, such as `<Whispering>`, is text.

In WebVTT only, anything from `<` to the first `>` on its line is also a tag. There `&amp;`, `&lt;`, `&gt;`, `&nbsp;`, `&lrm;` and `&rlm;` are kept as written, but every rule takes them as the characters that they stand for. They never make a tag.

A tag is kept in its place. It counts toward no length or reading speed, even if it has spaces, and hides no speaker, mark or listed word. Tags needn't be paired, and none is added, so a pair may end up on different lines.

### Speakers

When a subtitle is rebroken, each new speaker starts a line. If the lines then don't fit, its text is left as it was. Speakers never make a passing subtitle fail, so two can stay on one short line. A new speaker is:

- A line that starts with a dash, or a dash after a sentence on such a line.
- On any other line, a dash that stands alone between plain spaces or tabs, follows a sentence, and has a word after it on that line, as in `Coming? - No.` No other dash is moved to the start of a line.
- A line that starts with a label, such as `JOHN:` or `MAN 2:`. That's one to three words, the last ending in `:`, which between them have a capital letter and no small one. So `WARNING:` is taken for a speaker too. In the middle of a line a label is ordinary words, which a rebreak may bring to the start of one. A line may be broken inside a label or after it.
- In WebVTT, a voice at the start of a word, such as `<v Ann>` or `<v.loud Ann>`. One that comes just after a speaker's dash, as in `- <v Ann>No.`, is that same speaker.

A sentence may end with any script's mark, with a semicolon, which is how Greek asks, or by being cut off. Any dash or hyphen does that, whether it ends a word, as in `but-`, or stands alone after it, as in `but —`. A speaker's own opening dash doesn't. Closing quotation marks or brackets may follow. Only the marks are read, so the aside in `Bring pens, etc. - all of them` is taken for a second speaker, and so is the first dash in `What? -- - No.`

Any other speaker is missed. A rebreak may then run two speakers together, and the file is still called `repaired`. These are missed:

- A speaker who is marked in another way, such as `>>` or `[Ann]`.
- A name with a small letter, as in `John:`, `McCOY:` and `MARY (sighs):`, or in a script without capitals.
- A label with no plain space after it, as in `JOHN:Hi`, or with a no-break space there.
- On a line that doesn't start with a dash, a dash that ends the line, or is joined to its word, as in `Coming? -No.`, even by a no-break space.
- A dash that follows no sentence, such as the second in `- [door slams] - Who's there?`
- A voice in the middle of a word, as in `Coming?</v><v Bob>No.`

### Songs and signs

A note is a word made only of `♪`, `♫` or `#`, apart from tags and invisible marks. When a subtitle is rebroken:

- A note, or a `§` or currency sign on its own, stays with the words on both sides of it on its line. A line may still be broken between two notes, or beside a sign where a new speaker begins.
- A line that starts with a note, and has a word after it, is never joined to the one above. Like a speaker's, it can take in tags that stood alone there.

If the lines then don't fit, the text is left as it was. None of this makes a passing subtitle fail. These are the limits:

- Other symbols, such as `♬`, `🎵` and `*`, aren't notes. Nor is one that's joined to anything else, as in `♪We`, `♪,` or `-♪`, or by a no-break space. A line that starts with one of those may be joined to the one above, unless it starts a speaker.
- Any `#` on its own is a note, even in `# 1`.
- A note or a sign holds only the words on its own line. A note that's alone on a line may join the one above or below, and a line with no opening note may be joined to a song above it.
- A sign with punctuation is held just on the other side, as in `500 €.` and `(§ 218)`. Other units and signs can be parted from their numbers, as in `500 EUR`, `US$ 500` and `10 km`.
- A note doesn't end a sentence, so the dash in `♪ Oh ♪ - Stop!` isn't taken for a speaker's.
- If a WebVTT voice could only start a line by parting a note from a word, as in `♪ Oh ♪ <v Bob>Stop!`, the text is left as it was. One just after a line's opening note, as in `♪ <v Bob>Oh ♪`, stays there.

## What's proved, and what's tested

### The repair

These are proved of every report that the repair returns, for any file and style. src/promises.stet and src/repair.stet have their exact terms.

- Each subtitle keeps the same words in the same order.
- No start or end moves further than the allowed distance, and the subtitles stay in order.
- No two subtitles overlap unless they did before, or share more frames than they did, whether or not they're neighbors.
- Any two that didn't overlap keep the least gap, or the gap that they had if that's smaller, whether or not they're neighbors.
- The repairs list exactly the subtitles that changed, each as it was and as it is.
- A file that passes comes back unchanged.
- The problems list exactly the subtitles that still break a rule, and name exactly their faults.
- The passages to shorten list exactly the subtitles that are still too fast or don't fit, each with its repaired text.

The last three rely on the code that finds tags and escapes, counts characters and recognizes listed words, which is only tested. That no line is broken inside a tag, and no tag is made out of text, is checked on every rebreak, by the same code for finding tags.

Snapping comes after the repair has chosen its times. It's proved only to take a chosen start back, or a chosen end on, to the nearest cut, and by `snap_frames` or fewer. So a snap never shortens a subtitle or takes a time off a cut, though the choice before it may do either. At 0, nothing is snapped.

The proofs about overlaps and gaps hold after snapping, against the chosen times as well as the submitted ones. So a snap never widens an overlap that the repair left, or narrows any gap to less than the least gap.

A repair that changed nothing could meet all of these, so these are tested:

- **The times are the best,** before they're snapped. On drawn scenes of up to six subtitles, with distances of up to three frames, they're compared with every other timing, whether or not a fault has to stay. That includes keeping starts on their cuts in a tie. A very crowded file may get poorer times, as NOTES.md says.
- **New times make nothing worse.** On longer drawn scenes, including some that are that crowded, they break no rule that was kept, and take no time from a subtitle or a gap that's short of it.
- **Every snap that's allowed is made,** starts first, and none adds to the `problems`. Drawn scenes with many cuts are compared with a slow model, and with their repairs without snaps.
- **The line breaks are the best,** with each speaker on their own lines, marks beside their words, and no break at a no-break space. On short drawn texts, dialogue and songs, they're compared with every other layout.
- **A note keeps the words beside it,** and a line that it starts, in drawn texts with speakers, voices, tags and marks.
- **Invisible characters in a word make no difference,** and listed words are found in any case, with marks and spaces around them. NOTES.md gives the limits of both.
- **Tags around words change nothing.** Drawn files get the same times, faults, excess and line breaks with them as without, apart from voices. In WebVTT they get the same with escapes as with the characters.
- **The report's other details are right.** Those are the faults that a repair says it `fixed`, where each passage starts and ends, and how many characters its subtitles have to lose.

### SRT and WebVTT files

These are proved of every download as it's saved. src/rewrite.stet and src/reviews.stet have their exact terms.

- Neither it nor the file that was sent has U+FFFD.
- A file that passes is saved byte for byte as it was sent.
- Each time that's read becomes the nearest frame.
- No two subtitles overlap in the download, even by a millisecond, unless they did in the file.

The repair's other promises about times hold in frames, and not to the millisecond. So two subtitles that start on one frame can be out of order in the download, though WebVTT forbids that.

Every download is checked by reading it again, and is saved only if it has exactly the report's subtitles and the intended milliseconds. The proof about overlaps relies on that check. Both rely on the code that reads a file, which is only tested, as are these:

- **A download has just the repairs.** Drawn files, with all kinds of line endings, names, notes and ways to write a time, are compared byte for byte with a slow model's download.
- **A bad file is refused at the right line,** a good one isn't refused, and each problem has the right `time`.

### The service

These are proved, trusting the library's sign-in and store.

- Only `POST /files` saves a report, and it's the repair of the submitted subtitles, or those read from the file, with its cuts and frame rate. It uses the style that was stored for that language, and the distance that was asked for, which is never more than the style's. The reply that's made on saving it has that same report and style.
- The repair refuses a well-formed request only if its SRT or WebVTT can't be read, it's out of order, its language has no style, or it asks for too large a distance. The request can still be stopped by the check of its download, the limit of 1,000 files, a busy server or a failure to save.
- If a member gets a report, its style or a download by a file's id, it's their own stored one. Nobody else's files make any difference to those answers, even to a refusal.
- A stored file can be opened, added or deleted only on behalf of the member who submitted it. It's never edited, and its entry in the list comes and goes with its report.
- Only a language's leads or an admin can change its style, and only an admin can appoint a lead.

Those proofs begin once a request has been read, and end at the functions that make the replies. The rest is only tested:

- A request is read correctly, and each route sends what those functions make. Drawn files in several languages go through the whole server.
- A good request does get its report saved, and its translator can then fetch it.
- The other routes, such as the list of files, tell nobody about anyone else's. How long a reply takes isn't compared.
- A repaired file can be submitted again, and a retry gets its first reply even if the style has changed.
- Closing an account deletes its files and appointments, and a restart can add a new admin.
- Reports survive crashes, disk faults and requests that race. The largest file, as a list and as WebVTT, and a very crowded one go through the built server.

The limit of 1,000 files is checked on every change.
