# Notes

## Rules that must always hold

### Words and tags

1. A repair never adds, removes or reorders my words.
2. A repair never breaks a line inside a tag, or makes a tag out of what was text.
3. Putting tags around my words changes no time, fault, excess or choice of line break, except that a WebVTT voice begins a new speaker, and that rule 2 comes first.
4. A repair never parts a note from a word that was beside it on its line, unless that's another note.

### Times

5. A repair never moves a start or an end by more than the allowed distance. Times stay whole frames, and subtitles stay in order.
6. A repair never makes or widens an overlap between any two subtitles, or narrows their gap to less than the least gap. Nor does a snap, judged against the times that the repair chose. My download has no new overlap even of a millisecond.
7. A snap only ever puts a time on a cut that it missed by `snap_frames` or fewer, so at 0 nothing is snapped. It never shortens my subtitle.

### Reports and downloads

8. The report that I'm sent and that's stored is the repair of my subtitles and cuts, under my language's style and with the distance that I asked for.
9. Whatever is still wrong after a repair is reported to me.
10. A file that already passes comes back unchanged, byte for byte. Any other download differs from what I sent only in the times and texts that the report changed.
11. An SRT or WebVTT file with U+FFFD in it is refused, and never saved, even if it's an old download.
12. If I send my download again, and it's within the limit of 4 MiB and rule 11, it reads as exactly the report's subtitles.

### Access

13. Only a language's leads, or an admin, can change its rules.
14. Nobody else can read, download or delete my files.

## Other rules that a user would notice

### Words, characters and lines

- Words are whatever stands between plain spaces, tabs and line breaks. A line isn't broken at a full-width, thin or zero-width space, so an overlong line of Chinese, Japanese or Thai may go to a person.
- A character is what a viewer sees as one, so a letter and its accent count once. One that can't be seen, such as a mark of direction or a soft hyphen, is kept, but takes no room or reading time, and hides no speaker, mark or listed word. For reading speed, whatever stands between two words counts as one character, even a line break.
- A line ends with LF or CR LF, and not with a lone CR or a Unicode line separator. Every space in it counts toward its length, even at its ends.
- A line with only an invisible mark still counts as a line. Unlike a line of tags, it's never joined to a speaker or a song below it, so it can send them to a person with `too_many_lines`.

### Listed words

- Words stay in their subtitle. So the words that shouldn't end a line are looked for only at the breaks inside a subtitle, and not at its end.
- A listed word matches in any case, including Turkish İ and I, and with a straight or a curly apostrophe. Accents count, so capitals that drop them, as in "ΑΠΟ", have to be listed too.
- It matches after any kind of space, an em dash, "--" or an ellipsis, and behind marks that follow one of those or start the line. It's missed after any other mark or dash that's joined to the word before, as in `d'«un`, `us:"The`, `Wait–the` (an en dash) and `Wait―the` (U+2015).
- It doesn't match at the end of "drive-in" or "jusqu'à", or with extra punctuation after it, so "to." may end a line.
- Fitting on the screen comes first, so a rebreak may end a line with a listed word if nothing else fits. That's then reported.

### New line breaks

- A subtitle whose lines pass, or can't be improved, keeps its text byte for byte. One that's rebroken gets single spaces between its words, and its tags keep the spaces inside them.
- An opening or closing mark that's set off by a space, such as a French "?" or "«", stays with its word, and so does "%". A straight quotation mark on its own stays with the words on both sides, unless a new speaker begins there.
- A line is never broken at a no-break space, or at a space that's next to one, except before a new speaker.
- Dashes in a row, as in "--", count as one dash when they show a new speaker.
- If a line that's wrapped in a pair of marks of direction is broken, each new line has only one of the pair.

### Tags and escapes

- A repair never joins what was apart, so a tag that stands alone, as in `Hello </i>`, keeps its space. That space takes room on the line, as it does beside an invisible mark. It moves a break or sends a subtitle to a person only if there's no room for it.
- A `<font` or `{\` that isn't closed, or in WebVTT any `<` that isn't, is never brought onto a line with a later `>` or `}` that would close it, even one that ends a tag. If nothing else fits, the subtitle goes to a person.
- A voice is a tag whose name is a small `v`, with or without a speaker's name. It's at the start of a word if only tags and invisible marks come before it there. One that stands alone begins a speaker too, and stays with the next word on its line.
- WebVTT's ruby readings count as text, and a line may be broken inside one that has spaces.
- WebVTT's times inside a subtitle are tags, which don't move with it. So they may end up outside it, though WebVTT forbids that.
- WebVTT's six escapes are read once, in small letters, and not across a tag. So `&amp;lt;` is four characters, and `&AMP;` and `&#38;` are five.

### New times

- The allowed distance limits a subtitle's start and its end separately, so a subtitle can be stretched as well as moved. It's measured from the submitted times, so a file that's submitted again with its repairs may move further.
- New times never break a timing rule that a subtitle kept, or take time from one that's already short of it. But a time that was awkwardly near a cut may move nearer, which doesn't count as making it worse.
- When not everything can be mended, the times leave the fewest overlaps, then the fewest other faults, then the least missing time, and then move least. So a subtitle that can't be given enough time still gets all that can be spared.
- Among timings that are otherwise equally good, one that moves the fewest starts off a cut is chosen, and only then the later. A start that goes from one cut to another isn't off a cut.
- A snap that's left out isn't made even in part, though the subtitle's other time may still snap.

### Overlaps and gaps

- Any two subtitles that share a frame are one overlap, even a sign and a line that isn't its neighbor. It's widened if they share more frames, which needn't be the same ones. So a line under a sign can slide off a cut, but it can't be stretched there, and goes to a person if it's too fast.
- Only a gap between neighbors is reported or opened up, so a line that's moved out from under a sign may start just as the sign ends.
- A small gap or an overlap is a fault of the earlier subtitle. If only the later one moves to mend it, it's listed as `fixed` only when the earlier one changed for another reason, such as a snap.

### Very crowded files

- The search for times has a limit for each file, since each sign that stays up over later lines multiplies the timings to compare. At a distance of 12 it covers about 1,600 lines under one sign at a time, or 64 under two. At 60 it covers 68 under one, counting those that start within the least gap and twice the distance of its end.
- Any overlap that stays may count as a sign, and so may a subtitle that would otherwise come too close to one beyond its neighbor. Other overlaps and small gaps don't, unless making room for a sign would pile other lines up.
- Past that limit, later lines are timed as if the sign ended where it did. Nothing is made worse, but an overlap or a fault that could have been mended may stay. The report lists it, and doesn't say that the limit was reached. The limit never matters to a file that some timing would make pass.

### SRT and WebVTT files

- A file may start with blank lines, even before `WEBVTT`, and may have no subtitles. A line of spaces is text in WebVTT only once its block's time line has gone by.
- A block that starts with `NOTE`, `STYLE` or `REGION` and has a time line next is a subtitle of that name. The `WEBVTT` block is never a subtitle.
- A file's order and overlaps are judged in frames, so two starts on one frame may come in either order, and an overlap of less than a frame may pass. The 2,000 bytes of a text are counted with its lines joined by LF.
- `bad_file` points at a block's first line if its text is too long or it's the 10,001st subtitle, unless its time line or a stray `-->` is at fault too.
- If a text of nothing but spaces is rebroken to nothing, the download has an empty line in its place.
- A moved time can gain hours and a space can become a line ending. So the download of a file that only just fitted in 4 MiB can outgrow it, and then gets 413 if it's sent again.

### Reports, styles and accounts

- A passage is a run of consecutive overlong subtitles with less than a second between them.
- A report keeps the style that it was made with. A later change of style alters neither it nor its download.
- A submission that's repeated within a day under the same `idempotency-key` isn't saved again. It gets the first reply, or 409 `already_done` if that was too large to keep. That's so even if the style has changed, an upgrade has added a field to it, or the file has been deleted, so that its id gets 404.
- Language tags ignore case, and pt-BR doesn't fall back to pt.
- When someone closes their account, the styles that they wrote stay.
