# Notes

## Open questions about the spec

- **When is straddling a cut awkward?** Here, when the subtitle starts fewer than `cut_margin_frames` before the cut, or ends fewer than that after it. Starting or ending on the cut is fine, and so is running well across it.
- **Who sets the allowed distance?** The language lead does, and a translator may ask for less. It limits a subtitle's start and its end separately, so a subtitle can be stretched as well as moved.
- **May words move from one subtitle to the next?** Not here, since they would drift from the speech. So the words that shouldn't end a line are looked for only at the breaks inside a subtitle, and not at its end.
- **What is a word in Chinese, Japanese or Thai?** Here words are whatever stands between spaces and line breaks. Breaking anywhere else could split a word, so an overlong line with no spaces goes to a person.
- **Do subtitles have markup, such as `<i>`?** They're taken as plain text, so tags would count as characters.

## Rules that must always hold

1. A repair never adds, removes or reorders my words.
2. A repair never puts two subtitles on screen together that weren't before.
3. A repair never moves a start or an end by more than the allowed distance, and times stay whole frames.
4. A file that already passes comes back unchanged.
5. Whatever is still wrong after a repair is reported to me.
6. Only a language's leads, or an admin, can change its rules.
7. Nobody else can read or delete my files.

## Other rules that a user would notice
