# Subtitle Style Repair

An HTTP service that checks subtitles against each language's reading and timing rules. It proposes new line breaks and small timing shifts that keep every word, and lists the passages that a person must shorten.
