test "every kind of tag is stripped, in any case, and is never split into words" {
  tag = each(
    "<i>",
    "</I>",
    "<B>",
    "</b>",
    "<u>",
    "</U>",
    "<font>",
    "</FONT>",
    "<font >",
    "<Font  face=\"é\t<i\">",
    `{\}`,
    `{\fnComic Sans<i>}`,
  )

  markup = each(Markup.all)
  expect strip("{tag}é{tag}>\n}{tag}", markup) == "é>\n}"
  expect words(" a{tag}b {tag}\n", markup) == ["a{tag}b", tag]
}

test "anything else is text" {
  text = each(
    "<Whispering>",
    "<i >",
    "< i>",
    "<i",
    "<\u{200b}i>",
    "<İ>",
    "<fonts>",
    "<font\ta>",
    "</font a>",
    "<font a\nb>",
    "<font a}",
    `{an8}`,
    `{\an8>`,
    "\{\\an8\r\n}",
  )

  expect strip(text, :common) == text and words(text, :common) == text.words().list()
}

test "a tag that isn't closed doesn't hide one that is" {
  expect strip(`{\a <i>b`, each(Markup.all)) == `{\a b`
  expect strip("<font a\n<i>b", each(Markup.all)) == "<font a\nb"
}

test "in WebVTT, anything up to the first > on its line is a tag" {
  tag = each("<c.yellow>", "</c>", "<v Ann Lee>", "<00:01.500>", "<>", "< a <i>", "<v A&amp;B>")
  expect strip("{tag}é>{tag}", :webvtt) == "é>"
  expect words("a{tag}b {tag}", :webvtt) == ["a{tag}b", tag]
  expect strip("a < b\nc > d", :webvtt) == "a < b\nc > d"
}

test "only WebVTT has escapes" {
  text = "&amp;&lt;&gt;&nbsp;&lrm;&rlm;"
  expect strip(text, :webvtt) == "&<>\u{a0}\u{200e}\u{200f}"
  expect strip(text, :common) == text
}

test "an escape is read once, and never makes a tag" {
  expect strip("&lt;i&gt; &lt;b> &amp;lt;", :webvtt) == "<i> <b> &lt;"
  expect strip("&am<i>p; &AMP; &#38; &amp &", :webvtt) == "&amp; &AMP; &#38; &amp &"
}

test "a voice starts a word even behind tags and invisible marks, but only in WebVTT" {
  front = each("", "<i>", "</v><c.a>", "&lrm;", "\u{202b}<b>")
  word = front + each("<v Ann>", "<v.loud Ann Lee>", "<v\tAnn>", "<v>") + each("", "Hi")
  expect starts_with_voice(word, :webvtt) and not starts_with_voice(word, :common)
}

test "nothing else is a voice at the start of a word" {
  word =
    each("a<v Ann>", "&amp;<v Ann>", "<video>", "<V Ann>", "</v>", "<v", "&lt;v.a>", "<c <v Ann>")
  expect not starts_with_voice(word, :webvtt)
}
