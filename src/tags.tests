test "every kind of tag is stripped, in any case, and is never split into words" {
  tag = each(
    "<i>",
    "</I>",
    "<B>",
    "</b>",
    "<u>",
    "</U>",
    "<font>",
    "</FONT>",
    "<font >",
    "<Font  face=\"é\t<i\">",
    `{\}`,
    `{\fnComic Sans<i>}`,
  )

  expect strip("{tag}é{tag}>\n}{tag}") == "é>\n}"
  expect words(" a{tag}b {tag}\n") == ["a{tag}b", tag]
}

test "anything else is text" {
  text = each(
    "<Whispering>",
    "<i >",
    "< i>",
    "<i",
    "<\u{200b}i>",
    "<İ>",
    "<fonts>",
    "<font\ta>",
    "</font a>",
    "<font a\nb>",
    "<font a}",
    `{an8}`,
    `{\an8>`,
    "\{\\an8\r\n}",
  )

  expect strip(text) == text and words(text) == text.words().list()
}

test "a tag that isn't closed doesn't hide one that is" {
  expect strip(`{\a <i>b`) == `{\a b`
  expect strip("<font a\n<i>b") == "<font a\nb"
}
