// Writes voice tags and top marks in square brackets.
fn untagged(text: Str) -> Text {
  var kept = ""
  for token in tokens(text) {
    match token {
      :text(words) => kept.add(words)
      :ignored => {}
      :voice(name) => kept.add("[{name}]")
      :end_of_voice => kept.add("[/]")
      :top_mark => kept.add("[top]")
    }
  }

  kept
}

test untagged {
  "<I>a</I><b>b</B><u>c</u><c>d</c>"        => "abcd"
  "<c.loud.red>a</c.loud> <i.x>b"           => "a b"
  `<font color="red">a</font><FONT>b`       => "ab"
  "<lang en-GB>a</lang><lang.x\tfr>b"       => "ab"
  "a<00:02.000>b<1:00:02,000>c"             => "abc"
  "<v Nora>a</v><V.loud Mr. Ivan>b</V><v>c" => "[Nora]a[/][Mr. Ivan]b[/][]c"
  "1 <<b>2</b>"                             => "1 <2"
  "<font is <i>big</i>"                     => "<font is big"
  "<<i>i>"                                  => "<i>"
}

test "any other < is text" {
  text = each(
    "<I think>",
    "<I...>",
    "<i.e. this>",
    "<br>",
    "<fonts>",
    "<very good>",
    "</i am>",
    "<00:60.000>",
    "<>",
    "<",
    "é<é>é",
    "<i",
    "<v Nora",
    "<font of youth\n2 > 1",
  )
  expect untagged(text) == text
}

test "marks are found anywhere outside a tag" {
  expect untagged(`{\an1}a{\an2}{\an3}b{\an4}{\an5}c{\an6}`) == "abc"
  expect untagged(`{\an7}a<i>{\an8}</i>é{\an9}é`) == "[top]a[top]é[top]é"
  expect untagged(`{{\an8}} <I {\an8}think>`) == `{[top]} <I [top]think>`
  expect untagged(`<font {\an8}>a<v {\an8}Nora>b`) == `a[{\an8}Nora]b`
}

test "dropping a tag or a mark doesn't make another" {
  expect untagged(each(`{\an<i>8}`, `{\an{\an2}8}`)) == `{\an8}`
  expect untagged(`<{\an2}i>`) == "<i>"
}

test "anything else in braces is text" {
  text = each(
    `{\an0}`,
    `{\AN8}`,
    `{\an}`,
    `{\an88}`,
    `{\ané}`,
    `{an8}`,
    `{ \an8}`,
    `{\an8 }`,
    `{\an8\i1}`,
    `{\an8`,
    `\an8}`,
    `{sighs}`,
    `{}`,
    `{`,
  )
  expect untagged(text) == text
}

test decoded {
  "&lt;i&gt;&nbsp;&lrm;&rlm;&amp;" => "<i>\u{a0}\u{200e}\u{200f}&"
  "&amp;lt; &amp;amp; &&amp;"      => "&lt; &amp; &&"
  "R&D &AMP; &quot; &#38; &lt"     => "R&D &AMP; &quot; &#38; &lt"
}
