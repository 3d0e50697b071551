fn found(source: Str, kind: Kind) -> List<Text> {
  scan(source).mentions.filter(mention => mention.kind == kind).map(mention => mention.text)
}

fn addresses(source: Str) -> List<Text> { found(source, :address) }

test "addresses are found however the tag is written" {
  expect addresses(`<A HREF=a.html><img src='b c.png'><video poster = "d&amp;e.jpg">`)
    == ["a.html", "b c.png", "d&e.jpg"]
  expect addresses(`<td background="a.gif"><object data="b.svg"><svg><use xlink:href="c.svg#i"/>`)
    == ["a.gif", "b.svg", "c.svg#i"]
  expect addresses(`<noscript><img src="a.png"></noscript><template><img src="b.png"></template>`)
    == ["a.png", "b.png"]
}

test "a comment, or a tag that's only shown as text, refers to nothing" {
  expect scan(`<!-- <img src="a.png"> --> b.png &lt;img src="c.png"> <textarea><img src="d.png">`)
    == Page {}
}

test "every picture in a srcset is found" {
  expect addresses(`<img srcset="a.png 1x,b.png 2x , c,d.png, e.png">`)
    == ["a.png", "b.png", "c,d.png", "e.png"]
}

test "a meta tag can redirect, or name a picture" {
  expect addresses(`<meta http-equiv=Refresh content="0; URL='a.html?b=c'">`) == ["a.html?b=c"]
  expect addresses(`<meta http-equiv=refresh content="5">`) == []
  expect addresses(`<meta property="og:image" content="a.png"><meta name=author content=b>`)
    == ["a.png"]
}

test "the first base counts" {
  expect scan(`<base target=_top><base href="/a/"><base href="/b/">`) == Page { base: "/a/" }
}

test "a mention has the line that its tag starts on" {
  expect scan("<p>\n\n<img\nsrc=a>\r\n<img src=b>").mentions.map(mention => mention.line) == [3, 5]
}

test "a page's own styles are read" {
  expect scan("<style>\na\{b:url(a.png)}</style>\n<p style='b:url(&quot;b.png&quot;)'>").mentions
    == [
      Mention { kind: :address, text: "a.png", line: 2 },
      Mention { kind: :address, text: "b.png", line: 3 },
    ]
  expect addresses(`<svg><style><![CDATA[a{b:url(a.woff)}]]></style><g fill="url(b.svg#c)"/>`)
    == ["a.woff", "b.svg#c"]
}

test "scripts are read in elements, handlers and addresses" {
  expect found(
    `<script>f("a<b.png")</script><p onclick="f('c')"><a href="JavaScript:f(%27d%27)">`,
    :script_string,
  ) == ["a<b.png", "c", "d"]
  expect found(`<img :src="'img/' + name">`, :script_string) == ["img/…"]
}

test "what a script could read from an attribute counts as its string" {
  expect found(`<img data-src="a.png" data-icon=close>`, :embedded) == ["a.png", "close"]
  expect found(`<param name=movie value="a.swf"><img ng-src="b.png" alt=Logo>`, :text)
    == ["a.swf", "b.png"]
}

test "markup is read inside conditional comments, templates and frames" {
  expect addresses(
    each(
      `<!--[if lt IE 9]><img src="a.png"><![endif]-->`,
      `<script type="text/x-template"><p>It's <img src=a.png></script>`,
      `<iframe srcdoc="<img src=&quot;a.png&quot;>"></iframe>`,
      `<iframe><img src=a.png></iframe>`,
      `<noframes><img src=a.png></noframes>`,
    )
  ) == ["a.png"]
}

test "a server-side include is searched" {
  expect found(`<!--#include virtual="top.html" -->`, :text) == [`#include virtual="top.html"`]
}

test "markup that's nested without end is still searched" {
  mentions = scan("<!--[if IE]>".repeat(5000) + "<img src=a.png>").mentions
  expect mentions.size == 1 and mentions[0].text.ends_with("<img src=a.png>")
}
