# Reviews

## 2027-01-07, of 2997839

**Tried,** with the built program: about 400 small sites with ordinary and odd markup, styles,
scripts, PHP, names and links; 17,000 sites of random fragments, with `--why`, `--list` and decisions
copied from their headings; real sites of documentation, with up to 65,000 files; strings and pages
of several megabytes; and thousands of decisions. For `--list`: links, hard links, devices, odd names,
a full standard output and six runs at once. Nothing panicked, and saving the list held up.

### Bugs, worst first
In 1 to 4, a file that's in use is called an orphan and put in the list, with exit code 0 and no
warning, so README.md's `rm` removes it. Each should be uncertain at least: SPEC.md says so of any
file that a script's string might name. The command is `orphans site ENTRY --list list.txt`.

**1. An address that's built from the page's own protocol and host loses its file.** The site has
img/logo.png, and index.html has:

    <script>pic.src = location.protocol + "//" + location.host + "/img/logo.png"</script>

The string spells the whole path, and NOTES.md says that a string might name any file whose path ends
with it. But the list has ./img/logo.png, and `--why` says "Nothing refers to it." `--url` doesn't
help. If there's an old/img/logo.png too, that copy is kept, and the live one is still listed.
`` `${location.protocol}//${location.host}/img/logo.png` `` does the same, and an ending of
`"/photos/" + n + ".jpg"` loses the photos. `"https://" + location.host + "/img/logo.png"` is right.

**2. A page with a less usual extension loses its links and its code, unless it starts with `<html`
or a doctype.** The site has photos/1.jpg and about/index.html. index.html links to g.php5, which has:

    <?php $src = "photos/" . $id . ".jpg"; ?>
    <a href="about/"><img src="<?= $src ?>"></a>

NOTES.md says that such code "counts in any page, whatever its extension". But both files are listed.
Neither is if the page is called g.php. The same happens with .php3, .php4, .shtm and .ascx, and with
an ASP.NET Site.master that starts with `<%@ Master %>`. A page with no extension loses the link if
`<?xml …?>` or a comment comes before its doctype.

**3. A PHP string of several lines, or a `#` comment, hides the strings after it.** The site has
photos/1.jpg, and index.php is either of these:

    <?php
    echo "<li>
    " . thumb("photos/" . $id . ".jpg") . "</li>";

    <?php
    # Shows one of photos/*
    $src = "photos/" . $id . ".jpg";

NOTES.md says that a page's code is read as a script's strings, and that a string such as `img/` is
part of a path. But ./photos/1.jpg is listed. It's uncertain if the `echo` is on one line, or if the
comment begins with `//`.

**4. A file that RequireJS loads through a plugin is lost, with all that it uses.** The site has
img/logo.png, and templates/home.html with `<img src=img/logo.png>`. index.html has:

    <script>require(["text!templates/home.html"], show)</script>

The string spells the whole path, and README.md says that such paths are recognized. But both files
are listed, and `--why templates/home.html` says "Nothing refers to it." It's the same with `define`,
`"text!./home.html"` and `"css!styles/main"`.

**5. Time and memory grow with pages times pictures, if each page has its own computed address.**
index.html links to 12,000 folders p/N/. Each has five JPEGs, and an index.html with its own N in:

    <script>x="https://cdn.example.com/albums/N/"+n+".jpg"</script>

That's 72,001 files and 1 MB. It should take seconds: with no `N/` in the strings, it takes 0.9 s and
56 MB. The totals were right, but it took 124 s and 5.5 GB. With 4,000 folders it took 18 s and 630 MB, as
did `<img data-src="https://cdn.example.com/albums/N/{width}.jpg">`.

### For the owner to decide
Each of these was seen, and follows the rules as they're written, or falls outside them.

- **The known limits now lead straight to `rm`.** These all put a file that's in use in the list,
  with no warning: `replace` with a regular expression, a `replaceAll` that changes two places,
  `dir + "logo" + ext`, `require.config` paths, a script's `"a-300x200.jpg"` for a.jpg,
  `scandir(".")`, the page links in a fetched fragment or a computed include, a `<base>` in an
  included file, and a source map in another folder. Should a run that saves a list warn of that?
- **A server's own files are listed:** bin/App.dll, Global.asax, WEB-INF/web.xml, php.ini, 404.php,
  403.html and app-ads.txt. Removing some of those stops the site. Should they be kept by custom?
- **With `--why` and `--list` together, nothing warns of a link that leaves the site,** since that
  warning is in the report. With `shared -> ../shared`, a picture that only shared/p.html shows is
  listed in silence. Should the warning go to standard error when a list is saved?
- **`--list site/robots.txt` replaces the site's robots.txt, if that's a link to a file outside.** It
  exits with 0, and the site then serves the list. Should a FILE that's named through the folder be
  refused?
- **A decisions file inside the folder is listed as an orphan,** so `rm` removes it. README.md says to
  keep it outside. Should that be refused, or the file kept?
- **These lose a file too, and aren't among the known limits.** Should they be followed, or named
  there?
  - `glob("$album/*.jpg")` and `new RecursiveDirectoryIterator("photos")` lose the photos.
  - `<img src="{% static "img/a.png" %}">` loses the picture. With single quotes inside, it's kept.
  - JSX such as `<Icon n={n} /> <img src="img/a.png" />`, on one line, loses the picture.
  - A link to `shop/` loses shop/Default.aspx or shop/index.asp, if there's also a shop.html.
  - A page that's reached by `latest -> v/2` and shows `../img/a.png` loses img/a.png, if there's
    also a v/img/a.png.

## 2027-01-07, of d724579

**Tried,** with the built program, where the review above didn't look: about 120 small sites with a
server's code inside tags, JSON inside attributes and strings, scripts that a server writes, ASP.NET
and ColdFusion addresses, old encodings, rewrite rules and one site inside another. Also options given
twice, decisions from a pipe, a folder that's a link, folders 300 deep, large files of numbers, 90,000
map tiles and thousands of includes. Nothing panicked. The bugs above aren't repeated here.

### Bugs, worst first
In 1 to 7, a file that's in use is called an orphan and put in the list, with exit code 0 and no
warning, so README.md's `rm` removes it. Each should be uncertain at least. The command is
`orphans site ENTRY --list list.txt`.

**1. Code inside a tag hides the attributes after it.** The site has about/index.html, which shows
about/team.jpg. index.php is either of these, as in a menu that marks the current page:

    <a <?= $active ?> href="about/">About</a>
    <a class="<?php if ($page == "us") echo "on"; ?>" href="about/">About</a>

The link is plain markup, so rule 1 of NOTES.md keeps both files. But both are listed, and `--why`
says "Nothing refers to it." They're kept if `href` comes before the code. It's the same in an included
menu, and with `<%= cls %>` in an .asp page. In an .html page, even a whole path is lost, with no
server involved. This loses img/a.png:

    <script type="text/template"><img <% if (big) { %>class="big"<% } %> src="img/a.png"></script>

**2. JSON in a `data-` attribute loses a path that has an escape in it.** The site has img/café.jpg,
and index.html has what PHP's `json_encode` writes by default:

    <div data-settings='{"url":"https:\/\/example.com\/img\/caf\u00e9.jpg"}'></div>

NOTES.md says that such attributes are read as a script's strings. But the picture is listed, with or
without `--url`. `{"link":"https:\/\/example.com\/about\/"}` loses about/index.html, and
`{"html":"<img src=\"img\/a.png\">"}` loses img/a.png. All three are kept if the JSON is in a `<script>`.

**3. A script that's served by a server's page loses its computed names.** The site has photos/1.jpg.
index.html has `<script src="slides.php"></script>`, and slides.php is:

    <?php header("Content-Type: text/javascript") ?>
    pic.src = "photos/" + n + ".jpg";

SPEC.md says that a file that a script's string might name is uncertain. But the photo is listed. It's
kept if that line is in slides.js. It's also lost with slides.js.php, slides.jsp, and
slides.js.download, which is how Chrome saves a page's script. So it is if that line is in a `<script>`
in an included footer.ssi, or if a style.php has `body{background:url(photos/<?= $n ?>.jpg)}`.

**4. ASP.NET's `~/` loses the files of a computed address.** The site has photos/1.jpg, and
Default.aspx has any of these:

    <asp:Image runat="server" ImageUrl='<%# Eval("Id", "~/photos/{0}.jpg") %>' />
    <% img.ImageUrl = "~/photos/" + id + ".jpg"; %>
    <% d = Server.MapPath("~/photos/"); %>

`~/` is the top of the site, and NOTES.md says that an ASP page's code is read as a script's strings.
But the photo is listed. The first two keep it without the `~`, and so does `"~/photos/1.jpg"`.

**5. A path that's escaped twice is lost, though the string spells all of it.** The site has img/a.png,
and index.html has either of these. The second is how webpack's `eval` builds hold their modules.

    <script>JSON.parse('{"html":"<img src=\\"img/a.png\\">"}')</script>
    <script>eval("var h = \"<img src=\\\"img/a.png\\\">\";")</script>

README.md says that the paths that strings spell are recognized. But the picture is listed. It's the
same for JSON in a string of a .json file, and for img/café.jpg after
`JSON.parse('{"u":"img/caf\\u00e9.jpg"}')`.

**6. A server-side `#echo` in a tag loses its picture.** The site has img/a.png, and index.shtml has
either of these:

    <img src="<!--#echo var="root" -->/img/a.png">
    <img alt="<!--#echo var="title" -->" src="img/a.png">

The server fills in the value, and the page shows the picture. But it's listed. The first keeps it with
`var='root'`.

**7. An XML file's declared encoding is ignored.** The site has фото.jpg, named in UTF-8. index.html has
`<script>load("g.xml")</script>`, and g.xml is this, in Windows-1251:

    <?xml version="1.0" encoding="windows-1251"?>
    <photo src="фото.jpg"/>

NOTES.md says that a file is read in the encoding that it declares. But the picture is listed. It's
kept if g.xml is in UTF-8. A page with no extension and `<meta charset=windows-1251>` loses it too.

**8. A file of numbers takes about three times the memory that README.md gives.** index.html links to
a CSV of 199 MB, with 6.9 million random lines such as `-65.814436,125.076145,2291.32`. README.md says
that a text file takes about four times its size, which is 800 MB. The report was right, but it took
2.4 GB and 20 s.

### For the owner to decide
Each of these was seen, and follows the rules as they're written, or falls outside them.

- **If `--decisions` is given twice, the first file is ignored in silence.** With `keep mail/*` in the
  first, ./mail/a.png is in the list, and it exits with 0. Should that be refused, or both be read?
- **A server's rules aren't followed, unless they name a file in full.** In .htaccess,
  `RewriteRule ^pics/(.*)$ assets/$1` loses assets/a.png, which a page shows as pics/a.png.
  `Redirect 301 /old/ /about/` and `ErrorDocument 404 /errors/` lose those folders' index pages. Should
  they be read as a script's strings?
- **index.asp and index.cfm aren't index pages.** With another entry, a link to `/` loses the home
  page. Without `--url`, `https://example.com/shop` loses shop/index.asp. Should they count?
- **An included menu or a style sheet isn't read in its page's encoding.** In a Windows-1251 site,
  each loses фото.jpg. NOTES.md names that limit only for scripts. Should it be lifted, or named?
- **These lose a file too, and aren't among the known limits.** Should they be followed, or named
  there?
  - `photos/%1$s.jpg` in a `printf`, `photos/%u.jpg`, ColdFusion's `photos/p#id#.jpg`
    and XSLT's `photos/{@id}.jpg` lose the photos.
  - `"www.example.com/photos/" + n + ".jpg"` loses the photos, and `host + ":" + port + "/img/a.png"`
    loses the picture.
  - `<option value="about/">` in a jump menu, and `NavigateUrl="~/about/"`, lose about/index.html.
  - `@import "base";` in a .less file that a page links to loses base.less and its pictures.
  - a.webp is listed though a.jpg is in use, and a server may send it instead. a.jpg.webp is kept.
- **Includes that all lead to each other are slow.** 3,000 PHP files that each require four others at
  random took 26 s and 0.9 GB, and 6,000 took 65 s and 3.7 GB. That input was made up, and a real
  library may be less tangled. Is it worth making faster?
