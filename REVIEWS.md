# Reviews

## 2027-01-07, of 2997839

**Tried,** with the built program: about 400 small sites with ordinary and odd markup, styles,
scripts, PHP, names and links; 17,000 sites of random fragments, with `--why`, `--list` and decisions
copied from their headings; real sites of documentation, with up to 65,000 files; strings and pages
of several megabytes; and thousands of decisions. For `--list`: links, hard links, devices, odd names,
a full standard output and six runs at once. Nothing panicked, and saving the list held up.

### Bugs, worst first
In 1 to 4, a file that's in use is called an orphan and put in the list, with exit code 0 and no
warning, so README.md's `rm` removes it. Each should be uncertain at least: SPEC.md says so of any
file that a script's string might name. The command is `orphans site ENTRY --list list.txt`.

**1. An address that's built from the page's own protocol and host loses its file.** The site has
img/logo.png, and index.html has:

    <script>pic.src = location.protocol + "//" + location.host + "/img/logo.png"</script>

The string spells the whole path, and NOTES.md says that a string might name any file whose path ends
with it. But the list has ./img/logo.png, and `--why` says "Nothing refers to it." `--url` doesn't
help. If there's an old/img/logo.png too, that copy is kept, and the live one is still listed.
`` `${location.protocol}//${location.host}/img/logo.png` `` does the same, and an ending of
`"/photos/" + n + ".jpg"` loses the photos. `"https://" + location.host + "/img/logo.png"` is right.

**2. A page with a less usual extension loses its links and its code, unless it starts with `<html`
or a doctype.** The site has photos/1.jpg and about/index.html. index.html links to g.php5, which has:

    <?php $src = "photos/" . $id . ".jpg"; ?>
    <a href="about/"><img src="<?= $src ?>"></a>

NOTES.md says that such code "counts in any page, whatever its extension". But both files are listed.
Neither is if the page is called g.php. The same happens with .php3, .php4, .shtm and .ascx, and with
an ASP.NET Site.master that starts with `<%@ Master %>`. A page with no extension loses the link if
`<?xml …?>` or a comment comes before its doctype.

**3. A PHP string of several lines, or a `#` comment, hides the strings after it.** The site has
photos/1.jpg, and index.php is either of these:

    <?php
    echo "<li>
    " . thumb("photos/" . $id . ".jpg") . "</li>";

    <?php
    # Shows one of photos/*
    $src = "photos/" . $id . ".jpg";

NOTES.md says that a page's code is read as a script's strings, and that a string such as `img/` is
part of a path. But ./photos/1.jpg is listed. It's uncertain if the `echo` is on one line, or if the
comment begins with `//`.

**4. A file that RequireJS loads through a plugin is lost, with all that it uses.** The site has
img/logo.png, and templates/home.html with `<img src=img/logo.png>`. index.html has:

    <script>require(["text!templates/home.html"], show)</script>

The string spells the whole path, and README.md says that such paths are recognized. But both files
are listed, and `--why templates/home.html` says "Nothing refers to it." It's the same with `define`,
`"text!./home.html"` and `"css!styles/main"`.

**5. Time and memory grow with pages times pictures, if each page has its own computed address.**
index.html links to 12,000 folders p/N/. Each has five JPEGs, and an index.html with its own N in:

    <script>x="https://cdn.example.com/albums/N/"+n+".jpg"</script>

That's 72,001 files and 1 MB. It should take seconds: with no `N/` in the strings, it takes 0.9 s and
56 MB. The totals were right, but it took 124 s and 5.5 GB. With 4,000 folders it took 18 s and 630 MB, as
did `<img data-src="https://cdn.example.com/albums/N/{width}.jpg">`.

### For the owner to decide
Each of these was seen, and follows the rules as they're written, or falls outside them.

- **The known limits now lead straight to `rm`.** These all put a file that's in use in the list,
  with no warning: `replace` with a regular expression, a `replaceAll` that changes two places,
  `dir + "logo" + ext`, `require.config` paths, a script's `"a-300x200.jpg"` for a.jpg,
  `scandir(".")`, the page links in a fetched fragment or a computed include, a `<base>` in an
  included file, and a source map in another folder. Should a run that saves a list warn of that?
- **A server's own files are listed:** bin/App.dll, Global.asax, WEB-INF/web.xml, php.ini, 404.php,
  403.html and app-ads.txt. Removing some of those stops the site. Should they be kept by custom?
- **With `--why` and `--list` together, nothing warns of a link that leaves the site,** since that
  warning is in the report. With `shared -> ../shared`, a picture that only shared/p.html shows is
  listed in silence. Should the warning go to standard error when a list is saved?
- **`--list site/robots.txt` replaces the site's robots.txt, if that's a link to a file outside.** It
  exits with 0, and the site then serves the list. Should a FILE that's named through the folder be
  refused?
- **A decisions file inside the folder is listed as an orphan,** so `rm` removes it. README.md says to
  keep it outside. Should that be refused, or the file kept?
- **These lose a file too, and aren't among the known limits.** Should they be followed, or named
  there?
  - `glob("$album/*.jpg")` and `new RecursiveDirectoryIterator("photos")` lose the photos.
  - `<img src="{% static "img/a.png" %}">` loses the picture. With single quotes inside, it's kept.
  - JSX such as `<Icon n={n} /> <img src="img/a.png" />`, on one line, loses the picture.
  - A link to `shop/` loses shop/Default.aspx or shop/index.asp, if there's also a shop.html.
  - A page that's reached by `latest -> v/2` and shows `../img/a.png` loses img/a.png, if there's
    also a v/img/a.png.
