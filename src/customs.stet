// The files that are used by custom, with no reference to them.
import ./folder { File }
import ./formats

// Why a file might be needed though nothing refers to it.
pub table Custom | description: Str {
  well_known     | "is asked for by name, by browsers, crawlers or hosts"
  hidden         | "is hidden, for a server or a tool"
  link           | "is a link, which other paths may go through"
}

pub fn custom_for(file: File) -> Custom? {
  if file.kind is :link(_) | :lost_link(_) { return :link }
  path = file.path.lower_ascii()
  name = formats.file_name(path)

  // A Mac leaves these everywhere.
  if name == ".ds_store" or name.starts_with("._") { return none }
  if path.starts_with(".") or path.contains("/.") { return :hidden }
  if name == "web.config" or (not path.has('/') and is_well_known(name)) {
    :well_known
  } else {
    none
  }
}

fn is_well_known(name: Str) -> Bool {
  name is "favicon.ico" | "robots.txt" | "ads.txt" | "humans.txt" | "browserconfig.xml"
      | "crossdomain.xml"
    or name is "404.html" | "500.html" | "cname" | "_redirects" | "_headers" | "bingsiteauth.xml"
    or (name.starts_with("apple-touch-icon") and name.ends_with(".png"))
    or (name.starts_with("sitemap") and name.contains(".xml"))
    or (name.starts_with("google") and name.ends_with(".html"))
}

pub fn kept(files: [File]) -> List<Size> {
  var found = List<Size>()
  for position, file in files {
    if custom_for(file) is not none { found.push(position) }
  }

  found
}

test "some files are kept by custom" {
  expect custom_for(File {
    path: each(
      "favicon.ico",
      "robots.txt",
      "ads.txt",
      "humans.txt",
      "browserconfig.xml",
      "crossdomain.xml",
      "404.html",
      "500.html",
      "CNAME",
      "_redirects",
      "_headers",
      "BingSiteAuth.xml",
      "apple-touch-icon-57x57.png",
      "sitemap-1.xml.gz",
      "google12ab.html",
      "a/Web.config",
    ),
    bytes: 0,
  }) == :well_known

  expect custom_for(File { path: each(".git/HEAD", "a/.htaccess"), bytes: 0 }) == :hidden
  expect custom_for(File { path: each("old/favicon.ico", "img/.DS_Store", "a.png"), bytes: 0 })
    is none
}
