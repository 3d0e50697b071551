// README.md's examples of what can be missed.
import ../linker { orphans }

test "README.md's examples of what's missed are still missed" {
  code = `pic.src.replace(/off\.gif$/, "on.gif"); var dir = "img", base = "slide"`
  expect orphans([
    ("index.html", "<img src=img/home_off.gif><script>{code}</script>"),
    ("img/home_off.gif", ""),
    ("img/home_on.gif", ""),
    ("img/slide1.jpg", ""),
  ]) == ["img/home_on.gif", "img/slide1.jpg"]
}

test "README.md's examples of what's missed in a page are still missed" {
  page = """
    <?php scandir("."); include $root . "/inc/nav.php" ?>
    <script>fetch("/inc/nav.php")</script>
    """
  expect orphans([
    ("shop/index.php", page),
    ("inc/nav.php", "<a href=cart/>"),
    ("shop/cart/index.html", ""),
    ("shop/a.jpg", ""),
  ]) == ["shop/cart/index.html", "shop/a.jpg"]
}
