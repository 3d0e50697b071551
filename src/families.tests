fn are_family(a: Str, b: Str) -> Bool {
  Families([File { path: a, bytes: 1 }, File { path: b, bytes: 1 }]).with_several_sizes()
    == [[0, 1]]
}

test "the usual ways to name a size make a family" {
  expect are_family(
    "img/hero.jpg",
    each(
      "img/hero@2x.jpg",
      "img/hero@1.5x.jpg",
      "img/hero-300x200.jpg",
      "img/hero-300x200@2x.jpg",
      "img/hero_640w.jpg",
      "img/hero.w640.jpg",
      "img/hero-48px.jpg",
      "img/hero-1280.jpg",
      "img/hero-small.jpeg",
      "img/Hero.Thumb.JPG",
      "img/thumb_hero.jpg",
      "img/thumbs/hero.jpg",
      "img/300x200/hero.jpg",
    ),
  )
}

test "a family needs no member at full size" {
  expect are_family("a-320w.png", "a-640w.png")
  expect are_family("ann/small.png", "ann/large.png")
}

test "other pictures aren't of the family" {
  expect not are_family(
    "img/hero.jpg",
    each(
      "img/hero-2.jpg",
      "img/hero-2019.jpg",
      "img/hero-0640.jpg",
      "img/hero-old.jpg",
      "img/hero.gif",
      "img/herosmall.jpg",
      "img/hero-x.jpg",
      "old/hero.jpg",
      "img/640/hero.jpg",
      "img/small.jpg",
    ),
  )
}

test "only pictures have sizes" { expect not are_family("font.woff", "font-medium.woff") }

test "any name has a family name" (stem: Text) {
  expect family_name("{stem}.png").ends_with(".png")
}
