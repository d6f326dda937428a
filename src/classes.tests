const longest = "x".repeat(64)

fn reader() -> ClassReader {
  ClassReader(SiteRules(skip: ["ad", longest], headline: ["top"], date: ["pub"], paragraph: [
    "lead",
  ]))
}

// The roles have to be the same for any chunk size, and whatever tag came before.
fn roles(attributes: Str) -> Roles {
  var classes = reader()
  classes.read(attributes)
  whole = classes.end_tag()
  for chunk_size in 1..attributes.size {
    for chunk in attributes.bytes.chunks(chunk_size) { classes.read(chunk) }
    expect classes.end_tag() == whole
  }

  whole
}

test "each word of each class attribute counts" {
  expect roles(` class="top  a pub" id=b class=lead`)
    == Roles { headline: true, date: true, paragraph: true }
}

test "a class is found however its attribute is written" {
  attributes = each(
    ` class=ad`,
    ` CLASS=ad wide`,
    ` wide class = "ad"`,
    " class\n=\tad\n",
    " class=\"a\nad\tb\"",
    ` class="1 > 0 ad"/`,
    ` a="b"class=ad`,
    ` a='"'class = '5" ad'`,
    ` a=it's class='ad'`,
    `/class=ad /`,
    ` class class=ad`,
    ` class="" class=ad`,
    ` to=/a?b= class=ad`,
    " class={longest}",
    " class=\"{longest}{longest} ad\"",
  )

  expect roles(attributes) == Roles { skip: true }
}

test "a word has to match whole, in the same case, and as it's written" {
  value = each("ads", "a", "Ad", "ad/", "ad=", "=ad", "b=ad", "&#97;d", "ad\u{A0}b", "{longest}x")
  expect roles(" class={value}") == Roles {} and roles(" class=\"{value}\"") == Roles {}
}

test "only the value of an attribute named class holds classes" {
  attributes = each(
    ` ad`,
    ` class ad`,
    ` class "ad"`,
    ` class/=ad`,
    ` class=a ad`,
    ` class=a =ad`,
    ` class="a"="ad"`,
    ` class=ad"ad"`,
    ` classes=ad`,
    ` data-class="ad"`,
    ` title="class=ad"`,
    ` title='a class=ad b'`,
    ` class="'ad'"`,
    ` class='"ad"'`,
    ` class=ad'`,
    ` title="a class=ad b"`,
    ` to=/class=ad`,
    ` to=/class="ad"`,
    ` to= class=ad`,
  )

  expect roles(attributes) == Roles {}
}

test "nothing carries over to the next tag" {
  var classes = reader()
  classes.read(each(" class", " class=", " class=a", " class=ad", ` class="ad"`))
  _ = classes.end_tag()
  classes.read(each("=ad", " ad", `"ad"`, "d"))
  expect classes.end_tag() == Roles {}
}
