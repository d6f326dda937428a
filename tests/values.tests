// Where an attribute's value starts and ends.
import teaser { SiteRules }
import ./examples { nothing, scan, story, story_teaser }

test "a value without quotes ends at a space, even if it ends in =" {
  tag = each(
    "<script src=a.js?v=YQ== />",
    "<script src=a.js?v=YQ== async/>",
    "<img hidden src=/pixel?id= />",
    "<img src=/p?id= hidden/>",
    "<img class=ad src=/pixel?id= />",
    "<link to=/feed?tag= />",
    "<aside to=a= />",
    "<script a= src= /js/>",
  )

  expect scan(tag + story, SiteRules(skip: ["ad"])) == story_teaser
}

test "an empty script doesn't swallow the start of a menu or a hidden block" {
  rest = each("<menu><script></script>secret</menu>", "<box hidden><script></script>secret</box>")
  expect scan("<script src=a.js?v=YQ== />{rest}") == nothing
}

test "a slash that starts or ends a value leaves its element open" {
  expect scan(each("<img hidden src= />", "<img hidden src=/pixel?id=/>") + story) == nothing
}
