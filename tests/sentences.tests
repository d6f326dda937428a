// Fields whose text is split by other blocks.
import teaser { DateField, Teaser }
import ./examples { only_paragraph, scan, story, story_day, story_teaser }

test "a teaser doesn't start after a block that splits its para" {
  block = each("<aside>Photo</aside>", "<menu>Share</menu>", "<box/>")
  expect scan("<para>It is not true {block} that the mayor took money.</para>")
    == only_paragraph("It is not true")
}

test "a para's own text may start after another block" {
  start = each(" <aside>Photo</aside>", "<box>LONDON</box>")
  expect scan("<para>{start}It is open.</para>") == only_paragraph("It is open.")
}

test "a date in a para's later block still counts" {
  expect scan("<para>It opened <box/> at dawn, as planned, on <date>8 Jan 2027</date></para>")
    == Teaser { ..only_paragraph("It opened"), date: DateField { day: story_day, source: :body } }
}

test "a para's later block gives its story no paragraph, though the first is all links" {
  start =
    "<story><para><link>It is not true</link><aside/> that the mayor took money.</para></story>"
  expect scan(start + story) == story_teaser
}
