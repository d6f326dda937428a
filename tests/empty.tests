// An element that's written <x/> is closed. Each page here has one whose teaser would change if it
// were left open.
import ./helpers { fields, full_story, full_teaser, only_paragraph, scan }

test fields {
  "<head/><headline>A"        => "body headline A"
  "<title/>A"                 => "body paragraph A"
  "<headline/>A"              => "body paragraph A"
  "<head><summary/>A"         => ""
  "<headline><para/>A"        => "body headline A"
  "<date/>2027-01-08"         => "body paragraph 2027-01-08"
  "<story/><para>A"           => "body paragraph A"
  "<aside/><para>A"           => "body paragraph A"
  "<link/><para>A"            => "body paragraph A"
  "<box><title><box/></box>A" => "body paragraph A"
  "<title><menu/></menu>A"    => "body paragraph A"
  "<script/>A"                => "body paragraph A"
  "<style/>A"                 => "body paragraph A"
  "<em hidden/>A"             => "body paragraph A"
}

// A field reaches through only 31 open blocks.
test "any number of empty elements leave the field around them as it was" {
  name = each("head", "title", "headline", "summary", "story", "aside", "box", "para", "menu")
  expect fields("<headline>{"<{name}/>".repeat(each(1..=40))}A") == "body headline A"
}

test "an empty element doesn't take in what follows it" {
  expect scan(`<link to="/feed"/><aside/>` + full_story) == full_teaser
  expect scan("<story/><para>Shown</para>") == only_paragraph("Shown")
}
