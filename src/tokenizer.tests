import random
import ./site

fn tokens_of(page: Str, chunk_size: Int) -> Text {
  var tokenizer = Tokenizer(site.no_rules()), shown = ""
  for chunk in page.bytes.chunks(chunk_size) {
    var at: Size = 0
    while tokenizer.next(chunk, edit at) is some(token) {
      shown.add(match token {
        :text(bytes) => bytes.utf8_lossy()
        :open(tag, _) => "[{tag.name}]"
        :close(tag) => "[/{tag.name}]"
        :empty(tag) => "[{tag.name}/]"
        :end => "[end]"
      })
    }
  }

  shown
}

// The page's tokens, with each tag in square brackets. They have to be the same for any chunk size.
fn tokens(page: Str) -> Text {
  whole = tokens_of(page, page.size)
  for chunk_size in 1..page.size { expect tokens_of(page, chunk_size) == whole }
  whole
}

test "tags open, close or are empty" {
  expect tokens("<Para>a<em>b</em ><br><box/></PARA>")
    == "[para]a[other]b[/other][br/][box/][/para]"
  expect tokens(`<box a="/"><box / ><box a="b"/>`) == "[box][box][box/]"
}

test "a quoted value can hold anything but its own quote" {
  expect tokens(`<link to="a>b</link>" new>it's "c"</link>`) == `[link]it's "c"[/link]`
}

test "an angle bracket that starts no tag is text" {
  expect tokens("1 < 2 <3 <<para>>") == "1 < 2 <3 <[para]>"
}

test "a tag ends where the next one starts" {
  expect tokens("<box wide<para<link>a") == "[box][para][link]a"
}

test "a tag that the page cuts off gives no token" {
  expect tokens(each("a<", "a<para", `a<para b="c>d`)) == "a"
}

test "a script, a style or a comment gives nothing" {
  code = each(
    `<script>if (a<b) say("</para></scripts></style>")<</script>`,
    `<SCRIPT kind="a>b">x</Script>`,
    `<script src="a"/>`,
    `<style>para > link</style>`,
    `<! <para> "x! > !!>`,
    `<!>x!>`,
  )

  expect tokens("a{code}b") == "ab"
}

test "a hidden element gives nothing" {
  element = each(
    `<box hidden>x < y</box>`,
    `<box a="b"HIDDEN="false"><box>x</box><box/>y</para></BOX>`,
    `<advertisement hidden>x</advertisements>y</advertisement>`,
    `<menu hidden>x</menu>`,
    `<box hidden/>`,
    `<br hidden>`,
  )

  expect tokens("a{element}b") == "ab"
}

test "only the attribute named hidden hides" {
  expect tokens(`<box unhidden hiddenly class="hidden">a`) == "[box]a"
}

test "a menu ends only at its own closing tag" {
  inside = each(
    `<menu>x</menu>`,
    `<link to="</menu>">`,
    `<script>"</menu>"</script>`,
    `<! </menu> !>`,
    `</story></menus>`,
  )

  expect tokens("a<menu>{inside}y</menu>b") == "a[menu/]b"
}

test "what's never closed is skipped to the end of the page" {
  expect tokens("a{each("<script>", "<!", "<box hidden>")}<para>x</para>") == "a"
}

test "a tag that lacks its end doesn't reveal a script or a hidden element" {
  expect tokens("<box <script>x</script><box hidden<para>y</box>a") == "[box]a"
}

test "a slash doesn't empty an element if it's in a bare value, or no > follows it" {
  name = each("script", "style", "box")
  ending =
    each(" src=/js/>", " src = /js/>", " src=/>", " src=a=/>", " a=b src= /js/>", "/", ` src="a"/`)
  expect tokens("a<{name} hidden{ending}<para>x</{name}>b") == "ab"
}

test "a slash that stands apart from a bare value still empties an element" {
  expect tokens(`<menu to=/a/ />a<script src=a defer/>b<menu a=b c="d"/>c`) == "[menu/]ab[menu/]c"
}

test "a value that seems to have run on past its tag ends the page" {
  markup = each(
    `<link to="/a>Home</link><script>say("1 > secret")</script>`,
    `<box class="a hidden>He said "hi <em>secret</em>"</box>`,
    `<box class="a hidden>5" nails<para>secret</box>`,
    `<menu to="/a/><em to="/a/>secret</menu>`,
    `<box class=a"><menu>5" > secret</menu>`,
    `<box hidden><link to="a><box>5" nails</box>secret</box>`,
  )

  expect tokens("a{markup}b") == "a[end]"
}

test "a slip that can't have swallowed anything doesn't end the page" {
  tag = each(`<box a="The "big" one">`, `<box a="b"c="d">`, `<box a = "1 > 0" b=c>`, `<box a="b"`)
  expect tokens("{tag}<para>a") == "[box][para]a"
}

const ordinary: List<Text> = [
  `<link to="/a b">`,
  "</link>",
  "Home",
  "Ann's",
  "<link to='/a b'>",
  " ",
  "<br/>",
  "<box>",
  "</box>",
]

const hazards: List<Text> = [
  "<",
  ">",
  `"`,
  "</",
  "<menu>",
  "</Menu>",
  "<b>",
  "</B>",
  "<b a>",
  "</b/>",
  "<script>",
  "</script>",
  "<STYLE>",
  "</style>",
  "<!",
  "!>",
  `<box a="</menu></b>">`,
  `<box a="`,
  "< 2",
  `<box a="1 > 0">`,
  `<box a=">"b>`,
  "'",
  "<box a='",
  "<box a = '</menu></b>'>",
  "<box a='b='>",
  `<box a='"' b="</menu></b>" c='"'>`,
  `<box a="='" b='</menu></b>'>`,
]

// A chunk of one byte is too short to skim, so there every tag goes through the tokenizer.
test "skimming ends an element just where reading each tag does" (seed: u32) {
  var rng = random.new(seed)
  for start in ["<menu>", "<b hidden>", "<BOX hidden>"] {
    var page = ""
    hazard_odds = 2 + rng.below(30)
    for _ in 0..10 {
      page.add(start)
      for _ in 0..rng.below(60) {
        pieces = if rng.below(hazard_odds) == 0 { hazards } else { ordinary }
        page.add(pieces[rng.below(pieces.size)])
      }

      page.add("</menu></b></box>shown")
    }

    expect tokens_of(page, 70 + rng.below(1000)) == tokens_of(page, 1)
  }
}
