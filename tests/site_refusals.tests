// Which site rules are refused, and why.
import teaser { RulesError, SiteRules }

fn numbered(count: Int, size: Int = 2) -> List<Text> {
  letters = "abcdefghij".char_list()
  List.filled_by(count, i => "{letters[i / 10]}{letters[i % 10]}".pad_end(size, 'x'))
}

test "a class that's at fault is refused by name" {
  long = "x".repeat(65)
  expect SiteRules(skip: ["ad banner"]) fails :bad_character("ad banner")
  expect SiteRules(skip: [".ad"]) fails :bad_character(".ad")
  expect SiteRules(headline: ["café"]) fails :bad_character("café")
  expect SiteRules(skip: ["ad"], paragraph: ["ad"]) fails :given_twice("ad")
  expect SiteRules(date: ["a", "b", "a"]) fails :given_twice("a")
  expect refusal([], [long]) == "the class \"{long}\" is longer than 64 characters"
  expect SiteRules(paragraph: [""]) fails :empty_class
}

test "rules with several faults are refused for the first" {
  expect SiteRules(skip: ["a b"], headline: [".top"]) fails :bad_character("a b")
  expect SiteRules(headline: [".top"], date: [""]) fails :bad_character(".top")
  expect SiteRules(date: [""], paragraph: [".lead"]) fails :empty_class
}

fn refusal(skip: [Text], date: [Text] = []) -> Text {
  _ = SiteRules(skip: skip, date: date) catch e { return "{e}" }
  "accepted"
}

test "a refusal says why" {
  expect refusal([".ad"]) == `the class ".ad" may only have ASCII letters, digits, - and _`
  expect refusal(["ad"], ["ad"]) == `the class "ad" is given twice`
  expect refusal([""]) == "a class is empty"
  expect refusal(numbered(65)) == "there are more than 64 classes"
}

test "there can be 64 classes in all, of 64 letters each" {
  classes = numbered(65, size: 64)
  _ = SiteRules(classes[..16], classes[16..32], classes[32..48], classes[48..64])
  expect SiteRules(
    classes[..16],
    classes[16..32],
    classes[32..48],
    classes[48..],
  ) fails RulesError.too_many_classes
  expect SiteRules(classes[..64], date: classes[..1]) fails :given_twice(_)
}

test "classes that differ only in case are different" {
  _ = SiteRules(skip: ["ad"], paragraph: ["Ad"])
}

test "a class may have only letters, digits, - and _" {
  allowed = "abcdefghijklmnopqrstuvwxyzABCDEFGHIJKLMNOPQRSTUVWXYZ0123456789-_"
  for code in 0..=255 {
    char = "{Char(u8(code))}"
    expect (refusal(["a{char}b"]) == "accepted") == allowed.contains(char)
  }
}
