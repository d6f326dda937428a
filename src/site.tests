test "each class has the role of its list, and no other word has one" {
  rules = SiteRules(skip: ["ad", "promo"], headline: ["top"], date: ["pub"], paragraph: ["Ad"])
  words: List<Text> = ["ad", "promo", "top", "pub", "Ad", "AD", "a", "ads", ""]
  expect words.map(word => rules.role_of(word)?.name else "none")
    == ["skip", "skip", "headline", "date", "paragraph", "none", "none", "none", "none"]
}

expect SiteRules().is_empty() and SiteRules().roles_in_use() == Roles {}
expect SiteRules(skip: ["a"], date: ["b"]).roles_in_use() == Roles { skip: true, date: true }
