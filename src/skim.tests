import ./site

// The claim would also hold of a skim that never moved.
test "an ordinary menu is skimmed right up to its closing tag" {
  var name = Name()
  for byte in "menu".bytes { name.push(byte) }
  link = each(`<link to="/a b">Home`, `<link to='/a b' alt=''>Today's`, `<link title="Ann's">Home`)
  links = "<box>{link}</link></box> ".repeat(each(1..20))
  expect skip_other_tags("{links}</menu>{" ".repeat(70)}", 0, name, proof_only(site.no_rules()))
    == links.size
}
