import ./newick

// The species' names, or else why the text is refused.
fn outcome(text: Str) -> Text {
  family = newick.read(text, [], :continents).family catch BadTree(bad) { return bad.reason }
  family.species_of(0).map(id => family.nodes[id].name).join("/")
}

fn file(taxa: Str, commands: Str) -> Text {
  "#NEXUS\nBegin taxa;\n{taxa}\nEnd;\nBegin trees;\n{commands}\nEnd;\n"
}

test "species are named by the Translate table, or by Taxlabels, or in the tree itself" {
  (taxa, commands) = each(
    ("Taxlabels x y;", "Translate 2 'it''s; b', 1 N._a; tree T = (1:5,2:5)2;"),
    (
      "",
      "TRANSLATE\n\t1 N._a [one],\n\t2 'it''s; b',\n;\nTREE * 'a = b' [&lnP=-1] = [&R] (1:5,2:5);",
    ),
    ("", "Translate 1 N._a; tree T=(1:5,'it''s; b':5);"),
    ("Taxlabels 'it''s; b' N._a[&!color=#f00];", "utree T = (2:5,1:5);"),
    ("Taxlabels 'it''s; b' N._a;", "tree T = (N._a:5,'it''s; b':5);"),
    ("", "tree T = (N._a:5,'it''s; b':5);"),
  )
  expect outcome(file(taxa, commands)) == "N. a/it's; b"
}

test "a number is a species' own name if the taxa have that name, or aren't listed" {
  expect outcome(file(each("", "Taxlabels 7 1;"), "tree T = (1:5,7:5);")) == "1/7"
}

test "comments, other blocks and what's in quotes are passed over" {
  other = each(
    "[ it's [not]; tree X = (x:1,y:1); ]",
    `begin figtree; set title="it's; tree"; set trees.order=false; end;`,
    "begin notes; text 'a; tree [' ; title Darwin's; ; end;",
  )
  text = " \r\n#nexus {other} begin trees; tree tree = (a:5,b:5); end; {other}"
  expect outcome(text) == "a/b"
}

test "each mistake has its own reason" {
  tree = "tree T = (1:5,2:5);"
  expect outcome(each("#NEXUS", file("", "[{tree}]"))) == "That NEXUS has no tree."
  expect outcome(file("", tree + tree)).starts_with("That NEXUS has several trees.")
  expect outcome(file("", "{tree} End; Begin trees; {tree}")).contains("several trees")
  expect outcome(file("Taxlabels a b;", "Translate 1 a; {tree}"))
    == "The Translate table has no species 2."
  expect outcome(file("Taxlabels a;", tree)) == "Taxlabels has no species 2."
  expect outcome(file("", "Translate 1 a, 2 b, 1 c; {tree}")).ends_with("has species 1 twice.")
  for broken in ["Translate 1 a 2 b; {tree}", "tree T;", "tree T = (1:5,2:5) x y;", "[ {tree}"] {
    expect outcome(file("", broken)).starts_with("That isn't a NEXUS tree: expected")
  }
}

const pieces = [
  " tree ", " translate ", " taxlabels ", "=", ";", ",", "[", "]", "'", "\"", "(1:5,2:5)", " 1 ",
  "é",
]

test "no NEXUS makes it panic or hang" (picks: List<u8>) {
  _ = outcome("#NEXUS " + picks.map(pick => pieces[Int(pick) % pieces.size]).join(""))
}
