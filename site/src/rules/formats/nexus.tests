import ../fixtures { square }
import ../lands { Land }
import ./reader { read_tree }

// The species' names, or else why the text is refused.
fn outcome(text: Str) -> Text {
  family = read_tree(text, [], :continents).family catch BadTree(bad) { return bad.reason }
  family.species_of(0).map(id => family.nodes[id].name).join("/")
}

fn file(taxa: Str, commands: Str) -> Text {
  "#NEXUS\nBegin taxa;\n{taxa}\nEnd;\nBegin trees;\n{commands}\nEnd;\n"
}

test "species are named by the Translate table, or by Taxlabels, or in the tree itself" {
  (taxa, commands) = each(
    ("Taxlabels x y;", "Translate 2 'it''s; b', 1 N._a; tree T = (1:5,2:5)2;"),
    (
      "",
      "TRANSLATE\n\t1 N._a [one],\n\t2 'it''s; b',\n;\nTREE * 'a = b' [&lnP=-1] = [&R] (1:5,2:5);",
    ),
    ("", "Translate 1 N._a; tree T=(1:5,'it''s; b':5);"),
    ("Taxlabels 'it''s; b' N._a[&!color=#f00];", "utree T = (2:5,1:5);"),
    ("Taxlabels 'it''s; b' N._a;", "tree T = (N._a:5,'it''s; b':5);"),
    ("", "tree T = (N._a:5,'it''s; b':5);"),
  )
  expect outcome(file(taxa, commands)) == "N. a/it's; b"
}

test "a number is a species' own name if the taxa have that name, or aren't listed" {
  expect outcome(file(each("", "Taxlabels 7 1;"), "tree T = (1:5,7:5);")) == "1/7"
}

test "comments, other blocks and what's in quotes are passed over" {
  other = each(
    "[ it's [not]; tree X = (x:1,y:1); ]",
    `begin figtree; set title="it's; tree"; set trees.order=false; end;`,
    "begin notes; text 'a; tree [' ; title Darwin's; ; end;",
  )
  text = " \r\n#nexus {other} begin trees; tree tree = (a:5,b:5); end; {other}"
  expect outcome(text) == "a/b"
}

test "each mistake has its own reason" {
  tree = "tree T = (1:5,2:5);"
  expect outcome(each("#NEXUS", file("", "[{tree}]"))) == "That NEXUS has no tree."
  expect outcome(file("", tree + tree)).starts_with("That NEXUS has several trees.")
  expect outcome(file("", "{tree} End; Begin trees; {tree}")).contains("several trees")
  expect outcome(file("Taxlabels a b;", "Translate 1 a; {tree}"))
    == "The Translate table has no species 2."
  expect outcome(file("Taxlabels a;", tree)) == "Taxlabels has no species 2."
  expect outcome(file("", "Translate 1 a, 2 b, 1 c; {tree}")).ends_with("has species 1 twice.")
  for broken in ["Translate 1 a 2 b; {tree}", "tree T;", "tree T = (1:5,2:5) x y;", "[ {tree}"] {
    expect outcome(file("", broken)).starts_with("That isn't a NEXUS tree: expected")
  }
}

test "of two mistakes, the one that's written first is given" {
  later = each("tree U = (1:5,2:5);", "[ unclosed", "Translate 1 a, 1 b;")
  expect outcome(file("Taxlabels a;", "tree T = (1:5,2:5); {later}"))
    == "Taxlabels has no species 2."
}

const pieces = [
  " tree ", " translate ", " taxlabels ", "=", ";", ",", "[", "]", "'", "\"", "(1:5,2:5)", " 1 ",
  "é", "[&home=", "[&&NHX:", ":",
]

test "no NEXUS makes it panic or hang" (picks: List<u8>) {
  _ = outcome("#NEXUS " + picks.map(pick => pieces[Int(pick) % pieces.size]).join(""))
}

const atlas: List<Land> = [
  square("West", 0, [(0, 100)]),
  square("New Zealand", 1, [(0, 300)]),
  square("Hawai'i", 2, [(0, 500)]),
  square("'Eua", 3, [(0, 700)]),
]

// Each species' home, or "-" if it has none, and then any that name no land.
fn homes(text: Str) -> List<Text> {
  reading = read_tree(text, atlas, :continents)
  species = reading.family.nodes.filter(node => node.is_species())
  species.map(node => node.home.map(home => Text(atlas[home].name)) else "-")
    + reading.unknown_homes
}

table Place | name: Str {
  west      | "West"
  zealand   | "New Zealand"
  hawaii    | "Hawai'i"
  eua       | "'Eua"
  nowhere   | "Mu"
}

// What can be written before and after a home, in its comment or in others.
table Style   | before: Str                        | after: Str {
  plain       | "[&"                               | "]"
  among_notes | " [it's] [&rate=1,old_home=West, " | `,note='a,home=West',set="b,home=West"][x]`
  nhx         | "[&&NHX:"                          | "]"
  among_nhx   | "[&&NHX:S=x:"                      | ":B=90:old_home=West]"
}

type Quotes = bare | single | double
data Written { place: Place, style: Style, quotes: Quotes }

fn comment(written: Written?) -> Text {
  Written { place, style, quotes } = written else return ""
  value = match quotes {
    :bare => Text(place.name)
    :single => "'{place.name.replace("'", "''")}'"
    :double => "\"{place.name}\""
  }

  "{style.before}home={value}{style.after}"
}

test "a species gets the last home that's written for it, anywhere and in any form" (
  in_taxa: Written?,
  in_table: [Written?; 2],
  in_tree: [Written?; 2],
) {
  (has_table, label, taxa_come_first) = each(
    (true, "7", true),
    (true, "b", true),
    (false, "2", true),
    (false, "b", true),
    (true, "7", false),
  )
  taxa = "begin taxa; taxlabels a b{comment(in_taxa)} c; end;"
  table = "translate 7{comment(in_table[0])} b{comment(in_table[1])}, 2 a, 3 c;"
  tree = "tree t = (a:5,{label}{comment(in_tree[0])}:5{comment(in_tree[1])},c:5);"
  trees = "begin trees; {if has_table { table } else { "" }} {tree} end;"
  var written: List<Written?> = if has_table { in_table[..] + in_tree[..] } else { in_tree[..] }
  written.insert(if taxa_come_first { 0 } else { written.size }, in_taxa)
  expected: List<Text> = match written.filter_map(it => it).last()?.place {
    none => ["-", "-", "-"]
    some(:nowhere) => ["-", "-", "-", "Mu"]
    some(place) => ["-", place.name, "-"]
  }

  expect homes(if taxa_come_first { "#NEXUS {taxa} {trees}" } else { "#NEXUS {trees} {taxa}" })
    == expected
}

test "species that share a name each get the home that's written by their number" {
  (taxa, table) = each(
    ("Taxlabels a[&home=West] a[&home='New Zealand'] a;", ""),
    ("", "Translate 2 a[&home='New Zealand'], 1 a[&home=West], 3 a;"),
  )
  expect homes(file(taxa, "{table} tree T = (1:5,2:5,3:5);")) == ["West", "New Zealand", "-"]
}

test "a list's other comments don't hide its homes, and a taxon that isn't in the tree has no say" {
  taxa = `Taxlabels a[see [1]][&home=West] b[&from="see [2]",home=West] c[&home=Mu];`
  expect homes(file(taxa, "tree T = (a:5,b:5);")) == ["West", "West"]
}
