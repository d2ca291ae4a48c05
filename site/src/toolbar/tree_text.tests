import test_tabs { css }
import ../helpers {
  best_case_of, date_of, open_study, open_tree_text, paste_own_tree, paste_tree, range_of,
  saved_study, try_tree, verdict,
}
import ../rules/fixtures { pair, parted, ranged }

with test_tabs

test "a pasted tree keeps the homes of species that it shares, and lengthens the timeline" {
  tab = open_study(parted(30, 10, [0, 1, 2]))
  expect open_tree_text(tab) == `((a[&home="West"]:10,b[&home="East"]:10):20,c[&home="Isle"]:30);`
  tab.type("Newick", `((b:5,d[&home="West"]:5):55,e[&home="Mu"]:60);`)
  expect tab.texts(css(".remarks"))
    == ["3 species, from 60 Ma. The timeline will be lengthened to fit. No land is called Mu."]
  tab.click("Use this tree")
  expect saved_study(tab).family.nodes[2..].map(node => node.home else -1) == [1, 0, -1]
  expect date_of(tab, "Date of b + e") == "60 Ma" and verdict(tab) == "1 sea crossing"
  tab.click("Undo")
  expect saved_study(tab) == parted(30, 10, [0, 1, 2])
}

test "a tree with a mistake can't be used, and using one that's unchanged changes nothing" {
  tab = open_study(parted(30, 10, [0, 1, 2]))
  try_tree(tab, "(a,b);")
  expect tab.is_visible("Every branch needs a length, as in (a:5,b:5).")
    and tab.is_disabled("Use this tree")
  tab.click("Cancel")
  paste_own_tree(tab)
  expect tab.is_disabled("Undo")
}

test "a deep tree is refused if a species falls short of the present by more than half a step" {
  tab = open_study(parted(30, 10, [0, 1, 2]))
  expect try_tree(tab, "((a:1,b:1):395,c:400);")
    == "Every species has to reach the present, but a is 4 million years short."
  expect tab.is_disabled("Use this tree")
  tab.type("Newick", "((a:4.6,b:5):395,c:400);")
  tab.click("Use this tree")
  expect date_of(tab, "Date of a + c") == "400 Ma" and date_of(tab, "Date of a + b") == "5 Ma"
}

test "a fork keeps its date though both its species fall a little short" {
  tab = open_study(parted(30, 10, [0, 1, 2]))
  paste_tree(tab, "((a:4.4,b:4.4):395.2,c:400);")
  expect date_of(tab, "Date of a + b") == "5 Ma"
}

// A species has one home, so one that's on two lands is entered twice.
test "species that share a name aren't moved to each other's homes by a pasted tree" {
  var study = parted(30, 10, [0, 1, 0])
  expect study.rename_node(3, "a")
  tab = open_study(study)
  expect verdict(tab) == "1 sea crossing"
  expect paste_tree(tab, "((a:12,a:12):18,c:30);")
    == "3 species, from 30 Ma. Species called a differ in their homes, so write each one's."
  expect saved_study(tab).family.nodes[2..].map(node => node.home else -1) == [-1, -1, 0]
}

test "a species keeps its home in a pasted tree, though a fork has its name" {
  var study = parted(30, 10, [0, 1, 0])
  expect study.rename_node(1, "b")
  tab = open_study(study)
  paste_tree(tab, "((a:12,b:12):18,c:30);")
  expect saved_study(tab).family.nodes[2..].map(node => node.home else -1) == [0, 1, 0]
}

test "a fork that's been given a number for a name keeps it" {
  var study = parted(30, 10, [0, 1, 0])
  expect study.rename_node(1, "2")
  tab = open_study(study)
  paste_own_tree(tab)
  expect saved_study(tab).family.nodes[1].name == "2"
}

test "a home that's written after its species' length is used" {
  tab = open_study(parted(30, 10, [0, 0, 0]))
  paste_tree(tab, `((a:10,b:10[&home="East"]):20,c:30);`)
  expect verdict(tab) == "1 sea crossing"
}

test "the dialog counts the ranges that it read, stretched and cut" {
  tab = open_study(pair())
  remarks = paste_tree(
    tab,
    `(((a:0.2,b:0.2)[&height_95%_HPD={0.1,0.4}]:0.4,c:0.6)[&height_95%_HPD={0.3,1.2}]:399.4,`
      + `d:400)[&height_95%_HPD={350,520}];`,
  )

  expect remarks
    == "4 species, from 400 Ma. The timeline will be lengthened to fit. "
      + "2 forks are made older, to stay a step before a descendant. 3 ranges were read. "
      + "2 were stretched to hold a fork that's made older. 1 was cut at 500 Ma."
  forks = ["a + b", "a + c", "a + d"]
  expect forks.map(fork => date_of(tab, "Date of {fork}")) == ["1 Ma", "2 Ma", "400 Ma"]
  expect forks.map(fork => range_of(tab, fork)) == ["1 to 0", "2 to 0", "500 to 350"]
  expect saved_study(tab).span == 500 and verdict(tab) == "1 sea crossing"
  expect best_case_of(tab) == "Best case: 1 sea crossing. The tree is already at its best case."
}

test "the dialog's own text changes nothing, even for a tree that was built by hand" {
  var study = ranged(pair(), [("X", 60, 55), ("Root", 100, 0)])
  study.add_relative(2)
  tab = open_study(study)
  expect paste_own_tree(tab).contains(`)X[&height_95%_HPD={55,60}]:20,`)
  expect saved_study(tab) == study and tab.is_disabled("Undo")
}

test "a pasted tree has just the ranges that are written in it" {
  tab = open_study(ranged(pair(), [("X", 60, 40)]))
  paste_tree(tab, "((a:50,b:50)X:20,(c:45,d:45)Y:25)Root;")
  expect saved_study(tab) == pair()
}

const beast_line = `  tree TREE1 = [&R] ((1[&height_95%_HPD={0.0,1.4E-14}]:50,2:50)`
  + `[&height_95%_HPD={40.4,54.6},length_95%_HPD={9,31}]:20,(3:45,4:45)`
  + `[&CAheight_95%_HPD={30,60},height_95%_HPD={38.2,54.4}]:25)`
  + `[&height_range={50,140},height_95%_HPD={61.0,112.3}];`

const beast_file = """
  #NEXUS
  Begin taxa;
    Dimensions ntax=4;
    Taxlabels a b c d;
  End;
  Begin trees;
    Translate 1 a, 2 b, 3 c, 4 d;
  {beast_line}
  End;
  """

test "a BEAST summary tree is pasted whole" {
  tab = open_study(pair())
  expect paste_tree(tab, beast_file)
    == "4 species, from 70 Ma. The timeline will be lengthened to fit. 3 ranges were read."
  pasted = saved_study(tab)
  expect pasted.family.nodes.filter_map(node => node.home) == [0, 1, 0, 1] and pasted.span == 112
  expect ["a + b", "c + d", "a + d"].map(fork => range_of(tab, fork))
    == ["55 to 40", "54 to 38", "112 to 61"]
  expect verdict(tab) == "2 sea crossings"
  expect best_case_of(tab) == "Best case: 1 sea crossing. It moves a + b to 55 Ma."
  paste_own_tree(tab)
  expect saved_study(tab) == pasted
  tab.click("Undo")
  expect saved_study(tab) == pair()
}

test "NEXUS with two trees, or a species that its table lacks, can't be used" {
  (text, reason) = each(
    (
      beast_file.replace(beast_line, "{beast_line}\n{beast_line}"),
      "That NEXUS has several trees. Paste just one, such as the summary tree.",
    ),
    (beast_file.replace(", 4 d", ""), "The Translate table has no species 4."),
  )
  tab = open_study(pair())
  expect try_tree(tab, text) == reason and tab.is_disabled("Use this tree")
}

test "a home is used from Taxlabels, a Translate table, an NHX comment or single quotes" {
  tab = open_study(pair())
  text = each(
    `#NEXUS begin taxa; taxlabels a[&home="West"] b[&home="West"]; end; begin trees; tree t = (a:5,b:5); end;`,
    "#NEXUS begin trees; translate 1 a, 2 b[&home=West]; tree t = (1:5,2:5); end;",
    "#NEXUS begin taxa; taxlabels a b[&home=East]; end; begin trees; tree t = (a:5,b[&home=West]:5); end;",
    "(a:5,b:5[&&NHX:S=x:home=West:B=90]);",
    "(a:5,b[&home='West']:5);",
  )
  expect paste_tree(tab, text) == "2 species, from 5 Ma."
  expect saved_study(tab).family.nodes[1..].map(node => node.home else -1) == [0, 0]
  expect verdict(tab) == "No sea crossings"
}

test "a home in an NHX comment that names no land is reported, and its species stays put" {
  tab = open_study(pair())
  expect paste_tree(tab, "(a:5,b:5[&&NHX:home=Tasmania]);")
    == "2 species, from 5 Ma. No land is called Tasmania."
  expect saved_study(tab).family.nodes[2].home == 1 and verdict(tab) == "1 sea crossing"
}

test "a home in a list that follows the tree wins, and a list's comments can be inside each other" {
  (text, homes, count) = each(
    (
      "#NEXUS begin trees; translate 1 a, 2 b[&home=East]; tree t = (1:5,2[&home=East]:5); end; "
        + "begin taxa; taxlabels a[&home=East] b[&home=West]; end;",
      [1, 0],
      "1 sea crossing",
    ),
    (
      "#NEXUS begin taxa; taxlabels a b[see [1]][&home=West]; end; "
        + "begin trees; tree t = (a:5,b:5); end;",
      [0, 0],
      "No sea crossings",
    ),
  )
  tab = open_study(pair())
  paste_tree(tab, text)
  expect saved_study(tab).family.nodes[1..].map(node => node.home else -1) == homes
  expect verdict(tab) == count
}

test "a comment in a Newick tree can't have another inside it" {
  tab = open_study(pair())
  expect try_tree(tab, "(a:5,b[see [1]][&home=West]:5);")
    == "That isn't a Newick tree: expected `)`, on line 1, column 15."
  expect tab.is_disabled("Use this tree")
}
