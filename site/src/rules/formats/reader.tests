import ../fixtures { grown, parted }

pub const atlas: List<Land> = parted(2, 1, [0, 0, 0]).lands

fn nodes_of(text: Str, scale: Scale = :continents) -> List<Text> {
  read_tree(text, atlas, scale).family.nodes.map(node => "{node.name}@{node.age}<{node.parent}")
}

fn refusal(text: Str) -> Text {
  _ = read_tree(text, atlas, :continents) catch BadTree(bad) { return bad.reason }
  "accepted"
}

test "dates are counted back from the present, in the study's steps" {
  text = "((N._fusca:2.04, 'it''s':2.04)Pair:3.5, c:5.54);"
  expect nodes_of(text) == ["@6<0", "Pair@2<0", "N. fusca@0<1", "it's@0<1", "c@0<0"]
  expect nodes_of(text, scale: :islands)[..2] == ["@55<0", "Pair@20<0"]
}

test "comments, support values and forks with one branch are passed over" {
  expect nodes_of("[&R] (((a[&rate=1]:[x]1):2, b:3)0.98:4[y],\n c:7):0.0")
    == ["@7<0", "@3<0", "a@0<1", "b@0<1", "c@0<0"]
}

test "forks that round to the same date are kept in order, and counted" {
  reading = read_tree("((a:0.2,b:0.2):0.1,c:0.3);", atlas, :continents)
  expect reading.family.nodes.map(node => Int(node.age)) == [2, 1, 0, 0, 0] and reading.nudged == 2
}

test "a fork that's just halfway between two steps gets the older, however its sums round" {
  expect nodes_of("(((a:2.5,b:2.5):0.1,c:2.6):5.3,d:7.9);")[..3] == ["@8<0", "@4<0", "@3<1"]
  expect nodes_of("((a:0.35,b:0.35):0.3,c:0.65);", scale: :islands)[..2] == ["@7<0", "@4<0"]
}

test "a home that isn't on the map is reported" {
  reading = read_tree(`(a[&home="East"]:5,b[&home="Mu"]:5);`, atlas, :continents)
  expect reading.family.nodes[1].home == 1 and reading.family.nodes[2].home is none
  expect reading.unknown_homes == ["Mu"]
}

test "a species' home is used or reported, wherever and however it's noted" {
  name = each("East", "Mu")
  home = each("home=\"{name}\"", "home={name}", " home = \"{name}\" ")
  note = "[&{each("", "rate=1,", "range=\{1,2\},", "old_home=West,")}{home}{each("", ",rate=1")}]"
  species = each("b{note}:5", "b:{note}5", "b:5{note}", "b[x]{note}:5[y]", "(b:2){note}:3")
  reading = read_tree("(a:5,{species});", atlas, :continents)
  expect reading.family.nodes.map(node => node.home else -1)
    == [-1, -1, if name == "East" { 1 } else { -1 }]
  expect reading.unknown_homes.has("Mu") == (name == "Mu")
}

// The root's range, as its older and younger ends, when it has this note.
fn root_range(note: Str, scale: Scale = :continents) -> (Int, Int)? {
  range = try read_tree("(a:5,b:5){note};", atlas, scale).family.nodes[0].range
  (range.oldest, range.youngest)
}

test "a fork's height_95%_HPD is its range, to the nearest steps, wherever it's noted" {
  hpd = each(`height_95%_HPD={3.44,8.46}`, ` height_95%_HPD = { 846E-2 , 3.44 } `)
  before = each("", `height_range={1,2},`, `CAheight_95%_HPD={1,2},`, `size=5",`)
  note = "[&{before}{hpd}{each("", `,length_95%_HPD={1,2}`)}]"
  placed = each(note, "name[x]{note}:0", ":{note}0", ":0{note}")
  expect root_range(placed) == (8, 3) and root_range(placed, scale: :islands) == (85, 34)
}

test "no other note is a range, and nor is one on a species or on a fork with one branch" {
  key = each("CAheight_95%_HPD", "height_95%_HPD_2", "length_95%_HPD", "height_range")
  expect root_range("[&{key}=\{1,2}]") is none
  expect root_range(`[&remark="see,height_95%_HPD={1,2},above"]`) is none
  note = "[&height_95%_HPD={each(`{1,2}`, "junk")}]"
  nodes = read_tree("(a{note}:5,((b:1,c:1):1){note}:3);", atlas, :continents).family.nodes
  expect nodes.all(node => node.range is none)
}

test "a range that isn't two dates refuses the tree" {
  value = each(
    "",
    "=",
    "=5",
    `={}`,
    `={5}`,
    `={5,}`,
    `={1,2,3}`,
    `={a,b}`,
    `={-1,2}`,
    `={NaN,2}`,
    `={1,inf}`,
    `={1,2`,
    `={1,2}3`,
  )
  expect refusal("(a:5,b:5)[&height_95%_HPD{value}];").contains("has to be two dates")
}

test "a range is stretched only to hold a fork that's made older, and is cut at the longest timeline" {
  (length, ends, range, stretched, cut) = each(
    ("0.2", "0,0.4", (1, 0), 1, 0),
    ("0.2", "0,0.5", (1, 0), 0, 0),
    ("0.2", "5,9", (9, 1), 1, 0),
    ("1", "5,9", (9, 5), 0, 0),
    ("1", "5,500.4", (500, 5), 0, 0),
    ("1", "5,500.5", (500, 5), 0, 1),
    ("1", "600,1e300", (500, 500), 0, 1),
    ("0.2", "5,600", (500, 1), 1, 1),
  )
  reading = read_tree("(a:{length},b:{length})[&height_95%_HPD=\{{ends}}];", atlas, :continents)
  expect reading.family.nodes[0].range == Range { oldest: range.0, youngest: range.1 }
  expect reading.stretched == stretched and reading.cut == cut and reading.family.root_age() == 1
}

test "each mistake has its own reason" {
  expect refusal("(a:5,b:5").starts_with("That isn't a Newick tree")
  expect refusal("(a:5,:5)").contains("the name of a species")
  expect refusal("(a:5,b:-5)").contains("a length of 0 or more")
  expect refusal("(a,b);") == "Every branch needs a length, as in (a:5,b:5)."
  expect refusal("(a:5,b:9);").ends_with("but a is 4 million years short.")
  expect refusal("(a:9,(b:2,c:1.25):5);").ends_with("but c is 2.75 million years short.")
  expect refusal("((a:1e308,b:1):1e308,c:1);").contains("beyond 500 Ma")
  expect refusal("(a:501,b:501);").contains("beyond 500 Ma")
  expect refusal("a;") == "A tree needs from 2 to 40 species."
  expect refusal("({List.filled(41, "a:1").join(",")});") == "A tree needs from 2 to 40 species."
  expect refusal("(".repeat(5000)).contains("too many brackets")
}

// The tree's text, with each species' branch cut short by some hundredths of a step.
fn cut_short(tree: Family, id: Size, scale: Scale, cuts: [Int]) -> Text {
  node = tree.nodes[id]
  hundredths = 100 * (tree.nodes[node.parent].age - node.age) - cuts[id]
  length = (F64(hundredths) / F64(100 * scale.steps_per_million)).to_fixed(3)
  if node.is_species() { return "n{id}:{length}" }
  "({tree.children(id).map(child => cut_short(tree, child, scale, cuts)).join(",")})n{id}:{length}"
}

test "a tree of any depth keeps its dates, or is refused for a species that's over half a step short" (
  seeds: List<u8>,
  picks: List<u8>,
  scale: Scale,
) {
  tree = grown(seeds, each(500, 20), 3)
  most = each(50, 51)

  // One species falls short by `most`, the next reaches the present, and the rest are in between.
  species = tree.species_of(0)
  worst = Int(picks.first() else 0) % species.size
  var cuts = List.filled(tree.nodes.size, 0)
  for i, id in species { cuts[id] = Int(picks.get(i) else 49) % 50 }
  cuts[species[worst]] = most
  cuts[species[(worst + 1) % species.size]] = 0

  // Each fork but the root is made nearly half a step younger, and so keeps its nearest step.
  for id in tree.forks()[1..] {
    for child in tree.children(id) { cuts[child] += 49 }
    cuts[id] -= 49
  }

  reading = read_tree(cut_short(tree, 0, scale, cuts), atlas, scale) catch BadTree(bad) {
    amount = if scale == :islands { "0.051" } else { "0.51" }
    expect most == 51
      and bad.reason.ends_with(" n{species[worst]} is {amount} million years short.")
    return
  }

  expect most == 50 and reading.nudged == 0
  for node in reading.family.nodes {
    expect node.age == tree.nodes[node.name[1..].to_int() else panic("it's numbered")].age
  }
}

test "no text makes it panic" (text: Text) { _ = refusal(text) }

test "a colon ends a home only in an NHX comment, and a quote needn't be one of a pair" {
  text =
    "(a[&home=A:B]:5,b[&&NHX:home=C:D=1]:5,c[&home='Eua]:5,d[&home='Uta]:5,e[&home='x, [y]']:5);"
  expect read_tree(text, atlas, :continents).unknown_homes == ["A:B", "C", "'Eua", "'Uta", "x, [y]"]
}
