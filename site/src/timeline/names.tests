import test_tabs { BrowserTab, css, open_tab }
import ../helpers { open_tree_text, paste_tree }

// How much of a name fits depends on the window's width.
fn open_laptop() -> BrowserTab {
  tab = open_tab("/")
  tab.resize(1280, 800)
  tab
}

// The form of a species' name that's in sight, with "…" after it if it's cut.
fn shown_name(tab: BrowserTab, name: Str) -> Text {
  full = css(".full", text: name)
  is_full = tab.bounding_box(full).y < tab.bounding_box(name).y + 11.0
  shown = if is_full { full } else { css(".short", text: abbreviated(name) else name) }
  "{tab.texts(shown)[0]}{if tab.overflows_horizontally(shown) { "…" } else { "" }}"
}

test "a name that doesn't fit has its genus as an initial, in the tree alone" with test_tabs {
  tree = "((Argyroxiphium_sandwicense:5,Argyroxiphium_kauense:5):15,Nothofagus_cunninghamii:20);"
  tab = open_laptop()
  paste_tree(tab, tree)
  for (name, shown) in [
    ("Argyroxiphium sandwicense", "A. sandwicense"),
    ("Argyroxiphium kauense", "A. kauense"),
    ("Nothofagus cunninghamii", "N. cunninghamii"),
  ] {
    expect shown_name(tab, name) == shown
    tab.click(name)
    expect tab.value("Species") == name and shown_name(tab, name) == shown
  }

  expect open_tree_text(tab) == tree
}

test "a long second word gets the room that it needs, and a name that fits is in full"
    with test_tabs {
  set_time_limit(120s)
  (name, shown) = each(
    ("Rhododendron pseudochrysanthum", "R. pseudochrysanthum"),
    ("Mammillaria mammillariaeformis", "M. mammillariaeformis"),
    ("Ornithogalum adseptentrionesvergentulum", "O. adseptentrionesvergentulum"),
    ("W. pseudogymnoxiphium", "W. pseudogymnoxiphium"),
  )
  tab = open_laptop()
  paste_tree(tab, "('{name}':5,Poa_annua:5);")
  expect shown_name(tab, name) == shown and shown_name(tab, "Poa annua") == "Poa annua"
  tab.click(name)
  expect shown_name(tab, name) == shown

  // The tree still lines up with its ruler.
  expect tab.bounding_box(css(".tree")).width == tab.bounding_box(css("#axis")).width
}
