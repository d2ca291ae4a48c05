// The studies that come with the page. Their trees are simplified, and their dates are round
// figures.
import ../rules/ages { Age, Scale }
import ../rules/formats/reader { read_tree }
import ../rules/lands { Land, Name }
import ../rules/study { Entries, Study }
import ./gondwana
import ./hawaii

const beech_tree = """
  ((N._obliqua[&home="South America"]:38,
    (N._cunninghamii[&home="Australia"]:22, N._menziesii[&home="New Zealand"]:22):16)Lophozonia:30,
   ((N._alessandrii[&home="South America"]:44,
     (N._gunnii[&home="Australia"]:32,
      (N._fusca[&home="New Zealand"]:8, N._solandri[&home="New Zealand"]:8):24):12)Fuscospora:14,
    ((N._pumilio[&home="South America"]:18, N._dombeyi[&home="South America"]:18):30,
     (N._grandis[&home="New Guinea"]:24,
      (N._balansae[&home="New Caledonia"]:12, N._codonandra[&home="New Caledonia"]:12):12
     )Brassospora:24):10):10)Nothofagus;
  """

const baobab_tree = """
  (A._digitata[&home="Africa"]:24,
   (A._gregorii[&home="Australia"]:18,
    ((A._grandidieri[&home="Madagascar"]:5, A._suarezensis[&home="Madagascar"]:5):7,
     (A._za[&home="Madagascar"]:7, A._rubrostipa[&home="Madagascar"]:7):5):6):6)Adansonia;
  """

const silversword_tree = """
  (((A._grayanum[&home="Maui"]:0.8, A._caliginis[&home="Maui"]:0.8):0.4,
    A._kauense[&home="Hawaiʻi"]:1.2)Argyroxiphium:4.2,
   ((W._gymnoxiphium[&home="Kauaʻi"]:3.2, D._paleata[&home="Kauaʻi"]:3.2):1.2,
    (D._latifolia[&home="Kauaʻi"]:3.6,
     ((D._herbstobatae[&home="Oʻahu"]:1.1, D._sherffiana[&home="Oʻahu"]:1.1):1.2,
      (D._menziesii[&home="Maui"]:1.0,
       (D._arborea[&home="Hawaiʻi"]:0.4, D._ciliolata[&home="Hawaiʻi"]:0.4):0.6):1.3)Railliardia:1.3
    ):0.8):1.0)Silversword_alliance;
  """

pub const beeches = example(
  "Southern beeches",
  "Nothofagus is the classic case for riding apart on Gondwana. Did it ride to New Zealand too?",
  :continents,
  140,
  gondwana.landmasses,
  beech_tree,
)

pub const baobabs = example(
  "Baobabs",
  "They live on three pieces of Gondwana, but look far too young to have ridden there.",
  :continents,
  140,
  gondwana.landmasses,
  baobab_tree,
)

pub const silverswords = example(
  "Hawaiian silverswords",
  "Each island rises over the hot spot and drifts away. The family may be older than all its homes.",
  :islands,
  70,
  hawaii.landmasses,
  silversword_tree,
)

pub const all: List<Study> = [beeches, baobabs, silverswords]

fn example(title: Name, note: Str, scale: Scale, span: Age, lands: List<Land>, tree: Str) -> Study {
  reading = read_tree(tree, lands, scale) catch bad { panic("{bad.reason}") }
  Study.of(Entries { title, note, scale, span, lands, family: reading.family })
    else panic("an example keeps the rules")
}
