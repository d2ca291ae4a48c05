# Reviews

## 2027-01-09, at 319e7d9

The *pair study* is `pair()` in site/src/rules/fixtures.tests. West and East touch from 100 to 55
Ma, a and c live on West, b and d on East, and the tree is `((a:50,b:50)X:20,(c:45,d:45)Y:25)Root;`.

### What was tried

- 120 generated studies with turning, emerging and sinking lands, up to half of them recalibrated
  on the page, against a separate brute-force model. The dates, counts, ties, best cases, best-case
  homes and "Use these dates" all agreed.
- About 30 odd Newick and NEXUS texts, long names, a phone's width, a canceled drag, deleting and
  undoing, replacing a study and getting it back, a file cut short, full storage, two tabs, the
  largest study, and 2,100 random steps. Nothing panicked. A browser crash wasn't tried.

### Bugs, worst first

1. **The page says that no date changes the count, when one does.**
   - Input: a study of islands whose timeline starts at 10.0 Ma, with two lands that never touch,
     Africa and Tenerife. Paste `(a[&home=Tenerife]:5,b[&home=Tenerife]:5)Root;`, type 11.6 for
     Tenerife's emergence, and choose Root.
   - Right answer: a Root that's older than Tenerife needs 2 crossings, and not none. SPEC.md says
     that the page reveals when the explanation changes, and README.md that it "gives the nearest
     date that changes the count". At the least, it mustn't deny that there's one.
   - Seen: "No date for this fork changes the count." Type 12 in "Splits", and there are 2.
   - It can hide a lower count too. In the pair study, move East's older keyframe to 100 Ma, so that
     the lands touch only then. X gets the same sentence, but typing 100 for it takes the count from
     2 to 1.

2. **Some homes that are written in a pasted tree are dropped without a word, and the count is for
   the old homes.**
   - Input: in the pair study, paste this.

         #NEXUS
         begin taxa; taxlabels a[&home="West"] b[&home="West"]; end;
         begin trees; tree t = (a:5,b:5); end;

   - Right answer: both species are on West, with no crossings, or else the dialog says that a home
     wasn't read. README.md says that a home "can be in any of its comments, with or without
     quotes".
   - Seen: the dialog says only "2 species, from 5 Ma." Then b is on East, and there's 1 crossing.
   - A home in a Translate table is dropped in the same way, and so is `b[&&NHX:home=West]`. One in
     single quotes, `b[&home='West']`, isn't used either, though the dialog then says "No land is
     called 'West'."

3. **The timeline's start can't be typed with a comma.**
   - Input: on the Hawaiian silverswords, with the browser in English, type "7,5" for "Timeline
     starts (Ma)" in the study's settings.
   - Right answer: the timeline starts at 7.5 Ma. README.md says that "a comma in a typed date is a
     decimal point", and the other date fields take one.
   - Seen: Save is disabled. On the southern beeches it's the same for "150,5", but "150.5" is
     taken. The only hint is the range of starts, which the date is within.

### For the owner to decide

- **A home that names no land becomes the species' old home.** In the pair study, paste its tree
  with `b[&home=west]` and `d[&home="Tasmania"]`. The dialog says "No land is called west or
  Tasmania", but not that b and d will be on East, and the page counts 2 crossings. README.md gives
  the old home only to a species that names none.
- **"Use this tree" can take back another tab's work.** Open "Paste a tree", change a date and a
  range in a second tab, and use the first tab's untouched text. Both changes go, with no warning,
  and only the first tab's Undo has them.
- **Shrinking can make a plausible tree implausible.** Paste `((a:10,b:10)X:1,c:11)Root;`, give X
  "10 to 10" and Root "11 to 10", and recalibrate X to 4. Root goes to 5 Ma with the range 4 to 4,
  and "No dating is plausible."
- **Recalibrating there and back loses dates.** In the pair study, Root to 7 and then to 70 leaves Y
  at 50 Ma, and not 45. Undo has the old tree, but only until a reload.
- **A contact between two steps is missed.** A land that passes right over another between 30 and
  29 Ma gives "No two lands ever touch", and each move between them is a crossing.
- **The largest study is slower than README.md says.** It had 12 lands with 21 keyframes each, 500
  steps and a ladder of 40 species. On this review's machine the built page took 6 seconds to open,
  and 10 to 15 for each arrow key or just to choose a fork. With 3 keyframes each, those took 2 to 4
  seconds. README.md gives up to 4 to open, and 8 for a change.
- **Subspecies look alike in the tree.** At 1280 wide, Argyroxiphium sandwicense's subspecies
  macrocephalum and sandwicense are both "A. sandwicense su…".
- **A copy of the page from before ranges erases them** at its first change to the saved study.
- **A tree with a slightly negative branch is refused,** as `((a:5,b:5):-0.01,c:4.99);` is, though a
  BEAST summary tree can have one.
