# Reviews

## 2027-01-09, at 319e7d9

The *pair study* is `pair()` in site/src/rules/fixtures.tests. West and East touch from 100 to 55
Ma, a and c live on West, b and d on East, and the tree is `((a:50,b:50)X:20,(c:45,d:45)Y:25)Root;`.

### What was tried

- 120 generated studies with turning, emerging and sinking lands, up to half of them recalibrated
  on the page, against a separate brute-force model. The dates, counts, ties, best cases, best-case
  homes and "Use these dates" all agreed.
- About 30 odd Newick and NEXUS texts, long names, a phone's width, a canceled drag, deleting and
  undoing, replacing a study and getting it back, a file cut short, full storage, two tabs, the
  largest study, and 2,100 random steps. Nothing panicked. A browser crash wasn't tried.

### Bugs, worst first

1. **The page says that no date changes the count, when one does.**
   - Input: a study of islands whose timeline starts at 10.0 Ma, with two lands that never touch,
     Africa and Tenerife. Paste `(a[&home=Tenerife]:5,b[&home=Tenerife]:5)Root;`, type 11.6 for
     Tenerife's emergence, and choose Root.
   - Right answer: a Root that's older than Tenerife needs 2 crossings, and not none. SPEC.md says
     that the page reveals when the explanation changes, and README.md that it "gives the nearest
     date that changes the count". At the least, it mustn't deny that there's one.
   - Seen: "No date for this fork changes the count." Type 12 in "Splits", and there are 2.
   - It can hide a lower count too. In the pair study, move East's older keyframe to 100 Ma, so that
     the lands touch only then. X gets the same sentence, but typing 100 for it takes the count from
     2 to 1.

2. **Some homes that are written in a pasted tree are dropped without a word, and the count is for
   the old homes.**
   - Input: in the pair study, paste this.

         #NEXUS
         begin taxa; taxlabels a[&home="West"] b[&home="West"]; end;
         begin trees; tree t = (a:5,b:5); end;

   - Right answer: both species are on West, with no crossings, or else the dialog says that a home
     wasn't read. README.md says that a home "can be in any of its comments, with or without
     quotes".
   - Seen: the dialog says only "2 species, from 5 Ma." Then b is on East, and there's 1 crossing.
   - A home in a Translate table is dropped in the same way, and so is `b[&&NHX:home=West]`. One in
     single quotes, `b[&home='West']`, isn't used either, though the dialog then says "No land is
     called 'West'."

3. **The timeline's start can't be typed with a comma.**
   - Input: on the Hawaiian silverswords, with the browser in English, type "7,5" for "Timeline
     starts (Ma)" in the study's settings.
   - Right answer: the timeline starts at 7.5 Ma. README.md says that "a comma in a typed date is a
     decimal point", and the other date fields take one.
   - Seen: Save is disabled. On the southern beeches it's the same for "150,5", but "150.5" is
     taken. The only hint is the range of starts, which the date is within.

### For the owner to decide

- **A home that names no land becomes the species' old home.** In the pair study, paste its tree
  with `b[&home=west]` and `d[&home="Tasmania"]`. The dialog says "No land is called west or
  Tasmania", but not that b and d will be on East, and the page counts 2 crossings. README.md gives
  the old home only to a species that names none.
- **"Use this tree" can take back another tab's work.** Open "Paste a tree", change a date and a
  range in a second tab, and use the first tab's untouched text. Both changes go, with no warning,
  and only the first tab's Undo has them.
- **Shrinking can make a plausible tree implausible.** Paste `((a:10,b:10)X:1,c:11)Root;`, give X
  "10 to 10" and Root "11 to 10", and recalibrate X to 4. Root goes to 5 Ma with the range 4 to 4,
  and "No dating is plausible."
- **Recalibrating there and back loses dates.** In the pair study, Root to 7 and then to 70 leaves Y
  at 50 Ma, and not 45. Undo has the old tree, but only until a reload.
- **A contact between two steps is missed.** A land that passes right over another between 30 and
  29 Ma gives "No two lands ever touch", and each move between them is a crossing.
- **The largest study is slower than README.md says.** It had 12 lands with 21 keyframes each, 500
  steps and a ladder of 40 species. On this review's machine the built page took 6 seconds to open,
  and 10 to 15 for each arrow key or just to choose a fork. With 3 keyframes each, those took 2 to 4
  seconds. README.md gives up to 4 to open, and 8 for a change.
- **Subspecies look alike in the tree.** At 1280 wide, Argyroxiphium sandwicense's subspecies
  macrocephalum and sandwicense are both "A. sandwicense su…".
- **A copy of the page from before ranges erases them** at its first change to the saved study.
- **A tree with a slightly negative branch is refused,** as `((a:5,b:5):-0.01,c:4.99);` is, though a
  BEAST summary tree can have one.

## 2027-01-09, a second look, at 2d1c7e4

The code hasn't changed since the review above, whose findings aren't repeated here.

### What was tried

All of it was on the built page in Chromium, with emulated touch for phones.

- 60 generated studies of squares that drift, emerge and sink, against a separate model. The chart
  agreed at every date of every fork. So did its nearest dates, the Contacts table, and the map's
  lineages and ghosts. Each reason under the chart was true, each date in the Moves table allowed
  the count, and each tied home could be picked.
- Two fingers, double clicks, pressing a button while a field is half typed, keys in fields and
  dialogs, letting go outside the window, resizing during a drag, sketching while zoomed, short
  windows, dark mode, four other languages, and sorting or paging a table that then shrinks.
- Downloading with odd names, opening one file twice, a file with a byte order mark, going Back after
  another tab's change, blocked storage, cleared storage, and killing the browser. Nothing panicked.

### Bugs, worst first

1. **Pinching the map moves a land and saves it, if either finger is on one.**
   - Input: the southern beeches, today, on a touch screen 390 wide. Put a finger on Antarctica and
     then one on Australia, and spread them to nearly twice as far apart.
   - Right answer: the map zooms and the study stays as it was, as happens when both fingers are on
     the sea. Zooming in on a coast shouldn't change the answer.
   - Seen: no zoom. Antarctica's only keyframe goes from (500, 525) to (406, 491), so it's moved at
     every date. The count goes from 3 crossings to 6, and that's saved, with no message.
   - With the first finger on the sea and the second on Australia, Australia moves. At a date that
     has no keyframe, one is added. The count often stays at 3, so it's easy to miss.

2. **"Add a keyframe here" can delete a keyframe.**
   - Input: on the southern beeches, choose New Zealand and scrub to 40 Ma. Type 82 in "Emerges",
     and without pressing Enter, click "Add a keyframe here".
   - Right answer: New Zealand emerges at 82 Ma, and keeps its three keyframes. README.md says that
     adding a keyframe never changes a contact or a count, and that it keeps the others.
   - Seen: no keyframe is added, and the one at 82 Ma is deleted, with no message. New Zealand no
     longer touches Australia, as it should from 82 to 81 Ma. This happens when the typed date
     has a keyframe, as when a land is made to emerge where its drift begins.
   - It can change the count. In the pair study with Root at 56 and X at 55, do the same for East,
     from 30 Ma and with 55. There are 2 crossings, where that emergence alone gives 1.
   - It goes the other way too. In the pair study, choose East's keyframe at 55 Ma, type 80 in
     "Emerges" and click "Remove this keyframe". That one stays, and another is added at 80 Ma.

3. **Deleting a land turns the tied home that was picked into another.**
   - Input: on the southern beeches, choose Nothofagus and pick "On Antarctica". Delete Africa, and
     choose Nothofagus again.
   - Right answer: the history still passes through Antarctica, which still ties. Or else it's the
     one with the fewest and shortest moves, which a reload shows to be on South America.
   - Seen: "On Australia" is marked, which nobody picked. The count and the ties aren't affected.

### For the owner to decide

- **Ctrl+Z just after typing a date undoes only part of it.** In the pair study, type 120 for X,
  press Enter, and then Ctrl+Z, which the help gives as Undo. The field says 50, but the study still
  has 120. Click "Done", and X goes to 50 while Root and the timeline stay at 121 Ma, not 70 and 100.
- **A crash loses recent work, and the page doesn't say so.** README.md names this limit. A date
  that was typed 1 or 10 seconds before the browser was killed came back as its earlier value. One
  typed 70 seconds before was kept.
- **Clearing the site's storage from another tab takes the open study too.** The page goes to the
  southern beeches with no message and no Undo, so the study can't be downloaded first.
- **Scrolling a phone can change a date.** A swipe down the page that began on Australia's keyframe
  at 38 Ma, and strayed 10 pixels sideways, moved it to 32 Ma.
- **On a phone, a tap can be lost after typing a range.** Type "90-80" for Nothofagus, which is
  outside that, and tap "Recalibrate" or "Add a sister species". The range is saved, but the button
  does nothing.
- **A double click on "Remove this keyframe" seems to do nothing, but changes the drift.** In the
  pair study, East still has a keyframe at 55 Ma, but it's at today's place, far from West.
- **A no-break space counts as part of a name,** and text from a web page can have them. Paste the
  pair study's tree with one before b and d. They lose their homes, and there are no crossings. The
  headline says that two species have no home, but the dialog doesn't. After such a space,
  "Argyroxiphium sandwicense" is shortened to " . sandwicense".
