# Reviews

## 2027-01-08, at 0d3a25d

Two bugs, both from a double click. Everything here was seen in the built page, in Chromium,
starting afresh with the steps as they come.

### Bugs, worst first

**1. A double click codes the spelling that was just unticked.**

- Input: paste 9 "head teacher", 4 "art teacher" and 2 "art preacher", and name the first Teacher.
  On the next card, untick "art teacher", its top spelling. Double-click Teacher, beside "Or add it
  to".
- Right: what one click gives, which is Teacher with 11, and "art teacher" still to name. README.md
  says that an unticked spelling "isn't coded with its cluster unless you tick it again", and on
  other cards a double click codes one cluster.
- Seen: Teacher has 15, all by hand, and nothing is left to name. It's the same at a phone's width.
- The main button does it too. Paste 9 "bank clerk", 4 "baker" and 2 "banker", and name the first
  Banker. Untick "baker", type Banker, and double-click "Add to Banker". The 4 bakers are coded by
  hand as Baker, a category that she never chose.

**2. A double click on a rule's Remove button removes a second rule.**

- Input: paste 3 "staff nurse", 2 "head cook" and 1 "farm vet". Save the rules "cook" for Cook,
  "nurse" for Nurse and "vet" for Vet, in that order. In a wide window, double-click Remove in the
  row of "cook".
- Right: only "cook" goes, since she chose no other. A double click on Delete under Counts deletes
  one category.
- Seen: "nurse" goes too, and with it the category Nurse and its 3 respondents. Each removal has its
  toast. One Undo brings back "nurse", but not "cook", and Undo doesn't outlast a reload. With the
  rules saved as "nurse", "cook", "vet", only "cook" went.

### For the owner to decide

Each of these could give a wrong count or cost work, but README.md allows it or doesn't say.

1. **An old cut outranks a later decision.** Paste "bed and breakfast", and name "bed" Furniture.
   Add "bed and breakfast" to "Never split", meet it in a longer answer of the next wave, and name
   it Hotel. Answers that are just "bed and breakfast" still count as Furniture, in every wave.
2. **A held phrase's pieces get coded.** With splitting off, name "cook" Cook and "cook and bottle
   washer" Dogsbody. Switch splitting on, and delete Dogsbody. That respondent now counts as Cook,
   and Check matches doesn't list her.
3. **A filler word is no use in a rule.** "social", except "work", codes "social work", though
   "After the steps" still reads "social (except work)". And the rule "social work" codes "social
   media manager". The preview shows both, but only for the open wave.
4. **Automatic coding knows no meanings.** Four "printer" count as Painter, and the rule "nurse"
   takes "not a nurse".
5. **A reload forgets an untick.** Paste 9 "baker" and 1 "banker", untick "banker", reload and press
   Enter. She's a Baker, by hand.
6. **A wrong guess about a paste shows only in the preview.**
   - A list in which every line has one comma is read as a table. "nurse, cook", "vet, pilot" and
     "cook, nurse" give two respondents, "vet" and "cook".
   - A survey tool's second and third heading rows count as respondents.
   - Repeating ids under "Person" count twice, and a column headed "Respondent" that holds "Self" or
     "Proxy" makes everyone into two respondents.
   - With no heading, the first row is left out of the test for repeats. So a first column of ages,
     34, 34 and 51, is taken for ids, and gives two respondents.
7. **Some steps are too literal.** "health  and safety", with two spaces, is split in spite of
   "Never split". "rock-and-roll singer" is split at its "and". "grade 1.5" and "grade 15" have one
   spelling.
8. **A very long tail is slow.** Naming a cluster took 0.2 s with 900 different answers, 1.6 s with
   10,000 and 14 s with 30,000. At that size, starting or changing a step took 25 s.

### Tried, and found right

- 650 random steps in 26 sessions: naming, unticking, switching steps, rules, sending back,
  deleting, Undo, Redo, new waves and reloads. After each, the downloads were checked for hand work
  and holds, and the counts were worked out again from the coded table, with a random number to fold
  under. Adding a rule and removing it changed no result.
- Folding: 16 entries, odd ones among them, someone in two folded categories, Not codable in other
  capitals, sorting, merging, a second tab, and a phone's width.
- About 30 pastes, with stray quotes, ragged rows and blank lines. Answers and ids such as
  `__proto__`, `=1+1`, a NUL and emoji came through naming, the downloads and a reload.
- Filling the browser's real storage. The page said so, and removing a wave saved the others.
- Double clicks on Create, Not codable, a tie's choice, Delete, Confirm, Send back and "Start
  coding".

## 2027-01-08, at dee6624

A second look at the same code, where the review above didn't go: correcting a paste, two tabs, a
killed browser, the steps' settings and the codebook's file. Three more bugs. Everything was seen in
the built page, in Chromium, starting afresh. I didn't try the two bugs above again, and the code
hasn't changed since.

### Bugs, worst first

**1. A tab that couldn't save later wipes out what another tab has saved.**

- Input: add a wave of 500 different answers, and a second of 5 "nurse", 3 "cook", 2 "vet" and 1
  "pilot". Let the browser's storage fill up (I filled it with a key of my own). Name "nurse" Nurse,
  and the page says that it couldn't save. In a second tab, remove Wave 1 to make room, and name the
  three top clusters RN, Cook and Vet. Those are saved. Go back to the first tab, which still offers
  "cook", and name it Chef.
- Right: "vet" is still Vet, or the page warns before it's lost. That decision was made by hand and
  saved, and nothing in the first tab was about it. When no save has failed, each tab takes up the
  other's work.
- Seen: the saved codebook has only Nurse and Chef. All that the second tab did is gone from both
  tabs, and neither shows a notice.

**2. Correcting the pasted text silently throws away the columns that she chose.**

- Input: paste these cells, with tabs between them. Choose Person as "Respondent id". The page says
  to "take the quotes out", so delete the closing quote and then the opening one. Start coding, and
  name "nurse" Nurse.

      Person  Job
      1       nurse
      1       nurse
      2       "retired
      3       cook"
      4       vet

- Right: Nurse has 1 (25.0%), as it does if the opening quote is deleted first. She chose the id,
  the table has the same columns as before, and a respondent counts at most once per category.
- Seen: the id goes back to none, and Nurse has 2 (40.0%). The form and its preview do change, but
  nothing says that her choice was dropped.
- Typing one more row of a CSV does it too. Paste the lines `Person,Job,Town`, `1,nurse,York`,
  `1,nurse,Bath` and `2,cook,Hull`. Choose Person as the id, tick Job and untick Town. Type
  `3,vet,Ely` on a new line, and start coding. The clusters are York, Bath, Hull and Ely.

**3. A blank line above the heading hides a plainly headed id column.**

- Input: paste an empty line, and then `Respondent ID,Job`, `1,nurse`, `1,nurse` and `2,cook`. Name
  "nurse" Nurse. Cells from a sheet whose first row is empty do the same.
- Right: two respondents, and Nurse has 1 (50.0%). README.md says that such a column "is found
  wherever it stands", and its limit doesn't name this case.
- Seen: four respondents, one of whom answered "Job", and Nurse has 2. The preview shows it, but no
  choice in the form mends it. With the id chosen by hand, "Respondent ID" is still a respondent.

### For the owner to decide

1. **After Dismiss, saves fail in silence.** Add a small wave and two of 60,000 rows with long ids,
   so that the last doesn't fit. Dismiss the notice, remove the small wave to make room, and add
   another. It all seems to work, with no new notice. A reload loses the last two waves, and brings
   back the removed one. Namings are lost the same way. The notice only comes back once a save has
   worked.
2. **A crash can lose the newest waves.** Chromium was killed 20 s after a second wave was added.
   The page came back with the whole codebook, but only Wave 1, and said nothing.
3. **Naming one piece can take other categories away.** With splitting off, name "cook" Cook, "vet"
   Vet and "cook and vet" Not codable. Switch splitting on, and add a wave of "cook and vet, pilot".
   She's in Cook and Vet. Name "pilot", and she's in Not codable and Pilot, and no longer in those.
4. **The steps as they come join some different jobs.** With "小学教师" (primary teacher) coded,
   "中学教师" (secondary teacher) is taken for a typo of it. With "Engineer I" coded, a plain
   "engineer" gets its category, since "i" is a filler. Check matches lists both.
5. **Some answers are split badly.** Two jobs on two lines of a cell are one phrase, and "Split at"
   can't take a line break. "护士，老师" stays whole, while "A&E nurse" becomes "A" and "E nurse".
6. **More pastes that go wrong with no warning but the preview.**
   - Of two files that are dropped together, only one is read.
   - The heading of a single column is a respondent, and so is the second heading of two exports
     that are pasted one after the other.
   - Read as CSV, `2,cook, vet` under `id,job` puts "vet" in an unticked third column.
7. **Ctrl+Z reaches further than it shows.** After the last wave is removed, it takes back a naming,
   on a screen that has no Undo or Redo button. In the empty category field it undoes namings, but
   Ctrl+Shift+Z there doesn't redo them.
8. **Some category names fit badly.** One called "Status" gives the coded table's file two columns
   of that name. One of 62 characters, beside "Or add it to", makes the page wider than a phone.

### Tried, and found right

- 257 random steps in 12 sessions: reordering the steps, changing separators, "Never split" and
  fillers, and naming, moving, confirming, merging and sending back. No hand work was lost, and Undo
  and Redo gave back the same download. Each session's codebook, opened in a fresh browser, gave the
  same coded table.
- Two tabs with room to save, coming back by the Back button after another tab's work, and a reload
  after "Start over". The codebook came through each of three kills of the browser.
- A rule's preview while its wave is switched or removed, a selection that a search then hides, and
  Enter while the pointer rests on a suggestion.
- Empty cells beside quoted ones, semicolons, half an emoji and a zero-width answer.
- An 11 MB CSV of 302 columns opened in under 5 s. With 2,000 long comments, naming took under 1 s.
  So did naming 2,600 mentions together, and confirming 2,000 matches.
- Every row of the queue, the counts and the codebook can be scrolled to, on a phone too.
