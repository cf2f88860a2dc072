# Reviews

## 2027-01-08, at 0d3a25d

Two bugs, both from a double click. Everything here was seen in the built page, in Chromium,
starting afresh with the steps as they come.

### Bugs, worst first

**1. A double click codes the spelling that was just unticked.**

- Input: paste 9 "head teacher", 4 "art teacher" and 2 "art preacher", and name the first Teacher.
  On the next card, untick "art teacher", its top spelling. Double-click Teacher, beside "Or add it
  to".
- Right: what one click gives, which is Teacher with 11, and "art teacher" still to name. README.md
  says that an unticked spelling "isn't coded with its cluster unless you tick it again", and on
  other cards a double click codes one cluster.
- Seen: Teacher has 15, all by hand, and nothing is left to name. It's the same at a phone's width.
- The main button does it too. Paste 9 "bank clerk", 4 "baker" and 2 "banker", and name the first
  Banker. Untick "baker", type Banker, and double-click "Add to Banker". The 4 bakers are coded by
  hand as Baker, a category that she never chose.

**2. A double click on a rule's Remove button removes a second rule.**

- Input: paste 3 "staff nurse", 2 "head cook" and 1 "farm vet". Save the rules "cook" for Cook,
  "nurse" for Nurse and "vet" for Vet, in that order. In a wide window, double-click Remove in the
  row of "cook".
- Right: only "cook" goes, since she chose no other. A double click on Delete under Counts deletes
  one category.
- Seen: "nurse" goes too, and with it the category Nurse and its 3 respondents. Each removal has its
  toast. One Undo brings back "nurse", but not "cook", and Undo doesn't outlast a reload. With the
  rules saved as "nurse", "cook", "vet", only "cook" went.

### For the owner to decide

Each of these could give a wrong count or cost work, but README.md allows it or doesn't say.

1. **An old cut outranks a later decision.** Paste "bed and breakfast", and name "bed" Furniture.
   Add "bed and breakfast" to "Never split", meet it in a longer answer of the next wave, and name
   it Hotel. Answers that are just "bed and breakfast" still count as Furniture, in every wave.
2. **A held phrase's pieces get coded.** With splitting off, name "cook" Cook and "cook and bottle
   washer" Dogsbody. Switch splitting on, and delete Dogsbody. That respondent now counts as Cook,
   and Check matches doesn't list her.
3. **A filler word is no use in a rule.** "social", except "work", codes "social work", though
   "After the steps" still reads "social (except work)". And the rule "social work" codes "social
   media manager". The preview shows both, but only for the open wave.
4. **Automatic coding knows no meanings.** Four "printer" count as Painter, and the rule "nurse"
   takes "not a nurse".
5. **A reload forgets an untick.** Paste 9 "baker" and 1 "banker", untick "banker", reload and press
   Enter. She's a Baker, by hand.
6. **A wrong guess about a paste shows only in the preview.**
   - A list in which every line has one comma is read as a table. "nurse, cook", "vet, pilot" and
     "cook, nurse" give two respondents, "vet" and "cook".
   - A survey tool's second and third heading rows count as respondents.
   - Repeating ids under "Person" count twice, and a column headed "Respondent" that holds "Self" or
     "Proxy" makes everyone into two respondents.
   - With no heading, the first row is left out of the test for repeats. So a first column of ages,
     34, 34 and 51, is taken for ids, and gives two respondents.
7. **Some steps are too literal.** "health  and safety", with two spaces, is split in spite of
   "Never split". "rock-and-roll singer" is split at its "and". "grade 1.5" and "grade 15" have one
   spelling.
8. **A very long tail is slow.** Naming a cluster took 0.2 s with 900 different answers, 1.6 s with
   10,000 and 14 s with 30,000. At that size, starting or changing a step took 25 s.

### Tried, and found right

- 650 random steps in 26 sessions: naming, unticking, switching steps, rules, sending back,
  deleting, Undo, Redo, new waves and reloads. After each, the downloads were checked for hand work
  and holds, and the counts were worked out again from the coded table, with a random number to fold
  under. Adding a rule and removing it changed no result.
- Folding: 16 entries, odd ones among them, someone in two folded categories, Not codable in other
  capitals, sorting, merging, a second tab, and a phone's width.
- About 30 pastes, with stray quotes, ragged rows and blank lines. Answers and ids such as
  `__proto__`, `=1+1`, a NUL and emoji came through naming, the downloads and a reload.
- Filling the browser's real storage. The page said so, and removing a wave saved the others.
- Double clicks on Create, Not codable, a tie's choice, Delete, Confirm, Send back and "Start
  coding".
