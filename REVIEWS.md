# Reviews

## 2027-01-08, of bfb8c73

**No bug was found.** There are seven things for the owner to decide, below.

### What was tried

All of it was on the built page, in Chromium.

- 4,800 random moves in 40 random gyms, with twins, strays, reloads and the color on and off. After
  each, the question, the counts, the candidates, the near matches, "A hold now takes" and the totals
  agreed with a model written for this review. So did Crates' headline and the paper key's list of
  holds, at the end of each gym.
- Eight gyms of 60 sets and 500 holds, some with long names in other scripts, some made hard for the
  search. The slowest question took 0.3 s of processor time, and the paper key 0.7 s.
- Double clicks, double taps and held keys on verdicts, Undo, Save and dialogs. Escape and Enter in
  the forms. Bad and odd names and counts. The toast on touch screens from 340 by 560 up.
- Saving a copy, emptying the gym and loading the copy. Files that were cut short, doubled, nested,
  empty or against a rule. Full storage, a damaged save and a killed browser.
- Practice to its end and back by Undo. Two tabs, with one frozen, one brought back by the browser's
  Back, and one removing a set under the other's open form.

### For the owner to decide

Each was seen, and each follows from a rule or a limit that README.md gives. The worst is first. "The
small gym" is that of the ticket's case 5: black twins Chip 1 to 3, and an orange Nub that feels the same.

1. **"Ask color first" doesn't ask while the pile is all one color.** Tick the box, and list only
   Bakery. Pick up Kettle, a blue stray, and answer truly: "A pocket", "Three or four". The page says
   "It's Bagel.", crate 3, which is the blue hold in a yellow crate that the ticket set out to stop.
   Only the verdict's picture and its list of features give it away. Every pile gets here, by its last
   hold. The ticket asks the color of each hold, but the brief says that every question must be able to
   narrow the field. Should the color be asked anyway?
2. **Pressing a crated twin's picture gives wrong advice, and the hold goes uncounted.** In the small
   gym, list only Chip 1, and crate it. With a second chip in hand, press "I have one left over" and
   "None". All three chips are offered, and nothing marks Chip 1 as crated. Pressing it gives "If this
   is the real one, the hold in crate 1 is something else. Swap them", though both are chips. "I've
   swapped them" leaves 1 found. That follows "A picture names its own hold", but not "any will do for
   another". Should a crated twin's picture lead to one that isn't crated?
3. **One confirmation saves over a gym that can't be read.** Cut the last five characters off the save,
   which leaves the gym's own text whole, and reload. The page warns, and shows the invented gym. Crate
   any hold, and the warning goes, with no question asked. The old text stays in storage as
   "gym.unread", but the page neither says so nor offers it. Should it, since a gym takes hours to type?
4. **A killed browser unticks the box without a word.** Tick it, crate a hold, and kill the browser two
   seconds later. The hold is still crated, but the color is no longer asked.
5. **A slow phone may miss the one-second limit in the largest gym.** With Chromium slowed four times
   and 500 holds in the pile, the question after "Yes, crate it" took 0.85 to 1.2 s. The others took
   at most 0.35 s.
6. **Two limits lose work just as README.md says.** Two tabs that confirmed in the same millisecond
   lost one of the two holds, ten times in ten, with no warning. With storage full, the page warned,
   and a reload then lost what had been crated since.
7. **"There's nothing left to tell apart." can be untrue.** In the small gym, with the box unticked,
   crate Bucket. That sentence then stands beside "It's one of these 4.", whose holds go in two crates.
   Only the questions have run out.

## 2027-01-08, a second look, of 2049fa9

**No bug was found.** There are four more things for the owner to decide. The seven above are still open.

### What was tried

This review looked where the first didn't. It was all in Chromium, partly on the release build.

- 2,100 random steps from an empty gym: adding, changing, moving and removing through the forms, mixed
  with ticks, new piles, crating, Undo and reloads. After each, Wall, the totals, the Crated list and
  the missing lists agreed with a model written for this review. The paper key was also followed by
  its numbers for each hold in the pile, 11,413 times in all, and always ended on the right holds.
- One pile of 500, with twins and the color first, sorted to its end. Each hold reached its own set,
  and "A hold now takes" never grew and was never exceeded. The slowest press took 0.35 s.
- Printing to PDF: the paper key on A4 and Letter, with 100 twins and long names, and Crates.
- Piles saved by builds of three earlier commits, and then opened by this one.
- Five kills of the browser in a row, with edits between, three tabs opening at once and the clock set
  back. Blocked storage, storage that fills and is then freed, and plain HTTP.
- Copies with a byte order mark, other encodings, repeated keys, huge numbers or 60 MB of junk. Ids and
  names such as "10", "\_\_proto\_\_" and "\</script>".
- The keys after a change of focus, with Caps Lock, the number pad and other layouts. The wall's
  suggestions by key, mouse and touch. A phone on its side, dark mode and high contrast.

Not tried: a real phone, a printer, a screen reader or another browser.

### For the owner to decide

Each was seen. The worst is first.

1. **Once it's dismissed, the warning that nothing is being saved doesn't come back.** Block the site's
   storage, crate a hold, and dismiss "Your changes couldn't be saved on this device." On a phone it
   covers part of the key, so he will. Two minutes later, add a set and three holds. Each Save looks as
   if it worked, and nothing warns. A reload loses them all. Full storage is just as quiet. README.md
   promises only that the page says so, which it did once. Should a mark stay for as long as work is
   unsaved, since a gym takes hours to type? "Save a copy" does still get it out.
2. **Counting off twins quickly leaves most of them uncounted.** List only Chip 1 to Chip 50, all
   twins, so that each is named without a question. Press Y six times, 0.45 s apart. One is crated,
   and the other five presses are dropped without a word, so Crates would call five crated chips
   missing. At 0.7 s apart, all six count. README.md gives the half-second guard for "the last hold",
   but it covers any run of twins, and each dropped press starts it again. Should it, or should there be
   a way to crate several twins at once?
3. **On A4, the paper key for The Cave starts on its second sheet.** Print it as the page first opens.
   The first sheet has only the heading and the instructions, and all 32 forks are on the second. In
   practice, that leaves "Practice" on the sheet that he'd throw away, and the key itself unmarked.
   Letter paper, The Prow and the whole gym all start on the first sheet. Other fonts may break
   differently. Should every sheet be marked?
4. **Two things fade when backgrounds are left out.** Crates prints "Crate 3" in pale gray. In a
   high-contrast mode, every swatch under "What color is it?" is an empty square, like a checkbox,
   though the names remain.
