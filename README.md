# Key to Washed Holds

After a climbing wall is stripped and washed, a route setter faces a heap of holds that all have to
go back with their sets. This page asks you one question at a time that your hands can settle, and
then names the hold, its set and its crate. The key gets shorter as the pile shrinks, and at the end
you know which sets are incomplete. It starts with an invented gym of 86 holds in 12 sets, which you
can change, or replace with your own.

It's written in Stet, and runs in the browser with no server.

    stet run --watch       # serves the page, and prints its address
    stet prove             # proves the claims
    stet test              # runs the tests, some of them in Chromium
    stet test --scripts    # also runs the scripts in test/, which need Python

## Sorting one hold

The page first opens on the 52 holds of a wall called The Cave. Suppose that you've picked up a
hollow yellow ring.

| The page shows | You press | Holds left |
|-|-|-|
| How many fingers fit? | Three or four | 20 |
| What do your fingers find? | A pocket | 4 |
| A solid back, or hollow? | Hollow | 2 |
| Does your thumb oppose? | Yes | 1 |
| It's Bagel. | Yes, crate it | |

A brief notice, the toast, says "Bagel goes in crate 3." and offers Undo. The totals now read "1
found + 51 missing = 52 off the wall". The keys 3, 4, 2, 1 and Y would have done the same. The keys
1 to 9 give an answer, 0 is "Can't tell", Y and N accept or refuse a verdict, and Backspace goes
back. If you spot your hold among the pictures, you can press it at any time.

That screen is **Sort**. **Crates** shows the incomplete sets, with an outline for each missing
hold. **Paper key** writes out the key for printing. **Wall** is where you say what came off the
wall, and it leads to "Edit the gym". If you have no holds to feel, press "Hand me a hold" to
practice.

A hold that came off the wall is *missing*, or in the *pile*, until you confirm it. It's then
*found*, or *crated*. A *stray* is one that turns up though it isn't listed as off the wall. *Twins*
are holds of one set that feel the same. A *verdict* is the screen that names a hold.

## Rules that must always hold

A rule that ends with file names in parentheses is proved, by the claims in those files, apart from
anything that it calls only tested. Every other rule in this README is only tested.

- **"Can't tell" never rules a hold out.** A hold in the pile is ruled out only by an answer that's
  untrue of it, or by "Not this one" to it or its twin. (`key`, `trail`)
- **Every question can narrow the field.** Two candidates differ on it, and any answer but "Can't
  tell" leaves fewer. None is asked twice. Unless you press a picture, the key stops only when no
  question would help. (`key`, `trail`)
- **True answers never mislead about a hold in the pile.** They never end on "Nothing fits". Unless
  you press a picture, they name only that hold or a twin that's missing too. (`trail`)
- **Found and missing add up to what came off the wall,** in all and for each set. A set is
  incomplete just when one of its holds is missing. (`ledger`, `stock`)
- **Confirming changes one hold, and undoing returns only that hold.** A hold from the pile goes
  from missing to found. A stray joins what came off the wall, and an Undo takes it off that list
  again, unless you've since ticked its set on Wall. A hold is never counted twice. (`ledger`)
- **The key never gets longer as the pile shrinks.** Its length is the number under "A hold now
  takes". No hold takes more, if you answer every question and don't search the whole gym.
  (`question_order`, `key`)
- **Your work is cleared only after a yes.** That covers removing a set or a hold, replacing the
  gym, and starting a new pile over a crated hold or a list that you ticked by hand. Replacing
  either the pile or the gym is refused if it has changed since you were asked. (`app`, `ledger`,
  `stock`)
- **Adding, changing and removing never change which holds are found or missing.** A new hold isn't
  off the wall. A hold goes only by a removal that names it or its set, and never while it's off the
  wall. A refused change changes nothing. (`stock`, `revision`)
- **Practice never changes the real pile, or anything that's saved.** This is checked on every save.
- **Work that couldn't be saved is never lost without a warning.** While storage is full or blocked,
  and a reload would lose a change to the gym or the real pile, every screen's header says "Not
  saved on this device", and that "Save a copy" keeps the gym. The warning can't be dismissed,
  covers nothing and isn't printed. Each change tries the save again, and the warning goes when one
  succeeds.
- **Every gym, pile and copy that an earlier version opened still opens, unchanged.**

## The other rules

### Questions

- The next question is the one whose longest route to a single hold is shortest, and a tie goes to
  the most even split. It's only tested that a further tie goes to the earlier question. (`key`,
  `question_order`)
- Back reverses the latest step, along with a picture that was pressed just before it. (`trail`)
- No hold is listed twice in the pile, the candidates or the near matches. (`ledger`, `trail`)
- You pick by eye only if the candidates differ just in what you couldn't tell, or if holds of
  different sets feel the same. (`trail`)
- For a pick by eye, the page gives the number of candidates just once. If holds of different sets
  feel the same, it says so, and shows each one's set and crate.
- When nothing fits, the page offers up to three holds, the nearest that you haven't refused, in
  order. It's only tested that the ranking is given your answers and the right holds. (`nearness`)
- Each near match says how it differs. An easy slip, such as small for medium, counts half as much
  as another. You can also search the whole gym, which keeps your answers.
- Each question appears within a second, even in the largest gym.

### Color

- With "Ask color first" ticked on Wall, the color comes before any other question, whenever the
  candidates differ in it and you haven't said "Can't tell". Unticked, it's never asked. Given the
  same answers, the box changes nothing else that's asked or named. (`trail`)
- A hold's true color is always among the gym's colors. Once you've given a color, the key names no
  hold of another, unless you press a picture or a near match. (`gym`, `trail`)
- The answers are the gym's colors, in the order of the set form, each with its swatch, its name and
  how many holds it leaves. The answer is listed, taken back and counted like any other, even where
  that makes the key longer. A wrong color is never an easy slip.
- While the box is ticked, a verdict's features and a practice hold's description begin with the
  color.
- The box starts unticked, and the browser remembers it, whatever the gym. If what's saved of it
  can't be read, it's unticked. If it can't be saved, a line under it says so.
- Changing the box clears the answers so far, and never changes the gym or the pile.

### Twins

- Any twin will do for another. The key names the first that's missing, else the first that isn't
  off the wall, else the first, and near matches offer no other. A picture names its own hold,
  unless a twin is in an earlier one of those three groups. Then it names the key's choice.
  (`stock`, `trail`)
- A verdict names a crated hold only if every twin is crated, and a stray only if no twin is
  missing. If a tab that's out of date confirms a stray whose twin is missing, that twin is crated
  instead. (`trail`, `stock`)
- A verdict on a crated hold tells you to swap it with the one in the crate.

### Confirming

- When one confirmation leads straight to the next verdict, as among twins or for the last hold, a
  key, click or tap is refused within half a second of the one before, counted or not. The verdict
  then says "Too quick. That press wasn't counted.", until a confirmation counts or the verdict
  goes.
- Those words move no button. Nor does the page scroll between two verdicts that took no questions,
  except to show the next practice hold.
- The Crated list can undo any confirmation. The toast's Undo is withdrawn when the gym changes, and
  when practice starts or ends.
- Correcting the list on Wall never drops a found hold. (`ledger`)

### Practice

- Practice starts afresh, with just the holds that the real pile is missing, and keeps the gym that
  it started with. One of its missing holds is in hand for as long as there's one, and stays there
  until it or a twin is confirmed. (`practice_pile`)
- The usual rules apply to it. The totals, Sort, Crates, Paper key and a copied missing list show
  that pile, marked "Practice".
- If an Undo refills a used-up pile, that hold is handed over with no answers given.
- Practice ends only by "Stop practicing", opening Wall or reloading. The real pile then shows as it
  stands, with no answers given.
- Other tabs don't see practice, and what they do doesn't change it.

### The gym

- A gym has at most 60 sets and 500 holds. No two sets share a name, nor do two holds of a set,
  ignoring case. (`gym`)
- A set has a name, a crate from 1 to 999, a color, a surface and perhaps a wall. A hold has a name,
  a set and seven answers, whose hints the forms show. Lists keep the order of entry, even when a
  hold moves to another set, and a change shows everywhere at once.
- Wall offers each wall that a set names. Walls that differ only in case are one, spelled as their
  first set has it.
- "How many", from 1 to 50, adds several alike, with the lowest free numbers. A single one gets
  none.
- The name of a set, a hold or a wall is trimmed, and has 1 to 24 characters, including any number
  that it's given. A letter with its accent, or an emoji, is one character.
- The forms tidy a name first. They drop U+200B, U+2060 and U+FEFF, but not joiners, and turn each
  run of white space into one space. A name with nothing visible is blank. A saved name that you
  leave as it was keeps its spelling, and so does a suggested wall that you pick.
- A bad entry is refused whole, says why, and keeps what was typed.
- If two tabs change one set or hold, each saves only the fields that it changed. A yes to removing
  a set is refused if another tab has since added a hold to it.

### Saving

- The gym and the pile are saved in the browser as one, and shared by its tabs. They outlast a
  browser that's killed. Your answers about the hold in hand don't outlast a reload.
- A copy loads as exactly the same gym. The download and the file chooser are only tested.
  (`listing`)
- A copy has no pile, so loading one starts a blank pile, as an empty gym or the invented one does.
  A file that's damaged, or breaks a rule, is refused with the reason, and changes nothing.
- An earlier version's pile opens with the invented gym, and its own save is never written over.
- If the saved gym can't be read, the page says so, and goes on with the invented gym, and with an
  earlier version's pile or else The Cave. If only the pile can't be read, the gym is kept, with a
  blank pile. Starting any new pile clears the warning, even the pile that's showing. Practice
  doesn't.

### Layout and print

- At any size from 340 by 560 up, the toast keeps clear of the tabs, the totals and the key, and
  moves no button when it goes. Only the newest shows, so "The list is copied." goes under its own
  button, where it hides no Undo.
- In a window with no sidebar, the toast covers the page's title. There, or while work is unsaved,
  the header stays at the top as the rest scrolls. Each screen opens at its top.
- The page is always light, so that the type is black.
- The paper key leads to each hold exactly once, lists every hold that a line ends on, and never
  asks the color. Its forks begin on the first sheet, on A4 and on Letter.
- In practice, every printed sheet says "Practice", clear of the other print.

## What's proved, and what's only tested

The marked rules are proved for any gym, pile and answers. The proofs don't say that nothing can
panic, and most stop short of the page. It's only tested that the page passes your presses to the
rules, and shows and saves what they return. It's also only tested that a good edit is accepted and
does just what was typed.

The claims in `app.stet` and `stripping.stet` are about the whole page, including any button that's
added later, and rely on Stet's experimental model of a page. They prove which controls can make
each kind of save, which saves need a yes, and that the color box can't reach the code that saves
the gym. They also prove that every save goes through one of two functions, each of which panics
during practice. It's only tested that a dialog describes what its yes will do, and that each kind
of save makes its own change and no other. Likewise, it's proved that every name in a gym has been
checked, and only tested what that check allows.

Most tests are examples. In `model.tests`, two tabs also make random moves, and are compared with a
plain model after each. The scripts in test/ drive the built page in Chromium. They block its
storage, kill the browser, print piles of 20 to 500 holds to PDF, and time six gyms of the largest
size, where the slowest question takes about 0.3 s of processor time.

## Known limits

- A stray can pass for a hold in the pile, so check the verdict's features. That's so even with "Ask
  color first", since a pile that's all one color isn't asked it.
- "There's nothing left to tell apart." also shows when holds of different sets feel the same,
  though you still have to tell those apart by eye.
- The page can't tell two quick confirmations from a double press, so twins can't be counted off
  quickly.
- Two tabs that save at the same instant may lose one change to the gym or the pile, with no
  warning, since a browser has no lock on its storage.
- Once another tab has saved, a tab with unsaved work never saves over it, and warns until it's
  reloaded. "Save a copy" keeps its gym, but not its pile.
- The next change saves over a gym that can't be read, without asking. The old text stays in the
  browser's storage as "gym.unread", but the page neither says so nor offers it.
- Other tabs follow "Ask color first" only once they're reloaded. A browser that's killed within a
  minute of a change to it may forget that change, without a word.
- Two names can look the same if they differ by an invisible character such as a soft hyphen, or by
  letters of different scripts. A new name can also look like an untidy one that an earlier version
  saved.
- A slow phone may miss the one second in the largest gym. With Chromium slowed four times, the
  question after "Yes, crate it" has taken up to 1.2 s.
- Crates prints its crate numbers in pale gray if the printer leaves out backgrounds.
- In a high-contrast mode, each color's swatch is an empty square, though its name remains.
- Stet's pages are experimental, and this one has been tried only in Chromium. No real phone,
  printer or screen reader has been tried.

## The code

The code is in site/src, with each file's tests and styles beside it. Tests share `helpers.tests`
and `gyms.tests`. The lemmas behind `question_order` are in site/src/proofs. Stet keeps its longer
proofs in proofs/found, and its record of the saved types in saved/. SPEC.md is the owner's brief.

| Part | Files |
|-|-|
| What a gym is | `features`, `collection`, `gym`, `naming`, `limits`, `invented` |
| Changes to a gym | `entry`, `revision`, `refusal` |
| The key | `prompt`, `key`, `question_order`, `trail`, `nearness`, `couplets` |
| The pile | `ledger`, `stock`, `practice_pile`, `report` |
| What's saved | `save`, `listing`, `color_box`, `earlier_saves` |
| The page's state | `pile`, `hand`, `confirmation`, `screens`, `keyboard` |
| The frame, and claims about the whole page | `app` |
| Sort | `sorting`, `asking`, `candidate_list`, `verdict`, `feature_list`, `no_match`, `progress`, `practice` |
| The other screens | `crates`, `paper_key`, `stripping` (Wall), `gym_editor`, `gym_forms`, `keeping` |
| Drawings | `picture`, `sketch`, `diagram` |

The first four parts have no vars or views. A confirmation goes from `confirmation.press` through
`crate` in `hand`, `pile`, `stock` and `ledger`. A spec function or a plain model may look like a
copy of the code that it checks. Keep the two apart, so that one slip can't change both.

The page uses Stet's look, icons, tabs, dialog, toasts, shortcuts, combobox and the file button of
uploads. It leaves extra/data_table, since the crates and the editor show pictures in their order of
entry and not rows to sort. It leaves extra/tree_view, since the paper key has to be flat and
numbered to work in print.
