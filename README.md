# Key to Washed Holds

A key that tells a route setter which set a loose climbing hold belongs to. It asks one question at
a time that hands can settle, and gets shorter as the pile shrinks. It starts with an invented gym of
86 holds in 12 sets, which he can change, or replace with his own.

It's a page with no server, written in Stet. Stet's pages are experimental, and this one has been
tried only in Chromium.

    stet run --watch    # serves it, and prints its address
    stet prove          # proves the claims
    stet test           # runs the tests, some of them in Chromium

## Using it

- **Sort.** Pick up a hold, and answer until the page names the piece, its set and its crate. Then
  confirm it. If you spot it sooner, press its picture. Any confirmation can be undone. The keys are
  1 to 9 for an answer, 0 for "can't tell", Y and N for the result, and Backspace to go back. With no
  holds to feel, press "Hand me a hold" to practice.
- **Crates** shows which sets are incomplete, with an outline for each missing piece.
- **Paper key** writes out the whole key to what's left, for printing.
- **Wall** is where you say what came off the wall, or start a new pile. Tick "Ask color first" there
  to begin each hold with its color.
- **Edit the gym,** on Wall, adds, changes and removes sets and holds. It also saves the gym as a file,
  and loads one.

## The owner's rules

These add to the brief in SPEC.md.

- **Undoing a stray takes it off the list again.** It doesn't join the pool.
- **Two tabs that save at the same instant may lose one change.** That's an accepted limit, since a
  browser has no lock on its storage. It covers edits to the gym too.
- **Practice has a pile of its own.** Nothing that's done in it changes the real pile, or anything
  that's saved. In either pile, found and missing add up to what came off the wall, and an Undo
  changes only its own hold, in the pile where it was confirmed.
  - "Hand me a hold" starts afresh, with the holds that the real pile is missing, and none found.
  - The totals, Sort, Crates and Paper key then show that pile, marked "Practice". So is every printed
    sheet, clear of the other print. The usual rules apply to it.
  - A hold stays in hand until it's confirmed. If an Undo refills a used-up pile, that hold is handed
    over again.
  - Practice ends by "Stop practicing", opening Wall or reloading, and not by using up the pile. The
    real pile then shows as it stands, with no answers given.
  - Starting or ending practice withdraws the toast's offer of Undo.
  - Other tabs don't see practice, and what they do doesn't change it.
- **The toast keeps clear of the tabs, the totals and the key,** at any size from 340 by 560 up. It
  names the hold and its crate, offers Undo in one press, and moves no button when it goes.
- **Starting any new pile clears the warning about a damaged save,** even a pile that's the same as
  the one showing. Practice doesn't clear it.
- **A setter can enter his own gym,** of up to 60 sets and 500 holds. Even then, each question appears
  within a second.
  - A set has a name, a crate from 1 to 999, a color, a surface and perhaps a wall. Wall offers each
    wall that a set names. A hold has a name, a set and seven answers.
  - "How many", from 1 to 50, adds several alike, with the lowest free numbers. A single one gets none.
  - The forms first drop zero-width spaces from a set's, hold's or wall's name, and turn each run of
    white space into one space. A name with nothing visible counts as blank.
  - Other look-alikes are a limit. Names can still look the same if they differ by another invisible
    character, such as a soft hyphen, or by letters of different scripts, such as Latin and Cyrillic "o".
  - Names are trimmed, have 1 to 24 characters, and are compared ignoring case. No two sets share one,
    nor two holds of a set. Lists keep the order of entry.
  - A bad entry is refused whole, says why, and keeps what was typed.
  - The gym is saved, and shared by tabs. Earlier saves open with the invented gym. An unreadable gym
    is reported.
- **Every gym, pile and copy that an earlier version opened still opens, unchanged.** So a saved or
  loaded gym can have untidy names, and a new name can look like one of those.
- **Short of replacing it after a yes, no change to the gym changes which holds are found or missing.**
  - A new hold isn't off the wall yet. One that's changed shows everywhere as it is now.
  - Removing a hold or a set asks first, and is refused while any of its holds is off the wall.
  - Practice keeps the gym that it started with.
- **Holds of one set that feel the same are twins,** and any will do for another.
  - When only one set's twins are left, the key names the first that's missing, else the first that
    isn't off the wall, else the first. Near matches offer only that one.
  - Missing comes before not off the wall, and that before crated. A picture names its own hold, unless
    a twin comes before it in that order. Then it names the twin that the key would.
  - The page never says to swap a hold while one of its twins isn't crated, and never makes a stray of
    one while a twin is missing.
  - Confirming and undoing affect one twin. "Not this one" refuses them all.
  - If holds of different sets feel the same, the page says so, and shows each one's set and crate.
  - The paper key lists every hold that a line ends on.
- **A saved copy loads as exactly the same gym,** without the pile. Loading one, starting an empty gym
  and using the invented one each ask first, and start a blank pile. A file that's damaged, or breaks
  a rule, is refused with the reason, and changes nothing.
- **"Ask color first", on Wall, makes "What color is it?" the first question,** in practice too. The
  questions after it are chosen as usual, and the paper key never asks it.
  - The box starts unticked, and this browser remembers it, whatever the gym. Other open tabs may wait
    for a reload. Changing it clears the answers so far, and never changes the gym or the pile.
  - The answers are the colors of the gym's sets, in the order of the set form, and "Can't tell". Each
    color shows its swatch, its name and how many it leaves. The keys 1 to 9 press the first nine.
  - The answer is listed, taken back and counted like any other, and holds during "Search the whole
    gym". In near matches, a wrong color is a full difference. A hold's true color never rules it out.
  - "A hold now takes" counts the question, even where that makes the number larger.
  - With the box unticked, color plays no part in what the key asks or names.
- **The forms show each answer's hint,** as Sort does.
- **"It's one of these 8." isn't followed by a second count.**
- **Whenever a reload would lose a change to the gym or the real pile because it couldn't be saved,
  the page says so.** With storage full or blocked, every screen says "Not saved on this device", and
  that "Save a copy" keeps the gym. The warning can't be dismissed, covers nothing and isn't printed.
  It goes when a save succeeds.
- **Confirmations that follow straight on have to be over half a second apart.** That's a limit, since
  the page can't tell a quicker one from a double press. When confirming one hold leads straight to the
  next verdict, as among twins or for the last hold, a further key, click or tap within half a second of
  the previous one, counted or not, is refused. The verdict then says "Too quick. That press wasn't
  counted.", without moving its buttons, until a confirmation counts or the verdict goes.
- **The paper key's forks begin on its first sheet,** on A4 and on Letter.

## The rules, and what's proved

These are proved of the rules, for any gym, pile and answers. The proofs don't say that nothing can
panic. They also stop short of the page: that it passes your answers to the rules, and shows and saves
what they return, is only tested.

- **"Can't tell" never rules a hold out.** A hold in the pile is ruled out only by an answer that's
  untrue of it, or by "Not this one" to it or its twin, and never by Back, pressing a picture or
  "Search the whole gym". Back reverses the latest step, along with a picture that was pressed just
  before it. (`key`, `trail`)
- **Every question can narrow the field.** Two candidates differ on it, and any answer to it but
  "can't tell" leaves fewer. None is asked twice. Unless you press a picture, the key stops only when
  no question is left that would help. (`key`, `trail`)
- **True answers never mislead about a hold that's in the pile.** They never end on "Nothing fits".
  Unless you press a picture, they name only that hold or a twin that's missing too. Short of a "can't
  tell", you pick by eye only when holds of different sets feel the same. A stray, which is a hold
  that isn't listed as off the wall, can pass for one that is. So check the verdict's features. (`trail`)
- **With "Ask color first" ticked, the color comes before any other question,** so long as the
  candidates differ in color and you haven't said "can't tell" to it. Unticked, it's never asked. Given
  the same answers, the box changes nothing else that's asked or named. (`trail`)
- **A hold's true color never rules it out,** and is always among the gym's colors. Once you've given a
  color, the key names no hold of another, unless you press a picture or a near match. A pile that's
  all one color isn't asked it, so there a blue stray can still be named as a yellow hold. (`gym`, `trail`)
- **Of twins, the key names the first that's missing,** else the first that isn't off the wall, else
  the first. Near matches offer no other. A picture names its own hold, or the key's choice if a twin
  comes before it. (`stock`, `trail`)
- **No verdict miscounts a twin,** however it's reached. It names a crated hold only if every twin is
  crated, and a stray only if none is missing. No confirmation makes a stray while a twin is missing,
  even from a tab that's out of date. That the advice to swap goes just with a crated hold is only
  tested. (`trail`, `stock`)
- **Found and missing add up to what came off the wall,** in all and for each set. Found is the number
  of holds that are crated, and missing is the number still in the pile. Correcting what came off the
  wall never drops a found hold. A set is incomplete just when one of its holds came off the wall and
  hasn't been found. (`ledger`, `stock`)
- **Confirming changes one hold, and undoing returns only that hold.** One from the pile goes from
  missing to found, and a stray adds one to found and leaves missing alone. Undoing either straight
  away leaves everything as it was. Confirming one that's already crated changes nothing. (`ledger`)
- **The key never gets longer as the pile shrinks.** Its length is the number under "A hold now takes".
  If you answer every question, and don't search the whole gym, no hold takes more, though one may take
  more than the hold before it. No order of questions could promise fewer, apart from skipping the
  color or asking it later. Of two other questions that promise the same, the one that splits the
  candidates more evenly is asked. (`question_order`, `key`)
- **No hold is listed twice** in the pile, the candidates or the near matches. (`ledger`, `key`, `trail`)
- **Near matches are the nearest holds that you haven't refused,** up to three, nearest first. The
  ranking is proved. That it's given your answers, and every hold that could be offered, is only
  tested. (`nearness`)
- **A practice pile starts with just the holds that the real one is missing,** and none found, and keeps
  its gym. Confirming or undoing there changes at most one hold. One of its missing holds is in hand for
  as long as any is missing, and stays there until it or a twin is confirmed. (`practice_pile`)
- **Every gym keeps the limits and the rules for names,** whether it was typed or loaded. It's proved
  that there are at most 60 sets and 500 holds, that no two sets, nor two holds of a set, share a name,
  and that every name has been checked. That the check allows just trimmed names of 1 to 24 characters,
  and that the forms tidy a name first, are only tested. (`gym`)
- **Adding, changing and removing leave found and missing as they were.** The pile never lists a hold
  that the gym lacks, no hold that's off the wall is removed, and a new one isn't off the wall. A hold
  goes only by a removal that names it. A change that's refused changes nothing. That a good change is
  accepted, and does just what was typed, is only tested. (`stock`, `revision`)
- **A saved copy loads as exactly the same gym.** That's proved of its text. The download, the file
  chooser and refusing a damaged file are only tested. (`listing`)

The next five are about the whole page, including any button that's added later, and rely on Stet's
experimental model of a page. Their claims are in `app.stet` and `stripping.stet`. They share two gaps.
It's only tested that a dialog describes what its yes will do, and that each kind of save makes its own
change and no other.

- **A new pile clears your work only after a yes,** and not if the pile has changed since you were
  asked. Your work is any crated hold, or any list other than a wall, the whole gym or a blank one.
- **A set or a hold is removed, and the gym is replaced, only after a yes.** Replacing leaves a blank
  pile, and is refused if the gym or the pile has changed since you were asked.
- **There are only eight kinds of save.** Crating comes only from the verdict or the keyboard, and
  undoing only from the Crated list or the toast. Correcting the list, starting a new pile and starting
  one after a yes come only from Wall, and "Ask color first" only from its box. The other two are
  changing the gym and replacing it.
- **Changing the box never changes the gym or the pile.** It's proved that the box can't reach the code
  that saves them. That it's saved apart from them, and clears the answers, is only tested.
- **Practice saves nothing, which is checked on every call.** It's proved that every save goes through
  one of two functions, and each of those panics during practice. Sending each press to the right pile,
  and starting and ending practice, are only tested.

These are only tested.

- All that the page shows, and that its buttons and keys pass the right hold or answer to the
  rules and save the result. In `model.tests`, two tabs make random moves, in practice and out of
  it, and after each one their questions, candidates, verdicts, crated lists and totals are compared
  with a plain model. Some sessions have twins, move holds between sets, or ask the color and change
  the box. Examples cover the other screens, the forms, the pictures, the toast, double clicks, earlier
  versions' saves, storage that's full or damaged, and a tab that has missed another's changes.
- That a reload brings back the gym and the pile, or else that the page was warning. Drawn sessions
  try that with full storage, and `stet test --scripts` with blocked storage.
- The half second between confirmations, in drawn runs of keys, clicks and taps.
- The numbers that "How many" gives, and the reason for each refusal.
- Which walls are offered, and which holds each one puts in a new pile.
- That a hold you've pressed or refused follows later changes to it.
- The largest gym. `stet test --scripts` times six of them in Chromium, two with the color first. The
  slowest question took about 0.4 s of processor time. No real phone has been timed.
- Where the toast lies. That's measured in Chromium, at the edges of each layout and while scrolling.
- The invented gym's longest route is five questions. Of two equally good questions, the earlier is asked.
- How closeness is scored, a wrong color included, apart from its being zero just when every answer fits.
- The order of the colors, and their keys.
- Confirmations outlast a browser that's killed. `stet test --scripts` tries that, and needs Python.
- The paper key leads to each hold exactly once.
- Where the forks begin, and the mark on each sheet. `stet test --scripts` prints piles of 20 to 500
  holds to PDF, and reads them.

Printing has been tried to PDF, but not on paper. No screen reader has been tried.

## Where the brief was silent

- **The color isn't asked while every candidate is the same color,** even with the box ticked. The
  ticket asks it of each hold, but the brief says that every question must be able to narrow the
  field, and the brief wins. It's asked as soon as it can narrow, as after "Search the whole gym".
- While the box is ticked, a verdict lists the color among the features to check, even if it wasn't
  asked, and a practice hold's description begins with it.
- Other tabs follow the box only once they're reloaded. If what's saved of it can't be read, it's
  unticked. A browser that's killed within a minute of a change to it may forget that change. If it
  can't be saved, a line under the box says so.
- The next question is the one whose longest route to a single hold is shortest. A tie goes to the
  most even split.
- If the candidates differ only in what you couldn't tell, you pick one by eye.
- When nothing fits, the page offers up to three near holds and says how each differs. An easy slip,
  such as small for medium, counts half as much as another.
- You can then search the whole gym. Confirming a stray adds it to what came off the wall. Undoing
  that takes it off the list again, unless you've since ticked its whole set on Wall.
- Between two verdicts that took no questions, the page doesn't scroll, so the button stays in place.
  In practice, it still scrolls to the next hold in hand.
- A hold counts as missing until it's confirmed.
- The pile is saved in the browser and shared by its tabs. Answers about the hold in hand don't
  outlast a reload.
- "Not saved on this device" is in the header, which then stays at the top in a wide window too.
  Saving is tried again with each change. If another tab has saved meanwhile, this one doesn't save
  over that, and goes on warning until it's reloaded.
- The gym and the pile are saved as one, and what earlier versions saved is left alone. If the gym
  can't be read, the page says so, and goes on with the invented gym, and with an earlier version's
  pile or else The Cave. The next change saves over it. If only the pile can't be read, the gym is
  kept, with a blank pile.
- A letter with its accent, or an emoji, is one character. A number from "How many" counts toward the 24.
- The zero-width spaces are U+200B, U+2060 and U+FEFF. Joiners stay, since emoji and some scripts need
  them. A saved name is tidied only if you edit it, and picking a suggested wall keeps its spelling.
- A wall's name follows the rules for names. Walls that differ only in case are one, spelled as their
  first set has it. A hold that's moved keeps its place in the order of entry.
- If two tabs change one set or hold, each saves only the fields that it changed. A yes to removing a
  set is refused if another tab has since added a hold to it.
- A change to the gym withdraws the toast's Undo, which may name the wrong crate. The Crated list
  still has it.
- If a tab offers a stray because it hasn't heard yet that a twin is missing, confirming crates that twin.
- In practice, confirming a twin of the hold in hand puts that hold down.
- A missing list that's copied in practice begins with the line "Practice".
- A practice hold that an Undo hands over starts with no answers, since any so far were about another.
- In a window with no sidebar, the toast covers the page's title, and the header stays at the top
  while the rest scrolls under it. Each screen opens at its top.
- Only the newest toast shows. "The list is copied." goes under its button, so that it hides no Undo.
- The page is always light, since the brief asks for black type.

## The code

It's all in site/src, with each file's tests and styles beside it. The lemmas behind
`question_order` are in site/src/proofs, and proofs/found has the proofs that Stet saved.

| Part | Files |
|-|-|
| The gym, and changes to it | `features`, `collection`, `gym`, `invented`, `entry`, `revision`, `refusal` |
| What's saved | `save`, `listing` |
| Other rules, with no vars or views | `key`, `trail`, `question_order`, `ledger`, `stock`, `practice_pile`, `nearness`, `couplets`, `report`, `sketch` |
| State | `pile`, `hand`, `screens`, `keyboard` |
| Screens | `app`, `sorting`, `crates`, `paper_key`, `stripping`, `gym_editor`, and the views that they import |

It uses Stet's look, icons, tabs, dialog, toasts, shortcuts, combobox and the file button of uploads.
It leaves extra/data_table, since the crates and the editor show pictures in their order of entry and
not rows to sort, and extra/tree_view, since the paper key has to be flat and numbered to work in print.
