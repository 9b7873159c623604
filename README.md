# Key to Washed Holds

A key that tells a route setter which set a loose climbing hold belongs to. It asks one question at
a time that hands can settle, and gets shorter as the pile shrinks. The gym is invented, and has 86
holds in 12 sets.

It's a page with no server, written in Stet. Stet's pages are experimental, and this one has been
tried only in Chromium.

    stet run --watch    # serves it, and prints its address
    stet prove          # proves the claims
    stet test           # runs the tests, some of them in Chromium

## Using it

- **Sort.** Pick up a hold, and answer until the page names the piece, its set and its crate. Then
  confirm it. If you spot it sooner, press its picture. Any confirmation can be undone. The keys are
  1 to 4 for an answer, 0 for "can't tell", Y and N for the result, and Backspace to go back. With no
  holds to feel, press "Hand me a hold".
- **Crates** shows which sets are incomplete, with an outline for each missing piece.
- **Paper key** writes out the whole key to what's left, for printing.
- **Wall** is where you say what came off the wall, or start a new pile.

## The rules, and what's proved

These are proved of the functions in `key.stet`, `ledger.stet` and `nearness.stet`, for any pile
and any answers.

- **"Can't tell" never rules a hold out.** It leaves the candidates exactly as they were. A hold in
  the pile is ruled out only by an answer that's untrue of it, or by "Not this one".
- **Every question can narrow the field.** Two candidates differ on it, and any answer to it but
  "can't tell" leaves fewer. None is asked twice, and the key stops only when no unasked one helps.
- **Found and missing add up to what came off the wall,** in all and for each set. Correcting that
  list never drops a found hold. A set is incomplete just when one of its holds came off the wall and
  hasn't been found.
- **Confirming takes one hold out of the pool, and undoing returns only that hold.**
- No hold that's left out of the near matches is closer than one that's offered, unless you refused
  it. How closeness is scored is only tested.

These are only tested.

- No two holds feel the same, so true answers always end on the right one, in five questions at most.
- The most questions that a hold can take never rises as the pile shrinks. A particular hold may
  still take more than the one before it.
- The paper key leads to each hold exactly once.
- All that the page shows and does: that its buttons call those functions rightly, its figures and
  pictures, the keys, saving, two tabs at once, and double clicks.

The print styles have been looked at on a screen, but not on paper. No screen reader has been tried.

## Where the brief was silent

- The next question is the one whose longest route to a single hold is shortest. A tie goes to the
  most even split.
- If the candidates differ only in what you couldn't tell, you pick one by eye.
- When nothing fits, the page offers up to three near holds and says how each differs. An easy slip,
  such as small for medium, counts half as much as another.
- You can then search the whole gym. Confirming a stray adds it to what came off the wall. Undoing
  that leaves it in the pool like any other hold, and Wall can strike it off.
- A hold counts as missing until it's confirmed.
- The pile is saved in the browser and shared by its tabs. Holds that the page hands you count like
  any others. Answers about the hold in hand don't outlast a reload.
- The page is always light, since the brief asks for black type.

## The code

It's all in site/src, with each file's tests and styles beside it.

| Part | Files |
|-|-|
| The gym | `features`, `collection`, `walls` |
| Rules, with no vars or views | `key`, `question_order`, `ledger`, `nearness`, `couplets`, `report`, `sketch` |
| State | `pile`, `hand`, `screens`, `keyboard` |
| Screens | `app`, `sorting`, `crates`, `paper_key`, `stripping`, and the views that they import |

It uses Stet's look, icons, tabs, dialog, toasts and shortcuts. It leaves extra/data_table, since the
crates are pictures with gaps and not rows to sort, and extra/tree_view, since the paper key has to
be flat and numbered to work in print.
