# Reviews

## 2027-01-08, at 48fef93

Two bugs, both in how the side panel takes input. No wrong level, budget or rounding turned up.

### Bugs, worst first

**1. Scrolling on a phone overwrites a share or a catch.**

- Input: in a window 390 × 800 with a touch screen, open Herring Bay and tap Cod. Put a finger near the
  right end of Krill's slider, and swipe straight up to scroll down the panel.
- Right: the page scrolls, and Cod still eat 25%, 50%, 20% and 5%. The finger never moved sideways.
  The panel is under the chart on a phone, so students have to scroll past the sliders.
- Seen: the page scrolls, and the diet becomes Krill 95% (pinned), Herring 3.4%, Crabs 1.3% and
  Cod 0.3%. That's saved at once, with no message. A swipe that starts on the slider's knob gave 22%.
  The same swipe on the Trawlers' Herring slider turns 250 t into 912 t, which a reload keeps.
- The touches were emulated. A bare slider in Chromium jumps in the same way.

**2. Ctrl+Z after entering shares leaves a diet that nobody entered.**

- Input: in Herring Bay, select Cod. Type 30 for Krill and press Enter, and then 40 for Herring and press
  Enter. With the focus still in that field, press Ctrl+Z twice. Click "Back to the whole bay".
- Right: 25%, 50%, 20% and 5% again, since "How it works" gives Ctrl+Z as Undo, and nothing was left
  unentered. If the key isn't meant to work in a field, the diet should stay at 30%, 40%, 24% and 6%.
- Seen: after one press the fields read 30, 46.6, 24 and 6, which total 106.6, and the bay hasn't changed.
  After two they read 25, 46.6, 18.7 and 4.7, while Krill's arrow says 30%. More presses do nothing.
  The click then saves 25%, 46.6%, 22.7% and 5.7%, which Cod never had, with no message.
- It can also change the wrong figure. Enter 300 as Cod's living weight, click "Stop eating Cod", click
  in Krill's share and press Ctrl+Z. The food stays dropped, and the weight goes back to 250, which is
  saved on leaving the field.

### For the owner to decide

- **Should rounding say so when it keeps a last food at 1%?** README.md gives the rule, but no message
  appears, and it can multiply what's eaten by ten. In Mudflat Estuary, give Seals a weight of 500 and
  0.1% Flounder, and round. Flounder go from 7.5 t eaten to 75 t, and are overdrawn by 15 t.
- **Should a slider that's moved and brought back restore a share that isn't whole?** Stop Cod eating
  Cod, and press → and then ← on Krill's slider. 26.3%, 52.6% and 21.1% become 26%, 52.8% and 21.2%.
- **Should a file with a misspelled key be refused?** With `"Undigested": 40` for the Zooplankton,
  Mudflat Estuary opens with 20% and no message. Only a file that's edited by hand can have that.
- **Should Delete remove the selected box while "Add a food" is open, or a slider has the focus?** It
  does, and asks nothing unless others would starve. Undo brings the box back.

### What was tried

All of it was on the built page in Chromium, with a mouse, keys and an emulated finger.

- 120 random bays of 4 to 39 groups, with loops, detritus and outside food, and "Round to whole percents"
  pressed once in each. All 1,756 rows of their CSVs agreed with a separate model in exact fractions, on
  levels, budgets, verdicts and what's behind a ton, including 232 where no amount is enough. In 41
  bays, no box or label that was drawn overlapped another.
- The ticket's cases of rounding, ties, a last food under 1%, double clicks, and Undo and Redo with pins.
- 40 boxes that all eat each other, also at break-even, where each change took under a second. Levels
  of 1e117.
- Odd figures and names, and files that were cut short, empty, too precise or had a key twice.
- Two tabs, one changing the bay during the other's typing or question. Full and unreadable storage.
  Replacing a bay and getting it back. Sorting by a column that then goes.
- Delete, Escape and Undo in dialogs and during a slide, and 900 random steps, with no panic.

Not tried: other browsers, a real phone, or a screen reader.
