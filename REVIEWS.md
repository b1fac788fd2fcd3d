# Reviews

Of the bugs below, only the → key on a small catch is still open. The rest were fixed on 2027-01-08.

## 2027-01-08, at 48fef93

Two bugs, both in how the side panel takes input. No wrong level, budget or rounding turned up.

### Bugs, worst first

**1. Scrolling on a phone overwrites a share or a catch.**

- Input: in a window 390 × 800 with a touch screen, open Herring Bay and tap Cod. Put a finger near the
  right end of Krill's slider, and swipe straight up to scroll down the panel.
- Right: the page scrolls, and Cod still eat 25%, 50%, 20% and 5%. The finger never moved sideways.
  The panel is under the chart on a phone, so students have to scroll past the sliders.
- Seen: the page scrolls, and the diet becomes Krill 95% (pinned), Herring 3.4%, Crabs 1.3% and
  Cod 0.3%. That's saved at once, with no message. A swipe that starts on the slider's knob gave 22%.
  The same swipe on the Trawlers' Herring slider turns 250 t into 912 t, which a reload keeps.
- The touches were emulated. A bare slider in Chromium jumps in the same way.

**2. Ctrl+Z after entering shares leaves a diet that nobody entered.**

- Input: in Herring Bay, select Cod. Type 30 for Krill and press Enter, and then 40 for Herring and press
  Enter. With the focus still in that field, press Ctrl+Z twice. Click "Back to the whole bay".
- Right: 25%, 50%, 20% and 5% again, since "How it works" gives Ctrl+Z as Undo, and nothing was left
  unentered. If the key isn't meant to work in a field, the diet should stay at 30%, 40%, 24% and 6%.
- Seen: after one press the fields read 30, 46.6, 24 and 6, which total 106.6, and the bay hasn't changed.
  After two they read 25, 46.6, 18.7 and 4.7, while Krill's arrow says 30%. More presses do nothing.
  The click then saves 25%, 46.6%, 22.7% and 5.7%, which Cod never had, with no message.
- It can also change the wrong figure. Enter 300 as Cod's living weight, click "Stop eating Cod", click
  in Krill's share and press Ctrl+Z. The food stays dropped, and the weight goes back to 250, which is
  saved on leaving the field.

### For the owner to decide

- **Should rounding say so when it keeps a last food at 1%?** README.md gives the rule, but no message
  appears, and it can multiply what's eaten by ten. In Mudflat Estuary, give Seals a weight of 500 and
  0.1% Flounder, and round. Flounder go from 7.5 t eaten to 75 t, and are overdrawn by 15 t.
- **Should a slider that's moved and brought back restore a share that isn't whole?** Stop Cod eating
  Cod, and press → and then ← on Krill's slider. 26.3%, 52.6% and 21.1% become 26%, 52.8% and 21.2%.
- **Should a file with a misspelled key be refused?** With `"Undigested": 40` for the Zooplankton,
  Mudflat Estuary opens with 20% and no message. Only a file that's edited by hand can have that.
- **Should Delete remove the selected box while "Add a food" is open, or a slider has the focus?** It
  does, and asks nothing unless others would starve. Undo brings the box back.

### What was tried

All of it was on the built page in Chromium, with a mouse, keys and an emulated finger.

- 120 random bays of 4 to 39 groups, with loops, detritus and outside food, and "Round to whole percents"
  pressed once in each. All 1,756 rows of their CSVs agreed with a separate model in exact fractions, on
  levels, budgets, verdicts and what's behind a ton, including 232 where no amount is enough. In 41
  bays, no box or label that was drawn overlapped another.
- The ticket's cases of rounding, ties, a last food under 1%, double clicks, and Undo and Redo with pins.
- 40 boxes that all eat each other, also at break-even, where each change took under a second. Levels
  of 1e117.
- Odd figures and names, and files that were cut short, empty, too precise or had a key twice.
- Two tabs, one changing the bay during the other's typing or question. Full and unreadable storage.
  Replacing a bay and getting it back. Sorting by a column that then goes.
- Delete, Escape and Undo in dialogs and during a slide, and 900 random steps, with no panic.

Not tried: other browsers, a real phone, or a screen reader.

## 2027-01-08, a second review, at 2798f26

Four more bugs. Three change the bay in a way that nobody asked for, and it's saved with no message.
Undo takes each back, but not after a reload. No wrong sum turned up. The code hasn't changed since the
review above, so its two bugs are still open.

### Bugs, worst first

**1. A double click on a catch in the overview rewrites that animal's diet.**

- Input: in a window 1366 × 800, open Herring Bay with no box selected. Under "Plankton behind a ton of
  catch", double-click the words "1 t of Cod".
- Right: Cod's panel opens, as it does for one click, and they still eat 25%, 50%, 20% and 5%. The student
  pressed nothing that edits, and hadn't yet seen the panel.
- Seen: Cod eat 54% Krill, 30.6% Herring, 12.3% Crabs and 3.1% Cod. The figures depend on the spot, and some
  spots are harmless. Near the top of "1 t of Crabs", the Crabs' share of their own kind went from 5% to 62%.
  Both also happen at 1920 × 950.

**2. Pinching a phone's chart can add a food to a diet.**

- Input: in a window 390 × 800 with a touch screen, open Herring Bay. Put one finger on the middle of Krill's
  box, and then another on Cod's green knob. Pinch until they're a quarter closer, and lift both.
- Right: the chart zooms out, as it does for a pinch on open water, or else nothing happens. Neither finger
  went from a knob to another box.
- Seen: there's no zoom, and Krill now eat 10% Cod, 63% Phytoplankton and 27% Zooplankton. Spreading by a fifth,
  from Krill's knob and then Cod's box, made Krill 10% cannibal. A pinch with one finger on Krill's box and one
  on the water didn't zoom either, and moved the box. The touches were emulated.

**3. An arrow that's let go outside a zoomed chart joins a box that can't be seen.**

- Input: in a window 1366 × 800, open Herring Bay and press "Zoom in" once. Drag Krill's knob off the chart,
  and let go over the side panel, at (1150, 480).
- Right: no arrow, since there's no box under the pointer. The same drag changes nothing before zooming.
- Seen: Crabs, which are out of view, now eat 10% Krill, 22.5% Kelp, 63% Mussels and 4.5% Crabs.
- A phone starts zoomed in. At 390 × 800, drag Krill's knob up to the toolbar's "Open a file" and let go.
  The Trawlers, also out of view, now catch 40 t of Krill.

**4. The → key can't raise a small catch.** This one is minor, since the figure can be typed.

- Input: in Herring Bay, add Seabirds that eat Herring, and give the Trawlers a catch of them, which starts
  at 0.05 t. On its slider, press ← three times, and then → six times.
- Right: the catch falls, and then climbs back to 0.05 t, which is the slider's end.
- Seen: it falls to 0.047 t, and stays there for every →.

### For the owner to decide

- **Should a swipe on the chart scroll a phone that's held sideways?** At 844 × 390 the chart is 717 pixels
  high and fills the screen, and swipes on it leave the page where it is. Tapping a box doesn't bring its panel
  into view. The panel could be reached only by swiping in the 16-pixel margin. 667 × 375 is the same.
- **Should the chart tell long names apart?** "Atlantic herring (adults)" and "Atlantic herring (juveniles)"
  both read "Atlantic herring …", which makes it easy to draw an arrow to the wrong one.
- **Should Tab bring a box into view on a zoomed chart?** After one "Zoom in" in Herring Bay, the first six stops
  among the boxes and knobs are out of view, and the chart doesn't follow.
- **May the largest share take up all the others' rounding?** Give an animal 86%, 4% and ten foods of 1%, and
  drop the 4%. The largest becomes 90%, where its proportion is 89.6%. The claim allows that, but README.md's
  "give or take rounding each to 0.1%" suggests less.

### What was tried

All of it was on the released page in Chromium, with a mouse, keys and one or two emulated fingers.

- The proved edits, in 55 random bays with figures from 0.001 to hundreds of millions, against a separate exact
  model: 788 shares entered with pins (176 rightly refused), 110 remedies, and 197 removals with Undo and Redo.
  All agreed, but for one share that was 0.12 points from its proportion, as in the last question above.
- Double clicks on the overview, on "Add a food" and on a food's cross. Only the overview did harm.
- The largest and smallest weights and rates, and typed figures around 2^53 and 2^63.
- Names such as `=1+1`, `__proto__` and `<b>`, and ones with quotes or a line break, through a file, a reload
  and the CSV. Files with a byte-order mark (opened), in Latin-1 or UTF-16 (refused), and the same bay opened again.
- Going Back to the page after another tab had changed the bay. Storage that's blocked, which gets a warning.
- Budgets with 39 groups, opening a small bay from its second page, and its print layout. A menu of 39 foods
  in a window 320 pixels wide.

Not tried: other browsers, a real phone, or a screen reader.
