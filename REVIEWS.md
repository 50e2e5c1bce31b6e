# Reviews

These are as they were written. The owner has since had five of the bugs fixed, and decided that the
other findings stay as they are. README.md says what holds today.

## 9 January 2027, of 9c3a85a

Three bugs, one of them slight. The rules of the die and the board held up.

### What was tried

The built site was driven in Chromium with real key, mouse, touch and clipboard events. No other
browser, and no real phone, was tried.

- About 6,600 random moves, letters, pastes, undos, wipes, hints, "Bring back"s, changes of day and
  mode, and reloads, on a Monday's board and a Sunday's, against a separate model of README.md's rules.
  The die, tiles, scores, "Bring back" and "That works!" agreed at every step.
- Every day's puzzle from 2015 to 2035, in a test that wasn't kept. Each is set, and its par is the
  shortest way out.
- Two tabs, a frozen tab, the Back button, a full store, no store, and 16 kinds of damaged text. Ten
  years of saved days load in about 0.3 s, damaged or not.
- Bursts of typing, an input method, held keys, double clicks, a drag off the board, confetti, and
  windows from 320 to 1280 pixels wide.

### Bugs

All are on 1 March 2027, in Free play, from a fresh start. A die is given as faces 1 to 6.

**1. A tab can stop saving without saying so, and its wins are lost.**

- Input: letter YPLOUG. Fill the browser's storage (in a test, `set_storage_full(true)`) and roll down.
  Dismiss "Your changes couldn't be saved on this device", and make room again. In a second tab, open
  27 February and press Right. Back in the first, roll down, left, left, down, left, down. Then open
  28 February, letter AHSDRY, and roll left, up, right, up, left, up, left, down, left, left, left,
  down. Reload.
- Right: both wins are saved, or the tab says that it has stopped saving. README.md says that it "stops
  saving and says so", and the ticket at 7ff46d9 accepted only a tab that says so.
- Seen: both days show three stars and a best score, and there's no notice. After the reload both wins
  are gone, and 1 March has no rolls. In a test, ten more minutes and another win brought no notice
  either. Without the second tab's move, the same steps save everything and look just the same, so a
  player can't tell.

**2. Ctrl+Z rubs out a letter and restarts the route, even when no field has the focus.**

- Input: click the top face and type Y, O, P, L, U, G, which leaves the focus on the board. Roll down,
  down, left, left, down. Press Ctrl+Z, as a player would to take back a roll.
- Right: nothing changes, or the last roll is undone. The player changed no letter, so nothing should
  restart the route (rule 6).
- Seen: the die is `YPLOU.` with no rolls, and that's saved. It happens after a win too, and in
  Challenge. "Bring back" mends it, but not after a reload.
- After a paste: do the same, but paste "sea" on the top face before Ctrl+Z. The paste stays, and face
  6, which it never touched, is rubbed out: `SALEU.`
- Across modes: in Challenge, paste "yoplug" on the top face and roll those five moves. Type the same
  die in Free play, switch to Challenge, and press Ctrl+Z. Taking back Free play's G rubs out
  Challenge's, and restarts its route, against rule 16.

**3. A key that writes no letter puts down the tray's letter.** This one is slight.

- Input: in Challenge, letter YPLOUG, pick G, give face 2 the focus by keyboard, and press 1, or
  Backspace.
- Right: G stays in hand, by rule 15. It wasn't placed, and no other letter was picked or written.
- Seen: G is put down.

### For the owner to decide

Each of these was seen, and is either a known limit or allowed by the rules as they're written.

- **Should "Bring back" undo a paste on a die that hasn't rolled?** Pencil down, down, left, left,
  down, left, down, type UGLYPOP on the tiles, and paste "streak" on the top face. All six letters of a
  solution are gone at one stroke, and "Bring back" is disabled. Wipe, on the same die, can be undone.
- **Damage to one day can cost another.** Letter 28 February without moving, and then win 1 March. In
  the saved text, change `2027-02-28` to `2027-03-01`, and reload. 1 March has February's letters, and
  its win and best score are gone. There's a notice, and README.md names this limit, but the ticket at
  7ff46d9 says that damage to one day never costs another.
- **Some damage gets no notice and no copy.** A die saved as `YP#OUG` opens with a blank face and no
  route. A changed direction cuts a route short, a changed date moves a win to another day, a best of
  -7 is shown, and a text of `{}` loses every day.
- **Damage to Free play's text takes back Challenge's hints too.** Take all three, and cut that text
  short. Challenge offers the first hint again.
- **A tab that hasn't heard from another can give away the words.** After two hints elsewhere, its
  "Show a route" shows UGLY POP. This needed the tab's storage events to be blocked. A frozen tab, and
  one that came back by the Back button, both caught up in time.
- **Text that's dropped on a face, or put in whole as a phone's keyboard may, writes one letter.** And
  a pasted é that's encoded as e and an accent counts as E.
- **On a phone, Undo moves from under the finger** when the record shrinks from two rows to one, so
  the next taps miss it. None landed on another button.

## 9 January 2027, a second review, of 701b1d1

Four more bugs, two of them slight. None loses work. The code hasn't changed since the review above, so
its three bugs still stand.

### What was tried

The released site was driven in Chromium, with real key, mouse and touch events. Phones were emulated,
and no other browser was tried.

- Every Challenge from 1 November 2026 to 31 December 2027, played in the page: three hints, a paste of
  the words, and a click on each square. All 426 were won in par, with the same words and route that
  the native tests give.
- Saves by three earlier builds (7b459e5, b25c098 and 217e952), with each one's tab left open and in use
  beside today's. Nothing was lost.
- Eight locales and time zones, from UTC-11 to UTC+14, and a win that's finished after midnight.
- Dragging out a Sunday's route at ten sizes from 360 to 3840 pixels wide, and phones on their sides.
- Eight ways to interrupt "Roll the sketch", 240 wins and undos with a second tab following, keys while
  the help is open, a sketch of 1,000 steps, and a restart of the browser's graphics process.
- Odd text in "Look up a word", and the word list against some manuals. It has no duplicate, and no
  word of the wrong length.

### Bugs

All are from a fresh start. They're on 1 March 2027, in Free play, unless they say otherwise.

**1. On a large phone that's held sideways, the board is too small to play.**

- Input: on a touch screen of 915 by 412, open 28 February and choose Challenge. Then press "Show a
  route".
- Right: a board that can be read and tapped. At 900 by 412, the same one is 330 by 247 pixels. The
  ticket at 1cbe9f9 asks for the board, the tiles and the tray to be in view together on a phone.
- Seen: the board is 103 by 77 pixels, and 82 by 61 after the hint. That's 11 pixels to a square, so the
  whole board is about as wide as two of the tiles under it, and its numbers can't be read. The title
  also overlaps the "Earlier days" arrow.
- Other days and sizes: 1 March's Challenge is 135 by 117. At 932 by 430, 28 February's is 151 by 113
  after the hint. With a mouse at 960 by 540, it's 196 by 147.

**2. The board vanishes when the browser restarts its graphics, and stays blank until the next move.**

- Input: letter YPLOUG and roll down, down, left, left, down. Let the die come to rest, and restart the
  browser's graphics process, as a driver's reset or a phone that's short of memory can. Here that was
  DevTools' `Browser.crashGpuProcess`, in a Chromium that was started with `--use-gl=angle
  --use-angle=swiftshader --enable-unsafe-swiftshader --enable-gpu-rasterization --ignore-gpu-blocklist`.
- Right: the board is drawn again once the browser gives the canvas back, which it did.
- Seen: the rest of the page is there, with bare felt where the board and the die were. It was still so
  18 seconds later, after opening the help and resizing the window. A roll, made blind, brought it back.

**3. Backspace can fail to rub out a face's letter.** This one is slight.

- Input: letter YPLOUG. Click or tap the top face. After a second, do so again, left of its middle.
  Press Backspace three times.
- Right: the Y is rubbed out, as it is after one click. The face shows no caret or selection, so the
  player can't tell the two cases apart.
- Seen: nothing happens. Pressing 1 there writes nothing, but moves the focus to the next face. After a
  second click right of the middle, it's Delete that does nothing.

**4. A player who spells the setter's words can be told that the setter had others.** This one is
slight too.

- Input: on 27 September 2027, in Challenge, press "Show a route", type TENDARE from the first tile, and
  press Enter.
- Right: "That's par, with the setter's own words." The die, the route and every letter are the
  setter's, and the last hint gives them as TEND ARE.
- Seen: the record is TEN DARE, and the result is "That's par. The setter had TEND ARE." It's the same
  on 9 November and 1 December 2026, and on 5 January, 12 March and 9 December 2027.

### For the owner to decide

- **Should the arrows scroll the list of words?** Letter YPLOUG, roll five moves of the answer, look up
  "s", and press Tab, which gives the long list the focus. Up then rolls the die and takes the focus
  away, in place of scrolling. In the search field and in the help, the arrows leave the die alone.
