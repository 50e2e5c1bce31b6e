# Reviews

## 9 January 2027, of 9c3a85a

Three bugs, one of them slight. The rules of the die and the board held up.

### What was tried

The built site was driven in Chromium with real key, mouse, touch and clipboard events. No other
browser, and no real phone, was tried.

- About 6,600 random moves, letters, pastes, undos, wipes, hints, "Bring back"s, changes of day and
  mode, and reloads, on a Monday's board and a Sunday's, against a separate model of README.md's rules.
  The die, tiles, scores, "Bring back" and "That works!" agreed at every step.
- Every day's puzzle from 2015 to 2035, in a test that wasn't kept. Each is set, and its par is the
  shortest way out.
- Two tabs, a frozen tab, the Back button, a full store, no store, and 16 kinds of damaged text. Ten
  years of saved days load in about 0.3 s, damaged or not.
- Bursts of typing, an input method, held keys, double clicks, a drag off the board, confetti, and
  windows from 320 to 1280 pixels wide.

### Bugs

All are on 1 March 2027, in Free play, from a fresh start. A die is given as faces 1 to 6.

**1. A tab can stop saving without saying so, and its wins are lost.**

- Input: letter YPLOUG. Fill the browser's storage (in a test, `set_storage_full(true)`) and roll down.
  Dismiss "Your changes couldn't be saved on this device", and make room again. In a second tab, open
  27 February and press Right. Back in the first, roll down, left, left, down, left, down. Then open
  28 February, letter AHSDRY, and roll left, up, right, up, left, up, left, down, left, left, left,
  down. Reload.
- Right: both wins are saved, or the tab says that it has stopped saving. README.md says that it "stops
  saving and says so", and the ticket at 7ff46d9 accepted only a tab that says so.
- Seen: both days show three stars and a best score, and there's no notice. After the reload both wins
  are gone, and 1 March has no rolls. In a test, ten more minutes and another win brought no notice
  either. Without the second tab's move, the same steps save everything and look just the same, so a
  player can't tell.

**2. Ctrl+Z rubs out a letter and restarts the route, even when no field has the focus.**

- Input: click the top face and type Y, O, P, L, U, G, which leaves the focus on the board. Roll down,
  down, left, left, down. Press Ctrl+Z, as a player would to take back a roll.
- Right: nothing changes, or the last roll is undone. The player changed no letter, so nothing should
  restart the route (rule 6).
- Seen: the die is `YPLOU.` with no rolls, and that's saved. It happens after a win too, and in
  Challenge. "Bring back" mends it, but not after a reload.
- After a paste: do the same, but paste "sea" on the top face before Ctrl+Z. The paste stays, and face
  6, which it never touched, is rubbed out: `SALEU.`
- Across modes: in Challenge, paste "yoplug" on the top face and roll those five moves. Type the same
  die in Free play, switch to Challenge, and press Ctrl+Z. Taking back Free play's G rubs out
  Challenge's, and restarts its route, against rule 16.

**3. A key that writes no letter puts down the tray's letter.** This one is slight.

- Input: in Challenge, letter YPLOUG, pick G, give face 2 the focus by keyboard, and press 1, or
  Backspace.
- Right: G stays in hand, by rule 15. It wasn't placed, and no other letter was picked or written.
- Seen: G is put down.

### For the owner to decide

Each of these was seen, and is either a known limit or allowed by the rules as they're written.

- **Should "Bring back" undo a paste on a die that hasn't rolled?** Pencil down, down, left, left,
  down, left, down, type UGLYPOP on the tiles, and paste "streak" on the top face. All six letters of a
  solution are gone at one stroke, and "Bring back" is disabled. Wipe, on the same die, can be undone.
- **Damage to one day can cost another.** Letter 28 February without moving, and then win 1 March. In
  the saved text, change `2027-02-28` to `2027-03-01`, and reload. 1 March has February's letters, and
  its win and best score are gone. There's a notice, and README.md names this limit, but the ticket at
  7ff46d9 says that damage to one day never costs another.
- **Some damage gets no notice and no copy.** A die saved as `YP#OUG` opens with a blank face and no
  route. A changed direction cuts a route short, a changed date moves a win to another day, a best of
  -7 is shown, and a text of `{}` loses every day.
- **Damage to Free play's text takes back Challenge's hints too.** Take all three, and cut that text
  short. Challenge offers the first hint again.
- **A tab that hasn't heard from another can give away the words.** After two hints elsewhere, its
  "Show a route" shows UGLY POP. This needed the tab's storage events to be blocked. A frozen tab, and
  one that came back by the Back button, both caught up in time.
- **Text that's dropped on a face, or put in whole as a phone's keyboard may, writes one letter.** And
  a pasted é that's encoded as e and an accent counts as E.
- **On a phone, Undo moves from under the finger** when the record shrinks from two rows to one, so
  the next taps miss it. None landed on another button.
