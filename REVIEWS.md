# Reviews

## 2027-01-09, after basting was added

**What I tried.** In Chromium, by mouse, keys and touch: basting twice, basting a scorching crust,
basting after a look, the keys while How to cook or the list of afternoons is open, a drag that ends
during a look, double clicks, 150 random steps, and a dozen window sizes. On the world alone: 300
random games of 500 moves over all four afternoons, with looks, questions and cooking on. In those
the account always added up, no wet cell passed boiling, no act undid any cooking, no pieces
overlapped, nothing hung in the air and nothing panicked. I found no proved rule broken. No real
phone or GPU was tried.

### Bugs, worst first

**1. After a look, G bastes a different food from the one that's pointed at.**

- Input: let the camper cook Three potatoes to just after 3:35 pm, and press P and 4. Point the mouse
  at the burnt potato at the far right. Press Z, and move the mouse to the left-hand potato in the
  pot. Press Escape, and keep the mouse still. The page reads "Potato, 99 °C, 26% cooked, 48% wet" at
  the pointer, and shows no hand anywhere else. Press G.
- Right answer: the potato that's pointed at and being read is basted, as it is when there has been
  no look. A spoonful "wets nothing else", and there are only three.
- What it did: Baste went from 3 to 2, and that cell still read "48% wet". The burnt potato, where
  the pointer had been before the look, went from "burnt, dry" to "burnt, 100% wet".

**2. On a small upright phone, the camper's advice is printed across the dinner.**

- Input: a touch screen of 320 by 568, the ticket's size. Press My turn.
- Right answer: the advice can be read, and the food can be seen. The ticket excuses only a phone
  that's held sideways.
- What it did: the first line of "Drag things into place, and drag in the open air to aim the dish"
  runs through the slab and all three potatoes. It's cream on cream, so "in the open air" can hardly
  be read, and it hides the hearts that the player has to watch. "Something's scorching!" takes two
  lines too, and lies in the same place.

**3. On an upright tablet or in a narrow window, the gauges cover How to cook and Show me.**

- Input: a touch screen of 744 by 1133 or 660 by 900, or a window of 683 by 768 with a mouse, which
  is half of a laptop's screen. Press My turn.
- Right answer: every button can be seen, and is clear of the gauges, as it is at 320 and 800 wide.
- What it did: the gauges lie over the How to cook button at all three sizes. At 660 they also cover
  most of Show me, whose word is mixed up with "Potato". With touch, the overlap was there at every
  upright size that I tried from 641 to 768 wide, and with a mouse from 641 to 683. How to cook still
  opened when its middle was pressed.

### For the owner to decide

- **A scorching crust doesn't get its water back.** README.md says so, but the ticket says that every
  cell does. Cook on from 2:40 pm of her Three potatoes, and baste the one in the beam. A cell that
  read "320 °C, burnt, dry" reads "100 °C, burnt, 12% wet", and 109 of the 652 kJ stored go as steam.
  A second press, even in the same pause, then uses a second spoonful. So a double click on a
  scorching food spends two of the three.
- **A drag that ends during a look can pack hot gear, unseen.** README.md says that it lets go. At
  about 2:23 pm of your own Three potatoes, drag the slab below the ground, press Z, lift the button
  and press Escape. The slab is gone, and what's stored has dropped from 729 kJ to 70.
- **A double click on Back to now presses the button that appears under it.** At 1280 by 720 that's
  Slab. While the camper is cooking, this takes over from her for good, and the slab then follows the
  mouse out from under her pot.
