# Reviews

## 2027-01-09, after basting was added

**What I tried.** In Chromium, by mouse, keys and touch: basting twice, basting a scorching crust,
basting after a look, the keys while How to cook or the list of afternoons is open, a drag that ends
during a look, double clicks, 150 random steps, and a dozen window sizes. On the world alone: 300
random games of 500 moves over all four afternoons, with looks, questions and cooking on. In those
the account always added up, no wet cell passed boiling, no act undid any cooking, no pieces
overlapped, nothing hung in the air and nothing panicked. I found no proved rule broken. No real
phone or GPU was tried.

### Bugs, worst first

**1. After a look, G bastes a different food from the one that's pointed at.**

- Input: let the camper cook Three potatoes to just after 3:35 pm, and press P and 4. Point the mouse
  at the burnt potato at the far right. Press Z, and move the mouse to the left-hand potato in the
  pot. Press Escape, and keep the mouse still. The page reads "Potato, 99 °C, 26% cooked, 48% wet" at
  the pointer, and shows no hand anywhere else. Press G.
- Right answer: the potato that's pointed at and being read is basted, as it is when there has been
  no look. A spoonful "wets nothing else", and there are only three.
- What it did: Baste went from 3 to 2, and that cell still read "48% wet". The burnt potato, where
  the pointer had been before the look, went from "burnt, dry" to "burnt, 100% wet".

**2. On a small upright phone, the camper's advice is printed across the dinner.**

- Input: a touch screen of 320 by 568, the ticket's size. Press My turn.
- Right answer: the advice can be read, and the food can be seen. The ticket excuses only a phone
  that's held sideways.
- What it did: the first line of "Drag things into place, and drag in the open air to aim the dish"
  runs through the slab and all three potatoes. It's cream on cream, so "in the open air" can hardly
  be read, and it hides the hearts that the player has to watch. "Something's scorching!" takes two
  lines too, and lies in the same place.

**3. On an upright tablet or in a narrow window, the gauges cover How to cook and Show me.**

- Input: a touch screen of 744 by 1133 or 660 by 900, or a window of 683 by 768 with a mouse, which
  is half of a laptop's screen. Press My turn.
- Right answer: every button can be seen, and is clear of the gauges, as it is at 320 and 800 wide.
- What it did: the gauges lie over the How to cook button at all three sizes. At 660 they also cover
  most of Show me, whose word is mixed up with "Potato". With touch, the overlap was there at every
  upright size that I tried from 641 to 768 wide, and with a mouse from 641 to 683. How to cook still
  opened when its middle was pressed.

### For the owner to decide

- **A scorching crust doesn't get its water back.** README.md says so, but the ticket says that every
  cell does. Cook on from 2:40 pm of her Three potatoes, and baste the one in the beam. A cell that
  read "320 °C, burnt, dry" reads "100 °C, burnt, 12% wet", and 109 of the 652 kJ stored go as steam.
  A second press, even in the same pause, then uses a second spoonful. So a double click on a
  scorching food spends two of the three.
- **A drag that ends during a look can pack hot gear, unseen.** README.md says that it lets go. At
  about 2:23 pm of your own Three potatoes, drag the slab below the ground, press Z, lift the button
  and press Escape. The slab is gone, and what's stored has dropped from 729 kJ to 70.
- **A double click on Back to now presses the button that appears under it.** At 1280 by 720 that's
  Slab. While the camper is cooking, this takes over from her for good, and the slab then follows the
  mouse out from under her pot.

## 2027-01-09, a second look

**What I tried.** What the first review left: whether the verdicts, gauges and advice tell the truth,
over 60 dinners cooked on from the camper's marks; the pack's buttons; closing the list of afternoons
and How to cook; help during a drag; modifier keys; wide fingertips and swipes; and about 50 window
sizes, in play, in a look and at sunset. In the built page, about 10,000 random steps by mouse, keys
and two fingers gave no error, and memory stayed near 32 MB over eight afternoons. On the world alone,
I dropped pieces in 1,800 random heaps, and the dome on two cobbles at each of 32 spacings. I found no
proved rule broken. It was all in Chromium, with no real phone or GPU.

### Bugs, worst first

**1. The verdict says that the heart is raw when it's fully cooked.**

- Input: let the camper cook Three potatoes until sunset, and cook on from 2:30 pm. Press Play, and
  touch nothing until sunset.
- Right answer: words that fit the potato, whose middle is cooked and whose far side is raw. README.md
  says that the heart is the cell at the food's middle, and the log charts it under that name.
- What it did: the first potato's verdict is "Charred around a raw heart". The slice just above those
  words is golden in the middle. Press Z and point at its heart, and it reads "Potato, 51 °C, 100%
  cooked, dry". So the player is told that the heat never got in, when the potato needed turning.

**2. After the sun has gone, the camper says to widen the beam.**

- Input: the same dinner. Read her advice once the clouds have come, at 4:45 pm.
- Right answer: advice that can be followed. There's no beam now, and it's time to bury dinner.
- What it did: it says "Something's scorching! Widen the beam, or put iron in its way." with the dish
  dark, and still does at 4:55 pm. "That's the last of the sun. Bury everything in straw" comes about
  a dozen minutes late, while stored heat drains away.

**The first review's bug 2 isn't only on the smallest phones.** The advice lies across the food or
the slab at 375 by 553 and 360 by 560 too. It also does on a touch tablet held sideways, at 1024 by
698 and 1080 by 740. At the first of those, Follow the sun takes a row to itself.

### For the owner to decide

- **Closing the list of afternoons by a press beside it also presses the camp.** Take over her Three
  potatoes at 3:22 pm by pressing F twice, open the list, and click or tap the sky to close it. The
  dish swings to the sky. Left so, the two potatoes in the pot end raw, where after Escape they get
  three stars each. While she's cooking, it takes over from her. Closing How to cook that way does
  no harm.
- **A finger that's dragged from a button can leave the page.** On a touch screen of 1280 by 720,
  drag from Big pot 400 pixels right and 120 up, as if to carry it to the slab. Chromium takes that
  as a swipe to go back. Nothing is asked, and after Forward the camper was starting at 2:00 pm.
  README.md warns only of a reload.
- **With a mouse, a pack button can pack hot gear that was never dragged.** The buttons lie below the
  ground, so the mouse counts as carrying the piece there. Pause her Three potatoes at 4:15 pm, click
  Slab, slide along the row and click Cobble. The slab is gone, and what's stored drops from 2,860 kJ
  to 1,809. Big pot, a small move and Escape does the same to the pot. On a fresh afternoon, Big pot
  and then Glass dome leaves no pot out.
- **The gauge and the verdict mean different things by "cooked".** Cook on from 2:15 pm of her Patchy
  sky, and touch nothing. At 6:59 pm the egg's gauge says "70% cooked". At 7:00 pm it's "Raw", "100%
  raw", with no stars. Nothing tells the player that a cell counts only once it's wholly cooked.
- **Straw does nothing in the upper sky.** In the top 30% of a window of 1280 by 720, the brush is
  drawn as usual, but holding it over the potatoes strews nothing. No line shows where that begins.
- **Things don't always stop falling,** which README.md says is only tested. With the cobbles on the
  ground at columns 30 and 97, a dome that's dropped between columns 55 and 72 slides one cell to and
  fro for ever. It's back in place at each tick, so I found no harm in it.

The first review's double click on Back to now didn't press Slab when I sent a true double click.
Two separate clicks in one place do press whatever has appeared there. After sunset, under "Cooked
through by 5:25 pm", that's Cook on from here, which asks nothing then.
