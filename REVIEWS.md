# Reviews

## 2027-01-09, at 7f363df

A code such as `ollo.air-inside-room` is a room's link: open `/?room=` and the code. Widths are for a picture that's 1000 wide.

**What I tried,** all on the built page in Chromium.

- About 2,400 generated links of one to ten statements. Verdicts matched a separate model, and every statement that stood had its contents, hose, cage, size or thermometers in the SVG. Nothing crossed a vessel's walls or left the picture, and nothing panicked or took a second. Asking what a click finds on each thing, and looking at those rooms, showed bugs 1 and 2.
- A perfect week with a word and a reload each evening, a friend's link in the middle of a game, two tabs, a held Enter, damaged links, a save cut short, full storage, and double clicks and taps at five screen sizes. These did as README.md says, and full storage gave a warning.

### Bugs, worst first

**1. Stuff inside you or the host is hidden if a solid is in there too.**

- Input: `varrow.feathers-inside-host`, which is one statement. Or `ollo.water-inside-you.cat-inside-you`.
- Right: the feathers can be seen in the host, and a click on them opens their sheet. SPEC.md has the room honor every statement. README.md says that A is drawn in every B "beside whatever else is there", and that contents open their own sheet.
- Seen: the host seems to hold only you. The feathers are a faint tint on and behind you, and no feather can be made out. In the second room you seem to hold only the cat, while Monday's diary says "Water is kept inside you". It's the same for `varrow.soup-inside-host`. Of 1,600 points over that soup, or over the water, none takes a click for it. These rooms aren't crowded.

**2. Stuff with a solid in it can blot out the thing that holds it.**

- Input: `ollo.cat-inside-water.water-inside-host`, on Sunday.
- Right: the host, with the water and the cat in a dashed window, as README.md says. The close-up and the arrow show the host.
- Seen: a block of water with a cat in it, in a cage. The host has no face or body, only tentacle tips under the block and specks above it. The close-up shows a caged cat, beside "You have to look up to meet their eyes".
- Likewise the cat is only paws and a bit of tail in `varrow.you-inside-water.water-inside-cat`. A holder that's stuff goes too: in `varrow.bath-inside-air.air-inside-bees` the bees are slivers at the edge of the air, so the air doesn't look to be inside anything.

**3. A sheet leaves out the statement or assumption that caused a spare.**

- Input: `ollo.cat-inside-feathers.feathers-inside-room`, and the cat's sheet.
- Right: it lists statement 2, without which there's one cat. SPEC.md promises the exact statements and assumptions that produced a furnishing.
- Seen: "That takes being in 2 places at once, so they made 1 spare", but the conclusions and sources are just those of `ollo.cat-inside-feathers`, which has no spare. Nothing names the second place. In `ollo.cat-inside-water.water-inside-cup`, what's missing is their assumption that water fills the room.

**4. Sunday's diary tells of a week that didn't happen.**

- Input: `ollo.saturday-you-needs-host`, which is also how the perfect week in the evenings' ticket ends. Or `ollo.saturday-you-inside-host`.
- Right: words that fit something built last night. README.md says that nothing you say changes an earlier day.
- Seen: "they have been joined to you by a hose all week", though Monday to Saturday have no hose, and "Overnight" on the same page has only just dropped your fear of the host. The second says "You have spent much of the week inside your host", though you were in there on none of those days.

### For the owner to decide

These may be deliberate, but a player could mind them.

- **The least size on the floor can be missed by a long way.** It was missed in 59 of my 2,400 rooms, which had more than their share of "inside". Two statements are enough: the lamp is 95 in `ollo.host-bigger-bed.cup-inside-soup`. The bed is 60, or 21 pixels on a phone, in `varrow.bees-inside-cat.host-inside-fire.bath-inside-fire.air-inside-cat`. The worst was 30. The ticket has no exception, and README.md makes one.
- **A speck can be too small even for the zoom.** In `ollo.cup-bigger-bed.bed-inside-cup.snow-inside-you.water-inside-you.cup-inside-bees.soup-inside-snow`, the soup in the snow is under a pixel wide on a phone, and 5 at full zoom.
- **A statement that stops their second choice isn't on the sheet.** In `ollo.you-fears-water.monday-you-fears-soup`, Tuesday's "Overnight" says that statement 2 took the soup out of the room, but the bare room's sheet lists only statement 1. That follows your rule about the silent guest, which is older than the evenings.
- **They can volunteer a filling, and then conclude that you fear it.** In `thrum.bed-inside-you.host-fears-snow`, snow's sheet has their snow in the cup and the lamp, and also "You fear snow", which follows from a later guess.
- **A click on a thermometer opens whatever is behind it.** In `thrum.lamp-needs-fire.lamp-warmer-cat.cat-fears-lamp`, the lamp's opens the room's sheet. The ticket could be read as counting it part of the lamp's drawing.

## 2027-01-09, second review, at e764340

The program is as it was for the review above, and what that found isn't repeated here.

**What I tried,** all on the built page in Chromium.

- Where each hose's ends land, in all 546 rooms of one "needs" statement. That showed the bug below. I also looked at cages, thermometers and the close-ups of the smallest things.
- 500 generated weeks with evenings, against a separate model. The conclusions, marks, statements and given-up guesses of 6,665 sheets matched, as did 1,388 "Overnight"s, the evenings' questions and the count of good days. Nothing panicked.
- Playing by keyboard alone, swiping and zooming by touch, Back and Forward between a friend's link and my own game, a refused clipboard, blocked storage, forced colors, and short, sideways and narrow screens. All could be played, and blocked storage gave a warning.

### Bugs, worst first

**1. A hose is plugged into the wrong thing when a solid stands in the right one.**

- Input: `ollo.bed-needs-lamp`, which is one statement.
- Right: a hose from the lamp to the bed. SPEC.md has the room honor every statement, and README.md says that if A needs B, "a hose runs from B to A".
- Seen: the hose runs from the lamp into your chest, as the close-up shows too. The picture can't be told from that of `ollo.you-needs-lamp`.
- It happens at either end, and to stuff. In `varrow.lamp-needs-cup` the hose ends on the cat, in `ollo.cat-needs-soup` it starts on you, and in `varrow.host-needs-you` both ends are on you. In `ollo.soup-needs-cat.you-fears-cat` it joins you to the caged cat that you fear. Of the 546 rooms, 176 have a hose end on you, the cat or the host that belongs to something else.

### For the owner to decide

- **The hidden stuff of the first review's bug 1 isn't only in you and the host.** In `ollo.cat-inside-air.bees-inside-air`, the bees in the air are a tint and slivers behind the cat. A cure should be tried on this room too.
- **A cage or a thermometer can seem to be another thing's.** In `ollo.cat-fears-soup`, the soup's cage goes round your legs, though nothing fears you. In `varrow`, your thermometer lies on the host and the soup's on the bath, and neither shows whose it is.
- **"Overnight" can say "No guess changed" when one was taken out of the room.** In `ollo.soup-inside-you.monday-feathers-inside-bed`, their guess of soup in the bed is on Monday's sheet and gone from Tuesday's. That follows your rule, since they still deduce that the soup inside you is in the bed.
- **"We had already worked that out" can still change the room.** That's the reply to the last statement of `thrum.cat-inside-cup.cup-inside-bed.monday-cat-inside-bed`, and on Tuesday there's a second cat.
- **A long argument pushes a sheet's marks off a phone's screen.** At 390 pixels, the room's first two conclusions seem to have no source until you scroll sideways, in `varrow.soup-warmer-snow.snow-warmer-bees.bees-warmer-air.air-warmer-feathers.feathers-warmer-cat.cat-warmer-bed.bed-warmer-bath.bath-warmer-cup.cup-warmer-lamp.lamp-warmer-host`.
- **Two statements are enough for a speck, and its close-up is a blot of ink.** In `varrow.host-inside-fire.host-inside-lamp`, the cat is 8 wide, and can't be made out in Friday's close-up.
