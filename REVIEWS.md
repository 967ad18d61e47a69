# Reviews

## 2027-01-09, at 7f363df

A code such as `ollo.air-inside-room` is a room's link: open `/?room=` and the code. Widths are for a picture that's 1000 wide.

**What I tried,** all on the built page in Chromium.

- About 2,400 generated links of one to ten statements. Verdicts matched a separate model, and every statement that stood had its contents, hose, cage, size or thermometers in the SVG. Nothing crossed a vessel's walls or left the picture, and nothing panicked or took a second. Asking what a click finds on each thing, and looking at those rooms, showed bugs 1 and 2.
- A perfect week with a word and a reload each evening, a friend's link in the middle of a game, two tabs, a held Enter, damaged links, a save cut short, full storage, and double clicks and taps at five screen sizes. These did as README.md says, and full storage gave a warning.

### Bugs, worst first

**1. Stuff inside you or the host is hidden if a solid is in there too.**

- Input: `varrow.feathers-inside-host`, which is one statement. Or `ollo.water-inside-you.cat-inside-you`.
- Right: the feathers can be seen in the host, and a click on them opens their sheet. SPEC.md has the room honor every statement. README.md says that A is drawn in every B "beside whatever else is there", and that contents open their own sheet.
- Seen: the host seems to hold only you. The feathers are a faint tint on and behind you, and no feather can be made out. In the second room you seem to hold only the cat, while Monday's diary says "Water is kept inside you". It's the same for `varrow.soup-inside-host`. Of 1,600 points over that soup, or over the water, none takes a click for it. These rooms aren't crowded.

**2. Stuff with a solid in it can blot out the thing that holds it.**

- Input: `ollo.cat-inside-water.water-inside-host`, on Sunday.
- Right: the host, with the water and the cat in a dashed window, as README.md says. The close-up and the arrow show the host.
- Seen: a block of water with a cat in it, in a cage. The host has no face or body, only tentacle tips under the block and specks above it. The close-up shows a caged cat, beside "You have to look up to meet their eyes".
- Likewise the cat is only paws and a bit of tail in `varrow.you-inside-water.water-inside-cat`. A holder that's stuff goes too: in `varrow.bath-inside-air.air-inside-bees` the bees are slivers at the edge of the air, so the air doesn't look to be inside anything.

**3. A sheet leaves out the statement or assumption that caused a spare.**

- Input: `ollo.cat-inside-feathers.feathers-inside-room`, and the cat's sheet.
- Right: it lists statement 2, without which there's one cat. SPEC.md promises the exact statements and assumptions that produced a furnishing.
- Seen: "That takes being in 2 places at once, so they made 1 spare", but the conclusions and sources are just those of `ollo.cat-inside-feathers`, which has no spare. Nothing names the second place. In `ollo.cat-inside-water.water-inside-cup`, what's missing is their assumption that water fills the room.

**4. Sunday's diary tells of a week that didn't happen.**

- Input: `ollo.saturday-you-needs-host`, which is also how the perfect week in the evenings' ticket ends. Or `ollo.saturday-you-inside-host`.
- Right: words that fit something built last night. README.md says that nothing you say changes an earlier day.
- Seen: "they have been joined to you by a hose all week", though Monday to Saturday have no hose, and "Overnight" on the same page has only just dropped your fear of the host. The second says "You have spent much of the week inside your host", though you were in there on none of those days.

### For the owner to decide

These may be deliberate, but a player could mind them.

- **The least size on the floor can be missed by a long way.** It was missed in 59 of my 2,400 rooms, which had more than their share of "inside". Two statements are enough: the lamp is 95 in `ollo.host-bigger-bed.cup-inside-soup`. The bed is 60, or 21 pixels on a phone, in `varrow.bees-inside-cat.host-inside-fire.bath-inside-fire.air-inside-cat`. The worst was 30. The ticket has no exception, and README.md makes one.
- **A speck can be too small even for the zoom.** In `ollo.cup-bigger-bed.bed-inside-cup.snow-inside-you.water-inside-you.cup-inside-bees.soup-inside-snow`, the soup in the snow is under a pixel wide on a phone, and 5 at full zoom.
- **A statement that stops their second choice isn't on the sheet.** In `ollo.you-fears-water.monday-you-fears-soup`, Tuesday's "Overnight" says that statement 2 took the soup out of the room, but the bare room's sheet lists only statement 1. That follows your rule about the silent guest, which is older than the evenings.
- **They can volunteer a filling, and then conclude that you fear it.** In `thrum.bed-inside-you.host-fears-snow`, snow's sheet has their snow in the cup and the lamp, and also "You fear snow", which follows from a later guess.
- **A click on a thermometer opens whatever is behind it.** In `thrum.lamp-needs-fire.lamp-warmer-cat.cat-fears-lamp`, the lamp's opens the room's sheet. The ticket could be read as counting it part of the lamp's drawing.
