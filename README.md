# The Guest Room They Built

A star is calling. Answer its primes, tell its people up to ten things about yourself in pictures, and then spend a week in the room that they build from their conclusions. The bed may be filled with soup.

1. **Choose a star** and send back the next prime. Each of the three peoples has a nature of its own.
2. **Send statements.** Pick a picture, a relation and another picture, as in *feathers · inside · bed*. They tell you what they deduce, and their questions give away what they've guessed wrong. Nothing can be unsent, but you can keep some back.
3. **Visit.** Each day is spent with one furnishing. Click on anything in the room to see why it's that way. In the evening you can have a word with your host, and they rebuild overnight. The guest book counts your good days, and has a link that shows the week to a friend.

A perfect week is possible at every star. The second and third reward statements that do two jobs at once.

It's a web page of HTML and SVG, written in Stet, whose pages are experimental. It has only been tried in Chromium. The game is saved in the browser, and nothing is sent anywhere.

    stet run --watch    # serves it at http://127.0.0.1:8080 (needs Node 22.15 or later)
    stet prove          # proves the claims
    stet test           # runs the tests, some of them in Chromium
    stet release        # writes the site to site/dist, to be served at the top of a site

## The rules

**You get only ten statements,** by radio and in person together. One that's reported as a contradiction still counts. The same one can't be made twice. If the game moves on in another tab while you're being asked whether to set out, start over or fly home, your yes is ignored, and you're told so. So is a word with your host, or the end of a day, in a tab that hasn't caught up.

**The week is lived in order.** Going on from today's page ends the day for good, and signing the guest book ends Sunday. The second click of a double click doesn't end another. You can reread earlier days, but can't open later ones. A reload returns you to today, or to the guest book once the week is over.

**You may make one statement each evening,** on today's page, from Monday to Saturday. It takes the next number, and gets the verdict and questions that the radio would give. The exchange stays on that day's page.

**Nothing that you say changes today or an earlier day.** A day's room is the one that the radio statements and those of earlier evenings give, in that order. Its picture, diary, outcome and sheets all belong to that room. The guest book shows Sunday's, and counts the days as you lived them. If you fly home early, your best week counts only the days up to and including today. Sheets and the guest book name the evening of a statement that was made in person.

**The morning after a statement opens with "Overnight".** A guess is **dropped** if it was assumed yesterday and isn't believed in any way today, and **taken up** if it's assumed today and wasn't believed in any way yesterday. If there are none, or the statement was set aside, it says so.

**Each day's room honors every statement made before that morning, unless the aliens reported a contradiction.**

| You said | So in the room |
|-|-|
| A is inside B | A is drawn in every B, beside whatever else is there. Something that has to be in two places is built twice. Stuff that fills the room also has a globe, and its contents go in that. |
| A needs B | A hose runs from B to A. Each end is on a visible part of its own thing, where a click opens that thing's sheet: a vessel's foot, a bare part of stuff, or a living thing's body, clear of its windows. It may cross other things on its way. |
| A is bigger than B | A is drawn at least a third larger, measured by the square that each drawing fits in. |
| A is warmer than B | A's thermometer reads higher. The readings are ranks, and not degrees. One that has to move aside hangs by a string. It moves for another, and if it can, for a hose's end, a face or something small. |
| A fears B | Every B is caged. A is never in B and never needs it, B is never in A, and B never fills the room. The same goes for whatever holds A. To fill the room isn't to hold what's in it. So A may fill the room, and B may be inside stuff that does, since the cage is what honors the fear. |

Whatever is in a vessel, however deeply, stands between its side walls: the bed's posts, the bath's tub, the cup's bowl and the lamp's glass. A handle, a saucer or a wire guard doesn't count. A solid is measured by its square, and may stick out at the top. The vessel grows to make space. What's inside you, the cat or the host has a dashed window.

**Nothing is hidden by what shares its space.** Every piece of stuff has a part with nothing drawn over it, where its pattern shows and a click opens its sheet.

- Solids float in a vessel's plain filling, which shows under them. Anywhere else, stuff and solids stand side by side.
- Stuff shows as a border round whatever it holds.
- What's inside you, the cat or the host stays below the face, and stuff in a vessel stays below the bed's canopy, the bath's shower, the cup's rim and the lamp's cap.
- If the floor needs the space, these are squeezed. A border may shrink to a strip along the top, 8% of the stuff's height. Contents may rise over a face or the top of a vessel, which then shows through them. But a vessel doesn't show through a solid, and one face isn't drawn over another.

**The whole arrow is always in the picture,** pointing at each copy of the day's furnishing, or of the thing whose sheet is open. It points from above, unless it would leave the picture there, point at something else or cover something. Then it tries the sides, and below. The room itself has no arrow.

**A solid that stands on the floor is at least a tenth as wide as the picture,** measured by the square that its drawing fits in, before any zoom. It stands on the floor if it isn't inside another solid or any stuff. That goes for every screen, page, link and save. Its contents and fittings go with it, and other things move or change size to make space, so nothing on the floor overlaps its neighbor or leaves the picture. A click anywhere on its drawing opens its sheet, except that its contents open their own. If it's under 15% as wide as the picture, the rest of its square counts too. Stuff, hanging globes and things that are inside something have no least size, and a room with nothing too small on its floor isn't rearranged.

**Where the two clash, honoring your statements comes before that least size.** Each bigger thing is still a third larger, each vessel still has its contents between its walls, and stuff can still be seen. If the picture can't hold all that this takes, even with everything else shrunk, the smallest solids stay under a tenth, and are as large as there's space for. Seven solids in order of size are such a room: their squares would cover more than the whole picture, so the smallest gets 7.5% of its width. So is `thrum.cup-inside-lamp.lamp-inside-bed.bed-inside-cat`, where the bath has to be smaller than you, and you're four deep.

Stuff, such as soup, has no size. All that can be said of the room is what stuff fills it and how warm it is. When statements can't all be true, the earlier ones stand and the new one is set aside.

**They use their own nature only where your messages leave a gap.** A gap is one of five questions that's still unanswered: what stuff fills a thing, where a solid is kept, which of two things is bigger, which is warmer, and whether one needs or fears another. Anything that they believe can answer the last four, even a deduction. What fills a thing is answered only by stuff that was said or assumed to be straight inside it. So a cat in the bed leaves its filling open, and so does the soup inside you when you're in the bed, though they do deduce that soup is there. If they go on to guess soup, it's built in both places. They never pour their own stuff into something that you filled. If you say a filling that they had only deduced, they thank you as for any new statement. Each instinct has one turn, in a fixed order, so a cue that only follows from a later guess comes too late, even if that leaves the cup empty. They never volunteer a filling that you fear.

**Every furnishing can show the exact statements and assumptions that produced it.** Those are the sources of everything that they believe about it, including whatever prompted an assumption. Where a belief could be reached in two ways, they show the way that they found first. One that was deduced, and then said or assumed as well, is listed once with both.

**A sheet accounts for every spare.** When a solid has spares, the sentence about them is marked with just the statements and assumptions that put it, or anything that holds it however deeply, straight inside something, the room included. An assumption brings whatever prompted it. Each has one card, and an assumption that's only there for the spares comes after the others.

A statement can also change a furnishing by stopping a guess. So its sheet compares you with a silent guest, who sent the same people nothing.

- A guess is **given up** if they assume it for the silent guest, and now don't believe it in any way, even by deduction. The sheet lists those that mention the furnishing, under "What they didn't build".
- A guess is **new** if they assume it now, and don't believe it in any way for the silent guest. Those that mention the furnishing are marked as new.
- Each shows the number of the statement that's **responsible**, which is the last one whose sending changed whether they believe it. Those statements join the others under "From your statements", each once, in the order sent. One that was set aside is never there.

Where two statements would each have done it, only the responsible one is named for that guess. If a sheet says that nothing you said had any bearing, then the furnishing's contents, holders, hoses and cage are the silent guest's. Its size and warmth may still differ, since those are ranks among other things.

**Only solids are welcome straight inside air.** Any stuff there is a mishap, on each day that mentions it. Stuff inside a solid that's in air, such as the flame of a lamp, isn't in the air.

**A day's hoses to one thing share a sentence** in the diary, except that the host's hose to you has its own. After Monday, the diary never says how long something has been so, since it may have been built last night.

**A link or a saved game holds your statements, and not the room,** so it always follows today's rules. A best week is saved as a number, and only a better week replaces it.

- A link has the evenings after the radio statements, as in `ollo.air-inside-room.monday-feathers-inside-bed`. It opens on Monday. A friend can read the week in any order, and can't say anything.
- A link or a save is damaged if it has evenings out of order, two statements on one evening, one on Sunday, a radio statement after an evening's, a repeat, or more than ten in all. So is a save with an evening that hasn't come yet.
- A save that was already visiting before there were evenings opens as a finished week.

## Limits

- A damaged save is replaced by a new game without a word, and the best weeks go with it, though its text is kept under "guest-room.unread". Nothing in the page can cause that.
- Saves are in the browser's local storage, so a browser that's killed can lose the last minute of moves.
- Their questions are worded the same in person as by radio, so one may ask about a supper that you've already had.
- The whole room has to fit the picture. So in a crowded or deep nest, something tiny may need the zoom, or its button under the picture, and its cage may hide most of it. A speck can be too small even for the zoom, and its close-up is a blot of ink. Two statements are enough: the cat is under 1% of the picture's width in `varrow.host-inside-fire.host-inside-lamp`.
- That goes for hoses too. A nozzle is 1% of the picture's width, so on something tiny, or a thin strip of stuff, only its middle is on its own thing. It may hide that thing and touch the neighbors, and a click there may need the zoom, or miss. The sheet still says what the hose joins.
- In a squeeze, one of you, the cat and the host may stand in front of the face of another that holds it, as in `varrow.host-inside-cat`.
- About 3% of generated ten-statement rooms are too crowded for the least size on the floor. Space is looked for in steps of 0.5% of the picture's width, with small gaps and at most one row in front of another, so a room that could only just have fitted may fall a little short. Others fall a long way short, to a quarter of that size at the worst that's been seen. Two statements can be enough to miss it, as in `ollo.host-bigger-bed.cup-inside-soup`.
- A cage or a thermometer can seem to be another thing's. In `ollo.cat-fears-soup`, the soup's cage goes round your legs. A click on a thermometer opens whatever is behind it.
- A statement that only stops their second choice isn't on the sheet, since the silent guest doesn't get that guess either. In `ollo.you-fears-water.monday-you-fears-soup`, the bare room's sheet lists only statement 1.
- They can volunteer a filling, and then conclude from a later guess that you fear it, as with the snow in `thrum.bed-inside-you.host-fears-snow`.
- "Overnight" can say that no guess changed when one was taken out of the room, if they still deduce it. That's Tuesday in `ollo.soup-inside-you.monday-feathers-inside-bed`.
- A statement that they "had already worked out" can still change the room. The last of `thrum.cat-inside-cup.cup-inside-bed.monday-cat-inside-bed` makes a second cat.
- On a phone, a long argument can push a sheet's marks off the screen, until you scroll sideways.

## What's proved

The proofs hold for any statements and, unless it says otherwise, any list of instincts. They're about the room as a model, which says what's straight inside what, what's hosed and caged, and how things rank in size and warmth. They don't cover what the page shows, or a call that panics or never ends. A statement *stands* if it wasn't reported as a contradiction.

**The game** (story/game.stet, story/stay.stet, state.stet)

- A game never holds more than ten statements, or the same one twice, whether it was played or came from a link. A statement that's allowed is always added, and no move in a game removes or changes one.
- Evenings come in order, with one statement each. None is Sunday's or still to come. A word with your host is added just when it's allowed, as today's.
- Ending a day goes on to the next, and no move brings one back.
- No move changes the people or the statements that today's room, or an earlier day's, is built from. That each page shows its own day's room, and that later pages stay shut, are only tested.
- A day's room has heard just the radio statements and those of earlier evenings, and honors each one that stands.
- A morning has news just if something was said the evening before. The news names that statement, says whether it was set aside, and has exactly the dropped and taken-up guesses. Counting the good days, and the best week, are only tested.
- Setting out, having a word, ending a day and starting over leave the save alone unless it holds the game that they were asked to change. That this is the game you saw is only tested.

**The room** (rules/home.stet, rules/fears.stet, picture/layout.stet, story/comfort.stet)

- The room honors each statement that stands. A bigger thing is at least two ranks up, and things that are compared in warmth both have thermometers.
- It has no contents, hose or cage that wasn't said or assumed.
- If you said that A fears B, and it stands, then neither is in the other and nothing but the room holds both, however deeply. No run of hoses brings B to A, and B doesn't fill the room. For a fear that they guessed, only the cage is proved.
- The picture's layout has a place for every furnishing but the room itself. If A is inside B, every copy of B is given an A, and nothing is put in a holder that it doesn't belong in. Positions and sizes are only tested, and so is whether a thing can be seen there.
- A thing is welcome straight inside air just if it's a solid, and nothing is welcome inside other stuff. That a day notices it, and counts a mishap, is only tested.

**Contradictions** (rules/hearing.stet, story/replies.stet)

- One is only reported if the statement, with earlier ones that stand, leads to two facts that clash. What follows from what, and what clashes, are as rules/logic.stet says.
- A reply tells you of one just when the room will be built without that statement, whatever you go on to send. Which earlier statements it blames, and which questions it asks, are only tested.

**Gaps and guesses** (rules/instincts.stet, rules/home.stet)

- They never guess at one of the five questions if your standing statements answer it. So they never pour their own stuff into something that you filled.
- They never volunteer a filling that they already believe you fear. That covers every fear that you stated, or that follows from your standing statements. It doesn't cover one that only follows from a later guess of theirs.
- A gap does get filled. If an instinct's question is still open when its turn comes, and they believe its cue, they make the guess unless it would lead to a clash.
- A thing isn't left bare without a reason. If they have a guess at its filling that needs no cue, or gets one from your statements, then some stuff is built straight inside it. The exceptions are that they believe you fear the guessed stuff, or that the guess would lead to a clash.

**A furnishing's sheet** (rules/room.stet, evidence.stet, rebuilding.stet, spares.stet, bearing.stet and no_bearing.stet, and story/account.stet)

- Its conclusions are all that they believe about the furnishing, once each. Each is marked with just the statements and assumptions that it was argued from, including whatever prompted an assumption.
- Those sources, taken in any order and with no further guesses, give the furnishing the same contents, holders, hoses, cage and ranks again. That doesn't cover how large it's drawn or how many spares it has.
- If a solid, or anything that they believe holds it, was put in two places, then its spares are marked with just the statements and assumptions that place those things, and whatever prompted them. Each of those has a card. That these are just the solids that are drawn more than once, and that the cards are enough to build every copy again, are only tested.
- It has every given-up and new guess that mentions the furnishing, each with the responsible statement's number. A statement that only stopped their second choice may not be listed, since the silent guest doesn't get that guess either.
- Its statements are just those argued from, those behind its spares and those responsible, each once and in order, and never one that was set aside.
- Each statement's card has its own words and number, and each assumption's has its instinct's reason and cue. No two cards share a mark.
- If it lists no statement, then what's in the furnishing, what it's in, what it has hoses from and who it's caged from are the silent guest's. This is proved only for instincts that don't chain: if one guess puts something in X or runs a hose from X, no guess may say where X is kept, or what it needs or fears. A test checks that of each people.

## What's checked as it runs

- A saved game is checked as it's loaded, for the limit of ten, for repeats, that its evenings could have happened, and that each statement can be said. One that fails is replaced by a new game, and the best weeks saved with it go too.

## What's only tested

- That the laws in rules/logic.stet are the right ones. On generated conversations, each people's contradictions, deductions and guesses are compared with a separate model that looks for paths in a graph.
- That the drawing shows the model. Generated rooms are measured as rectangles, and nothing may lie over its neighbor, except a solid that floats in a plain filling. Each piece of stuff has to keep a square of itself uncovered, and each face has to be clear of stuff or show through it. Each thing has to be between the walls of every vessel that it's in, even where they curve. For some 200 of them, every copy of every thing is read back from the page, with its contents, hoses and cage, and so are the solids' sizes and places between the walls, and the thermometers, which have to be clear of each other. Each hose's ends have to be on their own things, with no other thing or thermometer over them. The outlines of the drawings aren't measured there, so the browser is asked what a click finds at each end in 15 rooms, which have every kind of thing.
- That the solids on the floor have their least size. A generated room may only fall short if a separate model finds that its floor's squares have to cover over 38% of the picture, and no single statement of size or place about two solids may cause it. A room with nothing too small has to be laid out as it would be without the rule. The clicks and the close-up are tried in examples.
- That the arrow is in the picture and points at its own thing, which is read back for one thing in each of some 200 generated rooms.
- That a sheet draws what it's handed, and words each gap rightly. Some 200 generated sheets are read back from the page. What a sheet is handed is also compared with a separate model that watches each guess come and go.
- That every solid ends up sized beside you, that each mistaken instinct has a question, that the narration notices only what's true of the room and calls a vessel empty only if it is, and that each star has a perfect week.
- That a played week is what a plain model gives, which keeps each room as it was that morning. The wording of the evenings, of "Overnight" and of the hoses is read back in examples, as are the thanks for a deduced filling.
- The controls, saving, two tabs at once, reading and writing a link's text, and fitting a phone.

## The code

It's all in site/src.

| Folder | What's in it |
|-|-|
| rules/ | The picture language, the reasoning and the room, with their proofs |
| story/ | The peoples, their replies, the narration, the game's progress and each day's room |
| picture/ | The room's layout, where its hoses, thermometers and arrow go, and the drawings |
| screens/ | The views of the signal, the radio, the visit and its evenings |

To add a people, give it a row in story/peoples.stet and a file in story/natures/. The compiler then lists the drawings, measurements and words that it needs, and its colors go in picture/drawing.css.

The page uses Stet's look, icons, dialogs, tabs, toasts, tooltips and extra/zoomable. It leaves extra/tree_view, which could have shown a furnishing's argument, because conclusions share their sources, and a tree would repeat them. Numbered and lettered marks show each one once.
