# The Guest Room They Built

This is a game about being misunderstood by people who mean well. A star is calling. You answer its primes, tell its people up to ten things about yourself in pictures, and then spend a week in the room that they build from their conclusions. Wherever you leave a gap, they guess from their own nature, so the bed may be filled with soup.

There are three stars, and each has a people with a nature of its own: the Ollo, the Varrow and the Thrum. A perfect week is possible at every star. The second and third reward statements that do two jobs at once.

The game is a web page of HTML and SVG. It's written in Stet, whose pages are experimental, and it has only been tried in Chromium. Your game is saved in the browser, and nothing is sent anywhere.

## How to play

Run this in the project's folder, and open http://127.0.0.1:8080. It needs Stet, and Node 22.15 or later.

    stet run --watch

Then try this short game.

1. The page opens on the pulses from Tau Ceti, which are 2, 3, 5 and 7. Click **11**, the next prime.
2. The Ollo ask, "Do you sleep better with noodles, or without?" Each of their questions gives away a wrong guess. To put this one right, click **Feathers**, **inside**, **Bed** and **Send**.
3. Click **Set out early**, and then **Go anyway**. You arrive on Monday, and the diary says, "The room is full of water."
4. Click **On to Tuesday**, which you spend with the bed. The diary says, "It's filled with feathers, each one put in by hand."
5. Click **Why is it like this?** to open the bed's sheet. "Feathers are inside the bed" is marked 1, for your statement. "You are inside the bed" is marked A, for a guess of theirs. Under "What they didn't build" is the soup that they would have used.

You can click anything in the room to see its sheet. Nothing can be unsent, but you can keep statements back and make one each evening, and they rebuild overnight. After Sunday, the guest book counts your good days, and has a link that shows the week to a friend.

### Opening a code

This page names rooms by codes, such as `ollo.air-inside-room.monday-feathers-inside-bed`. A code has a people's name and then the statements, and one that was made in the evening begins with its day. To open a code, put it after `/?room=` in the address:

    http://127.0.0.1:8080/?room=ollo.air-inside-room.monday-feathers-inside-bed

That's the kind of link that the guest book copies. It leaves your own game as it was.

## The words

- A **statement** is a picture, a relation and another picture, as in *feathers · inside · bed*. It **stands** unless the aliens report it as a contradiction, and then it's **set aside**.
- A **solid** has a shape and a size, and is measured by the **square** that its drawing fits in. You, the cat and the host are the **living things**. The bed, the bath, the cup and the lamp are the **vessels**.
- **Stuff** has no size. It's air, water, soup, fire, snow, feathers or bees.
- A **furnishing** is any solid or stuff in the room, or the room itself.
- A thing is **straight inside** its **holder** if nothing comes between them, and is then one of the holder's **contents**.
- A **filling** is stuff that's straight inside something. A vessel is **plainly filled** if none of its fillings has contents of its own.
- An **instinct** is part of a people's nature. It makes a **guess**, which is also called an **assumption**. Some instincts wait for a **cue**, which is something that they have to believe first.
- A **sheet** is the panel that says why a furnishing is the way it is. It has a **card** for each statement and assumption that had a bearing on it. A card's **mark** is the statement's number, or a letter for an assumption.
- A solid that has to be in several places is built several times, and each copy after the first is a **spare**.
- A **globe** is a ball of stuff that hangs from the ceiling. A **dashed window** shows what's inside a living thing.
- A **squeeze** is a holder's contents being packed more tightly than usual, because the floor needs the space.
- A **mishap** is something in a day's diary that a human wouldn't enjoy. A **good day** has none.

## The rules

### Statements

You get only ten statements, by radio and in person together. One that's set aside still counts, and the same one can't be made twice.

Only solids can be compared in size. All that can be said of the room is what stuff fills it and how warm it is. When statements can't all be true, the earlier ones stand and the new one is set aside.

### Gaps and guesses

They use their own nature only where your statements leave a **gap**. A gap is one of five questions that's still unanswered: what stuff fills a thing, where a solid is kept, which of two things is bigger, which is warmer, and whether one needs or fears another.

- Anything that they believe can answer the last four, even a deduction.
- What fills a thing is answered only by stuff that was said or assumed to be straight inside it. So a cat in the bed leaves its filling open. So does the soup inside you when you're in the bed, though they do deduce that soup is there. If they go on to guess soup, it's built in both places. If you say a filling that they had only deduced, they thank you as for any new statement.
- They never pour their own stuff into something that you filled, and they never volunteer a filling that you fear.
- Each instinct has one turn, in a fixed order. So a cue that only follows from a later guess comes too late, even if that leaves the cup empty.

### What they build

Each day's room honors every statement that stands and was made before that morning.

| You said | So in the room |
|-|-|
| A is inside B | A is drawn in every B, beside whatever else is there. Something that has to be in two places is built twice. Stuff that fills the room is also drawn by itself, and its contents go in that. It hangs in a globe, unless there's a solid in it, and then it stands on the floor. |
| A needs B | A hose runs from B to A. |
| A is bigger than B | A's square is at least a third larger than B's. |
| A is warmer than B | A's thermometer reads higher. The readings are ranks, and not degrees. |
| A fears B | Every B is caged. A is never in B and never needs it, B is never in A, and B never fills the room. The same goes for whatever holds A. To fill the room isn't to hold what's in it. So A may fill the room, and B may be inside stuff that does, since the cage is what honors the fear. |

### The picture

**Contents stay within their holders.** Whatever is in a vessel, however deeply, stands between its side walls: the bed's posts, the bath's tub, the cup's bowl and the lamp's glass. A handle, a saucer or a wire guard doesn't count. A solid's square may stick out at the top. The vessel grows to make space. What's inside a living thing has a dashed window.

**Nothing is hidden by what shares its space.** Every piece of stuff has a part with nothing drawn over it, where its pattern shows and a click opens its sheet.

- Solids float in a plainly filled vessel's stuff, which shows under them. Anywhere else, stuff and solids stand side by side.
- Stuff shows as a border round whatever it holds.
- What's inside a living thing stays below the face. Stuff in a vessel stays below the bed's canopy, the bath's shower, the cup's rim and the lamp's cap.
- In a squeeze, a border may shrink to a strip along the top, which is 8% of the stuff's height. Contents may rise over a face or the top of a vessel, which then shows through them. But a vessel doesn't show through a solid, and one face isn't drawn over another. So one living thing may stand in front of the face of another that holds it, as in `varrow.host-inside-cat`.

**A solid on the floor is at least a tenth as wide as the picture, if there's space.** That's the width of its square, on any screen and before any zoom. A solid is on the floor if it isn't inside another solid or any stuff. Stuff, globes and things that are inside something have no least size.

- A room is rearranged only if something on its floor is too small. That solid's contents, hoses, cage and thermometer go with it, and other things move or change size, so that nothing on the floor overlaps its neighbor or leaves the picture.
- Honoring your statements and keeping stuff in sight both come first. Each bigger thing is still a third larger, and each vessel still has its contents between its walls. If the picture can't hold all that, even with everything else shrunk, the smallest solids stay under a tenth, and are as large as there's space for. With seven solids in order of size, the squares would cover more than the whole picture, so the smallest gets 7.5% of its width. In `thrum.cup-inside-lamp.lamp-inside-bed.bed-inside-cat`, the bath has to be smaller than you, and you're four deep.
- About 3% of generated ten-statement rooms fall short, and two statements can be enough, as in `ollo.host-bigger-bed.cup-inside-soup`. Space is looked for in steps of 0.5% of the picture's width, with small gaps and at most one row in front of another, so a room that could only just have fitted may fall a little short. Others fall a long way short, to a quarter of the least size at the worst that's been seen.

**A click on a solid opens its sheet,** anywhere on its drawing, except that its contents open their own. If it's on the floor and under 15% as wide as the picture, the rest of its square counts too.

**Each end of a hose is on a visible part of its own thing,** where a click opens that thing's sheet. That's a vessel's foot, a bare part of stuff, or a living thing's body, clear of its dashed windows. A hose may cross other things on its way.

**A thermometer moves aside** for another one, and if it can, for a hose's end, a face or something small. One that has moved hangs by a string.

**The whole arrow is always in the picture.** It points at each copy of the day's furnishing, or of the thing whose sheet is open. It points from above, unless it would leave the picture there, point at something else or cover something. Then it tries the sides, and below. The room itself has no arrow.

### The week

**The week is lived in order,** and each day is spent with one furnishing. Going on from today's page ends the day for good, and signing the guest book ends Sunday. The second click of a double click doesn't end another day. You can reread earlier days, but can't open later ones. A reload returns you to today, or to the guest book once the week is over.

**You may make one statement each evening,** on today's page, from Monday to Saturday. It takes the next number, and gets the reply and the questions that the radio would give. The exchange stays on that day's page. Sheets and the guest book name the evening on which it was made.

**Nothing that you say changes today or an earlier day.** A day's room is the one that the radio statements and those of earlier evenings give, in that order. Its picture, diary, outcome and sheets all belong to that room. The guest book shows Sunday's room, and counts the days as you lived them.

**The morning after a statement opens with "Overnight",** which lists the guesses that changed. A guess is **dropped** if it was assumed yesterday and isn't believed in any way today. It's **taken up** if it's assumed today and wasn't believed in any way yesterday. If there are none, or the statement was set aside, it says so.

**Only solids are welcome straight inside air.** Any stuff there is a mishap, on each day that mentions it. Stuff inside a solid that's in air, such as the flame of a lamp, isn't in the air.

**A day's hoses to one thing share a sentence** in the diary, except that the host's hose to you has its own.

**After Monday, the diary never says how long something has been so,** since it may have been built last night. A plan isn't a past, so the host may still mean to stay in the bed all week.

### Sheets

**Every furnishing can show the exact statements and assumptions that produced it.** Its sheet lists everything that they believe about it, and marks each belief with what it rests on, including whatever prompted an assumption. Where a belief could be reached in two ways, they show the way that they found first. One that was deduced, and then said or assumed as well, is listed once with both.

**A sheet accounts for every spare.** The sentence about a solid's spares is marked with just the statements and assumptions that put it, or anything that holds it however deeply, straight inside something, the room included. An assumption brings whatever prompted it. Each has one card, and an assumption that's only there for the spares comes after the others.

**A sheet shows the guesses that you changed.** A statement can change a furnishing by stopping a guess, so the sheet compares you with a **silent guest**, who sent the same people nothing.

- A guess is **given up** if they assume it for the silent guest, and now don't believe it in any way, even by deduction. The sheet lists those that mention the furnishing, under "What they didn't build".
- A guess is **new** if they assume it now, and don't believe it in any way for the silent guest. Those that mention the furnishing are marked as new.
- Each shows the number of the statement that's **responsible**, which is the last one whose sending changed whether they believe it. Where two statements would each have done it, only that one is named for the guess.
- The responsible statements join the others under "From your statements", each once and in the order sent. One that was set aside is never there.

If a sheet says that nothing you said had any bearing, then the furnishing's contents, holders, hoses and cage are the silent guest's. Its size and warmth may still differ, since those are ranks among other things.

### Saves and links

**A link or a saved game holds your statements, and not the room,** so it always follows today's rules. A link opens on Monday. A friend can read its week in any order, and can't say anything. A save that was already visiting before the game had evenings opens as a finished week.

**Each star remembers your best week** as a number of good days, and only a better week replaces it. If you fly home early, only the days up to and including today count.

**A tab only acts on the game that it showed you.** If the game moves on in another tab while you're being asked whether to set out, start over or fly home, your yes is ignored, and you're told so. So is a word with your host, or the end of a day, in a tab that hasn't caught up.

**A damaged link or save isn't opened.** Each is checked as it's loaded. It's damaged if it can't be read, or has a statement that can't be said, a repeat or more than ten in all. It's also damaged if it has evenings out of order, two statements on one evening, one on Sunday, or a radio statement after an evening's. So is a save with an evening that hasn't come yet.

- A damaged link gives a warning, and shows your own game.
- A damaged save is replaced by a new game without a word, and the best weeks go with it, though its text is kept in the browser's storage under "guest-room.unread". Nothing in the page can damage a save.

## Limits

The limits of a squeeze, of the floor's least size and of a damaged save are with their rules above. These are the others.

### In the picture

- The whole room has to fit the picture. So in a crowded or deep nest, something tiny may need the zoom, or its button under the picture, and its cage may hide most of it. A speck can be too small even for the zoom, and the diary's close-up of it is a blot of ink. Two statements are enough: the cat is under 1% of the picture's width in `varrow.host-inside-fire.host-inside-lamp`.
- A hose's nozzle is 1% of the picture's width, so on something tiny, or a thin strip of stuff, only its middle is on its own thing. It may hide that thing and touch the neighbors, and a click there may need the zoom, or miss. The sheet still says what the hose joins.
- A cage or a thermometer can seem to be another thing's. In `ollo.cat-fears-soup`, the soup's cage goes round your legs. A click on a thermometer opens whatever is behind it.

### In what they say

- Their questions are worded the same in person as by radio, so one may ask about a supper that you've already had.
- They can volunteer a filling, and then conclude from a later guess that you fear it, as with the snow in `thrum.bed-inside-you.host-fears-snow`.
- A statement that they "had already worked out" can still change the room. The last one in `thrum.cat-inside-cup.cup-inside-bed.monday-cat-inside-bed` makes a second cat.
- "Overnight" can say that no guess changed when one was taken out of the room, if they still deduce it. That happens on Tuesday in `ollo.soup-inside-you.monday-feathers-inside-bed`.
- A statement that only stops their second choice isn't on the sheet, since the silent guest doesn't get that guess either. In `ollo.you-fears-water.monday-you-fears-soup`, the bare room's sheet lists only statement 1.

### In the browser

- Saves are in the browser's local storage, so a browser that's killed can lose the last minute of moves.
- On a phone, a long argument can push a sheet's marks off the screen, until you scroll sideways.

## What's proved

The proofs hold for any statements and, unless it says otherwise, any list of instincts. They're about the room as a model, which says what's straight inside what, what's hosed and caged, and how things rank in size and warmth. They don't cover what the page shows, or a call that panics or never ends.

### The game

These proofs are in story/game.stet, story/stay.stet and state.stet.

- A game never holds more than ten statements, or the same one twice, whether it was played or came from a link. A statement that's allowed is always added, and no move in a game removes or changes one.
- Evenings come in order, with one statement each. None is Sunday's or still to come. A word with your host is added just when it's allowed, as today's.
- Ending a day goes on to the next, and no move brings one back.
- No move changes the people or the statements that today's room, or an earlier day's, is built from.
- A day's room has heard just the radio statements and those of earlier evenings, and honors each one that stands.
- A morning has news just if something was said the evening before. The news names that statement, says whether it was set aside, and has exactly the dropped and taken-up guesses.
- Setting out, having a word, ending a day and starting over leave the save alone unless it holds the game that they were asked to change.

### Contradictions

These proofs are in rules/hearing.stet and story/replies.stet.

- A contradiction is only reported if the statement, with earlier ones that stand, leads to two facts that clash. What follows from what, and what clashes, are as rules/logic.stet says.
- A reply tells you of one just when the room will be built without that statement, whatever you go on to send.

### Their guesses

These proofs are in rules/instincts.stet and rules/home.stet.

- They never guess at one of the five questions if your standing statements answer it. So they never pour their own stuff into something that you filled.
- They never volunteer a filling that they already believe you fear. That covers every fear that you stated, or that follows from your standing statements. It doesn't cover one that only follows from a later guess of theirs.
- A gap does get filled. If an instinct's question is still open when its turn comes, and they believe its cue, they make the guess unless it would lead to a clash.
- A thing isn't left bare without a reason. If they have a guess at its filling that needs no cue, or gets one from your statements, then some stuff is built straight inside it. The exceptions are that they believe you fear the guessed stuff, or that the guess would lead to a clash.

### The room

These proofs are in rules/home.stet, rules/fears.stet, picture/layout.stet and story/comfort.stet.

- The room honors each statement that stands. A bigger thing is at least two ranks up, and things that are compared in warmth both have thermometers.
- It has no contents, hose or cage that wasn't said or assumed.
- If you said that A fears B, and it stands, then neither is in the other and nothing but the room holds both, however deeply. No run of hoses brings B to A, and B doesn't fill the room. For a fear that they guessed, the proof covers just the cage.
- The picture's layout has a place for every furnishing but the room itself. If A is inside B, every copy of B is given an A, and nothing is put in a holder that it doesn't belong in.
- A thing is welcome straight inside air just if it's a solid, and nothing is welcome inside other stuff.

### What a sheet is given to show

These proofs are in story/account.stet and story/cards.stet, and in room.stet, evidence.stet, rebuilding.stet, spares.stet, bearing.stet and no_bearing.stet, which are in rules/.

- Its conclusions are all that they believe about the furnishing, once each. Each is marked with just the statements and assumptions that it was argued from, including whatever prompted an assumption.
- Those statements and assumptions, taken in any order and with no further guesses, give the furnishing the same contents, holders, hoses, cage and ranks again. That doesn't cover how large it's drawn or how many spares it has.
- It tells of spares just if the furnishing is a solid, and it or something that they believe holds it was put in two places. The spares are marked with just the statements and assumptions that place those things, and whatever prompted them. Each of those has a card.
- It has every given-up and new guess that mentions the furnishing, each with the responsible statement's number.
- Its statements are just those argued from, those behind its spares and those responsible, each once and in order, and never one that was set aside.
- Each statement's card has its own words and number, and each assumption's has its instinct's reason and cue. No two cards share a mark.
- If it lists no statement, then what's in the furnishing, what it's in, what it has hoses from and who it's caged from are the silent guest's. This proof needs instincts that don't chain: if one guess puts something in X or runs a hose from X, no guess may say where X is kept, or what it needs or fears.

## What's only tested

### The game and its page

- A played week is compared with a plain model, which keeps each room as it was that morning.
- Examples show that each page has its own day's room, that later pages stay shut, and that the good days and the best week are counted rightly.
- Examples show that the game which a move is asked to change is the one that you saw, with two tabs open at once.
- The controls, saving, damaged saves, reading and writing a link's text, and fitting a phone are all tried, and so is the short game under "How to play".

### Their reasoning

- Nothing proves that the laws in rules/logic.stet are the right ones. On generated conversations, each people's contradictions, deductions and guesses are compared with a separate model that looks for paths in a graph.
- Tests check which earlier statements a contradiction blames, which questions a reply asks, and that they thank you for a filling that they had deduced.
- For each people, tests check that every solid ends up sized beside you, that each mistaken instinct has a question, that their instincts don't chain, and that a perfect week is possible.

### The diary

- Tests check that it notices only what's true of the room, calls a vessel empty only if it is, and counts stuff in the air as a mishap.
- The wording of the evenings, of "Overnight" and of the hoses is read back in examples.

### The drawing

Positions and sizes are only tested, and so is whether a thing can be seen.

- Generated rooms are measured as rectangles. Nothing may lie over its neighbor, except a solid that floats in a filling. Each piece of stuff has to keep a square of itself uncovered, and each face has to be clear of stuff or show through it. Each thing has to be between the walls of every vessel that it's in, even where they curve.
- For some 200 of those rooms, every copy of every thing is read back from the page, with its contents, hoses and cage. So are the solids' sizes and their places between the walls, and the thermometers, which have to be clear of each other.
- In the same rooms, each hose's ends have to be on their own things, with no other thing or thermometer over them. The outlines of the drawings aren't measured there, so the browser is asked what a click finds at each end in 15 rooms, which have every kind of thing.
- A generated room may only miss the floor's least size if a separate model finds that its floor's squares have to cover over 38% of the picture. No single statement of size or place about two solids may cause it. A room with nothing too small has to be laid out as it would be without that rule.
- The arrow has to be in the picture and point at its own thing. That's read back for one thing in each of some 200 generated rooms.
- The clicks and the close-up are tried in examples.

### The sheets

- Some 200 generated sheets are read back from the page, to check that each draws what it's given. Examples check how each kind of gap is worded.
- What a sheet is given is compared with a separate model that watches each guess come and go.
- In generated rooms, the solids whose sheets tell of spares have to be just those that are drawn more than once, with the right count. Their cards have to be enough to build every copy again.

## The code

    stet test           # runs the tests, some of them in Chromium
    stet prove          # proves the claims
    stet release        # writes the site to site/dist, to be served at the top of a site

The code is all in site/src, and so are the files that this page names.

| Folder | What's in it |
|-|-|
| rules/ | It has the picture language, the reasoning and the room, with their proofs. |
| story/ | It has the peoples, their replies, the diary, the sheets, the game's progress and each day's room. |
| picture/ | It has the drawings, the room's layout, and where its hoses, thermometers and arrow go. Start at layout.stet, which lists the layout's stages. |
| screens/ | It has the views of the signal, the radio, the visit and its evenings. |

A file's tests are beside it, with the ending .tests. The picture's are named for their subjects, such as hoses.tests and sizes.tests. The helpers that tests share are in rules/helpers.tests, story/visits.tests, screens/player.tests, screens/saves.tests and picture/viewer.tests. rules/paths.tests and picture/ruler.tests are separate models, which have to stay apart from the code that they check.

To add a people, give it a row in story/peoples.stet and a file in story/natures/. The compiler then lists the drawings, measurements and words that it needs. Its colors go in picture/drawing.css.

The page uses Stet's look, icons, dialogs, tabs, toasts, tooltips and extra/zoomable. It leaves extra/tree_view, which could have shown a furnishing's argument, because conclusions share their statements and assumptions, and a tree would repeat them. The marks let a sheet show each one once.
