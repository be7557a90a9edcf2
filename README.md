# The Giant's Diary

This is a puzzle on a web page. A giant has mislaid his kettle, and left you nine hundred years of diary to search. It starts as one sentence for each century. Zoom between the lines, and they open into decades, years, months, days and 2,268,000 single moments, each written as you reach it.

The page is HTML and SVG, written in Stet. Stet's pages are experimental, and this one has only been tried in Chromium.

## Start it

You need Stet, and Node 22.15 or later. Run this in the project's folder, and open http://127.0.0.1:8080.

    stet run --watch

## Win a hunt

Click a sentence that hints at the kettle, and go on inward until you reach the moment at which it moved. Bookmark that, and it joins the kettle's trail on the map, with a lead to the next step. When you know where the trail ends, send the giant there.

This example wins the first diary, and uses links to skip the searching.

1. Open http://127.0.0.1:8080/?at=5.6.6.10.28, where he tucks the kettle into his boot, and press **Bookmark**. He says "Inside my boot! Of course. Now, what became of that in the end?"
2. Open http://127.0.0.1:8080/?at=7.8.8.7.18, where the boot goes into the bathtub, and press **Bookmark**.
3. Open http://127.0.0.1:8080/?at=9.9.7.1.26, where the Bridge Troll finds the bathtub, and press **Bookmark**. He says "So that’s where it went! Point to the place on the map, and I’ll go and look."
4. Choose **Troll’s Bridge** on the map. He walks there, and the ending opens with "Tea at last!"

`?diary=2`, up to 999999, is another diary with a hunt of its own.

## The rules of play

### Reading

Click a sentence to open or close it, and scroll or drag to read on. To zoom, you can also pinch, hold Ctrl while you scroll, or press + and -. Decades and months are added to the brief's levels, so that no sentence opens into more than thirty.

A hint is vague, but true. It never says that two things changed places, that a loan made a new owner, or that a thing which was only tucked away went traveling. A thing doesn't count as moving when its container does, so a hidden kettle gets no more doodles to give it away.

A possession can pass between two neighbors while it's away. The giant hears of it, and knows them both. He's forgetful, so he may wear the nightcap with the kettle in it, or look under the bed for a kettle that he has lent.

### Before tea

He only looks inside a thing if your bookmarks show that he tucked something into it.

A thing is *traced* once you've bookmarked every move of it since it last left home, that leaving included. The page calls that proving that it's his. A walk to a wild place that doesn't find the kettle picks up every traced thing there, except the kettle's outer container. He says that it can wait, since taking it would carry the kettle off from the end of its trail. Neighbors give nothing back before tea.

### After tea

From the walk after the one that finds the kettle, he fetches the rest. One walk deals with everything at a spot, in the tabs' order. A traced thing comes home at once from a wild place, and the kettle's inner container comes free with the outer.

For a traced thing, a neighbor demands his *best haul* of one good, in the decade of the thing's last move. Find the decade's year that gained most of it, then that year's best month, then that month's best day. Losses don't count, and ties go to the earliest. With the thing's trail on show, press Offer at the moment of that day's gain, and send him again. He pays what he gained then, or all that he has if that's less.

- A wrong offer costs nothing, and stands until it's replaced or withdrawn.
- A demand stays on its trail, and takes offers, even while the thing isn't traced. It doesn't change which trail is on show.
- Two things can have the same best haul. Each needs its own offer, and is paid for in full.
- His report of any walk stays until a bookmark or an offer changes. If he fetched something after tea, it ends with his next request, which is always under the map too.
- When all eight things are home there's a second ending, and a button shows the latest ending again. If two tabs bring the last two things home at once, only that button opens it.

## Links, Back and reloads

The address names the open passage, so it can be shared. A link to a moment opens its day with that moment first under the summary, in a window of any size, unless the diary's end is in sight.

Back, Forward and a reload return to the very lines that you were reading. That place is the tab's own, so the `place` in an address means nothing anywhere else. The trail on show is the tab's own too. It lasts through a reload and any address in the same diary, while a new tab or another diary starts with the kettle's.

A passage that's opened by a click or a key is a step in the history at once, so Back undoes just that one. One that's scrolled into is a step if you stay for 0.4 seconds, and Back from it returns to where you last paused. Scrolling within a passage adds no step.

## What's saved

Your browser keeps each diary's progress, even through a crash, and what earlier releases saved still counts. [saves.stet](site/src/saves.stet) says what's kept where.

- A *win* is the finding of the kettle, a pickup, a demand or a fetching. Each is saved by itself, where no earlier release looks, and the page is drawn once they've been read. A demand, an offer or a fetching shows that the kettle was found.
- Payments are worked out from the order of the fetchings. If two walks pay at once, the thing that's first in the tabs' order counts as first.
- Bookmarks and offers are saved by the press itself, so leaving the page at once can't lose one. One can be lost only if another tab saves in the same place within a few milliseconds, by a press or by a walk on an earlier release.
- An entry, a field or an item that can't be read is passed over, and all the rest is kept, in an earlier release's text too. Two entries for one diary are put together. Text that isn't a JSON list at all is set aside whole.

## Windows and fonts

Every figure is whole and clear of the others, and the zoom buttons and "In store" stay on the book. That holds for a font as wide as DejaVu Serif in windows from 320 to 1920 pixels wide, and for a minimum font size of up to 18 in windows from 1280 wide. The map's names can overlap in large type.

In a wider font or larger type the columns widen and the lines grow, so fewer are in sight. On a phone the figures shrink to 10 pixels, and then take a second row. A narrow book has no "In store". The paper always has room for a summary and one sentence, and in a shorter window the page scrolls.

Ribbons that would overlap spread out evenly, up to halfway to the next, and grow thinner only if that isn't room enough.

## What's proved, and what's only tested

The proofs cover every diary and every moment. Most of the claims are in [laws.stet](site/src/diary/laws.stet), [fairness.stet](site/src/hunt/fairness.stet), [pickups.stet](site/src/hunt/pickups.stet) and [homecoming.stet](site/src/hunt/homecoming.stet). They all have these limits:

- They stop where the facts are put into words. All that you read or see is only tested, including what he says, zooming, gestures, the history, the map and the layout.
- It's only tested that the page saves your progress, and gives the right bookmarks, pickups, offers and fetchings to the rules.
- The proofs about walks start from a list of what's at home. It's proved that a pickup is on it. It's only tested that the found kettle and the fetched things are, and that nothing gets there without being fetched.
- Making a diary, working out an event, listing the moves, looking for the kettle and deciding whether a thing can be fetched after tea are proved to end without a panic, short of running out of stack or memory. For the rest, such as pickups, the grammar and the page, that's only tested, and their rules hold only if they don't panic.

**The finer entries add up to their summary.**
- Proved: for each of the five goods, the gains of a passage's parts add up to its gains, and their losses to its losses. A moment's figures are just what its event gains and loses, and so is the change in what he has in store.
- Only tested: that the words agree with those figures.

**Each summary hints at what changed within it.**
- Proved: a hint draws only on the *turns* within its summary, which are the moves, meetings, discoveries and lessons. It needn't mention them all. The list of what moved has just the possessions that those turns move, and not what's inside them.
- Proved: a summary recalls an everyday event only if it has no turns, and the event is from one of its own moments.
- Only tested: that a hint tells of the right things, kind of change and time, that the weather suits the season, and that an event is recalled as what it was.

**Events are chosen only from what the giant owns and knows at that moment.**
- Proved: he never loses or trades more of a good than he has. He only uses a possession that's at hand, and only deals with neighbors, places and crafts that he knows, apart from the event in which he comes to know one.
- Proved: he learns nothing, and no possession moves, except by an event in the diary. A possession only moves on from where it really is, and never to a stranger or an unknown place.
- Only tested: that a moment's words name just the neighbors, places, crafts and possessions of its event, each in its role. Every move that could happen is tried.

**A passage reads word for word the same, however you reach it, and a diary never changes.**
- Proved: a passage depends only on the diary and a stretch of time, so zooming down to it gives the same one as jumping to any moment in it.
- Only tested: that an address leads back to its passage, and that the page shows the same words after a zoom, a link, a scroll and a reload.
- Only tested: [editions.tests](site/src/diary/editions.tests) has checksums of every turn in 2,000 diaries, and of a sample of the events, figures and words in ten.

**No two summaries running have the same shape.** There are nine shapes, and three start with the news.
- Proved: two sentences running under one summary are never given the same shape.
- Only tested: that a sentence is written in the shape that it's given, that the nine read differently, and that they all come up.

**The hunt is fair.**
- Proved: the steps to be found are all the moves that the diary tells of, in order, and each thing is where its last one left it.
- Proved: a possession's steps are its own moves and the tucking of things into it. Its trail shows just the bookmarked ones, each in its true place, and counts the rest. Where steps are missing, the lead names the year of the first, or its century at the start of a trail.
- Proved: the kettle always ends up two containers deep and away from home. He asks after it and each container in turn, until their three last moves are bookmarked.
- Proved: every hunt can be won. Once both hidings are bookmarked (the kettle into one container, and that into the other), he finds the kettle where the outer container last went, and nowhere else. Without both he never gets to it, and sees just what's lying in the open.
- Only tested: that a move can be bookmarked.

**What's found, picked up or fetched is at home for good.** All of that comes after the diary's last page.
- Proved: once the kettle counts as home, he never searches for it or finds it again, whatever the bookmarks are. No walk or offer takes a thing from home.
- Proved: he sees what counts as home there and nowhere else, which includes a pickup, before tea or after. He sees the rest just where the diary left them in the open.
- Only tested: that bringing things home changes no passage, trail step, "At hand" or "In store".

**Before tea he picks up nothing that isn't traced.**
- Proved: a walk that doesn't find the kettle picks a thing up just when it's lying in that wild place, it's traced, and the kettle isn't in it. If the kettle is, and only then, he lists it as one that can wait. He keeps all that he picked up before.
- Proved: pickups never change where or when he finds the kettle. After tea he doesn't ask for one, and it costs nothing, leaves the store as it was, and brings nothing else home.
- Only tested: that pickups open no ending or panel, and that the walk that finds the kettle picks up nothing.

**All eight things can be brought home, in any order, and none without being traced and having any price paid.**
- Proved: after tea, a walk fetches a thing that's away just when it's in the open at that spot, it's traced, and any neighbor who has it is offered the very moment of the best haul. The inner container is home just when the outer is. No demand is made for a thing that isn't traced.
- Proved: the best haul is as the rules of play describe it. A wrong offer is faulted for the first of its year, month and day that's wrong.
- Proved: every decade gains some of every good. So whatever was fetched before, a walk to a traced thing either fetches it or lets the best haul be offered. Until all eight count as home, he asks for one that can be fetched.
- Only tested: which good each neighbor wants, the order in which he asks, that no neighbor is dealt with before tea, which moments have an Offer button, and the endings.

**What's left in store and what's been paid add up to the last page's store.**
- Proved: that holds for each good, after any fetchings in any order, and the store is never negative. He pays a thing's price, or all that he has if that's less. Nothing is paid for twice, even if it's saved twice, and no payment changes an earlier one.
- Only tested: that the price is what the best haul gained.

**All that a walk wins stays won, whatever other tabs do, and damage to one diary's entry costs no other.**
- Proved: two different wins never have the same key to be saved under. A pickup, a demand or a fetching is read back just when it's among the diary's wins or was saved the earlier way, whatever else has been saved.
- Only tested: that each win is saved, that the kettle's is read back, that every tab agrees on the order of the payments, and that a walk which has heard of the others comes after them. [many-tabs.mjs](test/many-tabs.mjs) ends eight walks at one instant in a real browser, and then kills it.
- Only tested: junk of ten kinds at every level of the saved text, before and after a change, and a win that can't be read.

**A press on the middle of a ribbon goes to its own bookmark.**
- Proved: for any bookmarks in the diary's order, the ribbons' places are in that order, on the book's edge and clear of each other. One that wouldn't overlap another keeps its own place and its full thickness.
- Only tested: that the page draws them there, that a thinned one is still thick enough to press, and where a press leads.

**The book fits its windows and fonts.**
- Only tested: [fonts.mjs](test/fonts.mjs) tries Liberation Serif, DejaVu Serif and DejaVu Serif Condensed at every level, in 23 windows, including phones on their sides. It leaves out the map's names.

## Working on it

    stet test           # runs the tests, many of which need Chromium
    stet test --scripts # also runs test/, which drives the built page in a real Chromium
    stet prove          # proves the claims
    stet release        # writes the site to site/dist

Nothing is simulated from the first day onward, so the last moment costs no more to read than the first.

| In site/src | What it has |
|-|-|
| diary/ | The facts. The totals of goods for a whole lifetime are settled first, and halved until a day is reached. The few dozen turns are plotted in advance. A moment's event is whatever explains the change across it. |
| prose/ | The grammar that puts those facts into words. |
| hunt/ | The rules of trails, ribbons, the search, pickups, demands, payments and wins. |
| zoom/ | Where each sentence goes at any zoom, and the flights between passages. |
| the top | The page's state. `reading`, `address` and `layout` have the book, `saves`, `progress` and `following` have the hunt, and `giant` has the walks. |
| views/ | The markup and the drawings. Their styles are in site/styles. |

Bookmarks and links are saved as numbers, so a change to the dice, the script or the plot would strand those that readers have. Only summaries may be reworded, so the moments' words have a checksum of their own. A new phrase needs its meaning in [glossary.tests](site/src/prose/glossary.tests), and a longer sentence needs a change to the gauge in [lines.css](site/styles/lines.css).

The page uses Stet's look, icons, dialog, tabs, tooltips, shortcuts and extra/gestures. It leaves extra/zoomable, which magnifies one picture, and extra/tree_view, whose branches are either open or closed, since here the sentences keep their size and new ones grow between them. It leaves extra/data_table, since the ledger's figures belong to those moving lines, extra/panes, since there's nothing to resize, and toasts, since the giant gives the news.
