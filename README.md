# The Giant's Diary

A giant has mislaid his kettle, and left you nine hundred years of diary to search. It starts as one sentence for each century. Zoom between the lines, and they open into decades, years, months, days and 2,268,000 single moments, each written as you reach it.

It's a web page of HTML and SVG, written in Stet. Stet's pages are experimental, and this one has only been tried in Chromium.

    stet run --watch    # serves the page, and needs Node 22.15 or later
    stet test           # runs the tests, many of which need Chromium
    stet test --scripts # also runs test/, which drives the built page in a real Chromium
    stet prove          # proves the claims
    stet release        # writes the site to site/dist

## How to play

1. **Zoom in** on a sentence that hints at the kettle. Click a sentence to open or close it, and scroll or drag to read on. You can also pinch, hold Ctrl while you scroll, or press + and -.
2. **Bookmark** the moment at which something moves. It joins that possession's trail, which is drawn on the map, and you get a lead to the next step.
3. **Send the giant** to where the trail ends, by choosing it on the map. He only looks inside a thing if your bookmarks show that he tucked something into it.

On the way, a walk to a wild place that doesn't find the kettle picks up whatever is lying there and is proved, as in step 4. He leaves the one thing that has the kettle in it, and says that it can wait. Neighbors give nothing back before tea.

From the walk after the one that finds the kettle, he fetches the rest. One walk deals with everything at a spot, in the tabs' order.

4. **Prove that it's his.** Bookmark every move of the thing since it last left home, that leaving included, and send him to it. From a wild place it comes home at once.
5. **Pay for its keep.** A neighbor demands his *best haul* of one good, in the decade of the thing's last move. Find the decade's year that gained most of it, then that year's best month, then that month's best day. Losses don't count, and ties go to the earliest. With the thing's trail on show, press Offer at the moment of that day's gain, and send him again. He pays what he gained then, or all that he has if that's less. A wrong offer costs nothing.

The kettle's inner container comes home free with the outer. When all eight things are home there's a second ending, and a button shows the latest ending again.

The address names the open passage, so it can be shared. Back, Forward and a reload return to the very lines that you were reading. A reload keeps the trail that's on show too, while a new tab or another diary starts with the kettle's. Bookmarks, pickups, demands, offers and fetchings are kept in your browser, even through a crash. `?diary=2`, up to 999999, is another diary with a hunt of its own.

## The rules that it keeps

The proofs cover every diary and every moment. Most of the claims are in [laws.stet](site/src/diary/laws.stet), [fairness.stet](site/src/hunt/fairness.stet), [pickups.stet](site/src/hunt/pickups.stet) and [homecoming.stet](site/src/hunt/homecoming.stet). They stop where the facts are put into words, so all that the reader reads or sees is only tested.

Several rules share these gaps:
- **What counts as home.** The proofs about walks start from a list of what's at home. It's proved that a pickup is on that list. It's only tested that the found kettle and the fetched things are, and that nothing gets there without being fetched.
- **What the page remembers.** It's only tested that the page saves the bookmarks, pickups, offers and fetchings, and gives the right ones to the rules.
- **Panics.** Making a diary, working out an event, listing the moves, looking for the kettle and deciding whether a thing can be fetched after tea are proved to end without a panic, short of running out of stack or memory. For the rest, such as pickups, the grammar and the page, that's only tested, and their rules hold only if they don't panic.

In these rules, a thing is *traced* when the reader has proved that it's his, by bookmarking every move of it since it last left home, that leaving included.

**The finer entries add up to their summary.**
- Proved: for each of the five goods, the gains of a passage's parts add up to its gains, and their losses to its losses. A moment's figures are just what its event gains and loses, and so is the change in what he has in store.
- Only tested: that the words agree with those figures, and that the page draws them.

**Each summary hints at what changed within it.**
- Proved: a hint draws only on the *turns* within its summary, which are the moves, meetings, discoveries and lessons. It needn't mention them all.
- Proved: a summary's list of what moved has just the possessions that those turns move, and not what's inside them.
- Proved: a summary recalls an everyday event only if it has no turns, and the event is from one of its own moments.
- Only tested: that a hint tells of the right things, kind of change and time, that the weather suits the season, and that an event is recalled as what it was. [glossary.tests](site/src/prose/glossary.tests) says what each phrase means, so a new phrase has to be added there too.

**Events are chosen only from what the giant owns and knows at that moment.**
- Proved: he never loses or trades more of a good than he has. He only uses a possession that's at hand, and only deals with neighbors, places and crafts that he knows, apart from the event in which he comes to know one.
- Proved: he learns nothing, and no possession moves, except by an event in the diary. A possession only moves on from where it really is, and never to a stranger or an unknown place.
- Only tested: that a moment's words name just the neighbors, places, crafts and possessions of its event, each in its role. Every move that could happen is tried.

**A passage reads word for word the same, however you reach it.**
- Proved: a passage depends only on the diary and a stretch of time, so zooming down to a passage gives the same one as jumping to any moment in it.
- Only tested: that an address leads back to its passage, and that the page shows the same words after a zoom, a link, a scroll and a reload.

**The hunt is fair.**
- Proved: the steps to be found are all the moves that the diary tells of, in order, and each thing is where its last one left it.
- Proved: a possession's steps are its own moves and the tucking of things into it. Its trail shows just the bookmarked ones, each in its true place, and counts the rest. Where steps are missing, the lead names the year of the first, or its century at the start of a trail.
- Proved: the kettle always ends up two containers deep and away from home. The giant asks after it and each container in turn, until their three last moves are bookmarked.
- Proved: every hunt can be won. Once both hidings are bookmarked (the kettle into one container, and that into the other), he finds the kettle at the spot on the map where the outer container last went, and nowhere else.
- Proved: he never gets to the kettle without a bookmark on each of the two hidings. Until then he sees just what's lying in the open.
- Only tested: what he says, and that a move can be bookmarked.

**What's found or fetched is at home for good.** All of that comes after the diary's last page.
- Proved: once the kettle counts as home, he never searches for it or finds it again, whatever the bookmarks are. No walk or offer takes a thing from home.
- Proved: he sees what counts as home there and nowhere else. He sees the rest just where the diary left them in the open.
- Only tested: what he says, and that bringing things home changes no passage, trail step, "At hand" or "In store".

**Before tea he picks up nothing that isn't traced, and what he picks up is home for good.**
- Proved: a walk that doesn't find the kettle picks a thing up just when it's lying in that wild place, it's traced, and the kettle isn't in it. He keeps all that he picked up before.
- Proved: he lists a thing as one that can wait until after tea just when it's lying in that wild place, it's traced, and the kettle is in it.
- Proved: whatever the bookmarks are, before tea or after, he sees a pickup at Home and nowhere else. Pickups never change where or when he finds the kettle.
- Proved: after tea a pickup counts as home and he doesn't ask for it. It costs nothing, leaves the store as it was, and brings nothing else home.
- Only tested: what he says, that pickups open no ending or panel, and that the walk that finds the kettle picks up nothing.

**All eight things can be brought home, in any order, and none without being traced and having any price paid.**
- Proved: after tea, a walk fetches a thing that's away just when it's in the open at that spot, it's traced, and any neighbor who has it is offered the very moment of the best haul. The inner container is home just when the outer is. No demand is made for a thing that isn't traced.
- Proved: the best haul is the best moment of the best day, month and year in the decade of the thing's last move, with ties to the earliest. A wrong offer is faulted for the first of its year, month and day that's wrong.
- Proved: every decade gains some of every good. So whatever was fetched before, a walk to a traced thing either fetches it or lets the best haul be offered. Until all eight count as home, he asks for one that can be fetched.
- Only tested: which good each neighbor wants, the order in which he asks, that no neighbor is dealt with before tea, which moments have an Offer button, and the endings.

**What's left in store and what's been paid add up to the last page's store.**
- Proved: that holds for each good, after any fetchings in any order, and the store is never negative. He pays a thing's price, or all that he has if that's less. Nothing is paid for twice, even if it's saved twice, and no payment changes an earlier one.
- Only tested: that the price is what the best haul gained, and that the page shows those figures.

**No two summaries running have the same shape.** There are nine shapes, and three start with the news.
- Proved: two sentences running under one summary are never given the same shape.
- Only tested: that a sentence is written in the shape that it's given, that the nine read differently, and that they all come up.

**A diary never changes.** Bookmarks and links are saved as numbers, so a change to the dice, the script or the plot would strand those that readers have.
- Only tested: [editions.tests](site/src/diary/editions.tests) has checksums of every turn in 2,000 diaries, and of a sample of the events, figures and words in ten. The moments' words have one of their own, since only summaries may be reworded.

**All that a walk wins stays won, whatever other tabs do.** A *win* is the finding of the kettle, a pickup, a demand or a fetching. Each is saved by itself ([wins.stet](site/src/hunt/wins.stet)).
- Proved: two different wins never have the same key to be saved under. A pickup, a demand or a fetching is read back just when it's among the diary's wins or was saved the earlier way, whatever else has been saved.
- Only tested: that each win is saved, that the kettle's is read back, that every tab agrees on the order of the payments, and that a walk which has heard of the others comes after them. [many-tabs.mjs](test/many-tabs.mjs) ends eight walks at one instant in a real browser, and then kills it.

**What's saved for one diary never costs another its progress.** An entry, a field, a bookmark, a pickup, a demand, an offer or a fetching that can't be read is passed over, and all the rest is kept, in an earlier release's notes too.
- Only tested: junk of ten kinds, at every level of the notes, before and after a change. A win that can't be read is tested too.

**A press on the middle of a ribbon goes to its own bookmark.**
- Proved: for any bookmarks in the diary's order, the ribbons' places are in that order, on the book's edge and clear of each other. One that wouldn't overlap another keeps its own place and its full thickness ([ribbons.stet](site/src/hunt/ribbons.stet)).
- Only tested: that the page draws them there, that a thinned one is still thick enough to press, and where a press leads.

**Every figure is whole and clear of the others,** and the zoom buttons and "In store" stay on the book. That holds for a font as wide as DejaVu Serif in windows from 320 to 1920 pixels wide, and for a minimum font size of up to 18 in windows from 1280 wide.
- Only tested: [fonts.mjs](test/fonts.mjs) tries Liberation Serif, DejaVu Serif and DejaVu Serif Condensed at every level, in 23 windows, including phones on their sides. The map's names aren't covered, and can overlap in large type.

Zooming, gestures, the history and its places, the map, the layout and saving are only tested.

## How it works

Nothing is simulated from the first day onward, so the last moment costs no more to read than the first.

| In site/src | What it has |
|-|-|
| diary/ | The facts. The totals of goods for a whole lifetime are settled first, and halved until a day is reached. The few dozen turns, such as a meeting or a loan, are plotted in advance. A moment's event is whatever explains the change across it. |
| prose/ | The grammar that puts those facts into words. |
| hunt/ | Trails, ribbons, leads and the search for the kettle, the proofs, pickups, demands and payments that bring the rest home, and the wins that are saved. |
| zoom/ | Where each sentence goes at any zoom, and the flights between passages. |
| the top | The page's state: `reading`, `address`, `progress` and `giant`. |
| views/ | The markup and the drawings. Their styles are in site/styles. |

## Choices

- The brief has years open into days. Decades and months come between here, so that no sentence opens into more than thirty.
- A hint is vague, but true. It never says that two things changed places, that a loan made a new owner, or that one which was only tucked away went traveling.
- In a wider font or larger type the columns widen and the lines grow, so fewer are in sight. On a phone the figures shrink to 10 pixels, and then take a second row. A narrow book has no "In store".
- The trail on show is the tab's own, so it also stays when another address in the same diary is opened there.
- Ribbons that would overlap spread out evenly, up to halfway to the next, and grow thinner only if that isn't room enough.
- The paper always has room for a summary and one sentence. In a window that's too short for that, the page scrolls.
- A passage that's opened by a click or a key is a step in the history at once, so Back undoes just that one. One that's scrolled into is a step if the reader stays in it for 0.4 seconds, and scrolling within a passage adds none.
- The place within a passage is the tab's own, and the `place` in an address only names it there. Anywhere else, that address opens as it would without it. Back from a passage that was scrolled into returns to where the reader last paused.
- A link to a moment opens its day with that moment first under the summary, in a window of any size, unless the diary's end is in sight.
- A possession can pass between two neighbors while it's away. The giant hears of it, and knows them both.
- He's forgetful, so he may wear the nightcap with the kettle in it, and may look under the bed for a kettle that he has lent.
- A thing doesn't count as moving when its container does. Once the kettle is tucked away it gets no more doodles, which would give away the hunt.
- Before tea he leaves the kettle's outer container where it lies, even if it's proved. Picking it up would carry the kettle off from the end of its trail, and bring it home without the hidings' bookmarks. The rule that the hunt is fair comes first.
- His report of a walk stays until a bookmark or an offer changes. If he fetched something after tea, it ends with his next request, which is always under the map too.
- A demand stays on its trail, and takes offers, even while the thing isn't proved. A refused offer stands until it's replaced or withdrawn. A demand doesn't change which trail is on show.
- Two things can have the same best haul. Each needs its own offer, and is paid for in full.
- Only the order of the fetchings is saved, and the payments are worked out from it. If two walks pay at once, the thing that's first in the tabs' order counts as first. A demand, an offer or a fetching shows that the kettle was found.
- Wins are saved where no earlier release looks, and what those releases saved still counts. The page is drawn once they've been read.
- If two tabs' walks bring the last two things home at once, neither opens the second ending. Its button does.
- Bookmarks and offers are saved where they always were, by the press itself, so that leaving the page at once can't lose one. No walk saves there, except in a tab on an earlier release. A press can be lost only if another tab saves there within a few milliseconds.
- Two saved entries for one diary are put together. Notes that aren't a JSON list at all have no entries to tell apart, so they're set aside whole.
- The page uses Stet's look, icons, dialog, tabs, tooltips, shortcuts and extra/gestures. It leaves extra/zoomable, which magnifies one picture, where here the sentences keep their size and new ones grow between them. It leaves extra/tree_view, whose branches are either open or closed, for the same reason, and extra/data_table, since the ledger's figures belong to those moving lines. It leaves extra/panes, since there's nothing to resize, and toasts, since the giant gives the news.
