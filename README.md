# The Giant's Diary

A giant has mislaid his kettle, and left you nine hundred years of diary to search. It starts as one sentence for each century. Zoom between the lines, and they open into decades, years, months, days and 2,268,000 single moments, each written as you reach it.

It's a web page of HTML and SVG, written in Stet. Stet's pages are experimental, and this one has only been tried in Chromium.

    stet run --watch    # serves the page, and needs Node 22.15 or later
    stet test           # runs the tests, many of which need Chromium
    stet prove          # proves the claims
    stet release        # writes the site to site/dist

## How to play

1. **Zoom in** on a sentence that hints at the kettle. Click a sentence to open or close it, and scroll or drag to read on. You can also pinch, hold Ctrl while you scroll, or press + and -.
2. **Bookmark** the moment at which something moves. It joins that possession's trail, which is drawn on the map, and you get a lead to the next step.
3. **Send the giant** to where the trail ends, by choosing it on the map. He only looks inside a thing if your bookmarks show that he tucked something into it.

The address names the open passage, so it can be shared, and bookmarks are kept in your browser. `?diary=2`, up to 999999, is another diary with a hunt of its own.

## The rules that it keeps

The proofs cover every diary and every moment, for calls that return. That nothing panics is only tested. Most of the claims are in [laws.stet](site/src/diary/laws.stet).

**The finer entries add up to their summary.**
- Proved: for each of the five goods, the gains of a passage's parts add up to its gains, and their losses to its losses. A moment's figures are just what its event gains and loses.
- Proved: the turns of events that hints and trails are made from are exactly those that the moments tell of.
- Only tested: that the words agree with those figures and turns, and that the page draws them.

**Events are chosen only from what the giant owns and knows at that moment.**
- Proved: he never loses or trades more of a good than he has. He only uses a possession that's at hand, and only deals with neighbors, places and crafts that he knows, apart from the event in which he comes to know one.
- Proved: he learns nothing, and no possession moves, except by an event in the diary. A possession only moves on from where it really is, and never to a stranger or an unknown place.
- Only tested: that the words don't name anything else.

**A passage reads word for word the same, however you reach it.**
- A passage is a pure function of the diary and a stretch of time. Proved: zooming down to a passage gives the same one as jumping to any moment in it.
- Only tested: that the page shows the same words after a zoom, a link, a scroll and a reload.

**The hunt is fair.**
- Proved: given a possession's steps, its trail shows just the bookmarked ones, in order, and counts the rest. Picking out those steps and their leads is only tested.
- Proved: the giant finds the kettle only where it is, and does find it there once the last moves of it and its containers are bookmarked. Picking out those last moves is only tested.
- Only tested: that the kettle always ends up two containers deep and away from home.

Zooming, gestures, the map, the layout and saving are only tested. Zooming with Ctrl and the wheel has no test, because the test browser can't send that, though it shares its code with the pinch, which has.

## How it works

Nothing is simulated from the first day onward, so the last moment costs no more to read than the first.

| In site/src | What it has |
|-|-|
| diary/ | The facts. The totals of goods for a whole lifetime are settled first, and halved until a day is reached. The few dozen turns, such as a meeting or a loan, are plotted in advance. A moment's event is whatever explains the change across it. |
| prose/ | The grammar that puts those facts into words. |
| hunt/ | Trails, leads and the search for the kettle. |
| zoom/ | Where each sentence goes at any zoom, and the flights between passages. |
| the top | The page's state: `reading`, `address`, `progress` and `giant`. |
| views/ | The markup and the drawings. Their styles are in site/styles. |

A bookmark is saved as a moment's number, so a change to the dice, the script or the plot would strand the bookmarks that readers have.

## Choices

- The brief has years open into days. Decades and months come between here, so that no sentence opens into more than thirty.
- A possession can pass between two neighbors while it's away. The giant hears of it, and knows them both.
- The page uses Stet's look, icons, dialog, tabs, tooltips, shortcuts and extra/gestures. It leaves extra/zoomable, which magnifies one picture, where here the sentences keep their size and new ones grow between them. It leaves extra/tree_view, whose branches are either open or closed, for the same reason, and extra/data_table, since the ledger's figures belong to those moving lines. It leaves extra/panes, since there's nothing to resize, and toasts, since the giant gives the news.
