# Books Carried by Bus

Eight schools in western Mongolia have no internet, so their requests ride to town on memory drives in buses and mail trucks, and their books ride back in parts. You coordinate this through one simulated winter, while snow shuts the passes and the drives fill up. The place names are real. The roads, timetables and weather are invented.

It's a page with no server, written in Stet. Stet's pages are experimental, and this one has only been tried in Chromium.

    stet run --watch    # serves the page, and prints its address
    stet prove
    stet test

## Using it

- **Watch.** The journal says what the console put on each drive and why, and when copies were erased. P pauses, and N skips a day.
- **Switch to "As you know it"** (V) to see only what has reached town. The tables below the map always show the truth too.
- **Set priorities.** Drag the subjects into order, rush a book, and say when a second copy or a resend is worth its room.
- **Click** a school, a vehicle or a road to look inside, ask for a book, erase a drive or send a blizzard.
- **Compare.** "What if?" plays four other policies through the same storms and requests. "New winter" changes the weather and the size of the drives.

Nothing is saved, so a reload begins the first winter again.

## The rules

Every file, receipt and vehicle is in one value, which only `Network.apply` (site/src/network.stet) can change. These are **proved**, for any sequence of steps:

- **Files and receipts move only when their carriers meet,** which means being at the same place, and not on a road. Requests begin at their school, parts in town, and receipts at the library that got the file. A vehicle changes places only by a road between them. When carriers do meet, a file that fits can be handed over.
- **A book is readable exactly when all its parts are on the school's shelf** (shelf.stet), and nothing leaves a shelf.
- **No drive is overfilled** (drive.stet).
- **The last copy of an undelivered request is never erased.** Every request that a school has written has reached town, or is still on some drive.
- Nobody holds a receipt for a file that hasn't arrived.
- A planned load fits the room that it's given, and only reports parts as left behind if no more would fit (dispatcher.stet).

These are **only tested**:

- Vehicles keep their timetables, take each road's full time, and don't set out on a shut road.
- Which parts the console chooses: their order, second copies, resends, and that it goes only by what the town knows.
- Every book gets through in the end, even if drives are wiped along the way.
- All that the page shows. Its tests read back the tables, the counts on the map, the journal and the drives. The scenery, the snow clouds and the request table's bars have only been looked at.

## What I decided

- A request takes 1 MB and a part takes 8. Receipts take no room: each library writes a dated list of what it has, and the newer list replaces the older at every meeting.
- A carrier can't know about copies that it can't see. So it erases a request only if it has the town's receipt, or if another copy is at the same stop. A part can be erased to fit a request, since the town has the original.
- Snow on a trip's first road cancels it. Further on, the vehicle waits, and misses any trips that fall due. One that's already on a road gets through.
- The radio forecasts storms for three days, but not which roads they'll shut. A second copy's worth is an estimate from that, so in a given winter it may not pay.
- November is played with the usual settings before you take over.

## The code

All of it is in site/src. The rules have no vars or views: `network`, `drive` and `shelf` keep the promises above, `dispatcher` and `timetable` plan loads, `meeting` runs a stop, and `winter` runs the clock. `console` has the page's state, and `app` lays out the views.

The page uses Stet's look, icons, data_table, sortable, zoomable, dialog, tabs, toasts, tooltips and shortcuts. It leaves out panes, because the map keeps its shape and the side panel goes under it on a phone. It leaves out combobox and menus, because each choice is a short, fixed list that suits a plain select.
