# Books Carried by Bus

Eight schools in western Mongolia have no internet. Their requests ride to town on memory drives in buses and mail trucks, their books ride back in parts, and receipts make the journey again to say what has arrived. In this simulation you run the town's library for one winter, while snow shuts the passes and the drives fill up. It lets you try out priorities, and see how far what you know lags behind the truth. The place names are real, but the roads, timetables and weather are invented.

It's a web page with no server, written in Stet. Stet's pages are experimental, and this one has only been tried in Chromium.

## Run it, and play a winter

    stet run --watch    # serves the page, and prints its address
    stet prove          # proves the claims
    stet test           # runs the tests

On a first visit the clock is already running, from 09:00 on 1 December. This example comes out the same however quickly you click. If you've played before, use a private window.

1. Press "16×", and watch the map and the journal. Spring comes in about half a minute, with 222 of 233 books readable, and 47 of 71 in time for their lessons.
2. Open "Priorities", and turn on "Lessons first".
3. Press "Play another winter", tick "Keep the same requests…", and press "Begin". This time 56 of 71 books are in time.

In a winter of your own, P pauses, N skips a day, and V switches between "As it really is" and "As you know it". Click a school, a vehicle or a road to look inside it, ask for a book, erase or change a drive, or send a blizzard. Under "Priorities", drag the subjects into order, and say when a second copy or a resend is worth its room. Click the town to see when each book is due, and to rush one. "What if?" shows how five other policies fare in the same winter.

## What is proved

The proofs cover the simulation and saving, but not what the page draws. They say nothing of a call that panics or never ends.

- **Files and receipts move only when their carriers meet** at a place, and vehicles move only by road. Requests begin at their school, and receipts at the library that got the file. Parts begin in town, and only for a request that has got there.
- **A book is readable exactly when all its parts are on the school's shelf.** Nothing leaves a shelf, and a delivery is timed by the first arrival of its last missing part.
- **No drive is overfilled.**
- **The last copy of an undelivered request is never erased,** from the time that it's written on its school's drive.
- **News may be old, but it's never wrong.** You know of all that reached a school before the date of your news, with the true times, and of nothing after it. Nobody's news gets older, and nobody loses a receipt.
- **These promises aren't kept by refusing everything.** A step that they allow, such as handing over a file, is never refused, and does its job.
- **A planned load follows the first four rules under [Loads](#loads),** given the priorities, drive, timetable and ledger that it's planned from.
- **The console goes only by what the town knows:** the clock, the radio, every drive's size, its own roads, shelf and ledger, the carriers that are in town, and when its vehicles set out. Nothing else can change a planned load, a due time or a verdict, or the news, vehicles, drives and roads under "As you know it". The journal there has only the entries that are marked as the town's, and the radio tells of no storm more than three days ahead.
- **"In time" and "Missed" are true, and never change.** Each lesson that the town has heard of gets the first verdict that applies, and each awaited book has a due time, "Overdue" or "No date".
- **A trip that's listed "with snow" is one that the warnings allow.** It takes no road while they cover it, and doesn't leave before the vehicle is back from the trip listed before it. That the right warnings are used, and that no trip is left out, is only tested.
- **A homecoming's entry in the journal has just the files that rode back.**
- **Asking again for a book changes nothing,** even while its request is waiting for room.
- **Changing a drive's size alters nothing else in your winter,** and nothing else there changes a size. It loses no file in "What if?" either.
- **The same version of the page reads a saved game back as the same game,** with its priorities, its lens and the winters in "What if?". Whatever was in storage, the winter that opens is made only of allowed moves, so all of the above holds for it too.
- **The page only saves just after finding that storage is empty, or has the text that it expects.**

Two things are checked as the page runs, and it panics if they fail. Each part of a plan has to load, and a vehicle has to be in town before the town hears what it brought back.

## What is only tested

Everything else is only tested, and these are the main parts.

- **The winter takes the steps that it should.** audit.tests follows 18 troubled winters hour by hour, against plain models of the news and of the parts that ride back. In six more, no full drive of 64 MB or more makes a request miss a vehicle to town. Other tests show that every book gets through in the end, even with erased or 32 MB drives.
- **A load is planned from the right facts,** including which schools a line serves and what a second copy is worth. A vehicle takes the load that was shown for it, unless the priorities or a size change, a vehicle comes home or there's news of snow.
- **Nothing from out of sight gets into the ledger, or the town's entries in the journal.** sight.tests changes something far away, and compares the two winters until word could have reached town.
- **The due times are right,** and "On course" and "At risk" are only as good as they are. outlook.tests compares them with a plain model, which times each trip by itself. It also plays winters with no second copies and no full school on the way, in which every warning comes true or no snow falls, and checks when the books come.
- **Each request gets the right lesson, and counts from its first asking.** The coordinators in "What if?" get your drives when they should.
- **Saved winters end as they did.** save_file.tests has old saves, and checksums of nine winters. saving.tests reloads the page, damages and fills its storage, and has three tabs take turns at random, to check when it saves and what it expects to find.
- **The page shows the right things, and offers just the moves that are allowed.** The scenery, the snow clouds and the request table's bars have only been looked at.

Speed was measured by hand in Chromium. A finished winter opens in about half a second, even with every book asked for. At 16× the page draws about 60 frames a second, or as few as 30 with the longest lists open.

## The rules

### Drives and requests

- A request takes 1 MB and a part takes 8. Receipts take no room, since each library writes a dated list of what it has, and the newer list replaces the older at every meeting.
- A carrier erases a request only if it has the town's receipt, or another copy is at the same stop.
- A part can be erased to fit a request, and a rushed book's part can be erased before others. The town isn't told, so a part for Urgamal then waits until "Send again after" runs out, and its book can be two weeks late or more.
- When the Dune mail brings a request to a full school, it takes a part in exchange instead, unless its own drive is too full of requests.
- If a school's drive is full of requests, a new one waits for room, and the pupils' go before yours. Its wait and any lesson count from when it was asked for. The form clears, and doesn't offer a book that's waiting.
- "Drive size" gives one school or vehicle 32, 64, 112 or 192 MB, but never a size that's too small for its files. It isn't offered under "As you know it", for the town's library or in spring.
- A new size shows at once in loads, due times and verdicts. The files stay in order, any trip carries on, and nothing is handed over until a vehicle next arrives or leaves.

### Snow

Snow on a trip's first road cancels it. Further on, the vehicle waits, and misses any trips that fall due. A vehicle that's already on a road gets through. The radio forecasts storms for three days, but not which roads they'll shut.

### Loads

The town's *ledger* lists the parts that it has sent. A part is *on its way* if the ledger has a copy that left less than "Send again after" ago.

1. A load fits its drive, and has only parts that the town was asked for and has no receipt for. Each such part goes if the vehicle goes its way and it isn't on its way already. If the drive is full, the part is counted as left behind, and none that's later in the queue goes.
2. Rushed books are first in the queue. With "Lessons first", books whose lessons haven't begun are next, earliest lesson first, even if they can no longer be in time. Among rushed books, in a tie and for all the rest, the oldest goes first, and each place down your list of subjects costs four days.
3. A part that's on its way goes again only as a second copy, by another line, and only if your settings allow it. Once it's no longer on its way, it goes again even if second copies are off.
4. A part is sent again since a school "had no room for it" exactly when the ledger says that it rode back, with no other copy on its way, and hasn't been sent since. Any other resend is "since no receipt came".
5. A second copy's worth is estimated from the forecast, so it may not pay. That estimate ignores canceled and missed trips. With "When worthwhile", a second copy only pushes other parts off a drive if it saves more than they'd wait for the next trip, or its book is rushed. A lesson isn't a rush.
6. Urgamal's parts aren't capped, so those that find no room at Yaruu or Aldarkhaan ride back to town.

### Due times

A due time is an estimate, and is the same under both lenses. It assumes open roads, and room at every school and on the Dune mail.

- A copy on its way is due by the timetable, and is ignored once the school's news is dated later than that. A part goes by its earliest copy, and if all its copies are ignored, the book is "Overdue".
- The parts that wait in town are dealt out to the coming trips, each of which fills its drive by the queue of that hour. No second copies or new requests are counted. An overdue vehicle is skipped, and so is a trip whose first road is shut now and, by the radio, may still be.
- If a part gets no trip by spring, a book that isn't "Overdue" has "No date". Otherwise the book is due when its last unconfirmed part is, even if that's past or in March.

"With snow" is the same estimate if every warning so far shut its roads, and it's only given if it's later. The waiting parts are dealt afresh to the trips that are left, and if one gets none, the book has "no date with snow". Copies and vehicles are timed from when they left town, and the Dune mail from its first trip in November. If a road out of town is open now, the warnings that cover this hour, clearing included, are ignored for it. A book can still come after its time with snow, and one that's "At risk" can still be in time.

### Lessons

Every third request that a school writes, counting yours, is for a lesson. That begins at 09:00 seven days after the day it's asked, or ten for Urgamal, and the book is in time if it's readable by then. Once the town has the request, the lesson gets the first of these verdicts that applies.

1. It's "In time" if the receipts show that.
2. It's "Missed" if the school's news is dated after the lesson, or if the lesson has begun and some part had never left town before it. A copy that rode back or was erased counts as having left.
3. It has "No word yet" if it has begun.
4. It's "On course" if the book is due by then, both with snow and without.
5. Otherwise it's "At risk".

"Every request" also gives the truth once a lesson has begun. "In time for lessons" is the true count out of all that have begun, November's too. A lesson in March keeps its verdict in spring, and isn't counted.

### What the page shows

- "As you know it" shows only what has reached town. The tables and spring's totals show the truth under both lenses, so that you can compare.
- The journal shows just its last 40 entries. It says what was loaded and why, which parts rode back and which school had no room, when receipts let a school erase copies, and when a part was erased to fit a request. It doesn't tell of the spare copies that vehicles erase.
- The town's queue and a school's awaited list give due times and verdicts. A button above the map counts the lessons at risk, and opens the queue at the first of them.
- Choosing something else shows Details from the top, and the clock doesn't move it. A drive's list gives each book's parts in rising order. A vehicle in town shows its next load, allowing for those that leave before it.

### Other winters

- November is played with the usual settings before you take over, and "Lessons first" starts off.
- "New winter" replaces your winter, and lets you choose the weather and the size of the vehicles' drives. Each school begins again with 64 MB. Your priorities carry over, apart from rushes.
- The coordinators in "What if?" meet the same storms and requests, and get your change of size at the same hour. One whose files wouldn't fit keeps its larger drive until the first hour when they do, and a later choice replaces the one that it was waiting for.

### Saving

- The page saves the winter's setup, your moves and the lens. It does so after each thing that you do to the winter, when you pause or switch the lens, and at each midnight. The speed, the selection and the open tabs aren't saved.
- A reload or a later visit plays the moves again, and opens the winter paused, to go on as it would have. If the clock was running it may be up to a day behind, and a browser that's killed may lose its last minute of saves.
- **A saved winter has to end as it did.** A change to the simulation's rules would rewrite its past, or make it unreadable.
- In an old save, a second asking for a book that was waiting counts for nothing. A later rush, erasure, change of size or asking that's then impossible is left out too, with no notice.
- Any other save that can't be read, or couldn't have been played, is replaced at once by the first winter, with a notice. If the browser won't save, the page says so once and plays on.
- Each tab plays its own winter, and only saves over nothing, or over what it last read or saved. Otherwise it plays on without saving, even after "New winter", and shows one lasting notice. "Keep this one" there saves its winter at once, and it then saves as usual. A dismissed notice comes back at the next skipped save, and the notice goes once a save is allowed.
- Two tabs that save within a few milliseconds can miss each other, since storage has no lock. The one that loses gets the notice at its next save.

## The code

All of it is in site/src, and the rules have no vars or views.

| Job | Modules |
|-|-|
| Keep the promises about files, drives and news | `network`, `drive`, `shelf`, `knowledge` |
| Play a winter, an hour at a time | `winter`, `setup`, `wishes`, `mischief`, `meeting`, `weather` |
| Time a trip | `timetable`, and `schedule` for the trips that snow would leave |
| Plan a load | `loading`, `dispatcher`, `policy`, `second_copy` |
| Work out due times and verdicts | `outlook`, `due`, `lessons` |
| Say what the town can know, and what each lens shows | `look_alike`, `sight`, `whereabouts` |
| Make moves, and turn them into text and back | `game`, `rivals`, `save_file`, `old_saves` |
| Hold the page's state, save it and draw it | `console`, `saving`, `app` and its views |

The tests share helpers.tests and page_helpers.tests. proofs/found has the prover's long searches, and saved/ records the types that are saved.

The page uses Stet's look, icons, data_table, sortable, zoomable, dialog, tabs, toasts, tooltips and shortcuts. It leaves out panes, because the map keeps its shape and the side panel goes under it on a phone. It leaves out combobox and menus, because each choice is a short, fixed list that suits a plain select. It saves with plain `Storage`, because a slot would follow other tabs.
