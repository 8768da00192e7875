# Books Carried by Bus

Eight schools in western Mongolia have no internet, so their requests ride to town on memory drives in buses and mail trucks, and their books ride back in parts. You coordinate this through one simulated winter, while snow shuts the passes and the drives fill up. The place names are real. The roads, timetables and weather are invented.

It's a page with no server, written in Stet. Stet's pages are experimental, and this one has only been tried in Chromium.

    stet run --watch    # serves the page, and prints its address
    stet prove
    stet test

## Using it

- **Watch.** The journal says what the console put on each drive and why, which parts rode back to town and which school had no room for them, when receipts let a school erase copies, and when a part was erased to fit a request. P pauses, and N skips a day.
- **Switch to "As you know it"** (V) to see only what has reached town. The tables below the map, and the totals in spring, always show the truth too.
- **Set priorities.** Drag the subjects into order, rush a book, put lessons first, and say when a second copy or a resend is worth its room.
- **See when a book is due,** and whether it's in time for its lesson, in the town's queue or a school's awaited list. A button above the map counts the lessons at risk, and opens the queue at the first of them.
- **Click** a school, a vehicle or a road to look inside, ask for a book, erase a drive, change its size or send a blizzard. Choosing something else shows Details from the top, and the clock doesn't move it. A drive's list gives each part's number, in rising order. A vehicle in town shows its next load, allowing for those that leave before it.
- **Compare.** "What if?" plays five other policies through the same storms, requests and drives. "New winter" changes the weather and the size of the vehicles' drives, and each school begins again with 64 MB.

The browser keeps your winter, and a reload changes nothing: it goes on as it would have without one.

- A reload or a later visit opens it paused, at the same hour and under the same lens, with all that you did. If it was playing, its clock may be up to a day behind.
- "New winter" replaces it.
- Two tabs each play their own winter. **If what's kept is no longer what a tab last read or saved, that tab doesn't save,** even for "New winter". It plays on, and from the first save that it skips it shows one lasting notice. "Keep this one" there saves its winter at once, and it then saves as usual. If nothing is kept, a tab just saves.
- If what was kept can't be read, or couldn't have been played, the first winter opens with a notice. If the browser won't keep it, the page says so once and plays on.

### Another size of drive

"Drive size", under "Try it out", gives one school or vehicle 32, 64, 112 or 192 MB. It isn't offered under "As you know it", for the town's library or in spring.

- The files go over in the same order, any trip carries on, and every other drive stays as it was. Nothing is loaded or handed over until a vehicle next arrives or leaves.
- The town knows every drive's size, so loads, due times and verdicts follow it at once. Due times still assume room at every school and on the Dune mail.
- **A size that's too small for the files on the drive can't be chosen,** since no drive is ever overfilled. Wait until it has less on it, or erase what can be erased.
- The coordinators in "What if?" get the same drive at the same hour. If one of them has more files on it than would fit, that one changes over at the first hour when they do.

### Lessons

Every third request that a school writes, counting "Ask for it", is for a lesson. That begins at 09:00 seven days after the day it's asked, or ten for Urgamal, and the book is in time if it's readable by then. The town learns of the lesson with the request.

"Lessons first" starts off, and is kept through reloads and new winters. When it's on, books whose lessons haven't begun go after rushed books and before all others: earliest lesson first, and ties in the usual order. For second copies that isn't a rush. When it's off, lessons change no load.

Once the town has the request, a lesson gets the first of these verdicts that applies. The first two are true, and never change.

1. "In time": the receipts show it.
2. "Missed": the school's news is dated after the lesson, or the lesson has begun and some part hadn't left town before it.
3. "No word yet": it has begun.
4. "On course": the book is due by then, even with snow.
5. "At risk".

"Every request" also gives the truth once a lesson has begun. "In time for lessons", in spring's totals and "What if?", is the true count out of all that have begun, November's too.

### When a book is due

**A due time is an estimate.** Under both lenses it goes only by what the town knows, as the verdicts do. Each part is confirmed by a receipt, on its way (see below) or waiting.

- A copy on its way is due by the timetable, from the hour it left, with open roads and room at every school. It's ignored once the school's news is dated later than that. A part goes by its earliest copy, and if all its copies are ignored, the book is "Overdue".
- The waiting parts are dealt out to the coming departures, in order. Each fills its drive with those that go its way, by their turns at that hour, and no second copies or new requests are counted. An overdue vehicle is skipped, and so is a departure whose first road is shut now and, by the radio, may still be. If a part gets no place by spring, a book that isn't "Overdue" has "No date".
- Otherwise the book is due when its last unconfirmed part is, even if that's past.

**"With snow"** is when the book would come if every warning given so far shut its roads, and it's given if that's later. Snow on a trip's first road cancels it. Further on the vehicle waits, and misses any trips that fall due.

- A copy, and a vehicle that's away, are timed from the hour they left town. The Dune mail is timed from its first trip in November.
- The waiting parts are dealt out afresh, in the same way, to the trips that are left. An overdue vehicle is still skipped.
- If a road out of town is open now, the warnings that cover this hour, clearing included, are ignored for that road. She can see that they didn't shut it.
- If a part then has no place by spring, the book is due at its time ", or no date with snow". That isn't "On course".

This estimate knows nothing of later storms, and counts snow that may shut nothing. So a book can come after its time with snow, and a lesson that's "At risk" can still be in time.

## The rules

### Proved

The proofs are of the simulation's rules and of saving, and not of what the page draws. They say nothing of a call that panics or never ends.

**Files, drives and news.** The simulation moves in small steps, such as a vehicle arriving or a file being handed over (`Network.apply`, in site/src/network.stet). These hold whatever steps it takes:

- **Files and receipts move only when their carriers meet,** at the same place and not on a road. Requests begin at their school, parts in town, and receipts at the library that got the file. A vehicle gets from place to place only by a road between them.
- **A book is readable exactly when all its parts are on the school's shelf** (shelf.stet), and nothing leaves a shelf.
- **No drive is overfilled** (drive.stet), counting 1 MB for a request and 8 for a part.
- **The last copy of an undelivered request is never erased.** Once a request is on its school's drive, it stays on some drive until it reaches town. A carrier erases one only if it has the town's receipt, or another copy is at the same stop. This doesn't cover a request that's still waiting for room on its school's drive.
- **Only real parts travel,** of books whose requests have reached town.
- **News may be old, but it's never wrong.** The coordinator knows of all that reached a school before the date of her news, and of nothing after it (knowledge.stet). Nobody's news gets older, and nobody loses a receipt.
- **A delivery ends at the hour when the book's last missing part arrives.** A part that arrives twice keeps its first time, and any time that the coordinator hears of is the true one.
- **A step that the rules allow is never refused,** and it does its job. That the winter takes the right steps is only tested.

**What a vehicle takes from town** (dispatcher.stet and policy.stet). The console plans each load from her priorities, the room on the drive, the timetable, and the town's *ledger* of the parts that it has sent. These rules are proved of the plan. That it's given her present priorities, the whole drive, and the right timetable and ledger is only tested.

- The load fits the drive. Each part is of a book that the town was asked for, and has no receipt in town.
- A part is *on its way* if the ledger has a copy that left less than "Send again after" ago. Until then it only goes again as a second copy, by another line, and only if the settings allow it. After that it may go again, even if second copies are off and the first is only held up.
- Any other part that has no receipt goes if the vehicle goes its way, unless the drive is full. Then it's counted as left behind, and no part that's later in the queue goes.
- Rushed books are first in the queue. With "Lessons first", books whose lessons haven't begun are next, earliest first. The rest go oldest first, with each place down the list of subjects costing four days. With the switch off, a lesson doesn't change a book's place.
- A part is sent again "since a school had no room for it" exactly when the ledger says that it rode back, with no other copy on its way, and hasn't been sent since. Any other resend is "since no receipt came".

**Lessons** (lessons.stet, outlook.stet and winter.stet).

- **"In time" and "Missed" are true, and never change,** whatever she does.
- Each lesson that the town has heard of gets the first verdict that applies, and each awaited book has a due time, "Overdue" or "No date". Working out the due time is only tested, so "On course" and "At risk" are only as good as that is.

**A trip that's listed "with snow" is one that the warnings allow** (schedule.stet). It doesn't set out on a road that they cover, or before the vehicle is back from the trip listed before it, and further on it takes no road while they cover it. That the right warnings are used, that no trip is left out, and that each book is timed by those trips is only tested.

**Asking again for a book changes nothing in a winter** (winter.stet), whether its request is written or is waiting for room.

**A change of size alters nothing else in her winter** (network.stet, winter.stet and game.stet). That drive has the chosen size and the same files in the same order. Every other drive, trip, shelf and receipt is as it was. Nothing else changes a size during her winter. For the coordinators in "What if?", it's proved that a change of size loses no file (rivals.stet). That they get her drives, at the same hour or once their files fit, is only tested.

**When a vehicle comes home, the journal's entry has just the files that rode back on it** (winter.stet).

**A saved game is read back as the same game** (game.stet and kept.stet), by the same version of the page: her winter, those in "What if?", her priorities and the lens. Whatever the browser had kept, the winter that opens is made only of moves that are allowed in turn, so all these rules hold for it too.

**The page only saves just after it has found that nothing is kept, or that what's kept is the text that it expects** (console.stet and app.stet). That it expects what this tab last read or saved, unless she presses "Keep this one", is only tested.

**The console goes only by what the town knows** (winter.stet, outlook.stet and sight.stet). The town knows the clock, the radio, every drive's size, its own roads, shelf and ledger, the carriers that are in town, and when its vehicles set out. Nothing else can change a planned load, a due time or a verdict, or the news, vehicles, drives and roads under "As you know it". The journal there has only the entries that are marked as the town's. The radio tells of no storm more than three days ahead. That nothing from out of sight gets into the ledger or those entries is only tested.

### Only tested

- **That the winter takes the steps that it should.** Vehicles keep their timetables, take each road's full time, and don't set out on a shut road. At each stop they deliver, take on requests, swap news and erase what has a receipt. audit.tests follows 18 winters hour by hour, with wiped drives, blizzards, changes of policy and, in half of them, changes of size. In six more it checks that full drives of 64 MB or more never make a request miss a vehicle to town. One of 32 MB can fill up with requests alone, and then the rest wait.
- **That a vehicle takes the load that was shown for it,** unless the priorities or a drive's size change, a vehicle comes home or there's news of snow. sight.tests checks that at every hour of nine winters.
- **That nothing from out of sight gets into the ledger, or into the town's entries in the journal.** sight.tests forks twelve winters again and again, changes something far away, and compares the two until a vehicle could have brought word.
- **The due times, and the counts of parts.** outlook.tests compares them with a plain model through twelve troubled winters, half with changes of size, though the two share the timetable's sums. With no snow, second copies or new requests, each book comes exactly when it was due. That test leaves out Urgamal, whose parts can find a school full.
- **That no time "with snow" rests on a trip that this snow would stop.** The plain model drives each vehicle through the snow an hour at a time. outlook.tests also plays 90 winters in which every warning shuts its roads, and each book comes exactly when it was due with snow, unless snow brings it sooner. Those winters have no second copies, and room for all of Urgamal's parts. A book with waiting parts is only checked there if no vehicle is overdue and the town has every request.
- **That with "Lessons first" off, every load and delivery is as it was before there were lessons.** kept.tests has checksums of nine winters from then, and console.tests opens a winter that was saved then.
- **That a winter in which no size is changed plays as it did before sizes could be.** Those checksums cover that too, and kept.tests also pins a saved winter from then, with lessons first, and its rivals' scores.
- **That a request counts from its first asking,** even if it waits for room, and that a winter which was saved with second askings opens. game.tests draws winters of both kinds.
- That each request is written with the right lesson, and the count of those in time. The rule for one request is proved, given the requests before it.
- Which schools a line can serve, how much time a second copy should save, and whether it pushes other parts off a full drive.
- **That a part which is said to have come back has no receipt in town, and that the school that's named really had no room.** audit.tests compares each homecoming and each resend's reason with a plain model, through its 18 winters.
- **That the page saves when it should,** and that the moves which are allowed are just those that its controls offer. console.tests reloads it, tries damaged data and full storage, and has three tabs take turns at random.
- Speed was measured by hand, in Chromium with no GPU. A finished winter opens in about half a second, even with every book asked for and most of them rushed in a dzud. At 16× both that winter and the first draw 57 frames a second, or 45 in the first with "Every request" open. Opening that table and the crowded winter's queue of 181 books brings it down to about 30. A busy machine took twice as long over all of these.
- Every book gets through in the end, even if drives are wiped along the way, or all have 32 MB.
- **All that the page draws,** and the tables' ages, waits and averages. Its tests read back the tables, the counts on the map, the journal and the drives, and town_lens.tests reads "As you know it" back through two winters. The scenery, the snow clouds and the request table's bars have only been looked at.

### Checked as it runs

Each part of a plan has to load, or the page panics. That would catch a plan that names a part twice, or a drive that wasn't emptied in town. A vehicle also has to be in town before the journal or the ledger hears what it brought back.

## What I decided

- A request takes 1 MB and a part takes 8. Receipts take no room: each library writes a dated list of what it has, and the newer list replaces the older at every meeting.
- A carrier can't know about copies that it can't see. So it erases a request only if it has the town's receipt, or if another copy is at the same stop. A part can be erased to fit a request, since the town has the original. When the Dune mail brings a request to a full school, it takes a part in exchange instead, unless its own drive is too full of requests for that.
- A change of size never erases a file, for her or for a rival. So a rival that's waiting for its files to fit has the larger drive meanwhile, and a later choice replaces the one that it was waiting for.
- If a school's 32 MB drive is full of requests, a new one is written once there's room. Its wait and any lesson still count from when it was asked for. The form clears, and doesn't offer a book that's waiting, whoever asked for it.
- Snow on a trip's first road cancels it. Further on, the vehicle waits, and misses any trips that fall due. One that's already on a road gets through.
- The radio forecasts storms for three days, but not which roads they'll shut. A second copy's worth is an estimate from that, so in a given winter it may not pay. Unlike "with snow", it doesn't allow for canceled or missed trips.
- A part has "left town" from its first trip on, even if that copy rode back or was erased. So such a lesson has "No word yet" until the school's news settles it.
- Rushed books keep their usual order among themselves, lesson or not. "Lessons first" also moves up a book that can no longer be in time.
- "With snow", a part goes by whichever of its copies is then earliest. Snow can bring a book to Urgamal sooner, by holding up the Dune mail, but that isn't shown and doesn't make it "On course".
- A part needs its place by spring, but may be due in March. A lesson in March keeps its verdict when the winter ends, and isn't in the totals.
- November is played with the usual settings before you take over.
- The browser keeps the winter's setup, your moves and the lens, and a reload plays the moves again. So a change to the simulation's rules would change a saved winter's past, or make it unreadable. kept.tests has an old one, and fails if it ends differently.
- In a winter that was saved when a waiting book could be asked for again, that second asking counts for nothing. The files may then go differently, so a later rush, erasure, change of size or asking that's no longer possible is left out too, and the winter opens with no notice.
- The page saves after each thing that you do to the winter, when you pause or switch the lens, and at each midnight. The speed, the selection and the open tabs aren't kept. If the whole browser is killed, and not just the tab, it may not have written the last minute's saves to disk.
- If you dismiss the notice of another tab's winter, it comes back at the next save that's skipped. It also goes by itself once a save is allowed again. A browser has no lock on its storage, so two tabs that save within a few milliseconds can miss each other, and the one that loses gets the notice at its next save.
- A winter that can't be read is replaced as soon as the first winter opens.
- Urgamal's parts aren't capped, though the drives at Yaruu and Aldarkhaan hold only eight at first, and the rest ride back to town. The owner tried eight a trip over 20 winters: Urgamal's average wait rose from 254 hours to 265, and the other schools gained nothing.
- The town isn't told when a part is erased to fit a request, which happens about once a winter. So a part for Urgamal that's erased only goes again when "Send again after" runs out, and with the usual 12 days its book can be two weeks late or more.
- A rush counts for nothing once a part has left town, so a rushed book's part can be erased before others to fit a request.
- The journal shows just its last 40 entries, and doesn't tell of the spare copies that vehicles erase.
- The tables and spring's totals show the truth under both lenses, so that the two can be compared.

## The code

All of it is in site/src. The rules have no vars or views: `network`, `drive` and `shelf` keep the promises above, `dispatcher` and `timetable` plan loads, `meeting` runs a stop, `winter` plays each hour, `schedule` runs the lines through the forecast snow, `due` and `lessons` work out the due times and verdicts that `outlook` gathers, and `sight` says what each lens may show. `game` has the coordinator's moves, and `kept` turns them into text and back. `console` has the page's state, saves it, and keeps the winter private, so a view has to ask for the truth by name. `app` lays out the views. proofs/found has the prover's saved searches, and saved/ records the types that the browser keeps.

The page uses Stet's look, icons, data_table, sortable, zoomable, dialog, tabs, toasts, tooltips and shortcuts. It leaves out panes, because the map keeps its shape and the side panel goes under it on a phone. It keeps the winter with plain `Storage` and not a slot, since a slot follows other tabs. It leaves out combobox and menus, because each choice is a short, fixed list that suits a plain select.
