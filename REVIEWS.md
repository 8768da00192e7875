# Reviews

## 9 January 2027, of 734de2c

One bug, and five gaps for the owner to decide on. Unless an example says otherwise, it begins with a first visit, paused at 1 Dec 09:00.

### Bug: asking twice for a book that's waiting for room moves its lesson, and shortens its wait

1. Give Yaruu 32 MB. At Urgamal, ask for the first book in the list, ten times.
2. Press "Next day" four times. On 5 Dec, at Yaruu, ask for the first book in the list 18 times. It says "Drive: 32 of 32 MB".
3. Ask for the next one, "Everyday Korean". The notice says that it will be written when there's room.
4. Press "Next day". The book is still chosen in the form, and "Ask for it" is still offered. Press it again.
5. Go on to 12 Dec, and look for the book in "Every request".

**The right answer** is what it says if the second press is left out: asked 5 Dec, lesson on 12 Dec, "Missed", "Truth: missed" and "7.0 days so far". README.md says of a request that waits for room, "Its wait and any lesson still count from when it was asked for."

**The page says** asked 6 Dec, lesson on 13 Dec, "At risk" and "6.0 days so far". The first asking is gone, and nothing says so. A second press is easy to make, since a waiting request isn't listed in "Every request" and the form looks as if the first press did nothing. Seen in Chromium.

### For the owner to decide

README.md gives the rule behind each of these, so I haven't counted them as bugs.

1. **An old tab can replace a longer winter, with no warning.** Leave one tab paused on 1 Dec. Play 20 days in a second, and close it. In the first, press only "As you know it". The next visit opens on 1 Dec, and the 20 days can't be got back. Should a tab ask before it saves over another's winter?
2. **A saved winter that can't be read is overwritten at once.** With the last character of a five-day save cut off, a reload replaced it with an empty first winter. A later change to the rules could make a good save unreadable too. Should the old text be kept?
3. **"On course" means due "even with snow", but leaves out snow that's forecast for the road out of town.** Store `{"history":{"setup":{"seed":1,"severity":"hard","drives":"medium"},"moves":[{"wait":1872}]},"lens":"truth"}` as `winter` in local storage, and reload. On 17 Feb, "My Native Land" to Aldarkhaan is "Due 18 Feb, 18:00" and "On course", with no later time for snow, though the radio has a warning for that road. That storm cancels the West bus of the 18th, and the book misses its lesson on the 21st. Should "with snow" allow for a canceled trip?
4. **A coordinator in "What if?" can get a smaller drive more than a week after she does.** On 1 Feb, give the Otgon bus 32 MB: "Always a second copy" keeps 112 MB for 198 more hours. The ticket says the same hour. Some coordinator was late for 68 of the 1,475 smaller sizes that could be chosen at 09:00 on the first 85 days. The table's hint gives the rule, but not who was late or for how long.
5. **A part that's erased to fit a request holds up its book, since the town isn't told.** This happens in the ticket's case 2, where the North mail has 192 MB. A part of "The Epic of Jangar" for Urgamal is erased at Yaruu on 5 Jan. Five of its seven parts arrive on 6 Jan and one on 13 Jan, but the last only comes on 18 Jan.

### What I tried, and found nothing wrong with

- 40 winters of random moves, over all weathers and drives, with most changes of size to 32 MB, floods of requests, wiped drives and blizzards. No drive was overfilled, no request was lost or written twice, no final verdict changed or was false, and nothing panicked. Each winter was read back the same, and every book got through when it was played on past spring.
- Three more such winters in Chromium, in case the page broke a proved rule. Every drive's size and use, spring's totals and the rivals' lessons agreed with the rules run outside the page, and the totals were the same after a reload.
- Each of the four sizes at each of the 14 drives, through the first winter.
- The button for lessons at risk at 1280 by 800, sorting "Every request" both ways by six columns, and the keys while a dialog or the list of books has the focus.
- Three slips in a copy of the code, together: the rivals aren't told of her changes, her priorities never reach the loads, and a load uses only 32 MB of its drive. All 159 claims were still proved, so README.md now calls those parts only tested.

## 9 January 2027, a second review, of cf452c8

One new bug, and four more gaps for the owner. The code is the same as at the review above, so all that it found still stands. Each example was seen in Chromium, and begins with a first visit, paused at 1 Dec 09:00, unless it says otherwise.

### Bug: a book for Urgamal is "On course" by a Dune mail trip that can't happen

1. Press "Next day" twice, to 3 Dec. The Dune mail is at home in Aldarkhaan, and leaves on 4 Dec at 06:00.
2. Click the road Aldarkhaan – Urgamal, and send a blizzard.
3. Find "My Native Land" to Urgamal in the town's queue. Its lesson is on 7 Dec.

**The right answer** is "Due 4 Dec, 17:00, or 8 Dec, 17:00 with snow", "At risk", and "1 lesson at risk" above the map. README.md says "Snow on a trip's first road cancels it", so with the snow that the radio warns of, the Dune mail next leaves on 8 Dec. And "On course" means that "the book is due by then, even with snow".

**The page says** "Due 4 Dec, 17:00, or 6 Dec, 20:00 with snow" and "On course", under both lenses, and has no button for lessons at risk. No trip could bring the book on 6 Dec, with snow or without. The journal has "Dune mail canceled" on 4 Dec, the book stays "On course" until its lesson begins, and it comes on 8 Dec at 17:00.

This isn't gap 3 above, where no time is given for snow on the road out of town. Here one is given, and it's wrong.

### For the owner to decide

1. **"With snow" doesn't allow for a trip that's missed because the vehicle is snowed in on the one before.** On 9 Jan, send a blizzard to Ider – Tosontsengel, ahead of the Ider bus. "Picture Dictionary" to Ider, with one part waiting for that bus's next trip, is "Due 12 Jan, 12:00" and "On course", with no later time for snow. The blizzard shuts the pass for a week, the trips of the 12th and 15th are canceled, and the lesson on the 14th is missed. It happens with no meddling too: in the save from gap 3 above, "Olympiad Problems" to Urgamal is "On course" for 21 Feb and due "20 Feb, 01:00 with snow", but the Dune mail misses that trip and it comes on the 22nd. Should "with snow" allow for missed trips?
2. **Rushing counts for nothing once a part has left town, and can make its book a week later.** Give the Dune mail 32 MB. On 2 Jan, rush "The Epic of Jangar" to Urgamal. On 13 Jan one of its parts is erased at Yaruu to fit a request, while three parts of a book that isn't rushed stay on that drive. It's readable on 25 Jan, and without the rush on 18 Jan. Should a rushed part be the last to be erased?
3. **The journal shows only its last 40 entries, and neither the page nor README.md says so.** On 31 Dec it ends at 24 Dec. At 16×, an entry is gone for good in about three seconds, and nothing else tells of a part that was erased. Should she be able to read further back?
4. **Details keeps its scroll position when she chooses something else.** At 1280 by 800, press "1 lesson at risk", and then click Yaruu. The school's name and the age of its news are out of sight above. Should it go back to the top?

### What I tried, and found nothing wrong with

- Whether the page ever draws something stale. After each of 40 runs of random use in Chromium, with rushes, sizes, wiped drives, blizzards and new winters, it was the same as after a reload.
- Searching "Every request" by school, stage and title, the counts in its filters, and P, V and N typed in its search box. Sorting "School by school" and "What if?" by each column.
- The button for lessons at risk in nine windows, from 320 by 568 to 1920 by 1080. Dark mode, a click on the zoomed map, dragging a subject while the clock runs, and a double click on "Rush".
- The keys with nothing focused, after the focused button is disabled, and in spring. A browser that forbids storage. A save of 2,151 single hours, which opened in under half a second with the ticket's totals.
- Outside the page, rushing each awaited book on each of the first 85 days, with the drives left alone. None of the 1,073 rushes made its book later.
- Outside the page, 72 dzuds, with each setting for second copies, each size of drive, and "Send again after" at 3 and at 30 days. Nothing panicked, and every book got through when they were played on past spring.
