# Reviews

## 9 January 2027, of 734de2c

One bug, and five gaps for the owner to decide on. Unless an example says otherwise, it begins with a first visit, paused at 1 Dec 09:00.

### Bug: asking twice for a book that's waiting for room moves its lesson, and shortens its wait

1. Give Yaruu 32 MB. At Urgamal, ask for the first book in the list, ten times.
2. Press "Next day" four times. On 5 Dec, at Yaruu, ask for the first book in the list 18 times. It says "Drive: 32 of 32 MB".
3. Ask for the next one, "Everyday Korean". The notice says that it will be written when there's room.
4. Press "Next day". The book is still chosen in the form, and "Ask for it" is still offered. Press it again.
5. Go on to 12 Dec, and look for the book in "Every request".

**The right answer** is what it says if the second press is left out: asked 5 Dec, lesson on 12 Dec, "Missed", "Truth: missed" and "7.0 days so far". README.md says of a request that waits for room, "Its wait and any lesson still count from when it was asked for."

**The page says** asked 6 Dec, lesson on 13 Dec, "At risk" and "6.0 days so far". The first asking is gone, and nothing says so. A second press is easy to make, since a waiting request isn't listed in "Every request" and the form looks as if the first press did nothing. Seen in Chromium.

### For the owner to decide

README.md gives the rule behind each of these, so I haven't counted them as bugs.

1. **An old tab can replace a longer winter, with no warning.** Leave one tab paused on 1 Dec. Play 20 days in a second, and close it. In the first, press only "As you know it". The next visit opens on 1 Dec, and the 20 days can't be got back. Should a tab ask before it saves over another's winter?
2. **A saved winter that can't be read is overwritten at once.** With the last character of a five-day save cut off, a reload replaced it with an empty first winter. A later change to the rules could make a good save unreadable too. Should the old text be kept?
3. **"On course" means due "even with snow", but leaves out snow that's forecast for the road out of town.** Store `{"history":{"setup":{"seed":1,"severity":"hard","drives":"medium"},"moves":[{"wait":1872}]},"lens":"truth"}` as `winter` in local storage, and reload. On 17 Feb, "My Native Land" to Aldarkhaan is "Due 18 Feb, 18:00" and "On course", with no later time for snow, though the radio has a warning for that road. That storm cancels the West bus of the 18th, and the book misses its lesson on the 21st. Should "with snow" allow for a canceled trip?
4. **A coordinator in "What if?" can get a smaller drive more than a week after she does.** On 1 Feb, give the Otgon bus 32 MB: "Always a second copy" keeps 112 MB for 198 more hours. The ticket says the same hour. Some coordinator was late for 68 of the 1,475 smaller sizes that could be chosen at 09:00 on the first 85 days. The table's hint gives the rule, but not who was late or for how long.
5. **A part that's erased to fit a request holds up its book, since the town isn't told.** This happens in the ticket's case 2, where the North mail has 192 MB. A part of "The Epic of Jangar" for Urgamal is erased at Yaruu on 5 Jan. Five of its seven parts arrive on 6 Jan and one on 13 Jan, but the last only comes on 18 Jan.

### What I tried, and found nothing wrong with

- 40 winters of random moves, over all weathers and drives, with most changes of size to 32 MB, floods of requests, wiped drives and blizzards. No drive was overfilled, no request was lost or written twice, no final verdict changed or was false, and nothing panicked. Each winter was read back the same, and every book got through when it was played on past spring.
- Three more such winters in Chromium, in case the page broke a proved rule. Every drive's size and use, spring's totals and the rivals' lessons agreed with the rules run outside the page, and the totals were the same after a reload.
- Each of the four sizes at each of the 14 drives, through the first winter.
- The button for lessons at risk at 1280 by 800, sorting "Every request" both ways by six columns, and the keys while a dialog or the list of books has the focus.
- Three slips in a copy of the code, together: the rivals aren't told of her changes, her priorities never reach the loads, and a load uses only 32 MB of its drive. All 159 claims were still proved, so README.md now calls those parts only tested.
