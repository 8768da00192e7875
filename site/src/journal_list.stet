import icons { Icon }
import ./calendar { date_and_time }
import ./console
import ./journal { Event }
import ./pieces { BroughtBack, Manifest }
import ./province { town }
import ./wording

const most_entries = 40

pub view JournalList() {
  live seen = console.entries()

  <ol class="journal" aria-label="Latest events">
    for entry in @seen[max(@seen.size - most_entries, 0)..].reversed() {
      <li>
        <EventIcon event={entry.event}/>
        <div>
          <p class="when">
            {date_and_time(entry.hour)}
            if entry.place != town { <em>" · out of your sight"</em> }
          </p>
          <p class="headline">{wording.headline(entry)}</p>
          if entry.event is :loaded(_, plan) { <Manifest plan={plan}/> }
          if entry.event is :came_home(_, _, parts) { <BroughtBack parts={parts}/> }
        </div>
      </li>
    }
  </ol>
}

view EventIcon(event: Event) {
  match event {
    :loaded(_, _) => <span class="mark sent"><Icon name={icons.bus}/></span>
    :came_home(_, _, _) => <span class="mark sent"><Icon name={icons.mail}/></span>
    :became_readable(_) => <span class="mark readable"><Icon name={icons.book_open}/></span>
    :cleared(_) | :made_room(_) => <span class="mark"><Icon name={icons.eraser}/></span>
    else => <span class="mark snow"><Icon name={icons.snowflake}/></span>
  }
}
