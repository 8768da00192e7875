// Controls that make things happen far from town. The coordinator couldn't do that, so they're only
// offered while the page shows the truth.
import icons { Icon }
import widgets/toasts
import ./catalog { Book }
import ./console { Selection }
import ./mischief { sizes_to_try }
import ./network { Carrier }
import ./province { Place, Road, town }

pub view Meddling(selection: Selection) {
  if console.lens == :truth and not console.is_over and selection != :carrier(:library(town)) {
    <section>
      <h3>"Try it out"</h3>
      match selection {
        :road(road) => <Blizzard road={road}/>
        :carrier(carrier) => {
          if carrier is :library(school) { <AskForBook school={school}/> }
          <Resize carrier={carrier}/>
          <Wipe carrier={carrier}/>
        }
      }
    </section>
  }
}

view Blizzard(road: Road) {
  <button disabled={console.condition(road) == :shut} on.click={console.meddle(:blizzard(road))}>
    <Icon name={icons.snowflake}/>"Send a blizzard"
  </button>
}

view AskForBook(school: Place) {
  var chosen = ""
  live unasked = Book.all.filter(book => not console.has_asked(school, book))

  // The pupils may ask for the chosen book themselves while the form is open.
  live wanted = @unasked.first_where(book => book.name == @chosen)

  fn ask() {
    book = @wanted else return
    console.meddle(:wish(school, book))
    @chosen = ""
    if console.is_waiting_for_room(school, book) {
      toasts.show("The drive is full of requests. This one will be written when there's room.")
    }
  }

  <form on.submit={ask()}>
    <select
      aria-label="Book to ask for"
      value={if @wanted is none { "" } else { @chosen }}
      on.change={@chosen = value}
    >
      <option value="">
        if @unasked.is_empty() { "Every book has been asked for" } else { "Choose a book…" }
      </option>
      for book in @unasked {
        <option value={book.name}>"{book.title} ({book.parts} parts)"</option>
      }
    </select>
    <button disabled={@wanted is none}>"Ask for it"</button>
  </form>
}

view Resize(carrier: Carrier) {
  if console.drive(carrier) is some(drive) {
    <label>
      "Drive size"
      <select value={drive.capacity} on.change={console.meddle(:resize(carrier, value))}>
        for megabytes in sizes_to_try {
          fits = drive.would_fit_on(megabytes)
          <option value={megabytes} disabled={not fits}>
            if fits { "{megabytes} MB" } else { "{megabytes} MB, too small for its files" }
          </option>
        }
      </select>
    </label>
  }
}

view Wipe(carrier: Carrier) {
  live file_count = console.drive(carrier)?.files.size else 0

  fn wipe() {
    before = @file_count
    console.meddle(:wipe(carrier))
    var message = "Erased {(before - @file_count).with_noun("file", "files")}."
    if @file_count > 0 {
      message += " Kept {@file_count.with_noun("request", "requests")} that may have no other copy."
    }

    toasts.show(message)
  }

  <button disabled={@file_count == 0} on.click={wipe()}>
    <Icon name={icons.eraser}/>"Erase all that can be erased"
  </button>
}
