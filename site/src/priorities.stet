import extra/sortable { Sortable }
import ./calendar { in_plain_days }
import ./catalog { Subject }
import ./console
import ./policy { Copies, days_per_rank, hours_saved_slider, patience_slider }

pub view Priorities() {
  <div class="priorities">
    <SubjectOrder/>
    <LessonsFirst/>
    <SecondCopies/>
    <p class="hint">"Changes apply to the next load. Nothing can reach a vehicle that has left."</p>
  </div>
}

view SubjectOrder() {
  fn reorder(move: sortable.Move<Subject>) {
    var subjects = console.policy.subjects
    move.apply(edit subjects, subject => subject)
    console.make(:reorder(subjects))
  }

  <section>
    <h2>"What goes first"</h2>
    <p class="hint">
      "Drag to reorder. Each step up is worth {days_per_rank} days of waiting, so an old request still gets its turn."
    </p>
    <Sortable
      items={console.policy.subjects}
      id={subject => subject}
      name={subject => subject.label}
      label="Subjects"
      on.move={reorder(value)}
    >
      view row(subject) {
        <span class="subject subject-{subject.name}">
          <b>{subject.label}</b>
        </span>
      }
    </Sortable>
  </section>
}

view LessonsFirst() {
  <section>
    <label class="switch">
      <input
        type="checkbox"
        role="switch"
        checked={console.policy.are_lessons_first}
        on.change={console.make(:set_lessons_first(checked))}
      />
      "Lessons first"
    </label>
    <p class="hint">
      "Books whose lessons haven't begun go right after rushed books, earliest lesson first."
    </p>
  </section>
}

view SecondCopies() {
  <section>
    <h2>"A second copy by another road"</h2>
    <div class="segmented" role="group" aria-label="Second copies">
      for copies in Copies.all {
        <button
          aria-pressed={console.policy.copies == copies}
          on.click={console.make(:set_copies(copies))}
        >
          {copies.label}
        </button>
      }
    </div>
    <label>
      <span>
        "Worthwhile if it should save " <b>{in_plain_days(console.policy.least_hours_saved)}</b>
      </span>
      <input
        id="worthwhile"
        type="range"
        min={hours_saved_slider.low}
        max={hours_saved_slider.high}
        step={hours_saved_slider.step}
        disabled={console.policy.copies != :worthwhile}
        value={console.policy.least_hours_saved}
        on.input={console.make(:set_least_hours_saved(value))}
      />
    </label>
    <label>
      <span>
        "Send again after " <b>"{console.policy.patience_days} days"</b> " with no receipt"
      </span>
      <input
        id="patience"
        type="range"
        min={patience_slider.low}
        max={patience_slider.high}
        step={patience_slider.step}
        value={console.policy.patience_days}
        on.input={console.make(:set_patience_days(value))}
      />
    </label>
  </section>
}
