// Small views that several panels use.
import ./cargo { Cargo, Request }
import ./console
import ./dispatcher { Plan }
import ./drive { Drive }
import ./knowledge { Knowledge }
import ./province { Place }
import ./wording

pub view BookTitle(request: Request) {
  <span class="book subject-{request.book.subject.name}">{request.book.title}</span>
}

// Each file takes up its share of the drive's length.
pub view DriveGauge(drive: Drive) {
  <span class="gauge" role="img" aria-label="{drive.used()} of {drive.capacity} MB used">
    for i, file in drive.files key i {
      <i
        class="subject-{file.errand().book.subject.name}"
        class.request={file is :request(_)}
        style.width="{100.0 * F64(file.megabytes()) / F64(drive.capacity)}%"
        data-tip="{wording.file_name(file)}: {file.errand().book.title}, for {file.errand().school.label}"
      ></i>
    }
  </span>
}

pub view UnseenGauge() { <span class="gauge unseen"></span> }

pub view Manifest(plan: Plan) {
  <ul class="manifest">
    for i, batch in wording.batches(plan) key i {
      <li>
        <BookParts request={batch.request} count={batch.count}/>
        if wording.why(batch.reason) is some(why) { <p class="why">{why}</p> }
      </li>
    }
  </ul>

  leftovers = wording.leftovers(plan)

  if leftovers != "" { <p class="leftovers">{leftovers}</p> }
}

pub view BroughtBack(parts: Map<Cargo, Place>) {
  for school, books in wording.returns(parts) {
    <p class="brought-back">"Brought back, since {school.label} had no room:"</p>
    <ul class="manifest">
      for request, count in books {
        <li><BookParts request={request} count={count}/></li>
      }
    </ul>
  }
}

view BookParts(request: Request, count: Int) {
  <BookTitle request={request}/>
  <small>" {count} of {request.book.parts} → {request.school.label}"</small>
}

// A solid pip is a part with a receipt in town, and a striped one has arrived without her knowing.
pub view PartPips(request: Request, seen: Knowledge) {
  <span
    class="pips subject-{request.book.subject.name}"
    role="img"
    aria-label="{seen.parts_arrived(request)} of {request.book.parts} parts arrived"
  >
    for i, part in request.parts() key i {
      <i
        class.arrived={seen.has_arrived(part)}
        class.confirmed={console.known.has_arrived(part)}
      ></i>
    }
  </span>
}

// It's empty unless the town has heard of a lesson for this book.
pub view LessonVerdict(request: Request) {
  if console.outlook.verdicts.get(request) is some(said) {
    <b class="verdict verdict-{said.name}">{said.label}</b>
  }
}

// She can only rush a request that she has heard of, and believes to be open.
pub view RushButton(request: Request) {
  if console.known.is_awaited(request) {
    <button
      class="small rush"
      aria-label="Rush {request.book.title} to {request.school.label}"
      aria-pressed={console.policy.is_rushed(request)}
      on.click={console.toggle_rush(request)}
    >
      "Rush"
    </button>
  }
}
