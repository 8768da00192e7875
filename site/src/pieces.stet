// Small views that several panels use.
import ./cargo { Request }
import ./dispatcher { Plan }
import ./drive { Drive }
import ./wording

pub view BookTitle(request: Request) {
  <span class="book subject-{request.book.subject.name}">{request.book.title}</span>
}

// Each file takes up its share of the drive's length.
pub view DriveGauge(drive: Drive) {
  <span class="gauge" role="img" aria-label="{drive.used()} of {drive.capacity} MB used">
    for i, file in drive.files key i {
      <i
        class="subject-{file.errand().book.subject.name}"
        class.request={file is :request(_)}
        style.width="{100.0 * F64(file.megabytes()) / F64(drive.capacity)}%"
        data-tip="{wording.file_name(file)}: {file.errand().book.title}, for {file.errand().school.label}"
      ></i>
    }
  </span>
}

pub view UnseenGauge() { <span class="gauge unseen"></span> }

pub view Manifest(plan: Plan) {
  <ul class="manifest">
    for i, batch in wording.batches(plan) key i {
      <li>
        <BookTitle request={batch.request}/>
        <small>" {batch.count} of {batch.request.book.parts} → {batch.request.school.label}"</small>
        if wording.why(batch.reason) is some(why) { <p class="why">{why}</p> }
      </li>
    }
  </ul>

  leftovers = wording.leftovers(plan)

  if leftovers != "" { <p class="leftovers">{leftovers}</p> }
}
