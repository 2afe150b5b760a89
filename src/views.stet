// What clients are shown of a pan.
import format
import json { Json }
import ./job_list { Progress }
import ./pan { Pan }
import ./stock { Correction, Tally }

pub data PanSummary {
  id: Text,
  dish: Text,
  station: Text,
  available: Int,
  expired: Int,
  cooking: Int,
  empties_at: Moment?,
  planned_portions: Int?,
  stopped: Bool,
}

pub PanSummary is Json { writes_null = true }

pub fn pan_summary(id: Str, pan: Pan) -> PanSummary {
  claim result.available == stock.in_time(pan.stock.batches, pan.now)

  PanSummary {
    id,
    dish: pan.dish.name,
    station: pan.dish.station,
    available: pan.stock.available(pan.now),
    expired: pan.stock.expired(pan.now),
    cooking: pan.cooking(),
    empties_at: pan.empties_at(),
    planned_portions: pan.planned_portions(),
    stopped: pan.is_stopped,
  }
}

pub data JobView {
  pan: Text,
  number: Int,
  dish: Text,
  portions: Int,
  status: Text,
  ordered_at: Moment,
  cook: Text?,
  due_at: Moment?,
  overdue: Bool,
}

pub JobView is Json { writes_null = true }

table status_of(progress: Progress) -> Str {
  :open        => "open"
  :withdrawn   => "withdrawn"
  :cooking(_)  => "cooking"
  :done(_)     => "done"
  :released(_) => "released"
}

pub fn job_view(pan_id: Str, pan: Pan, number: Int) -> JobView {
  job = pan.jobs.all[number - 1]
  JobView {
    pan: pan_id,
    number,
    dish: pan.dish.name,
    portions: job.portions,
    status: status_of(job.progress),
    ordered_at: job.ordered_at,
    cook: job.start()?.cook,
    due_at: pan.due_at(job),
    overdue: job.is_overdue(pan.dish.cook_time(), pan.now),
  }
}

pub data BatchView { number: Int, ready_at: Moment, expires_at: Moment, tally: Tally }

pub data PanView {
  summary: format.Flat<PanSummary>,
  batches: List<BatchView>,
  jobs: List<JobView>,
  corrections: List<Correction>,
}

pub PanView is Json

pub fn pan_view(id: Str, pan: Pan) -> PanView {
  claim result.summary.value.available == stock.in_time(pan.stock.batches, pan.now)

  var batches = List<BatchView>()
  for at, batch in pan.stock.batches {
    batches.push(BatchView {
      number: at + 1,
      ready_at: batch.ready_at,
      expires_at: batch.expires_at,
      tally: batch.tally,
    })
  }

  PanView {
    summary: format.Flat { value: pan_summary(id, pan) },
    batches,
    jobs: List.filled_by(pan.jobs.all.size, at => job_view(id, pan, at + 1)),
    corrections: pan.stock.corrections,
  }
}
