// The notices whose members were told something that's no longer true. A member only gets one mail
// for each maintenance, so operators contact these themselves.
import error
import format { Flat }
import json { Json }
import tasks
import server/db { Page, PageRequest, Tx }
import server/http
import server/verbs { Verbs }
import ./access { Operator }
import ./audience
import ./fields { Paging }
import ./impact { Impact, Network }
import ./maintenances
import ./notices { Notice }
import ./overlap { Work }

pub fn add_routes(edit router: http.Router<Text>) {
  router.query("GET /notices/outdated", list_outdated)
}

type ImpactNow = loses_service | loses_redundancy | unaffected

data Outdated is Json { notice: Flat<Notice>, impact_now: ImpactNow }

table impact_now_of(judged: Impact?) -> ImpactNow {
  some(:loses_service)    => :loses_service
  some(:loses_redundancy) => :loses_redundancy
  none                    => :unaffected
}

// SQL can't tell which are outdated, so this reads on until it has more than a page of them.
fn list_outdated(_: Operator, edit tx: Tx, paging: Paging) -> Page<Outdated> {
  wanted = paging.page()
  var found = Map<Int, ImpactNow>(), after = copy wanted.after
  while found.size <= wanted.limit {
    request = PageRequest { after, limit: audience.batch_size }
    batch = tx.page<Notice>(notices.mailed_and_not_ended(), "id", request)
    add_outdated(edit tx, batch.items, edit found)
    after = batch.next else break
  }

  // The library cuts the page, so that `next` is like any other list's.
  rows = notices.mailed_and_not_ended().where("id = any({found.keys()})")
  page = tx.page<Notice>(rows, "id", wanted)
  Page {
    items: page.items.map(notice => Outdated {
      notice: Flat(notice),
      impact_now: found.get(notice.id) else panic("only those that were found are read"),
    }),
    next: page.next,
  }
}

// Adds each of these that's outdated, by its id. No filter is applied, since a member who has left
// it still has its mail.
fn add_outdated(edit tx: Tx, mailed: [Notice], edit found: Map<Int, ImpactNow>) {
  networks = audience.networks_of(edit tx, mailed.map(notice => notice.member_id))
  for maintenance_id, its_notices in mailed.group_by(notice => notice.maintenance_id) {
    maintenance = maintenances.find(edit tx, maintenance_id)
    if maintenance.cancelled {
      for notice in its_notices { found[notice.id] = :unaffected }
      continue
    }

    own = maintenance.work()
    others = maintenances.overlapping(edit tx, own)
    for notice in its_notices {
      // With thousands of overlaps, a batch is too much to compute without a pause.
      if not tasks.yield_now() { fail error.unavailable("the request was stopped") }

      judged = impact_on(own, others, networks, notice.member_id)
      if judged != some(notice.impact) { found[notice.id] = impact_now_of(judged) }
    }
  }
}

fn impact_on(own: Work, others: [Work], networks: Map<Int, Network>, member_id: Int) -> Impact? {
  overlap.judge(own, others, try networks.get(member_id))?.damage.impact
}
