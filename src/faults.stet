// The route that shows a pattern's faults, without publishing it.
import json { Json }
import server/db
import server/http
import server/verbs { Verbs }
import ./access { Login, Viewer }
import ./checks { Findings }
import ./crease_rows
import ./fault_views { FaultView, describe, describes }
import ./geometry { is_drawing }

pub fn add_routes(edit router: http.Router<Login>) {
  router.with(checks.route_options, group => group.read("GET /patterns/:id/faults", show_faults))
}

data FaultReport is Json { version: Int, faults: List<FaultView> }

fn show_faults(viewer: Viewer, request: http.Request) -> FaultReport {
  claim if succeeds {
    any report_of(findings) returned report {
      identical(result, report)
        and any crease_rows.load_current(_, _) returned stored { findings.checked == stored }
    }
  }

  findings = checks.examine_in_turn(
    request,
    viewer.name,
    count: tx => viewer.count_creases(edit tx),
    load: tx => crease_rows.load_current(edit tx, viewer),
  )

  // As with publishing, a caller who lost their access during the check gets no answer.
  _ = db.snapshot(tx => viewer.admit_again(edit tx))
  report_of(findings)
}

fn report_of(findings: Findings) -> FaultReport {
  claim result.version == findings.checked.pattern.version
  claim result.faults.size == findings.faults.size
  claim if is_drawing(findings.checked.creases) {
    every i in 0..result.faults.size { describes(result.faults[i], findings.faults[i]) }
  }

  FaultReport { version: findings.checked.pattern.version, faults: findings.faults.map(describe) }
}
