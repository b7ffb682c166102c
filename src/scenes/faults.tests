// Asking for a pattern's faults. The checks themselves are tested in src/folding.tests.
import ../drawings { line }
import ../geometry { Crease }
import ../main { with_server }
import ./helpers {
  Studio, approve, design, faults_of, member, publish, race, request_changes, studio, waterbomb,
  with_a_published_pattern,
}

with main

const all_valleys: List<Crease> = waterbomb.map(crease => Crease { ..crease, fold: :valley })
const no_faults: Str = `{"version":1,"faults":[]}`

const all_valleys_faults: Str =
  `{"version":2,"faults":[{"vertex":{"x":50,"y":50},"check":"maekawa","mountains":0,"valleys":6}]}`

test "whoever may see a draft sees the faults that publishing would name, and changes nothing" {
  with_server(() => {
    Studio { path, ann, bo, cy, di } = studio()
    _ = approve(cy, path)
    for reader in [ann, bo] { expect faults_of(reader, path).body == no_faults }
    expect ann.get(path).text_at("status") == "draft"

    _ = ann.put(path, design("Base", all_valleys))
    for reader in [ann, bo] { expect faults_of(reader, path).body == all_valleys_faults }
    expect faults_of(di, path).status() == 404

    expect request_changes(bo, path, 2).status() == 204
    refusal = publish(ann, path)
    expect refusal.status() == 422 and refusal.text_at("code") == "folding_check_failed"
    expect refusal.json_at("faults") == faults_of(bo, path).json_at("faults")
  })
}

test "every member sees that a published pattern has no faults" {
  with_a_published_pattern(() => {
    report = faults_of(member("di"), "/patterns/1")
    expect report.status() == 200 and report.body == no_faults
  })
}

test "the sheet's edge isn't checked, a vertex has one fault, and a blank sheet has none" {
  with_server(() => {
    Studio { path, ann, bo, .. } = studio()
    edges: List<Crease> = [
      line(:mountain, 0, 0, 100, 0),
      line(:mountain, 100, 0, 100, 100),
      line(:mountain, 100, 100, 0, 100),
      line(:mountain, 0, 100, 0, 0),
    ]
    expect ann.put(path, design("Framed", waterbomb + edges)).status() == 200
    expect faults_of(ann, path).body == `{"version":2,"faults":[]}`

    fails_both = [line(:mountain, 50, 50, 100, 50), line(:valley, 50, 50, 50, 100)]
    _ = ann.put(path, design("Corner", fails_both))
    expect faults_of(ann, path).body
      == `{"version":3,"faults":[{"vertex":{"x":50,"y":50},"check":"maekawa","mountains":1,"valleys":1}]}`

    _ = (ann.put(path, design("Blank", [])), approve(bo, path, 4))
    expect publish(ann, path).status() == 200
  })
}

test "when a check races an edit, its faults are those of the version that it names" {
  with_server(() => {
    Studio { path, ann, bo, .. } = studio()
    replies = race(() => faults_of(bo, path), () => ann.put(path, design("Base", all_valleys)))

    expect replies[0].body == no_faults or replies[0].body == all_valleys_faults
  })
}
