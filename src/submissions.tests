import ./schedule { max_quota }

fn manifest_of(first_size: Int, count: Int) -> Manifest {
  pieces = List.filled_by(count, i => Piece { size: first_size + i, digest: [0; 32] })
  Manifest { files: [manifest.File { name: "demo", pieces }] }
}

const start = Moment.epoch()

fn with_ann() -> Submissions {
  var submissions = Submissions()
  submissions.enroll("ann", start + 1h)
  submissions
}

test "a list is timely up to the deadline, but not at it" {
  var submissions = with_ann()
  expect submissions.register("ann", manifest_of(1, 1), start + 1h - 1ms, max_quota) == 1
  expect submissions.register("ann", manifest_of(2, 1), start + 1h, max_quota) is none
}

test "a team may register 100 entries" {
  var submissions = with_ann()
  for n in 1..=100 {
    expect submissions.register("ann", manifest_of(n, 1), start, max_quota) == n
  }

  expect submissions.register("ann", manifest_of(101, 1), start, max_quota) fails Rejection.quota
}

test "a team may list 20,000 different pieces" {
  var submissions = with_ann()
  for n in 1..=10 {
    expect submissions.register("ann", manifest_of(n * 2_000, 2_000), start, max_quota) == n
  }

  expect submissions.register("ann", manifest_of(2_000, 5), start, max_quota) == 11
  expect submissions.register("ann", manifest_of(1, 1), start, max_quota) fails Rejection.quota
}

// Returns the rule that an edit breaks, starting from an entry that has one of its two pieces.
fn rule_broken_by(make_edit: fn(edit Submissions)) -> Text {
  var before = with_ann()
  _ = before.register("ann", manifest_of(1, 2), start, max_quota)
  before.pieces.put(("ann", Piece { size: 1, digest: [0; 32] }), :stored)

  var after = copy before, tx = saved_state.fake_tx("", start)
  make_edit(edit after)
  after.guard_rules(before, edit tx)
  if tx.broken_rule is some(rule) { "{rule.text()}" } else { "none" }
}

test "the rules refuse changes that no command makes" {
  expect rule_broken_by(_ => {}) == "none"
  expect rule_broken_by(it => it.manifests.put(("ann", 1), manifest_of(5, 1)))
    .contains("list never")
  expect rule_broken_by(it => it.pieces.clear()).contains("stays stored")

  unlisted = Piece { size: 9, digest: [0; 32] }
  expect rule_broken_by(it => it.pieces.put(("ann", unlisted), :stored)).contains("already listed")
  expect rule_broken_by(it => {
    _ = it.histories.update("ann", history => {
      for _ in 0..2 { history.count_arrival(1, start) }
    })
  }).contains("complete only if")
}

test "a rival that has used up its quotas takes nothing from a team's" {
  var submissions = with_ann()
  rival: TeamName = each("an", "ann-2")
  submissions.enroll(rival, start + 1h)
  for team in [rival, "ann"] {
    for n in 1..=100 {
      expect submissions.register(team, manifest_of(n * 200, 200), start, max_quota) == n
    }
  }
}
