fn manifest_of(first_size: Int, count: Int) -> Manifest {
  pieces = List.filled_by(count, i => Piece { size: first_size + i, digest: [0; 32] })
  Manifest { files: [manifest.File { name: "demo", pieces }] }
}

const start = Moment.epoch()

fn with_ann() -> Submissions {
  var submissions = Submissions()
  submissions.enroll("ann", start + 1h)
  submissions
}

test "a list is timely up to the deadline, but not at it" {
  var submissions = with_ann()
  expect submissions.register("ann", manifest_of(1, 1), start + 1h - 1ms) == 1
  expect submissions.register("ann", manifest_of(2, 1), start + 1h) is none
}

test "a team may register 100 entries" {
  var submissions = with_ann()
  for n in 1..=100 {
    expect submissions.register("ann", manifest_of(n, 1), start) == n
  }

  expect submissions.register("ann", manifest_of(101, 1), start) fails Rejection.quota
}

test "a team may list 20,000 different pieces" {
  var submissions = with_ann()
  for n in 1..=10 {
    expect submissions.register("ann", manifest_of(n * 2_000, 2_000), start) == n
  }

  expect submissions.register("ann", manifest_of(2_000, 5), start) == 11
  expect submissions.register("ann", manifest_of(1, 1), start) fails Rejection.quota
}
