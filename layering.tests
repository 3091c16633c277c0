fn plain(after: [Size]) -> Step { Step { defers: false, after } }

fn deferring(after: [Size]) -> Step { Step { defers: true, after } }

test assign_stages {
  []                                      => []
  [plain([]), plain([0]), deferring([1])] => [0, 0, 0]
  [deferring([]), plain([0]), deferring([]), plain([2])] => [0, 1, 0, 1]
  [deferring([]), deferring([0]), plain([]), plain([1, 2]), plain([3])] => [0, 1, 0, 2, 2]
}
