// Sorting the faces into shells by their sides' labels.
part of shells

// Each of the first `shell_of.size` faces has been given its first face's shell.
spec fn follows_labels(shell_of: [Int], labels: [Size], shell_count: Int) -> Bool {
  2 * shell_of.size <= labels.size
    and (every i, shell in shell_of {
      0 <= shell < shell_count and shell_of.get(labels[2 * i] / 2) == shell
    })
    and every i in 0..shell_of.size {
      every j in 0..shell_of.size {
        if shell_of[i] == shell_of[j] { labels[2 * i] / 2 == labels[2 * j] / 2 }
      }
    }
}

spec fn reversals(labels: [Size]) -> [Bool] {
  opaque

  claim result.size == labels.size / 2
  claim every i, is_reversed in result { is_reversed == (labels[2 * i] % 2 == 1) }

  range_list(0, labels.size / 2).map(i => labels[2 * i] % 2 == 1)
}

spec fn are_two_sided(labels: [Size]) -> Bool {
  every i in 0..labels.size / 2 { labels[2 * i] != labels[2 * i + 1] }
}

proof fn labels_give_shells(labels: [Size], shell_of: [Int], count: Int, triangles: [Triangle]) {
  require labels.size == 2 * triangles.size, shell_of.size == triangles.size
  require labels_neighbors(labels, triangles),
    are_two_sided(labels),
    follows_labels(shell_of, labels, count)
  require every i in 0..triangles.size { is_labeled(labels, triangles, i) }

  claim numbers_shells(shell_of, triangles) and mends_shells(reversals(labels), shell_of, triangles)

  prove every p: Point {
    every q: Point {
      every i in 0..triangles.size {
        every j in 0..triangles.size {
          if are_neighbors(triangles, i, j, p, q) {
            shell_of[i] == shell_of[j]
              and (reversals(labels)[i] != reversals(labels)[j]) == disagree(triangles, i, j, p, q)
          }
        }
      }
    }
  }

  prove Labels { values: shell_of }.part_no_neighbors(triangles)
}

proof fn positions_grow(shell_of: [Int], shell: Int) {
  claim every other: Int {
    positions(shell_of + [shell], other)
      == if other == shell {
        positions(shell_of, other) + [shell_of.size]
      } else {
        positions(shell_of, other)
      }
  }
}

// The labels are themselves a way to paint the two sides differently.
proof fn labels_part_sides(labels: [Size], triangles: [Triangle]) {
  require labels.size == 2 * triangles.size,
    labels_neighbors(labels, triangles),
    are_two_sided(labels)
  require every i in 0..triangles.size { is_labeled(labels, triangles, i) }

  claim is_two_sided(triangles)

  paint = Labels { values: labels.map(label => Int(label)) }

  prove paint.follow_sides(triangles)
}
