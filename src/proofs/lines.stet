// Why each group's queue is in order.
part of lines

proof fn groups_in_order(runs: [Run], group: Group) {
  require every j in 0..runs.size {
    every i in 0..j { runs[i].id <= runs[j].id }
  }

  claim is_queue(runs.filter(run => run.group == group), group)
}
