part of plan

proof fn sum_is_bounded(plan: [Course], limits: [Int]) {
  require plan.size == limits.size and every i, limit in limits { least_pushes(plan[i]) <= limit }
  claim plan.sum(least_pushes) <= limits.sum()
}
